// The marks that say a part isn't fitted have several spellings. Values, notes and ticks all get
// them from here, so that one means the same wherever it's written.
import unicode
import ./doubts { Doubt }

// Each is in small letters, and is followed by its usual spelling.
pub const spellings: List<(Text, Text)> = [
  ("n/c", "nc"),
  ("n.c.", "nc"),
  ("n.c", "nc"),
  ("d.n.p.", "dnp"),
  ("d.n.p", "dnp"),
  ("免上件", "不上件"),
  ("未上件", "不上件"),
  ("勿上件", "不上件"),
]

// A word in small letters, and in its usual spelling if it's a mark.
pub fn usual(word: Str) -> Text {
  lower = word.lower_ascii()
  spellings.first_where(spelling => spelling.0 == lower)?.1 else lower
}

// NI and NP may also be nickel and non-polar, so there's a doubt for each that a text has. One
// that only begins a word, as in NP0 or Ni-MH, isn't a mark.
pub fn doubts_in(text: Str) -> List<Doubt> {
  upper = unicode.nfkc(text).upper_ascii()
  words = unicode.split_where(upper, char => char is not 'A'..='Z' | '0'..='9' | '-')
  ["NI", "NP"]
    .filter(mark => words.any(word => "-{word.trim_suffix("-")}".ends_with("-{mark}")))
    .map(mark => Doubt.mark_may_describe(mark))
}
