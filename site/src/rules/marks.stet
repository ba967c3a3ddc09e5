// The marks that say a part isn't fitted. A note, a value and a column of ticks each know other
// marks, and NC has other meanings on other parts in each place. Those differences decide which
// parts are fitted, so they're kept here side by side. Only the spellings are the same everywhere.
import unicode
import ./doubts { Doubt }
import ./parts { Kind }

// Each is in small letters, and is followed by its usual spelling.
pub const spellings: List<(Text, Text)> = [
  ("n/c", "nc"),
  ("n.c.", "nc"),
  ("n.c", "nc"),
  ("d.n.p.", "dnp"),
  ("d.n.p", "dnp"),
  ("免上件", "不上件"),
  ("未上件", "不上件"),
  ("勿上件", "不上件"),
]

// A word in small letters, and in its usual spelling if it's a mark.
pub fn usual(word: Str) -> Text {
  lower = word.lower_ascii()
  spellings.first_where(spelling => spelling.0 == lower)?.1 else lower
}

// A note has the most marks, and note_words.stet adds phrases such as "not fitted". A heading and
// the layout's value have the same ones, except where nm is a length.
pub const in_note: List<Str> = [
  "omit", "omitted", "dnp", "dni", "dnf", "dnm", "nc", "nm", "nopop", "no pop", "skip", "remove",
  "removed", "exclude", "excluded", "empty", "leave off", "leave out", "leave empty", "unpopulated",
  "unfitted", "depopulate", "不上件", "不上", "不焊", "不貼", "不打", "不裝", "不插", "空貼",
  "省略", "不贴",
]

// The list's value has fewer. Any other of a note's is doubted there, as a misplaced note.
const in_value: List<Text> = ["dnp", "dni", "dnf", "nc", "nopop", "不上件", "不焊", "不貼", "空貼"]

// Whether a word of the list's value says that the part is never fitted, as in "10k/NC".
pub fn strikes_out(word: Str) -> Bool { in_value.has(usual(word)) }

// What a tick says of its row's part.
pub type Sense = fitted | omitted | unknown

// A tick's sense under "Fitted" or a variant's name, and then under "DNP". ticks.stet decides what
// becomes of an unknown one, and reads a number under "Fitted" as a quantity.
table senses_of(word: Str) -> (Sense, Sense)? {
  "y" or "yes" or "true" or "v" or "✓" or "是" => (:fitted, :omitted)
  "n" or "no" or "false" or "0" or "否"        => (:omitted, :fitted)
  "dnp" or "nc" or "不上件"                    => (:omitted, :omitted)
  "fit" or "fitted" or "o" or "✔" or "●" or "上件" => (:fitted, :unknown)
  "not fitted" or "-"                          => (:omitted, :unknown)
  "x" or "1"                                   => (:unknown, :omitted)
  "t" or "f" or "ok" or "ni" or "np" or "有"   => (:unknown, :unknown)
  else                                         => none
}

// Each of these takes a word in its usual spelling.
pub fn is_tick(word: Str) -> Bool { senses_of(word) is not none }

pub fn under_fitted(word: Str) -> Sense { senses_of(word)?.0 else :unknown }

pub fn under_dnp(word: Str) -> Sense { senses_of(word)?.1 else :unknown }

// Where an NC is written. A description counts as a note.
pub type Source = list_value | note | layout_value

// NC may mean "normally closed". In the list it's then a conflict, unless it's the whole value or
// is tied to a variant in a note. In the layout it's then no mark at all.
pub table nc_may_be_closed(source: Source, kind: Kind) -> Bool {
  :list_value   | :switch or :connector or :other => true
  :layout_value | :switch or :connector           => true
  :note         | :switch                         => true
  _             | _                               => false
}

// Among a note's other words it may be a pin that isn't connected, which is a conflict too.
pub fn nc_may_be_pin(kind: Kind) -> Bool { not kind.is_passive() }

// NI and NP may also be nickel and non-polar, so there's a doubt for each that a text has. One
// that only begins a word, as in NP0 or Ni-MH, isn't a mark.
pub fn doubts_in(text: Str) -> List<Doubt> {
  upper = unicode.nfkc(text).upper_ascii()
  words = unicode.split_where(upper, char => char is not 'A'..='Z' | '0'..='9' | '-')
  ["NI", "NP"]
    .filter(mark => words.any(word => "-{word.trim_suffix("-")}".ends_with("-{mark}")))
    .map(mark => Doubt(:mark_may_describe(mark)))
}
