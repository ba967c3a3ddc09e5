// Splits a note into the words that matter to it. Chinese has no spaces, so it goes by the longest
// phrase that it knows at each place.
import unicode
import ./amounts { Unit }
import ./cell_words
import ./labels
import ./marks
import ./variants { Variant }

pub type Meaning =
  | omit
  | negation
  | fit
  | only
  | except
  | model      // A word such as "version", which shows that a note is about variants.
  | condition  // A word such as "unless", which a person has to weigh.
  | through    // "to" or a dash between two labels or two variants.
  | filler
  | comma
  | stop
  | variant
  | label
  | value
  | unknown

// `variant_id` is for a :variant, and `labels` for a :label.
pub data Word { text: Text, meaning: Meaning, variant_id: Int = 0, labels: List<Text> = [] }

fn phrases_for(meaning: Meaning) -> List<Str> {
  match meaning {
    :omit => marks.in_note
    :negation => ["not", "no", "don't", "don’t", "never", "不", "無"]
    :fit => [
      "fit", "fitted", "populate", "populated", "install", "installed", "mount", "mounted", "place",
      "placed", "stuff", "load", "上件",
    ]
    :only => ["only", "僅", "僅限", "只有", "只", "限", "專用"]
    :except => ["except", "除外", "以外"]
    :model => [
      "model", "models", "variant", "variants", "version", "versions", "sku", "build", "builds",
      "版", "版本", "機種", "型",
    ]
    :condition => [
      "if", "unless", "when", "without", "option", "optional", "instead", "maybe", "tbd",
      "reserved", "unused", "w/o", "off", "open", "delete", "deleted", "cancel", "replace", "取消",
      "刪除", "預留", "選配", "若", "如果", "otherwise", "else", "否則",
    ]
    :filler => [
      "on", "in", "for", "from", "the", "and", "or", "do", "is", "are", "use", "used", "to",
      "change", "all", "all models", "all variants", "於", "在", "和", "與", "及", "用", "改",
      "改用", "為", "其他", "其餘", "-",
    ]
    :comma => [",", "、"]
    :stop => [";", ".", "。", "\n"]
    :unknown => [
      "no substitute", "no substitutes", "no substitution", "do not substitute", "no-clean",
      "不可替代", "press fit", "press-fit",
    ]
    else => []
  }
}

// The other words for fitting are common in remarks, such as "place close to U1".
pub const fit_words: List<Text> = ["fit", "fitted", "populate", "populated", "stuff", "上件"]

// "Not used on basic" omits a part, but with one of these it doesn't, as in "no change on pro".
pub const other_denials: List<Text> = ["change", "all", "改", "改用"]

// These mean "the others", and don't say which.
pub const the_others: List<Text> = ["其他", "其餘"]

const phrases: List<Word> = known_phrases()
const gaps = ascii_set(" \t\r:/&=()[]\"")
const word_bytes = ascii_set_where(c => c is 'a'..='z' | '0'..='9')

fn known_phrases() -> List<Word> {
  var words = List<Word>()
  for meaning in Meaning.all {
    for text in phrases_for(meaning) { words.push(Word { text, meaning }) }
  }

  for (text, _) in marks.spellings { words.push(Word { text, meaning: :omit }) }

  for verb in phrases_for(:fit) {
    for negation in ["not", "no", "don't"] {
      words.push(Word { text: "{negation} {verb}", meaning: :omit })
    }
  }

  words
}

// Only the row's own labels count as labels, so "close to U1" stays a remark.
pub fn split(note: Str, variants: [Variant], row_labels: [Text]) -> List<Word> {
  names = names_of(variants).map(name => Word { ..name, text: with_hyphens(name.text) })
  text = with_hyphens(unicode.nfkc(note))
  var words = List<Word>(), rest = text.trim_start_chars(gaps)
  while rest != "" {
    word = next_word(rest, names, row_labels)
    rest = rest.trim_prefix(word.text).trim_start_chars(gaps)
    words.push(word)
  }

  with_ranges(words)
}

// For a cell that isn't meant for notes, where a word such as "no" means nothing by itself.
pub fn may_be_note(text: Str, variants: [Variant]) -> Bool {
  split(text, variants, []).any(word => word.meaning is :variant | :omit)
}

fn with_hyphens(text: Str) -> Text {
  text.replace("–", "-").replace("—", "-").replace("~", "-").replace(" - ", "-")
}

// Any other dash is only a gap.
fn with_ranges(words: [Word]) -> List<Word> {
  var kept = List<Word>()
  for at, word in words {
    if word.text.lower_ascii() is "-" | "to" and is_between_two(kept, words[at + 1..]) {
      kept.push(Word { ..word, meaning: :through })
    } else if word.text != "-" {
      kept.push(word)
    }
  }

  kept
}

fn is_between_two(before: [Word], after: [Word]) -> Bool {
  last = before.last_where(word => word.meaning != :model)?.meaning
  last is some(:variant | :label)
    and last == after.first_where(word => word.meaning is not :filler | :model)?.meaning
}

// A variant may be named 12V or Red, so its name is taken out before a note is searched for those.
pub fn without_variants(note: Str, variants: [Variant]) -> Text {
  names = names_of(variants)
  var kept = "", rest = unicode.nfkc(note)
  lower = rest.lower_ascii()
  if not names.any(name => lower.contains(name.text)) { return rest }
  while rest != "" {
    name = longest_at_start(rest.lower_ascii(), names)
    size = name?.text.size else max(run_of(rest, ".").size, rest.first_chars(1).size)
    kept.add(if name is none { rest.first_bytes(size) } else { ";" })
    rest = rest.last_bytes(rest.size - size)
  }

  kept
}

fn names_of(variants: [Variant]) -> List<Word> {
  variants.map(variant => Word { text: variant.word(), meaning: :variant, variant_id: variant.id })
}

fn next_word(rest: Str, names: [Word], row_labels: [Text]) -> Word {
  lower = rest.lower_ascii()
  name = longest_at_start(lower, names)
  phrase = longest_at_start(lower, phrases)
  known = if (name?.text.size else 0) >= (phrase?.text.size else 0) { name } else { phrase }
  if value_at_start(rest) is some(value) and value.text.size > (known?.text.size else 0) {
    return value
  }

  if known is some(word) {
    return Word { ..word, text: rest.first_bytes(word.text.size) }
  }

  range = run_of(rest, "-.")
  named = labels.expand(range)
  if named.problems.is_empty()
      and not named.labels.is_empty()
      and named.labels.all(label => row_labels.has(label)) {
    return Word { text: range, meaning: :label, labels: named.labels }
  }

  // Any other range with some of the row's labels stays in one piece, so that they can be found.
  wider = labels.expand(if range.has('-') { range.replace(".", " ") } else { "" })
  if wider.problems.is_empty() and wider.labels.any(label => row_labels.has(label)) {
    return Word { text: range, meaning: :unknown }
  }

  text = run_of(rest, ".μΩ")
  if text == "" { return Word { text: rest.first_chars(1), meaning: :unknown } }

  Word { text, meaning: if is_value(text) { :value } else { :unknown } }
}

// A value ends where it would in the Value column, so it keeps the comma of 4,7k and the point of
// .1uF. With more points before it, as in "...1uF", it's one word that isn't known.
fn value_at_start(rest: Str) -> Word? {
  if rest[0] is not '0'..='9' | '.' { return none }
  text = cell_words.before_gap(run_of(rest, ".,μΩ"))
  if is_value(text) { return Word { text, meaning: :value } }
  if is_value(text.trim_start_chars(ascii_set("."))) {
    Word { text, meaning: :unknown }
  } else {
    none
  }
}

// In a note, R9 is a label and not 0.9 ohms, and a bare number may be a count, as in "2 on pro".
pub fn is_value(text: Str) -> Bool {
  text.get(0) is some('0'..='9' | '.')
    and text.replace(",", "").to_float() is none
    and [Unit.ohm, :farad, :henry, :hertz].any(unit => amounts.read(text, unit) is not none)
}

fn longest_at_start(lower: Str, words: [Word]) -> Word? {
  words.filter(word => starts_with_word(lower, word.text)).max_by(word => word.text.size)
}

// "probe" doesn't start with the word "pro", but "pro版" does.
fn starts_with_word(text: Str, word: Str) -> Bool {
  word != ""
    and text.starts_with(word)
    and not (word_bytes.has(word[word.size - 1]) and word_bytes.has(text.get(word.size) else ' '))
}

// The letters and digits at the start of a text, with any of the characters in `also` among them.
fn run_of(text: Str, also: Str) -> Str {
  (run, _) = unicode.split_prefix_where(
    text,
    char => char is 'a'..='z' | 'A'..='Z' | '0'..='9' or also.contains("{char}"),
  )
  run.trim_end_chars(ascii_set("-."))
}
