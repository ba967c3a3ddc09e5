// Splits a cell such as "10k/1%/0402" into its words.
import unicode
import ./amounts { Unit }
import ./packages

const empty_words: List<Text> = ["", "-", "--", "~", "?", "NA", "N/A", "NONE", "TBD", "TBA"]

// What may come before a rating's number. T and F say how fast a fuse blows.
pub const number_leads: List<Text> = ["±", "-", "AC", "DC", "T", "F"]

pub fn is_size(word: Str) -> Bool { packages.chip_in(word.upper_ascii()) is not none }

pub fn is_empty(cell: Str) -> Bool { empty_words.has(cell.trim().upper_ascii()) }

// A cell such as 無 or a long dash says that there's no part number, as N/A does.
pub fn is_part_number(cell: Str) -> Bool {
  plain = unicode.nfkc(cell)
  not is_empty(plain) and plain.bytes.any(c => c is 'a'..='z' | 'A'..='Z' | '0'..='9')
}

// In capitals, with one space between its words.
pub fn tidy(cell: Str) -> Text {
  if is_empty(cell) { return "" }
  capitals(unicode.words(unicode.nfkc(cell)).map(word => Text(word)).join(" "))
}

// The m of 10m, 2m5 and 10 mΩ stays small, or milliohms would become megohms.
pub fn capitals(text: Str) -> Text {
  upper = text.upper_ascii()
  var kept = ""
  for at, piece in text.split('m').list() {
    if at > 0 {
      is_milli = ends_in_number(kept) and may_be_ohms(upper.last_bytes(upper.size - kept.size - 1))
      kept.add(if is_milli { "m" } else { "M" })
    }

    kept.add(piece.upper_ascii())
  }

  kept
}

fn ends_in_number(text: Str) -> Bool {
  spaced = text.trim_suffix(" ")
  before = spaced.trim_end_chars(ascii_set("0123456789."))
  before != spaced and (before.bytes.last() else ' ') is not 'A'..='Z'
}

fn may_be_ohms(rest: Str) -> Bool {
  rest.starts_with("OHM") or (rest.trim_prefix("R").get(0) else ' ') is not 'A'..='Z'
}

// Splits a cell at spaces and punctuation, but keeps 4,700, 1/10W, N/C and "50 V" in one piece.
pub fn words_of(cell: Str, keeps_underscores: Bool = false) -> List<Text> {
  if is_empty(cell) { return [] }
  chars = unicode.nfkc(cell).replace("+/-", "±").replace("±", " ±").char_list()
  var spaced = ""
  for at, char in chars {
    is_kept = not is_gap(chars, at) or (keeps_underscores and char == '_')
    spaced.push_char(if is_kept { char } else { ' ' })
  }

  var words = List<Text>()
  for word in spaced.words() {
    if edit words.last() is some(last) and belong_together(last, word) {
      last.add(word)
    } else {
      words.push(word)
    }
  }

  words
}

// A text up to the first mark that would part two words of a cell.
pub fn before_gap(text: Str) -> Str {
  chars = text.char_list()
  for at in 0..chars.size {
    if is_gap(chars, at) { return text.first_chars(at) }
  }

  text
}

fn is_gap(chars: [Char], at: Size) -> Bool {
  is_among_digits =
    (chars.get(at - 1) else ' ').is_digit() and (chars.get(at + 1) else ' ').is_digit()
  match chars[at] {
    ',' => not (is_among_digits and is_inside_number(chars[..at], chars[at + 1..]))
    '/' if is_lone(chars, at - 1, "Nn") and is_lone(chars, at + 1, "Cc") => false
    // A fraction has one digit on top, so 100/1% is a value and a tolerance.
    '/' => not (is_among_digits and (chars.get(at - 2) else ' ') is ' ' | '/' | ',' | '_' | '(')
    '_' | ';' | '(' | ')' | '、' => true
    else => false
  }
}

// The comma is a number's own in 4,700 and T1,5A, but not in 0402,10K, 100,0402 or 4k7,1%.
fn is_inside_number(before: [Char], after: [Char]) -> Bool {
  left = text_of(before[(before.find_last_where(ends_word) else -1) + 1..]).upper_ascii()
  right = text_of(after[..(after.find_where(ends_word) else after.size)])
  whole = left.trim_prefix(number_leads.first_where(lead => left.starts_with(lead)) else "")
  whole.size <= 3 and whole.to_int() is not none and packages.chip_named(right) is none
}

fn ends_word(char: Char) -> Bool { char is not 'a'..='z' | 'A'..='Z' | '0'..='9' | '.' }

fn text_of(chars: [Char]) -> Text { chars.map(char => "{char}").join("") }

// Whether there's one of these letters here, with no other letter or digit beside it.
fn is_lone(chars: [Char], at: Int, letters: Str) -> Bool {
  letters.contains("{chars.get(at) else ' '}")
    and [at - 1, at + 1].all(
      next => (chars.get(next) else ' ') is not 'a'..='z' | 'A'..='Z' | '0'..='9'
    )
}

fn belong_together(number: Str, unit: Str) -> Bool {
  if number == "±" { return true }
  if is_size(number) or unit.bytes.any(c => c.is_digit()) { return false }
  joined = "{number}{unit}"
  amounts.read_rating(joined) is not none
    or Unit.all.any(each => amounts.read(joined, each) is not none)
}
