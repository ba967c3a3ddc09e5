// Tells a rating, such as 16V or X7R, from the words round it.
import unicode
import ./amounts { Amount }
import ./cell_words { words_of }
import ./parts { Figure, Kind }

const idle_words: List<Text> = [
  "RES", "RESISTOR", "CAP", "CAPACITOR", "CHIP", "SMD", "MLCC", "電阻", "電容",
]

const material_words: List<Text> = [
  "C0G", "X5R", "X6S", "X7R", "X7S", "X8R", "Y5V", "Z5U", "TANTALUM", "ELECTROLYTIC", "POLYMER",
  "THIN", "NTC", "PTC", "AEC-Q200", "鉭質", "鉭電容", "電解", "電解電容", "固態",
]

const colors: List<Text> = ["RED", "GREEN", "BLUE", "YELLOW", "ORANGE", "AMBER", "WHITE"]
const chinese_colors: List<Text> = ["紅", "綠", "藍", "黃", "橙", "白"]

// Bluetooth, infrared and blank are each written with a color's character.
const colorless_words: List<Text> = ["藍牙", "藍芽", "紅外", "空白"]

const unit_spellings: List<Text> = [
  "%", "V", "MV", "KV", "VAC", "VDC", "VOLT", "VOLTS", "A", "MA", "UA", "NA", "AMP", "AMPS", "W",
  "MW", "KW", "WATT", "WATTS",
]

// No rating is in megavolts, so an M is milli.
const short_units: List<(Text, Text)> = [
  ("VAC", "V"), ("VOLT", "V"), ("AMP", "A"), ("WATT", "W"), ("S", ""), ("M", "m"),
]

const number_bytes = ascii_set("0123456789.,/")

pub fn rating_of(word: Str) -> Figure {
  if amounts.read_rating(word) is some(amount) { return :amount(amount) }
  upper = cell_words.capitals(word)
  :words(if upper is "NP0" | "NPO" | "COG" { "C0G" } else { upper })
}

// Whether a word among others is a rating. A crystal's is its load capacitance, and a diode's its
// color.
pub fn is_rating(figure: Figure, kind: Kind) -> Bool {
  :words(word) = figure else return true
  material_words.has(word)
    or word.contains("PPM")
    or (kind == :crystal and word.ends_with("PF"))
    or (kind == :diode and (colors.has(word) or chinese_colors.has(word)))
}

// Whether a word says nothing that tells one part from another.
pub fn is_idle(word: Str) -> Bool { idle_words.has(word.upper_ascii()) }

// V2 and 3216A could be read as 0.2 V and 3,216 A, but in a name they're a version and a model.
pub fn is_code(word: Str) -> Bool {
  upper = word.upper_ascii()
  number = upper.trim_end_chars(ascii_set("AW"))
  (upper.get(0) is some('A'..='Z') and amounts.read_rating(word) is not none)
    or (number != upper and number.size >= 4 and number.to_int() is not none)
}

// The numbers with a unit and the materials that prose names.
pub fn in_prose(prose: Str, kind: Kind) -> List<Figure> {
  apart = words_of(prose).map(rating_of).filter(rating => is_rating(rating, kind))
  apart + measures_in(prose).filter(rating => rating is :amount(_) and not apart.has(rating))
}

// Each voltage, current, power and tolerance in prose, whatever it touches, as in "額定2A。". One
// that can't be read as a single number, such as 500MA or T2A250V, is kept as words.
pub fn measures_in(prose: Str) -> List<Figure> {
  spaced = with_gaps(prose)
  if not spaced.bytes.any(c => c.is_digit()) { return [] }
  words = words_of(spaced)
  var found = List<Figure>()
  for at, each in words {
    next = words.get(at + 1) else ""
    word = if unit_spellings.has(next.upper_ascii()) and each.to_float() is not none {
      "{each}{next}"
    } else {
      each
    }

    if is_measure(word) and not (is_code(word) and prose.contains("-{word}")) {
      found.push(rating_of(word))
    }
  }

  found
}

// Puts a space for whatever can't be part of a number with its unit.
fn with_gaps(prose: Str) -> Text {
  chars = unicode.nfkc(prose).replace("+/-", "±").replace("+-", "±").char_list()
  var spaced = ""
  for at, char in chars {
    before = chars.get(at - 1) else ' '
    leads_digit = (chars.get(at + 1) else ' ').is_digit()
    is_kept = match char {
      '.' => leads_digit and not is_letter(before)
      '-' => leads_digit and not (is_letter(before) or before.is_digit() or before == '%')
      else => is_letter(char) or char.is_digit() or char is ',' | '/' | '%' | '±' | 'μ'
    }

    spaced.push_char(if is_kept { char } else { ' ' })
  }

  spaced
}

fn is_letter(char: Char) -> Bool { char is 'a'..='z' | 'A'..='Z' }

// Whether a word is a number with a rating's unit, however it's spelled.
pub fn is_measure(word: Str) -> Bool {
  figure = without_lead(word.upper_ascii())
  if not number_bytes.has(figure.get(0) else ' ') { return false }
  units = figure.split_in(number_bytes).filter(unit => unit != "")
  amounts.read_rating(word) is not none
    or (not units.is_empty() and units.all(unit => unit_spellings.has(unit)))
}

fn without_lead(upper: Str) -> Text {
  upper.trim_prefix(cell_words.number_leads.first_where(lead => upper.starts_with(lead)) else "")
}

// The voltage, current, power or tolerance that a rating gives. Spellings such as 500MA and 250VAC
// are ordered as they're written, but can still be compared with the layout's.
pub fn measure_of(rating: Figure) -> Amount? {
  claim if rating is :amount(amount) { result == amount }

  match rating {
    :amount(amount) => amount
    :words(word) => {
      var plain = without_lead(word)
      for (long, short) in short_units { plain = plain.replace(long, short) }
      if is_measure(word) { amounts.read_rating(plain) } else { none }
    }
  }
}

pub fn colors_in(prose: Str) -> List<Figure> {
  var text = unicode.nfkc(prose).upper_ascii()
  for word in colorless_words { text = text.replace(word, " ") }

  words = unicode.split_where(text, char => not is_letter(char) and not char.is_digit())
  found =
    colors.filter(color => words.has(color)) + chinese_colors.filter(color => text.contains(color))
  found.map(color => Figure.words(color))
}
