// Tells a rating, such as 16V or X7R, from the words round it.
import ./amounts
import ./parts { Figure, Kind }

const idle_words: List<Text> = [
  "RES", "RESISTOR", "CAP", "CAPACITOR", "CHIP", "SMD", "MLCC", "電阻", "電容",
]

const material_words: List<Text> = [
  "C0G", "X5R", "X6S", "X7R", "X7S", "X8R", "Y5V", "Z5U", "TANTALUM", "ELECTROLYTIC", "POLYMER",
  "THIN", "NTC", "PTC", "AEC-Q200", "鉭質", "鉭電容", "電解", "電解電容", "固態",
]

pub fn rating_of(word: Str) -> Figure {
  if amounts.read_rating(word) is some(amount) { return :amount(amount) }
  upper = word.upper_ascii()
  :words(if upper is "NP0" | "NPO" | "COG" { "C0G" } else { upper })
}

// Whether a word in prose is a rating. A crystal's has its load capacitance.
pub fn is_rating(figure: Figure, kind: Kind) -> Bool {
  :words(word) = figure else return true
  material_words.has(word) or word.contains("PPM") or (kind == :crystal and word.ends_with("PF"))
}

// Whether a word says nothing that tells one part from another.
pub fn is_idle(word: Str) -> Bool { idle_words.has(word.upper_ascii()) }

// V2 and 3216A could be read as 0.2 V and 3,216 A, but in a name they're a version and a model.
pub fn is_code(word: Str) -> Bool {
  upper = word.upper_ascii()
  number = upper.trim_end_chars(ascii_set("AW"))
  (upper.get(0) is some('A'..='Z') and amounts.read_rating(word) is not none)
    or (number != upper and number.size >= 4 and number.to_int() is not none)
}
