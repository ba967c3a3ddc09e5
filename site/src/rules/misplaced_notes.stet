// Finds a note that's written among a part's own cells, as in the package "0402 pro only". It isn't
// followed there, so a row that has one is doubted, and the form for changes refuses one.
import ./cell_words
import ./note_clauses { has_any, has_piece, is_just }
import ./note_words
import ./part_reading { Cells }
import ./variants { Variant }

// The cells of a part that may say where it's fitted. A value's NC is read with it, unless other
// words there may limit it.
pub fn find(cells: Cells, variants: [Variant]) -> List<Text> {
  value = part_reading.without_strikes(cells.value)
  if part_reading.has_strike(cells.value) and may_limit(value) { return [cells.value] }

  // A part number's own words have digits, and may well have a variant's name in them too.
  beside_number =
    cell_words.words_of(cells.number).filter(word => not word.bytes.any(c => c.is_digit()))
  [value, cells.package, cells.ratings, beside_number.join(" ")].filter(
    cell => note_words.may_be_note(cell, variants)
  )
}

// Whether the words beside a mark such as DNP may say where it counts.
fn may_limit(text: Str) -> Bool {
  has_any(note_words.split(text, [], []), [:only, :except, :condition, :filler])
}

// Whether a cell says no more than DNP does.
pub fn is_plain_omit(text: Str) -> Bool { is_just(note_words.split(text, [], []), [:omit]) }

// By itself "except pro" omits a part there, but after a mark it does the opposite.
pub fn has_exception(text: Str, variants: [Variant]) -> Bool {
  has_piece(note_words.split(text, variants, []), :except, [:except, :variant])
}
