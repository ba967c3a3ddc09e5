// Reads what the layout's cells say about the part at a position.
import unicode
import ./amounts { Amount }
import ./cell_words { is_size, words_of }
import ./marks
import ./note_words
import ./package_cells { Package }
import ./part_reading
import ./parts { Kind }
import ./ratings { is_code, is_idle, is_measure, is_rating, measure_of, rating_of }

// `measures` are the voltages, currents, powers and tolerances in the cell. `mark` is the whole
// cell, if that has a mark for "not fitted".
pub data Value { amount: Amount?, measures: List<Amount>, mark: Text? }

pub fn read(cell: Str, kind: Kind) -> Value {
  mark: Text? = if has_mark(cell, kind) { cell } else { none }
  if kind.unit is none { return Value { amount: none, measures: [], mark } }
  Value {
    amount: value_among_hyphens(cell, kind) else part_reading.value_in(cell, kind),
    measures: ratings.measures_in(cell).filter_map(measure_of),
    mark,
  }
}

fn has_mark(cell: Str, kind: Kind) -> Bool {
  words = note_words.split(cell, [], [])
  for at, word in words {
    if word.meaning != :omit { continue }
    means_more = match marks.usual(word.text) {
      "nc" => marks.nc_may_be_closed(:layout_value, kind)
      // An LED's color may be given as 525 nm.
      "nm" => kind.unit is none and words.get(at - 1)?.text.to_int() is not none
      else => false
    }

    if not means_more { return true }
  }

  not marks.doubts_in(cell).is_empty()
}

// A hyphen parts the words of 22K-1%, but a bare number in a name such as MF52-103 isn't a value.
fn value_among_hyphens(cell: Str, kind: Kind) -> Amount? {
  plain = unicode.nfkc(cell).replace("+/-", "±").replace("+-", "±")
  spaced = plain.replace("-", " ").replace("–", " ").replace("—", " ")
  if spaced == plain { return none }

  var words = words_of(spaced)
  if words.count(word => not is_aside(word, kind)) > 1 {
    words.retain(word => word.to_float() is none)
  }

  part_reading.value_in(words.join(" "), kind)
}

fn is_aside(word: Str, kind: Kind) -> Bool {
  is_size(word)
    or is_idle(word)
    or is_rating(rating_of(word), kind)
    or part_reading.has_strike(word)
}

// The footprint, and the voltages, currents, powers and tolerances in its cell. Those are compared
// with the list's even if they aren't among its ratings, as 500MA isn't.
pub fn read_footprint(cell: Str, kind: Kind) -> (Package, List<Amount>) {
  var footprint = package_cells.read(cell, kind)

  // Unless it's a chip's, a name keeps its ratings, as CP_ELEC_6.3X5.4_16V does.
  in_name = words_of(footprint.name).filter(word => is_measure(word) and not is_code(word))
  measures = (footprint.ratings + in_name.map(rating_of)).filter_map(measure_of)
  footprint.ratings.retain(rating => is_rating(rating, kind))
  (footprint, measures)
}
