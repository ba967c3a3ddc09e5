// Finds what's wrong with a row of the list by its own cells. A check goes in one of two lists, by
// whether its fault would still matter if the note left the part off.
import ./doubts { Doubt }
import ./loose_ends
import ./misplaced_notes { is_plain_omit }
import ./part_reading { Cells }
import ./parts
import ./reel_cells
import ./stray_marks { Prose }
import ./variants { Variant }

// A row's cells, by what their columns hold. `note` is all that it says about fitting, in whichever
// columns.
pub data Draft {
  labels: List<Text>,
  quantity: Text,
  reel: Text,
  cells: Cells,
  note: Text,
  note_without_yes_ticks: Text,
  prose: List<Prose>,
  has_extra_cells: Bool,
}

pub data Faults { doubts: List<Doubt>, unclear: List<Doubt> }

pub fn check(row: Draft, variants: [Variant]) -> Faults {
  misplaced = misplaced_notes.find(row.cells, variants)
  Faults {
    doubts: against_fitting(row, misplaced, variants),
    unclear: against_following_note(row, misplaced, variants),
  }
}

// These leave in doubt what to buy, or whether to. So they're conflicts only where the part would
// be fitted, and a note can still leave it off.
fn against_fitting(row: Draft, misplaced: [Text], variants: [Variant]) -> List<Doubt> {
  var whys = List<Doubt>()
  if is_miscounted(row.quantity, row.labels.size) {
    whys.push(Doubt(:miscounted(row.quantity, row.labels.size)))
  }

  if row.reel != "" and reel_cells.read(row.reel) is none {
    whys.push(Doubt(:unreadable_reel(row.reel)))
  }

  if may_rate_apart(row, variants) { whys.push(Doubt(:rated_apart(row.note))) }

  // A bare DNP in the wrong cell agrees with any note that omits the part.
  for cell in misplaced {
    if is_plain_omit(cell) { whys.push(Doubt(:misplaced_note(cell))) }
  }

  whys
}

// With these, the note may not be all that the row says about where it's fitted. So none of it is
// followed, and they're conflicts in every variant, even if it says DNP.
fn against_following_note(row: Draft, misplaced: [Text], variants: [Variant]) -> List<Doubt> {
  var whys = List<Doubt>()
  for cell in misplaced {
    if not is_plain_omit(cell) { whys.push(Doubt(:misplaced_note(cell))) }
  }

  if row.note != "" {
    whys.append(stray_marks.doubts_in(row.prose, variants, row.labels))
  }

  if row.has_extra_cells { whys.push(Doubt(:too_many_cells)) }

  has_mark = part_reading.has_strike(row.cells.value) or not misplaced.is_empty()
  if has_mark and misplaced_notes.has_exception(row.note, variants) {
    whys.push(Doubt(:mark_with_exception))
  }

  // A tick for "yes" asks for nothing that a remark could limit.
  mention = loose_ends.in_remarks(row.note_without_yes_ticks, variants, row.labels, row.cells)
  if mention is some(subject) { whys.push(Doubt(:remark_may_say_more(row.note, subject))) }
  whys
}

pub fn is_miscounted(quantity: Str, label_count: Size) -> Bool {
  quantity != "" and quantity.to_float() != F64(label_count)
}

// A row has one part, so both labels would get both colors from "D1 red; D2 green".
fn may_rate_apart(row: Draft, variants: [Variant]) -> Bool {
  row.labels.size > 1
    and row.note != ""
    and loose_ends.singles_out(row.note, variants, row.labels)
    and Set.of(row.labels.map(parts.kind_of)).keys().any(kind => {
      part_reading.read(row.cells, kind, note: row.note, variants: variants).is_rated_by_note
    })
}
