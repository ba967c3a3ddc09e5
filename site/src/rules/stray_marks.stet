// A mark such as NC in a row's prose would leave its part off every variant. This finds those that
// may mean something else, because of the column that they're in or the kind of part.
import ./doubts { Doubt }
import ./list_columns { Role }
import ./marks
import ./misplaced_notes
import ./note_clauses { clauses, instruction }
import ./note_words { Word }
import ./parts
import ./variants { Variant }

// A cell of a note, a description or a column that isn't used.
pub data Prose { text: Text, role: Role, heading: Text }

pub fn doubts_in(prose: [Prose], variants: [Variant], row_labels: [Text]) -> List<Doubt> {
  kinds = row_labels.map(parts.kind_of)
  may_be_closed = kinds.any(kind => marks.nc_may_be_closed(:note, kind))
  var whys = List<Doubt>()
  for cell in prose {
    found = marks_for_all(cell.text, variants, row_labels)
    if found.is_empty() { continue }
    if cell.role == :unused {
      whys.push(Doubt(:mark_in_unused_column(cell.text, cell.heading)))
    } else if may_be_closed and found.has("nc") {
      whys.push(Doubt(:nc_may_be_closed))
    } else if cell.role == :description and not misplaced_notes.is_plain_omit(cell.text) {
      whys.push(Doubt(:misplaced_note(cell.text)))
    }
  }

  if kinds.any(marks.nc_may_be_pin) {
    notes = prose.filter(cell => cell.role == :note).map(cell => cell.text).join("; ")
    if has_nc_among_others(notes, variants, row_labels) { whys.push(Doubt(:nc_may_be_pin)) }
  }

  whys
}

// The words by which a text leaves a part off every variant, in their usual spelling.
fn marks_for_all(text: Str, variants: [Variant], row_labels: [Text]) -> List<Text> {
  clauses(note_words.split(text, variants, row_labels)).flat_map(marks_in)
}

fn marks_in(clause: [Word]) -> List<Text> {
  if instruction(clause)?.variant_ids.is_empty() != true { return [] }
  clause.filter(word => word.meaning == :omit).map(word => marks.usual(word.text))
}

// Whether an NC that's for every variant shares a text with anything but other such marks.
fn has_nc_among_others(text: Str, variants: [Variant], row_labels: [Text]) -> Bool {
  found = clauses(note_words.split(text, variants, row_labels)).map(marks_in)
  found.any(own => own.has("nc")) and found.any(own => own.is_empty())
}
