// Reads notes such as "omit on basic model". A note that seems to be about fitting is either
// understood to the last word or reported as unclear, since a guess would build the wrong board.
import ./doubts { Doubt }
import ./loose_ends
import ./marks
import ./note_clauses
import ./note_words { Word }
import ./notes { Note }
import ./variants { Variant }

pub fn read(text: Str, variants: [Variant], row_labels: [Text]) -> Note {
  words = note_words.split(text, variants, row_labels)
  found = note_clauses.parted_words(words)
  var note = Note { instructions: found.instructions }
  for clause in found.unclear {
    if clause.any(word => word.meaning == :unknown) {
      note.unclear.push(Doubt(:unknown_variant(text, unknown_words(clause))))
    } else {
      note.unclear.push(Doubt(:unclear_note(text)))
    }
  }

  if loose_ends.in_punctuation(words, found.instructions, row_labels) {
    note.unclear.push(Doubt(:loose_punctuation(text)))
  }

  note.unclear.append(marks.doubts_in(note_words.without_variants(text, variants)))
  note
}

fn unknown_words(clause: [Word]) -> Text {
  clause.filter(word => word.meaning == :unknown).map(word => word.text).join(" ")
}
