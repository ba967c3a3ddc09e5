// Parts a note's words into clauses, and reads each by itself as an instruction or a remark.
import ./note_words { Meaning, Word }
import ./notes { Action, Instruction }
import ./variants { Variant }

// A note's clauses, by what becomes of them.
pub data Parted {
  instructions: List<Instruction> = [],
  unclear: List<List<Word>> = [],
  remarks: List<List<Word>> = [],
}

pub fn parted(text: Str, variants: [Variant], row_labels: [Text]) -> Parted {
  parted_words(note_words.split(text, variants, row_labels))
}

pub fn parted_words(words: [Word]) -> Parted {
  var found = Parted {}
  for clause in clauses(words) {
    if not is_about_fitting(clause) {
      found.remarks.push(clause)
    } else if instruction(clause) is some(understood) {
      found.instructions.push(understood)
    } else {
      found.unclear.push(clause)
    }
  }

  found
}

pub fn clauses(words: [Word]) -> List<List<Word>> {
  var found = List<List<Word>>()
  for sentence in words.split_where(word => word.meaning == :stop) {
    first = found.size
    for piece in sentence.split_where(word => word.meaning == :comma) {
      if piece.is_empty() { continue }
      if found.size > first and continues(found[found.size - 1], piece) {
        found[found.size - 1].extend(piece)
      } else {
        found.push(piece.list())
      }
    }
  }

  found
}

// Whether a comma is inside a list, as in "omit on basic, lite", and not between two clauses.
fn continues(clause: [Word], piece: [Word]) -> Bool {
  before = clause.last_where(word => word.meaning != :model)?.meaning
  after = piece.first_where(word => word.meaning != :filler)?.meaning

  // A lone word after a variant may be another that's misspelled.
  if before == :variant and after == :unknown and piece.size == 1 { return true }
  before == after
    and before is some(:variant | :label)
    and (is_bare_list(clause) or is_bare_list(piece))
}

fn is_bare_list(words: [Word]) -> Bool {
  words.all(word => word.meaning is :variant | :label | :filler | :model)
}

// "10k pull-up" is a remark, but "use 22k" is an instruction.
fn is_about_fitting(clause: [Word]) -> Bool {
  meanings = clause.map(word => word.meaning)
  meanings.any(
    meaning => meaning is :omit | :negation | :only | :except | :model | :condition | :variant
  )
    or (meanings.has(:value) and (meanings.has(:filler) or meanings.has(:label)))
    or (has_word(clause, note_words.fit_words) and not is_just(clause, [:fit]))
}

pub fn instruction(clause: [Word]) -> Instruction? {
  var order = clause.map(word => word.meaning).filter(meaning => meaning is not :filler | :model)
  verbs = order.filter(meaning => meaning is not :variant | :label)
  variant_ids = clause.filter(word => word.meaning == :variant).map(word => word.variant_id)
  labels = clause.flat_map(word => word.labels)

  if has_word(clause, note_words.the_others) { return none }

  // Two lists of a kind, as in "omit R1 on basic and R2 on pro", are two clauses run together.
  order.dedup()
  if order.count(each => each == :variant) > 1 or order.count(each => each == :label) > 1 {
    return none
  }

  if variant_ids.is_empty() {
    is_everywhere = verbs == [:omit] and not clause.any(word => word.meaning == :model)
    return if is_everywhere { Instruction { action: :omit, variant_ids, labels } } else { none }
  }

  // In "omit on basic except R8" the exception isn't a variant.
  if verbs.has(:except) and not labels.is_empty() { return none }
  action: Action = match verbs {
    [:omit] | [:except] | [:fit, :except] => :omit
    [:negation] if not has_word(clause, note_words.other_denials) => :omit
    // "Omit on basic only" is clear, but "DNP (pro only)" may mean that only Pro has it.
    [:omit, :only] if variant_ids.size == 1 and has_any(clause, [:filler]) => :omit
    // "R1 only on basic" is about R1, but "only R1 on basic" is about the row's other labels.
    [:only] | [:only, :fit] | [:fit, :only]
      if labels.is_empty() or order.first_where(each => each != :fit) == :label => :only
    [:omit, :except] => :only
    [:fit] => :fit
    [:value] | [:fit, :value] => :use((try clause.first_where(word => word.meaning == :value)).text)
    else => return none
  }

  Instruction { action, variant_ids, labels }
}

fn has_word(clause: [Word], wanted: [Text]) -> Bool {
  clause.any(word => wanted.has(word.text.lower_ascii()))
}

// Whether a clause has nothing that counts but these.
pub fn is_just(clause: [Word], meanings: [Meaning]) -> Bool {
  counted = clause.filter(word => word.meaning is not :filler | :model | :through)
  counted.all(word => meanings.has(word.meaning))
}

pub fn has_any(words: [Word], meanings: [Meaning]) -> Bool {
  words.any(word => meanings.has(word.meaning))
}

// Whether one of the clauses has a word with this meaning, and nothing that counts but `allowed`.
pub fn has_piece(words: [Word], meaning: Meaning, allowed: [Meaning]) -> Bool {
  clauses(words).any(clause => has_any(clause, [meaning]) and is_just(clause, allowed))
}
