// note_clauses.stet reads each clause by itself, which goes wrong if one is the rest of another.
// These checks look for such loose ends, so that a note is followed whole or not at all.
import ./amounts
import ./cell_words { is_size }
import ./labels
import ./note_clauses { clauses, has_any, has_piece, is_just, parted_words }
import ./note_words { Meaning, Word }
import ./notes { Instruction }
import ./part_reading { Cells }
import ./parts
import ./variants { Variant }

const number_bytes = ascii_set("0123456789.")

// Whether a comma or a full stop may have cut a piece off one of a note's instructions.
pub fn in_punctuation(words: [Word], instructions: [Instruction], row_labels: [Text]) -> Bool {
  gives_value = instructions.any(each => each.action is :use(_))
  (not instructions.is_empty() and has_loose_piece(words, row_labels))
    or (gives_value and has_broken_value(words))
}

// Whether a clause may be the rest of another, which would mean something else without it.
fn has_loose_piece(words: [Word], row_labels: [Text]) -> Bool {
  // "R3-R4, omit on basic" and "R3 DNP. Pro only"
  if has_any(words, [:label])
      and (clauses(words).any(may_be_labels) or may_narrow_omit(words, :only)) {
    return true
  }

  // "DNP; except pro"
  if may_narrow_omit(words, :except) { return true }

  // "DNP, pro only" and "pro only, 22k"
  words.split_where(word => word.meaning == :stop).any(sentence => {
    may_narrow_omit(sentence, :only)
      or (has_piece(sentence, :value, [:value]) and has_any(sentence, [:only, :fit]))
      or has_loose_heading(sentence, row_labels)
  })
}

// What a sentence begins with may go for all of it, as in "Basic: R2 DNP, R3 DNP".
fn has_loose_heading(sentence: [Word], row_labels: [Text]) -> Bool {
  instructions = parted_words(sentence).instructions
  first = instructions.first() else return false
  later = instructions[1..]
  match sentence.first_where(word => word.meaning is not :filler | :model)?.meaning {
    some(:variant) => later.any(each => each.variant_ids.is_empty())
    some(:label) =>
      later.any(each => each.labels.is_empty()) and not row_labels.all(label => first.is_for(label))
    else => false
  }
}

// Whether a number may be a piece of a value, as in "use 2, 200pF" and "4k,7".
fn has_broken_value(words: [Word]) -> Bool {
  if clauses(words).any(clause => clause is [word] and is_number(word) and not is_size(word.text)) {
    return true
  }

  kept = words.filter(word => word.meaning is not :comma | :stop or word.text is ";" | "\n")
  for at in 1..kept.size {
    if is_number(kept[at - 1]) and kept[at].meaning == :value { return true }
  }

  false
}

fn is_number(word: Word) -> Bool {
  word.meaning == :unknown and word.text.to_float() is not none
}

fn may_narrow_omit(words: [Word], verb: Meaning) -> Bool {
  has_piece(words, verb, [verb, :variant]) and has_any(words, [:omit, :negation])
}

// A number may be a label too, as in "R2, 3".
fn may_be_labels(clause: [Word]) -> Bool {
  is_just(clause.filter(word => word.text.to_int() is none), [:label])
}

// What a note's remarks mention that its instructions may be about too. A remark isn't followed,
// but it may be the rest of an instruction, as in "omit on basic, but keep R3".
pub fn in_remarks(note: Str, variants: [Variant], row_labels: [Text], cells: Cells) -> Text? {
  parted = note_clauses.parted(note, variants, row_labels)
  if parted.instructions.is_empty() or parted.remarks.is_empty() { return none }
  words = parted.remarks.flatten()
  if own_label_in(words, row_labels) is some(label) { return label }

  // A row that's left off altogether has no value to get wrong.
  if parted.instructions.any(each => not (each.variant_ids.is_empty() and each.labels.is_empty()))
      and other_value_in(words, row_labels, cells) is some(value) {
    return value
  }

  spaced = " {parted.remarks.flat_map(without_measures).join(" ")} "
  short_names(parted.instructions, variants, row_labels)
    .first_where(((_, short)) => short != "" and spaced.contains(" {short} "))?.0
}

// Whether a text names one of the row's labels outside any instruction to fit or omit.
pub fn singles_out(text: Str, variants: [Variant], row_labels: [Text]) -> Bool {
  parted = note_clauses.parted(text, variants, row_labels)
  own_label_in((parted.remarks + parted.unclear).flatten(), row_labels) is not none
}

fn own_label_in(words: [Word], row_labels: [Text]) -> Text? {
  if words.first_where(word => word.meaning == :label) is some(word) { return word.labels[0] }

  // In "D1-red", "D1.red" and "LED_A red", the label is among the words that aren't known. So it is
  // in a range that goes beyond the row.
  others = words.filter(word => word.meaning != :variant and word.text.to_int() is none)
  spaced = " {others.map(word => word.text).join(" ").replace(".", " ").upper_ascii()} "
  in_ranges = Set.of(labels.expand(spaced).labels)
  apart = spaced.replace("-", " ")
  row_labels.first_where(
    label => in_ranges.has(label) or apart.contains(" {label.replace("_", " _ ")} ")
  )
}

// A value that the row's kind of part could have, and that isn't the row's own.
fn other_value_in(words: [Word], row_labels: [Text], cells: Cells) -> Text? {
  values = cell_words.words_of(words.map(word => word.text).join(" ")).filter(note_words.is_value)
  kinds = Set.of(row_labels.map(parts.kind_of)).keys()
  values.first_where(value => kinds.any(kind => {
    kind.unit is some(unit)
      and amounts.read(value, unit) is some(amount)
      and part_reading.read(cells, kind).part.value != :amount(amount)
  }))
}

// Each label and variant, with a way to write it for short beside those that are named.
fn short_names(
  instructions: [Instruction],
  variants: [Variant],
  row_labels: [Text],
) -> List<(Text, Text)> {
  var found = variants.map(variant => (variant.name, own_words(variant.word(), "")))
  for instruction in instructions {
    if instruction.labels.first() is some(named) {
      found.append(row_labels.filter_map(label => (label, try own_number(label, named))))
    }

    for named in variants.filter(variant => instruction.variant_ids.has(variant.id)) {
      found.append(variants.map(variant => {
        (name, beside) = (variant.word(), named.word())
        (variant.name, own_number(name, beside) else own_words(name, beside))
      }))
    }
  }

  found
}

// Beside R2, R3 may be just 3.
fn own_number(name: Str, beside: Str) -> Text? {
  stem = name.trim_end_chars(number_bytes)
  if name == beside or stem != beside.trim_end_chars(number_bytes) { return none }
  name.trim_prefix(stem)
}

// Beside "Model A", "Model B" may be just B, and 標準版 may be 標準 anywhere.
fn own_words(name: Str, beside: Str) -> Text {
  var words = note_words.split(name, [], [])
  if words.last()?.meaning == :model { _ = words.pop() }
  shared = note_words.split(beside, [], []).map(word => word.text)
  words.filter(word => not shared.has(word.text)).map(word => word.text.upper_ascii()).join(" ")
}

// A remark's words in capitals, without the number that begins a rating such as 1% or 1/4W.
fn without_measures(remark: [Word]) -> List<Text> {
  words = remark.flat_map(word => parted_at_stops(word.text.upper_ascii()))
  var kept = List<Text>()
  for at, word in words {
    next = words.get(at + 1) else ""
    is_measure = word.to_float() is not none
      and ["", "/"].any(gap => amounts.read_rating("{word}{gap}{next}") is not none)
    if not is_measure { kept.push(word) }
  }

  kept
}

// A point is a number's own in "1.1", but the first one in "rev.1.1" isn't.
fn parted_at_stops(word: Str) -> List<Text> {
  pieces = word.split('.').list().map(piece => Text(piece))
  at = pieces.find_where(piece => piece.get(0)?.is_digit() == true) else return pieces
  pieces[..at].list() + [pieces[at..].join(".")]
}
