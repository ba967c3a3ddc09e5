// Labels name the positions on a board, as R12 does. A parts list packs many into one cell, as in
// "R1-R8, R12 R14", and this file unpacks them.
import unicode

// No board has a longer run than this, so such a range is a slip of the keyboard.
pub const longest_range = 2000

const letters = ascii_set_where(c => c is 'A'..='Z')
const digits = ascii_set_where(c => c is '0'..='9')

// The labels that a cell names, in its order, and a sentence for each piece that couldn't be read.
pub data Expansion { labels: List<Text> = [], problems: List<Text> = [] }

type BadPiece { why: Text }

// A label that ends in a number. R007 has three digits, which a range keeps.
data Numbered { prefix: Text, number: u32, digit_count: Size }

// Labels are compared in this form, so that "r1" and a full-width "Ｒ１" are both R1.
pub fn tidy(text: Str) -> Text { unicode.nfkc(text).trim().upper_ascii() }

// The letters that a label starts with, which say what kind of part it's for.
pub fn prefix_of(label: Str) -> Str { label.first_bytes(label.bytes.skip(0, letters)) }

// Sorting by this puts R2 before R10.
pub fn sort_key(label: Str) -> (Text, Int, Text) {
  prefix = prefix_of(label)
  rest = label.trim_prefix(prefix)
  (prefix, rest.first_bytes(rest.bytes.skip(0, digits)).to_int() else 0, label)
}

pub fn expand(cell: Str) -> Expansion {
  var expansion = Expansion {}
  for piece in pieces(cell) {
    // In "R1, 2, 5-7" the bare numbers carry on from the label before them.
    carried = if piece[0].is_digit() {
      numbered(expansion.labels.last() else "")?.prefix
    } else {
      none
    }

    found = expand_piece("{carried else ""}{piece}") catch e {
      expansion.problems.push("“{piece}” {e.why}.")
      continue
    }

    expansion.labels.append(found)
  }

  expansion
}

// Splits a cell into labels and ranges, and spells every range with one hyphen and no spaces.
fn pieces(cell: Str) -> List<Text> {
  var text = tidy(cell)
  for dash in ["~", "〜", "–", "—", "−", "...", "..", "至", " TO ", " THRU "] {
    text = text.replace(dash, "-")
  }

  for gap in [",", ";", "、", "&", "/", " AND "] { text = text.replace(gap, " , ") }

  spaced = text.words().list().map(word => Text(word)).join(" ")
  joined = spaced.replace(" -", "-").replace("- ", "-").replace(",", " ")
  joined.words().list().map(word => Text(word))
}

fn expand_piece(piece: Str) -> List<Text> {
  // A label stands for itself.
  claim if piece.cut('-').1 is none { succeeds == is_label(piece) and (fails or result == [piece]) }

  // A range is refused only if it changes its letters, runs backward or is too long.
  claim if piece.cut('-') is (left, some(right)) {
    if is_label(left) and numbered(left) is some(low) and numbered(right) is some(high) {
      succeeds
          == ((high.prefix == "" or high.prefix == low.prefix)
            and 0 <= high.number - low.number < 2000)
        and (fails or is_run(result, low, high.number))
    } else {
      fails
    }
  }

  (first, last) = piece.cut('-')
  if not is_label(first) { fail BadPiece { why: "isn't a label" } }
  end = last else return [first]

  not_a_range = BadPiece { why: "isn't a range such as R1-R8" }
  from = numbered(first) else fail not_a_range
  to = numbered(end) else fail not_a_range
  if to.prefix != "" and to.prefix != from.prefix {
    fail BadPiece { why: "changes its letters midway" }
  }

  if to.number < from.number { fail BadPiece { why: "runs backward" } }
  if to.number - from.number >= longest_range {
    fail BadPiece { why: "has more than {longest_range.with_commas()} labels" }
  }

  run(from, to.number)
}

// A range has a label for each number from its first to its last, in order, with the first's
// letters and at least as many digits.
spec fn is_run(labels: [Text], from: Numbered, last: Int) -> Bool {
  labels.size == last - from.number + 1
    and every at in 0..labels.size { labels[at].bytes == from.with_number(from.number + at) }
}

spec fn Numbered.with_number(self, number: Int) -> [u8] {
  written = signed_decimal(number)
  @prefix.bytes + repeated_byte('0', @digit_count - written.size) + written
}

fn run(from: Numbered, last: u32) -> List<Text> {
  require from.number <= last
  claim is_run(result, from, last)

  List.filled_by(Int(last) - from.number + 1, step => from.plus(step))
}

fn Numbered.plus(self, step: Size) -> Text {
  claim result.bytes == @with_number(@number + step)

  "{@prefix}{"{Int(@number) + step}".pad_start(@digit_count, '0')}"
}

fn is_label(text: Str) -> Bool {
  letters.has(text.get(0) else ' ')
    and text.bytes.all(c => c is 'A'..='Z' | '0'..='9' | '_' | '$' | '+' | '*')
}

fn numbered(label: Str) -> Numbered? {
  // The number is all the digits at the label's end, and the prefix is the rest.
  claim if result is some(found) {
    at = found.prefix.size
    label.starts_with(found.prefix)
      and label.size == at + found.digit_count
      and parsed_int(label.bytes[at..]) == Int(found.number)
      and (at == 0 or not label[at - 1].is_digit())
      and every later in at..label.size { label[later].is_digit() }
  }

  prefix = label.trim_end_chars(digits)
  number = label.trim_prefix(prefix)
  Numbered { prefix, number: try u32.of(try number.to_int()), digit_count: number.size }
}

// The reverse of `expand`, for showing many labels in little room, as in "R1–R8, R12".
pub fn condense(labels: [Text]) -> Text {
  var runs = List<List<Text>>()
  for label in labels.sorted_by(sort_key) {
    if edit runs.last() is some(current) and follows(label, current) {
      current.push(label)
    } else {
      runs.push([label])
    }
  }

  runs
    .map(each => if each.size < 3 { each.join(", ") } else { "{each[0]}–{each[each.size - 1]}" })
    .join(", ")
}

fn follows(label: Str, earlier: [Text]) -> Bool {
  numbered(earlier[0])?.plus(earlier.size) == label
}
