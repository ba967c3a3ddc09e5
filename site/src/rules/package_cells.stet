// Parts a cell such as "0402 16V" into its package and its ratings.
import json { Json }
import unicode
import ./cell_words { is_size, tidy, words_of }
import ./doubts { Doubt }
import ./marks
import ./packages { Chip }
import ./parts { Figure, Kind }
import ./ratings { is_code, is_idle, is_measure, is_rating, rating_of }

// A part's package in the list, or a position's footprint in the layout. `name` is tidy.
pub data Package { name: Text = "", ratings: List<Figure> = [] }
Package is Json

// What follows one of these is part of the name, as it is in "SOIC 16W".
const families: List<Text> = ["SO", "SOIC", "SOP", "SOT", "SOD", "SC", "TO", "DO", "DIP", "USB"]

// Beside a chip's size, these only say what it's the size of, or how it's measured.
const size_words: List<Text> = [
  "R", "C", "L", "FB", "IND", "INDUCTOR", "LED", "DIODE", "FUSE", "SMT", "INCH", "IMPERIAL", "貼片",
  "英制", "公制",
]

pub fn read(cell: Str, kind: Kind) -> Package {
  var rest = List<Text>(), found = List<Figure>()
  for word in words_of(with_size_apart(cell), keeps_underscores: true) {
    if is_known(word, kind) and not families.has(tidy(rest.last() else "")) {
      found.push(rating_of(word))
    } else {
      rest.push(word)
    }
  }

  // With no other name, a material is the package, as in "Tantalum 16V".
  if rest.is_empty() and found.first() is some(:words(material)) {
    return Package { name: packages.tidy(material), ratings: found[1..].list() }
  }

  name =
    packages.tidy(if found.is_empty() { unicode.words(cell).join(" ") } else { rest.join(" ") })
  if packages.chip_named(name) is some(chip) { found.append(beside(chip, rest.join(" "), kind)) }
  Package { name, ratings: found }
}

// The reasons to look at a package's cell before a part is fitted in it.
pub fn doubts_in(cell: Str) -> List<Doubt> { marks.doubts_in(cell) + size_doubts_in(cell) }

pub fn size_doubts_in(cell: Str) -> List<Doubt> {
  [one, other, ..] = packages.chips_in(with_size_apart(cell)) else return []
  [Doubt(:two_packages(one.inch, other.inch))]
}

// What follows a size is another word, even in "0402,16V" or "0402-16V". A colon there doesn't end
// a library's name.
fn with_size_apart(cell: Str) -> Text {
  plain = unicode.nfkc(cell)
  (first, some(later)) = plain.cut_in(ascii_set(", -")) else return cell
  if is_size(first) { "{first} {later.replace(":", " ")}" } else { Text(cell) }
}

fn is_known(word: Str, kind: Kind) -> Bool {
  not word.has('_') and is_rating(rating_of(word), kind) and not is_code(word)
}

// A chip is named by its size alone, so any other word is a rating, as it is beside a value. But a
// footprint's name, such as C_0402_1005Metric_HandSolder, gives only the ratings that are known.
fn beside(chip: Chip, text: Str, kind: Kind) -> List<Figure> {
  var found = List<Text>()
  for word in words_of(packages.without_library(text), keeps_underscores: true) {
    if word.has('_') {
      found.append(
        words_of(word)
          .filter(piece => is_known(piece, kind) or (is_measure(piece) and not is_code(piece)))
      )
    } else if not is_idle(word) and not describes(chip, word.upper_ascii()) {
      found.push(word)
    }
  }

  found.map(rating_of)
}

fn describes(chip: Chip, word: Str) -> Bool {
  packages.tidy(word) == chip.inch
    or word.contains(chip.metric)
    or word.contains("METRIC")
    or word.ends_with("MM")
    or size_words.has(word)
}
