// A parts list says 0402 where a layout says R_0402_1005Metric. This file gives each package one
// name, so that the two can be compared.
import unicode

// The two-ended chips, by their size in inches and in millimeters. `length` is in millimeters too.
pub table Chip | inch: Str | metric: Str | length: F64 {
  size_01005   | "01005"   | "0402"      | 0.4
  size_0201    | "0201"    | "0603"      | 0.6
  size_0402    | "0402"    | "1005"      | 1.0
  size_0603    | "0603"    | "1608"      | 1.6
  size_0805    | "0805"    | "2012"      | 2.0
  size_1206    | "1206"    | "3216"      | 3.2
  size_1210    | "1210"    | "3225"      | 3.2
  size_1812    | "1812"    | "4532"      | 4.5
  size_2010    | "2010"    | "5025"      | 5.0
  size_2512    | "2512"    | "6332"      | 6.3
}

const letters = ascii_set_where(c => c is 'A'..='Z')

pub fn chip_named(package: Str) -> Chip? { Chip.all.first_where(chip => chip.inch == package) }

// The one name for a package or a footprint, such as 0402 or SOT-23-5.
pub fn tidy(written: Str) -> Text {
  name = without_library(written).upper_ascii()

  // A spreadsheet drops the zero from 0402.
  if chip_named("0{name}") is some(chip) and name.size == 3 { return chip.inch }
  if said_in_metric(name) is some(chip) { return chip.inch }
  for piece in name.replace(" METRIC", "METRIC").split_in(ascii_set("_ ()")) {
    if chip_in(piece) is some(chip) { return chip.inch }
  }

  hyphenated(name)
}

// A lone size with a word that says it's metric, as in "0603 (metric)".
fn said_in_metric(name: Str) -> Chip? {
  pieces = name.split_in(ascii_set("_ ()[]"))
  [size] = pieces.filter(piece => piece.bytes.any(c => c.is_digit())) else return none
  if not pieces.any(piece => piece is "METRIC" | "MM" | "公制") { return none }
  chip_in("{size}METRIC")
}

// The different chips whose sizes a text names. A size and its metric name are one chip.
pub fn chips_in(written: Str) -> List<Chip> {
  name = without_library(written).upper_ascii()
  pieces = unicode.split_where(
    name.replace(" METRIC", "METRIC"),
    char => char is not 'A'..='Z' | '0'..='9' | '.',
  )
  is_said_metric = name.contains("公制") or pieces.any(piece => piece is "METRIC" | "MM")

  // Among words, 201 is likelier to be a code than a size that has lost its zero.
  zero = if name.bytes.any(c => letters.has(c)) { "" } else { "0" }
  var found = Set<Chip>()
  for piece in pieces {
    // Two metric names are sizes in inches too, as in "0201 (0603)".
    if found.keys().any(chip => chip.metric == piece)
        and (is_said_metric or name.contains("({piece}")) {
      continue
    }

    found.add(
      chip_in(piece) else chip_in("{piece}METRIC") else chip_named("{zero}{piece}") else continue
    )
  }

  found.keys()
}

pub fn without_library(written: Str) -> Text {
  plain = unicode.nfkc(written)
  (whole, name) = plain.trim().cut_last(':')
  name else whole
}

// Reads a word such as 0402, R0402, 0402R or RESC1005X40N. Sizes are in inches unless they say
// otherwise, or can't be, as 1005 can't.
pub fn chip_in(word: Str) -> Chip? {
  unprefixed = word.trim_start_chars(letters).trim_prefix("-")
  size = unprefixed.first_bytes(unprefixed.bytes.skip(0, ascii_set("0123456789")))
  (prefix, suffix) = (word.trim_suffix(unprefixed).trim_suffix("-"), unprefixed.trim_prefix(size))
  metric = Chip.all.first_where(chip => chip.metric == size)
  if prefix is "RESC" | "CAPC" | "INDC" or suffix is "M" | "METRIC" { return metric }
  if prefix is not "" | "R" | "C" | "L" | "D" | "F" | "FB" | "LED" | "RES" | "CAP" | "IND" | "SMD"
      | "SR" | "SC" {
    return none
  }

  if suffix is not "" | "R" | "C" | "L" { return none }
  if size is "1005" | "1608" | "2012" { metric } else { chip_named(size) }
}

// SOT23-5 and SOT 23-5 both become SOT-23-5.
fn hyphenated(name: Str) -> Text {
  family = name.first_bytes(name.bytes.skip(0, letters))
  rest = name.trim_prefix(family).trim_start_chars(ascii_set(" -"))
  if family.size >= 2 and (rest.get(0) else ' ').is_digit() { "{family}-{rest}" } else { name }
}

// Whether a package can sit on a footprint. Both are tidy. A footprint's name may say more than the
// package's, as QFN-32-1EP_5X5MM does, but SOT-23 is not SOT-23-5.
pub fn fits(package: Str, footprint: Str) -> Bool {
  claim if package == footprint { result }

  wanted = package.split('_').list()
  offered = footprint.split('_').list().map(piece => hyphenated(piece.trim_suffix("-1EP")))
  package == footprint or wanted.all(piece => offered.has(hyphenated(piece)))
}

// A chip's name with its metric size, which a buyer can't take for another, and whose first zero a
// spreadsheet leaves alone.
pub fn in_full(package: Str) -> Text {
  if chip_named(package) is some(chip) { "{chip.inch} ({chip.metric} metric)" } else { package }
}
