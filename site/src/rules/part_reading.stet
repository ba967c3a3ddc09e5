// Works out which Part a row's cells describe. Ratings turn up in any of them, as in "10k/1%".
import unicode
import ./amounts { Unit }
import ./packages
import ./parts { Figure, Kind, Part }

// A row's cells, as they were written.
pub data Cells {
  value: Text = "",
  package: Text = "",
  ratings: Text = "",
  number: Text = "",
  description: Text = "",
}

// `doubts` are reasons for a person to look before the part is fitted. `is_struck_out` is for a
// value such as "10k/NC", which says that the part is never fitted.
pub data Reading { part: Part, doubts: List<Text>, is_struck_out: Bool }

const strike_words: List<Text> = [
  "DNP", "DNI", "DNF", "NC", "NM", "NI", "NOPOP", "不上件", "不焊", "不貼", "空貼",
]

const empty_words: List<Text> = ["", "-", "--", "~", "?", "NA", "N/A", "NONE", "TBD", "TBA"]

const idle_words: List<Text> = [
  "RES", "RESISTOR", "CAP", "CAPACITOR", "CHIP", "SMD", "MLCC", "電阻", "電容",
]

const material_words: List<Text> = [
  "C0G", "X5R", "X6S", "X7R", "X7S", "X8R", "Y5V", "Z5U", "TANTALUM", "ELECTROLYTIC", "POLYMER",
  "THIN", "NTC", "PTC",
]

pub fn read(cells: Cells, kind: Kind) -> Reading {
  value = if is_empty(cells.value) { cells.description } else { cells.value }
  all_words = words_of(value)
  words = all_words.filter(word => not strikes_out(word, kind))
  number = tidy(cells.number)
  var reading = Reading {
    part: Part {
      kind,
      value: :words(if words.size == all_words.size { tidy(value) } else { tidy(words.join(" ")) }),
      package: packages.tidy(tidy(cells.package)),
      ratings: words_of(tidy_blank(cells.ratings)).map(rating_of),
      number,
    },
    doubts: [],
    is_struck_out: words.size < all_words.size,
  }

  if kind.unit is some(unit) { reading.take_amount(words, unit) }
  if value != cells.description { reading.take_description(cells.description) }
  if not reading.part.is_named() { reading.doubts.push("The row has no value or part number.") }
  reading.part.ratings.sort_by(rating => rating.sort_key())
  reading.part.ratings.dedup()
  reading
}

// Finds the value among the words of its cell, and keeps the rest as the package and ratings.
fn Reading.take_amount(edit self, words: [Text], unit: Unit) {
  // Alone, 1210 is a resistance. Beside another word, it's a package.
  (sizes, others) = (words.filter(is_size), words.filter(word => not is_size(word)))
  candidates = if others.is_empty() { sizes } else { others }
  values = candidates.filter_map(word => amounts.read(word, unit))
  [amount] = values else {
    if @part.is_named() and (values.size > 1 or @part.number == "") {
      @doubts.push(
        "“{words.join(" ")}” can't be read as one {@part.kind.title.lower_ascii()} value."
      )
    }

    return
  }

  @part.value = :amount(amount)
  if others.is_empty() { return }
  for size in sizes { @take_package(packages.tidy(size)) }
  for word in others {
    if amounts.read(word, unit) is none and not idle_words.has(tidy(word)) {
      @part.ratings.push(rating_of(word))
    }
  }
}

fn Reading.take_package(edit self, package: Str) {
  if @part.package == "" { @part.package = package }
  if @part.package != package {
    @doubts.push("The row gives both {package} and {@part.package} as its package.")
  }
}

// A description is prose, such as "3.3V rail, X7R", so it only fills in what other cells left out.
// But where a name is all there is to go by, it may be what tells a red LED from a green one.
fn Reading.take_description(edit self, description: Str) {
  if is_empty(description) { return }
  if @part.value is :words(_) {
    if @part.number == "" { @part.ratings.push(:words(tidy(description))) }
    return
  }

  given_units =
    @part.ratings.filter_map(rating => if rating is :amount(amount) { amount.unit } else { none })
  for word in words_of(description) {
    rating = rating_of(word)
    is_new = match rating {
      :amount(amount) => not given_units.has(amount.unit)
      :words(material) => material_words.has(material)
    }

    if is_new { @part.ratings.push(rating) }
    if is_size(word) and @part.package == "" { @part.package = packages.tidy(word) }
  }
}

fn rating_of(word: Str) -> Figure {
  if amounts.read_rating(word) is some(amount) { return :amount(amount) }
  upper = word.upper_ascii()
  :words(if upper is "NP0" | "NPO" | "COG" { "C0G" } else { upper })
}

// On a switch or a relay, NC means normally closed.
fn strikes_out(word: Str, kind: Kind) -> Bool {
  strike_words.has(word.upper_ascii()) and not (kind == :switch and word.upper_ascii() == "NC")
}

// A value's cell without any word such as NC, which `read` has already taken in.
pub fn without_strikes(value: Str) -> Text {
  words_of(value).filter(word => not strike_words.has(word.upper_ascii())).join(" ")
}

fn is_size(word: Str) -> Bool { packages.chip_in(word.upper_ascii()) is not none }

pub fn is_empty(cell: Str) -> Bool { empty_words.has(cell.trim().upper_ascii()) }

fn tidy_blank(cell: Str) -> Str {
  if is_empty(cell) { "" } else { cell }
}

fn tidy(cell: Str) -> Text {
  unicode.words(unicode.nfkc(tidy_blank(cell))).map(word => word.upper_ascii()).join(" ")
}

// Splits a cell at spaces and punctuation, but keeps 4,700 and 1/10W and "50 V" in one piece.
fn words_of(cell: Str) -> List<Text> {
  chars = unicode.nfkc(cell).replace("+/-", "±").replace("±", " ±").char_list()
  var spaced = ""
  for at, char in chars {
    is_before_digit = (chars.get(at + 1) else ' ').is_digit()
    is_gap = match char {
      ',' => not (is_before_digit and at > 0 and chars[at - 1].is_digit())
      '/' => not (is_before_digit
        and at > 0
        and chars[at - 1].is_digit()
        and (at == 1 or chars[at - 2] is ' ' | '/' | ',' | '_'))
      '_' | ';' | '(' | ')' | '、' => true
      else => false
    }

    spaced.push_char(if is_gap { ' ' } else { char })
  }

  var words = List<Text>()
  for word in spaced.words() {
    if edit words.last() is some(last) and belong_together(last, word) {
      last.add(word)
    } else {
      words.push(word)
    }
  }

  words
}

fn belong_together(number: Str, unit: Str) -> Bool {
  if number == "±" { return true }
  if is_size(number) or unit.bytes.any(c => c.is_digit()) { return false }
  joined = "{number}{unit}"
  amounts.read_rating(joined) is not none
    or Unit.all.any(each => amounts.read(joined, each) is not none)
}
