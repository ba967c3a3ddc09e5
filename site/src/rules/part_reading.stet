// Works out which Part a row's cells describe. Ratings turn up in any of them, as in "10k/1%".
import ./amounts { Amount, Unit }
import ./cell_words { is_empty, is_size, tidy, words_of }
import ./doubts { Doubt }
import ./marks { strikes_out }
import ./note_words { without_variants }
import ./package_cells
import ./packages
import ./parts { Kind, Part }
import ./ratings { is_idle, rating_of }
import ./variants { Variant }

// A row's cells, as they were written.
pub data Cells {
  value: Text = "",
  package: Text = "",
  ratings: Text = "",
  number: Text = "",
  description: Text = "",
}

// `doubts` are reasons for a person to look before the part is fitted. `is_struck_out` is for a
// value such as "10k/NC", which says that the part is never fitted. `doubts_without_number` count
// only where a note swaps the value, and so takes the part number away. `is_rated_by_note` if
// any of its ratings came from the note.
pub data Reading {
  part: Part,
  doubts: List<Doubt>,
  is_struck_out: Bool,
  doubts_without_number: List<Doubt> = [],
  is_rated_by_note: Bool = false,
}

pub fn read(cells: Cells, kind: Kind, note: Str = "", variants: [Variant] = []) -> Reading {
  value = if is_empty(cells.value) { cells.description } else { cells.value }
  all_words = words_of(value)
  is_unsure = may_be_closed(all_words, kind)
  words = all_words.filter(word => is_unsure or not strikes_out(word))
  number = if cell_words.is_part_number(cells.number) { tidy(cells.number) } else { "" }
  package = package_in(cells.package, kind, variants)
  var reading = Reading {
    part: Part {
      kind,
      value: :words(if words.size == all_words.size { tidy(value) } else { tidy(words.join(" ")) }),
      package: package.name,
      ratings: package.ratings + words_of(cells.ratings).map(rating_of),
      number,
    },
    doubts: marks.doubts_in(value) + package_cells.doubts_in(cells.package),
    is_struck_out: words.size < all_words.size,
  }

  if is_unsure { reading.doubts.push(Doubt(:nc_may_be_closed)) }

  if kind.unit is some(unit) { reading.take_amount(words, unit) }
  if value != cells.description { reading.take_description(cells.description, variants) }
  remarks = without_variants(note, variants)
  reading.take_note(remarks)
  reading.check_prose(cells, remarks, variants)
  if not reading.part.is_named() { reading.doubts.push(Doubt(:no_value)) }
  reading.part.tidy_ratings()
  reading
}

// A cell such as "0402 pro only" is doubted as a note that's out of place, whose words aren't
// ratings.
fn package_in(cell: Str, kind: Kind, variants: [Variant]) -> package_cells.Package {
  var package = package_cells.read(cell, kind)
  if not package.ratings.is_empty() and note_words.may_be_note(cell, variants) {
    package.ratings.retain(rating => ratings.is_rating(rating, kind))
  }

  package
}

// Finds the value among the words of its cell, and keeps the rest as the package and ratings.
fn Reading.take_amount(edit self, words: [Text], unit: Unit) {
  values = values_among(words, unit)
  [amount] = values else {
    if @part.is_named() and (values.size > 1 or @part.number == "") {
      @doubts.push(Doubt(:unreadable_value(words.join(" "), @part.kind)))
    }

    return
  }

  @part.value = :amount(amount)
  (sizes, others) = (words.filter(is_size), words.filter(word => not is_size(word)))
  if others.is_empty() { return }
  for size in sizes { @take_package(packages.tidy(size)) }
  for word in others {
    if amounts.read(word, unit) is none and not is_idle(word) {
      @part.ratings.push(rating_of(word))
    }
  }
}

// Alone, 1210 is a resistance. Beside another word, it's a package.
fn values_among(words: [Text], unit: Unit) -> List<Amount> {
  is_all_sizes = words.all(is_size)
  words
    .filter(word => is_all_sizes or not is_size(word))
    .filter_map(word => amounts.read(word, unit))
}

// The one value in a cell, whatever is written beside it.
pub fn value_in(cell: Str, kind: Kind) -> Amount? {
  unit = try kind.unit

  // This is a value even if it begins like a size, as "1210 ohm" does.
  words = words_of(cell)
  if amounts.read(words.join(" "), unit) is some(whole) { return whole }
  [amount] = values_among(words.filter(word => not strikes_out(word)), unit) else return none
  amount
}

fn Reading.take_package(edit self, package: Str) {
  if @part.package == "" { @part.package = package }
  if @part.package != package { @doubts.push(Doubt(:two_packages(package, @part.package))) }
}

// A description is prose, such as "3.3V rail, X7R", so it only fills in what other cells left out.
// But where a name is all there is to go by, it may be what tells a red LED from a green one.
fn Reading.take_description(edit self, description: Str, variants: [Variant]) {
  if is_empty(description) { return }
  if @part.value is :words(_) {
    if @part.number == "" { @part.ratings.push(:words(tidy(description))) }
    return
  }

  given = @part.ratings
  for rating in ratings.in_prose(without_variants(description, variants), @part.kind) {
    if not given.any(other => other.has_unit_of(rating)) { @part.ratings.push(rating) }
  }

  if @part.package == "" and words_of(description).first_where(is_size) is some(size) {
    @part.package = packages.tidy(size)
    @doubts.append(package_cells.size_doubts_in(description))
  }
}

// Where a name is all there is to go by, the note may be what tells a 500 mA fuse from a 2 A one.
fn Reading.take_note(edit self, note: Str) {
  :words(name) = @part.value else return
  if @part.number != "" { return }
  var found = ratings.measures_in(note)

  // An LED may have a label that doesn't say so, such as DS1.
  if @part.kind == :diode or (@part.kind == :other and words_of(name).has("LED")) {
    found.append(ratings.colors_in(note))
  }

  @is_rated_by_note = not found.is_empty()
  @part.ratings.append(found)
}

// A rating that's only in prose, as in "must be 1%", would otherwise be lost when values merge. A
// part number stands for such ratings, and only a note can take it away.
fn Reading.check_prose(edit self, cells: Cells, remarks: Str, variants: [Variant]) {
  has_number = @part.number != ""
  may_merge = if has_number {
    remarks != "" and @part.kind.unit is not none
  } else {
    @part.value is :amount(_)
  }

  if not may_merge { return }

  var whys = @missed_in("description", without_variants(cells.description, variants))
    + @missed_in("note", remarks)
  if @part.value is :words(_) { whys.append(@missed_in("value", cells.value)) }
  if has_number { @doubts_without_number = whys } else { @doubts.append(whys) }
}

// A voltage or a current below the part's own is taken to be the circuit's.
fn Reading.missed_in(self, column: Str, prose: Str) -> List<Doubt> {
  var whys = List<Doubt>()
  for rating in ratings.in_prose(prose, @part.kind) {
    if @part.ratings.has(rating) { continue }
    if rating is :amount(amount) and amount.unit is :volt | :amp {
      is_covered = @part.ratings.any(
        other => other.has_unit_of(rating) and other.sort_key() > rating.sort_key()
      )
      if is_covered
          or amount.unit != (if @part.kind == :capacitor { Unit.volt } else { Unit.amp }) {
        continue
      }
    }

    whys.push(Doubt(:rating_in_prose(column, rating)))
  }

  whys
}

// On a part with contacts, NC beside a name may mean normally closed.
fn may_be_closed(words: [Text], kind: Kind) -> Bool {
  marks.nc_may_be_closed(:list_value, kind)
    and words.size > 1
    and words.any(word => marks.usual(word) == "nc")
}

pub fn has_strike(cell: Str) -> Bool { words_of(cell).any(strikes_out) }

// A value's cell without any word such as NC, which `read` has already taken in.
pub fn without_strikes(value: Str) -> Text {
  words_of(value).filter(word => not strikes_out(word)).join(" ")
}
