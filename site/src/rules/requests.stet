// Applies each row's note, to find what the row asks for at each of its labels in one variant.
import ./amounts
import ./layout { Spot }
import ./notes { Note }
import ./package_cells { Package }
import ./part_reading { Reading }
import ./parts { Kind, Part }
import ./parts_list { Row }
import ./variants { Variant }

// A row with its value and note read. A row that mixes kinds of label has a Reading for each.
pub data Entry { row: Row, note: Note, readings: Map<Kind, Reading> }

// `is_by_name` if the note names this variant, and `is_swapped` if it gives another value for it.
pub data Offer {
  part: Part,
  is_by_name: Bool = false,
  is_swapped: Bool = false,
  doubts: List<Text> = [],
}

// A row that's only for other variants says `elsewhere`, which leaves the position to another row.
pub type Wish = fit(Offer) | omit | elsewhere

pub data Request { label: Text, line: Size, wish: Wish }

pub fn Request.offer(self) -> Offer? {
  claim if result is some(offer) { @wish == :fit(offer) } else { @wish is :omit | :elsewhere }

  if @wish is :fit(offer) { offer } else { none }
}

pub fn Entry.new(row: Row, variants: [Variant]) -> Entry {
  var readings = Map<Kind, Reading>()
  for label in row.labels {
    kind = parts.kind_of(label)
    if not readings.has(kind) {
      readings[kind] = part_reading.read(row.cells, kind, note: row.note, variants: variants)
    }
  }

  Entry { row, note: notes.read(row.note, variants, row.labels), readings }
}

pub fn Entry.has_note(self) -> Bool {
  @row.note != "" or @readings.any((_, reading) => reading.is_struck_out)
}

pub fn for_variant(entries: [Entry], spots: [Spot], variant: Variant) -> List<Request> {
  // Every label of every row is asked about.
  claim result.map(request => request.label) == entries.flat_map(entry => entry.row.labels)

  footprints =
    Map.of(spots, spot => (spot.label, Package { name: spot.footprint, ratings: spot.ratings }))
  var requests = List<Request>()
  for at, entry in entries {
    invariant requests.map(request => request.label)
      == entries[..at].flat_map(each => each.row.labels)

    requests.append(entry.requests(footprints, variant))
  }

  requests
}

fn Entry.requests(self, footprints: Map<Text, Package>, variant: Variant) -> List<Request> {
  claim result.map(request => request.label) == @row.labels

  @row.labels.map(label => {
    Request {
      label,
      line: @row.line,
      wish: @wish(label, footprints.get(label) else Package {}, variant),
    }
  })
}

pub fn Entry.wish(self, label: Text, footprint: Package, variant: Variant) -> Wish {
  reading = @readings[parts.kind_of(label)]
  var offer = Offer { part: reading.part, doubts: @row.doubts + reading.doubts }
  match @note.effect(label, variant) {
    :omit => return :omit
    :elsewhere => return :elsewhere
    :fit => if reading.is_struck_out { return :omit }
    :unclear(why) => offer.doubts.push(why)
    :fit_by_name(value) => {
      offer.is_by_name = true
      if reading.is_struck_out {
        offer.doubts.push("The value says to omit it, and the note to fit it.")
      }

      if value is some(other) { offer.swap_value(other, reading) }
    }
  }

  offer.fill_in_package(footprint)
  :fit(offer)
}

// The package and ratings stay, but the part number was for the other value.
fn Offer.swap_value(edit self, value: Str, reading: Reading) {
  found = if @part.kind.unit is some(unit) { amounts.read(value, unit) } else { none }
  amount = found else {
    @doubts.push("The note's “{value}” isn't a value that this kind of part can have.")
    return
  }

  if @part.value != :amount(amount) {
    @part = Part { ..@part, value: :amount(amount), number: "" }
    @doubts.extend(reading.doubts_without_number)
  }

  @is_swapped = true
}

// Without a package, a 0402 and a 0805 of one value would be bought as one part.
fn Offer.fill_in_package(edit self, footprint: Package) {
  if @part.package == "" {
    @part.package = footprint.name
    @part.ratings.extend(footprint.ratings)
    @part.tidy_ratings()
  }

  if @part.package == "" and @part.number == "" and @part.value is :amount(_) {
    @doubts.push("Neither the list nor the layout gives its package.")
  }
}
