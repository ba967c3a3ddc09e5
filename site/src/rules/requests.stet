// Applies each row's note, to find what the row asks for at each of its labels in one variant.
import ./amounts
import ./doubts { Doubt }
import ./layout { Spot }
import ./note_reading
import ./notes { Note }
import ./package_cells { Package }
import ./part_reading { Reading }
import ./parts { Kind, Part }
import ./parts_list { Row }
import ./reel_cells { ReelSize }
import ./row_snapshots { RowSnapshot, Wording }
import ./variants { Variant }

// A row with its value and note read. A row that mixes kinds of label has a Reading for each.
pub data Entry { row: Row, note: Note, readings: Map<Kind, Reading> }

// `is_by_name` if the note names this variant, and `is_swapped` if it gives the value to use there.
pub data Offer {
  part: Part,
  is_by_name: Bool = false,
  is_swapped: Bool = false,
  doubts: List<Doubt> = [],
}

// A row that's only for other variants says `elsewhere`, which leaves the position to another row.
pub type Wish = fit(Offer) | omit | elsewhere

// `reel` is the size that the row gives, if any, and `snapshot` is of this row alone.
pub data Request { label: Text, line: Size, reel: ReelSize?, wish: Wish, snapshot: RowSnapshot }

pub fn Request.offer(self) -> Offer? {
  claim if result is some(offer) { @wish == :fit(offer) } else { @wish is :omit | :elsewhere }

  if @wish is :fit(offer) { offer } else { none }
}

pub fn Entry.new(row: Row, variants: [Variant]) -> Entry {
  spec written = note_reading.read(row.note, variants, row.labels)
  claim result.row == row and result.note.instructions == written.instructions

  // A note that may not be whole is never followed, so it can't leave a position empty.
  claim result.note.unclear == row.unclear + written.unclear
  claim every label in row.labels { result.readings.has(parts.kind_of(label)) }
  claim every kind, reading in result.readings {
    reading == part_reading.read(row.cells, kind, note: row.note, variants: variants)
  }

  var readings = Map<Kind, Reading>()
  for label in row.labels {
    kind = parts.kind_of(label)
    if not readings.has(kind) {
      readings[kind] = part_reading.read(row.cells, kind, note: row.note, variants: variants)
    }
  }

  note = note_reading.read(row.note, variants, row.labels)
  Entry { row, note: Note { ..note, unclear: row.unclear + note.unclear }, readings }
}

pub fn Entry.has_note(self) -> Bool {
  @row.note != ""
    or not @note.unclear.is_empty()
    or @readings.any((_, reading) => reading.is_struck_out)
}

pub fn for_variant(entries: [Entry], spots: [Spot], variant: Variant) -> List<Request> {
  // Every label of every row is asked about once.
  claim result.map(request => request.label) == entries.flat_map(entry => entry.row.labels)

  // The requests are the rows' wishes for this variant, and nothing else.
  claim every entry in entries { entry.is_asked_in(result, spots, variant) }
  claim every request in result {
    any entry in entries { entry.makes(request, spots, variant) }
  }

  // So a row vouches for any part that isn't doubted, and asks for each that it doesn't leave off.
  claim every request in result {
    any entry in entries {
      entry.row.labels.has(request.label)
        and if request.wish is :fit(offer) and offer.doubts.is_empty() {
          entry.vouches_for(offer.part, request.label, variant)
        }
    }
  }

  claim every entry in entries {
    every label in entry.row.labels {
      entry.leaves_off(label, variant)
        or any request in result { request.label == label and request.wish is :fit(_) }
    }
  }

  claim every entry in entries {
    every label in entry.row.labels {
      any request in result {
        request.label == label and entry.is_recorded_in(request.snapshot, label, variant)
      }
    }
  }

  footprints = footprints_of(spots)
  var requests = List<Request>()
  for entry in entries {
    own = entry.requests(footprints, variant)

    // The request for a label is the one at that label's place in the row.
    prove every i in 0..entry.row.labels.size {
      own[i].label == entry.row.labels[i] and entry.makes(own[i], spots, variant)
    }

    requests.append(own)
  }

  requests
}

spec fn Entry.is_asked_in(self, requests: [Request], spots: [Spot], variant: Variant) -> Bool {
  every label in @row.labels {
    any request in requests { request.label == label and @makes(request, spots, variant) }
  }
}

spec fn Entry.makes(self, request: Request, spots: [Spot], variant: Variant) -> Bool {
  footprint = footprints_of(spots).get(request.label) else Package {}
  @row.labels.has(request.label)
    and request.line == @row.line
    and request.reel == @row.reel
    and request.wish == @wish(request.label, footprint, variant)
    and @is_recorded_in(request.snapshot, request.label, variant)
}

fn footprints_of(spots: [Spot]) -> Map<Text, Package> {
  claim every spot in spots { result.has(spot.label) }
  claim every label, footprint in result {
    any spot in spots { spot.label == label and spot.footprint == footprint }
  }

  Map.of(spots, spot => (spot.label, spot.footprint))
}

fn Entry.requests(self, footprints: Map<Text, Package>, variant: Variant) -> List<Request> {
  claim result.map(request => request.label) == @row.labels
  claim every request in result {
    request.line == @row.line
      and request.reel == @row.reel
      and request.wish
        == @wish(request.label, footprints.get(request.label) else Package {}, variant)
      and @is_recorded_in(request.snapshot, request.label, variant)
  }

  @row.labels.map(label => {
    wish = @wish(label, footprints.get(label) else Package {}, variant)
    Request {
      label,
      line: @row.line,
      reel: @row.reel,
      wish,
      snapshot: @snapshot(label, wish, variant),
    }
  })
}

fn Entry.snapshot(self, label: Text, wish: Wish, variant: Variant) -> RowSnapshot {
  claim @is_recorded_in(result, label, variant)

  // A missing package is no fault of the row's words, and may depend on the layout's order.
  is_unclear = not @note.unclear.is_empty()
    or (wish is :fit(offer) and offer.doubts.any(why => not why.is_missing_package))
  reading = @readings[parts.kind_of(label)]
  var demands = @note.demands(label, variant, reading.part.kind.unit)
  if reading.is_struck_out { demands.push(:omit_everywhere) }
  RowSnapshot { unclear_rows: if is_unclear { [@wording()] } else { [] }, demands }
}

fn Entry.wording(self) -> Wording {
  cells = @row.cells
  Wording {
    note: @row.note,
    cells: [cells.value, cells.package, cells.ratings, cells.number, cells.description]
      + @row.slipped,
    variant_ids: @note.instructions.flat_map(each => each.variant_ids),
  }
}

// Whether a snapshot has all of the row's note if that's unclear, and each instruction in it that
// omits the part here, fits it or gives its value.
pub spec fn Entry.is_recorded_in(
  self,
  snapshot: RowSnapshot,
  label: Text,
  variant: Variant,
) -> Bool {
  opaque

  @readings.get(parts.kind_of(label)) is some(listed)
    and (@note.unclear.is_empty() or any row in snapshot.unclear_rows { row.note == @row.note })
    and (if listed.is_struck_out { snapshot.demands.has(:omit_everywhere) })
    and @note.is_recorded_in(snapshot.demands, label, variant, listed.part.kind.unit)
}

pub proof fn is_still_recorded(
  entry: Entry,
  own: RowSnapshot,
  all: RowSnapshot,
  label: Text,
  variant: Variant,
) {
  claim if entry.is_recorded_in(own, label, variant) and all.includes(own) {
    entry.is_recorded_in(all, label, variant)
  }
}

// What all of a position's rows say. One that's only for other variants leaves it to any other.
pub fn snapshot_of(requests: [Request]) -> RowSnapshot {
  claim every request in requests { result.includes(request.snapshot) }

  is_asked_for = requests.any(request => request.wish is :fit(_))
  RowSnapshot {
    unclear_rows: requests.flat_map(request => request.snapshot.unclear_rows),
    demands: requests
      .flat_map(request => request.snapshot.demands)
      .filter(demand => not (is_asked_for and demand == :only_elsewhere)),
  }
}

pub fn Entry.wish(self, label: Text, footprint: Package, variant: Variant) -> Wish {
  spec listed = @readings[parts.kind_of(label)]
  spec effect = @note.effect(label, variant)

  // A row leaves a label off just when its note says so, or its value does and the note is silent.
  claim (result == :omit) == (effect == :omit or (effect == :fit and listed.is_struck_out))
  claim (result == :elsewhere) == (effect == :elsewhere)
  claim result is :fit(_) or @leaves_off(label, variant)

  // Nothing that speaks against a part is lost, so `judge` can't fit it.
  claim if result is :fit(offer) and offer.doubts.is_empty() {
    @vouches_for(offer.part, label, variant)
  }

  claim if result is :fit(offer) {
    (every why in @row.doubts { offer.doubts.has(why) })
      and (every why in listed.doubts { offer.doubts.has(why) })
      and (if effect is :unclear(why) { offer.doubts.has(why) })
  }

  // Nor is a doubt made up.
  claim if result is :fit(offer)
      and @vouches_for(offer.part, label, variant)
      and effect is not :unclear(_)
      and (offer.is_swapped or effect is not :fit_by_name(some(_))) {
    offer.doubts.is_empty()
  }

  // Each of these lifts one of `judge`'s checks, so only a note that names this variant sets it.
  claim if result is :fit(offer) { offer.is_by_name == (effect is :fit_by_name(_)) }
  claim if result is :fit(offer) {
    if effect is :fit_by_name(some(written))
        and listed.part.kind.unit is some(unit)
        and amounts.read(written, unit) is some(amount) {
      offer.is_swapped and offer.part.value == :amount(amount)
    } else {
      not offer.is_swapped and offer.part.value == listed.part.value
    }
  }

  // Apart from that value it's the row's own part, even if it's doubted, since a person may fit it.
  claim if result is :fit(offer) { is_made_from(offer.part, listed.part, footprint) }

  reading = @readings[parts.kind_of(label)]
  var offer = Offer { part: reading.part, doubts: @row.doubts + reading.doubts }
  match @note.effect(label, variant) {
    :omit => return :omit
    :elsewhere => return :elsewhere
    :fit => if reading.is_struck_out { return :omit }
    :unclear(why) => {
      offer.doubts.push(why)

      // None of an unclear note is followed, so whoever settles it has to see all of it.
      if not @note.unclear.is_empty() and not why.text.contains(@row.note) {
        offer.doubts.push(Doubt(:unfollowed_note(@row.note)))
      }
    }
    :fit_by_name(value) => {
      offer.is_by_name = true
      if reading.is_struck_out { offer.doubts.push(Doubt(:mark_against_note)) }

      if value is some(other) { offer.swap_value(other, reading) }
    }
  }

  offer.complete(footprint)
  :fit(offer)
}

// Whether the row asks for this part here, with nothing about it that a person should look at.
pub spec fn Entry.vouches_for(self, part: Part, label: Text, variant: Variant) -> Bool {
  @readings.get(parts.kind_of(label)) is some(listed)
    and @row.doubts.is_empty()
    and listed.doubts.is_empty()
    and not listed.is_struck_out
    and @note.unclear.is_empty()
    and not @note.says_omit(label, variant)
    and not @note.keeps_for_others(label, variant)
    and (every written: Text {
      if @note.says_use(written, label, variant) {
        part.kind.unit is some(unit)
          and amounts.read(written, unit) is some(amount)
          and part.value == :amount(amount)
      }
    })
    and (part.value == listed.part.value or listed.doubts_without_number.is_empty())
    and (part.number == "" or (part.number, part.value) == (listed.part.number, listed.part.value))
    and (every rating in listed.part.ratings { part.ratings.has(rating) })
    and not part.has_rival_ratings()
    and (part.package != "" or part.number != "" or part.value is :words(_))
}

// Whether the row says that its part isn't fitted here.
pub spec fn Entry.leaves_off(self, label: Text, variant: Variant) -> Bool {
  @note.unclear.is_empty()
    and not @note.says_fit(label, variant)
    and (@note.says_omit(label, variant)
      or @note.ever_says(:only, label)
      or (@readings.get(parts.kind_of(label)) is some(listed) and listed.is_struck_out))
}

// A part number goes with its value, and the layout's ratings come only with its footprint. They
// don't join a number's own rating of the same unit, since those two are compared instead.
spec fn is_made_from(part: Part, listed: Part, footprint: Package) -> Bool {
  is_filled_in = listed.package == ""
  part.kind == listed.kind
    and part.number == (if part.value == listed.value { listed.number } else { "" })
    and part.package == (if is_filled_in { footprint.name } else { listed.package })
    and every rating: parts.Figure {
      part.ratings.has(rating)
        == (listed.ratings.has(rating)
          or (is_filled_in
            and footprint.ratings.has(rating)
            and (part.value is :words(_)
              or every own in listed.ratings { not own.has_unit_of(rating) })))
    }
}

// The package and ratings stay, but the part number was for the other value.
fn Offer.swap_value(edit self, value: Str, reading: Reading) {
  found = if @part.kind.unit is some(unit) { amounts.read(value, unit) } else { none }
  amount = found else {
    @doubts.push(Doubt(:value_of_other_kind(value)))
    return
  }

  if @part.value != :amount(amount) {
    @part = Part { ..@part, value: :amount(amount), number: "" }
    @doubts.extend(reading.doubts_without_number)
  }

  @is_swapped = true
}

// Gives the part what it takes from its footprint, and doubts it if it still can't be bought.
pub fn Offer.complete(edit self, footprint: Package) {
  @fill_in_package(footprint)
  rivals = @part.rival_ratings()
  if not rivals.is_empty() { @doubts.push(Doubt(:rival_ratings(rivals))) }
}

// Without a package, a 0402 and a 0805 of one value would be bought as one part.
fn Offer.fill_in_package(edit self, footprint: Package) {
  if @part.package == "" {
    @part.package = footprint.name
    added = footprint.ratings.filter(
      rating => @part.value is :words(_) or not @part.ratings.any(own => own.has_unit_of(rating))
    )
    @part.ratings.append(added)
    @part.tidy_ratings()
  }

  if @part.package == "" and @part.number == "" and @part.value is :amount(_) {
    @doubts.push(doubts.missing_package)
  }
}
