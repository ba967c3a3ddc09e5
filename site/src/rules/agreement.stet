// The layout describes one board, so it's compared with all that the list gives a position, in
// whichever variant.
import ./amounts { Amount }
import ./layout { Spot }
import ./package_cells { Package }
import ./parts { Figure }
import ./ratings { measure_of }
import ./requests { Entry }
import ./variants { Variant }

// What the layout has against fitting a part at one position, in any variant. `lone_mark` is
// its mark for "not fitted", if the list leaves the position empty in no variant.
pub data Objections { has_other_part: Bool = false, lone_mark: Text? = none }

pub fn objections(spots: [Spot], entries: [Entry], variants: [Variant]) -> Map<Text, Objections> {
  claim every spot in spots { result.has(spot.label) }
  claim every label, found in result {
    any spot in spots {
      spot.label == label and found.are_for(spot, entries, variants)
    }
  }

  claim miss_nothing_on(result, spots, entries, variants)

  naming = entries_naming(entries)
  Map.of(
    spots,
    spot => (spot.label, Objections(spot, entries, naming.get(spot.label) else [], variants)),
  )
}

// Where each label's rows are among the entries.
fn entries_naming(entries: [Entry]) -> Map<Text, List<Int>> {
  claim every label: Text { are_naming(result.get(label) else [], label, entries) }

  var naming = Map<Text, List<Int>>()
  for at, entry in entries {
    for done, label in entry.row.labels {
      invariant every each: Text {
        every other: Int {
          (naming.get(each) else []).has(other)
            == ((0 <= other < at and entries[other].row.labels.has(each))
              or (other == at and entry.row.labels[..done].has(each)))
        }
      }

      naming.get_or_insert(label, []).push(at)
    }
  }

  naming
}

spec fn are_naming(places: [Int], label: Text, entries: [Entry]) -> Bool {
  every at: Int {
    places.has(at) == (0 <= at < entries.size and entries[at].row.labels.has(label))
  }
}

fn Objections.new(spot: Spot, entries: [Entry], naming: [Int], variants: [Variant]) -> Objections {
  proved require are_naming(naming, spot.label, entries)
  claim result.are_for(spot, entries, variants)
  claim result.miss_nothing(spot, entries, variants)

  is_lone = spot.mark is not none
    and variants.all(variant => naming.any(at => asks_for_part(entries[at], spot.label, variant)))
  Objections {
    has_other_part: not naming.any(at => has_part_like(entries[at], spot)),
    lone_mark: if is_lone { spot.mark } else { none },
  }
}

fn asks_for_part(entry: Entry, label: Text, variant: Variant) -> Bool {
  claim result or entry.leaves_off(label, variant)

  entry.wish(label, Package {}, variant) is :fit(_)
}

fn has_part_like(entry: Entry, spot: Spot) -> Bool {
  claim result == is_agreed_by(entry, spot)

  part = entry.readings[parts.kind_of(spot.label)].part
  var values = entry.note.values_for(spot.label)
    .filter_map(written => amounts.read(written, try part.kind.unit))
  match part.value {
    :amount(own) => values.push(own)
    // Names are spelled too freely to compare, so only numbers are.
    :words(_) => if part.is_named() { return true }
  }

  values.any(value => spot.value is none or spot.value == value)
    and rival_measures(spot, part.ratings).is_empty()
}

// The layout's ratings that a part has another of. An inductor may have two currents, so it's
// enough that the layout's is among them.
pub fn rival_measures(spot: Spot, listed: [Figure]) -> List<Amount> {
  claim result.is_empty() == ratings_agree(spot, listed)

  spot.measures.filter(measure => {
    alike = listed.filter_map(measure_of).filter(own => own.unit == measure.unit)
    not alike.is_empty() and not alike.has(measure)
  })
}

// There's an objection just where the list gives cause for one.
spec fn Objections.are_for(self, spot: Spot, entries: [Entry], variants: [Variant]) -> Bool {
  opaque

  is_always_asked_for = every variant in variants {
    any entry in entries {
      entry.row.labels.has(spot.label) and asks_for_part(entry, spot.label, variant)
    }
  }

  @has_other_part != is_agreed(spot, entries)
    and @lone_mark == (if is_always_asked_for { spot.mark } else { none })
}

// A label that the layout has twice is a conflict anyway, so it's left out here.
pub spec fn miss_nothing_on(
  all: Map<Text, Objections>,
  spots: [Spot],
  entries: [Entry],
  variants: [Variant],
) -> Bool {
  every spot in spots {
    if every other in spots { other.label != spot.label or other == spot } {
      (all.get(spot.label) else Objections {}).miss_nothing(spot, entries, variants)
    }
  }
}

// With no objection, the layout does agree with a part, and any mark is borne out.
spec fn Objections.miss_nothing(self, spot: Spot, entries: [Entry], variants: [Variant]) -> Bool {
  (@has_other_part or is_agreed(spot, entries))
    and (@lone_mark is not none
      or spot.mark is none
      or is_ever_empty(spot.label, entries, variants))
}

// Whether there's a variant in which every row that names a label leaves it off.
pub spec fn is_ever_empty(label: Text, entries: [Entry], variants: [Variant]) -> Bool {
  opaque

  any variant in variants {
    every entry in entries {
      if entry.row.labels.has(label) { entry.leaves_off(label, variant) }
    }
  }
}

// Whether the layout agrees with one of the parts that the list gives its position, in any row or
// note. A row that names no part has only those in its note.
pub spec fn is_agreed(spot: Spot, entries: [Entry]) -> Bool {
  opaque

  any entry in entries {
    entry.row.labels.has(spot.label) and is_agreed_by(entry, spot)
  }
}

spec fn is_agreed_by(entry: Entry, spot: Spot) -> Bool {
  entry.readings.get(parts.kind_of(spot.label)) is some(listed)
    and ((listed.part.is_named() and is_alike(spot, listed.part.value, listed.part.ratings))
      or any written: Text {
        entry.note.ever_says(:use(written), spot.label)
          and listed.part.kind.unit is some(unit)
          and amounts.read(written, unit) is some(amount)
          and is_alike(spot, :amount(amount), listed.part.ratings)
      })
}

spec fn is_alike(spot: Spot, value: Figure, listed: [Figure]) -> Bool {
  if value is :amount(own) {
    (if spot.value is some(in_layout) { in_layout == own }) and ratings_agree(spot, listed)
  }
}

spec fn ratings_agree(spot: Spot, listed: [Figure]) -> Bool {
  every measure in spot.measures {
    if (any rating in listed { measure_of(rating)?.unit == measure.unit }) {
      any rating in listed { measure_of(rating) == measure }
    }
  }
}
