// Turns what a person asks for into changes, or says why it can't be done.
import unicode
import ./cell_words
import ./changes { Change, Target }
import ./doubts { Doubt }
import ./labels
import ./misplaced_notes
import ./outcome { Outcome }
import ./package_cells { Package }
import ./packages
import ./part_reading { Cells }
import ./parts { Part }
import ./positions { Position }
import ./requests { Offer }

pub data Refusal { why: Text }

// `written` is the field of labels, which began as `picked`. With `only_part`, just the positions
// that have that part are covered.
pub data Scope { picked: List<Text>, written: Text, variant_ids: List<Int>, only_part: Part? }

// With `is_empty`, the cells aren't used.
pub data Form { scope: Scope, cells: Cells = Cells {}, is_empty: Bool = false, reason: Text = "" }

data Covered { target: Target, position: Position }

// It starts with the present part, if the positions share one.
pub fn Form.new(
  done: Outcome,
  picked: [Text],
  variant_ids: [Int],
  take only_part: Part? = none,
) -> Form {
  scope = Scope { picked, written: labels.condense(picked), variant_ids, only_part }
  present = Set.of(covered(done, scope, picked).map(each => each.position.part())).keys()
  [some(part)] = present else return Form { scope }
  cells = Cells {
    value: part.value.text(),
    package: part.package,
    ratings: part.ratings_text(),
    number: part.number,
  }

  Form { scope, cells }
}

// Each of these makes another part, and the number was for the old one.
pub fn Form.set_value(edit self, value: Text) { @cells = Cells { ..@cells, value, number: "" } }

pub fn Form.set_package(edit self, package: Text) {
  @cells = Cells { ..@cells, package, number: "" }
}

pub fn Form.set_ratings(edit self, ratings: Text) {
  @cells = Cells { ..@cells, ratings, number: "" }
}

// A layout may have a label such as J1-2, which can be picked but would be read as a range.
fn Scope.labels(self) -> List<Text> {
  if @written == labels.condense(@picked) { return @picked }
  expansion = labels.expand(@written)
  if expansion.problems.first() is some(why) { fail Refusal { why } }
  expansion.labels
}

// The positions that a change would be made for.
pub fn Scope.targets(self, done: Outcome) -> List<Target> {
  covered(done, self, @labels()).map(each => each.target)
}

spec fn Scope.covers(self, names: [Text], variant_id: Int, position: Position) -> Bool {
  @variant_ids.has(variant_id)
    and names.has(position.label)
    and if @only_part is some(part) { position.verdict == :fitted(part) }
}

fn covered(done: Outcome, scope: Scope, names: [Text]) -> List<Covered> {
  claim every each in result {
    any build in done.builds {
      build.positions.has(each.position)
        and scope.covers(names, build.variant.id, each.position)
        and each.target == Target { variant_id: build.variant.id, label: each.position.label }
    }
  }

  claim every build in done.builds {
    every position in build.positions {
      if scope.covers(names, build.variant.id, position) {
        any each in result {
          each.target == Target { variant_id: build.variant.id, label: position.label }
        }
      }
    }
  }

  wanted = Set.of(names)
  done.builds.filter(build => scope.variant_ids.has(build.variant.id)).flat_map(build => {
    build.positions
      .filter(
        position => wanted.has(position.label)
          and (scope.only_part is none or position.part() == scope.only_part)
      )
      .map(position => Covered {
        target: Target { variant_id: build.variant.id, label: position.label },
        position,
      })
  })
}

pub fn make(done: Outcome, form: Form) -> Map<Target, Change> {
  make_for(done, form, form.scope.labels())
}

fn make_for(done: Outcome, form: Form, names: [Text]) -> Map<Target, Change> {
  // It's refused as a whole if a label is in neither source.
  claim every label in names {
    fails or any build in done.builds {
      any position in build.positions { position.label == label }
    }
  }

  // Otherwise each position that's covered gets a change, and no other does.
  claim if succeeds {
    every build in done.builds {
      every position in build.positions {
        if form.scope.covers(names, build.variant.id, position) {
          result.has(Target { variant_id: build.variant.id, label: position.label })
        }
      }
    }
  }

  claim if succeeds {
    every target, change in result {
      (change.part is none) == form.is_empty and any build in done.builds {
        build.variant.id == target.variant_id and any position in build.positions {
          position.label == target.label
            and form.scope.covers(names, build.variant.id, position)
            and change.basis == position.basis()
            and change.rows_then == position.rows_now
        }
      }
    }
  }

  known = Set.of(done.builds.flat_map(build => build.positions.map(position => position.label)))
  unknown = names.filter(label => not known.has(label))
  if not unknown.is_empty() {
    fail Refusal { why: "Neither the list nor the layout has {labels.condense(unknown)}." }
  }

  all = covered(done, form.scope, names)
  if all.is_empty() {
    fail Refusal { why: "Choose at least one position and one variant." }
  }

  part: Part? = if form.is_empty { none } else { read_part(done, form.cells, all) }
  reason = unicode.trim(form.reason)
  var made = Map<Target, Change>()
  for at, each in all {
    invariant every earlier in all[..at] { made.has(earlier.target) }
    invariant every target, change in made {
      (change.part is none) == form.is_empty and any one in all {
        one.target == target
          and change.basis == one.position.basis()
          and change.rows_then == one.position.rows_now
      }
    }

    made[each.target] = change_at(each.position, part, reason)
  }

  made
}

// Makes these changes anew, on what the sources now give.
pub fn keep(done: Outcome, picked: [Text], variant_ids: [Int]) -> Map<Target, Change> {
  var made = Map<Target, Change>()
  for each in covered(done, Scope { picked, written: "", variant_ids, only_part: none }, picked) {
    change = each.position.change else continue
    made[each.target] = change_at(each.position, change.part, change.reason)
  }

  made
}

fn read_part(done: Outcome, written: Cells, all: [Covered]) -> Part {
  kinds = Set.of(all.map(each => parts.kind_of(each.target.label))).keys()
  [kind] = kinds else {
    titles = kinds.map(each => Text(each.title)).join(" and ")
    fail Refusal { why: "One part can't go at labels of different kinds: {titles}." }
  }

  variants = done.builds.map(build => build.variant)
  cells = Cells {
    value: as_cell(written.value),
    package: as_cell(written.package),
    ratings: as_cell(written.ratings),
    number: as_cell(written.number),
  }

  reading = part_reading.read(cells, kind, variants: variants)
  if reading.is_struck_out {
    fail Refusal { why: "“{cells.value}” says that it isn't fitted. Choose empty for that." }
  }

  if misplaced_notes.find(cells, variants).first() is some(cell) {
    fail Refusal {
      why: "“{cell}” may say where it's fitted. Choose the variants or empty for that.",
    }
  }

  refuse_if_doubted(reading.doubts)
  reading.part
}

// A row's cell has no space round it, and is blank if it says N/A or the like.
fn as_cell(field: Str) -> Text {
  cell = unicode.trim(field)
  if cell_words.is_empty(cell) { "" } else { cell }
}

fn change_at(position: Position, wanted: Part?, reason: Str) -> Change {
  // Empty is never refused.
  claim succeeds or wanted is not none

  // It remembers what the sources give now, and has the part that was wanted, with no rival
  // ratings.
  claim if succeeds {
    result.basis == position.basis()
      and result.rows_then == position.rows_now
      and result.reason == reason
      and if wanted is some(asked) {
        result.part is some(part)
          and (part.kind, part.value, part.number) == (asked.kind, asked.value, asked.number)
          and (asked.package == "" or part == asked)
          and not part.has_rival_ratings()
      } else {
        result.part is none
      }
  }

  basis = position.basis()
  rows_then = position.rows_now
  part = wanted else return Change { part: none, reason, basis, rows_then }
  if position.spots.size > 1 {
    fail Refusal { why: "The layout has {position.label} more than once." }
  }

  if position.spots.size == 1 and not basis.is_placed {
    fail Refusal { why: "The layout's place for {position.label} can't be read." }
  }

  var offer = Offer { part }
  offer.complete(basis.footprints.first() else Package {})
  if offer.doubts.any(why => why.is_missing_package) {
    fail Refusal { why: "The layout has no footprint for {position.label}, so give a package." }
  }

  refuse_if_doubted(offer.doubts)
  Change { part: offer.part, reason, basis, rows_then }
}

fn refuse_if_doubted(found: [Doubt]) {
  if not found.is_empty() {
    fail Refusal {
      why: "As a row of the list, this would be a conflict. {doubts.sentences(found)}",
    }
  }
}

// A sentence for each package that doesn't suit its footprint, which a person has to confirm.
pub fn misfits(made: Map<Target, Change>) -> List<Text> {
  claim result.is_empty() == every _, change in made { suits_footprint(change) }

  var found = Map<(Text, Text), Set<Text>>()
  for target, change in made {
    invariant found.is_empty()
      == every other, each in made { _rest.has(other) or suits_footprint(each) }

    part = change.part else continue
    [footprint] = change.basis.footprints else continue
    if footprint.name != "" and not packages.fits(part.package, footprint.name) {
      found.get_or_insert((copy part.package, copy footprint.name), Set()).add(target.label)
    }
  }

  found.map((pair, names) => {
    "You chose {pair.0}, but the layout's footprint at {labels.condense(names.keys())} is {pair.1}."
  })
}

spec fn suits_footprint(change: Change) -> Bool {
  if change.part is some(part) and change.basis.footprints is [footprint] {
    footprint.name == "" or packages.fits(part.package, footprint.name)
  }
}
