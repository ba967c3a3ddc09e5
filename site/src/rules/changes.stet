// A Change is a person's own choice for a position, in place of whatever the sources give. It
// remembers those, so that it's never carried over unseen when they come to say something else.
// What they gave is its Basis, and what the rows said is its RowSnapshot.
import json { Json }
import ./doubts
import ./layout { Spot }
import ./package_cells { Package }
import ./parts { Part }
import ./row_snapshots { RowSnapshot }
import ./verdicts { Conflict, Problem, Verdict }

// One position in one variant.
pub data Target { variant_id: Int, label: Text }

// What the sources give a position. `footprints` has one for each of its rows in the layout, and
// `is_placed` if there's just one of those, with a place that can be read.
pub data Basis { found: Verdict, footprints: List<Package>, is_placed: Bool }

// `part` is none to leave the position empty. `basis` and `rows_then` are as they were when the
// change was made.
pub data Change { part: Part?, reason: Text, basis: Basis, rows_then: RowSnapshot? = none }
  // No part is chosen for a label that the layout has twice, or whose place can't be read.
  where part is none or basis.is_placed or basis.footprints.is_empty()

Target is Json
Basis is Json
Change is Json { rows_then as "seen" }

pub fn Basis.new(found: Verdict, spots: [Spot]) -> Basis {
  claim result.found == found
  claim result.is_placed == (spots.size == 1 and spots[0].place is not none)
  claim result.footprints == spots.map(spot => spot.footprint)

  Basis {
    found,
    footprints: spots.map(spot => spot.footprint),
    is_placed: spots is [spot] and spot.place is not none,
  }
}

pub fn Change.chosen(self) -> Verdict {
  claim if @part is some(part) { result == :fitted(part) } else { result == :empty }

  if @part is some(part) { :fitted(part) } else { :empty }
}

// What stands at the position, now that the sources give this.
pub fn Change.verdict_on(self, now: Basis, rows_now: RowSnapshot) -> Verdict {
  claim @gives(result, now, rows_now)

  // However the sources were revised, no part is left where the layout is unclear about its place.
  claim if result is :fitted(_) and result != now.found {
    now.is_placed or now.footprints.is_empty()
  }

  if now.found == @chosen()
      or (@basis.is_same_ignoring_repeats(now) and rows_now.allows(@part, @rows_then)) {
    return @chosen()
  }

  :conflict(Conflict { problems: [:outdated_change(@whats_new(now))], options: [] })
}

// It's followed just when the sources are as they were, or agree with it. Otherwise it's a
// conflict, which offers no part to settle it with.
pub spec fn Change.gives(self, verdict: Verdict, now: Basis, rows_now: RowSnapshot) -> Bool {
  if now.found == @chosen()
      or (now.is_unchanged_from(@basis) and rows_now.has_nothing_new_against(@part, @rows_then)) {
    verdict == @chosen()
  } else {
    verdict is :conflict(conflict)
      and conflict.problems is [:outdated_change(_)]
      and conflict.options.is_empty()
  }
}

pub spec fn Basis.is_unchanged_from(self, was: Basis) -> Bool {
  opaque

  @is_placed == was.is_placed
    and (every footprint: Package { @footprints.has(footprint) == was.footprints.has(footprint) })
    and if @found is :conflict(now) and was.found is :conflict(before) {
      (every part: Part { now.options.has(part) == before.options.has(part) })
        and every problem: Problem {
          now.problems.has(problem) == before.problems.has(problem)
            or (problem == :doubt(doubts.missing_package.text) and now.problems.has(:placed_twice))
        }
    } else {
      @found == was.found
    }
}

// A reason, a part or a footprint that's there once more makes no difference to a change. It does
// to a decision, which goes by Conflict.is_same_counting_repeats.
fn Basis.is_same_ignoring_repeats(self, other: Basis) -> Bool {
  claim result == other.is_unchanged_from(self)

  is_found_alike = if @found is :conflict(first) and other.found is :conflict(second) {
    have_same_items(reasons(first), reasons(second))
      and have_same_items(first.options, second.options)
  } else {
    @found == other.found
  }

  is_found_alike
    and have_same_items(@footprints, other.footprints)
    and @is_placed == other.is_placed
}

// Of a label's two rows in the layout, only one lends its footprint to a part, so whether that has
// a package depends on their order.
fn reasons(conflict: Conflict) -> List<Problem> {
  conflict.problems.filter(
    problem => not problem.is_missing_package() or not conflict.problems.has(:placed_twice)
  )
}

// These lists are in the order of the sources' rows, which doesn't matter.
fn have_same_items<T: Equal>(first: [T], second: [T]) -> Bool {
  first.all(item => second.has(item)) and second.all(item => first.has(item))
}

fn Change.whats_new(self, now: Basis) -> Text {
  var text = "It was changed by hand from {@basis.found.text()} to {@chosen().text()}."
  text.add(
    " The sources {if now.found == @basis.found { "still" } else { "now" }} give {now.found.text()}."
  )
  if not have_same_items(@basis.footprints, now.footprints) {
    text.add(" The layout had {@basis.footprint_text()}, and now has {now.footprint_text()}.")
  }

  if @basis.is_placed != now.is_placed {
    text.add(" It {if now.is_placed { "now" } else { "no longer" }} has one readable place.")
  }

  if @basis.is_same_ignoring_repeats(now) {
    text.add(" But its row may have an instruction that this change wasn't made for.")
  }

  text
}

fn Basis.footprint_text(self) -> Text {
  if @footprints.is_empty() { return "no row for it" }
  @footprints
    .map(each => {
      name = if each.name == "" { "no footprint" } else { "the footprint {each.name}" }
      ([name] + each.ratings.map(rating => rating.text())).join(" · ")
    })
    .join(" and ")
}

// Says that the position was changed, from what and why.
pub fn Change.remark(self, verdict: Verdict) -> Text {
  what = if verdict is :conflict(conflict) {
    conflict.text()
  } else {
    "Changed by hand from {@basis.found.text()}."
  }

  if @reason == "" { what } else { "{what} Reason: {@reason}" }
}
