// Gives every label in either source one verdict for a variant.
import json { Json }
import ./agreement { Objections }
import ./changes { Basis, Change }
import ./labels
import ./layout { Place, Spot }
import ./parts { Part }
import ./requests { Request, snapshot_of }
import ./row_snapshots { RowSnapshot }
import ./verdicts { Conflict, Verdict }

// A person's answer to a conflict: the part to fit, or none to leave the position empty. It keeps
// the conflict that it answered and what the rows said, so that it lapses if the sources come to
// say something else.
pub data Decision {
  variant_id: Int,
  label: Text,
  conflict: Conflict,
  part: Part?,
  rows_then: RowSnapshot? = none,
}

Decision is Json { rows_then as "seen" }

// `found` is the verdict from the sources alone, and `verdict` is what stands after any change or
// decision. `rows_now` is what either of those is held against.
pub data Position {
  key label: Text,
  spots: List<Spot>,
  requests: List<Request>,
  found: Verdict,
  verdict: Verdict,
  change: Change? = none,
  rows_now: RowSnapshot = RowSnapshot {},
}

pub fn reconcile(
  spots: [Spot],
  requests: [Request],
  objections: Map<Text, Objections>,
  decisions: [Decision],
  changed: Map<Text, Change>,
) -> List<Position> {
  // Every position on the board, and every label in the list, comes out exactly once.
  claim every spot in spots {
    any position in result { position.label == spot.label }
  }

  claim every request in requests {
    any position in result { position.label == request.label }
  }

  claim result.all_distinct(position => position.label)

  // No other label does.
  claim every position in result { is_named(position.label, spots, requests) }

  // Each is judged on all that the sources say about it, and on nothing else.
  claim every position in result {
    identical(position.spots, spots.filter(spot => spot.label == position.label))
      and identical(position.requests, requests.filter(request => request.label == position.label))
      and position.change == changed.get(position.label)
      and position.is_judged(objections.get(position.label) else Objections {}, decisions)
  }

  claim every position in result { position.follows_from(requests, decisions) }
  claim every position in result { position.follows_change() }
  claim every position in result {
    every request in requests {
      if request.label == position.label { position.rows_now.includes(request.snapshot) }
    }
  }

  claim every position in result {
    position.heeds(objections.get(position.label) else Objections {})
  }

  spots_at = spots.group_by(spot => spot.label)
  requests_at = requests.group_by(request => request.label)
  labels_in(spots, requests).map(label => {
    against = objections.get(label) else Objections {}
    Position(
      label,
      spots_at.get(label) else [],
      requests_at.get(label) else [],
      against,
      decisions,
      changed.get(label),
    )
  })
}

fn labels_in(spots: [Spot], requests: [Request]) -> List<Text> {
  claim every spot in spots { result.has(spot.label) }
  claim every request in requests { result.has(request.label) }
  claim result.all_distinct(label => label)
  claim every label in result { is_named(label, spots, requests) }

  all = Set.of(spots.map(spot => spot.label) + requests.map(request => request.label))
  all.keys().sorted_by(labels.sort_key)
}

spec fn is_named(label: Text, spots: [Spot], requests: [Request]) -> Bool {
  (any spot in spots { spot.label == label }) or any request in requests { request.label == label }
}

spec fn Position.is_judged(self, objections: Objections, decisions: [Decision]) -> Bool {
  opaque

  @found == verdicts.judge(@spots, @requests, objections)
    and @verdict
      == if @change is some(change) {
        change.verdict_on(@basis(), @rows_now)
      } else {
        settle(@label, @found, @rows_now, decisions)
      }
}

// What the claims of `judge` and `settle` come to, for a caller that can't see them.
pub spec fn Position.follows_from(self, requests: [Request], decisions: [Decision]) -> Bool {
  is_as_found = @change is not none or @verdict == @found
  match @found {
    :fitted(part) => is_as_found and any request in requests {
      request.label == @label
        and request.wish is :fit(offer)
        and offer.part == part
        and offer.doubts.is_empty()
    }
    :empty => is_as_found
      and (any request in requests { request.label == @label })
      and every request in requests { request.label != @label or request.wish is not :fit(_) }
    :conflict(conflict) => is_as_found or any decision in decisions {
      decision.is_for(@label, conflict, @rows_now) and @verdict == decision.verdict()
    }
  }
}

// The same, for what the layout has against it.
pub spec fn Position.heeds(self, objections: Objections) -> Bool {
  if @found is :fitted(part) { @spots.size == 1 and verdicts.is_unopposed(part, objections) }
}

// And for a change, which leaves no say to any decision.
pub spec fn Position.follows_change(self) -> Bool {
  if @change is some(change) {
    change.gives(@verdict, @basis(), @rows_now)
      and if @verdict is :fitted(_) { @spots.is_empty() or @place() is not none }
  }
}

// Whether it was made on this very conflict, and the rows have said nothing new since.
pub spec fn Decision.is_for(self, label: Text, conflict: Conflict, rows_now: RowSnapshot) -> Bool {
  @label == label
    and @conflict.is_same_counting_repeats(conflict)
    and rows_now.has_nothing_new_against(@part, @rows_then)
}

pub spec fn Decision.verdict(self) -> Verdict {
  if @part is some(part) { :fitted(part) } else { :empty }
}

fn Position.new(
  label: Text,
  spots: List<Spot>,
  requests: List<Request>,
  objections: Objections,
  decisions: [Decision],
  take change: Change?,
) -> Position {
  proved require every request in requests { request.label == label }
  claim result.label == label
    and identical(result.spots, spots)
    and identical(result.requests, requests)
    and result.change == change
  claim result.is_judged(objections, decisions)
  claim result.follows_from(requests, decisions) and result.heeds(objections)
  claim result.follows_change()
  claim every request in requests { result.rows_now.includes(request.snapshot) }

  found = verdicts.judge(spots, requests, objections)
  rows_now = snapshot_of(requests)
  verdict = if change is some(own) {
    own.verdict_on(Basis(found, spots), rows_now)
  } else {
    settle(label, found, rows_now, decisions)
  }

  Position { label, spots, requests, found, verdict, change, rows_now }
}

fn settle(label: Text, found: Verdict, rows_now: RowSnapshot, decisions: [Decision]) -> Verdict {
  // A verdict changes only by a decision on this very conflict, and only to one of its options.
  claim result == found
    or (found is :conflict(conflict) and any decision in decisions {
      decision.is_for(label, conflict, rows_now)
        and if decision.part is some(part) {
          result == :fitted(part) and conflict.options.has(part)
        } else {
          result == :empty
        }
    })

  // And the latest decision on it is followed, unless its part isn't on offer.
  claim every at in 0..decisions.size {
    if found is :conflict(conflict) and is_latest_answer(decisions, at, label, conflict, rows_now) {
      match decisions[at].part {
        some(part) => result == if conflict.options.has(part) { :fitted(part) } else { found }
        none => result == :empty
      }
    }
  }

  :conflict(conflict) = found else return found
  decision = decisions.last_where(
    each => each.label == label
      and each.conflict.is_same_counting_repeats(conflict)
      and rows_now.allows(each.part, each.rows_then)
  ) else return found
  part = decision.part else return :empty
  if conflict.options.has(part) { :fitted(part) } else { found }
}

spec fn is_latest_answer(
  decisions: [Decision],
  at: Int,
  label: Text,
  conflict: Conflict,
  rows_now: RowSnapshot,
) -> Bool {
  require 0 <= at < decisions.size

  every later in at..decisions.size {
    decisions[later].is_for(label, conflict, rows_now) == (later == at)
  }
}

pub fn Position.basis(self) -> Basis { Basis(@found, @spots) }

// The conflict that a person is shown here, even once it's settled. A change hides the sources'.
pub fn Position.conflict(self) -> Conflict? {
  if @change is none and @found is :conflict(conflict) { return conflict }
  if @verdict is :conflict(conflict) { conflict } else { none }
}

pub fn Position.is_settled(self) -> Bool {
  @change is none and @found is :conflict(_) and @verdict is not :conflict(_)
}

pub fn Position.part(self) -> Part? {
  claim if result is some(part) { @verdict == :fitted(part) } else { @verdict is not :fitted(_) }

  if @verdict is :fitted(part) { part } else { none }
}

// It's none unless the layout gives one clear place. A part that has none is fitted by hand.
pub fn Position.place(self) -> Place? {
  claim if @spots.size == 1 { result == @spots[0].place } else { result is none }

  if @spots is [spot] { spot.place } else { none }
}
