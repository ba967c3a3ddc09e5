// Compares what the two sources say about one position in one variant.
import fields
import json { Json }
import ./agreement { Objections }
import ./doubts { Doubt }
import ./layout { Spot }
import ./packages
import ./parts { Part }
import ./ratings
import ./requests { Offer, Request }

// A Problem is saved with the answer to it, so any text in one has to stay as it's worded now. A
// :doubt has the sentence of a doubts.Doubt.
pub type Problem =
  | unlisted
  | off_board
  | placed_twice
  | unreadable_place
  | listed_twice
  | fit_and_omit
  | doubt(why: Text)
  | wrong_footprint(package: Text, footprint: Text)
  | wrong_value(listed: Text, in_layout: Text)
  | wrong_ratings(listed: Text, in_layout: Text)
  | marked_unfitted(in_layout: Text)
  | outdated_change(whats_new: Text)

// `options` are the parts that a person could settle it with.
pub data Conflict { problems: List<Problem>, options: List<Part> }

Problem is Json
Conflict is Json

// A position has exactly one part, is deliberately empty or is in conflict. There's no fourth case.
pub type Verdict = fitted(Part) | empty | conflict(Conflict)
Verdict is Json

// A verdict without its details.
pub table State | title: Str {
  fitted        | "Fitted"
  empty         | "Empty"
  conflict      | "Conflict"
}

pub State is fields.Fields

pub fn Verdict.state(self) -> State {
  match self {
    :fitted(_) => :fitted
    :empty => :empty
    :conflict(_) => :conflict
  }
}

// It's worded to go in a sentence or in a cell.
pub fn Verdict.text(self) -> Text {
  match self {
    :fitted(part) => part.text()
    :empty => "empty"
    :conflict(conflict) => {
      offered = Set.of(conflict.options).keys().map(part => part.text()).join(" or ")
      "a conflict{if offered == "" { "" } else { " over {offered}" }} ({conflict.text().trim_suffix(".")})"
    }
  }
}

// `spots` and `requests` are all that the layout and the parts list have for one label.
pub fn judge(spots: [Spot], requests: [Request], objections: Objections) -> Verdict {
  spec offers = requests.filter_map(request => request.offer())
  spec is_placed = spots.size == 1 and spots[0].place is not none

  // A part is fitted only if it's the one part that's asked for, nothing about it is in doubt, and
  // the layout has one place for it with a footprint that suits it.
  claim if result is :fitted(part) {
    offers.size == 1
      and offers[0].part == part
      and offers[0].doubts.is_empty()
      and is_placed
      and (spots[0].footprint.name == "" or packages.fits(part.package, spots[0].footprint.name))
  }

  // Nor is it fitted where the layout agrees with none of the position's parts, or alone says
  // that it's not fitted.
  claim if result is :fitted(part) { is_unopposed(part, objections) }

  // It's fitted against another row's "omit" only if its own note names this variant.
  claim if result is :fitted(_) and requests.any(request => request.wish == :omit) {
    offers[0].is_by_name
  }

  // A position is empty only if the list mentions it, and no row asks for a part there.
  claim if result is :empty {
    not requests.is_empty() and (every request in requests { request.wish is :omit | :elsewhere })
  }

  // A conflict always has a reason, and offers only parts that the list asked for there.
  claim if result is :conflict(conflict) {
    not conflict.problems.is_empty()
      and (every part in conflict.options {
        any offer in offers { offer.part == part }
      })
  }

  // It offers every part that can be bought, unless the layout leaves unclear where that would go.
  claim if result is :conflict(conflict) {
    if is_placed or spots.is_empty() {
      every offer in offers { conflict.options.has(offer.part) == offer.part.is_named() }
    } else {
      conflict.options.is_empty()
    }
  }

  // Sources that agree aren't reported, so a part is fitted whenever the claims above allow it.
  claim if is_placed
      and offers is [offer]
      and offer.doubts.is_empty()
      and (spots[0].footprint.name == ""
        or packages.fits(offer.part.package, spots[0].footprint.name))
      and is_unopposed(offer.part, objections)
      and (offer.is_by_name or every request in requests { request.wish != :omit }) {
    result == :fitted(offer.part)
  }

  // A position that no row wants is empty, unless the layout has it twice or can't be read there.
  claim if not requests.is_empty() and offers.is_empty() {
    (result == :empty) == (is_placed or spots.is_empty())
  }

  offered = requests.filter_map(request => request.offer())
  place_problems = layout_problems(spots)
  var problems = place_problems + list_problems(requests, offered)
  if spots.is_empty() and not offered.is_empty() { problems.push(:off_board) }
  if spots is [spot] {
    problems.append(offered.flat_map(offer => mismatches(spot, offer.part, objections)))
    if not offered.is_empty() and objections.lone_mark is some(cell) {
      problems.push(:marked_unfitted(cell))
    }
  }

  if problems.is_empty() {
    return if offered.first() is some(offer) { :fitted(offer.part) } else { :empty }
  }

  // No choice of part would say where to put it.
  options = if place_problems.is_empty() {
    offered.map(offer => offer.part).filter(part => part.is_named())
  } else {
    []
  }

  :conflict(Conflict { problems, options })
}

pub spec fn is_unopposed(part: Part, objections: Objections) -> Bool {
  (part.value is :words(_) or not objections.has_other_part) and objections.lone_mark is none
}

fn layout_problems(spots: [Spot]) -> List<Problem> {
  if spots.size > 1 { return [:placed_twice] }
  if spots is [spot] and spot.place is none { [:unreadable_place] } else { [] }
}

fn list_problems(requests: [Request], offers: [Offer]) -> List<Problem> {
  if requests.is_empty() { return [:unlisted] }
  var problems = List<Problem>()
  if offers.size > 1 { problems.push(:listed_twice) }
  if requests.any(request => request.wish == :omit) and offers.any(offer => not offer.is_by_name) {
    problems.push(:fit_and_omit)
  }

  problems + offers.flat_map(offer => offer.doubts.map(why => Problem.doubt(why.text)))
}

fn mismatches(spot: Spot, part: Part, objections: Objections) -> List<Problem> {
  var problems = List<Problem>()
  if spot.footprint.name != "" and not packages.fits(part.package, spot.footprint.name) {
    problems.push(:wrong_footprint(part.package, spot.footprint.name))
  }

  if objections.has_other_part and part.value is :amount(_) {
    problems.push(difference(spot, part))
  }

  problems
}

// What each source has, where the layout doesn't agree with a part.
fn difference(spot: Spot, part: Part) -> Problem {
  if spot.value is some(in_layout) and part.value != :amount(in_layout) {
    return :wrong_value(part.name(), in_layout.text())
  }

  rivals = Set.of(agreement.rival_measures(spot, part.ratings)).keys()
  listed =
    part.ratings.filter(own => rivals.any(rival => ratings.measure_of(own)?.unit == rival.unit))
  :wrong_ratings(
    listed.map(own => own.text()).join(" and "),
    rivals.map(rival => rival.text()).join(" and "),
  )
}

// A saved conflict has only the words of its doubts, so this one has to be known by those.
pub fn Problem.is_missing_package(self) -> Bool {
  self is :doubt(why) and why == doubts.missing_package.text
}

pub fn Problem.title(self) -> Str {
  match self {
    :unlisted => "Not in the parts list"
    :off_board => "Not on the board"
    :placed_twice => "On the board twice"
    :unreadable_place => "Position can't be read"
    :listed_twice => "Listed more than once"
    :fit_and_omit => "Both fitted and omitted"
    :doubt(_) => "Row isn't clear"
    :wrong_footprint(_, _) => "Wrong footprint"
    :wrong_value(_, _) => "Values disagree"
    :wrong_ratings(_, _) => "Ratings disagree"
    :marked_unfitted(_) => "Not fitted in the layout"
    :outdated_change(_) => "Sources differ since your change"
  }
}

pub fn Problem.text(self) -> Text {
  match self {
    :unlisted => "The layout has a place for it, but no row of the list names it."
    :off_board => "The list asks for it, but the layout has no place for it."
    :placed_twice => "The layout has more than one position with this label."
    :unreadable_place => "The layout's X, Y, rotation or side can't be read."
    :listed_twice => "The list asks for more than one part here."
    :fit_and_omit => "One row asks for a part here, and another says to omit it."
    :doubt(why) | :outdated_change(why) => why
    :wrong_footprint(package, footprint) =>
      "The list says {package}, but the layout's footprint is {footprint}."
    :wrong_value(listed, in_layout) | :wrong_ratings(listed, in_layout) =>
      "The list says {listed}, but the layout says {in_layout}."
    :marked_unfitted(cell) => "The list fits it in every variant, but the layout says “{cell}”."
  }
}

// Whether it has the same reasons and parts on offer, each as often. Their order is only that of
// the list's rows. So a row that's repeated once more lapses a decision, but not a change, which
// goes by Basis.is_same_ignoring_repeats.
pub fn Conflict.is_same_counting_repeats(self, other: Conflict) -> Bool {
  claim if self == other { result }
  claim if result {
    (every problem: Problem {
      @problems.count(each => each == problem) == other.problems.count(each => each == problem)
    })
      and every part: Part {
        @options.count(each => each == part) == other.options.count(each => each == part)
      }
  }

  is_reordering(@problems, other.problems) and is_reordering(@options, other.options)
}

fn is_reordering<T: Equal>(first: [T], second: [T]) -> Bool {
  first.all(item => first.count(each => each == item) == second.count(each => each == item))
    and second.all(item => first.has(item))
}

pub fn Conflict.text(self) -> Text {
  var sentences = @problems.map(problem => problem.text())
  sentences.dedup()
  sentences.join(" ")
}
