// Adds up every variant's parts into one order, with spares and whole reels.
import json { Json }
import ./packages
import ./parts { Part }
import ./positions { Position }
import ./quantities { TypedQuantity }
import ./reel_cells { ReelSize }
import ./reel_sizes
import ./variants { Variant }

pub type Percent = Int where 0 <= it <= 100, "Give a whole number from 0 to 100."
pub type Pieces = Int where 0 <= it <= 1_000_000, "Give a whole number from 0 to 1,000,000."

// The spares of a part are this percentage of its placements, or `at_least` if that's more.
pub data Spares { percent: Percent, at_least: Pieces }
Spares is Json

// Machines drop many more passives than other parts, so each has its own spares. `reels` has the
// reel sizes that were typed, which come before the list's and the usual ones.
pub data Terms {
  passive_spares: Spares,
  other_spares: Spares,
  reels: Map<Part, ReelSize>,
  quantities: Map<Part, TypedQuantity>,
}

// One variant, with a verdict for each of its positions.
pub data Build { variant: Variant, positions: List<Position> }

// `rival_reels` has the sizes that its rows give, if they differ and none was typed.
pub type Line {
  pub readonly part: Part,
  pub readonly placements: Int,
  pub readonly spares: Int,
  pub readonly reel: ReelSize,
  pub readonly rival_reels: List<ReelSize>,
  pub readonly typed: TypedQuantity?,
  pub readonly reels: Int,
  pub readonly quantity: Int,
}
  // The order covers the placements and the spares, whatever was typed. It covers that too, in
  // whole reels, with no reel too many.
  claim @quantity >= @placements + @spares
  claim if @typed is some(typed) { @quantity >= typed.pieces }
  claim @quantity == @reels * @reel
  claim @quantity - @reel < @placements + @spares
    or (@typed is some(typed) and @quantity - @reel < typed.pieces)

pub fn lines(builds: [Build], terms: Terms) -> List<Line> {
  claim is_for(result, builds)

  // A line has the spares and the reel size that were chosen.
  claim every line in result {
    has_spares(line, terms.spares_for(line.part)) and has_reel(line, builds, terms)
  }

  // It has the quantity that was typed for its own part, and no other's.
  claim every line in result { line.typed == terms.quantities.get(line.part) }

  // No typed quantity has a say in which lines there are, or in their reel sizes.
  claim result.map(line => line.part) == sorted_parts(count_placements(builds))
  claim every line in result { has_own_reel(line, builds, terms) }

  totals = count_placements(builds)
  listed = reel_sizes.listed(builds)
  sorted = sorted_parts(totals)
  var order = List<Line>()
  for at, part in sorted {
    invariant order.size == at and every i in 0..at {
      order[i].part == sorted[i] and order[i].placements == totals[sorted[i]]
    }

    invariant every line in order {
      has_spares(line, terms.spares_for(line.part)) and has_reel(line, builds, terms)
    }

    invariant every line in order { line.typed == terms.quantities.get(line.part) }
    invariant every line in order { has_own_reel(line, builds, terms) }

    order.push(Line(part, totals[part], listed.get(part) else [], terms))
  }

  order
}

fn sorted_parts(totals: Map<Part, Int>) -> List<Part> {
  totals.keys().sorted_by(part => part.sort_key())
}

// A typed size settles it. Otherwise a line uses the largest that its rows give, and names them all
// if there's more than one. If no row gives one, it uses the usual size.
pub spec fn has_reel(line: Line, builds: [Build], terms: Terms) -> Bool {
  if terms.reels.get(line.part) is some(typed) {
    line.reel == typed and line.rival_reels.is_empty()
  } else if any size: ReelSize { reel_sizes.is_ordered_on(size, line.part, builds) } {
    reel_sizes.is_ordered_on(line.reel, line.part, builds)
      and (line.rival_reels.is_empty() or any size in line.rival_reels { size != line.reel })
      and every size: ReelSize {
        reel_sizes.is_ordered_on(size, line.part, builds)
            == (size == line.reel or line.rival_reels.has(size))
          and (if line.rival_reels.has(size) { size <= line.reel })
      }
  } else if not reel_sizes.listed(builds).has(line.part) {
    line.reel == usual_reel(line.part) and line.rival_reels.is_empty()
  }
}

// Whatever is fitted on a board that's built is ordered as that very part, so it's never merged
// with one that has another package or rating. The same part never gets two lines, and a line
// counts every placement of its part in every variant.
pub spec fn is_for(order: [Line], builds: [Build]) -> Bool {
  has_every_part = every build in builds {
    every position in build.positions {
      if position.verdict is :fitted(part) and build.variant.boards > 0 {
        any line in order { line.part == part }
      }
    }
  }

  has_every_part and order.all_distinct(line => line.part) and every line in order {
    line.placements == placements_of(line.part, builds) and line.placements > 0
  }
}

spec fn placements_of(part: Part, builds: [Build]) -> Int {
  builds.sum(
    build => build.variant.boards
      * build.positions.count(position => position.verdict == :fitted(part))
  )
}

pub proof fn typing_touches_only_its_line(
  builds: [Build],
  terms: Terms,
  typed: Map<Part, TypedQuantity>,
) {
  claim if lines(builds, terms) returns before
      and lines(builds, Terms { ..terms, quantities: typed }) returns after {
    before.size == after.size
      and every at in 0..before.size { differs_only_by_typing(before[at], after[at]) }
  }
}

spec fn has_own_reel(line: Line, builds: [Build], terms: Terms) -> Bool {
  listed = reel_sizes.listed(builds).get(line.part) else []
  (line.reel, line.rival_reels) == choose_reel(line.part, listed, terms.reels.get(line.part))
}

pub spec fn differs_only_by_typing(one: Line, other: Line) -> Bool {
  one.part == other.part
    and one.placements == other.placements
    and one.spares == other.spares
    and one.reel == other.reel
    and one.rival_reels == other.rival_reels
    and (if one.typed == other.typed { one == other })
}

// Enough spares, and not one more than that.
pub spec fn has_spares(line: Line, chosen: Spares) -> Bool {
  line.spares >= chosen.at_least
    and line.spares * 100 >= line.placements * chosen.percent
    and (line.spares == chosen.at_least
      or (line.spares - 1) * 100 < line.placements * chosen.percent)
}

fn count_placements(builds: [Build]) -> Map<Part, Int> {
  claim every part: Part { (result.get(part) else 0) == placements_of(part, builds) }
  claim every _, total in result { total > 0 }
  claim every build in builds {
    every position in build.positions {
      if position.verdict is :fitted(part) and build.variant.boards > 0 { result.has(part) }
    }
  }

  var totals = Map<Part, Int>()
  for build in builds { add_build(edit totals, build) }

  totals
}

fn add_build(edit totals: Map<Part, Int>, build: Build) {
  proved require every _, total in totals { total > 0 }
  claim every _, total in totals { total > 0 }
  claim every part: Part {
    (totals.get(part) else 0)
      == ((old totals).get(part) else 0)
        + build.variant.boards * build.positions.count(
          position => position.verdict == :fitted(part)
        )
  }

  claim every position in build.positions {
    if position.verdict is :fitted(part) and build.variant.boards > 0 { totals.has(part) }
  }

  if build.variant.boards == 0 { return }
  for position in build.positions {
    if position.verdict is :fitted(part) { totals.get_or_insert(part, 0) += build.variant.boards }
  }
}

fn Line.new(part: Part, placements: Int, listed: [ReelSize], terms: Terms) -> Line {
  require placements > 0
  claim result.part == part and result.placements == placements
  claim has_spares(result, terms.spares_for(part))
  claim result.typed == terms.quantities.get(part)

  chosen = terms.spares_for(part)
  spares = max((placements * chosen.percent).ceil_div(100), Int(chosen.at_least))
  (reel, rival_reels) = choose_reel(part, listed, terms.reels.get(part))
  typed = terms.quantities.get(part)
  needed = placements + spares
  wanted = if typed is some(agreed) { max(needed, Int(agreed.pieces)) } else { needed }
  reels = wanted.ceil_div(reel)
  Line { part, placements, spares, reel, rival_reels, typed, reels, quantity: reels * reel }
}

// A line's reel size, and its rivals.
fn choose_reel(part: Part, listed: [ReelSize], typed: ReelSize?) -> (ReelSize, List<ReelSize>) {
  reel = typed else listed.max() else usual_reel(part)
  is_disputed = typed is none and listed.any(size => size != reel)
  rival_reels: List<ReelSize> = if is_disputed { listed.sorted() } else { [] }
  (reel, rival_reels)
}

// Whether the typed quantity's whole reels would leave the build short, so that more are ordered.
pub fn Line.is_typed_too_few(self) -> Bool {
  // Either the line has the fewest reels that hold what was typed, or it says that it hasn't.
  claim result == (@typed is some(typed) and @quantity - @reel >= typed.pieces)

  @typed is some(typed) and Int(typed.pieces).ceil_div(@reel) < @reels
}

pub fn Line.left_over(self) -> Int { @quantity - @placements - @spares }

fn Terms.spares_for(self, part: Part) -> Spares {
  if part.kind.is_passive() { @passive_spares } else { @other_spares }
}

// What a seven-inch reel usually holds. A part whose reels vary is bought by the piece.
fn usual_reel(part: Part) -> ReelSize {
  if part.package.starts_with("SOD-")
      or part.package == "SOT-23"
      or part.package.starts_with("SOT-23-") {
    return 3000
  }

  match packages.chip_named(part.package) else return 1 {
    :size_01005 => 20_000
    :size_0201 => 15_000
    :size_0402 => 10_000
    :size_0603 | :size_0805 | :size_1206 => if part.kind == :resistor { 5000 } else { 4000 }
    else => 1
  }
}

// Says why a part isn't on one line with the others of its value, as in "package and ratings".
pub fn why_kept_apart(part: Part, all: [Part]) -> Text? {
  twins = all.filter(other => other.kind == part.kind and other.value == part.value)
  var reasons = List<Text>()
  if twins.any(other => other.package != part.package) { reasons.push("package") }
  if twins.any(other => other.ratings != part.ratings) { reasons.push("ratings") }
  if twins.any(other => other.number != part.number) { reasons.push("part number") }
  if reasons.is_empty() or part.value == :words("") { none } else { reasons.join(" and ") }
}
