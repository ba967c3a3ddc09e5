// Runs a Job through every stage, from the pasted text to the order.
import ./agreement { Objections }
import ./changes { Target }
import ./job { Job }
import ./layout { Layout }
import ./order { Build, Line, Terms }
import ./part_numbers
import ./parts { Part }
import ./parts_list { PartsList }
import ./positions { Position }
import ./quantities { TypedQuantity }
import ./reel_cells { ReelSize }
import ./reel_sizes
import ./requests { Entry }
import ./row_snapshots { RowSnapshot }
import ./variants { Variant }

// There's a Build for each variant, in the Job's order.
pub data Outcome {
  list: PartsList,
  layout: Layout,
  entries: List<Entry>,
  builds: List<Build>,
  order: List<Line>,
}

pub fn Outcome.new(job: Job) -> Outcome {
  // Every row that's read from the job's texts is used, and each variant has a build.
  claim result.list
    == parts_list.read(job.parts_text, job.variants, not_about_fitting: job.not_about_fitting)
  claim result.layout == layout.read(job.positions_text)
  claim identical(
    result.entries,
    part_numbers.with_doubts(result.list.rows.map(row => Entry(row, job.variants))),
  )
  claim result.builds.map(each => each.variant) == job.variants

  // A build is judged on its own variant's requests, with all of that variant's decisions and
  // changes.
  claim every each in result.builds { is_reconciled(each, result.entries, result.layout, job) }
  claim every each in result.builds { each.positions.all_distinct(position => position.label) }

  // So nothing is fitted or left off unless the list says so, or a person did for that variant.
  claim every each in result.builds {
    every position in each.positions { is_justified(position, each.variant, result.entries, job) }
  }

  // A position has just the change that the job has for it in that variant, and follows it.
  claim every each in result.builds {
    every position in each.positions { has_own_change(position, each.variant, job) }
  }

  // No change is lost or carried over unseen.
  claim every each in result.builds { misses_no_change(each, result.entries, result.layout, job) }

  // What a decision or a change is compared with has every unclear row and every instruction.
  claim every each in result.builds {
    every position in each.positions { records_every_row(position, each.variant, result.entries) }
  }

  // No part is fitted, unless a person decided so, where the layout agrees with none of the list's
  // parts, or has a mark for "not fitted" that no variant bears out.
  claim every each in result.builds {
    every position in each.positions { heeds_layout(position, result.entries, job.variants) }
  }

  // No position is left empty on the word of a row that may say more than was read.
  claim every each in result.builds {
    every position in each.positions {
      every row in result.list.rows {
        if position.found == :empty and row.labels.has(position.label) { row.unclear.is_empty() }
      }
    }
  }

  // No two values are fitted under one part number, unless a person chose so.
  claim every one in result.builds {
    every other in result.builds { keep_numbers_apart(one, other) }
  }

  // The order is for these very builds, with the spares and the reel sizes that the job chose.
  claim order.is_for(result.order, result.builds)
  claim every line in result.order {
    order.has_spares(line, chosen_spares(job, line.part))
      and (if job.reels.get(line.part) is some(typed) { line.reel == typed })
  }

  // A line has the quantity that was typed for its own part, and no other's.
  claim every line in result.order { line.typed == job.quantities.get(line.part) }

  // Where no size is typed, a final order is in the very reels that each of a line's rows gives.
  claim every line in result.order {
    every size: ReelSize {
      if result.is_order_settled()
          and not job.reels.has(line.part)
          and reel_sizes.is_ordered_on(size, line.part, result.builds) {
        line.reel == size
      }
    }
  }

  list = parts_list.read(job.parts_text, job.variants, not_about_fitting: job.not_about_fitting)
  board = layout.read(job.positions_text)
  entries = part_numbers.with_doubts(list.rows.map(row => Entry(row, job.variants)))
  prove every at in 0..list.rows.size {
    entries[at].row.labels == list.rows[at].labels
      and (list.rows[at].unclear.is_empty() or not entries[at].note.unclear.is_empty())
  }

  objections = agreement.objections(board.spots, entries, job.variants)
  builds = job.variants.map(variant => build(variant, entries, board, objections, job))
  prove every one in builds {
    every other in builds { keep_numbers_apart(one, other) }
  } by {
    numbers_stay_apart(one, other, entries, job)
  }

  Outcome { list, layout: board, entries, order: order.lines(builds, terms_of(job)), builds }
}

fn terms_of(job: Job) -> Terms {
  Terms {
    passive_spares: job.passive_spares,
    other_spares: job.other_spares,
    reels: job.reels,
    quantities: job.quantities,
  }
}

// Whatever quantities are typed, the builds are the same, and so are the placement lists and
// machine files that are made from them. A line changes only with its own part's, and then only in
// its reels and its quantity.
pub proof fn typing_touches_only_its_line(job: Job, typed: Map<Part, TypedQuantity>) {
  claim if Outcome(job) returns before and Outcome(Job { ..job, quantities: typed }) returns after {
    after.list == before.list and after.layout == before.layout and after.builds == before.builds
  }

  claim if Outcome(job) returns before and Outcome(Job { ..job, quantities: typed }) returns after {
    after.order.size == before.order.size and every at in 0..before.order.size {
      order.differs_only_by_typing(before.order[at], after.order[at])
    }
  }

  if Outcome(job) returns before and Outcome(Job { ..job, quantities: typed }) returns after {
    prove identical(after.builds, before.builds)
    order.typing_touches_only_its_line(before.builds, terms_of(job), typed)
  }
}

spec fn is_reconciled(made: Build, entries: [Entry], board: Layout, job: Job) -> Bool {
  asked = requests.for_variant(entries, board.spots, made.variant)
  own = job.decisions.filter(decision => decision.variant_id == made.variant.id)
  made.positions == positions.reconcile(
    board.spots,
    asked,
    agreement.objections(board.spots, entries, job.variants),
    own,
    job.changes_in(made.variant.id),
  )
}

spec fn is_justified(position: Position, variant: Variant, entries: [Entry], job: Job) -> Bool {
  label = position.label
  is_as_found =
    position.verdict == position.found or job.changes.has(Target { variant_id: variant.id, label })
  match position.found {
    :fitted(part) => is_as_found and any entry in entries {
      entry.row.labels.has(label) and entry.vouches_for(part, label, variant)
    }
    :empty => is_as_found
      and (any entry in entries { entry.row.labels.has(label) })
      and every entry in entries {
        if entry.row.labels.has(label) { entry.leaves_off(label, variant) }
      }
    :conflict(conflict) => is_as_found or any decision in job.decisions {
      decision.variant_id == variant.id
        and decision.is_for(label, conflict, position.rows_now)
        and position.verdict == decision.verdict()
    }
  }
}

spec fn has_own_change(position: Position, variant: Variant, job: Job) -> Bool {
  position.change == job.changes.get(Target { variant_id: variant.id, label: position.label })
    and position.follows_change()
}

// Each change whose label is in a source is a conflict, which keeps its list from being final, or
// else the list has what was chosen, and the sources are as the person saw them or agree.
spec fn misses_no_change(made: Build, entries: [Entry], board: Layout, job: Job) -> Bool {
  opaque

  every target, change in job.changes {
    if target.variant_id == made.variant.id and is_in_sources(target.label, entries, board) {
      any position in made.positions {
        position.label == target.label
          and (position.verdict is :conflict(_)
            or (position.verdict == change.chosen()
              and (position.found == position.verdict
                or (position.basis().is_unchanged_from(change.basis)
                  and position.rows_now.has_nothing_new_against(change.part, change.rows_then)))))
      }
    }
  }
}

spec fn records_every_row(position: Position, variant: Variant, entries: [Entry]) -> Bool {
  every entry in entries {
    if entry.row.labels.has(position.label) {
      entry.is_recorded_in(position.rows_now, position.label, variant)
    }
  }
}

spec fn is_in_sources(label: Text, entries: [Entry], board: Layout) -> Bool {
  (any spot in board.spots { spot.label == label })
    or any entry in entries { entry.row.labels.has(label) }
}

spec fn heeds_layout(position: Position, entries: [Entry], variants: [Variant]) -> Bool {
  if position.found is :fitted(part) {
    position.spots is [spot]
      and spot.label == position.label
      and (part.value is :words(_) or agreement.is_agreed(spot, entries))
      and (spot.mark is none or agreement.is_ever_empty(spot.label, entries, variants))
  }
}

proof fn numbers_stay_apart(one: Build, other: Build, entries: [Entry], job: Job) {
  require part_numbers.are_doubted(entries)
  require every position in one.positions { is_justified(position, one.variant, entries, job) }
  require every position in other.positions { is_justified(position, other.variant, entries, job) }
  claim keep_numbers_apart(one, other)
}

spec fn keep_numbers_apart(one: Build, other: Build) -> Bool {
  opaque

  every first in one.positions {
    every second in other.positions {
      if first.found is :fitted(a) and second.found is :fitted(b) { not a.clashes_with(b) }
    }
  }
}

spec fn chosen_spares(job: Job, part: Part) -> order.Spares {
  match part.kind {
    :resistor | :array | :capacitor | :inductor | :ferrite => job.passive_spares
    else => job.other_spares
  }
}

fn build(
  variant: Variant,
  entries: [Entry],
  board: Layout,
  objections: Map<Text, Objections>,
  job: Job,
) -> Build {
  proved require identical(objections, agreement.objections(board.spots, entries, job.variants))
  proved require agreement.miss_nothing_on(objections, board.spots, entries, job.variants)
  claim result.variant == variant and is_reconciled(result, entries, board, job)
  claim result.positions.all_distinct(position => position.label)
  claim every position in result.positions { is_justified(position, variant, entries, job) }
  claim every position in result.positions { has_own_change(position, variant, job) }
  claim misses_no_change(result, entries, board, job)
  claim every position in result.positions { records_every_row(position, variant, entries) }
  claim every position in result.positions { heeds_layout(position, entries, job.variants) }

  asked = requests.for_variant(entries, board.spots, variant)
  decisions = job.decisions.filter(decision => decision.variant_id == variant.id)
  judged =
    positions.reconcile(board.spots, asked, objections, decisions, job.changes_in(variant.id))

  // Where the layout has a label once, the objections are those of that very spot.
  prove every position in judged {
    every spot in board.spots {
      if spot.label == position.label { position.spots.has(spot) }
    }
  }

  prove every position in judged {
    if position.spots is [spot] {
      spot.label == position.label
        and board.spots.has(spot)
        and every other in board.spots { other.label != spot.label or other == spot }
    }
  }

  prove every label: Text {
    if is_in_sources(label, entries, board) {
      any position in judged { position.label == label }
    }
  }

  prove every position in judged {
    every entry in entries {
      every request in asked {
        if request.label == position.label
            and entry.is_recorded_in(request.snapshot, request.label, variant) {
          entry.is_recorded_in(position.rows_now, position.label, variant)
        }
      }
    }
  } by {
    requests.is_still_recorded(entry, request.snapshot, position.rows_now, position.label, variant)
  }

  Build { variant, positions: judged }
}

pub data Tally { fitted: Int, empty: Int, conflicts: Int }

pub fn tally(build: Build) -> Tally {
  claim result.fitted + result.empty + result.conflicts == build.positions.size
  claim result.fitted == build.positions.count(position => position.verdict is :fitted(_))
  claim result.empty == build.positions.count(position => position.verdict is :empty)
  claim (result.conflicts == 0)
    == every position in build.positions { position.verdict is not :conflict(_) }

  var counts = Tally { fitted: 0, empty: 0, conflicts: 0 }
  for position in build.positions {
    match position.verdict {
      :fitted(_) => counts.fitted += 1
      :empty => counts.empty += 1
      :conflict(_) => counts.conflicts += 1
    }
  }

  counts
}

// What the rows say about these labels in these variants, for a decision to remember.
pub fn Outcome.snapshots_at(self, variant_ids: [Int], labels: [Text]) -> Map<Target, RowSnapshot> {
  wanted = Set.of(labels)
  var found = Map<Target, RowSnapshot>()
  for build in @builds {
    if not variant_ids.has(build.variant.id) { continue }
    for position in build.positions {
      if wanted.has(position.label) {
        found[Target { variant_id: build.variant.id, label: position.label }] = position.rows_now
      }
    }
  }

  found
}

pub fn Outcome.is_empty(self) -> Bool { @list.rows.is_empty() and @layout.spots.is_empty() }

pub fn Outcome.snag_count(self) -> Int { @list.snags.size + @layout.snags.size }

pub spec fn Outcome.is_settled(self, build: Build) -> Bool {
  @list.snags.is_empty()
    and @layout.snags.is_empty()
    and every position in build.positions { position.verdict is :fitted(_) | :empty }
}

pub spec fn Outcome.is_order_settled(self) -> Bool {
  (every line in @order { line.rival_reels.is_empty() }) and every build in @builds {
    if build.variant.boards > 0 { @is_settled(build) }
  }
}

// Whether a variant's lists are final. A line that wasn't read may belong to any variant.
pub fn Outcome.is_final(self, build: Build) -> Bool {
  claim result == @is_settled(build)

  @snag_count() == 0 and tally(build).conflicts == 0
}

pub fn Outcome.is_order_final(self) -> Bool {
  claim result == @is_order_settled()

  @are_builds_final() and @order.all(line => line.rival_reels.is_empty())
}

// Whether every variant that's built is final.
pub fn Outcome.are_builds_final(self) -> Bool {
  @builds.all(build => build.variant.boards == 0 or @is_final(build))
}
