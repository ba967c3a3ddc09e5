// Takes a small board from its text to its results, for the tests that go through every stage.
import ./exports
import ./job { Job }
import ./labels
import ./order_sheet
import ./outcome { Outcome }
import ./parts { Part }
import ./parts_list
import ./placement
import ./variants { Variant }
import ./verdicts { Conflict }

// One variant of 100 boards. If no positions are given, each label has one.
pub fn board(list: Str, positions: Str = "", variant: Str = "Standard") -> Outcome {
  Outcome(Job {
    parts_text: list,
    positions_text: positions_for(list, positions),
    variants: [Variant { id: 1, name: variant, boards: 100 }],
  })
}

// Each line's part and labels, and then its placements, spares and quantity.
pub fn ordered(done: Outcome) -> List<Text> {
  used = order_sheet.usage(done.builds)
  done.order.map(line => {
    names = labels.condense(used[line.part].labels.keys())
    "{line.part.text()} | {names} | {line.placements} {line.spares} {line.quantity}"
  })
}

pub fn machine_rows(done: Outcome) -> List<Text> {
  placement.machine_csv(done.builds[0]).lines()[1..].map(line => Text(line))
}

// What becomes of each position, with the reasons for a conflict.
pub fn verdicts_of(done: Outcome) -> List<Text> {
  done.builds[0].positions.map(position => {
    :conflict(conflict) =
      position.verdict else return "{position.label} {position.verdict.state().name}"
    "{position.label} {conflict.problems[0].title()}. {conflict.text()}"
  })
}

// Basic and Pro, with 100 boards of each. If no positions are given, each label has one.
pub fn two_models(list: Str, positions: Str = "") -> Job {
  Job {
    parts_text: list,
    positions_text: positions_for(list, positions),
    variants: [
      Variant { id: 1, name: "Basic", boards: 100 },
      Variant { id: 2, name: "Pro", boards: 100 },
    ],
  }
}

// Settles a conflict as Compare does.
pub fn decide(edit job: Job, variant_ids: [Int], names: [Text], conflict: Conflict, part: Part?) {
  job.decide(variant_ids, names, conflict, part, Outcome(job).said_at(variant_ids, names))
}

// Each label with its part, or else its state, in every variant.
pub fn side_by_side(done: Outcome) -> List<Text> {
  List.filled_by(done.builds[0].positions.size, at => {
    across = done.builds.map(build => build.positions[at])
    found = across.map(each => each.part()?.text() else each.verdict.state().name)
    "{across[0].label}: {found.join(" | ")}"
  })
}

// The names of the files that can be downloaded.
pub fn file_names(done: Outcome) -> List<Text> {
  lists = done.builds.map(build => exports.placement_list(done, build))
  machines = done.builds.filter_map(build => exports.machine_file(done, build))
  (lists + machines + [exports.order_list(done)]).map(file => file.name)
}

pub const all_drafts: List<Text> = [
  "Basic placement - DRAFT.csv",
  "Pro placement - DRAFT.csv",
  "order - DRAFT.csv",
]

fn positions_for(list: Str, given: Str) -> Text {
  if given != "" { return given }
  listed = Set.of(parts_list.read(list, []).rows.flat_map(row => row.labels)).keys()
  "Ref,X,Y\n" + listed.map(label => "{label},0,0\n").join("")
}
