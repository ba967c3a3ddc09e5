// Takes a small board from its text to its results, for the tests that go through every stage.
import csv
import ./change_form { Form }
import ./exports { Export }
import ./issues
import ./job { Job }
import ./labels
import ./order_sheet
import ./outcome { Outcome }
import ./part_reading { Cells }
import ./parts { Part }
import ./parts_list
import ./placement
import ./variants { Variant }
import ./verdicts { Conflict }

// One variant of 100 boards. If no positions are given, each label has one.
pub fn board(list: Str, positions: Str = "", variant: Str = "Standard") -> Outcome {
  Outcome(Job {
    parts_text: list,
    positions_text: positions_for(list, positions),
    variants: [Variant { id: 1, name: variant, boards: 100 }],
  })
}

// Each line's part and labels, and then its placements, spares and quantity.
pub fn ordered(done: Outcome) -> List<Text> {
  used = order_sheet.usage(done.builds)
  done.order.map(line => {
    names = labels.condense(used[line.part].labels.keys())
    "{line.part.text()} | {names} | {line.placements} {line.spares} {line.quantity}"
  })
}

// The order's parts, or the conflicts if it isn't final.
pub fn bought(list: Str, positions: Str = "") -> List<Text> {
  done = board(list, positions: positions)
  if done.is_order_final() { done.order.map(line => line.part.text()) } else { verdicts_of(done) }
}

pub fn machine_rows(done: Outcome) -> List<Text> {
  placement.machine_csv(done.builds[0]).lines()[1..].map(line => Text(line))
}

// What becomes of each position, with the reasons for a conflict.
pub fn verdicts_of(done: Outcome) -> List<Text> {
  done.builds[0].positions.map(position => {
    :conflict(conflict) =
      position.verdict else return "{position.label} {position.verdict.state().name}"
    "{position.label} {conflict.problems[0].title()}. {conflict.text()}"
  })
}

// Basic and Pro, with 100 boards of each. If no positions are given, each label has one.
pub fn two_models(list: Str, positions: Str = "") -> Job {
  Job {
    parts_text: list,
    positions_text: positions_for(list, positions),
    variants: [
      Variant { id: 1, name: "Basic", boards: 100 },
      Variant { id: 2, name: "Pro", boards: 100 },
    ],
  }
}

// Settles a conflict as Compare does.
pub fn decide(edit job: Job, variant_ids: [Int], names: [Text], conflict: Conflict, part: Part?) {
  job.decide(variant_ids, names, conflict, part, Outcome(job).snapshots_at(variant_ids, names))
}

// Settles every conflict, with its first part or else as empty.
pub fn settle_all(edit job: Job, is_fitted: Bool = true) {
  for issue in issues.gather(Outcome(job).builds) {
    part = if is_fitted { issue.conflict.options.first() } else { none }
    decide(edit job, issue.variant_ids(), issue.labels(), issue.conflict, part)
  }
}

// Changes positions as the form does. With no cells, they're made empty.
pub fn change(edit job: Job, names: [Text], variant_ids: [Int], cells: Cells?) {
  done = Outcome(job)
  scope = Form(done, names, variant_ids).scope
  job.set_changes(change_form.make(done, Form {
    scope,
    cells: cells else Cells {},
    is_empty: cells is none,
  }))
}

// Each label with its part, or else its state, in every variant.
pub fn side_by_side(done: Outcome) -> List<Text> {
  List.filled_by(done.builds[0].positions.size, at => {
    across = done.builds.map(build => build.positions[at])
    found = across.map(each => each.part()?.text() else each.verdict.state().name)
    "{across[0].label}: {found.join(" | ")}"
  })
}

// A letter for each position in each variant: f for fitted, e for empty and c for a conflict.
pub fn states_in(done: Outcome) -> Text {
  done.builds
    .map(
      build => build.positions.map(each => Text(each.verdict.state().name.first_bytes(1))).join("")
    )
    .join(" ")
}

// Those letters for a list, or "unread" if a line is reported. The layout has the four labels that
// start with `letters`.
pub fn built(list: Str, names: List<Text> = ["Basic", "Pro"], letters: Str = "R") -> Text {
  done = Outcome(Job {
    parts_text: list,
    positions_text: "Ref,X,Y\n" + [1, 2, 3, 4].map(number => "{letters}{number},0,0\n").join(""),
    variants: List.filled_by(names.size, at => Variant { id: at, name: names[at], boards: 100 }),
  })

  if done.snag_count() > 0 { "unread" } else { states_in(done) }
}

// The same letters for one row, R1-R4, with this note. `ticks` has a cell for each variant, with
// bars between them.
pub fn noted(note: Str, names: List<Text> = ["Basic", "Pro"], ticks: Str = "") -> Text {
  headings = if ticks == "" { "" } else { names.join("|") }
  built("Ref|Value|Package|Note|{headings}\nR1-R4|10k 1% 1/4W|0402|{note}|{ticks}", names: names)
}

// A file's rows below its headings, with a bar between the cells.
pub fn rows_of(file: Export?) -> List<Text> {
  csv.rows(file?.text else panic("there's a file"), ',')[1..].map(cells => cells.join("|"))
}

// The names of the files that can be downloaded.
pub fn file_names(done: Outcome) -> List<Text> {
  lists = done.builds.map(build => exports.placement_list(done, build))
  machines = done.builds.filter_map(build => exports.machine_file(done, build))
  (lists + machines + [exports.order_list(done)]).map(file => file.name)
}

pub const all_drafts: List<Text> = [
  "Basic placement - DRAFT.csv",
  "Pro placement - DRAFT.csv",
  "order - DRAFT.csv",
]

fn positions_for(list: Str, given: Str) -> Text {
  if given != "" { return given }
  listed = Set.of(parts_list.read(list, []).rows.flat_map(row => row.labels)).keys()
  "Ref,X,Y\n" + listed.map(label => "{label},0,0\n").join("")
}

// What may stand between the words of a generated cell.
pub table Gap | text: Str {
  space       | " "
  slash       | "/"
  comma       | ", "
}
