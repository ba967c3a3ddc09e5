// Checks that nothing a person chose outlasts an instruction that they never saw.
import ../change_form
import ../changes { Target }
import ../issues
import ../job { Job }
import ../outcome { Outcome }
import ../part_reading { Cells }
import ../small_boards { all_drafts, change, file_names, settle_all, side_by_side, two_models }

const headings: Str = "Ref,Value,Package,Note"
const both: List<Int> = [1, 2]

fn first_position(job: Job) -> Text { side_by_side(Outcome(job))[0] }

test "a decision on an unclear row lapses when that gains an instruction, and not before" {
  var job = two_models("{headings}\nC1,10uF,1206,NP\nR1,10k,0402,")
  settle_all(edit job)
  job.parts_text = "{headings}\nR1,22k,0402,\nC1,10uF,1206,NP"
  expect first_position(job) == "C1: 10 µF · 1206 | 10 µF · 1206" and Outcome(job).is_order_final()

  job.parts_text.add("; omit on basic; 22uF on pro")
  expect first_position(job) == "C1: conflict | conflict" and file_names(Outcome(job)) == all_drafts
}

test "so does one on a switch's NC, or on a row with a cell too many" {
  (row, was, now) = each(
    ("SW1,SPST,SMD,NC", "NC", "NC; omit on basic"),
    ("R1,10k,0402,pull-up, near U1", "pull-up", "omit on basic"),
    ("R1,10k,0402,pull-up, near U1", "near U1", "omit on basic"),
  )
  var job = two_models("{headings}\n{row}")
  settle_all(edit job)
  expect Outcome(job).is_order_final()
  job.parts_text = job.parts_text.replace(was, now)
  expect first_position(job).ends_with(": conflict | conflict")
}

test "a change is a conflict then, and can be kept or taken back" {
  var job = two_models("{headings}\nC1,10uF,1206,NP")
  change(edit job, ["C1"], both, Cells { value: "10uF 25V", package: "1206" })
  job.parts_text.add("; omit on basic")
  expect first_position(job) == "C1: conflict | conflict"
  expect issues.gather(Outcome(job).builds).all(issue => issue.is_about_change())

  job.set_changes(change_form.keep(Outcome(job), ["C1"], [2]))
  job.take_back([Target { variant_id: 1, label: "C1" }])
  expect first_position(job) == "C1: conflict | 10 µF · 1206 · 25 V"
  expect issues.gather(Outcome(job).builds).all(issue => not issue.is_about_change())
}

test "nor does a change stand against a new instruction that leaves a clear row's verdict as it was" {
  var job = two_models("{headings}\nC1,10uF,1206,DNP")
  change(edit job, ["C1"], both, Cells { value: "10uF", package: "1206" })
  job.parts_text = "{headings}\nC1,10uF,1206,omit on basic"
  expect first_position(job) == "C1: conflict | 10 µF · 1206"
}

test "a repeated row lapses a decision, but not a change" {
  var job = two_models("Ref,Value,Package\nR1,10k,0402\nR1,10k,0402")
  settle_all(edit job)
  change(edit job, ["R1"], [1], Cells { value: "22k", package: "0402" })
  expect first_position(job) == "R1: 22 kΩ · 0402 | 10 kΩ · 0402"
  job.parts_text.add("\nR1,10k,0402")
  expect first_position(job) == "R1: 22 kΩ · 0402 | conflict"
}

// What follows has a person answer for a row, which is then revised.

// The row's cells, with a star where an instruction may be written.
const unclear_rows: List<Text> = [
  "C1,10uF,1206,NP; *,,",
  "C1,10uF,1206,omit on lite; *,,",
  "C1,10uF,1206,NP,*,",
  "C1,10uF,1206,NP,,*",
  "C1,10uF,1206,*,,,extra",
  "C1,10uF,1206,,,,extra *",
  "C1,10uF NP,1206,*,,",
  "C1,10uF,1206 0805,*,,",
  "C1,104,1206,*,,",
  "C1,10uF,1206,NP; *,,\nC1,1uF,1206,,,",
]

const instructions: List<Text> = ["omit on basic", "pro only", "22uF on pro", "fit on basic", "DNP"]

type Answer = fit | leave_empty | change_part | change_to_empty

fn list_with(rows: Str, instruction: Str) -> Text {
  "Ref,Value,Package,Note,Description,Item\n{rows.replace("*", instruction)}"
}

fn answered(list: Str, answer: Answer, positions: Str = "") -> Job {
  var job = two_models(list, positions)
  match answer {
    :fit | :leave_empty => settle_all(edit job, is_fitted: answer == :fit)
    :change_part => change(edit job, ["C1"], both, Cells { value: "47uF", package: "1206" })
    :change_to_empty => change(edit job, ["C1"], both, none)
  }

  expect Outcome(job).is_order_final()
  job
}

// The variants in which what stands at C1 is the person's choice, and not what the sources give.
fn overruled(job: Job) -> List<Text> {
  Outcome(job).builds
    .filter(build => {
      position = build.positions[0]
      position.verdict != position.found and position.verdict is not :conflict(_)
    })
    .map(build => build.variant.name)
}

test "no answer for an unclear row stands once that gains or loses an instruction" {
  (row, answer, instruction) = (each(unclear_rows), each(Answer.all), each(instructions))
  var job = answered(list_with(row, ""), answer)
  job.parts_text = list_with(row, instruction)
  expect overruled(job) == []

  job = answered(list_with(row, instruction), answer)
  job.parts_text = list_with(row, "")
  expect overruled(job) == []
}

test "nor once it gains one from a tick in another row, or from a variant's new name" {
  answer = each(Answer.all)
  var job = answered("{headings},Basic,Pro\nC1,10uF,1206,NP,,\nR1,1k,0402,,,", answer)
  job.parts_text.add("Y")
  expect overruled(job) == []

  job = answered("{headings}\nC1,10uF,1206,omit on lite; pro only", answer)
  job.rename_variant(2, "Max")
  job.rename_variant(1, "Pro")
  expect overruled(job) == []
}

test "every answer stands when its row moves and is numbered anew, and other rows are edited" {
  (row, answer) = (each(unclear_rows), each(Answer.all))
  rows = row.replace(",,*", ",,").lines().map(line => Text(line))
  var job = answered(list_with("{rows.join("\n")}\nR1,10k,0402,,,", ""), answer)
  moved = rows.reversed().map(line => if line.ends_with(",") { "{line}7" } else { line })
  job.parts_text = list_with("R1,22k,0603,pro only,,\n\n{moved.join("\n")}", "")
  expect overruled(job) == ["Basic", "Pro"] and Outcome(job).is_order_final()
}

// What an instruction asks for on Basic and on Pro. A star is any part, and a blank is anything.
table Asking  | note: Str              | on_basic: Str | on_pro: Str {
  nothing     | ""                     | ""            | ""
  never       | "DNP"                  | "empty"       | "empty"
  not_basic   | "omit on basic"        | "empty"       | ""
  only_pro    | "pro only"             | "empty"       | "*"
  both        | "fit on basic and pro" | "*"           | "*"
  same_value  | "10uF on pro"          | ""            | "10 µF"
  other_value | "22uF on pro"          | ""            | "22 µF"
}

test "no answer for a clear row stands against a new instruction" {
  (was, now, answer) = (each(Asking.all), each(Asking.all), each(Answer.all))

  // The footprint makes a conflict to settle wherever the part is asked for.
  positions = "Ref,X,Y,Footprint\nC1,0,0,0805"
  var job = answered("{headings}\nC1,10uF,1206,{was.note}", answer, positions: positions)
  job.parts_text = "{headings}\nC1,10uF,1206,{now.note}"
  for (at, before, wanted) in [(0, was.on_basic, now.on_basic), (1, was.on_pro, now.on_pro)] {
    position = Outcome(job).builds[at].positions[0]

    // Two notes that just ask for the part in this variant are one instruction.
    is_new = was != now and wanted != "" and (before, wanted) != ("*", "*")
    if is_new and position.verdict is not :conflict(_) {
      found = position.part()?.name() else "empty"
      expect found == wanted or (wanted == "*" and found != "empty")
    }
  }
}

test "but it stands if the instruction is only respelled, or has nothing against it" {
  (was, now, answer) = each(
    ("DNP", "不上件; spare", Answer.change_part),
    ("omit on basic", "Basic: DNP", :change_part),
    ("22uF on pro", "Pro 改用 22u", :change_part),
    ("", "fit on basic and pro", :change_part),
    ("fit on basic and pro", "", :change_to_empty),
  )
  var job = answered("{headings}\nC1,10uF,1206,{was}", answer)
  job.parts_text = "{headings}\nC1,10uF,1206,{now}"
  expect overruled(job) == ["Basic", "Pro"]
}
