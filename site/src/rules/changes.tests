import json
import ./issues
import ./job { Job, from_file }
import ./outcome { Outcome }
import ./part_reading { Cells }
import ./placement
import ./small_boards { decide, file_names, side_by_side, two_models }

const pro_r1 = Target { variant_id: 2, label: "R1" }

// A board whose first position, R1, is changed on Pro to this 0402 resistor, or else to empty.
fn changed(rows: Str, places: Str, value: Str?) -> Job {
  var job = two_models("Ref,Value,Package,Note\n{rows}", "Ref,Footprint,X,Y\n{places}")
  part =
    value.map(each => part_reading.read(Cells { value: each, package: "0402" }, :resistor).part)
  position = Outcome(job).builds[1].positions[0]
  change = Change { part, reason: "too dim", basis: position.basis(), rows_then: position.rows_now }
  job.set_changes(Map.of_pairs([(pro_r1, change)]))
  job
}

fn revised(job: Job, rows: Str, places: Str) -> Outcome {
  Outcome(Job {
    ..job,
    parts_text: "Ref,Value,Package,Note\n{rows}",
    positions_text: "Ref,Footprint,X,Y\n{places}",
  })
}

fn remark_on_pro(done: Outcome) -> Text { placement.remark(done.builds[1].positions[0]) }

test "a change stands in place of a part, empty or a conflict, in its own variant" {
  (row, on_basic, from) = each(
    ("R1,10k,0402,", "10 kΩ · 0402", "10 kΩ · 0402"),
    ("R1,10k,0402,DNP", "empty", "empty"),
    (
      "R1,10k,0603,",
      "conflict",
      "a conflict over 10 kΩ · 0603 (The list says 0603, but the layout's footprint is 0402)",
    ),
  )
  done = Outcome(changed("{row}\nR2,10k,0402,", "R1,0402,0,0\nR2,0402,2,0", "22k"))
  expect side_by_side(done) == ["R1: {on_basic} | 22 kΩ · 0402", "R2: 10 kΩ · 0402 | 10 kΩ · 0402"]
  expect remark_on_pro(done) == "Changed by hand from {from}. Reason: too dim"
  expect issues.gather(done.builds).all(issue => issue.variant_ids() == [1])
}

test "it outranks a decision, which counts again once it's taken back" {
  var job = changed("R1,10k,0603,", "R1,0402,0,0", "22k")
  conflict = Outcome(job).builds[0].positions[0].conflict() else panic("the packages differ")
  decide(edit job, [1, 2], ["R1"], conflict, conflict.options[0])
  expect side_by_side(Outcome(job)) == ["R1: 10 kΩ · 0603 | 22 kΩ · 0402"]
  job.take_back([pro_r1])
  expect side_by_side(Outcome(job)) == ["R1: 10 kΩ · 0603 | 10 kΩ · 0603"]
}

test "it's a conflict once the sources, the footprint or the place differ" {
  (row, places, news) = each(
    ("R1,15k,0402,", "R1,0402,0,0", "now give 15 kΩ · 0402."),
    ("R1,10k 1%,0402,", "R1,0402,0,0", "now give 10 kΩ · 0402 · 1%."),
    ("R1,10k,0402,DNP", "R1,0402,0,0", "now give empty."),
    (
      "R1,10k,0402,",
      "R1,,0,0",
      "still give 10 kΩ · 0402. The layout had the footprint 0402, and now has no footprint.",
    ),
    (
      "R1,10k,0402,",
      "R1,0402 1%,0,0",
      "still give 10 kΩ · 0402. The layout had the footprint 0402, and now has the footprint 0402 · 1%.",
    ),
    (
      "R1,10k,0402,",
      "R1,0402,x,0",
      "now give a conflict (The layout's X, Y, rotation or side can't be read). It no longer has one readable place.",
    ),
  )
  done = revised(changed("R1,10k,0402,", "R1,0402,0,0", "22k"), row, places)
  text = "It was changed by hand from 10 kΩ · 0402 to 22 kΩ · 0402. The sources {news}"
  expect remark_on_pro(done) == "{text} Reason: too dim"
  expect file_names(done).has("Pro placement - DRAFT.csv")
  expect issues.gather(done.builds)
    .any(issue => issue.is_open() and issue.variant_ids() == [2] and issue.conflict.text() == text)
}

test "a decision on the sources' new conflict doesn't answer for a change" {
  var job = changed("R1,10k,0402,", "R1,0402,0,0", "22k")
  job.parts_text = "Ref,Value,Package\nR1,10k,0603"
  conflict = Outcome(job).builds[0].positions[0].conflict() else panic("the packages differ")
  decide(edit job, [1, 2], ["R1"], conflict, none)
  expect side_by_side(Outcome(job)) == ["R1: empty | conflict"]
}

test "spelling, coordinates and other positions don't count, and nor do sources that agree with it" {
  (rows, places) = each(
    ("R2,1k,0402,\nR1,10000,402,", "R2,0402,5,5\nR1,R_0402_1005Metric,1,0"),
    ("R1,22k,0402,", "R1,,0,0"),
  )
  done = revised(changed("R1,10k,0402,", "R1,0402,0,0", "22k"), rows, places)
  expect done.is_order_final() and done.builds[1].positions[0].part()?.name() == "22 kΩ"
}

test "nor does the order of the rows that make a conflict" {
  (one, other) = ("R1,10k,0603,", "R1,47k,0805,")
  job = changed("{one}\n{other}", "R1,0402,0,0", "22k")
  expect side_by_side(revised(job, "{other}\n{one}", "R1,0402,0,0"))
    == ["R1: conflict | 22 kΩ · 0402"]

  doubled = changed("R1,10k,,", "R1,0402,0,0\nR1,,2,0", none)
  expect side_by_side(revised(doubled, "R1,10k,,", "R1,,2,0\nR1,0402,0,0"))
    == ["R1: conflict | empty"]
}

test "but a conflict that offers another part does" {
  job = changed("R1,10k,0603,", "R1,0402,0,0", "22k")
  expect side_by_side(revised(job, "R1,15k,0603,", "R1,0402,0,0")) == ["R1: conflict | conflict"]
}

test "changes are saved with the board, and follow their variant" {
  var job = changed("R1,10k,0603,", "R1,0402,0,0", "22k")
  expect from_file(json.encode(job)) == job
  job.rename_variant(2, "Max")
  expect side_by_side(Outcome(job)) == ["R1: conflict | 22 kΩ · 0402"]

  made = copy job.changes
  job.remove_variant(2)
  expect job.changes.is_empty()
  job.set_changes(made)
  job.add_variant()
  expect job.variants[1].id == 2 and job.changes.is_empty()
}
