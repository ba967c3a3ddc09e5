// Takes boards with changes from their text to their files.
import json
import ../change_form { Form }
import ../changes { Target }
import ../exports { Export }
import ../job { Job, from_file }
import ../outcome { Outcome }
import ../part_reading { Cells }
import ../placement
import ../small_boards {
  all_drafts, change, decide, file_names, ordered, rows_of, side_by_side, two_models,
}

const basic = 1
const pro = 2

fn change_rows(job: Job) -> List<Text> { rows_of(exports.change_list(Outcome(job))) }

fn machine_file(job: Job, at: Size) -> Export? {
  done = Outcome(job)
  exports.machine_file(done, done.builds[at])
}

fn is_all_final(job: Job) -> Bool {
  done = Outcome(job)
  names = file_names(done) + [exports.change_list(done).name]
  names.size == 2 * job.variants.size + 2 and not names.any(name => name.contains("DRAFT"))
}

test "Pro takes another chip, where Basic is settled with the list's" {
  var job = two_models("Ref,Value,Package,Note\nU1,STM32F030C8T6,LQFP-48,STM32F072CBT6 on pro")
  expect side_by_side(Outcome(job)) == ["U1: conflict | conflict"]
  conflict = Outcome(job).builds[0].positions[0].conflict() else panic("its note is unclear")
  decide(edit job, [basic], ["U1"], conflict, conflict.options[0])
  change(edit job, ["U1"], [pro], Cells { value: "STM32F072CBT6", package: "LQFP-48" })
  job = from_file(json.encode(job)) else panic("it opens")

  expect is_all_final(job)
  expect rows_of(machine_file(job, 1)) == ["U1|0.00|0.00||Top|STM32F072CBT6|LQFP-48"]
  expect ordered(Outcome(job))
    == ["STM32F030C8T6 · LQFP-48 | U1 | 100 2 102", "STM32F072CBT6 · LQFP-48 | U1 | 100 2 102"]
  expect change_rows(job) == [
    "Pro|U1|a conflict over STM32F030C8T6 · LQFP-48 ({conflict.text().trim_suffix(".")})|STM32F072CBT6 · LQFP-48|",
  ]

  job.take_back([Target { variant_id: pro, label: "U1" }])
  expect side_by_side(Outcome(job)) == ["U1: STM32F030C8T6 · LQFP-48 | conflict"]
  expect machine_file(job, 0) is not none
}

test "a changed part merges only with its like, and doesn't take the old part's reel" {
  var job = two_models("Ref,Value,Package,Reel\nR1-R3,10k 1%,0402,15000\nR4,4.7k 1%,0402,")
  before = Outcome(job)
  change(edit job, ["R1"], [pro], Cells { value: "4k7", package: "0402", ratings: "1%" })
  change(edit job, ["R2"], [pro], Cells { value: "4700", package: "0402", ratings: "5%" })

  done = Outcome(job)
  expect done.is_order_final()
    and ordered(done) == [
      "4.7 kΩ · 0402 · 1% | R1, R4 | 300 50 10000",
      "4.7 kΩ · 0402 · 5% | R2 | 100 50 10000",
      "10 kΩ · 0402 · 1% | R1–R3 | 400 50 15000",
    ]
  expect exports.placement_list(done, done.builds[0])
    == exports.placement_list(before, before.builds[0])
  expect exports.machine_file(done, done.builds[0])
    == exports.machine_file(before, before.builds[0])
}

test "a change from an order line covers just the positions that have its part" {
  var job = two_models(
    "Ref,Value,Package,MPN,Note\nC1-C2,100n 16V,0402,CL05B104KO5NNNC,omit C2 on basic\nC3,100n 50V,0402,,"
  )
  done = Outcome(job)
  var form = Form(done, ["C1", "C2"], [basic, pro], only_part: done.order[0].part)
  expect form.cells
    == Cells { value: "100 nF", package: "0402", ratings: "16 V", number: "CL05B104KO5NNNC" }
  form.cells.number = "GRM155R71C104KA88D"
  form.reason = "out of stock"
  job.set_changes(change_form.make(done, form))

  (was, now) =
    ("100 nF · 0402 · 16 V · CL05B104KO5NNNC", "100 nF · 0402 · 16 V · GRM155R71C104KA88D")
  expect ordered(Outcome(job))
    == ["{now} | C1, C2 | 300 50 10000", "100 nF · 0402 · 50 V | C3 | 200 50 10000"]
  expect side_by_side(Outcome(job))[1] == "C2: empty | {now}"
  expect change_rows(job)
    == ["Basic|C1", "Pro|C1", "Pro|C2"].map(at => "{at}|{was}|{now}|out of stock")

  form.set_value("1u")
  expect form.cells == Cells { value: "1u", package: "0402", ratings: "16 V" }
}

test "a change answers any conflict, and a part with no place is hand-fit" {
  var job = two_models(
    "Ref,Value,Package,Note\nR1,10k,0402,\nR2,10k,0402,DNP\nR3,10k,0402,\nJ1,Header,DIP,",
    "Ref,Val,Footprint,X,Y\nR1,22k,0402,0,0\nR2,,0402,2,0\nR3,,0402,4,0\nR4,,0603,6,0",
  )
  change(edit job, ["R1", "R2"], [basic, pro], Cells { value: "22k" })
  change(edit job, ["R3"], [basic, pro], none)
  change(edit job, ["R4"], [basic, pro], Cells { value: "1k" })
  change(edit job, ["J1"], [basic, pro], Cells { value: "Socket", package: "DIP" })

  at = each(0, 1)
  expect is_all_final(job)
  expect rows_of(machine_file(job, at)).map(row => Text(row.cut('|').0)) == ["R1", "R2", "R4"]
  expect Outcome(job).builds[at].positions.map(position => Text(placement.status(position)))
    == ["Hand-fit", "Fitted", "Fitted", "Empty", "Fitted"]
  expect ordered(Outcome(job)) == [
    "1 kΩ · 0603 | R4 | 200 50 5000",
    "22 kΩ · 0402 | R1, R2 | 400 50 10000",
    "SOCKET · DIP | J1 | 200 2 202",
  ]
}

test "a revision that says something else holds its variant back until it's answered" {
  var job = two_models("Ref,Value,Package\nR1-R2,10k,0402")
  change(edit job, ["R1"], [pro], Cells { value: "22k", package: "0402" })
  job.positions_text = "Ref,X,Y\nR1,1,0\nR2,0,0"
  for (value, read) in [("10000", "10 kΩ"), ("22k", "22 kΩ")] {
    job.parts_text = "Ref,Value,Package\nR2,1k,0402\nR1,{value},0402"
    expect is_all_final(job) and side_by_side(Outcome(job))[0] == "R1: {read} · 0402 | 22 kΩ · 0402"
  }

  job.parts_text = "Ref,Value,Package\nR2,1k,0402\nR1,15k,0402"
  done = Outcome(job)
  expect side_by_side(done)[0] == "R1: 15 kΩ · 0402 | conflict"
  expect file_names(done) == [
    "Basic placement.csv",
    "Pro placement - DRAFT.csv",
    "Basic machine.csv",
    "order - DRAFT.csv",
  ]
  expect exports.change_list(done).name == "changes - DRAFT.csv"
  expect change_rows(job) == ["Pro|R1|15 kΩ · 0402|22 kΩ · 0402|"]

  is_kept = each(true, false)
  if is_kept {
    job.set_changes(change_form.keep(done, ["R1"], [pro]))
  } else {
    job.take_back([Target { variant_id: pro, label: "R1" }])
  }

  expect is_all_final(job)
  expect side_by_side(Outcome(job))[0]
    == "R1: 15 kΩ · 0402 | {if is_kept { 22 } else { 15 }} kΩ · 0402"
}

fn with_link_on_pro() -> Job {
  var job = two_models(
    "Ref,Value,Package,Note\nR1,10k,0402,DNP\nR2,10k,0402,",
    "Ref,Footprint,X,Y\nR1,0402,0,0\nR2,0402,2,0",
  )
  change(edit job, ["R1"], [pro], Cells { value: "0R", package: "0402" })
  job
}

test "so does a layout that gives it another footprint, or no place" {
  (row, to_confirm, status) = each(("R1,0603,0,0\n", 1, "Fitted"), ("", 0, "Hand-fit"))
  var job = with_link_on_pro()
  job.positions_text = "Ref,Footprint,X,Y\n{row}R2,0402,2,0"
  expect side_by_side(Outcome(job))[0] == "R1: empty | conflict"

  kept = change_form.keep(Outcome(job), ["R1"], [pro])
  expect change_form.misfits(kept).size == to_confirm
  job.set_changes(kept)
  expect is_all_final(job) and placement.status(Outcome(job).builds[1].positions[0]) == status
}

test "a change whose label has left both sources affects nothing" {
  var job = with_link_on_pro()
  job.parts_text = "Ref,Value,Package\nR2,10k,0402"
  job.positions_text = "Ref,Footprint,X,Y\nR2,0402,2,0"
  expect is_all_final(job) and ordered(Outcome(job)) == ["10 kΩ · 0402 | R2 | 200 50 10000"]
  expect change_rows(job) == [] and job.changes.size == 1
}

test "the latest change stands, and unread lines still make drafts" {
  var job = two_models("Ref,Value,Package\nR1,10k,0402")
  change(edit job, ["R1"], [basic, pro], Cells { value: "22k", package: "0402" })
  change(edit job, ["R1"], [pro], Cells { value: "47k", package: "0402" })
  expect change_rows(job)
    == ["Basic|R1|10 kΩ · 0402|22 kΩ · 0402|", "Pro|R1|10 kΩ · 0402|47 kΩ · 0402|"]

  job.parts_text.add("\n,M3 screw,")
  done = Outcome(job)
  expect file_names(done) == all_drafts and exports.change_list(done).name == "changes - DRAFT.csv"
  expect side_by_side(done) == ["R1: 22 kΩ · 0402 | 47 kΩ · 0402"]
}

test "the file of changes is a draft even for a variant with no boards" {
  var job =
    two_models("Ref,Value,Package,Note\nR1,10k,0402,\nR2,1k,0402,pro only", "Ref,X,Y\nR1,0,0")
  job.set_boards(pro, 0)
  change(edit job, ["R1"], [basic], none)
  expect Outcome(job).is_order_final()
    and exports.change_list(Outcome(job)).name == "changes - DRAFT.csv"
}
