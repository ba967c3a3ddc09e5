// Takes boards with typed quantities from their text to their files.
import csv
import json
import ../change_form { Form }
import ../exports { Export }
import ../job { Job, from_file }
import ../outcome { Outcome }
import ../quantities { Quantity, TypedQuantity }
import ../small_boards { ordered, two_models }
import ../reel_cells

const usual_list = "Ref,Value,Package\nR1-R2,10k,0402\nU1,NE555,SOIC-8"
const resistor = 0
const timer = 1
const pro = 2

fn type_quantity(edit job: Job, line: Size, pieces: Quantity) {
  job.set_quantity(Outcome(job).order[line].part, TypedQuantity { pieces })
}

fn type_reel(edit job: Job, line: Size, size: reel_cells.ReelSize) {
  job.set_reel(Outcome(job).order[line].part, size)
}

fn order_file(job: Job) -> Export { exports.order_list(Outcome(job)) }

// Each line in the order's file, from its placements on.
fn figures(job: Job) -> List<Text> {
  csv.rows(order_file(job).text, ',')[1..].map(cells => cells[8..].join("|"))
}

fn assembly_files(job: Job) -> List<Export?> {
  done = Outcome(job)
  done.builds.map(build => some(exports.placement_list(done, build)))
    + done.builds.map(build => exports.machine_file(done, build))
}

test "a typed quantity is ordered, with a remark on its line alone, until it's cleared" {
  var job = two_models(usual_list)
  at_first = order_file(job)
  expect figures(job) == ["400|50|10000|1|10000", "200|2|1|202|202"]

  type_quantity(edit job, timer, 250)
  expect figures(job) == ["400|50|10000|1|10000|", "200|2|1|250|250|The quantity was typed as 250."]
  expect order_file(job).name == "order.csv"

  job.set_quantity(Outcome(job).order[timer].part, none)
  expect order_file(job) == at_first
}

test "it's rounded up to whole reels" {
  var job = two_models(usual_list)
  type_quantity(edit job, resistor, 25_000)
  remark = "The quantity was typed as 25,000."
  expect figures(job)[resistor] == "400|50|10000|3|30000|{remark}"
  type_reel(edit job, resistor, 5000)
  expect figures(job)[resistor] == "400|50|5000|5|25000|{remark}"
  type_reel(edit job, resistor, 4000)
  expect figures(job)[resistor] == "400|50|4000|7|28000|{remark}"
}

test "it stays as the boards, the spares and the list are edited, and in a saved file" {
  var job = two_models(usual_list)
  type_quantity(edit job, timer, 250)
  job.set_boards(pro, 120)
  expect figures(job)[timer] == "220|3|1|250|250|The quantity was typed as 250."
  job.parts_text = usual_list.replace("U1,NE555,SOIC-8", "U1,ne555,SOIC8")
  job.other_spares.at_least = 30
  job = from_file(json.encode(job)) else panic("it opens")
  expect figures(job)[timer] == "220|30|1|250|250|The quantity was typed as 250."
}

test "it doesn't pass to the part that replaces its own, and counts again when that's back" {
  var job = two_models(usual_list)
  type_quantity(edit job, resistor, 20_000)
  var form = Form(Outcome(job), ["R1", "R2"], [1, pro])
  form.cells.number = "RC0402FR-0710KL"
  job.set_changes(change_form.make(Outcome(job), form))
  expect ordered(Outcome(job))[resistor] == "10 kΩ · 0402 · RC0402FR-0710KL | R1, R2 | 400 50 10000"
  expect figures(job) == ["400|50|10000|1|10000", "200|2|1|202|202"]

  expect job.changes.size == 4
  job.take_back(job.changes.keys())
  expect ordered(Outcome(job))[resistor] == "10 kΩ · 0402 | R1, R2 | 400 50 20000"
}

test "it touches no line with another rating, and no placement list or machine file" {
  var job = two_models("Ref,Value,Package\nC1,100n 16V,0402\nC2,100n 50V,0402")
  at_first = assembly_files(job)
  type_quantity(edit job, 0, 20_000)
  expect ordered(Outcome(job))
    == ["100 nF · 0402 · 16 V | C1 | 200 50 20000", "100 nF · 0402 · 50 V | C2 | 200 50 10000"]
  expect assembly_files(job) == at_first and not at_first.has(none)
}

test "it doesn't settle a disagreement over reel sizes" {
  var job = two_models("Ref,Value,Package,Reel\nR1,10k,0402,5000\nR2,10k,0402,15000")
  type_quantity(edit job, resistor, 20_000)
  remark = "The quantity was typed as 20,000."
  expect figures(job) == ["400|50|15000|2|30000|The list gives reels of 5,000 and 15,000. {remark}"]
  expect order_file(job).name == "order - DRAFT.csv"

  type_reel(edit job, resistor, 5000)
  expect figures(job) == ["400|50|5000|4|20000|{remark}"] and order_file(job).name == "order.csv"
}

fn too_few(pieces: Str) -> Text {
  "The typed quantity of {pieces} is too few for the placements and spares, so more are ordered."
}

test "one that's too few for the placements and spares gives way to the page's own" {
  (pieces, remark) = each(
    (Quantity(1), too_few("1")),
    (Quantity(201), too_few("201")),
    (Quantity(202), Text("The quantity was typed as 202.")),
  )
  var job = two_models(usual_list)
  type_quantity(edit job, timer, pieces)
  expect figures(job)[timer] == "200|2|1|202|202|{remark}" and order_file(job).name == "order.csv"
}

test "it's too few only while its whole reels are" {
  var job = two_models(usual_list)
  type_quantity(edit job, resistor, 300)
  expect figures(job)[resistor] == "400|50|10000|1|10000|The quantity was typed as 300."
  job.set_boards(pro, 5000)
  expect figures(job)[resistor] == "10200|306|10000|2|20000|{too_few("300")}"
  job.set_boards(pro, 0)
  type_reel(edit job, resistor, 1)
  expect figures(job)[resistor] == "200|50|1|300|300|The quantity was typed as 300."
}
