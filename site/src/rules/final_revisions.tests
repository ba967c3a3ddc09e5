// Checks that nothing a person chose outlasts an instruction that they never saw.
import ./change_form { Form }
import ./changes { Target }
import ./issues
import ./job { Job }
import ./outcome { Outcome }
import ./part_reading { Cells }
import ./small_boards { all_drafts, file_names, side_by_side, two_models }

const headings: Str = "Ref,Value,Package,Note"

// Settles every conflict, with its first part or else as empty.
fn settle(edit job: Job, is_fitted: Bool = true) {
  for issue in issues.gather(Outcome(job).builds) {
    part = if is_fitted { issue.conflict.options.first() } else { none }
    job.decide(issue.variant_ids(), issue.labels(), issue.conflict, part)
  }
}

// Changes C1 in both variants to this value in 1206, or else to empty.
fn change(edit job: Job, value: Str?) {
  done = Outcome(job)
  job.set_changes(change_form.make(done, Form {
    scope: Form(done, ["C1"], [1, 2]).scope,
    cells: Cells { value: value else "", package: "1206" },
    is_empty: value is none,
  }))
}

fn first_position(job: Job) -> Text { side_by_side(Outcome(job))[0] }

test "a decision on an unclear row lapses when that gains an instruction, and not before" {
  var job = two_models("{headings}\nC1,10uF,1206,NP\nR1,10k,0402,")
  settle(edit job)
  job.parts_text = "{headings}\nR1,22k,0402,\nC1,10uF,1206,NP"
  expect first_position(job) == "C1: 10 µF · 1206 | 10 µF · 1206" and Outcome(job).is_order_final()

  job.parts_text.add("; omit on basic; 22uF on pro")
  expect first_position(job) == "C1: conflict | conflict" and file_names(Outcome(job)) == all_drafts
}

test "so does one on a switch's NC, or on a row with a cell too many" {
  (row, was, now) = each(
    ("SW1,SPST,SMD,NC", "NC", "NC; omit on basic"),
    ("R1,10k,0402,pull-up, near U1", "pull-up", "omit on basic"),
    ("R1,10k,0402,pull-up, near U1", "near U1", "omit on basic"),
  )
  var job = two_models("{headings}\n{row}")
  settle(edit job)
  expect Outcome(job).is_order_final()
  job.parts_text = job.parts_text.replace(was, now)
  expect first_position(job).ends_with(": conflict | conflict")
}

test "a change is a conflict then, and can be kept or taken back" {
  var job = two_models("{headings}\nC1,10uF,1206,NP")
  change(edit job, "10uF 25V")
  job.parts_text.add("; omit on basic")
  expect first_position(job) == "C1: conflict | conflict"
  expect issues.gather(Outcome(job).builds).all(issue => issue.is_about_change())

  job.set_changes(change_form.keep(Outcome(job), ["C1"], [2]))
  job.take_back([Target { variant_id: 1, label: "C1" }])
  expect first_position(job) == "C1: conflict | 10 µF · 1206 · 25 V"
  expect issues.gather(Outcome(job).builds).all(issue => not issue.is_about_change())
}

test "nor does a change stand against a new instruction that leaves a clear row's verdict as it was" {
  var job = two_models("{headings}\nC1,10uF,1206,DNP")
  change(edit job, "10uF")
  job.parts_text = "{headings}\nC1,10uF,1206,omit on basic"
  expect first_position(job) == "C1: conflict | 10 µF · 1206"
}
