import ../samples/samples
import ./amounts { Amount }
import ./job { Job }
import ./small_boards { ordered, side_by_side, two_models }

fn form_for(job: Job, written: Str, cells: Cells) -> Form {
  start = Form(Outcome(job), [], [1, 2])
  Form { scope: Scope { ..start.scope, written }, cells }
}

fn refusal(job: Job, form: Form) -> Text? {
  _ = make(Outcome(job), form) catch refused { return refused.why }
  none
}

fn after(job: Job, form: Form) -> Outcome {
  var changed = job
  changed.set_changes(make(Outcome(job), form))
  Outcome(changed)
}

const with_doubled = two_models(
  "Ref,Value,Package\nR1-R2,10k,0402\nC1,100n,0402",
  "Ref,Footprint,X,Y\nR1,0402,0,0\nR2,0402,2,0\nR2,0402,4,0\nC1,0402,6,0",
)

test "a change that can't be made is refused with its reason" {
  in_a_row = "As a row of the list, this would be a conflict."
  (written, value, ratings, why) = each(
    ("R1, R9", "22k", "", Text("Neither the list nor the layout has R9.")),
    (
      "R1, C1",
      "22k",
      "",
      "One part can't go at labels of different kinds: Capacitor and Resistor.",
    ),
    ("R1-R2", "22k", "", "The layout has R2 more than once."),
    ("C1", "104", "", "{in_a_row} “104” can't be read as one capacitor value."),
    ("C1", "1u 16V", "50V", "{in_a_row} It's rated both 16 V and 50 V."),
    ("R1", "22k/NC", "", "“22k/NC” says that it isn't fitted. Choose empty for that."),
    ("R1", "", "", "{in_a_row} The row has no value or part number."),
    ("R1", "22k", "DNP", "“DNP” may say where it's fitted. Choose the variants or empty for that."),
    ("R2-R1", "22k", "", "“R2-R1” runs backward."),
    (" ", "22k", "", "Choose at least one position and one variant."),
  )
  expect refusal(with_doubled, form_for(with_doubled, written, Cells { value, ratings })) == why
}

test "a part needs a package, and a place that can be read if it has one" {
  job = two_models("Ref,Value,Package\nR1-R2,10k,0402", "Ref,X,Y\nR1,0,0\nR2,x,0")
  expect refusal(job, form_for(job, "R1", Cells { value: "22k" }))
    == "The layout has no footprint for R1, so give a package."
  expect refusal(job, form_for(job, "R2", Cells { value: "22k", package: "0402" }))
    == "The layout's place for R2 can't be read."
}

test "any label in a source can be made empty" {
  form = Form { ..form_for(with_doubled, "R2, C1", Cells { value: "104" }), is_empty: true }
  expect side_by_side(after(with_doubled, form))
    == ["C1: empty | empty", "R1: 10 kΩ · 0402 | 10 kΩ · 0402", "R2: empty | empty"]
  expect refusal(with_doubled, Form { ..form, scope: Scope { ..form.scope, written: "R2, R9" } })
    == "Neither the list nor the layout has R9."
}

test "only a package that doesn't suit the footprint has to be confirmed" {
  package = each("0603", "0402", "R_0402_1005Metric", "")
  made = make(Outcome(with_doubled), form_for(with_doubled, "R1", Cells { value: "22k", package }))
  expect misfits(made).join(" ")
    == if package == "0603" {
      "You chose 0603, but the layout's footprint at R1 is 0402."
    } else {
      ""
    }
}

test "a blank package is each position's own footprint, with its ratings" {
  job = two_models("Ref,Value\nC1-C2,1u", "Ref,Footprint,X,Y\nC1,0402,0,0\nC2,C_0603_16V,2,0")
  expect after(job, form_for(job, "c1~2", Cells { value: "2u2" })).order
      .map(line => line.part.text())
    == ["2.2 µF · 0402", "2.2 µF · 0603 · 16 V"]
}

test "a picked label that looks like a range is that one position" {
  job = two_models("Ref,Value\nJ1-J2,Header", "Ref,X,Y\nJ1,0,0\nJ2,2,0\nJ1-2,4,0")
  form = Form { ..Form(Outcome(job), ["J1-2"], [2]), is_empty: true }
  expect make(Outcome(job), form).keys() == [Target { variant_id: 2, label: "J1-2" }]
}

test "the form starts blank unless the positions share a part" {
  done =
    Outcome(two_models("Ref,Value,Package,Note\nR1,1k,0402,pro only\nR2,1k,0402,\nR3,2k,0402,"))
  expect Form(done, ["R1", "R2"], [2]).cells == Cells { value: "1 kΩ", package: "0402" }
  expect Form(done, ["R1", "R2"], [1, 2]).cells == Cells {}
  expect Form(done, ["R2", "R3"], [2]).cells == Cells {}
}

test "each of the samples' parts reads back from the form as itself" {
  done = Outcome(each(samples.monitor(), samples.lamp()))
  every_label = done.builds[0].positions.map(position => position.label)
  for line in done.order {
    form = Form(done, every_label, done.builds.map(build => build.variant.id), only_part: line.part)
    expect make(done, form).all((_, change) => change.part == line.part)
  }
}

test "and so does any number" (steps: u32, zeros: u8) {
  (label, unit) = each(("R1", amounts.Unit.ohm), ("C1", :farad), ("L1", :henry), ("Y1", :hertz))
  amount = Amount { unit, steps: Int(steps) * 10.pow(zeros % 9) }
  job = two_models("Ref,Value,Package\n{label},1,0402")
  made = make(Outcome(job), form_for(job, label, Cells { value: amount.text(), package: "0402" }))
  expect made.all((_, change) => change.part?.value == :amount(amount))
}

const fields: List<Text> = [
  "", "", "", "", " N/A ", "22k", "4k7 1%", "1u 16V", "104", "10k 0603", "0402", "0402 50V", "5%",
  "X7R", "BAT54", "SOT23", "pn-7", "22k/NC", "DNP", "not fitted", "10k NI", "NC switch", "pro only",
  "不上件", "10k (DNP on basic)",
]

test "the fields give just the part that a row of them would, or are refused" (
  picks: [u8; 4],
  has_footprint: Bool,
) {
  label = each("R1", "C1", "D1", "SW1")

  // Each field in turn is the only one that's drawn, and then they all are.
  drawn = each(0..=4)
  usual: List<Text> = [if label == "C1" { "1u" } else { "10k" }, "", "", ""]
  texts = List.filled_by(4, at => if drawn == at or drawn == 4 {
    fields[picks[at] % fields.size]
  } else {
    usual[at]
  })

  places = "Ref,Footprint,X,Y\n{label},{if has_footprint { "0402" } else { "" }},0,0"
  as_row = Outcome(two_models("Ref,Value,Package,Rating,MPN\n{label},{texts.join(",")}", places))

  job = two_models("Ref,Value\n{label},DNP", places)
  cells = Cells { value: texts[0], package: texts[1], ratings: texts[2], number: texts[3] }
  offer = as_row.builds[0].positions[0].requests[0].offer()
  made = make(Outcome(job), form_for(job, label, cells)) catch _ {
    expect offer?.doubts.is_empty() != true
    return
  }

  expect offer?.doubts == [] and made.all((_, change) => change.part == offer?.part)
  expect misfits(made).is_empty() == as_row.is_order_final()
}

test "keeping a change has the same checks, and keeps its part and its reason" {
  var job = two_models("Ref,Value,Package\nR1,10k,0402", "Ref,Footprint,X,Y\nR1,0402,0,0")
  job.set_changes(make(Outcome(job), Form {
    ..form_for(job, "R1", Cells { value: "22k" }),
    reason: " dim ",
  }))

  job.positions_text = "Ref,Footprint,X,Y\nR1,0402,0,0\nR1,0402,2,0"
  expect keep(Outcome(job), ["R1"], [2]) fails Refusal { why: "The layout has R1 more than once." }

  job.positions_text = "Ref,Footprint,X,Y\nR1,0603,0,0"
  made = keep(Outcome(job), ["R1"], [2])
  expect misfits(made) == ["You chose 0402, but the layout's footprint at R1 is 0603."]
  job.set_changes(made)
  expect side_by_side(Outcome(job)) == ["R1: conflict | 22 kΩ · 0402"]
  expect job.changes.all((_, change) => change.reason == "dim")
}
