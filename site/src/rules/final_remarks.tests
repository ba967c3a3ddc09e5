// Checks that a note about fitting is followed whole, whatever remarks stand in it.
import ./job { Job }
import ./outcome { Outcome }
import ./variants { Variant }

// A letter for each of R1 to R4 in each variant: f for fitted, e for empty and c for a conflict.
fn noted(note: Str, names: List<Text> = ["Basic", "Pro"], ticks: Str = "") -> Text {
  headings = if ticks == "" { "" } else { names.join("|") }
  done = Outcome(Job {
    parts_text: "Ref|Value|Package|Note|{headings}\nR1-R4|10k 1% 1/4W|0402|{note}|{ticks}",
    positions_text: "Ref,X,Y\nR1,0,0\nR2,0,0\nR3,0,0\nR4,0,0",
    variants: List.filled_by(names.size, at => Variant { id: at, name: names[at], boards: 100 }),
  })

  done.builds
    .map(
      build => build.positions.map(each => Text(each.verdict.state().name.first_bytes(1))).join("")
    )
    .join(" ")
}

test "a note isn't followed without a label that has another word beside it" {
  note = each(
    "Basic: omit R2, R3 (LED driver)",
    "Basic: omit R2, R3 and C5",
    "I2C pull-ups R3, R4: pro only",
    "上拉電阻 R3、R4 Basic 不上件",
    "omit on basic, but keep R3",
    "Basic 不上件，R3 保留",
  )
  expect noted(note) == "cccc cccc"
}

test "nor without the rest of a list of variants" {
  note = "{each("omit", "only", "22k")} on model 2, 3 and 4"
  expect noted(note, names: ["Model 1", "Model 2", "Model 3", "Model 4"]) == "cccc cccc cccc cccc"
}

test "nor as if its heading were for its first clause alone" {
  expect noted(each("Basic: R2 DNP, R3 DNP", "R3: omit on basic, 22k on pro")) == "cccc cccc"
}

test "but a plain note is followed" {
  (note, states) = each(
    ("Basic: omit R2, R3", "feef ffff"),
    ("R3, R4: pro only", "ffee ffff"),
    ("pull-up; omit on basic", "eeee ffff"),
    ("R1-R4: omit on basic, 22k on pro", "eeee ffff"),
  )
  expect noted(note) == states
}
