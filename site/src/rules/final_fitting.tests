// Checks that each variant is built as the list meant, or else that a person is asked.
import ./job { Job }
import ./outcome { Outcome }
import ./variants { Variant }

// A letter for each position in each variant: f for fitted, e for empty and c for a conflict. The
// layout has the four labels that start with `letters`. It's "unread" if a line is reported.
fn built(list: Str, names: List<Text> = ["Basic", "Pro"], letters: Str = "R") -> Text {
  done = Outcome(Job {
    parts_text: list,
    positions_text: "Ref,X,Y\n" + [1, 2, 3, 4].map(number => "{letters}{number},0,0\n").join(""),
    variants: List.filled_by(names.size, at => Variant { id: at, name: names[at], boards: 100 }),
  })

  if done.snag_count() > 0 { return "unread" }
  done.builds
    .map(
      build => build.positions.map(each => Text(each.verdict.state().name.first_bytes(1))).join("")
    )
    .join(" ")
}

fn noted(note: Str, names: List<Text> = ["Basic", "Pro"]) -> Text {
  built("Ref\tValue\tPackage\tNote\nR1-R4\t10k\t0402\t{note}", names: names)
}

test "a range in a note isn't taken for just its two ends" {
  expect noted(each("omit R2 to R4 on basic", "omit R2 -R4 on basic")) == "cccc cccc"
  expect noted(each("omit on V1-V3", "omit on V1 to V3"), names: ["V1", "V2", "V3"])
    == "cccc cccc cccc"
}

test "an instruction isn't followed without the piece that punctuation cut off it" {
  note = each(
    "DNP, except pro",
    "不上件，Pro除外",
    "R3-R4, omit on basic",
    "R3-R4，Basic不上件",
    "Basic: DNP R2, 3",
    "pro only, 22k",
    "22k on pro, otherwise 47k",
    "DNP, fit R2",
    "DNP, fit on por",
    "R2: 22k; R3: 47k",
  )
  expect noted(note) == "cccc cccc"
}

test "known words aren't followed in an order that means something else" {
  note = each(
    "no change on pro",
    "Pro不改",
    "Basic: R1-R2 only",
    "only R1 on basic",
    "DNP (pro only)",
    "DNP basic (pro only)",
  )
  expect noted(note) == "cccc cccc"
}
