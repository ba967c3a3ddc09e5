import ./job { Job }
import ./outcome { Outcome }
import ./small_boards { decide }

const untidy = Job {
  parts_text: "Ref,Value,Package,Note\nR1-R3,1k,0402,omit on lite\nR4,1k,0402,pro only",
  positions_text: "Ref,X,Y\nR1,0,0\nR2,0,0\nR3,0,0\nR5,0,0\nTP1,0,0\nTP2,0,0",
  variants: [
    Variant { id: 1, name: "Basic", boards: 1 },
    Variant { id: 2, name: "Pro", boards: 1 },
  ],
}

fn listed(given: Job) -> List<Text> {
  gather(Outcome(given).builds).map(issue => {
    names = issue.variants.map(variant => variant.name).join(" ")
    "{labels.condense(issue.labels())} in {names}: {issue.verdict.state().name}"
  })
}

test "like conflicts are one issue" {
  expect listed(untidy) == [
    "R1–R3 in Basic Pro: conflict",
    "R4 in Pro: conflict",
    "R5 in Basic Pro: conflict",
    "TP1, TP2 in Basic Pro: conflict",
  ]
}

test "an issue that's settled for one variant stays open for the other" {
  var changed = untidy
  issue = gather(Outcome(untidy).builds)[0]
  decide(edit changed, [1], issue.labels(), issue.conflict, none)
  expect listed(changed)[..2] == ["R1–R3 in Basic: empty", "R1–R3 in Pro: conflict"]
}
