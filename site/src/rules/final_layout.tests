// Checks that a part is fitted just where the layout agrees with what the list gives its position.
import ./issues
import ./outcome { Outcome }
import ./small_boards { side_by_side, two_models, verdicts_of }

test "the layout has to have one of the values that the list gives, in any row or note" {
  done = Outcome(
    two_models(
      """
        Ref,Value,Package,Note
        R1,10k,0402,10k on basic; 22k on pro
        R2,10k,0402,22k on pro
        R3,10k,0402,basic only
        R3,22k,0402,pro only
        R4,10k,0402,22k on pro
        R5,10k,0402,DNP
        """,
      positions: "Ref,Val,X,Y\nR1,47k,0,0\nR2,22k,2,0\nR3,47k,4,0\nR4,10k,6,0\nR5,47k,8,0",
    )
  )
  expect side_by_side(done) == [
    "R1: conflict | conflict",
    "R2: 10 kΩ · 0402 | 22 kΩ · 0402",
    "R3: conflict | conflict",
    "R4: 10 kΩ · 0402 | 22 kΩ · 0402",
    "R5: empty | empty",
  ]
  expect verdicts_of(done)[0]
    == "R1 Values disagree. The list says 10 kΩ, but the layout says 47 kΩ."
}

// R1 in Basic and in Pro.
fn against(rows: Str, in_layout: Str) -> Text {
  list = "Ref,Value,Package,Note,MPN\n{rows}"
  found = side_by_side(Outcome(two_models(list, positions: "Ref,Val,X,Y\nR1,{in_layout},0,0")))
  found[0].trim_prefix("R1: ").replace(" · 0402", "")
}

test "a part counts even if no variant fits it, but not if it's another label's" {
  expect against("R1,47k,0402,10k on basic; 22k on pro", "47k") == "10 kΩ | 22 kΩ"
  expect against("R1,47k,0402,DNP\nR1,22k,0402,pro only", "47k") == "empty | 22 kΩ"
  expect against("R1-R2,10k,0402,R2 47k on pro", "47k") == "conflict | conflict"
}

test "a name isn't compared, but a row with no part agrees with nothing" {
  expect against("R1,,0402,basic only,RC47\nR1,22k,0402,pro only", "47k") == "0402 · RC47 | 22 kΩ"
  expect against("R1,DNP,0402\nR1,22k,0402,pro only", "47k") == "empty | conflict"
}

test "a rating that both sources give has to be the same, in the layout's value or footprint" {
  var job = two_models(
    """
      Ref,Value,Package
      C1,100n 16V,0402
      C2,100n 50V,0402
      C3,100n,0402
      C4,100n 16V X7R,0402
      R1,10k 5%,0402
      R2-R3,10k,0402
      """,
    positions: """
      Ref,Val,Footprint,X,Y
      C1,100n/50V,0402,0,0
      C2,100n,C_0402_16V,2,0
      C3,100n/50V,0402,4,0
      C4,0.1uF/16V,0402,6,0
      R1,10K/1%,0402,8,0
      R2,22K-1%,0402,10,0
      R3,10K-1%,0402,12,0
      """,
  )
  expect side_by_side(Outcome(job)) == [
    "C1: conflict | conflict",
    "C2: conflict | conflict",
    "C3: 100 nF · 0402 | 100 nF · 0402",
    "C4: 100 nF · 0402 · 16 V, X7R | 100 nF · 0402 · 16 V, X7R",
    "R1: conflict | conflict",
    "R2: conflict | conflict",
    "R3: 10 kΩ · 0402 | 10 kΩ · 0402",
  ]
  found = issues.gather(Outcome(job).builds)
  expect found.map(issue => issue.conflict.text()) == [
    "The list says 16 V, but the layout says 50 V.",
    "The list says 50 V, but the layout says 16 V.",
    "The list says 5%, but the layout says 1%.",
    "The list says 10 kΩ, but the layout says 22 kΩ.",
  ]

  job.decide([1, 2], ["C1"], found[0].conflict, found[0].conflict.options[0])
  expect side_by_side(Outcome(job))[0] == "C1: 100 nF · 0402 · 16 V | 100 nF · 0402 · 16 V"
}
