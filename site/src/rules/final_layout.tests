// Checks that a part is fitted just where the layout agrees with what the list gives its position.
import ./outcome { Outcome }
import ./small_boards { side_by_side, two_models, verdicts_of }

test "the layout has to have one of the values that the list gives, in any row or note" {
  done = Outcome(
    two_models(
      """
        Ref,Value,Package,Note
        R1,10k,0402,10k on basic; 22k on pro
        R2,10k,0402,22k on pro
        R3,10k,0402,basic only
        R3,22k,0402,pro only
        R4,10k,0402,22k on pro
        R5,10k,0402,DNP
        """,
      positions: "Ref,Val,X,Y\nR1,47k,0,0\nR2,22k,2,0\nR3,47k,4,0\nR4,10k,6,0\nR5,47k,8,0",
    )
  )
  expect side_by_side(done) == [
    "R1: conflict | conflict",
    "R2: 10 kΩ · 0402 | 22 kΩ · 0402",
    "R3: conflict | conflict",
    "R4: 10 kΩ · 0402 | 22 kΩ · 0402",
    "R5: empty | empty",
  ]
  expect verdicts_of(done)[0]
    == "R1 Values disagree. The list says 10 kΩ, but the layout says 47 kΩ."
}
