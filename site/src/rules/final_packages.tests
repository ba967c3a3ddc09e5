// Checks that no part is fitted in a package that its row leaves in doubt.
import ./outcome { Outcome }
import ./small_boards { board, side_by_side, two_models, verdicts_of }

test "NI or a second size beside a package is a conflict, but a metric name or NP0 isn't" {
  done = Outcome(two_models("""
    Ref|Value|Package|Note
    R1|10k|0402 (NI)|
    R2|10k|0402 0603|
    R3|10k|0402/0603|
    R4|10k|0402 (1005)|
    R5|10k|0201 (0603 Metric)|
    C1|22p|0402 NP0|
    """))
  expect side_by_side(done) == [
    "C1: 22 pF · 0402 · C0G | 22 pF · 0402 · C0G",
    "R1: conflict | conflict",
    "R2: conflict | conflict",
    "R3: conflict | conflict",
    "R4: 10 kΩ · 0402 | 10 kΩ · 0402",
    "R5: 10 kΩ · 0201 | 10 kΩ · 0201",
  ]
  expect verdicts_of(done)[1..3] == [
    "R1 Row isn't clear. NI may mean that it isn't fitted, or may describe the part.",
    "R2 Row isn't clear. The row gives both 0402 and 0603 as its package.",
  ]
}

test "so are two sizes in a description that gives the package" {
  (package, is_final) = each(("", false), ("0402", true))
  done = board("Ref|Value|Package|Description\nR1|10k|{package}|RES 0402 or 0603")
  expect done.is_order_final() == is_final
}
