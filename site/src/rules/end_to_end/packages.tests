// Checks that no part is fitted in a package that its row leaves in doubt.
import ../outcome { Outcome }
import ../packages { Chip }
import ../small_boards { board, bought, side_by_side, two_models, verdicts_of }
import ../verdicts { State }

test "NI or a second size beside a package is a conflict, but a metric name or NP0 isn't" {
  done = Outcome(two_models("""
    Ref|Value|Package|Note
    R1|10k|0402 (NI)|
    R2|10k|0402 0603|
    R3|10k|0402/0603|
    R4|10k|0402 (1005)|
    R5|10k|0201 (0603 Metric)|
    C1|22p|0402 NP0|
    """))
  expect side_by_side(done) == [
    "C1: 22 pF · 0402 · C0G | 22 pF · 0402 · C0G",
    "R1: conflict | conflict",
    "R2: conflict | conflict",
    "R3: conflict | conflict",
    "R4: 10 kΩ · 0402 | 10 kΩ · 0402",
    "R5: 10 kΩ · 0201 | 10 kΩ · 0201",
  ]
  expect verdicts_of(done)[1..3] == [
    "R1 Row isn't clear. NI may mean that it isn't fitted, or may describe the part.",
    "R2 Row isn't clear. The row gives both 0402 and 0603 as its package.",
  ]
}

test "so are two sizes in a description that gives the package" {
  (package, is_final) = each(("", false), ("0402", true))
  done = board("Ref|Value|Package|Description\nR1|10k|{package}|RES 0402 or 0603")
  expect done.is_order_final() == is_final
}

test "a size that's said to be metric isn't taken for inches" {
  package = each("0603 公制", "0603 (metric)", "Metric 0603", "0603 mm")
  expect bought("Ref,Value,Package\nR1,10k,{package}") == ["10 kΩ · 0201"]
}

// What follows writes two things into a package's cell. They go in place of the star and the hash.

const pairings: List<Text> = [
  "* #", "*/#", "* (#)", "*（#）", "*,#", "*-#", "*_#", "*~#", "* or #", "*或#", "* 16V #",
]

fn state_in(package: Str, row: Str = "C1|1u") -> State {
  board("Ref|Value|Package\n{row}|{package}").builds[0].positions[0].verdict.state()
}

fn paired(pairing: Str, first: Str, second: Str) -> Text {
  pairing.replace("*", first).replace("#", second)
}

test "a cell with two chip sizes is a conflict just when they differ" {
  (one, other) = (each(Chip.all), each(Chip.all))

  // 0603 is a size in inches, and 0201's metric name too, so only the brackets tell.
  is_ambiguous = other.inch == one.metric
  for pairing in pairings {
    for second in [Text(other.inch), "C{other.inch}", "{other.metric} Metric"] {
      cell = paired(pairing, one.inch, second)
      is_named = is_ambiguous and second == one.metric and pairing is "* (#)" | "*（#）"
      expect (cell, state_in(cell))
        == (cell, if one == other or is_named { :fitted } else { :conflict })
    }

    if Chip.all.all(chip => chip.inch != other.metric) {
      cell = paired(pairing, one.inch, other.metric)
      expect (cell, state_in(cell)) == (cell, if one == other { :fitted } else { :conflict })
    }
  }
}

test "a mark beside any package is a conflict, but not a word that only begins like one" {
  (row, package) = each(("C1|1u", "0402"), ("C1|1u", "Radial"), ("Q1|BSS138", "SOT-23"))
  for pairing in pairings {
    for (word, state) in [
      ("NI", State.conflict),
      ("np", :conflict),
      ("NP0", :fitted),
      ("NiPdAu", :fitted),
    ] {
      cell = paired(pairing, package, word)
      expect (cell, state_in(cell, row: row)) == (cell, state)
    }
  }
}

expect state_in(each("402/603", "3216/3225", "0603 0201")) == :conflict

test "a footprint's name is one size" {
  cell = each(
    "Capacitor_SMD:C_0201_0603Metric",
    "Chips_0603:C_0402_1005Metric_Pad0.74x0.62mm",
    "0201 公制0603",
    "1206 (4x0603)",
    "DO-201 (1206)",
  )
  expect state_in(cell) == :fitted
}
