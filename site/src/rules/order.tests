import ./part_reading { Cells }
import ./verdicts { Conflict, Verdict }

const no_spares = Spares { percent: 0, at_least: 0 }

const plain = Terms {
  passive_spares: no_spares,
  other_spares: no_spares,
  reels: Map(),
  quantities: Map(),
}

fn resistor(value: Str, package: Str = "0402") -> Part {
  part_reading.read(Cells { value, package }, :resistor).part
}

fn build(boards: variants.Boards, all: List<Verdict>) -> Build {
  Build {
    variant: Variant { id: boards, name: "Any", boards },
    positions: all.map(verdict => Position {
      label: "R1",
      spots: [],
      requests: [],
      found: verdict,
      verdict,
    }),
  }
}

fn figures(line: Line) -> List<Int> {
  [line.placements, line.spares, line.reels, line.quantity, line.left_over()]
}

test "equal values merge across variants, however they're spelled" {
  order = lines(
    [
      build(100, [:fitted(resistor("4k7")), :fitted(resistor("4700"))]),
      build(30, [:fitted(resistor("4.7K"))]),
    ],
    plain,
  )
  expect order.map(figures) == [[230, 0, 1, 10_000, 9770]]
  expect why_kept_apart(order[0].part, order.map(each => each.part)) is none
}

test "they stay apart if the package or a rating differs" {
  order = lines(
    [
      build(1, [
        :fitted(resistor("10k 1%")),
        :fitted(resistor("10k 5%")),
        :fitted(resistor("1k")),
        :fitted(resistor("1k", package: "0603")),
      ]),
    ],
    plain,
  )
  expect order.map(
    line => "{line.part.text()}: {why_kept_apart(line.part, order.map(each => each.part)) else ""}"
  )
    == [
      "1 kΩ · 0402: package",
      "1 kΩ · 0603: package",
      "10 kΩ · 0402 · 1%: ratings",
      "10 kΩ · 0402 · 5%: ratings",
    ]
}

test "nothing is ordered for an empty position, a conflict or a variant that isn't built" {
  conflict = Conflict { problems: [:off_board], options: [resistor("1k")] }
  expect lines(
    [build(5, [:empty, :conflict(conflict)]), build(0, [:fitted(resistor("1k"))])],
    plain,
  ).is_empty()
}

test "spares are rounded up, and can tip the order onto another reel" {
  terms = Terms { ..plain, passive_spares: Spares { percent: 3, at_least: 50 } }
  order_for = [100, 9708, 9709].map(
    boards => figures(lines([build(boards, [:fitted(resistor("1k"))])], terms)[0])
  )
  expect order_for
    == [[100, 50, 1, 10_000, 9850], [9708, 292, 1, 10_000, 0], [9709, 292, 2, 20_000, 9999]]
}

test "other parts have their own spares, and a known reel size is used" {
  chip = part_reading.read(Cells { value: "MCU", package: "QFN-32" }, :circuit).part
  terms = Terms {
    ..plain,
    other_spares: Spares { percent: 1, at_least: 2 },
    reels: Map.of_pairs([(resistor("1k"), ReelSize(300))]),
  }

  expect lines([build(500, [:fitted(chip), :fitted(resistor("1k"))])], terms).map(figures)
    == [[500, 0, 2, 600, 100], [500, 5, 505, 505, 0]]
}

test "a part comes on the usual reel for its package" {
  reels = ["0201", "0402", "0603", "2512", "SOT23-5", "SOT-223"].map(
    package => usual_reel(resistor("1k", package: package))
  )
  expect reels == [15_000, 10_000, 5000, 1, 3000, 1]
  expect usual_reel(Part { ..resistor("1k", package: "0603"), kind: :capacitor }) == 4000
}
