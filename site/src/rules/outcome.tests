import ../samples/samples
import ./labels
import ./verdicts { Verdict }

fn labels_where(build: Build, test: fn(Verdict) -> Bool) -> Text {
  labels.condense(
    build.positions.filter(position => test(position.verdict)).map(position => position.label)
  )
}

test "the monitor's variants leave the right positions empty, and show its five mistakes" {
  outcome = Outcome(samples.monitor())
  expect outcome.snag_count() == 0
  expect outcome.builds.map(each => labels_where(each, verdict => verdict == :empty)) == [
    "BT1, C10, C11, C13, LED5–LED8, Q1, R5–R8, R17, R19, TP1–TP3, U4, U5",
    "Q1, R17, R19, TP1–TP3",
    "C13, R19, TP1–TP3, U5",
  ]
  for each in outcome.builds {
    expect labels_where(each, verdict => verdict is :conflict(_)) == "BZ1, C12, J2, R15, R18"
  }
}

test "the lamp is read in Chinese and in mils" {
  outcome = Outcome(samples.lamp())
  expect outcome.builds.map(each => labels_where(each, verdict => verdict == :empty))
    == ["LED5, LED6, R5, R6, R8, U1", "R8"]
  expect labels_where(outcome.builds[1], verdict => verdict is :conflict(_)) == "C3"
  expect outcome.order.first_where(line => line.part.name() == "22 kΩ")?.placements == 800
  expect outcome.layout.spots[0].place?.x == 5.08
}

test "a reel size that's typed beats the list's, which beats the usual one" {
  var job = Job {
    parts_text: "Ref,Value,Package,Reel\nR1,1k,0402,2500\nR2,2k,0402,",
    positions_text: "Ref,X,Y\nR1,0,0\nR2,1,1",
  }

  expect Outcome(job).order.map(line => line.reel) == [2500, 10_000]
  job.reels[Outcome(job).order[0].part] = 1
  expect Outcome(job).order.map(line => line.quantity) == [150, 10_000]
}

test "the order is final unless a variant that's built has a conflict, or a line wasn't read" {
  var job = Job {
    parts_text: "Ref,Value,Package,Note\nR1,1k,0402,\nR2,1k,0402,pro only",
    positions_text: "Ref,X,Y\nR1,0,0",
    variants: [
      Variant { id: 1, name: "Basic", boards: 5 },
      Variant { id: 2, name: "Pro", boards: 5 },
    ],
  }

  expect not Outcome(job).is_order_final()
  job.set_boards(2, 0)
  expect Outcome(job).is_order_final()
  job.parts_text.add("\nR9-R3,1k,0402,")
  expect not Outcome(job).is_order_final()
}

// What follows writes untidy lists from tidy data, and works out the answers from that data alone.

type Value = small | large
type Case = tiny | big
type Remark = nothing | never | not_basic | only_pro
type Number = Int where 1 <= it <= 6

data ModelRow {
  from: Number,
  to: Number,
  value: Value,
  size: Case,
  is_precise: Bool,
  remark: Remark,
  is_terse: Bool,
}

fn ModelRow.text(self) -> Text {
  (from, to) = (min(@from, @to), max(@from, @to))
  spellings: List<Text> = if @value == :small { ["4k7", "4700 ohm"] } else { ["1M", "1000K"] }
  note = match @remark {
    :nothing => ""
    :never => if @is_terse { "NC" } else { "do not fit" }
    :not_basic => if @is_terse { "Basic: DNP" } else { "omit on basic model" }
    :only_pro => if @is_terse { "僅Pro" } else { "pro only" }
  }

  range = if @is_terse { "r{from}~{to}" } else { "R{from} - R{to}" }
  package = if @size == :tiny { "402" } else { "R0805" }
  "{range}\t{spellings[Int(@is_terse)]}{if @is_precise { "/1%" } else { "" }}\t{package}\t{note}\n"
}

fn ModelRow.part(self) -> Text {
  value = if @value == :small { "4.7 kΩ" } else { "1 MΩ" }
  "{value} · {if @size == :tiny { "0402" } else { "0805" }}{if @is_precise { " · 1%" } else { "" }}"
}

fn model_verdict(rows: [ModelRow], number: Int, times_placed: Int, is_pro: Bool) -> Text {
  naming = rows.filter(row => min(row.from, row.to) <= number <= max(row.from, row.to))
  wanting = naming.filter(row => row.remark == :nothing or (is_pro and row.remark != :never))
  is_refused = naming.any(row => row.remark == :never or (not is_pro and row.remark == :not_basic))
  if naming.is_empty() or times_placed > 1 or wanting.size > 1 { return "conflict" }
  [row] = wanting else return "empty"
  if times_placed == 0 or (is_refused and row.remark != :only_pro) {
    "conflict"
  } else {
    row.part()
  }
}

test "the whole conversion agrees with a plain model" (
  all_rows: List<ModelRow>,
  missing: Number?,
  doubled: Number?,
  basic: u16,
  pro: u16,
  percent: order.Percent,
) {
  rows = all_rows.first_items(4)
  var placed = [1, 2, 3, 4, 5, 6].filter(number => number != (missing else 0))
  if doubled is some(number) { placed.push(number) }
  outcome = Outcome(Job {
    parts_text: "Ref\tValue\tPackage\tNote\n" + rows.map(row => row.text()).join(""),
    positions_text: "Ref,X,Y\n" + placed.map(number => "R{number},{number},0\n").join(""),
    variants: [
      Variant { id: 1, name: "Basic", boards: basic },
      Variant { id: 2, name: "Pro", boards: pro },
    ],
    passive_spares: order.Spares { percent, at_least: 0 },
  })

  var needed = Map<Text, Int>()
  for each in outcome.builds {
    expect placed.all(
      number => each.positions.count(position => position.label == "R{number}") == 1
    )
    for position in each.positions {
      number = position.label[1..].to_int() else panic("labels are R1 to R6")
      expected = model_verdict(
        rows,
        number,
        placed.count(other => other == number),
        each.variant.name == "Pro",
      )
      expect expected == match position.verdict {
        :fitted(part) => part.text()
        :empty => "empty"
        :conflict(_) => "conflict"
      }

      if expected is not "empty" | "conflict" and each.variant.boards > 0 {
        needed.get_or_insert(expected, 0) += each.variant.boards
      }
    }
  }

  expect Map.of(outcome.order, line => (line.part.text(), line.placements)) == needed
  expect outcome.order.all(line => line.quantity * 100 >= line.placements * (100 + percent))
}
