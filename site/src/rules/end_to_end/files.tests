// Takes small boards from their text to the files that are sent out, to check that nothing which
// the sources say is dropped on the way.
import ../job
import ../outcome { Outcome }
import ../small_boards { Gap, board, machine_rows, ordered, verdicts_of }
import ../verdicts { State }

test "parts that are ordered apart don't share a name in the machine file" {
  done = board("""
    Ref;Value;Package
    F1;1,5A;1206
    F2;15A;1206
    R1;10k 1% 50V;0603
    RN1;10k 1% 50V;0603
    RT1;10k 1% 50V;0603
    """)
  expect done.is_order_final() and done.order.size == 5
  expect machine_rows(done) == [
    "F1,0.00,0.00,,Top,1_5A,1206",
    "F2,0.00,0.00,,Top,15A,1206",
    "R1,0.00,0.00,,Top,10 kohm 1% 50 V,0603",
    "RN1,0.00,0.00,,Top,10 kohm array 1% 50 V,0603",
    "RT1,0.00,0.00,,Top,10 kohm thermistor 1% 50 V,0603",
  ]
}

test "a bottom part is placed on the bottom, where the table says" {
  positions = each(
    "位號,X座標（mil）,Y座標（mil）,旋轉角度,層別\nR1,1000,2000,90,Bottom",
    "單位:mil\nRef,X,Y,Rotate,Top/Bottom\nR1,1000,2000,90,Bottom",
    "Ref,X(mil),Y(mil),Orient.,Side\nR1,1000,2000,90,Bottom",
  )
  done = board("Ref,Value,Package\nR1,10k,0402", positions: positions)
  expect done.is_order_final()
  expect machine_rows(done) == ["R1,25.40,50.80,90,Bottom,10 kohm,0402"]
}

const two_resistors: Str = "Ref,Value,Package\nR1-R2,10k,0402"

test "a side or a unit that wasn't read is reported" {
  (positions, column) = each(
    ("Ref,X,Y,Rot,Where\nR1,1,2,90,Top\nR2,3,4,0,Bottom", "“Where”"),
    ("Ref,X(cm),Y(cm)\nR1,1,2\nR2,3,4", "“X(cm)”"),
  )
  done = board(two_resistors, positions: positions)
  expect done.layout.snags.map(snag => (snag.line, snag.why.contains(column))) == [(1, true)]
  expect not done.is_order_final() and not done.is_final(done.builds[0])
}

test "any other column that's not used isn't" {
  done =
    board(two_resistors, positions: "Ref,X,Y,Rot,Description\nR1,1,2,90,pull-up\nR2,3,4,0,pull-up")
  expect done.is_order_final()
  expect machine_rows(done)
    == ["R1,1.00,2.00,90,Top,10 kohm,0402", "R2,3.00,4.00,0,Top,10 kohm,0402"]
}

test "a line of the list that's lost to a broken quote keeps the board from being final" {
  done = board("Ref,Value,Package\nR1,1k,0402\nJ1,\"Header,THT")
  expect verdicts_of(done) == ["R1 fitted"] and done.list.snags.map(snag => snag.line) == [3]
  expect not done.is_final(done.builds[0]) and not done.is_order_final()
}

test "a place isn't read from cells that have slid under other headings" {
  positions = each("Ref,X,Y\nR1,1,5,2,5\nR2,3,4", "Ref Val X Y Height\nR1 1 2 3\nR2 10k 3 4 5")
  expect verdicts_of(board(two_resistors, positions: positions)).map(each => Text(each.cut('.').0))
    == ["R1 Position can't be read", "R2 fitted"]
}

test "a variant note in a cell that isn't for notes is a conflict" {
  row = each("1k pro only,0402,", "1k,0402 pro only,", "1k,0402,pro only", "1k,0402,DNP")
  done = board("Ref,Value,Package,Rating\nR1,{row}", variant: "Pro")
  expect verdicts_of(done)[0].contains("may hold a variant note") and done.order.is_empty()
}

test "a cell that the layout repeats is read for each label's own kind of part" {
  done = board(
    "Ref,Value\nC1,10u\nD1,LED\nL1,10u",
    positions: "Ref,X,Y,Value,Footprint\nC1,0,0,10u,LED_0603_Red\nD1,0,0,,LED_0603_Red\nL1,0,0,10u,0603",
  )
  expect done.order.map(line => line.part.text())
    == ["10 µF · 0603", "10 µH · 0603", "LED · 0603 · RED"]
}

test "the layout's value is compared though it has a rating" {
  done = board(
    "Ref,Value,Package\nR1,10K/1%,0402\nR2,4k7 1%,0402\nC1-C2,0.1uF/16V,0402",
    positions: "Ref,Val,X,Y\nR1,22K/1%,0,0\nR2,4.7K_1%,2,0\nC1,1uF/16V,4,0\nC2,100nF 16V,6,0",
  )
  expect verdicts_of(done) == [
    "C1 Values disagree. The list says 100 nF, but the layout says 1 µF.",
    "C2 fitted",
    "R1 Values disagree. The list says 10 kΩ, but the layout says 22 kΩ.",
    "R2 fitted",
  ]
}

test "a part that's marked as not fitted is neither bought nor placed" {
  done = board("""
    Ref,Value,Package,Note
    R1,10k N/C,0402,
    R2,10k/N.C.,0402,
    R3,10k,0402,免上件
    R4,10k,0402,D.N.P.
    R5,10k/NI,0402,
    R6,10k,0402,NP
    C1,22p NP0,0402,
    """)
  expect verdicts_of(done) == [
    "C1 fitted",
    "R1 empty",
    "R2 empty",
    "R3 empty",
    "R4 empty",
    "R5 Row isn't clear. NI may mean that it isn't fitted, or may describe the part.",
    "R6 Row isn't clear. NP may mean that it isn't fitted, or may describe the part.",
  ]
  expect ordered(done) == ["22 pF · 0402 · C0G | C1 | 100 50 10000"] and not done.is_order_final()
}

const first_saved_board: Str = embed "first-saved-board.json"

test "a board that the first version saved keeps its decision and its reel size" {
  done = Outcome(job.from_file(first_saved_board) else panic("it opens"))
  expect done.is_order_final()
  expect ordered(done)
    == ["1 kΩ · 0603 · 1% | R1 | 100 50 5000", "100 nF · 0402 · 16 V | C1 | 100 50 500"]
}

// And this writes a table of positions, under headings that the page may or may not know.

// `two_inches` is that length in the unit.
table Length | written: Str | two_inches: Str | is_known: Bool {
  metric     | "mm"         | "50.8"          | true
  thou       | "MIL"        | "2000"          | true
  inch       | "inch"       | "2"             | true
  centi      | "cm"         | "5.08"          | false
  micro      | "µm"         | "50800"         | false
  chinese    | "英吋"       | "2"             | false
}

table Above | before: Str {
  english   | "## Unit = "
  chinese   | "單位:"
  wide      | "單位："
  second    | "版本:A 單位:"
}

type Brackets = round | wide | square

// Each axis may have a unit of its own.
type Units = above(Above, Length) | headings(Brackets, x: Length, y: Length)

table SideHeading | written: Str | is_known: Bool {
  side            | "Side"       | true
  both            | "Top/Bottom" | true
  chinese         | "層別"       | true
  other           | "Where"      | false
  blank           | ""           | false
}

table Face | written: Str | read: Str {
  top      | "Top"        | "Top"
  front    | "正面"       | "Top"
  bottom   | "B"          | "Bottom"
  back     | "背面"       | "Bottom"
}

fn Brackets.holding(self, unit: Length) -> Text {
  match self {
    :round => "({unit.written})"
    :wide => "（{unit.written}）"
    :square => " [{unit.written}]"
  }
}

test "a machine file has the table's places and sides, or else there's no such file" (
  units: Units,
  side: SideHeading,
  first: Face,
  second: Face,
) {
  (axes, x, y) = match units {
    :above(line, unit) => ("{line.before}{unit.written}\nRef,X,Y", unit, unit)
    :headings(brackets, x, y) => ("Ref,X{brackets.holding(x)},Y{brackets.holding(y)}", x, y)
  }

  place = "{x.two_inches},{y.two_inches}"
  done = board(
    two_resistors,
    positions: "{axes},{side.written}\nR1,{place},{first.written}\nR2,{place},{second.written}",
  )
  is_all_on_top = first.read == "Top" and second.read == "Top"
  expect done.is_final(done.builds[0])
    == (x.is_known and y.is_known and (side.is_known or is_all_on_top))
  if done.is_final(done.builds[0]) {
    expect machine_rows(done)
      == ["R1,50.80,50.80,,{first.read},10 kohm,0402", "R2,50.80,50.80,,{second.read},10 kohm,0402"]
  }
}

// And this writes a resistor's value in both sources, with other words round it.

table Resistance | written: Str | ohms: Int {
  lettered       | "4k7"        | 4700
  grouped        | "4,700 ohm"  | 4700
  pointed        | "4.7K"       | 4700
  bare           | "100"        | 100
  large          | "1M"         | 1_000_000
}

table Extra | written: Str {
  tolerance | "1%"
  signed    | "±5 %"
  power     | "1/16W"
  size      | "0402"
  idle      | "RES"
  drift     | "50ppm"
}

data ValueCell { before: Extra?, value: Resistance, after: Set<Extra>, gap: Gap, is_joined: Bool }

fn ValueCell.text(self) -> Text {
  extras = @after.keys().map(extra => Text(extra.written))
  lead: List<Text> = if @before is some(extra) { [extra.written] } else { [] }
  (lead + [Text(@value.written)] + extras).join(if @is_joined { "_" } else { @gap.text })
}

fn ValueCell.tolerances(self) -> List<Extra> {
  [Extra.tolerance, :signed].filter(extra => @before == extra or @after.has(extra))
}

test "a part is fitted just when both sources have the same value, and no other tolerance" (
  listed: ValueCell,
  laid_out: ValueCell,
  is_hyphenated: Bool,
) {
  cell = if is_hyphenated {
    ValueCell { ..laid_out, is_joined: true }.text().replace("_", "-")
  } else {
    laid_out.text()
  }

  done = board(
    "Ref\tValue\tPackage\nR1\t{listed.text()}\t0402",
    positions: "Ref\tX\tY\tValue\nR1\t0\t0\t{cell}",
  )
  verdict = verdicts_of(done)[0]
  agrees = listed.value.ohms == laid_out.value.ohms
  if listed.tolerances().size == 2 {
    expect verdict.starts_with("R1 Row isn't clear. It's rated both 1% and 5%.")
    expect verdict.contains("but the layout says") != agrees
  } else if not agrees {
    expect verdict.starts_with("R1 Values disagree.")
  } else if listed.tolerances() is [own] and laid_out.tolerances().any(other => other != own) {
    expect verdict.starts_with("R1 Ratings disagree.")
  } else {
    expect verdict == "R1 fitted"
  }
}

// And this marks a part as not fitted, in each place that people do.

// A row's label, value and note. The mark goes in place of the star.
const marked_rows: List<Text> = [
  "R1\t*\t", "R1\t10k *\t", "R1\t10k/*\t", "R1\t*/10k/1%\t", "R1\t100_*\t", "R1\t10k(*)\t",
  "C1\t100n/*/C0G\t", "D1\tBAT54 *\t", "D1\tBAT54-*\t", "SW1\tSPST *\t", "SW1\t*\t", "R1\t10k\t*",
  "R1\t10k\tStandard: *", "R1\t10k\tpull-up, *", "R1\t10k\t(*) for now", "R1\t10k\t備用，*。",
]

fn state_when_marked(row: Str, mark: Str) -> State {
  done = board("Ref\tValue\tNote\tPackage\n{row.replace("*", mark)}\t0402")
  done.builds[0].positions[0].verdict.state()
}

test "every spelling of a mark does what the usual one does, and never leaves the part fitted" {
  (mark, usual) = each(
    ("N/C", "NC"),
    ("n/c", "NC"),
    ("N.C.", "NC"),
    ("N.C", "NC"),
    ("D.N.P.", "DNP"),
    ("d.n.p", "DNP"),
    ("免上件", "不上件"),
    ("未上件", "不上件"),
    ("勿上件", "不上件"),
  )
  for row in marked_rows {
    expect (row, state_when_marked(row, mark)) == (row, state_when_marked(row, usual))
    expect state_when_marked(row, mark) != :fitted
  }

  for heading in ["Standard", "Fitted", "DNP"] {
    expect verdicts_of(board("Ref,Value,Package,{heading}\nR1,10k,0402,{mark}")) == ["R1 empty"]
  }
}

test "a mark that has other meanings is a conflict wherever it stands" {
  mark = each("NI", "NP", "np", "ＮＰ")
  for row in marked_rows {
    expect (row, state_when_marked(row, mark)) == (row, :conflict)
  }
}
