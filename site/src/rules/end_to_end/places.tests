// Checks that a machine file is only made from a table whose places were all understood.
import ../outcome { Outcome }
import ../small_boards { all_drafts, board, file_names, machine_rows, two_models, verdicts_of }

// R1's X, Y, rotation and side in the machine file, or else the first line that's reported.
fn placed(positions: Str) -> Text {
  done = board("Ref,Value,Package\nR1,10k,0402", positions: positions)
  if done.layout.snags.first() is some(snag) { return "line {snag.line}" }
  machine_rows(done)[0].trim_prefix("R1,").trim_suffix(",10 kohm,0402")
}

test "a bottom part is placed on the bottom, where the table says" {
  positions = each(
    "位號,X座標（mil）,Y座標（mil）,旋轉角度,層別\nR1,1000,2000,90,Bottom",
    "單位:mil\nRef,X,Y,Rotate,Top/Bottom\nR1,1000,2000,90,Bottom",
    "Ref,X(mil),Y(mil),Orient.,Side\nR1,1000,2000,90,Bottom",
  )
  done = board("Ref,Value,Package\nR1,10k,0402", positions: positions)
  expect done.is_order_final()
  expect machine_rows(done) == ["R1,25.40,50.80,90,Bottom,10 kohm,0402"]
}

const two_resistors: Str = "Ref,Value,Package\nR1-R2,10k,0402"

test "a side or a unit that wasn't read is reported" {
  (positions, column) = each(
    ("Ref,X,Y,Rot,Where\nR1,1,2,90,Top\nR2,3,4,0,Bottom", "“Where”"),
    ("Ref,X(cm),Y(cm)\nR1,1,2\nR2,3,4", "“X(cm)”"),
  )
  done = board(two_resistors, positions: positions)
  expect done.layout.snags.map(snag => (snag.line, snag.why.contains(column))) == [(1, true)]
  expect not done.is_order_final() and not done.is_final(done.builds[0])
}

test "any other column that's not used isn't" {
  done =
    board(two_resistors, positions: "Ref,X,Y,Rot,Description\nR1,1,2,90,pull-up\nR2,3,4,0,pull-up")
  expect done.is_order_final()
  expect machine_rows(done)
    == ["R1,1.00,2.00,90,Top,10 kohm,0402", "R2,3.00,4.00,0,Top,10 kohm,0402"]
}

test "a place isn't read from cells that have slid under other headings" {
  positions = each("Ref,X,Y\nR1,1,5,2,5\nR2,3,4", "Ref Val X Y Height\nR1 1 2 3\nR2 10k 3 4 5")
  expect verdicts_of(board(two_resistors, positions: positions)).map(each => Text(each.cut('.').0))
    == ["R1 Position can't be read", "R2 fitted"]
}

test "mils aren't taken for millimeters, nor millimeters for inches" {
  (above, place) = each(
    ("Unit: mil.", "2.54,5.08,,Top"),
    ("Units: in mm", "100.00,200.00,,Top"),
    ("Units,mil", "line 1"),
    ("All dimensions in mils", "line 1"),
    ("Unit: 0.01 mm", "line 1"),
  )
  expect placed("{above}\nRef,X,Y\nR1,100,200") == place
}

test "a column that would move or turn a part isn't passed over" {
  positions = each(
    "Ref,X,Y,Unit\nR1,100,200,mil",
    "Ref,X,Y,Theta\nR1,1,2,90",
    "Ref,X,Y,Rot(rad)\nR1,1,2,1.5708",
    "Ref,X,Y,Mirror,Layer\nR1,1,2,NO,Bottom",
  )
  expect placed(positions) == "line 1"
}

test "other lengths and numbers aren't taken for units or rotations" {
  positions = each(
    "Ref,X(in),Y(in)\nR1,1,2",
    "Unit = in, Angle = deg.\nRef,X,Y\nR1,1,2",
    "Unit: in, thickness 1.6 mm\nRef,X,Y\nR1,1,2",
    "10mm LED board\nRef,X,Y,Height,Pins\nR1,25.4,50.8,0.5mm,2",
    "Thickness 62 mil\nUnit: mm\nRef,X,Y,Unit,Offset\nR1,25.4,50.8,mm,0",
  )
  expect placed(positions) == "25.40,50.80,,Top"
}

test "a table that's titled as the bottom isn't put on top" {
  title = each("Bottom side", "底層")
  titled = "{title}\nRef,X,Y,Rot\nR1,1,2,90"
  expect placed(titled) == "line 1"
  expect file_names(Outcome(two_models("Ref,Value,Package\nR1,10k,0402", positions: titled)))
    == all_drafts
  expect placed("Ref,X,Y,Rot\nR1,1,2,90") == "1.00,2.00,90,Top"
  expect placed("{title}\nRef,X,Y,Rot,Side\nR1,1,2,90,Bottom") == "1.00,2.00,90,Bottom"
}

// What follows gives the unit, the rotation and the side in ways that the page may not know.

// `two_inches` is that length in the unit.
table Length | written: Str | two_inches: Str {
  metric     | "mm"         | "50.8"
  thou       | "MILS"       | "2000"
  inch       | "inches"     | "2"
  centi      | "cm"         | "5.08"
  steps      | "0.1mm"      | "508"
}

// The unit goes in place of the star. With none, it has a column.
table Telling | above: Str {
  set         | "Unit = *"
  spoken      | "Units: in *."
  cells       | "Units,*"
  bracketed   | "Positions (*)"
  chinese     | "座標單位為*"
  sentence    | "All dimensions are in *"
  column      | ""
}

table Turning | heading: Str | quarter: Str {
  usual       | "Rotation"   | "90"
  degrees     | "Rot (deg)"  | "90.00"
  greek       | "Theta"      | "90"
  chinese     | "方向"       | "90°"
  radians     | "Angle(rad)" | "1.5708"
}

table Siding | headings: Str  | bottom: Str {
  one        | "Side"         | "B"
  mirrored   | "Mirror,Layer" | "YES,Bottom"
  unmirrored | "Mirror,Layer" | "NO,Bottom"
}

test "a machine file has the place that was meant, or else there's no such file" {
  (length, telling) = (each(Length.all), each(Telling.all))
  (turning, siding) = (each(Turning.all), each(Siding.all))
  unit = if telling == :column { length.written } else { "" }
  found = placed("""
    {telling.above.replace("*", length.written)}
    Ref,X,Y,{turning.heading},{siding.headings},Unit
    R1,{length.two_inches},{length.two_inches},{turning.quarter},{siding.bottom},{unit}
    """)
  is_plain = turning is :usual | :degrees
    and siding != :unmirrored
    and (length == :metric or (length is :thou | :inch and telling is :set | :spoken))
  if is_plain or not found.starts_with("line") { expect found == "50.80,50.80,90,Bottom" }
}

// And this puts lines above a table, which may say that it's of the bottom.

table Title | text: Str                | says_bottom: Bool {
  blank     | ""                       | false
  name      | "Main board rev B"       | false
  top       | "Top side"               | false
  front     | "正面"                   | false
  unit      | "## Unit = mm"           | false
  kicad     | "## Side : bottom"       | true
  file      | "\"main_BOTTOM.pos\",,," | true
  layer     | "Layer: BottomLayer"     | true
  wide      | "Ｂｏｔｔｏｍ"           | true
  under     | "板底座標"               | true
  back      | "主板（背面）"           | true
}

test "each line that says bottom is reported, unless a column gives the side" (
  titles: List<Title>,
) {
  (heading, cell) = each(("", ""), (",Side", ",Top"), (",Mirror", ",NO"))
  ending = each("\n", "\r\n")
  above = titles.map(title => "{title.text}{ending}").join("")
  done = board("Ref,Value,Package\nR1,10k,0402", positions: "{above}Ref,X,Y{heading}\nR1,1,2{cell}")
  lines = List
    .filled_by(titles.size, at => at + 1)
    .filter(line => heading == "" and titles[line - 1].says_bottom)
  expect done.layout.snags.map(snag => Int(snag.line)) == lines
  expect done.is_final(done.builds[0]) == lines.is_empty()
}

// And this writes a table of positions, under headings that the page may or may not know.

// `two_inches` is that length in the unit.
table NamedUnit | written: Str | two_inches: Str | is_known: Bool {
  metric        | "mm"         | "50.8"          | true
  thou          | "MIL"        | "2000"          | true
  inch          | "inch"       | "2"             | true
  centi         | "cm"         | "5.08"          | false
  micro         | "µm"         | "50800"         | false
  chinese       | "英吋"       | "2"             | false
}

table Above | before: Str {
  english   | "## Unit = "
  chinese   | "單位:"
  wide      | "單位："
  second    | "版本:A 單位:"
}

type Brackets = round | wide | square

// Each axis may have a unit of its own.
type Units = above(Above, NamedUnit) | headings(Brackets, x: NamedUnit, y: NamedUnit)

table SideHeading | written: Str | is_known: Bool {
  side            | "Side"       | true
  both            | "Top/Bottom" | true
  chinese         | "層別"       | true
  other           | "Where"      | false
  blank           | ""           | false
}

table Face | written: Str | read: Str {
  top      | "Top"        | "Top"
  front    | "正面"       | "Top"
  bottom   | "B"          | "Bottom"
  back     | "背面"       | "Bottom"
}

fn Brackets.holding(self, unit: NamedUnit) -> Text {
  match self {
    :round => "({unit.written})"
    :wide => "（{unit.written}）"
    :square => " [{unit.written}]"
  }
}

test "a machine file has the table's places and sides, or else there's no such file" (
  units: Units,
  side: SideHeading,
  first: Face,
  second: Face,
) {
  (axes, x, y) = match units {
    :above(line, unit) => ("{line.before}{unit.written}\nRef,X,Y", unit, unit)
    :headings(brackets, x, y) => ("Ref,X{brackets.holding(x)},Y{brackets.holding(y)}", x, y)
  }

  place = "{x.two_inches},{y.two_inches}"
  done = board(
    two_resistors,
    positions: "{axes},{side.written}\nR1,{place},{first.written}\nR2,{place},{second.written}",
  )
  is_all_on_top = first.read == "Top" and second.read == "Top"
  expect done.is_final(done.builds[0])
    == (x.is_known and y.is_known and (side.is_known or is_all_on_top))
  if done.is_final(done.builds[0]) {
    expect machine_rows(done)
      == ["R1,50.80,50.80,,{first.read},10 kohm,0402", "R2,50.80,50.80,,{second.read},10 kohm,0402"]
  }
}
