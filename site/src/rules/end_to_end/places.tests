// Checks that a machine file is only made from a table whose places were all understood.
import ../outcome { Outcome }
import ../small_boards { all_drafts, board, file_names, machine_rows, two_models }

// R1's X, Y, rotation and side in the machine file, or else the first line that's reported.
fn placed(positions: Str) -> Text {
  done = board("Ref,Value,Package\nR1,10k,0402", positions: positions)
  if done.layout.snags.first() is some(snag) { return "line {snag.line}" }
  machine_rows(done)[0].trim_prefix("R1,").trim_suffix(",10 kohm,0402")
}

test "mils aren't taken for millimeters, nor millimeters for inches" {
  (above, place) = each(
    ("Unit: mil.", "2.54,5.08,,Top"),
    ("Units: in mm", "100.00,200.00,,Top"),
    ("Units,mil", "line 1"),
    ("All dimensions in mils", "line 1"),
    ("Unit: 0.01 mm", "line 1"),
  )
  expect placed("{above}\nRef,X,Y\nR1,100,200") == place
}

test "a column that would move or turn a part isn't passed over" {
  positions = each(
    "Ref,X,Y,Unit\nR1,100,200,mil",
    "Ref,X,Y,Theta\nR1,1,2,90",
    "Ref,X,Y,Rot(rad)\nR1,1,2,1.5708",
    "Ref,X,Y,Mirror,Layer\nR1,1,2,NO,Bottom",
  )
  expect placed(positions) == "line 1"
}

test "other lengths and numbers aren't taken for units or rotations" {
  positions = each(
    "Ref,X(in),Y(in)\nR1,1,2",
    "Unit = in, Angle = deg.\nRef,X,Y\nR1,1,2",
    "Unit: in, thickness 1.6 mm\nRef,X,Y\nR1,1,2",
    "10mm LED board\nRef,X,Y,Height,Pins\nR1,25.4,50.8,0.5mm,2",
    "Thickness 62 mil\nUnit: mm\nRef,X,Y,Unit,Offset\nR1,25.4,50.8,mm,0",
  )
  expect placed(positions) == "25.40,50.80,,Top"
}

test "a table that's titled as the bottom isn't put on top" {
  title = each("Bottom side", "底層")
  titled = "{title}\nRef,X,Y,Rot\nR1,1,2,90"
  expect placed(titled) == "line 1"
  expect file_names(Outcome(two_models("Ref,Value,Package\nR1,10k,0402", positions: titled)))
    == all_drafts
  expect placed("Ref,X,Y,Rot\nR1,1,2,90") == "1.00,2.00,90,Top"
  expect placed("{title}\nRef,X,Y,Rot,Side\nR1,1,2,90,Bottom") == "1.00,2.00,90,Bottom"
}

// What follows gives the unit, the rotation and the side in ways that the page may not know.

// `two_inches` is that length in the unit.
table Length | written: Str | two_inches: Str {
  metric     | "mm"         | "50.8"
  thou       | "MILS"       | "2000"
  inch       | "inches"     | "2"
  centi      | "cm"         | "5.08"
  steps      | "0.1mm"      | "508"
}

// The unit goes in place of the star. With none, it has a column.
table Telling | above: Str {
  set         | "Unit = *"
  spoken      | "Units: in *."
  cells       | "Units,*"
  bracketed   | "Positions (*)"
  chinese     | "座標單位為*"
  sentence    | "All dimensions are in *"
  column      | ""
}

table Turning | heading: Str | quarter: Str {
  usual       | "Rotation"   | "90"
  degrees     | "Rot (deg)"  | "90.00"
  greek       | "Theta"      | "90"
  chinese     | "方向"       | "90°"
  radians     | "Angle(rad)" | "1.5708"
}

table Siding | headings: Str  | bottom: Str {
  one        | "Side"         | "B"
  mirrored   | "Mirror,Layer" | "YES,Bottom"
  unmirrored | "Mirror,Layer" | "NO,Bottom"
}

test "a machine file has the place that was meant, or else there's no such file" {
  (length, telling) = (each(Length.all), each(Telling.all))
  (turning, siding) = (each(Turning.all), each(Siding.all))
  unit = if telling == :column { length.written } else { "" }
  found = placed("""
    {telling.above.replace("*", length.written)}
    Ref,X,Y,{turning.heading},{siding.headings},Unit
    R1,{length.two_inches},{length.two_inches},{turning.quarter},{siding.bottom},{unit}
    """)
  is_plain = turning is :usual | :degrees
    and siding != :unmirrored
    and (length == :metric or (length is :thou | :inch and telling is :set | :spoken))
  if is_plain or not found.starts_with("line") { expect found == "50.80,50.80,90,Bottom" }
}

// And this puts lines above a table, which may say that it's of the bottom.

table Title | text: Str                | says_bottom: Bool {
  blank     | ""                       | false
  name      | "Main board rev B"       | false
  top       | "Top side"               | false
  front     | "正面"                   | false
  unit      | "## Unit = mm"           | false
  kicad     | "## Side : bottom"       | true
  file      | "\"main_BOTTOM.pos\",,," | true
  layer     | "Layer: BottomLayer"     | true
  wide      | "Ｂｏｔｔｏｍ"           | true
  under     | "板底座標"               | true
  back      | "主板（背面）"           | true
}

test "each line that says bottom is reported, unless a column gives the side" (
  titles: List<Title>,
) {
  (heading, cell) = each(("", ""), (",Side", ",Top"), (",Mirror", ",NO"))
  ending = each("\n", "\r\n")
  above = titles.map(title => "{title.text}{ending}").join("")
  done = board("Ref,Value,Package\nR1,10k,0402", positions: "{above}Ref,X,Y{heading}\nR1,1,2{cell}")
  lines = List
    .filled_by(titles.size, at => at + 1)
    .filter(line => heading == "" and titles[line - 1].says_bottom)
  expect done.layout.snags.map(snag => Int(snag.line)) == lines
  expect done.is_final(done.builds[0]) == lines.is_empty()
}
