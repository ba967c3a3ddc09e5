// Checks that a machine file is only made from a table whose places were all understood.
import ./small_boards { board, machine_rows }

// R1's X, Y, rotation and side in the machine file, or else the first line that's reported.
fn placed(positions: Str) -> Text {
  done = board("Ref,Value,Package\nR1,10k,0402", positions: positions)
  if done.layout.snags.first() is some(snag) { return "line {snag.line}" }
  machine_rows(done)[0].trim_prefix("R1,").trim_suffix(",10 kohm,0402")
}

test "mils aren't taken for millimeters, nor millimeters for inches" {
  (above, place) = each(
    ("Unit: mil.", "2.54,5.08,,Top"),
    ("Units: in mm", "100.00,200.00,,Top"),
    ("Units,mil", "line 1"),
    ("All dimensions in mils", "line 1"),
    ("Unit: 0.01 mm", "line 1"),
  )
  expect placed("{above}\nRef,X,Y\nR1,100,200") == place
}

test "a column that would move or turn a part isn't passed over" {
  positions = each(
    "Ref,X,Y,Unit\nR1,100,200,mil",
    "Ref,X,Y,Theta\nR1,1,2,90",
    "Ref,X,Y,Rot(rad)\nR1,1,2,1.5708",
    "Ref,X,Y,Mirror,Layer\nR1,1,2,NO,Bottom",
  )
  expect placed(positions) == "line 1"
}
