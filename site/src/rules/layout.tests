fn places(text: Str) -> List<Text> {
  read(text).spots.map(spot => {
    place = spot.place else return "{spot.label} unreadable"
    "{spot.label} {place.x} {place.y} {place.rotation?.text() else "-"} {place.side.name}"
  })
}

test "a table can be separated by tabs, commas, semicolons, bars or spaces" {
  text = "Ref,X,Y,Rot,Side\r\nr1,1.5,-2,90,T\r\n\r\nC1,0,3.25,-45,Bottom".replace(
    ",",
    each("\t", ",", ";", " | ", "   "),
  )
  expect places(text) == ["R1 1.5000 -2.0000 90.00 top", "C1 0.0000 3.2500 -45.00 bottom"]
  expect read(text).spots.map(spot => spot.line) == [2, 4]
}

test "KiCad's report is read, in the unit that it names" {
  text = """
    ### Footprint positions - created on 2027-01-08 ###
    ## Unit = inches, Angle = deg.
    # Ref     Val       Package                PosX       PosY       Rot  Side
    C1        100nF     C_0402_1005Metric    1.0000    -0.5000  180.0000  top
    C2        100 nF    C_0402_1005Metric    1.0000    -0.5000  180.0000  top
    ## End
    """
  expect places(text) == ["C1 25.4000 -12.7000 180.00 top", "C2 unreadable"]
  expect read(text).spots[0].footprint.name == "0402"
    and read(text).spots[0].value?.text() == "100 nF"
}

test "Altium's is read in mils, unless a cell has its own unit" {
  text = """
    Altium Designer Pick and Place Locations

    "Designator","Layer","Center-X(mil)","Center-Y(mil)","Rotation","Height"
    "U1","BottomLayer","1000","2.5mm","270","1"
    """
  expect places(text) == ["U1 25.4000 2.5000 270.00 bottom"]
  expect read(text).columns.map(column => column.use else "-")
    == ["label", "side", "x in mil", "y in mil", "rotation", "-"]
}

expect places("REFDES,SYM_X,SYM_Y,SYM_MIRROR\nR1,1,2,\nR2,1,2,YES")
  == ["R1 1.0000 2.0000 - top", "R2 1.0000 2.0000 - bottom"]

expect places("位號\tX座標\tY座標\t板面\nR1\t1\t2\t背面") == ["R1 1.0000 2.0000 - bottom"]

test "a position whose place can't be read is kept, without a place" {
  row = each(
    "R1,x,2,0,top",
    "R1,1,,0,top",
    "R1,1,2,,top",
    "R1,1,2,0,",
    "R1,1,5,2,0,top",
    "R1,1e99,2,0,top",
    "R1,1cm,2,0,top",
  )
  expect places("Ref,X,Y,Rot,Side\n{row}") == ["R1 unreadable"]
}

test "a line that names no position is reported, and the lines below it are still read" {
  layout = read("Ref,X,Y\nR0,0,0\n,1,1\n\"R1,1,1\nR2,2,2\n---,---\nRef,X,Y\nR3,3,3")
  expect layout.spots.map(spot => (spot.label, spot.line)) == [("R0", 2), ("R2", 5), ("R3", 8)]
  expect layout.snags.map(snag => snag.line).sorted() == [3, 4]
}

test "a table with no headings is reported, but an empty one isn't" {
  expect read(each("R1,1,2", "Ref,X\nR1,1")).snags.size == 1
  expect read(" \n") == Layout {}
}

test "no text makes it panic or hang" (text: Text) { _ = read("Ref,X,Y\n{text}") }

test "a title isn't taken for a unit" {
  expect places("Control unit in a box\nRef,X,Y\nR1,1,2") == ["R1 1.0000 2.0000 - top"]
  expect places("Control unit\nUnits used: mil\nRef,X,Y\nR1,100,0") == ["R1 2.5400 0.0000 - top"]
}

fn reported(text: Str) -> List<Text> { read(text).snags.map(snag => "{snag.line}: {snag.why}") }

test "one axis takes the other's unit if nothing else gives it one" {
  expect places("Ref,{each("X(mil),Y", "X,Y(mil)")}\nR1,100,200") == ["R1 2.5400 5.0800 - top"]
  expect read("Ref,X(mil),Y(mm)").columns.map(column => column.use else "-")
    == ["label", "x in mil", "y in mm"]
}

test "brackets are reported unless they hold just a unit" {
  heading = each("Y(in cm)", "Y(0.01 mm)", "Y (mm)(flipped)", "Y（毫米）")
  expect reported("Title\nRef,X(),{heading}\nR1,1,2")
    == ["2: The unit of “{heading}” isn't mm, mil or inch."]
}

test "a length above the table that isn't known is reported, unless the headings have their own" {
  expect reported("Title\nUnit: cm\nRef,X,Y\nR1,1,2") == ["2: The unit “cm” isn't mm, mil or inch."]
  expect reported("Unit: cm\nRef,X(mm),Y(mm)\nR1,1,2").is_empty()
  expect reported("單位:研發部\nRef,X,Y\nR1,1,2").is_empty()
}

test "a column of sides is reported though some of its cells are blank" {
  expect reported("Ref,X,Y,\nR1,1,2,\nR2,1,2,bot\nR3,1,2,-")
    == ["1: Column 4 holds sides, but wasn't read. Head it “Side”."]
}

test "but not if it holds anything else, is used, or another column gives the side" {
  text = each(
    "Ref,X,Y,Rev\nR1,1,2,A\nR2,1,2,B",
    "Ref,X,Y,Value\nR1,1,2,B",
    "Ref,X,Y,Side,Where\nR1,1,2,B,B",
  )
  expect reported(text).is_empty()
}
