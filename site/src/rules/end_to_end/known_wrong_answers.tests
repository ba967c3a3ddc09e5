// These are the wrong answers that README.md lists, in its order, so that its list stays true. When
// you mend one, move its test to its subject's file with the right answer, and strike it off there.
// readme.tests has those that need the page.
import ../change_form { Form }
import ../job
import ../outcome { Outcome }
import ../small_boards { board, machine_rows, ordered, side_by_side, two_models }

const headings: Str = "Ref|Value|Package|Note"

// The order's parts. Each of these boards is called final.
fn final_parts(list: Str, positions: Str = "") -> List<Text> {
  done = Outcome(two_models(list, positions))
  expect done.is_order_final()
  done.order.map(line => line.part.text())
}

fn first_position(list: Str) -> Text {
  done = Outcome(two_models(list))
  expect done.is_order_final()
  side_by_side(done)[0]
}

test "a piece of a value is taken for the whole" {
  (row, part) = each(
    ("R1|4.7 K歐", "4.7 Ω · 0402 · K歐"),
    ("R1|10 milliohm", "10 Ω · 0402 · MILLIOHM"),
    ("R1|See note 3", "3 Ω · 0402 · NOTE, SEE"),
    ("C1|2 200 pF", "200 pF · 0402 · 2"),
  )
  expect final_parts("{headings}\n{row}|0402|") == [part]
}

test "a column for a variant that isn't named goes for them all" {
  expect first_position("Ref,Value,Package,DNP (Lite)\nR1,10k,0402,Y\nR2,10k,0402,")
    == "R1: empty | empty"
}

test "ratings merge when their units are in the headings" {
  list = "Ref,Value,Package,Voltage (V),Tolerance (%)\nC1,10uF,1206,10,20\nC2,10uF,1206,20,10"
  expect final_parts(list) == ["10 µF · 1206 · 10, 20"]
}

test "a second table of positions is read in the first one's unit" {
  done = board("{headings}\nR1-R2|10k|0402|", positions: """
    ## Unit = mm
    # Ref PosX PosY Rot Side
    R1 10 10 0 top
    ## End
    ## Unit = inches
    # Ref PosX PosY Rot Side
    R2 1.0 0.5 0 bottom
    ## End
    """)
  expect done.is_order_final() and machine_rows(done)[1] == "R2,1.00,0.50,0,Bottom,10 kohm,0402"
}

test "a dielectric that touches a full stop or Chinese is lost" {
  expect final_parts("{headings}\nC1|1nF|0402|\nC2|1nF|0402|must be C0G.\nC3|1nF|0402|須用C0G")
    == ["1 nF · 0402"]
}

test "a note above the headings is passed over" {
  expect first_position("Omit R2 on Basic\n{headings}\nR2|10k|0402|")
    == "R2: 10 kΩ · 0402 | 10 kΩ · 0402"
}

test "No. for number reverses a note" {
  expect first_position("{headings}\nR1|10k|0402|For Pro model No. AM-200")
    == "R1: 10 kΩ · 0402 | empty"
}

test "the form makes another part of one that wasn't edited" {
  var job = two_models("Ref|Value|Package|Description\nD1-D2|LED|0603|Red indicator")
  job.set_changes(change_form.make(Outcome(job), Form(Outcome(job), ["D2"], [1, 2])))
  expect Outcome(job).is_order_final()
    and ordered(Outcome(job)) == [
      "LED · 0603 · INDICATOR, RED | D2 | 200 2 4000",
      "LED · 0603 · RED INDICATOR | D1 | 200 2 4000",
    ]
}

test "a part number beside the value stays when a note changes that" {
  expect final_parts("{headings}\nR1|10k (RC0402FR-0710KL)|0402|22k on pro")[1]
    == "22 kΩ · 0402 · RC0402FR-0710KL"
}

test "a fraction of a watt that touches the word before it is whole watts" {
  (value, ratings) = each(("10K 功率1/4W", "4 W, 功率1"), ("10K ±1%1/4W", "1.1%, 4 W"))
  expect final_parts("{headings}\nR1|{value}|0402|") == ["10 kΩ · 0402 · {ratings}"]
}

test "a line above the positions gives their unit, but another is used" {
  (above, row, place) = each(
    ("Units: 1/1000 inch", "1000,500,0", "25400.00,12700.00,0"),
    ("Thickness unit: mm\nCoordinate unit: mil", "1000,500,0", "1000.00,500.00,0"),
    ("Unit = mm, Angle = rad", "1,2,1.5708", "1.00,2.00,1.57"),
  )
  done = board("{headings}\nR1|10k|0402|", positions: "{above}\nRef,X,Y,Rot\nR1,{row}")
  expect done.is_order_final() and machine_rows(done) == ["R1,{place},Top,10 kohm,0402"]
}

test "a part with three pins passes on a footprint with six" {
  expect final_parts(
    "{headings}\nQ1|BSS138|SOT-23|",
    positions: "Ref,X,Y,Footprint\nQ1,0,0,SOT23_6",
  ) == ["BSS138 · SOT-23"]
}

test "one Y in a variant's blank column leaves every other part off" {
  done = Outcome(two_models("Ref,Value,Package,Basic,Pro\nR1,1k,0402,Y,\nR2,1k,0402,,"))
  expect done.is_order_final() and side_by_side(done)[1] == "R2: empty | 1 kΩ · 0402"
}
