import test_tabs { BrowserTab, css }
import ./helpers { csv_rows, go_to, open_with, table_rows }

with test_tabs

fn open_placement() -> BrowserTab {
  tab = open_with(
    "Ref|Value|Package|Note\nR1-R2|4k7 1%|0402|omit R2 on basic\nC1|1u|0603|\nJ1|Header|THT|",
    "Ref,X(mil),Y(mil),Rot,Side\nR2,100,-200,90,top\nR1,1,50,0,top\nC1,300,400,-45.5,bottom",
  )
  go_to(tab, "Placement")
  tab
}

fn hand_fit_header(tab: BrowserTab) {
  tab.click("Settle the conflicts")
  tab.click("Hand-fit HEADER · THT at J1")
  go_to(tab, "Placement")
}

test "each variant's list accounts for every position" {
  tab = open_placement()
  expect table_rows(tab) == [
    "C1 | Fitted | 1 µF · 0603 | 7.62 | 10.16 | -45.5 | Bottom",
    "J1 | Conflict | The list asks for it, but the layout has no place for it. |  |  |  | ",
    "R1 | Fitted | 4.7 kΩ · 0402 · 1% | 0.0254 | 1.27 | 0 | Top",
    "R2 | Empty | Left off by list line 2. | 2.54 | -5.08 | 90 | Top",
  ]
  expect tab.texts(css(".build small"))[..2]
    == ["2 fitted · 1 empty · 1 conflict", "3 fitted · 0 empty · 1 conflict"]
  tab.click("List for Pro")
  expect table_rows(tab)[3] == "R2 | Fitted | 4.7 kΩ · 0402 · 1% | 2.54 | -5.08 | 90 | Top"
}

test "a list with a conflict is a draft, and has no machine file" {
  tab = open_placement()
  expect tab.is_disabled("Machine file")
  tab.click("Download list")
  [file] = tab.downloads() else panic("there's one download")
  expect file.name == "Air monitor rev B - Basic placement - DRAFT.csv"
  expect file.body.starts_with("\u{feff}")
  expect csv_rows(file.text()) == [
    "Label|Status|X (mm)|Y (mm)|Rotation|Side|Value|Package|Ratings|Part number|Remark",
    "C1|Fitted|7.62|10.16|-45.5|Bottom|1 µF|0603 (1608 metric)|||",
    "J1|Conflict|||||||||The list asks for it, but the layout has no place for it.",
    "R1|Fitted|0.0254|1.27|0|Top|4.7 kΩ|0402 (1005 metric)|1%||",
    "R2|Empty|2.54|-5.08|90|Top|||||Left off by list line 2.",
  ]
}

test "the machine file leaves out what's empty or fitted by hand" {
  tab = open_placement()
  hand_fit_header(tab)
  expect table_rows(tab)[1].starts_with("J1 | Hand-fit | HEADER · THT Settled by hand.")
  tab.click("Machine file")
  tab.click("List for Pro")
  tab.click("Download list")
  expect tab.downloads().map(file => file.name)
    == ["Air monitor rev B - Basic machine.csv", "Air monitor rev B - Pro placement.csv"]
  expect csv_rows(tab.downloads()[1].text())[4].starts_with("R2|Fitted|")
  expect tab.downloads()[0].text().lines() == [
    "Designator,Mid X,Mid Y,Rotation,Layer,Comment,Footprint",
    "C1,7.62,10.16,-45.5,Bottom,1 uF,0603",
    "R1,0.0254,1.27,0,Top,4.7 kohm 1%,0402",
  ]
}
