import test_tabs { BrowserTab, css, role }
import ./helpers { go_to, make_change, open_two_models, pick_and_change, table_rows }

with test_tabs

fn part_fields(tab: BrowserTab) -> List<Text> {
  ["New value", "New package", "New ratings", "New part number"].map(label => tab.value(label))
}

fn verdicts(tab: BrowserTab) -> List<Text> { tab.texts(css(".verdicts dd")) }

test "a picked position is changed in the variant that's shown, and says from what and why" {
  tab = open_two_models("Ref,Value,Package\nR1,10k 1%,0402")
  tab.click("Pro")
  pick_and_change(tab, "R1")
  expect part_fields(tab) == ["10 kΩ", "0402", "1%", ""]
  expect tab.texts(css(".coverage")) == ["It covers R1 on Pro."]
  make_change(tab, [("New value", "4k7"), ("Reason", "too dim")])

  remark = "Changed by hand from 10 kΩ · 0402 · 1%. Reason: too dim"
  expect tab.count(css("dialog")) == 0
  expect verdicts(tab) == ["Fitted 10 kΩ · 0402 · 1%", "Fitted 4.7 kΩ · 0402 · 1%. {remark}"]
  expect tab.texts(css("tbody td small")) == [remark]

  tab.click("Change what's picked")
  tab.click("Change Basic")
  tab.click("Empty")
  make_change(tab, [])
  expect verdicts(tab)
    == List.filled(2, Text("Empty on purpose. Changed by hand from 10 kΩ · 0402 · 1%."))
  expect tab.count(css(".footprint.is-empty")) == 1
}

test "a conflict is answered with a part that the list doesn't have" {
  tab = open_two_models("Ref,Value,Package,Note\nU1,STM32F030C8T6,LQFP-48,STM32F072CBT6 on pro")
  go_to(tab, "Compare")
  tab.type("Variants to settle U1 for", "For Pro")
  tab.click("Change U1")
  expect part_fields(tab) == ["", "", "", ""] and not tab.is_checked("Change Basic")
  make_change(tab, [("New value", "STM32F072CBT6"), ("New package", "LQFP-48")])
  expect tab.texts(css(".issue .where")) == ["in Basic"]
  tab.click("Fit STM32F030C8T6 · LQFP-48 at U1")

  go_to(tab, "Placement")
  tab.click("List for Pro")
  tab.click("Machine file")
  expect tab.downloads()[0].text().lines()[1] == "U1,0.00,0.00,,Top,STM32F072CBT6,LQFP-48"
}

test "an order line's part is replaced just where it's used, and a new value clears its number" {
  tab = open_two_models(
    "Ref,Value,Package,MPN,Note\nC1-C2,100n 16V,0402,CL05B104KO5NNNC,omit C2 on basic\nC3,100n 50V,0402,,"
  )
  (was, now) =
    ("100 nF · 0402 · 16 V · CL05B104KO5NNNC", "100 nF · 0402 · 16 V · GRM155R71C104KA88D")
  go_to(tab, "Order")
  tab.click("Change {was}")
  expect part_fields(tab) == ["100 nF", "0402", "16 V", "CL05B104KO5NNNC"]
  expect tab.texts(css(".coverage"))
    == ["Only where it's now {was}. It covers C1 on Basic; C1, C2 on Pro."]
  make_change(tab, [("New part number", "GRM155R71C104KA88D"), ("Reason", "out of stock")])
  expect tab.texts(css("tbody td b")) == [now, "10,000", "100 nF · 0402 · 50 V", "10,000"]
  expect tab.texts(css(".totals dd"))[1..3] == ["500", "100"]

  tab.click("Change {now}")
  tab.type("New value", "1u")
  expect part_fields(tab) == ["1u", "0402", "16 V", ""]
  tab.click("Cancel")
  expect tab.texts(css("tbody td b"))[0] == now
}

fn change_numbered_line() -> BrowserTab {
  tab = open_two_models("Ref,Value,Package,MPN\nC1,100n 16V,0402,CL05B104KO5NNNC")
  go_to(tab, "Order")
  tab.click("Change 100 nF · 0402 · 16 V · CL05B104KO5NNNC")
  tab
}

test "new ratings clear the number, and the part is ordered without it" {
  tab = change_numbered_line()
  tab.type("New ratings", "50V")
  expect part_fields(tab) == ["100 nF", "0402", "50V", ""]
  make_change(tab, [])
  expect tab.texts(css("tbody td b"))[0] == "100 nF · 0402 · 50 V"
}

test "a number is ordered only if nothing about the part was edited after it" {
  set_time_limit(120s)
  tab = change_numbered_line()
  for (field, text) in [("New value", "1u"), ("New package", "0603"), ("New ratings", "")] {
    tab.type("New part number", "A-1")
    tab.type(field, text)
    expect (field, tab.value("New part number")) == (field, "")
  }

  make_change(tab, [("New part number", "B-2"), ("Labels to change", "c1"), ("Reason", "short")])
  expect tab.texts(css("tbody td b"))[0] == "1 µF · 0603 · B-2"

  tab.click("Change 1 µF · 0603 · B-2")
  make_change(tab, [("Reason", "agreed")])
  expect tab.texts(css("tbody td b"))[0] == "1 µF · 0603 · B-2"
}

fn open_with_doubled() -> BrowserTab {
  tab = open_two_models(
    "Ref,Value,Package\nR1-R2,10k,0402\nC1,100n,0402",
    "Ref,Footprint,X,Y\nR1,0402,0,0\nR2,0402,2,0\nR2,0402,4,0\nC1,0402,6,0",
  )
  pick_and_change(tab, "R1")
  tab
}

test "a change that's refused says why, and changes nothing" {
  tab = open_with_doubled()
  before = table_rows(tab)
  make_change(tab, [("Labels to change", "R1-R2"), ("New value", "22k")])
  expect tab.texts(role(:alert)).has("The layout has R2 more than once.")
  tab.type("Labels to change", "R2, C1")
  expect not tab.is_visible("The layout has R2 more than once.") and table_rows(tab) == before

  tab.click("Empty")
  make_change(tab, [])
  expect tab.texts(css("tbody .tag")) == ["Empty", "Fitted", "Empty"]
}

test "a package that doesn't suit the footprint is used only once it's confirmed" {
  tab = open_with_doubled()
  make_change(tab, [("New value", "22k"), ("New package", "0603")])
  expect tab.is_visible("You chose 0603, but the layout's footprint at R1 is 0402.")
  tab.press("escape")
  expect verdicts(tab)[0] == "Fitted 10 kΩ · 0402" and tab.value("New package") == "0603"
  make_change(tab, [])
  tab.click("Use it anyway")
  expect verdicts(tab)[0] == "Fitted 22 kΩ · 0603. Changed by hand from 10 kΩ · 0402."
}

test "the form works on a phone" {
  tab = open_two_models("Ref,Value,Package,MPN\nC1-C2,100n 16V,0402,CL05B104KO5NNNC")
  tab.resize(360, 640)
  go_to(tab, "Order")
  tab.click("Change 100 nF · 0402 · 16 V · CL05B104KO5NNNC")
  make_change(tab, [("New value", "104")])
  frame = tab.bounding_box(css("dialog"))
  expect frame.x >= 0.0
    and frame.x + frame.width <= 360.0
    and frame.y >= 0.0
    and frame.y + frame.height <= 640.0
  expect not tab.overflows_horizontally(css("dialog"))
  make_change(tab, [("New value", "1u")])
  expect tab.texts(css("tbody td b"))[0] == "1 µF · 0402 · 16 V"
}
