import test_tabs { css, open_tab, wait }
import ./views/helpers { go_to, open_with }

with test_tabs

const stages: List<Text> = ["Paste", "Labels", "Values", "Notes", "Compare", "Placement", "Order"]

test "every stage fits a phone" {
  set_time_limit(120s)
  tab = open_tab("/")
  tab.resize(360, 740)
  for stage in stages {
    go_to(tab, stage)
    expect not tab.overflows_horizontally(css("html"))
  }
}

test "no table is cut off on a small laptop" {
  tab = open_tab("/")
  tab.resize(1060, 700)
  for stage in ["Labels", "Values", "Notes", "Placement", "Order"] {
    go_to(tab, stage)
    (heading, frame) =
      (tab.bounding_box(css("thead th:last-child")), tab.bounding_box(css(".stage")))
    expect heading.x + heading.width <= frame.x + frame.width
  }
}

test "on a phone, the board comes into sight when labels are picked" {
  tab = open_tab("/")
  tab.resize(360, 740)
  go_to(tab, "Values")
  tab.click("Show R13 on the board")
  wait(1s)
  expect tab.bounding_box(css("[data-label=R13]")).y < 740.0
}

test "a board of 2,000 positions goes through" {
  set_time_limit(120s)
  rows = List.filled_by(
    250,
    at => "R{at * 8 + 1}-R{at * 8 + 8},{at + 1}k 1%,0402,{if at % 5 == 0 { "omit on basic model" } else { "" }}\n",
  )
  spots =
    List.filled_by(2000, at => "R{at + 1},{at % 50 * 4},{at / 50 * 3},90,top,R_0402_1005Metric\n")
  tab = open_with(
    "Ref,Value,Package,Note\n{rows.join("")}",
    "Ref,X,Y,Rot,Side,Footprint\n{spots.join("")}",
  )
  expect tab.texts(css(".legend li")) == ["1600 fitted", "400 empty on purpose", "0 in conflict"]
  go_to(tab, "Order")
  expect tab.texts(css(".totals dd"))[1] == "4,100,000"
  go_to(tab, "Paste")
  tab.focus("Parts list text")
  expect tab.is_visible("all agreed")
  tab.press("space")
}

test "random use doesn't break the page" {
  set_time_limit(120s)
  open_tab("/").run_random_steps(40)
}
