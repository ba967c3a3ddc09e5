import test_tabs { css, open_tab }

with test_tabs

test "the board shows what each variant leaves empty, on each side" {
  tab = open_tab("/")
  expect tab.texts(css(".legend li")) == ["34 fitted", "20 empty on purpose", "5 in conflict"]
  expect tab.texts(css(".is-conflict text")) == ["C12", "R15", "R18"]
  tab.click("Pro")
  expect tab.texts(css(".legend li")) == ["48 fitted", "6 empty on purpose", "5 in conflict"]
  expect tab.texts(css(".is-empty text")) == ["Q1", "R17", "TP1", "TP2", "TP3"]
  tab.click("Bottom")
  expect tab.texts(css(".is-fitted text")) == ["BT1", "C13", "U5"]
}

test "a click picks a position out" {
  tab = open_tab("/")
  tab.click(css("[data-label=U1]"))
  expect tab.texts(css(".picked text")) == ["U1"]
}

test "the board goes back to the first variant when the shown one is removed" {
  tab = open_tab("/")
  tab.click("Outdoor")
  tab.click("Remove Outdoor")
  expect tab.attribute("Basic", "aria-pressed") == "true"
}

test "a position is drawn where the layout has it" {
  tab = open_tab("/")

  // R1 is at (11, 6.4), and R16 is 13.6 mm to its right and 24 mm above it.
  (low, high) = (
    tab.bounding_box(css("[data-label=R1] .body")),
    tab.bounding_box(css("[data-label=R16] .body")),
  )
  expect high.x > low.x and ((low.y - high.y) / (high.x - low.x) - 24.0 / 13.6).abs() < 0.01
  expect tab.is_visible("About 54 × 33 mm")
}
