import test_tabs { css, open_tab }
import ./helpers { go_to }

with test_tabs

test "a position is traced from its sources to each variant" {
  tab = open_tab("/")
  tab.click(css("[data-label=R16]"))
  expect tab.texts(css(".sources dt")) == ["List line 9", "Layout line 17"]
  expect tab.texts(css(".sources dd"))
    == ["R16 | 10k 5% | 0402 | 47k on outdoor", "24.60, 30.40 mm | 0° | Top | 0402"]
  expect tab.texts(css(".verdicts dd"))
    == ["Fitted 10 kΩ · 0402 · 5%", "Fitted 10 kΩ · 0402 · 5%", "Fitted 47 kΩ · 0402 · 5%"]
  tab.click("Pick nothing")
  expect tab.count(css(".verdicts")) == 0
}

test "several positions are told by their verdicts" {
  tab = open_tab("/")
  go_to(tab, "Notes")
  tab.click("Show R1–R8 on the board")
  expect tab.texts(css(".verdicts p"))[..3]
    == ["Fitted R1–R4: 1 kΩ · 0402 · 5%", "Empty R5–R8: on purpose", "Fitted 1 kΩ · 0402 · 5%"]
}

test "a position that's edited out of both sources is no longer shown" {
  tab = open_tab("/")
  tab.click(css("[data-label=R18]"))
  expect tab.texts(css(".sources dd"))[0] == "No row names it."
  tab.type("Board positions text", "Ref,X,Y\nR1,0,0")
  expect tab.count(css(".verdicts")) == 0
}
