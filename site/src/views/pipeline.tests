import test_tabs { css }
import ./helpers { go_to, open_with, table_rows }

with test_tabs

const parts = """
  Ref|Qty|Value|Package|Note
  R1-R3|4|4k7 1%|402|omit R3 on basic
  R4|1|4700/1%|0402|22k on pro
  C1,2|2|0.1uF 50V|C0603|outdoor only
  C3|1|104|0603|omit on lite
  R5|1|0R/NC|0402|
  U1|1|ne555|SOIC8|
  """

test "each stage has its figure" {
  expect open_with(parts, "").texts(css("[role=tab] small"))[..4]
    == ["6 rows", "9 labels", "5 parts", "5 notes"]
}

test "the labels are expanded and counted" {
  tab = open_with(parts, "")
  go_to(tab, "Labels")
  expect table_rows(tab)[..3]
    == ["2 | R1-R3 | R1 R2 R3 | 3 but the row says 4", "3 | R4 | R4 | 1", "4 | C1,2 | C1 C2 | 2"]
}

test "the values are shown as they were read" {
  tab = open_with(parts, "")
  go_to(tab, "Values")
  expect table_rows(tab) == [
    "R1–R3 | 4k7 1% | 4.7 kΩ = 4,700 Ω | 0402 | 1%",
    "R4 | 4700/1% | 4.7 kΩ = 4,700 Ω | 0402 | 1%",
    "C1, C2 | 0.1uF 50V | 100 nF = 100,000 pF | 0603 | 50 V",
    "C3 | 104 | 104 “104” can't be read as one capacitor value. | 0603 | ",
    "R5 | 0R/NC | 0 Ω | 0402 | ",
    "U1 | ne555 | NE555 | SOIC-8 | ",
  ]
}

test "each note is shown with what it means in each variant" {
  tab = open_with(parts, "")
  go_to(tab, "Notes")
  expect tab.texts(css("thead th")) == ["Labels", "Note", "Basic", "Pro", "Outdoor"]
  expect tab.texts(css("tbody .chips")).chunks(3).list().map(cells => cells.join(" | ")) == [
    "Fit R1, R2 Omit R3 | Fit | Fit",
    "Fit | Use 22 kΩ | Fit",
    "Omit | Omit | Fit",
    "Unclear | Unclear | Unclear",
    "Omit | Omit | Omit",
  ]
}

test "labels in a table are picked out on the board, which turns over for them" {
  tab = open_with(parts, "Ref,X,Y,Side\nR1,0,0,top\nC1,5,5,bottom\nC2,9,5,bottom\nC3,9,9,bottom")
  go_to(tab, "Values")
  tab.click("Show C1, C2 on the board")
  expect tab.texts(css(".picked text")) == ["C1", "C2"]
}
