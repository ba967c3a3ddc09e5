// Does in the page what README.md describes, so that it stays true.
import test_tabs { BrowserTab, becomes_true, css, open_tab }
import ./views/helpers { csv_rows, go_to, open_two_models, table_rows }

with test_tabs

fn download(tab: BrowserTab, button: Str) -> (Text, List<Text>) {
  tab.click(button)
  file = tab.downloads().last() else panic("the button gives a file")
  (file.name, csv_rows(file.body.utf8_lossy()))
}

test "the example gives the order that's shown" {
  tab = open_tab("/")
  tab.click("Start my own board")
  tab.paste(
    "Parts list text",
    """
      Ref,Value,Package,Note
      R1-R3,4k7,0402,omit R3 on basic
      R4,4700,0402,
      C1,100n 16V,0402,
      U1,NE555,SOIC-8,pro only
      """,
  )
  tab.paste(
    "Board positions text",
    """
      Ref,X,Y,Rotation,Side
      R1,2,2,0,top
      R2,2,5,0,top
      R3,2,8,0,top
      R4,2,11,0,top
      C1,8,2,90,top
      U1,10,8,0,top
      """,
  )
  tab.type("Name of Standard", "Basic")
  tab.click("Add a variant")
  tab.type("Name of Model 2", "Pro")
  tab.press("enter")
  tab.type("Boards of Pro", "50")
  go_to(tab, "Compare")
  expect tab.is_visible("Every position has one part or is empty on purpose, in every variant.")
  expect tab.texts(css(".legend li")) == ["4 fitted", "2 empty on purpose", "0 in conflict"]

  go_to(tab, "Placement")
  expect table_rows(tab).filter(row => row.contains("Empty")).map(row => Text(row.cut(' ').0))
    == ["R3", "U1"]

  go_to(tab, "Order")
  (name, rows) = download(tab, "Download order")
  expect name == "order.csv"
    and rows[1..] == [
      "Resistor|4.7 kΩ|0402 (1005 metric)|||R1–R4|3|4|500|50|10000|1|10000",
      "Capacitor|100 nF|0402 (1005 metric)|16 V||C1|1|1|150|50|10000|1|10000",
      "IC|NE555|SOIC-8|||U1|0|1|50|2|1|52|52",
    ]
}

// What follows are known wrong answers. rules/end_to_end/known_wrong_answers.tests has the others.

test "boards or spares that can't be read are refused in silence" {
  (field, typed) = each(("Boards of Basic", "5k"), ("Percent of spare passives", "5%"))
  tab = open_two_models("Ref,Value,Package\nR1,10k,0402")
  go_to(tab, "Order")
  tab.type(field, typed)
  (name, rows) = download(tab, "Download order")
  expect name == "order.csv" and rows[1].ends_with("|200|50|10000|1|10000")
  expect tab.value(field) != typed and tab.count(css(".toast, .alert")) == 0
}

test "a file in GBK, or with a bad byte, opens with no warning" {
  // Each is 不上件. The second is in UTF-8, and has lost its last byte.
  (note, shown) = each(
    (concat([[0xb2, 0xbb, 0xc9, 0xcf, 0xbc, 0xfe]]), "祥奻璃"),
    (concat(["不上件".bytes[..8]]), "ä¸\u{8d}ä¸Šä»"),
  )
  tab = open_two_models("Ref,Value,Package\nR1,10k,0402")
  tab.type("Parts list text", "")
  tab.add_file("list.csv", "text/csv", concat(["Ref,Value,Package,Note\nR1,10k,0402,", note]))
  tab.drop_files("Parts list text", ["list.csv"])
  expect becomes_true(5s, () => tab.value("Parts list text").ends_with(shown))
  expect tab.texts(css(".legend li")) == ["1 fitted", "0 empty on purpose", "0 in conflict"]
  expect tab.count(css(".toast, .alert")) == 0
}
