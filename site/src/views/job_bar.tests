import test_tabs { BrowserTab, becomes_true, css, open_tab }
import ./helpers { go_to, open_with }

with test_tabs

fn shows_list(tab: BrowserTab, text: Str) -> Bool {
  becomes_true(5s, () => tab.value("Parts list text") == text)
}

test "the example makes way for an empty board, whose every stage says what to do" {
  tab = open_tab("/")
  tab.click("Start my own board")
  expect tab.value("Parts list text") == "" and tab.value("Name of the board") == ""
  expect tab.count(css(".example")) == 0 and tab.count(css(".no-board")) == 1
  for (stage, sentence) in [
    ("Labels", "Paste a parts list to see its labels."),
    ("Values", "Paste a parts list to see its values."),
    ("Notes", "No row has a note, so the variants are all alike."),
    ("Compare", "Paste both sources, and they're compared here."),
    ("Placement", "Paste both sources to get a placement list."),
    ("Order", "There's nothing to order yet."),
  ] {
    go_to(tab, stage)
    expect tab.is_visible(sentence)
  }

  expect tab.is_disabled("Download order")
}

test "one's own work isn't replaced without asking" {
  tab = open_with("Ref,Value\nR1,1k", "")
  tab.click("New")
  tab.click("Empty board")
  tab.press("escape")
  expect tab.value("Parts list text") == "Ref,Value\nR1,1k"
  tab.click("New")
  tab.click("Example: desk lamp, in Chinese")
  tab.click("Replace it")
  expect tab.value("Boards of 標準版") == "3000"
}

test "a board is saved as a file, and opened with its decisions in another browser" {
  tab = open_tab("/")
  go_to(tab, "Compare")
  tab.click("Fit 100 kΩ · 0402 · 1% at R15")
  tab.click("Save")
  other = open_tab("/", browser: "colleague")
  other.add_file("board.json", "application/json", tab.downloads()[0].body)
  other.type(css(".job-bar input[type=file]"), "board.json")
  expect becomes_true(5s, () => other.is_visible("4 to settle"))
}

test "a file that isn't a saved board is refused" {
  tab = open_tab("/")
  tab.add_file(
    "other.json",
    "application/json",
    each(`{"cats": 3}`, `{"name":"my-app"}`, `{"variants": []}`, "Ref,Value").bytes,
  )
  tab.type(css(".job-bar input[type=file]"), "other.json")
  expect becomes_true(5s, () => tab.count(css(".toast")) == 1) and tab.is_visible("34 rows")
}

test "a list is read from a file in UTF-8, UTF-16, Big5 or Windows-1252" {
  (bytes, text) = each(
    (concat(["\u{feff}位號\r\nR1"]), "位號\nR1"),
    ([0xff, 0xfe, 0x4d, 0x4f, 0x5f, 0x86], "位號"),
    ([0xa6, 0xec, 0xb8, 0xb9], "位號"),
    ([0x20, 0xb1, 0x31, 0x25], " ±1%"),
  )
  tab = open_tab("/")
  tab.add_file("list.csv", "text/csv", bytes)
  tab.type(css("[aria-label='Parts list'] input[type=file]"), "list.csv")
  expect shows_list(tab, text)
}

test "a file can be dropped, but a workbook is refused" {
  tab = open_tab("/")
  tab.add_file("list.csv", "text/csv", "Ref,Value".bytes)
  tab.add_file("list.xlsx", "application/zip", [0x50, 0x4b, 3, 4, 0x14, 0, 0xe1])
  tab.drop_files("Parts list text", ["list.csv"])
  expect shows_list(tab, "Ref,Value")
  tab.drop_files("Parts list text", ["list.xlsx"])
  expect becomes_true(5s, () => tab.count(css(".toast")) == 1) and shows_list(tab, "Ref,Value")
}

test "a file is opened just when it has both lists, whatever else it has" {
  set_time_limit(120s)
  parts = each(`"parts_text":"",`, `"parts_text":null,`, "")
  positions = each(`"positions_text":"",`, "")
  other = each(`"name":"Lamp"`, `"version":2`)
  tab = open_tab("/")
  tab.add_file("file.json", "application/json", "\{{parts}{positions}{other}}".bytes)
  tab.type(css(".job-bar input[type=file]"), "file.json")
  expect becomes_true(5s, () => tab.count(css(".toast")) == 1 or tab.is_visible("0 rows"))
  expect tab.is_visible("0 rows") == (parts.ends_with(`"",`) and positions != "")
}
