import csv
import json
import test_tabs { BrowserTab, becomes_true, css, open_tab }
import ../rules/small_boards { two_models }

// The page with the sample's variants and these sources.
pub fn open_with(parts: Str, positions: Str) -> BrowserTab {
  tab = open_tab("/")
  for (field, text) in [("Parts list text", parts), ("Board positions text", positions)] {
    tab.type(field, "")
    tab.paste(field, text)
  }

  tab
}

// The page with Basic and Pro. If no positions are given, each label has one.
pub fn open_two_models(parts: Str, positions: Str = "") -> BrowserTab {
  tab = open_tab("/")
  open_saved(tab, json.encode(two_models(parts, positions)).bytes)
  tab
}

pub fn open_saved(tab: BrowserTab, file: [u8]) {
  tab.add_file("board.json", "application/json", file)
  tab.type(css(".job-bar input[type=file]"), "board.json")
  expect becomes_true(5s, () => tab.is_visible("2 lists"))
}

pub fn pick_and_change(tab: BrowserTab, label: Str) {
  go_to(tab, "Placement")
  tab.click("Show {label} on the board")
  tab.click("Change what's picked")
}

// Fills in the form that's open, and sends it.
pub fn make_change(tab: BrowserTab, fields: [(Str, Str)]) {
  for (label, text) in fields { tab.type(label, text) }
  tab.click("Make the change")
}

pub fn go_to(tab: BrowserTab, stage: Str) { tab.click(css("[role=tab] b", text: stage)) }

// The table's rows, with a bar between the cells.
pub fn table_rows(tab: BrowserTab) -> List<Text> {
  width = tab.count(css("thead th"))
  tab.texts(css("tbody td")).chunks(width).list().map(cells => cells.join(" | "))
}

pub fn csv_rows(text: Str) -> List<Text> { csv.rows(text, ',').map(cells => cells.join("|")) }
