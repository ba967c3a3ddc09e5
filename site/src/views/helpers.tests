import csv
import test_tabs { BrowserTab, css, open_tab }

// The page with the sample's variants and these sources.
pub fn open_with(parts: Str, positions: Str) -> BrowserTab {
  tab = open_tab("/")
  for (field, text) in [("Parts list text", parts), ("Board positions text", positions)] {
    tab.type(field, "")
    tab.paste(field, text)
  }

  tab
}

pub fn go_to(tab: BrowserTab, stage: Str) { tab.click(css("[role=tab] b", text: stage)) }

// The table's rows, with a bar between the cells.
pub fn table_rows(tab: BrowserTab) -> List<Text> {
  width = tab.count(css("thead th"))
  tab.texts(css("tbody td")).chunks(width).list().map(cells => cells.join(" | "))
}

pub fn csv_rows(text: Str) -> List<Text> { csv.rows(text, ',').map(cells => cells.join("|")) }
