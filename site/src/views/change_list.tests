import test_tabs { BrowserTab, becomes_true, css, open_tab }
import ./helpers {
  csv_rows, go_to, make_change, open_saved, open_two_models, pick_and_change, table_rows,
}

with test_tabs

fn change_on_pro(tab: BrowserTab, labels: Str, value: Str) {
  tab.click("Pro")
  pick_and_change(tab, "R1")
  make_change(tab, [
    ("Labels to change", labels),
    ("New value", value),
    ("New package", "0402"),
    ("Reason", "too dim"),
  ])
}

fn revise(tab: BrowserTab, field: Str, text: Str) {
  go_to(tab, "Paste")
  tab.type(field, text)
  go_to(tab, "Compare")
}

fn on_pro(tab: BrowserTab) -> Text { tab.texts(css(".verdicts dd"))[1] }

test "changes are listed and downloaded, after a reload and after Save and Open" {
  tab = open_two_models("Ref,Value,Package\nR1-R2,10k,0402")
  go_to(tab, "Placement")
  expect not tab.is_visible("Download changes")
  change_on_pro(tab, "R1", "22k")
  expect tab.is_visible("Download changes")
  tab.reload()
  tab.click("Save")

  other = open_tab("/", browser: "colleague")
  open_saved(other, tab.downloads()[0].body)
  go_to(other, "Compare")
  expect table_rows(other) == ["R1 on Pro Take back | 10 kΩ · 0402 | 22 kΩ · 0402 too dim"]
  other.click("Download changes")
  [file] = other.downloads() else panic("there's one download")
  expect file.name == "changes.csv"
    and csv_rows(file.text())
      == ["Variant|Label|Sources give|Chosen|Reason", "Pro|R1|10 kΩ · 0402|22 kΩ · 0402|too dim"]
}

test "each is taken back by itself, even by a double click" {
  tab = open_two_models("Ref,Value,Package\nR1-R3,10k,0402")
  change_on_pro(tab, "R1-R3", "22k")
  go_to(tab, "Compare")
  tab.double_click("Take back R1 on Pro")
  expect tab.texts(css("tbody .labels")) == ["R2", "R3"] and on_pro(tab) == "Fitted 10 kΩ · 0402"
}

test "a revision is a conflict that shows both parts, until the change is kept or taken back" {
  (answer, fitted) = each(
    ("Keep the change at R1", "22 kΩ · 0402. Changed by hand from 15 kΩ · 0402. Reason: too dim"),
    ("Take back the change at R1", "15 kΩ · 0402"),
  )
  tab = open_two_models("Ref,Value,Package\nR1-R2,10k,0402")
  change_on_pro(tab, "R1-R2", "22k")
  revise(tab, "Parts list text", "Ref,Value,Package\nR1,15k,0402\nR2,16k,0402")
  expect tab.texts(css(".issue > p"))[0]
    == "It was changed by hand from 10 kΩ · 0402 to 22 kΩ · 0402. The sources now give 15 kΩ · 0402."
  expect tab.texts(css(".issue .where")) == ["in Pro", "in Pro"]
    and tab.count(css("td .problem")) == 2
  tab.click("Download changes")
  expect tab.downloads()[0].name == "changes - DRAFT.csv"

  tab.double_click(answer)
  expect on_pro(tab) == "Fitted {fitted}" and tab.texts(css(".issue .labels")) == ["R2"]
}

test "keeping has the form's checks, and a change whose label has gone is shown as not in use" {
  set_time_limit(120s)
  tab = open_two_models(
    "Ref,Value,Package,Note\nR1,10k,0402,DNP\nR2,10k,0402,",
    "Ref,Footprint,X,Y\nR1,0402,0,0\nR2,0402,2,0",
  )
  change_on_pro(tab, "R1", "0R")
  revise(tab, "Board positions text", "Ref,Footprint,X,Y\nR1,0402,x,0\nR2,0402,2,0")
  tab.click("Keep the change at R1")
  expect tab.is_visible("That change can't be kept. The layout's place for R1 can't be read.")

  revise(tab, "Board positions text", "Ref,Footprint,X,Y\nR1,0603,0,0\nR2,0402,2,0")
  tab.click("Keep the change at R1")
  tab.press("escape")
  expect tab.is_visible("1 to settle")
  tab.click("Keep the change at R1")
  tab.click("Use it anyway")
  expect tab.is_visible("all agreed")

  revise(tab, "Board positions text", "Ref,Footprint,X,Y\nR2,0402,2,0")
  revise(tab, "Parts list text", "Ref,Value,Package\nR2,10k,0402")
  expect tab.is_visible("all agreed") and tab.texts(css("tbody .tag")) == ["Not in use"]
}

test "a renamed variant keeps its changes, removing it asks first, and a new one has none" {
  set_time_limit(120s)
  tab = open_two_models("Ref,Value,Package\nR1,10k,0402")
  pick_and_change(tab, "R1")
  tab.click("Change Pro")
  make_change(tab, [("New value", "22k")])
  change_on_pro(tab, "R1", "47k")
  go_to(tab, "Paste")
  tab.type("Name of Pro", "Max")
  tab.press("enter")
  go_to(tab, "Compare")
  expect tab.texts(css("tbody b")) == ["22 kΩ · 0402", "47 kΩ · 0402"]
    and tab.is_visible("Take back R1 on Max")

  go_to(tab, "Paste")
  tab.click("Remove Max")
  expect tab.is_visible("Its 1 change by hand will be lost.")
  tab.click("Remove it")
  tab.click("Add a variant")
  go_to(tab, "Compare")
  expect tab.texts(css("tbody b")) == ["22 kΩ · 0402"] and on_pro(tab) == "Fitted 10 kΩ · 0402"
}

test "a change that's confirmed while another tab revises the list is asked about again" {
  tab = open_two_models(
    "Ref,Value,Package\nR1-R2,10k,0402",
    "Ref,Footprint,X,Y\nR1,0603,0,0\nR2,0402,2,0",
  )
  change_on_pro(tab, "R1", "22k")

  other = open_tab("/")
  other.type("Parts list text", "Ref,Value,Package\nR1,15k,0603\nR2,10k,0402")
  pick_and_change(other, "R2")
  make_change(other, [("New value", "1k")])

  tab.click("Use it anyway")
  go_to(tab, "Compare")
  expect becomes_true(5s, () => tab.texts(css("tbody b")) == ["1 kΩ · 0402", "22 kΩ · 0402"])
  expect tab.texts(css(".issue h3")) == ["Sources differ since your change"]
}
