import test_tabs { becomes_true, css, open_tab, wait }
import ./helpers { go_to, open_with }

with test_tabs

test "the page says how it's using each column" {
  tab = open_tab("/")
  tab.type("Parts list text", "Designator\tComment\tSupplier\nR1\t1k\tAcme")
  tab.type("Board positions text", "Ref,X(mil),Y(mil)\nR1,0,0")
  expect tab.texts(css(".headings li")) == [
    "Designator → labels",
    "Comment → value",
    "Supplier → not used",
    "Ref → label",
    "X(mil) → x in mil",
    "Y(mil) → y in mil",
  ]
}

test "a line that can't be read is pointed out as it's typed" {
  tab = open_tab("/")
  expect tab.count(css(".snag")) == 0
  tab.type("Parts list text", "Ref,Value\nR8-R1,1k")
  expect tab.texts(css(".snag")) == ["Line 2: “R8-R1” runs backward."]
}

test "a table with no side is said to be all on top, unless its title is reported" {
  table = "Ref,X,Y,Rot\nR1,1,2,90"
  on_top = "The table has no column for the side, so all the parts are on Top."
  tab = open_with("Ref,Value,Package\nR1,10k,0402", table)
  expect tab.is_visible(on_top) and tab.is_visible("all agreed")
  tab.type("Board positions text", "Bottom side\n{table}")
  expect not tab.is_visible(on_top)
    and tab.texts(css(".snag")) == [
      "Line 1: It may say that the parts are on the bottom. Give each one's side in a column headed “Side”.",
    ]
  for positions in ["Bottom side\nRef,X,Y,Side\nR1,1,2,Bottom", ""] {
    tab.type("Board positions text", positions)
    expect not tab.is_visible(on_top) and tab.count(css(".snag")) == 0
  }
}

test "variants are added, renamed and removed, and a taken name is refused" {
  tab = open_tab("/")
  tab.click("Add a variant")
  tab.type("Name of Model 4", "pro")
  tab.press("enter")
  expect tab.is_visible("Another variant has that name.")
    and tab.value("Name of Model 4") == "Model 4"
  tab.type("Name of Model 4", "Lite")
  tab.press("enter")
  for name in ["Basic", "Pro", "Outdoor"] { tab.click("Remove {name}") }
  expect tab.is_disabled("Remove Lite")
}

test "the work is there after a reload, and in another tab" {
  (tab, other) = (open_tab("/"), open_tab("/"))
  tab.type("Parts list text", "Ref,Value\nR1,1k")
  expect other.value("Parts list text") == "Ref,Value\nR1,1k"
  other.type("Boards of Pro", "42")
  other.press("enter")
  tab.reload()
  expect tab.value("Parts list text") == "Ref,Value\nR1,1k" and tab.value("Boards of Pro") == "42"
}

test "the page goes on working when the browser can't save" {
  tab = open_tab("/")
  tab.set_storage_full(true)
  tab.type("Parts list text", "Ref,Value\nR8-R1,1k")
  expect tab.texts(css(".snag")) == ["Line 2: “R8-R1” runs backward."]
}

test "a variant's decisions aren't thrown away without asking" {
  tab = open_tab("/")
  go_to(tab, "Compare")
  tab.click("Leave R18 empty")
  go_to(tab, "Paste")
  tab.click("Remove Pro")
  tab.press("escape")
  expect tab.count(css(".variant-field")) == 3
  tab.click("Remove Pro")
  tab.click("Remove it")
  expect tab.count(css(".variant-field")) == 2
}

test "nor is a list that a file is dropped on" {
  tab = open_with("Ref,Value\nR1,1k", "")
  tab.add_file("list.csv", "text/csv", "Ref,Value".bytes)
  tab.drop_files("Parts list text", ["list.csv"])
  wait(1s)
  tab.press("escape")
  expect tab.value("Parts list text") == "Ref,Value\nR1,1k"
  tab.drop_files("Parts list text", ["list.csv"])
  expect becomes_true(5s, () => tab.is_visible("Replace it"))
  tab.click("Replace it")
  expect becomes_true(5s, () => tab.value("Parts list text") == "Ref,Value")
}
