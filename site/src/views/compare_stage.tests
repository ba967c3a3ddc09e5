import test_tabs { BrowserTab, becomes_true, css, open_tab }
import ./helpers { go_to, open_with }

with test_tabs

fn open_compare() -> BrowserTab {
  tab = open_tab("/")
  go_to(tab, "Compare")
  tab
}

fn legend(tab: BrowserTab) -> Text { tab.texts(css(".legend li")).join(", ") }

test "each of the sample's mistakes is reported" {
  tab = open_compare()
  expect tab.texts(css(".issue .labels")) == ["BZ1", "C12", "J2", "R15", "R18"]
  expect tab.texts(css(".issue > p")) == [
    "The note “omit on lite” isn't clear: “lite” isn't one of the variants named in Paste.",
    "The list says 0603, but the layout's footprint is 0402.",
    "The list asks for it, but the layout has no place for it.",
    "The list asks for more than one part here.",
    "The layout has a place for it, but no row of the list names it.",
  ]
  expect tab.is_visible("5 to settle")
}

test "a conflict is settled, kept after a reload, and reopened" {
  tab = open_compare()
  tab.click("Fit 100 kΩ · 0402 · 1% at R15")
  tab.reload()
  go_to(tab, "Compare")
  expect tab.texts(css(".decision")) == ["Fit 100 kΩ · 0402 · 1%"]
  expect legend(tab) == "35 fitted, 20 empty on purpose, 4 in conflict"
  tab.click("Reopen R15")
  expect legend(tab) == "34 fitted, 20 empty on purpose, 5 in conflict"
}

test "a double click settles only the conflict that it's on" {
  tab = open_compare()
  tab.double_click("Leave BZ1 empty")
  expect tab.texts(css(".settled .labels")) == ["BZ1"]
}

test "a conflict can be settled for one variant" {
  tab = open_compare()
  tab.type("Variants to settle BZ1 for", "For Basic")
  tab.click("Leave BZ1 empty")
  expect tab.texts(css(".issue .where"))[..2] == ["in Basic", "in Pro, Outdoor"]
  tab.click("Fit MLT-8530 · BUZZER at BZ1")
  expect legend(tab) == "34 fitted, 21 empty on purpose, 4 in conflict"
  tab.click("Pro")
  expect legend(tab) == "49 fitted, 6 empty on purpose, 4 in conflict"
}

test "a decision lapses when its source comes to say something else" {
  tab = open_with("Ref,Value,Package\nR1,1k,0603", "Ref,X,Y,Footprint\nR1,0,0,0402")
  go_to(tab, "Compare")
  tab.click("Fit 1 kΩ · 0603 at R1")
  expect tab.is_visible("all agreed") and tab.count(css(".all-clear")) == 1
  go_to(tab, "Paste")
  tab.type("Parts list text", "Ref,Value,Package\nR1,1k,1206")
  expect tab.is_visible("1 to settle")
}

test "a decision on an unclear row lasts until that gains an instruction, which is then shown" {
  tab = open_with("Ref,Value,Package,Note\nC1,10uF,1206,NP", "Ref,X,Y\nC1,0,0")
  go_to(tab, "Compare")
  tab.click("Fit 10 µF · 1206 at C1")
  tab.reload()
  expect tab.is_visible("all agreed")
  go_to(tab, "Paste")
  tab.type("Parts list text", "Ref,Value,Package,Note\nC1,10uF,1206,NP; omit on basic")
  go_to(tab, "Compare")
  expect tab.is_visible("1 to settle")
    and tab.texts(css(".issue > p")) == [
      "NP may mean that it isn't fitted, or may describe the part. Its note is “NP; omit on basic”.",
    ]
}

test "a line that wasn't read keeps the sources from agreeing" {
  tab = open_with("Ref,Value,Package\nR1,1k,0402\n,screw,", "Ref,X,Y\nR1,0,0")
  go_to(tab, "Compare")
  expect tab.texts(css(".issue > p")) == ["It has no labels, so nothing is ordered for it."]
  expect tab.is_visible("1 to settle") and tab.count(css(".all-clear")) == 0
}

test "a column of sides that wasn't read is named, and there's no machine file" {
  tab = open_with(
    "Ref,Value,Package\nR1-R2,10k,0402",
    "Ref,X,Y,Rot,Where\nR1,1,2,90,Top\nR2,3,4,0,Bottom",
  )
  go_to(tab, "Compare")
  expect tab.texts(css(".issue > p"))
    == ["The column “Where” holds sides, but wasn't read. Head it “Side”."]
  expect tab.is_visible("Layout line 1")
  go_to(tab, "Placement")
  expect tab.is_disabled("Machine file")
  go_to(tab, "Order")
  tab.click("Download order")
  expect tab.downloads()[0].name == "Air monitor rev B - order - DRAFT.csv"
}

test "a conflict with the layout says what each source has, and is settled like any other" {
  tab = open_with(
    "Ref,Value,Package\nC1,100n 16V,0402\nR1,10k,0402",
    "Ref,Val,X,Y\nC1,100n/50V,0,0\nR1,10K/NC,4,0",
  )
  go_to(tab, "Compare")
  expect tab.texts(css(".issue h3")) == ["Ratings disagree", "Not fitted in the layout"]
  expect tab.texts(css(".issue > p")) == [
    "The list says 16 V, but the layout says 50 V.",
    "The list fits it in every variant, but the layout says “10K/NC”.",
  ]
  tab.click("Fit 100 nF · 0402 · 16 V at C1")
  tab.click("Leave R1 empty")
  tab.reload()
  expect tab.is_visible("all agreed")
    and legend(tab) == "1 fitted, 1 empty on purpose, 0 in conflict"
}

fn order_name(tab: BrowserTab) -> Text {
  go_to(tab, "Order")
  tab.click("Download order")
  tab.downloads().last()?.name.trim_prefix("Air monitor rev B - ") else "no file"
}

test "a column of ticks is answered, which is saved with the board, and can be taken back" {
  tab = open_with(
    "Ref,Value,Package,Polarity\nR1,10k,0402,\nD1,SS34,SMA,Y",
    "Ref,X,Y\nR1,0,0\nD1,4,0",
  )
  expect order_name(tab) == "order - DRAFT.csv" and tab.is_visible("1 to settle")
  go_to(tab, "Compare")
  expect tab.texts(css(".issue > p")) == [
    "The column “Polarity” holds ticks, but wasn't read. Head it with a variant's name or “Fitted”, or answer in Compare that it isn't about fitting.",
  ]
  tab.click("Polarity isn't about fitting")
  expect tab.is_visible("all agreed")
    and legend(tab) == "2 fitted, 0 empty on purpose, 0 in conflict"
  tab.click("Pro")
  expect legend(tab) == "2 fitted, 0 empty on purpose, 0 in conflict"
  tab.reload()
  expect order_name(tab) == "order.csv"

  tab.click("Save")
  other = open_tab("/", browser: "colleague")
  other.add_file("board.json", "application/json", tab.downloads().last()?.body else [])
  other.type(css(".job-bar input[type=file]"), "board.json")
  expect becomes_true(5s, () => other.is_visible("all agreed"))
  expect order_name(other) == "order.csv"
  go_to(other, "Compare")
  expect other.texts(css(".decision")) == ["Polarity isn't about fitting"]
  other.click("Reopen Polarity")
  expect order_name(other) == "order - DRAFT.csv"
}

test "a double click answers only for the column that it's on" {
  tab = open_with("Ref,Value,Model A,Model B\nD1,LED,Y,N\nD2,LED,N,Y", "Ref,X,Y\nD1,0,0\nD2,4,0")
  go_to(tab, "Compare")
  tab.double_click("Model A isn't about fitting")
  expect tab.texts(css(".decision")) == ["Model A isn't about fitting"]
  expect tab.is_visible("1 to settle")
}

test "a link goes to the line in its source" {
  tab = open_compare()
  tab.click("List line 34")
  expect tab.is_focused("Parts list text")
  tab.press("x")
  expect tab.value("Parts list text").lines()[33].starts_with("xBZ1")
}
