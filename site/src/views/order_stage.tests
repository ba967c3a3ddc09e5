import test_tabs { BrowserTab, css, open_tab }
import ./helpers { csv_rows, go_to, open_with, table_rows }

with test_tabs

// Basic, Pro and Outdoor are built 1,500, 600 and 250 times.
fn open_order() -> BrowserTab {
  tab = open_with(
    "Ref|Value|Package|Note\nR1-R4|4k7 1%|0402|omit R4 on basic\nR5|4700/1%|402|\nR6|4k7 5%|0402|pro only\nU1|NE555|SOIC-8|not on pro",
    "Ref,X,Y\nR1,0,0\nR2,2,0\nR3,4,0\nR4,6,0\nR5,8,0\nR6,10,0\nU1,5,9",
  )
  go_to(tab, "Order")
  tab
}

fn enter(tab: BrowserTab, field: Str, text: Str) {
  tab.type(field, text)
  tab.press("enter")
}

fn quantities(tab: BrowserTab) -> List<Text> { tab.texts(css("td:last-child b")) }

test "the order merges equal parts, and adds spares and whole reels" {
  tab = open_order()
  expect table_rows(tab) == [
    "4.7 kΩ · 0402 · 1% Resistor R1–R5 Kept apart from an equal value by its ratings | 10,250 4×1,500 + 5×600 + 5×250 | 308 |  | 20,000 2 reels",
    "4.7 kΩ · 0402 · 5% Resistor R6 Kept apart from an equal value by its ratings | 600 1×600 | 50 |  | 10,000 1 reel",
    "NE555 · SOIC-8 IC U1 | 1,750 1×1,500 + 1×250 | 18 |  | 1,768 by the piece",
  ]
  expect tab.texts(css(".totals dd")) == ["2,350", "12,600", "376", "18,792", "31,768"]
  expect tab.is_visible("3 lines")
}

test "it follows the boards, the spares and the reel sizes that are chosen" {
  tab = open_order()
  enter(tab, "Boards of Pro", "0")
  expect quantities(tab) == ["10,000", "1,768"]
  enter(tab, "Reel size of 4.7 kΩ · 0402 · 1%", "1")
  enter(tab, "Percent of spare passives", "10")
  enter(tab, "At least this many spare other parts", "40")
  expect quantities(tab) == ["7,975", "1,790"]
  enter(tab, "At least this many spare passives", "1000")
  enter(tab, "Percent of spare other parts", "4")
  tab.reload()
  go_to(tab, "Order")
  expect quantities(tab) == ["8,250", "1,820"]
  enter(tab, "Reel size of 4.7 kΩ · 0402 · 1%", "")
  expect tab.value("Reel size of 4.7 kΩ · 0402 · 1%") == "10000"
}

test "a number that makes no sense changes nothing" {
  tab = open_order()
  enter(tab, "Reel size of NE555 · SOIC-8", "0")
  enter(tab, "Percent of spare other parts", "-5")
  enter(tab, "Boards of Basic", "many")
  enter(tab, "Boards of Outdoor", "")
  expect quantities(tab) == ["20,000", "10,000", "1,768"]
}

test "the file has the same order" {
  tab = open_order()
  tab.click("Download order")
  expect tab.downloads()[0].name == "Air monitor rev B - order.csv"
    and tab.count(css(".draft")) == 0
  expect csv_rows(tab.downloads()[0].text()) == [
    "Kind|Value|Package|Ratings|Part number|Labels|Per Basic (1500 boards)|Per Pro (600 boards)|Per Outdoor (250 boards)|Placements|Spares|Reel size|Reels|Order quantity",
    "Resistor|4.7 kΩ|0402 (1005 metric)|1%||R1–R5|4|5|5|10250|308|10000|2|20000",
    "Resistor|4.7 kΩ|0402 (1005 metric)|5%||R6|0|1|0|600|50|10000|1|10000",
    "IC|NE555|SOIC-8|||U1|1|0|1|1750|18|1|1768|1768",
  ]
}

test "ratings from a package's cell or a note are shown, and keep parts apart" {
  tab = open_with(
    "Ref,Value,Package,Note\nC1,100n,0402 16V,\nC2,100n,0402/50V,\nD1,LED,0603,red\nD2,LED,0603,green",
    "Ref,X,Y\nC1,0,0\nC2,2,0\nD1,4,0\nD2,6,0",
  )
  go_to(tab, "Order")
  expect table_rows(tab).map(row => Text(row.cut_text(" Kept apart").0)) == [
    "100 nF · 0402 · 16 V Capacitor C1",
    "100 nF · 0402 · 50 V Capacitor C2",
    "LED · 0603 · GREEN Diode D2",
    "LED · 0603 · RED Diode D1",
  ]
}

test "an order with conflicts is a draft" {
  tab = open_tab("/")
  go_to(tab, "Order")
  tab.click("Download order")
  expect tab.downloads()[0].name == "Air monitor rev B - order - DRAFT.csv"
    and tab.count(css(".draft")) == 1
}

test "a line with two reel sizes names them, and the order is a draft until either is typed" {
  (typed, quantity) = each(("5000", "5,000"), ("15000", "15,000"))
  tab = open_with(
    "Ref,Value,Package,Reel\nR1,10k,0402,15000\nR2,10k,0402,5000",
    "Ref,X,Y\nR1,0,0\nR2,2,0",
  )
  go_to(tab, "Order")
  notice = "This order is a draft until you type a reel size for 10 kΩ · 0402."
  expect tab.is_visible(notice) and tab.is_visible("all agreed") and tab.count(css(".draft")) == 0
  expect tab.texts(css("td .problem")) == ["The list gives reels of 5,000 and 15,000."]
  expect quantities(tab) == ["15,000"]
  tab.click("Download order")

  enter(tab, "Reel size of 10 kΩ · 0402", typed)
  expect quantities(tab) == [quantity]
    and not tab.is_visible(notice)
    and tab.count(css("td .problem")) == 0
  tab.click("Download order")
  expect tab.downloads().map(file => Text(file.name.trim_prefix("Air monitor rev B - ")))
    == ["order - DRAFT.csv", "order.csv"]
  [headings, line] = csv_rows(tab.downloads()[0].text()) else panic("the order has one line")
  expect headings.ends_with("|Order quantity|Remark")
  expect line.ends_with("|4700|141|15000|1|15000|The list gives reels of 5,000 and 15,000.")

  enter(tab, "Reel size of 10 kΩ · 0402", "")
  expect tab.is_visible(notice)
}
