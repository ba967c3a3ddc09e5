import test_tabs { BrowserTab, css, open_tab }
import ./helpers {
  csv_rows, go_to, make_change, open_saved, open_two_models, open_with, table_rows,
}

with test_tabs

// Basic, Pro and Outdoor are built 1,500, 600 and 250 times.
fn open_order() -> BrowserTab {
  tab = open_with(
    "Ref|Value|Package|Note\nR1-R4|4k7 1%|0402|omit R4 on basic\nR5|4700/1%|402|\nR6|4k7 5%|0402|pro only\nU1|NE555|SOIC-8|not on pro",
    "Ref,X,Y\nR1,0,0\nR2,2,0\nR3,4,0\nR4,6,0\nR5,8,0\nR6,10,0\nU1,5,9",
  )
  go_to(tab, "Order")
  tab
}

fn enter(tab: BrowserTab, field: Str, text: Str) {
  tab.type(field, text)
  tab.press("enter")
}

fn quantities(tab: BrowserTab) -> List<Text> { tab.texts(css("td:last-child b")) }

test "the order merges equal parts, and adds spares and whole reels" {
  tab = open_order()
  expect table_rows(tab) == [
    "4.7 kΩ · 0402 · 1% Resistor R1–R5 Kept apart from an equal value by its ratings | 10,250 4×1,500 + 5×600 + 5×250 | 308 |  | 20,000 2 reels",
    "4.7 kΩ · 0402 · 5% Resistor R6 Kept apart from an equal value by its ratings | 600 1×600 | 50 |  | 10,000 1 reel",
    "NE555 · SOIC-8 IC U1 | 1,750 1×1,500 + 1×250 | 18 |  | 1,768 by the piece",
  ]
  expect tab.texts(css(".totals dd")) == ["2,350", "12,600", "376", "18,792", "31,768"]
  expect tab.is_visible("3 lines")
}

test "it follows the boards, the spares and the reel sizes that are chosen" {
  tab = open_order()
  enter(tab, "Boards of Pro", "0")
  expect quantities(tab) == ["10,000", "1,768"]
  enter(tab, "Reel size of 4.7 kΩ · 0402 · 1%", "1")
  enter(tab, "Percent of spare passives", "10")
  enter(tab, "At least this many spare other parts", "40")
  expect quantities(tab) == ["7,975", "1,790"]
  enter(tab, "At least this many spare passives", "1000")
  enter(tab, "Percent of spare other parts", "4")
  tab.reload()
  go_to(tab, "Order")
  expect quantities(tab) == ["8,250", "1,820"]
  enter(tab, "Reel size of 4.7 kΩ · 0402 · 1%", "")
  expect tab.value("Reel size of 4.7 kΩ · 0402 · 1%") == "10000"
}

test "a number that makes no sense changes nothing" {
  tab = open_order()
  enter(tab, "Reel size of NE555 · SOIC-8", "0")
  enter(tab, "Percent of spare other parts", "-5")
  enter(tab, "Boards of Basic", "many")
  enter(tab, "Boards of Outdoor", "")
  expect quantities(tab) == ["20,000", "10,000", "1,768"]
}

test "the file has the same order" {
  tab = open_order()
  tab.click("Download order")
  expect tab.downloads()[0].name == "Air monitor rev B - order.csv"
    and tab.count(css(".draft")) == 0
  expect csv_rows(tab.downloads()[0].text()) == [
    "Kind|Value|Package|Ratings|Part number|Labels|Per Basic (1500 boards)|Per Pro (600 boards)|Per Outdoor (250 boards)|Placements|Spares|Reel size|Reels|Order quantity",
    "Resistor|4.7 kΩ|0402 (1005 metric)|1%||R1–R5|4|5|5|10250|308|10000|2|20000",
    "Resistor|4.7 kΩ|0402 (1005 metric)|5%||R6|0|1|0|600|50|10000|1|10000",
    "IC|NE555|SOIC-8|||U1|1|0|1|1750|18|1|1768|1768",
  ]
}

test "ratings from a package's cell or a note are shown, and keep parts apart" {
  tab = open_with(
    "Ref,Value,Package,Note\nC1,100n,0402 16V,\nC2,100n,0402/50V,\nD1,LED,0603,red\nD2,LED,0603,green",
    "Ref,X,Y\nC1,0,0\nC2,2,0\nD1,4,0\nD2,6,0",
  )
  go_to(tab, "Order")
  expect table_rows(tab).map(row => Text(row.cut_text(" Kept apart").0)) == [
    "100 nF · 0402 · 16 V Capacitor C1",
    "100 nF · 0402 · 50 V Capacitor C2",
    "LED · 0603 · GREEN Diode D2",
    "LED · 0603 · RED Diode D1",
  ]
}

test "an order with conflicts is a draft" {
  tab = open_tab("/")
  go_to(tab, "Order")
  tab.click("Download order")
  expect tab.downloads()[0].name == "Air monitor rev B - order - DRAFT.csv"
    and tab.count(css(".draft")) == 1
}

test "a line with two reel sizes names them, and the order is a draft until either is typed" {
  (typed, quantity) = each(("5000", "5,000"), ("15000", "15,000"))
  tab = open_with(
    "Ref,Value,Package,Reel\nR1,10k,0402,15000\nR2,10k,0402,5000",
    "Ref,X,Y\nR1,0,0\nR2,2,0",
  )
  go_to(tab, "Order")
  notice = "This order is a draft until you type a reel size for 10 kΩ · 0402."
  expect tab.is_visible(notice) and tab.is_visible("all agreed") and tab.count(css(".draft")) == 0
  expect tab.texts(css("td .problem")) == ["The list gives reels of 5,000 and 15,000."]
  expect quantities(tab) == ["15,000"]
  tab.click("Download order")

  enter(tab, "Reel size of 10 kΩ · 0402", typed)
  expect quantities(tab) == [quantity]
    and not tab.is_visible(notice)
    and tab.count(css("td .problem")) == 0
  tab.click("Download order")
  expect tab.downloads().map(file => Text(file.name.trim_prefix("Air monitor rev B - ")))
    == ["order - DRAFT.csv", "order.csv"]
  [headings, line] = csv_rows(tab.downloads()[0].text()) else panic("the order has one line")
  expect headings.ends_with("|Order quantity|Remark")
  expect line.ends_with("|4700|141|15000|1|15000|The list gives reels of 5,000 and 15,000.")

  enter(tab, "Reel size of 10 kΩ · 0402", "")
  expect tab.is_visible(notice)
}

// What follows is about typed quantities.

const usual_list = "Ref,Value,Package\nR1-R2,10k,0402\nU1,NE555,SOIC-8"
const resistor_field = "Agreed quantity of 10 kΩ · 0402"
const timer_field = "Agreed quantity of NE555 · SOIC-8"

fn open_order_of(list: Str) -> BrowserTab {
  tab = open_two_models(list)
  go_to(tab, "Order")
  tab
}

test "a typed quantity is followed by its line, the totals and the file, until it's cleared" {
  tab = open_order_of(usual_list)
  tab.click("Download order")
  enter(tab, timer_field, "250")
  expect table_rows(tab) == [
    "10 kΩ · 0402 Resistor R1, R2 | 400 2×100 + 2×100 | 50 |  | 10,000 1 reel",
    "NE555 · SOIC-8 IC U1 The quantity was typed as 250. | 200 1×100 + 1×100 | 2 |  | 250 by the piece",
  ]
  expect tab.texts(css(".totals dd")) == ["200", "600", "52", "9,598", "10,250"]
  tab.click("Download order")
  enter(tab, timer_field, "")
  expect quantities(tab) == ["10,000", "202"] and tab.count(css("td .typed")) == 0
  tab.click("Download order")

  [at_first, typed, cleared] = tab.downloads() else panic("there are three files")
  expect typed.name == "order.csv" and cleared.body == at_first.body
  expect csv_rows(typed.text()).map(row => Text(row.cut_last('|').1 else ""))
    == ["Remark", "", "The quantity was typed as 250."]
}

test "its field shows what was typed, and its line the whole reels" {
  written = each("25,000", "25000")
  tab = open_order_of(usual_list)
  enter(tab, resistor_field, written)
  expect table_rows(tab)[0].ends_with("| 30,000 3 reels") and tab.value(resistor_field) == written
  enter(tab, "Reel size of 10 kΩ · 0402", "5000")
  expect table_rows(tab)[0].ends_with("| 25,000 5 reels")
  enter(tab, "Reel size of 10 kΩ · 0402", "4000")
  expect table_rows(tab)[0].ends_with("| 28,000 7 reels") and tab.value(resistor_field) == written
}

fn expect_250_timers(tab: BrowserTab) {
  go_to(tab, "Order")
  expect table_rows(tab)[1].ends_with("| 220 1×100 + 1×120 | 3 |  | 250 by the piece")
  expect tab.value(timer_field) == "250"
}

test "it outlasts more boards, a respelled row, a reload, and Save and Open" {
  tab = open_order_of(usual_list)
  enter(tab, timer_field, "250")
  enter(tab, "Boards of Pro", "120")
  expect_250_timers(tab)
  go_to(tab, "Paste")
  tab.type("Parts list text", "")
  tab.paste("Parts list text", usual_list.replace("U1,NE555,SOIC-8", "U1,ne555,SOIC8"))
  expect_250_timers(tab)
  tab.reload()
  expect_250_timers(tab)
  tab.click("Save")
  other = open_tab("/", browser: "colleague")
  open_saved(other, tab.downloads()[0].body)
  expect_250_timers(other)
}

test "what isn't a quantity is refused with a reason, and the line stays as it was" {
  set_time_limit(120s)
  (range, whole) = (
    "A quantity is from 1 to 100,000,000.",
    "A quantity is a whole number, written as 25000 or 25,000.",
  )
  (written, why) =
    each(("0", range), ("-300", range), ("300.5", whole), ("lots", whole), ("100000001", range))
  tab = open_order_of(usual_list)
  enter(tab, timer_field, "250")
  enter(tab, timer_field, written)
  expect tab.has_text(css(".toast"), why)
  expect quantities(tab) == ["10,000", "250"] and tab.value(timer_field) == "250"
}

test "a line whose part is changed has a blank field" {
  tab = open_order_of(usual_list)
  enter(tab, resistor_field, "20000")
  tab.click("Change 10 kΩ · 0402")
  make_change(tab, [("New part number", "RC0402FR-0710KL")])
  expect quantities(tab) == ["10,000", "202"]
  expect tab.value("{resistor_field} · RC0402FR-0710KL") == ""
}

test "a line with two reel sizes and a typed quantity has both remarks, and is still a draft" {
  tab = open_order_of("Ref,Value,Package,Reel\nR1,10k,0402,5000\nR2,10k,0402,15000")
  enter(tab, resistor_field, "20000")
  expect tab.texts(css("td .problem, td .typed"))
    == ["The list gives reels of 5,000 and 15,000.", "The quantity was typed as 20,000."]
  expect tab.texts(css(".alert"))
    == ["This order is a draft until you type a reel size for 10 kΩ · 0402."]
  expect quantities(tab) == ["30,000"] and tab.value("Reel size of 10 kΩ · 0402") == ""
  enter(tab, "Reel size of 10 kΩ · 0402", "5000")
  expect quantities(tab) == ["20,000"] and tab.count(css(".alert")) == 0
}

test "the page warns while a typed quantity is too few, and orders enough" {
  tab = open_order_of(usual_list)
  enter(tab, timer_field, "250")
  enter(tab, "Boards of Pro", "200")
  expect quantities(tab) == ["10,000", "303"] and tab.value(timer_field) == "250"
  expect tab.texts(css(".alert, td .problem")) == [
    "The quantity that you typed is too few for NE555 · SOIC-8. More are ordered, to cover the placements and spares.",
    "The typed quantity of 250 is too few for the placements and spares, so more are ordered.",
  ]
  enter(tab, "Boards of Pro", "100")
  expect quantities(tab) == ["10,000", "250"] and tab.count(css(".alert, td .problem")) == 0
}

test "two tabs each keep the quantity that the other types" {
  tab = open_order_of(usual_list)
  other = open_tab("/")
  go_to(other, "Order")
  tab.type(timer_field, "250")
  enter(other, resistor_field, "20000")
  tab.press("enter")
  expect quantities(tab) == ["20,000", "250"] and quantities(other) == ["20,000", "250"]
}

test "on a phone the field is in sight, and holds the largest quantity" {
  tab = open_order_of(usual_list)
  tab.resize(360, 740)
  field = tab.bounding_box(timer_field)
  expect field.x >= 0.0 and field.x + field.width <= 360.0
  enter(tab, timer_field, "100,000,000")
  expect tab.texts(css("td strong")) == ["Order 10,000", "Order 100,000,000"]
  expect not tab.overflows_horizontally(timer_field) and not tab.overflows_horizontally(css("html"))
}
