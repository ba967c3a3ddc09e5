// Checks that a final order has the very value that the list asked for.
import ../small_boards { board, bought }

test "a comma after a size isn't a decimal point" {
  (row, part) = each(
    ("R1\tRES,0402,10K,1%", "10 kΩ · 0402 · 1%"),
    ("R1\tRES,100,0402", "100 Ω · 0402"),
    ("C1\tCAP,0402,100nF,16V", "100 nF · 0402 · 16 V"),
    ("C1\t100nF,0402,16V", "100 nF · 0402 · 16 V"),
  )
  expect bought("Ref\tValue\tPackage\n{row}\t0402") == [part]
}

test "milliohms don't become megohms" {
  expect bought("Ref,Value,Package\nRS1,10mΩ,2512\nRS2,10MΩ,2512\nL1,10u 50mohm,1210")
    == ["10 µH · 1210 · 50mOHM", "10MΩ · 2512", "10mΩ · 2512"]
}

test "a part with a blank Value is named by its Comment" {
  expect bought(
    "Ref,Comment,Description,Value\nU1,AP2112-3.3,LDO,\nU2,AP2112-1.8,LDO,\nU3,DNP,LDO,"
  ) == ["AP2112-1.8 · LDO", "AP2112-3.3 · LDO"]
}

test "a multiplier in the value's heading isn't passed over" {
  (heading, is_final) = each(
    ("Value (kΩ)", false),
    ("Value (K)", false),
    ("數值（mohm）", false),
    ("Value (Ω)", true),
    ("Value (typ)", true),
  )
  expect board("Ref,{heading},Package\nR1,10,0402").is_order_final() == is_final
}

// What follows writes a part as a stock system does, with only commas between its words.

table Field | resistor: Str | capacitor: Str {
  idle      | "RES"         | "CAP"
  size      | "0402"        | "0402"
  tolerance | "0,5%"        | "10%"
  limit     | "1/16W"       | "6V3"
  material  | "50ppm"       | "NP0"
}

// The fields that come before and after the value, in the order that they were drawn in.
data Stocked { before: Set<Field>, after: Set<Field> }

fn Stocked.words(self, value: Str, is_resistor: Bool) -> List<Text> {
  before = @before.keys().filter(field => not @after.has(field))
  before.map(field => field.text(is_resistor))
    + [Text(value)]
    + @after.keys().map(field => field.text(is_resistor))
}

fn Field.text(self, is_resistor: Bool) -> Text {
  if is_resistor { @resistor } else { @capacitor }
}

test "commas between a cell's words do what spaces do, in the list and in the layout" (
  stocked: Stocked,
) {
  (label, value, other) =
    each(("R1", "10K", "1K"), ("R1", "4k7", "1K"), ("R1", "4,7K", "1K"), ("C1", "100nF", "1nF"))
  words = stocked.words(value, label == "R1")
  list = "Ref\tValue\tPackage\n{label}\t{words.join(",")}\t0402"
  expect board(list).is_order_final()
  expect bought(list) == bought(list.replace(words.join(","), words.join(" ")))

  layout = "Ref\tX\tY\tValue\n{label}\t0\t0\t{words.join(",")}"
  expect board(list, positions: layout).is_order_final()
  expect not board(list, positions: layout.replace(value, other)).is_order_final()
}

// And this writes two rows that differ in just one thing.

table Difference | heading: Str | one: Str    | other: Str {
  multiplier     | "Value"      | "10m"       | "10M"
  ohms           | "Value"      | "2m5Ω 1%"   | "2M5Ω 1%"
  spelled        | "Value"      | "10 mOhm"   | "10 MOhm"
  lettered       | "Value"      | "5mR/1%"    | "5MR/1%"
  resistance     | "Rating"     | "50mΩ"      | "50MΩ"
  described      | "Value"      | "1k 1mohm"  | "1k 1Mohm"
  metric         | "Package"    | "0402"      | "0402 (Metric)"
  chinese        | "Package"    | "0603 英制" | "公制 0603"
  comment        | "Comment"    | "1k"        | "2k"
}

test "two rows that differ are never one line of a final order" (difference: Difference) {
  letters = each("R", "RS", "L", "FB", "U")
  headings: List<Text> = ["Value", "Package", "Rating", "Comment", "Description"]
  rows = [(1, difference.one), (2, difference.other)].map(((number, cell)) => {
    var cells: List<Text> = ["", "0402", "", "", "1k"]
    cells[headings.find(difference.heading) else panic("it's a heading")] = cell
    "{letters}{number}\t{cells.join("\t")}"
  })

  done = board("Ref\t{headings.join("\t")}\n{rows.join("\n")}")
  expect not done.is_order_final() or done.order.size == 2
}

test "a bare number under a unit is never ordered as another value" {
  unit = "{each("m", "", "k", "K", "M", "meg")}{each("", "Ω", "ohm", " Ohms", "R", "歐姆")}"
  headed = board("Ref,Value {each("(*)", "（*）", "( * )").replace("*", unit)},Package\nR1,10,0402")
  if headed.is_order_final() {
    expect [headed.order[0].part.text()] == bought("Ref,Value,Package\nR1,10{unit},0402")
  }
}
