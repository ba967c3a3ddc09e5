// Checks that a part is ordered with all of its ratings, wherever they're written, or else that a
// person is asked.
import ../outcome { Outcome }
import ../small_boards {
  Gap, board, bought, machine_rows, ordered, side_by_side, two_models, verdicts_of,
}

test "a rating beside the package is ordered" {
  done = board("""
    Ref,Value,Package
    C1,100n,0402 16V
    C2,100n,0402/50V
    C3,100n 16V,0402
    C4,100n 16V,C_0402_1005Metric
    """)
  expect ordered(done) == [
    "100 nF · 0402 · 16 V | C1, C3, C4 | 300 50 10000",
    "100 nF · 0402 · 50 V | C2 | 100 50 10000",
  ]
  expect done.is_order_final()
}

test "so is a tolerance or a material" {
  done = board("Ref,Value,Package\nR1,1k,0402 1%\nR2,1k,0402 5%\nC1,1u,1206 tantalum\nC2,1u,1206")
  expect done.order.map(line => line.part.text())
    == ["1 kΩ · 0402 · 1%", "1 kΩ · 0402 · 5%", "1 µF · 1206", "1 µF · 1206 · TANTALUM"]
}

test "fuses and LEDs are told apart by their notes" {
  done = board("""
    Ref,Value,Package,Note
    F1,PTC,1206,500mA
    F2,PTC,1206,2A
    F3,PTC,1206,0.5A
    D1,LED,0603,red
    D2,LED,0603,green
    D3,LED,0603,near the switch
    """)
  expect ordered(done) == [
    "LED · 0603 | D3 | 100 2 4000",
    "LED · 0603 · GREEN | D2 | 100 2 4000",
    "LED · 0603 · RED | D1 | 100 2 4000",
    "PTC · 1206 · 2 A | F2 | 100 2 4000",
    "PTC · 1206 · 500 mA | F1, F3 | 200 2 4000",
  ]
  expect done.is_order_final()
  expect machine_rows(done) == [
    "D1,0.00,0.00,,Top,LED RED,0603",
    "D2,0.00,0.00,,Top,LED GREEN,0603",
    "D3,0.00,0.00,,Top,LED,0603",
    "F1,0.00,0.00,,Top,PTC 500 mA,1206",
    "F2,0.00,0.00,,Top,PTC 2 A,1206",
    "F3,0.00,0.00,,Top,PTC 500 mA,1206",
  ]
}

test "a part with two voltages or two tolerances is a conflict" {
  expect bought("Ref,Value\nC1,1u 50V", positions: "Ref,X,Y,Footprint\nC1,0,0,C_0402_16V")
    == ["C1 Ratings disagree. The list says 50 V, but the layout says 16 V."]
  expect bought("Ref,Value,Package,Tol\nR1,10k 1%,0402,5%")
    == ["R1 Row isn't clear. It's rated both 1% and 5%."]
}

test "but not one of a kind that may have two" {
  expect bought("Ref,Value,Package\nL1,10u 2A 3A,1210\nRT1,10k 1% 3%,0402")
    == ["10 kΩ · 0402 · 1%, 3%", "10 µH · 1210 · 2 A, 3 A"]
}

test "a rating that a note gives one label isn't given to the whole row" {
  done = Outcome(two_models("""
    Ref,Value,Package,Note
    D1-D2,LED,0603,D1 red; D2 green
    F1-F2,PTC,1206,F2 2A
    D3,LED,0603,D3 red
    D4-D5,LED,0603,red; omit D5 on basic
    """))
  expect side_by_side(done) == [
    "D1: conflict | conflict",
    "D2: conflict | conflict",
    "D3: LED · 0603 · RED | LED · 0603 · RED",
    "D4: LED · 0603 · RED | LED · 0603 · RED",
    "D5: empty | LED · 0603 · RED",
    "F1: conflict | conflict",
    "F2: conflict | conflict",
  ]
  expect verdicts_of(done)[0].ends_with("Give each part a row of its own.")
  expect ordered(done) == ["LED · 0603 · RED | D3–D5 | 500 5 4000"] and not done.is_order_final()
}

test "a note may name a label if it gives the part no rating" {
  row = each("D1-D2,LED red,,D1 near edge", "F1-F2,PTC,MF-R,F2 2A", "R1-R2,1k 1%,,R2 must be 1%")
  expect board("Ref,Value,MPN,Note,Package\n{row},0603").is_order_final()
}

// What follows writes a capacitor's ratings into any cells that the page uses.

table Rating | written: Str | read: Str {
  tolerance  | "±10%"       | "10%"
  low        | "6V3"        | "6.3 V"
  high       | "50 V"       | "50 V"
  power      | "1/4W"       | "250 mW"
  stable     | "NP0"        | "C0G"
  tantalum   | "tantalum"   | "TANTALUM"
}

table Case | written: Str                      | read: Str {
  plain    | "0402"                            | "0402"
  short    | "402"                             | "0402"
  both     | "1206 (3216 Metric)"              | "1206"
  named    | "Capacitor_SMD:C_0402_1005Metric" | "0402"
  leaded   | "Radial"                          | "RADIAL"
  can      | "CP_Elec_6.3x5.4"                 | "CP_ELEC_6.3X5.4"
}

type Cell = value | before_package | after_package | ratings

// A row that `leaves_package` to the layout has that cell written there instead.
data Capacitor { case: Case, ratings: Map<Rating, Cell>, gap: Gap, leaves_package: Bool }

fn Capacitor.written_in(self, cell: Cell) -> List<Text> {
  @ratings.keys().filter(each => @ratings[each] == cell).map(each => Text(each.written))
}

fn Capacitor.package(self) -> Text {
  (@written_in(:before_package) + [Text(@case.written)] + @written_in(:after_package)).join(
    @gap.text
  )
}

fn Capacitor.row(self) -> Text {
  value = ([Text("1u")] + @written_in(:value)).join(@gap.text)
  "{value}\t{if @leaves_package { "" } else { @package() }}\t{@written_in(:ratings).join(" ")}"
}

fn Capacitor.footprint(self) -> Text {
  if @leaves_package { @package() } else { @case.written }
}

fn Capacitor.part(self) -> Text {
  ratings = Rating.all.filter(each => @ratings.has(each)).map(each => Text(each.read)).join(", ")
  "1 µF · {@case.read}{if ratings == "" { "" } else { " · {ratings}" }}"
}

test "a part is ordered with all of its ratings, in whichever cells they're written" (
  first: Capacitor,
  second: Capacitor,
) {
  done = board(
    "Ref\tValue\tPackage\tRating\nC1\t{first.row()}\nC2\t{second.row()}",
    positions: "Ref\tX\tY\tFootprint\nC1\t0\t0\t{first.footprint()}\nC2\t0\t0\t{second.footprint()}",
  )

  // One with two voltages is reported instead.
  sound = [first, second].filter(each => not (each.ratings.has(:low) and each.ratings.has(:high)))
  expect done.is_order_final() == (sound.size == 2)
  expect Set.of(done.order.map(line => line.part.text())) == Set.of(sound.map(each => each.part()))
}

// And this writes ratings into prose, as people do.

table Mention | written: Str | read: Str | is_color: Bool {
  tolerance   | "±5%"        | "5%"      | false
  voltage     | "3V3"        | "3.3 V"   | false
  power       | "1/8W"       | "125 mW"  | false
  current     | "0.5 A"      | "500 mA"  | false
  capitals    | "750MA"      | "750MA"   | false
  amber       | "Amber"      | "AMBER"   | true
  white       | "white"      | "WHITE"   | true
  blue        | "藍"         | "藍"      | true
}

table Wording | before: Str  | after: Str {
  bare        | ""           | ""
  sentence    | "Must be "   | "."
  bracketed   | "near U1A (" | ")"
  headed      | "type:"      | "!"
  hyphenated  | "spec-"      | "-rated"
  chinese     | "規格"       | "。"
}

fn Wording.of(self, text: Str) -> Text { "{@before}{text}{@after}" }

test "a part that has only a name is ordered with just the ratings in its note" (
  mentions: Map<Mention, Wording>,
  is_led: Bool,
  variant: Mention,
) {
  // The variant is named like a rating, and the note names it too.
  said = Mention.all.filter(each => mentions.has(each) and each != variant)
  note = said.map(each => mentions[each].of(each.written)) + ["{variant.written} only"]
  row = if is_led { "D1\tLED" } else { "F1\tPTC" }
  done = board("Ref\tValue\tNote\n{row}\t{note.join("; ")}", variant: variant.written)
  expect done.is_order_final()
  expect done.order[0].part.ratings.map(rating => rating.text())
    == said.filter(each => is_led or not each.is_color).map(each => Text(each.read))
}

test "a number's rating in prose is either ordered or reported" (wording: Wording) {
  column = each("Note", "Description")
  rating = each(Mention.tolerance, :voltage, :power)
  done = board("Ref\tValue\tPackage\t{column}\nC1\t1u\t0402\t{wording.of(rating.written)}")
  expect not done.is_order_final() or done.order[0].part.ratings_text() == rating.read
}

// And this gives a rating to one label of a row, or to all of them.

// The label goes in place of the star, and the rating in place of the hash.
const for_one_label: List<Text> = [
  "* #", "*: #", "*=#", "* - #", "*-#", "*.#", "*_#", "# (*)", "# for *", "*, #", "#; * near edge",
  "*為#", "*用#。", "* #; omit * on basic", "pro only; * #",
]

const for_all_labels: List<Text> = [
  "#",
  "#; near U9",
  "#; like D29 and LED1",
  "#; omit * on basic",
  "#, * pro only",
  "#; * DNP",
]

test "a row is a conflict if its note may give a rating to just one label, and else is final" {
  (labels, named, value, rating) = each(
    ("D1-D2", "D2", "LED", "red"),
    ("D1-D3", "d1-d2", "LED", "綠"),
    ("F1 F2", "F1", "PTC", "2A"),
    ("D1 J1", "D1", "LED", "red"),
    ("LED_A LED_B", "LED_B", "LED", "red"),
  )
  for wording in for_one_label + for_all_labels {
    note = wording.replace("*", named).replace("#", rating)
    done = Outcome(two_models("Ref\tValue\tPackage\tNote\n{labels}\t{value}\t0603\t{note}"))
    on_pro = done.builds[1].positions.map(position => position.verdict)
    if for_one_label.has(wording) {
      expect (note, on_pro.all(verdict => verdict is :conflict(_))) == (note, true)
    } else if not (named.has('_') and wording.contains("* ")) {
      // An instruction can't name a label that has an underscore.
      expect (note, done.is_order_final()) == (note, true)
    }
  }
}
