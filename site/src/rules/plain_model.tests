// Writes untidy sources from tidy data, and works out each verdict from that data alone. It follows
// README.md, and calls none of the page's code.

pub table Model | title: Str {
  basic         | "Basic"
  pro           | "Pro"
  deluxe        | "豪華版"
}

pub table Family | letter: Str | title: Str  | rating: Str | rating_read: Str | is_passive: Bool {
  capacitor      | "C"         | "Capacitor" | "50V"       | "50 V"           | true
  diode          | "D"         | "Diode"     | "0.2A"      | "200 mA"         | false
  resistor       | "R"         | "Resistor"  | "±1%"       | "1%"             | true
  circuit        | "U"         | "IC"        | "3V3"       | "3.3 V"          | false
}

// A value as the list and the layout spell it, and as people and machines are given it.
data Value { listed: Text, laid_out: Text, read: Text, for_machine: Text }

fn Family.value(self, is_high: Bool) -> Value {
  (listed, laid_out, read, for_machine) = match (self, is_high) {
    (:capacitor, false) => ("0.1uF", "100n", "100 nF", "100 nF")
    (:capacitor, true) => ("2u2", "2200nF", "2.2 µF", "2.2 uF")
    (:diode, false) => ("bat54", "D_Schottky", "BAT54", "BAT54")
    (:diode, true) => ("1N4148", "D_Small", "1N4148", "1N4148")
    (:resistor, false) => ("4k7", "4700", "4.7 kΩ", "4.7 kohm")
    (:resistor, true) => ("1M", "1000K/5%", "1 MΩ", "1 Mohm")
    (:circuit, false) => ("lm321", "OpAmp", "LM321", "LM321")
    (:circuit, true) => ("TLV700", "LDO", "TLV700", "TLV700")
  }

  Value { listed, laid_out, read, for_machine }
}

// `fine_pads` is what a part gets if it leaves its package to the footprint of `fine`.
pub table Case | listed: Str | footprint: Str      | read: Str    | in_full: Str         | reel: Int {
  tiny         | "402"       | "X_0402_1005Metric" | "0402"       | "0402 (1005 metric)" | 10_000
  big          | "0805"      | "2012Metric"        | "0805"       | "0805 (2012 metric)" | 4000
  leaded       | "sot23-5"   | "Package:SOT-23-5"  | "SOT-23-5"   | "SOT-23-5"           | 3000
  fine         | "QFN16"     | "QFN-16-1EP"        | "QFN-16"     | "QFN-16"             | 1
  fine_pads    | ""          | "QFN-16-1EP"        | "QFN-16-1EP" | "QFN-16-1EP"         | 1
}

fn Family.case(self, is_large: Bool) -> Case {
  if self == :circuit {
    return if is_large { :fine } else { :leaded }
  }

  if is_large { :big } else { :tiny }
}

// With so few labels, rows often overlap.
pub type Number = Int where 1 <= it <= 3
pub data Label { family: Family, number: Number }

pub fn Label.text(self) -> Text { "{@family.letter}{@number}" }

pub fn all_labels() -> List<Label> {
  Family.all.flat_map(family => [1, 2, 3].map(number => Label { family, number }))
}

pub data Item { family: Family, is_high: Bool, case: Case?, is_rated: Bool, has_number: Bool }

// The value, the package, the ratings and the part number.
pub fn Item.cells(self) -> Text {
  rating = if @is_rated { @family.rating_read } else { "" }
  number = if @has_number { "PN-7" } else { "" }
  "{@family.value(@is_high).read}|{@case?.in_full else ""}|{rating}|{number}"
}

pub fn Item.machine_cells(self) -> Text {
  rating = if @is_rated { " {@family.rating_read}" } else { "" }
  number = if @has_number { " PN-7" } else { "" }
  "{@family.value(@is_high).for_machine}{rating}{number}|{@case?.read else ""}"
}

pub fn Item.text(self) -> Text {
  pieces: List<Text> = [
    @family.value(@is_high).read,
    @case?.read else "",
    if @is_rated { @family.rating_read } else { "" },
    if @has_number { "PN-7" } else { "" },
  ]
  pieces.filter(piece => piece != "").join(" · ")
}

pub type Remark =
  | nothing
  | aside
  | omit_everywhere
  | omit_on(Model)
  | omit_last_on(Model)
  | only_on(Model)
  | fit_on(Model)
  | value_on(Model, is_high: Bool)
  | both_on(Model)
  | misspelled

pub type Slip = struck_out | miscounted | no_package
pub type RatingIn = column | package | note

pub table Reel | written: Str | size: Int {
  short        | "250"        | 250
  counted      | "250 pcs"    | 250
  long         | "2.5K"       | 2500
}

pub data Row {
  family: Family,
  from: Number,
  to: Number,
  is_high: Bool,
  is_large: Bool,
  rating: RatingIn?,
  has_number: Bool,
  reel: Reel?,
  remark: Remark,
  slip: Slip?,
  is_terse: Bool,
}

fn Row.has(self, label: Label) -> Bool {
  label.family == @family and min(@from, @to) <= label.number <= max(@from, @to)
}

fn Row.note(self) -> Text {
  match @remark {
    :nothing => ""
    :aside => "near the edge"
    :omit_everywhere => if @is_terse { "不上件" } else { "do not fit" }
    :omit_on(model) => if @is_terse { "{model.title}: DNP" } else { "omit on {model.title} model" }
    :omit_last_on(model) => "omit {@family.letter}{max(@from, @to)} on {model.title}"
    :only_on(model) => if @is_terse { "僅{model.title}" } else { "{model.title} only" }
    :fit_on(model) => "fit on {model.title}"
    :value_on(model, is_high) =>
      "{if @family.is_passive { @family.value(is_high).listed } else { "22k" }} on {model.title}"
    :both_on(model) => "DNP; {model.title} only"
    :misspelled => "omit on lite"
  }
}

fn Row.text(self) -> Text {
  (letter, from, to) = (@family.letter, min(@from, @to), max(@from, @to))
  package = if @slip == :no_package { "" } else { @family.case(@is_large).listed }
  cells: List<Text> = [
    if @is_terse { "{letter.lower_ascii()}{from}~{to}" } else { "{letter}{from} - {letter}{to}" },
    "{to - from + (if @slip == :miscounted { 2 } else { 1 })}",
    "{@family.value(@is_high).listed}{if @slip == :struck_out { "/NC" } else { "" }}",
    "{package} {if @rating == :package { @family.rating } else { "" }}",
    if @rating == :column { @family.rating } else { "" },
    if @has_number { "pn-7" } else { "" },
    @reel?.written else "",
    "{@note()}{if @rating == :note { "; must be {@family.rating}" } else { "" }}",
  ]
  "{cells.join("\t")}\n"
}

pub fn list_text(rows: [Row]) -> Text {
  "Ref\tQty\tValue\tPackage\tRating\tMPN\tReel\tNote\n" + rows.map(row => row.text()).join("")
}

// A row of the layout, which may leave out its footprint or its value.
pub data Pads {
  label: Label,
  is_large: Bool?,
  is_high: Bool?,
  is_readable: Bool = true,
  is_marked: Bool = false,
}

pub type Flaw = missing | doubled | unreadable | other_footprint | other_value | bare | marked

// The layout agrees with the first row that names each label, except where it has a flaw.
pub fn layout_for(rows: [Row], flaws: Map<Label, Flaw>) -> List<Pads> {
  all_labels().flat_map(label => {
    row = rows.first_where(each => each.has(label))
    pads = Pads { label, is_large: row?.is_large, is_high: row?.is_high }
    found: List<Pads> = match flaws.get(label) {
      none => if row is none { [] } else { [pads] }
      some(:missing) => []
      some(:doubled) => [pads, pads]
      some(:unreadable) => [Pads { ..pads, is_readable: false }]
      some(:other_footprint) => [Pads { ..pads, is_large: pads.is_large != true }]
      some(:other_value) => [Pads { ..pads, is_high: pads.is_high != true }]
      some(:bare) => [Pads { ..pads, is_large: none, is_high: none }]
      some(:marked) => [Pads { ..pads, is_marked: true }]
    }

    found
  })
}

// X, Y, the rotation and the side. No two labels have the same place.
pub fn Label.place(self) -> Text {
  "{@number}.25|{Int(@family)}.50|{@number * 90}|{if @number == 2 { "Bottom" } else { "Top" }}"
}

fn Pads.text(self) -> Text {
  footprint = @is_large.map(is_large => Text(@label.family.case(is_large).footprint)) else ""
  value = @is_high.map(is_high => @label.family.value(is_high).laid_out) else ""
  mark = if @is_marked { "/NC" } else { "" }
  "{@label.text()}|{if @is_readable { "" } else { "?" }}{@label.place()}|{footprint}|{value}{mark}\n"
}

pub fn layout_text(layout: [Pads]) -> Text {
  "Ref|X|Y|Rot|Side|Footprint|Value\n" + layout.reversed().map(pads => pads.text()).join("")
}

fn Row.omits(self, label: Label, model: Model) -> Bool {
  match @remark {
    :omit_everywhere => true
    :omit_on(named) if named == model => true
    :omit_last_on(named) if named == model and label.number == max(@from, @to) => true
    :both_on(named) => named != model
    :only_on(_) | :fit_on(_) | :misspelled => false
    else => @slip == :struck_out and not @names(model)
  }
}

fn Row.names(self, model: Model) -> Bool {
  @remark == :only_on(model) or @remark == :fit_on(model) or @value_for(model) is not none
}

fn Row.value_for(self, model: Model) -> Bool? {
  if @remark is :value_on(named, is_high) and named == model { is_high } else { none }
}

// What a row asks for at a label, if anything.
pub fn Row.item(self, label: Label, model: Model, layout: [Pads]) -> Item? {
  if not @has(label) or @omits(label, model) { return none }
  if @remark is :only_on(named) and named != model { return none }
  is_high = if @family.is_passive { @value_for(model) else @is_high } else { @is_high }
  var case: Case? = @family.case(@is_large)
  if @slip == :no_package {
    pads = layout.first_where(each => each.label == label)
    case = if pads?.is_large is some(is_large) { @family.case(is_large) } else { none }
    if case == :fine { case = :fine_pads }
  }

  Item {
    family: @family,
    is_high,
    case,
    is_rated: @is_rated(),
    has_number: @has_number and is_high == @is_high,
  }
}

fn Row.is_rated(self) -> Bool {
  if @rating == :note { not @family.is_passive and not @has_number } else { @rating is not none }
}

fn Row.doubts(self, item: Item, model: Model) -> List<Text> {
  is_bare_number = @family.is_passive and not item.has_number
  reasons([
    (@slip == :miscounted, "quantity"),
    (@slip == :struck_out and @names(model), "struck out"),
    (@remark is :misspelled | :both_on(_), "note"),
    (@remark is :fit_on(named) and named != model, "note"),
    (@value_for(model) is not none and not @family.is_passive, "value"),
    (is_bare_number and @rating == :note, "rating"),
    (is_bare_number and item.case is none, "package"),
  ]).map(why => "Row isn't clear: {why}")
}

// Every row that has a part number has the same one, which may stand for only one number.
fn Row.number_doubts(self, rows: [Row]) -> List<Text> {
  numbered = rows.filter(row => row.has_number and row.family.is_passive)
  values = Set.of(numbered.map(row => row.family.value(row.is_high).read)).keys().sorted()
  reasons([(numbered.has(self) and values.size > 1, "Row isn't clear: {values.join(" ")}")])
}

// Whether the layout agrees with the row's own part, or with the one in its note.
fn Row.suits(self, pads: Pads) -> Bool {
  // The layout's high resistor is 5%, and the list's tolerance is 1%.
  if @family == :resistor and pads.is_high == true and @is_rated() { return false }
  values = [@is_high] + Model.all.filter_map(model => @value_for(model))
  values.any(is_high => pads.is_high != (not is_high))
}

fn reasons(checks: List<(Bool, Text)>) -> List<Text> {
  checks.filter(check => check.0).map(check => check.1)
}

// A reason is a problem's title, and perhaps a colon and its details.
pub data Clash { reasons: List<Text>, options: List<Item> }

// The order of the rows doesn't matter to an answer.
pub fn Clash.sorted(self) -> Clash {
  Clash { reasons: @reasons.sorted(), options: @options.sorted_by(item => item.cells()) }
}

pub type Finding = fitted(Item) | empty | clash(Clash)

// It's none for a label that neither source has.
pub fn finding(rows: [Row], layout: [Pads], label: Label, model: Model) -> Finding? {
  places = layout.filter(pads => pads.label == label)
  naming = rows.filter(row => row.has(label))
  if places.is_empty() and naming.is_empty() { return none }

  wanting = naming.filter(row => row.item(label, model, layout) is not none)
  items = naming.filter_map(row => row.item(label, model, layout))
  is_refused = naming.any(row => row.omits(label, model))
  unplaced = reasons([
    (places.size > 1, "On the board twice"),
    (places is [only] and not only.is_readable, "Position can't be read"),
  ])
  var found = unplaced + reasons([
    (naming.is_empty(), "Not in the parts list"),
    (items.size > 1, "Listed more than once"),
    (is_refused and wanting.any(row => not row.names(model)), "Both fitted and omitted"),
    (places.is_empty() and not items.is_empty(), "Not on the board"),
  ])
  for at, row in wanting {
    found.append(row.doubts(items[at], model) + row.number_doubts(rows))
    [pads] = places else continue
    is_at_odds = label.family.is_passive and not naming.any(each => each.suits(pads))
    found.append(reasons([
      (row.slip != :no_package and pads.is_large == (not row.is_large), "Wrong footprint"),
      (is_at_odds and pads.is_high != items[at].is_high, "Values disagree: {items[at].is_high}"),
      (is_at_odds and pads.is_high == items[at].is_high, "Ratings disagree"),
    ]))
  }

  is_always_wanted =
    Model.all.all(each => naming.any(row => row.item(label, each, layout) is not none))
  if places is [pads] and pads.is_marked and is_always_wanted {
    found.push("Not fitted in the layout")
  }

  if not found.is_empty() {
    return :clash(Clash { reasons: found, options: if unplaced.is_empty() { items } else { [] } })
  }

  if items.first() is some(item) { :fitted(item) } else { :empty }
}

// What follows is about what a person has seen of a position's rows, when they answer for it.

type Order = never | not_here | other_model | here | value(is_high: Bool)

pub data Seen { unclear: Set<Text>, orders: List<Order> }

pub fn Seen.new(rows: [Row], layout: [Pads], label: Label, model: Model) -> Seen {
  var seen = Seen { unclear: Set(), orders: [] }
  for row in rows.filter(each => each.has(label)) {
    seen.orders.append(row.orders(label, model))
    item = row.item(label, model, layout) else continue
    doubts = row.doubts(item, model) + row.number_doubts(rows)
    if doubts.any(why => not why.ends_with("package")) {
      cells = row.text().split('\t').list().map(cell => Text(cell))
      seen.unclear.add((cells[2..6].list() + [cells[7]]).join("|"))
    }
  }

  if rows.any(row => row.item(label, model, layout) is not none) {
    seen.orders.retain(order => order != :other_model)
  }

  seen
}

fn Row.orders(self, label: Label, model: Model) -> List<Order> {
  noted: List<Order> = match @remark {
    :omit_everywhere => [:never]
    :omit_on(_) | :omit_last_on(_) if Row { ..self, slip: none }.omits(label, model) => [:not_here]
    :only_on(named) => [if named == model { :here } else { :other_model }]
    :both_on(named) => [:never, if named == model { :here } else { :other_model }]
    :fit_on(named) if named == model => [:here]
    :value_on(named, is_high) if named == model and @family.is_passive => [:value(is_high)]
    else => []
  }

  if @slip == :struck_out { noted + [:never] } else { noted }
}

// Whether a choice that was made on this still stands.
pub fn Seen.holds(self, choice: Item?, now: Seen) -> Bool {
  now.unclear == @unclear
    and now.orders.all(
      order => @orders.has(order) or match order {
        :never | :not_here | :other_model => choice is none
        :here => choice is not none
        :value(is_high) => choice?.is_high == is_high
      }
    )
}

// What follows is about changes by hand.

// What the form is given for a part. With no size, its package is left blank.
pub data Wanted { is_high: Bool, is_large: Bool?, is_rated: Bool, has_number: Bool }

// The value, the package, the ratings and the part number, as they're typed.
pub fn Wanted.fields(self, family: Family) -> List<Text> {
  [
    family.value(@is_high).listed,
    @is_large.map(is_large => Text(family.case(is_large).listed)) else "",
    if @is_rated { family.rating } else { "" },
    if @has_number { "pn-7" } else { "" },
  ]
}

pub fn Wanted.item(self, family: Family) -> Item {
  case = @is_large.map(is_large => family.case(is_large))
  Item { family, is_high: @is_high, case, is_rated: @is_rated, has_number: @has_number }
}

// The part that a change puts at a label, or none if that's refused.
pub fn Item.at(self, label: Label, layout: [Pads]) -> Item? {
  places = layout.filter(pads => pads.label == label)
  if places.size > 1 or places.any(pads => not pads.is_readable) { return none }
  if @case is not none { return self }
  if places.first()?.is_large is some(is_large) {
    return Item {
      ..self,
      case: if @family.case(is_large) == :fine { :fine_pads } else { @family.case(is_large) },
    }
  }

  if @family.is_passive and not @has_number { none } else { self }
}

pub fn Item.needs_confirming(self, label: Label, layout: [Pads]) -> Bool {
  is_large = layout.first_where(pads => pads.label == label)?.is_large else return false
  @case?.footprint != @family.case(is_large).footprint
}

// What a change remembers.
pub data Memory { finding: Finding, sizes: List<Bool?>, is_placed: Bool }

pub fn Memory.new(finding: Finding, label: Label, layout: [Pads]) -> Memory {
  places = layout.filter(pads => pads.label == label)
  Memory {
    finding: match finding {
      :clash(clash) => :clash(Clash {
        reasons: Set.of(clash.reasons).keys().sorted(),
        options: Set.of(clash.options).keys().sorted_by(item => item.cells()),
      })
      else => finding
    },
    sizes: places.map(pads => pads.is_large),
    is_placed: places is [pads] and pads.is_readable,
  }
}

pub data Changed { item: Item?, memory: Memory, seen: Seen }

pub fn Changed.choice(self) -> Finding {
  if @item is some(item) { :fitted(item) } else { :empty }
}

pub fn Changed.verdict(self, now: Memory, said: Seen) -> Finding {
  if (now == @memory and @seen.holds(@item, said)) or now.finding == @choice() { return @choice() }
  :clash(Clash { reasons: ["Sources differ since your change"], options: [] })
}

// How the file of changes words it, without a conflict's details.
pub fn Finding.text(self) -> Text {
  match self {
    :fitted(item) => item.text()
    :empty => "empty"
    :clash(_) => "a conflict"
  }
}
