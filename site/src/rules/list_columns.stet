// Works out from its heading what each column of a parts list holds.
import unicode
import ./amounts
import ./note_words
import ./sheet { Sheet, Snag }
import ./ticks
import ./variants { Variant, word_for }

// The first of these that a list has is its value.
const value_headings: List<Text> = ["value", "val", "數值", "值", "規格", "comment", "part"]

// A heading only has to contain one of these, as "Working voltage" does.
const rating_stems: List<Text> = [
  "rating", "rated", "toler", "volt", "watt", "current", "dielectric", "temperature", "tempco",
  "ppm", "額定", "誤差", "容差", "精度", "耐壓", "電壓", "功率", "材質", "顏色",
]

const number_stems: List<Text> = ["partno", "partnumber", "料號"]

const unread_ticks: Text = "holds ticks, but wasn't read. Head it with a variant's name or “Fitted”, or answer in Compare that it isn't about fitting."

pub type Role =
  | labels
  | quantity
  | value
  | package
  | ratings
  | number
  | description
  | note
  | reel
  | fitted
  | not_fitted
  | variant(name: Text)
  | unused

pub fn role_of(key: Str) -> Role {
  if sheet.label_headings.has(key) { return :labels }
  if value_headings.has(key) { return :value }
  match key {
    "qty" | "quantity" | "count" | "數量" | "用量" => :quantity
    "package" | "pkg" | "footprint" | "pcbfootprint" | "case" | "size" | "封裝" => :package
    "spec" | "tol" | "power" | "color" | "colour" => :ratings
    "mpn" | "pn" | "lcsc" | "lcscpart" | "型號" => :number
    "manufacturerpart" | "manufacturerpn" | "mfrpart" | "mfrpn" | "mfgpart" | "mfgpn" => :number
    "description" | "desc" | "描述" | "說明" | "品名" | "品名規格" => :description
    "note" | "notes" | "remark" | "remarks" | "comments" | "variant" | "variants" | "備註"
      | "備注" => :note
    "reel" | "reelsize" | "reelqty" | "spq" | "包裝數量" | "每捲" => :reel
    "fit" | "fitted" | "populate" | "上件" => :fitted
    "dnp" | "dni" | "donotpopulate" | "不上件" => :not_fitted
    _ if rating_stems.any(stem => key.contains(stem)) => :ratings
    _ if number_stems.any(stem => key.contains(stem)) => :number
    else => :unused
  }
}

pub fn Role.text(self) -> Text? {
  match self {
    :labels => "labels"
    :quantity => "quantity"
    :value => "value"
    :package => "package"
    :ratings => "ratings"
    :number => "part number"
    :description => "description"
    :note | :fitted | :not_fitted | :variant(_) => "variant notes"
    :reel => "reel size"
    :unused => none
  }
}

// Only the first column with one of these roles is used.
fn Role.is_single(self) -> Bool { self is :labels | :quantity | :value | :package | :reel }

pub fn roles_of(headings: [Text], variants: [Variant]) -> List<Role> {
  keys = headings.map(sheet.heading_key)
  value_key = value_headings.first_where(key => keys.has(key))
  var roles = List<Role>()
  for at, key in keys {
    var role = role_of(key)

    // Altium calls the value "Comment", and everyone else means a note by that.
    if role == :value and key != value_key {
      role = if key == "comment" { :note } else { :description }
    }

    if variant_headed(headings[at], variants) is some(variant) and role is :unused | :ratings {
      role = :variant(variant.name)
    }

    roles.push(if role.is_single() and roles.has(role) { :unused } else { role })
  }

  roles
}

// Spaces and hyphens needn't match, but what's in brackets does, as in "Pro (EU)".
fn variant_headed(heading: Str, variants: [Variant]) -> Variant? {
  variants.first_where(each => each.word() == word_for(heading))
    else variants.first_where(each => whole_key(each.name) == whole_key(heading))
}

fn whole_key(heading: Str) -> Text { sheet.heading_key(word_for(heading).replace("(", "")) }

// The columns that may say more than is followed. `rows` are the table's, with no labels wrapped.
pub fn snags(table: Sheet, rows: [sheet.Row], roles: [Role], variants: [Variant]) -> List<Snag> {
  var found = List<Snag>()
  for at in 0..table.headings.size {
    if table.rows.all(row => row.cell(at) == "") { continue }
    has_ticks = roles[at] == :unused and holds_ticks(rows, at)
    loss = loss_in(table, at, roles[at], variants)
      else if has_ticks { unread_ticks } else { continue }
    found.push(Snag {
      line: table.heading_line,
      why: "{table.column_title(at)} {loss}",
      ticks_under: if has_ticks { table.column_name(at) } else { none },
    })
  }

  found
}

// Whether a person has answered that a snag's column isn't about fitting.
pub fn is_answered(snag: Snag, not_about_fitting: [Text]) -> Bool {
  snag.ticks_under is some(heading) and not_about_fitting.has(word_for(heading))
}

// A row whose cells have slipped is reported by itself, and mustn't hide the others' ticks.
fn holds_ticks(rows: [sheet.Row], column: Size) -> Bool {
  ticks.may_choose_parts(rows.filter_map(row => if row.is_misaligned {
    none
  } else {
    Text(row.cell(column))
  }))
}

// What a column's heading may say that isn't followed, as the end of a sentence.
fn loss_in(table: Sheet, column: Size, role: Role, variants: [Variant]) -> Text? {
  if role is :variant(_) { return none }

  // In a heading, nm is a length.
  words = note_words.split(table.headings[column], variants, []).filter(word => word.text != "nm")
  meanings = words.map(word => word.meaning)

  // A variant may be named Value, as a column is.
  if meanings.has(:variant) and (role == :unused or meanings.size > 1) {
    return "may be for one variant. Head it with just that name, or take the name out."
  }

  if role == :value and has_multiplier(table.headings[column]) {
    return "has a unit that isn't used. Write it in each cell instead."
  }

  if role != :unused { return none }
  leaves_off = meanings.has(:omit)
    or (meanings.has(:fit) and table.rows.any(row => ticks.read(row.cell(column)) == :no))
  if leaves_off {
    "may say what's fitted, but wasn't read. Head it “Fitted” or “DNP”."
  } else {
    none
  }
}

// Whether a heading says that its bare numbers aren't in ohms, as "Value (kΩ)" does.
fn has_multiplier(heading: Str) -> Bool {
  plain = unicode.nfkc(heading)
  unit = (plain.cut('(').1 else "").trim_chars(ascii_set(" )"))
  amounts.read("1{unit}", :ohm) is some(one) and one != amounts.read("1", :ohm)
}
