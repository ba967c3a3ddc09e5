// Reads the layout's table of positions.
import ./amounts { Amount }
import ./labels
import ./length_units { LengthUnit }
import ./package_cells
import ./part_reading
import ./parts { Figure }
import ./ratings { is_rating }
import ./sheet { Column, Sheet, Snag }

pub type Millimeters = Decimal(4)
pub type Degrees = Decimal(2)

pub table Side | title: Str {
  top          | "Top"
  bottom       | "Bottom"
}

// `rotation` is none if the table has no column for it.
pub data Place { x: Millimeters, y: Millimeters, rotation: Degrees?, side: Side }

// One row of the table. `place` is none if it couldn't be read. `footprint` is tidy, or is empty if
// the table doesn't give it, and `ratings` are those beside it. `value` is only ever a number.
pub data Spot {
  label: Text,
  line: Size,
  place: Place?,
  footprint: Text = "",
  ratings: List<Figure> = [],
  value: Amount? = none,
}

pub data Layout { columns: List<Column> = [], spots: List<Spot> = [], snags: List<Snag> = [] }

type Role = label | x | y | rotation | side | footprint | value

fn role_of(key: Str) -> Role? {
  if sheet.label_headings.has(key) { return :label }
  match key.cut('[').0 {
    "x" | "posx" | "midx" | "centerx" | "centrex" | "xpos" | "symx" | "x座標" | "x坐標" => :x
    "y" | "posy" | "midy" | "centery" | "centrey" | "ypos" | "symy" | "y座標" | "y坐標" => :y
    "rot" | "rotation" | "angle" | "orientation" | "symrotate" | "角度" => :rotation
    "rotate" | "orient" | "旋轉角度" => :rotation
    "side" | "layer" | "tb" | "mirror" | "symmirror" | "層" | "板面" | "面" => :side
    "topbottom" | "層別" => :side
    "footprint" | "package" | "pattern" | "symname" | "封裝" => :footprint
    "val" | "value" | "comment" | "compvalue" | "數值" => :value
    else => none
  }
}

pub fn read(text: Str) -> Layout {
  if text.is_blank() { return Layout {} }
  found = sheet.read(text, key => role_of(key) == :x, may_be_spaced: true)
  table = found else return without_headings(1)
  if column_of(table, :y) is none { return without_headings(table.heading_line) }

  columns = Columns(table)
  var layout = Layout {
    columns: columns.describe(table),
    snags: columns.snags(table) + table.snags,
  }

  // A board has thousands of rows, and far fewer footprints and values to read.
  var footprints = Map<(Text, parts.Kind), package_cells.Package>()
  var values = Map<(Text, parts.Kind), Amount?>()
  for row in table.rows {
    label = labels.tidy(row.cell(columns.at(:label)))
    if label == "" {
      layout.snags.push(Snag { line: row.line, why: "It has no label." })
      continue
    }

    kind = parts.kind_of(label)
    cell = row.cell(columns.at(:footprint))
    footprint = footprints.get_or_insert_by((cell, kind), () => package_cells.read(cell, kind))
    value = row.cell(columns.at(:value))
    layout.spots.push(Spot {
      label,
      line: row.line,
      place: columns.place_in(row),
      footprint: footprint.name,
      ratings: footprint.ratings.filter(rating => is_rating(rating, kind)),
      value: values.get_or_insert_by((value, kind), () => part_reading.value_in(value, kind)),
    })
  }

  layout
}

fn without_headings(line: Size) -> Layout {
  Layout {
    snags: [
      Snag {
        line,
        why: "The table needs a row of headings, such as Ref, X, Y, Rotation and Side.",
      },
    ],
  }
}

fn column_of(table: Sheet, role: Role) -> Size? {
  table.headings.find_where(heading => role_of(sheet.heading_key(heading)) == role)
}

// `is_mirror` is for a side column that says YES for the bottom, and is blank or NO for the top.
type Columns { by_role: List<Size?>, x_unit: LengthUnit, y_unit: LengthUnit, is_mirror: Bool }

fn Columns.new(table: Sheet) -> Columns {
  own_y_unit = length_units.named_in(heading_of(table, :y))
  x_unit = length_units.named_in(heading_of(table, :x))
    else length_units.above(table)
    else own_y_unit
    else :mm
  Columns {
    by_role: Role.all.map(role => column_of(table, role)),
    x_unit,
    y_unit: own_y_unit else x_unit,
    is_mirror: sheet.heading_key(heading_of(table, :side)).ends_with("mirror"),
  }
}

fn heading_of(table: Sheet, role: Role) -> Text {
  table.headings[column_of(table, role) else return ""]
}

fn Columns.at(self, role: Role) -> Size? { @by_role[Int(role)] }

fn Columns.describe(self, table: Sheet) -> List<Column> {
  var columns = table.headings.map(heading => Column { heading, use: none })
  for role in Role.all {
    at = @at(role) else continue
    columns[at].use = match role {
      :x => "x in {@x_unit.name}"
      :y => "y in {@y_unit.name}"
      else => Text(role.name)
    }
  }

  columns
}

// A unit or a side that's passed over would put parts in the wrong place, so it's reported.
fn Columns.snags(self, table: Sheet) -> List<Snag> {
  var whys = List<Text>()
  for heading in [heading_of(table, :x), heading_of(table, :y)] {
    if length_units.is_unknown_in(heading) {
      whys.push("The unit of “{heading}” isn't mm, mil or inch.")
    }
  }

  for at, heading in table.headings {
    if @at(:side) is none and not @by_role.has(at) and holds_sides(table, at) {
      name = if heading == "" { "Column {at + 1}" } else { "The column “{heading}”" }
      whys.push("{name} holds sides, but wasn't read. Head it “Side”.")
    }
  }

  // A heading's own unit comes first, so then what's above the table doesn't matter.
  var snags = List<Snag>()
  if length_units.named_in(heading_of(table, :x)) is none {
    snags.append(length_units.unknown_above(table))
  }

  if not whys.is_empty() {
    snags.push(Snag { line: table.heading_line, why: whys.join(" ") })
  }

  snags
}

// Whether a column has nothing but sides in it, and one of them is the bottom.
fn holds_sides(table: Sheet, column: Size) -> Bool {
  var has_bottom = false
  for row in table.rows {
    if row.is_misaligned or sheet.heading_key(row.cell(column)) == "" { continue }
    side = read_side(row.cell(column), false) else return false
    if side == :bottom { has_bottom = true }
  }

  has_bottom
}

fn Columns.place_in(self, row: sheet.Row) -> Place? {
  if row.is_misaligned { return none }
  Place {
    x: try read_length(row.cell(@at(:x)), @x_unit),
    y: try read_length(row.cell(@at(:y)), @y_unit),
    rotation: if @at(:rotation) is none { none } else { try read_angle(row.cell(@at(:rotation))) },
    side: if @at(:side) is none { :top } else { try read_side(row.cell(@at(:side)), @is_mirror) },
  }
}

fn read_length(cell: Str, usual_unit: LengthUnit) -> Millimeters? {
  lower = cell.lower_ascii()
  number = lower.trim_end_chars(ascii_set_where(c => c is 'a'..='z' | ' '))
  suffix = lower.trim_prefix(number).trim()
  unit = if suffix == "" { usual_unit } else { try length_units.named(suffix) }
  Millimeters.from_float((try number.to_float()) * unit.millimeters, :half_even)
}

fn read_angle(cell: Str) -> Degrees? {
  Degrees.from_float(try cell.trim_suffix("°").to_float(), :half_even)
}

fn read_side(cell: Str, is_mirror: Bool) -> Side? {
  match sheet.heading_key(cell) {
    "top" | "t" | "toplayer" | "front" | "f" | "fcu" | "正面" | "頂層" => :top
    "bottom" | "b" | "bot" | "bottomlayer" | "back" | "bcu" | "背面" | "反面" | "底層" => :bottom
    "" | "no" if is_mirror => :top
    "m" | "yes" if is_mirror => :bottom
    else => none
  }
}
