// Reads the layout's table of positions.
import unicode
import ./amounts { Amount }
import ./labels
import ./layout_values
import ./length_units { LengthUnit }
import ./package_cells { Package }
import ./parts
import ./sheet { Column, Sheet, Snag }

pub type Millimeters = Decimal(4)
pub type Degrees = Decimal(2)

pub table Side | title: Str {
  top          | "Top"
  bottom       | "Bottom"
}

// `rotation` is none if the table has no column for it.
pub data Place { x: Millimeters, y: Millimeters, rotation: Degrees?, side: Side }

// One row of the table. `place` is none if it couldn't be read. `footprint` has the known ratings
// beside it, and has no name if the table doesn't give one. `value` is only ever a number.
// `measures` are the voltages, currents, powers and tolerances in the value and the footprint.
// `mark` is the value as it's written, if that says the part isn't fitted.
pub data Spot {
  label: Text,
  line: Size,
  place: Place?,
  footprint: Package = Package {},
  value: Amount? = none,
  measures: List<Amount> = [],
  mark: Text? = none,
}

// `assumes_top` if the table has no column for the side, and nothing above it says bottom.
pub data Layout {
  columns: List<Column> = [],
  spots: List<Spot> = [],
  snags: List<Snag> = [],
  assumes_top: Bool = false,
}

type Role = label | x | y | rotation | side | footprint | value

fn role_of(key: Str) -> Role? {
  if sheet.label_headings.has(key) { return :label }
  match key.cut('[').0 {
    "x" | "posx" | "midx" | "centerx" | "centrex" | "xpos" | "symx" | "x座標" | "x坐標" => :x
    "y" | "posy" | "midy" | "centery" | "centrey" | "ypos" | "symy" | "y座標" | "y坐標" => :y
    "rot" | "rotation" | "angle" | "orientation" | "symrotate" | "角度" => :rotation
    "rotate" | "orient" | "旋轉角度" => :rotation
    "side" | "layer" | "tb" | "mirror" | "symmirror" | "層" | "板面" | "面" => :side
    "topbottom" | "層別" => :side
    "footprint" | "package" | "pattern" | "symname" | "封裝" => :footprint
    "val" | "value" | "comment" | "compvalue" | "數值" => :value
    else => none
  }
}

pub fn read(text: Str) -> Layout {
  if text.is_blank() { return Layout {} }
  found = sheet.read(text, key => role_of(key) == :x, may_be_spaced: true)
  table = found else return without_headings(1)
  if column_of(table, :y) is none { return without_headings(table.heading_line) }

  columns = Columns(table)
  has_side = columns.at(:side) is not none
  titles: List<Snag> = if has_side { [] } else { bottom_titles(table) }
  var layout = Layout {
    columns: columns.describe(table),
    snags: titles + columns.snags(table) + table.snags,
    assumes_top: not has_side and titles.is_empty(),
  }

  // A board has thousands of rows, and far fewer footprints and values to read.
  var footprints = Map<(Text, parts.Kind), (Package, List<Amount>)>()
  var values = Map<(Text, parts.Kind), layout_values.Value>()
  for row in table.rows {
    label = labels.tidy(row.cell(columns.at(:label)))
    if label == "" {
      layout.snags.push(Snag { line: row.line, why: "It has no label." })
      continue
    }

    kind = parts.kind_of(label)
    (footprint_cell, value_cell) = (row.cell(columns.at(:footprint)), row.cell(columns.at(:value)))
    (footprint, footprint_measures) = footprints.get_or_insert_by(
      (footprint_cell, kind),
      () => layout_values.read_footprint(footprint_cell, kind),
    )
    value = values.get_or_insert_by((value_cell, kind), () => layout_values.read(value_cell, kind))
    layout.spots.push(Spot {
      label,
      line: row.line,
      place: columns.place_in(row),
      footprint,
      value: value.amount,
      measures: value.measures + footprint_measures,
      mark: value.mark,
    })
  }

  layout
}

fn without_headings(line: Size) -> Layout {
  Layout {
    snags: [
      Snag {
        line,
        why: "The table needs a row of headings, such as Ref, X, Y, Rotation and Side.",
      },
    ],
  }
}

// The lines above a table that may say its parts are on the bottom.
fn bottom_titles(table: Sheet) -> List<Snag> {
  var snags = List<Snag>()
  for index, line in unicode.nfkc(table.preamble).lower_ascii().lines() {
    if line.contains("bottom") or line.contains("底") or line.contains("背面") {
      snags.push(Snag {
        line: index + 1,
        why: "It may say that the parts are on the bottom. Give each one's side in a column headed “Side”.",
      })
    }
  }

  snags
}

fn column_of(table: Sheet, role: Role) -> Size? {
  table.headings.find_where(heading => role_of(sheet.heading_key(heading)) == role)
}

// `is_mirror` is for a side column that says YES for the bottom, and is blank or NO for the top.
type Columns { by_role: List<Size?>, x_unit: LengthUnit, y_unit: LengthUnit, is_mirror: Bool }

fn Columns.new(table: Sheet) -> Columns {
  own_y_unit = length_units.named_in(heading_of(table, :y))
  x_unit = length_units.named_in(heading_of(table, :x))
    else length_units.above(table)
    else own_y_unit
    else :mm
  Columns {
    by_role: Role.all.map(role => column_of(table, role)),
    x_unit,
    y_unit: own_y_unit else x_unit,
    is_mirror: sheet.heading_key(heading_of(table, :side)).ends_with("mirror"),
  }
}

fn heading_of(table: Sheet, role: Role) -> Text {
  table.headings[column_of(table, role) else return ""]
}

fn Columns.at(self, role: Role) -> Size? { @by_role[Int(role)] }

fn Columns.describe(self, table: Sheet) -> List<Column> {
  var columns = table.headings.map(heading => Column { heading, use: none })
  for role in Role.all {
    at = @at(role) else continue
    columns[at].use = match role {
      :x => "x in {@x_unit.name}"
      :y => "y in {@y_unit.name}"
      else => Text(role.name)
    }
  }

  columns
}

// A unit, a rotation or a side that's passed over would misplace parts, so it's reported.
fn Columns.snags(self, table: Sheet) -> List<Snag> {
  var whys = List<Text>()
  for heading in [heading_of(table, :x), heading_of(table, :y)] {
    if length_units.is_unknown_in(heading) {
      whys.push("The unit of “{heading}” isn't mm, mil or inch.")
    }
  }

  for at in 0..table.headings.size {
    if not @by_role.has(at) and @loss_in(table, at) is some(loss) {
      whys.push("{table.column_title(at)} {loss}")
    }
  }

  if heading_of(table, :rotation).lower_ascii().contains("rad") {
    whys.push("The rotations have to be in degrees.")
  }

  // A heading's own unit comes first, so then what's above the table doesn't matter.
  var snags = List<Snag>()
  if length_units.named_in(heading_of(table, :x)) is none {
    snags.append(length_units.unknown_above(table, @x_unit))
  }

  if not whys.is_empty() {
    snags.push(Snag { line: table.heading_line, why: whys.join(" ") })
  }

  snags
}

// What's lost with a column that isn't used, as the end of a sentence.
fn Columns.loss_in(self, table: Sheet, column: Size) -> Text? {
  rows = table.rows.filter(row => not row.is_misaligned and row.cell(column) != "")
  cells = rows.map(row => Text(row.cell(column)))
  key = sheet.heading_key(table.headings[column])
  if @at(:side) is none and holds_sides(table, column) {
    return "holds sides, but wasn't read. Head it “Side”."
  }

  if role_of(key) == :side
      and rows.any(row => @has_other_side(row, column, key.ends_with("mirror"))) {
    return "gives other sides than “{heading_of(table, :side)}” does. Keep just one of them."
  }

  if @at(:rotation) is none and holds_angles(cells) {
    return "holds rotations, but wasn't read. Head it “Rotation”."
  }

  if not length_units.is_other_column(key, cells, @x_unit) { return none }
  "holds another unit, but wasn't read. Give that in the heading, as in “X(mil)”."
}

fn Columns.has_other_side(self, row: sheet.Row, column: Size, is_mirror: Bool) -> Bool {
  read_side(row.cell(column), is_mirror) is some(other)
    and read_side(row.cell(@at(:side)), @is_mirror) is some(side)
    and other != side
}

// Most parts lie square to the board, and some are turned.
fn holds_angles(cells: [Text]) -> Bool {
  angles = cells.filter_map(cell => read_angle(cell))
  square = angles.filter(angle => [0, 9000, 18_000, 27_000, 36_000].has(angle.units.abs()))
  angles.size == cells.size and square.size * 2 > cells.size and square.any(angle => angle != 0.0)
}

// Whether a column has nothing but sides in it, and one of them is the bottom.
fn holds_sides(table: Sheet, column: Size) -> Bool {
  var has_bottom = false
  for row in table.rows {
    if row.is_misaligned or sheet.heading_key(row.cell(column)) == "" { continue }
    side = read_side(row.cell(column), false) else return false
    if side == :bottom { has_bottom = true }
  }

  has_bottom
}

fn Columns.place_in(self, row: sheet.Row) -> Place? {
  if row.is_misaligned { return none }
  Place {
    x: try read_length(row.cell(@at(:x)), @x_unit),
    y: try read_length(row.cell(@at(:y)), @y_unit),
    rotation: if @at(:rotation) is none { none } else { try read_angle(row.cell(@at(:rotation))) },
    side: if @at(:side) is none { :top } else { try read_side(row.cell(@at(:side)), @is_mirror) },
  }
}

fn read_length(cell: Str, usual_unit: LengthUnit) -> Millimeters? {
  lower = cell.lower_ascii()
  number = lower.trim_end_chars(ascii_set_where(c => c is 'a'..='z' | ' '))
  suffix = lower.trim_prefix(number).trim()
  unit = if suffix == "" { usual_unit } else { try length_units.named(suffix) }
  Millimeters.from_float((try number.to_float()) * unit.millimeters, :half_even)
}

fn read_angle(cell: Str) -> Degrees? {
  Degrees.from_float(try cell.trim_suffix("°").to_float(), :half_even)
}

fn read_side(cell: Str, is_mirror: Bool) -> Side? {
  match sheet.heading_key(cell) {
    "top" | "t" | "toplayer" | "front" | "f" | "fcu" | "正面" | "頂層" => :top
    "bottom" | "b" | "bot" | "bottomlayer" | "back" | "bcu" | "背面" | "反面" | "底層" => :bottom
    "" | "no" if is_mirror => :top
    "m" | "yes" if is_mirror => :bottom
    else => none
  }
}
