// Finds the unit that a table of positions is in, from its headings or the lines above them.
import unicode
import ./sheet { Sheet, Snag }

pub table LengthUnit | millimeters: F64 {
  mm                 | 1.0
  mil                | 0.0254
  inch               | 25.4
}

pub table named(word: Str) -> LengthUnit? {
  "mm" or "millimeters"      => :mm
  "mil" or "mils" or "thou"  => :mil
  "in" or "inch" or "inches" => :inch
  else                       => none
}

const unit_names: List<Text> = ["unit", "units", "單位"]

// Lengths that aren't converted. They're listed because a line such as "單位:研發部" may name a
// department instead.
const other_units: List<Text> = [
  "cm", "um", "μm", "nm", "micron", "microns", "centimeters", "公分", "微米", "英吋", "英寸", "吋",
  "密耳", "imperial", "英制",
]

pub fn named_in(text: Str) -> LengthUnit? {
  words = words_in(text)
  for at, word in words {
    // "In" isn't the unit before another length, as in "in mm".
    if word == "in" and other_in(words.get(at + 1) else "", :inch) is not none { continue }
    if named(word) is some(unit) { return unit }
  }

  none
}

fn words_in(text: Str) -> List<Text> {
  plain = unicode.nfkc(text).lower_ascii().replace("為", " ")
  plain.split_in(ascii_set(" \t()[]=:,;|\""))
    .map(word => Text(word.trim_suffix(".")))
    .filter(word => word != "")
}

// The first length in a text that isn't `used`. It may be a step, such as 0.1mm.
fn other_in(text: Str, used: LengthUnit) -> Text? {
  words_in(text).first_where(word => {
    unit = if word.starts_with("0.") {
      word.trim_start_chars(ascii_set("0123456789."))
    } else {
      word
    }

    other_units.has(unit)
      or (unit != "in" and named(unit) is some(found) and (found != used or unit != word))
  })
}

// Whether a heading's brackets hold anything but a unit that's known.
pub fn is_unknown_in(heading: Str) -> Bool {
  plain = unicode.nfkc(heading).lower_ascii()
  inside = (plain.cut_in(ascii_set("([")).1 else "").trim_chars(ascii_set(" )]"))
  inside != "" and named(inside) is none
}

pub fn above(table: Sheet) -> LengthUnit? {
  settings_above(table).filter_map(setting => named_in(setting.text)).first()
}

// With no line that gives the unit plainly, any other length above the table may be the one.
pub fn unknown_above(table: Sheet, used: LengthUnit) -> List<Snag> {
  unknown = settings_above(table).filter_map(setting => {
    words = words_in(setting.text).filter(word => word != "in")
    is_step = words.first()?.to_float() is not none and named_in(setting.text) is not none
    unit = try if is_step {
      setting.text.trim()
    } else {
      words.first_where(word => other_units.has(word))
    }

    Snag { line: setting.line, why: "The unit “{unit}” isn't mm, mil or inch." }
  })

  if not unknown.is_empty() or above(table) is not none { return unknown }

  var snags = List<Snag>()
  for index, line in table.preamble.lines() {
    unit = other_in(line, used) else continue
    snags.push(Snag {
      line: index + 1,
      why: "“{unit}” may be the unit. Give that in the heading, as in “X(mil)”.",
    })
  }

  snags
}

// Whether a column gives each row's unit, and that isn't `used`.
pub fn is_other_column(heading_key: Str, cells: [Text], used: LengthUnit) -> Bool {
  unit_names.has(heading_key)
    and cells.any(cell => named_in(cell) != used and cell.to_int() is none)
}

// What a line above the table gives as its unit.
data Setting { line: Size, text: Text }

// KiCad writes "## Unit = mm", and Altium "Units used: mil". It may follow another setting, as in
// "版本:A 單位:mil", whose value is then in the same piece as its name.
fn settings_above(table: Sheet) -> List<Setting> {
  var settings = List<Setting>()
  for index, line in unicode.nfkc(table.preamble).lower_ascii().lines() {
    pieces = line.split_in(ascii_set(":="))
    for at in 1..pieces.size {
      name = pieces[at - 1].trim()
      is_unit = unit_names.any(word => name.ends_with(word) or (at == 1 and name.contains(word)))
      if is_unit { settings.push(Setting { line: index + 1, text: pieces[at] }) }
    }
  }

  settings
}
