// Finds the unit that a table of positions is in, from its headings or the lines above them.
import unicode
import ./sheet { Sheet, Snag }

pub table LengthUnit | millimeters: F64 {
  mm                 | 1.0
  mil                | 0.0254
  inch               | 25.4
}

pub table named(word: Str) -> LengthUnit? {
  "mm" or "millimeters"      => :mm
  "mil" or "mils" or "thou"  => :mil
  "in" or "inch" or "inches" => :inch
  else                       => none
}

// Lengths that aren't converted. They're listed because a line such as "單位:研發部" may name a
// department instead.
const other_units: List<Text> = [
  "cm", "um", "μm", "nm", "micron", "microns", "centimeters", "公分", "微米", "英吋", "英寸", "吋",
  "密耳",
]

pub fn named_in(text: Str) -> LengthUnit? { words_in(text).filter_map(word => named(word)).first() }

fn words_in(text: Str) -> List<Text> {
  unicode.nfkc(text).lower_ascii().split_in(ascii_set(" \t()[]=:,;\"")).map(word => Text(word))
}

// Whether a heading's brackets hold anything but a unit that's known.
pub fn is_unknown_in(heading: Str) -> Bool {
  plain = unicode.nfkc(heading).lower_ascii()
  inside = (plain.cut_in(ascii_set("([")).1 else "").trim_chars(ascii_set(" )]"))
  inside != "" and named(inside) is none
}

pub fn above(table: Sheet) -> LengthUnit? {
  settings_above(table).filter_map(setting => named_in(setting.text)).first()
}

pub fn unknown_above(table: Sheet) -> List<Snag> {
  settings_above(table).filter_map(setting => {
    unit = try words_in(setting.text).first_where(word => other_units.has(word))
    Snag { line: setting.line, why: "The unit “{unit}” isn't mm, mil or inch." }
  })
}

// What a line above the table gives as its unit.
data Setting { line: Size, text: Text }

// KiCad writes "## Unit = mm", and Altium "Units used: mil". It may follow another setting, as in
// "版本:A 單位:mil", whose value is then in the same piece as its name.
fn settings_above(table: Sheet) -> List<Setting> {
  var settings = List<Setting>()
  for index, line in unicode.nfkc(table.preamble).lower_ascii().lines() {
    pieces = line.split_in(ascii_set(":="))
    for at in 1..pieces.size {
      name = pieces[at - 1].trim()
      is_unit = ["unit", "units", "單位"].any(
        word => name.ends_with(word) or (at == 1 and name.contains(word))
      )
      if is_unit { settings.push(Setting { line: index + 1, text: pieces[at] }) }
    }
  }

  settings
}
