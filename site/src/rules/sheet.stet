// Turns pasted text into rows of cells. It may come from a spreadsheet, a CSV file or a layout
// tool's report, with a title or other lines above its headings.
import csv
import unicode

// Something wrong with a line that can't be pinned on any one position. If it's about a column of
// ticks, a person may answer that they aren't about fitting, and `ticks_under` names that column.
pub data Snag { line: Size, why: Text, ticks_under: Text? = none }

// A row `is_misaligned` if its cells can't be matched with the headings.
pub data Row { line: Size, cells: List<Text>, is_misaligned: Bool }

pub data Sheet {
  preamble: Text = "",
  heading_line: Size = 1,
  headings: List<Text> = [],
  rows: List<Row> = [],
  snags: List<Snag> = [],
}

// A heading, and what its column is used for, if anything.
pub data Column { heading: Text, use: Text? }

const separators: List<csv.Separator> = ['\t', ',', ';', '|', ' ']
const leniency = csv.Leniency { quotes: :allow_stray, trim_around_quotes: true }

pub const label_headings: List<Text> = [
  "ref", "refs", "refdes", "reference", "references", "designator", "designators", "label",
  "labels", "parts", "partreference", "referencedesignator", "location", "位號", "位号", "位置",
  "零件位置", "插件位置",
]

// Headings are compared in this form, in which "Center-X(mm)" is "centerx". "Part #" is
// "partno", since a plain "Part" is something else.
pub fn heading_key(heading: Str) -> Text {
  (name, _) = unicode.nfkc(heading).lower_ascii().cut('(')
  key = name.split_in(ascii_set(" \t.-_/#:")).map(piece => Text(piece)).join("")
  if key == "part" and name.trim_start_chars(ascii_set("# ")).has('#') { "partno" } else { key }
}

// The headings are the first line that has one for the labels and another that `is_known`. Columns
// that are only spaced apart can't have an empty cell, so they're read only if `may_be_spaced`.
pub fn read(pasted: Str, is_known: fn(Str) -> Bool, may_be_spaced: Bool) -> Sheet? {
  text = pasted.trim_prefix("\u{feff}").replace("\r\n", "\n").replace("\r", "\n")
  lines = text.split_inclusive('\n')
  for at, line in lines {
    for separator in separators {
      if separator == ' ' and not may_be_spaced { continue }
      headings = headings_in(line, separator)
      keys = headings.map(heading_key)
      if not keys.any(key => label_headings.has(key)) or not keys.any(key => is_known(key)) {
        continue
      }

      var sheet = Sheet { preamble: joined(lines[..at]), heading_line: at + 1, headings }
      if separator == ' ' { sheet.add_spaced_rows(lines) } else { sheet.add_rows(lines, separator) }
      return sheet
    }
  }

  none
}

fn joined(lines: [Str]) -> Text { lines.map(line => Text(line)).join("") }

fn headings_in(line: Str, separator: csv.Separator) -> List<Text> {
  if separator == ' ' { return spaced_cells(line.trim_prefix("#")) }
  rows = csv.rows(csv.repair(line, separator, leniency), separator) catch _ { return [] }
  rows.flatten().map(cell => Text(cell.trim()))
}

// A broken quote costs only its own line, since the reading starts again below it.
fn Sheet.add_rows(edit self, lines: [Str], separator: csv.Separator) {
  var done = @heading_line
  while done < lines.size {
    @add_csv(joined(lines[done..]), separator, done) catch e {
      done += e.line
      @snags.push(Snag { line: done, why: "Its quotes don't pair up, so it wasn't read." })
      continue
    }

    return
  }
}

fn Sheet.add_csv(edit self, text: Str, separator: csv.Separator, lines_above: Size) {
  repaired = csv.repair(text, separator, leniency)
  var reader = csv.reader(repaired, separator)
  while reader.next() {
    cells = reader.row.map(cell => Text(unicode.trim(cell)))
    has_extra = cells.size > @headings.size and cells[@headings.size..].any(cell => cell != "")
    @add_row(Row { line: lines_above + reader.line, cells, is_misaligned: has_extra })
  }
}

fn Sheet.add_spaced_rows(edit self, lines: [Str]) {
  for at in @heading_line..lines.size {
    if lines[at].starts_with("#") { continue }
    cells = spaced_cells(lines[at])
    @add_row(Row { line: at + 1, is_misaligned: cells.size != @headings.size, cells })
  }
}

// Blank rows, rules such as "-----" and headings that are repeated on a later page are left out.
fn Sheet.add_row(edit self, take row: Row) {
  is_rule = row.cells.all(cell => cell.trim_chars(ascii_set("-_=: ")) == "")
  if not is_rule and row.cells != @headings { @rows.push(row) }
}

fn spaced_cells(line: Str) -> List<Text> {
  var cells = List<Text>()
  for at, piece in line.split('"').list() {
    is_quoted = at % 2 == 1
    if is_quoted {
      cells.push(piece)
    } else {
      cells.append(piece.words().list().map(word => Text(word)))
    }
  }

  cells
}

pub fn Sheet.column_name(self, column: Size) -> Text {
  if @headings[column] == "" { "Column {column + 1}" } else { @headings[column] }
}

// What a report calls a column, at the start of a sentence.
pub fn Sheet.column_title(self, column: Size) -> Text {
  if @headings[column] == "" { @column_name(column) } else { "The column “{@headings[column]}”" }
}

// A row may stop short of the last columns.
pub fn Row.cell(self, column: Size?) -> Str { @cells.get(column else return "") else "" }
