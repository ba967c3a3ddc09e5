// Reads the parts list into rows, and expands each row's labels.
import ./cell_words
import ./doubts { Doubt }
import ./labels
import ./list_columns { Role }
import ./note_words
import ./part_reading { Cells }
import ./reel_cells { ReelSize }
import ./row_checks { Draft, Faults }
import ./sheet { Column, Sheet, Snag }
import ./stray_marks { Prose }
import ./ticks
import ./variants { Variant }

// `doubts` are reasons for a person to look before any of the row's labels is fitted, and `unclear`
// before any is left off either. row_checks.stet says which fault goes in which.
// `numbers` has the part number in each column that gives one. `slipped` has all of the cells of a
// row that has too many, since any of those may be a note.
pub data Row {
  key line: Size,
  labels_cell: Text,
  labels: List<Text>,
  quantity: Text,
  cells: Cells,
  note: Text,
  reel: ReelSize?,
  doubts: List<Doubt>,
  unclear: List<Doubt> = [],
  numbers: List<Text> = [],
  slipped: List<Text> = [],
}

// `questions` are about the unused columns of ticks. Each is among `snags` too, until it's
// answered.
pub data PartsList {
  columns: List<Column> = [],
  rows: List<Row> = [],
  snags: List<Snag> = [],
  questions: List<Snag> = [],
}

pub fn read(text: Str, variants: [Variant], not_about_fitting: [Text] = []) -> PartsList {
  if text.is_blank() { return PartsList {} }
  found = sheet.read(
    text,
    key => list_columns.role_of(key) is :value | :number | :description,
    may_be_spaced: false,
  )
  table = found else {
    why = "The list needs a row of headings, such as Ref, Value, Package and Note, with tabs or commas between them."
    return PartsList { snags: [Snag { line: 1, why }] }
  }

  reader = Reader(table, variants)
  rows = reader.unwrapped_rows()
  unread = list_columns.snags(table, rows, reader.roles, variants)
  var list = PartsList {
    columns: reader.columns(),
    snags: unread.filter(snag => not list_columns.is_answered(snag, not_about_fitting))
      + table.snags,
    questions: unread.filter(snag => snag.ticks_under is not none),
  }

  for written in rows {
    expansion = labels.expand(reader.cell(written, :labels))
    for why in expansion.problems { list.snags.push(Snag { line: written.line, why }) }
    if not expansion.labels.is_empty() {
      list.rows.push(reader.row(written, expansion.labels))
    } else if expansion.problems.is_empty() {
      list.snags.push(Snag {
        line: written.line,
        why: "It has no labels, so nothing is ordered for it.",
      })
    }
  }

  list
}

// `blanks` says what a blank cell means in each column, if that's a column of ticks.
type Reader { table: Sheet, variants: List<Variant>, roles: List<Role>, blanks: List<ticks.Tick> }

fn Reader.new(table: Sheet, variants: [Variant]) -> Reader {
  roles = list_columns.roles_of(table.headings, variants)
  blanks = List.filled_by(roles.size, column => {
    ticks.meaning_of_blank(table.rows.map(row => ticks.read(row.cell(column))))
  })

  Reader { table, variants, roles, blanks }
}

fn Reader.columns(self) -> List<Column> {
  List.filled_by(@roles.size, at => Column { heading: @table.headings[at], use: @roles[at].text() })
}

fn Reader.cell(self, row: sheet.Row, role: Role) -> Text { @cells(row, role).join(" ") }

// The cells of every column that has a role, apart from blank ones.
fn Reader.cells(self, row: sheet.Row, role: Role) -> List<Text> {
  var found = List<Text>()
  for at, each in @roles {
    if each == role and not cell_words.is_empty(row.cell(at)) { found.push(row.cell(at)) }
  }

  found
}

// OrCAD ends a long run of labels with a comma, and carries on in a row that has nothing else.
fn Reader.unwrapped_rows(self) -> List<sheet.Row> {
  column = @roles.find(:labels) else panic("a sheet has a column of labels")
  var rows = List<sheet.Row>()
  for row in @table.rows {
    has_only_labels = row.cells.count(cell => cell != "") == 1 and row.cell(column) != ""
    if edit rows.last() is some(above) and has_only_labels and above.cell(column).ends_with(",") {
      above.cells[column].add(row.cell(column))
    } else {
      rows.push(row)
    }
  }

  rows
}

fn Reader.row(self, written: sheet.Row, take row_labels: List<Text>) -> Row {
  draft = @draft(written, row_labels)
  Faults { doubts, unclear } = row_checks.check(draft, @variants)
  Row {
    line: written.line,
    labels_cell: @cell(written, :labels),
    labels: draft.labels,
    quantity: draft.quantity,
    cells: draft.cells,
    note: draft.note,
    reel: reel_cells.read(draft.reel),
    doubts,
    unclear,
    numbers: @numbers(written),
    slipped: if written.is_misaligned { written.cells.filter(cell => cell != "") } else { [] },
  }
}

fn Reader.draft(self, row: sheet.Row, take row_labels: List<Text>) -> Draft {
  pieces = @note_pieces(row, row_labels.size)
  Draft {
    labels: row_labels,
    quantity: @cell(row, :quantity),
    reel: @cell(row, :reel),
    cells: @part_cells(row),
    note: joined(pieces),
    note_without_yes_ticks: joined(pieces.filter(piece => not piece.is_ticked_yes)),
    prose: @prose(row),
    has_extra_cells: row.is_misaligned,
  }
}

fn Reader.part_cells(self, row: sheet.Row) -> Cells {
  Cells {
    value: @value(row),
    package: @cell(row, :package),
    ratings: @cell(row, :ratings),
    number: @cells(row, :number)
      .filter(cell => cell_words.is_part_number(cell) or note_words.may_be_note(cell, @variants))
      .join(" "),
    description: @cell(row, :description),
  }
}

fn Reader.numbers(self, row: sheet.Row) -> List<Text> {
  @cells(row, :number)
    .filter(cell => cell_words.is_part_number(cell))
    .map(cell => cell_words.tidy(cell))
}

// Altium's lists may have both columns, and name a chip only in Comment.
fn Reader.value(self, row: sheet.Row) -> Text {
  value = @cell(row, :value)
  if value != "" or not @numbers(row).is_empty() { return value }
  comment = row.cell(@table.headings.find_where(heading => sheet.heading_key(heading) == "comment"))
  if cell_words.is_empty(comment) or note_words.may_be_note(comment, @variants) {
    ""
  } else {
    comment
  }
}

fn Reader.prose(self, row: sheet.Row) -> List<Prose> {
  var found = List<Prose>()
  for at, role in @roles {
    if role is :note | :description | :unused and not cell_words.is_empty(row.cell(at)) {
      found.push(Prose { text: row.cell(at), role, heading: @table.headings[at] })
    }
  }

  found
}

data NotePiece { text: Text, is_ticked_yes: Bool }

fn joined(pieces: [NotePiece]) -> Text { pieces.map(piece => piece.text).join("; ") }

// Everything that the row says about where it's fitted, whichever column that's in.
fn Reader.note_pieces(self, row: sheet.Row, label_count: Size) -> List<NotePiece> {
  var pieces = List<NotePiece>()
  for at, role in @roles {
    cell = row.cell(at)
    tick = if cell == "" { @blanks[at] } else { ticks.read_for_row(cell, label_count) }
    text: Text = match role {
      :note => cell
      :variant(name) => ticks.note_for_variant(name, tick, cell)
      :fitted => ticks.note_for_fitted(tick, cell)
      :not_fitted => ticks.note_for_not_fitted(cell)
      :description | :unused if note_words.may_be_note(cell, @variants) => cell
      else => ""
    }

    is_ticked_yes = role is :variant(_) and tick == :yes
    if text != "" { pieces.push(NotePiece { text, is_ticked_yes }) }
  }

  pieces
}
