// Sets the order out for a buyer, with where each part is used.
import csv
import ./labels
import ./order { Build, Line }
import ./parts { Part }
import ./placement

// `per_board` has a count for each variant.
pub data Usage { labels: Set<Text>, per_board: List<Int> }

pub fn usage(builds: [Build]) -> Map<Part, Usage> {
  var found = Map<Part, Usage>()
  for at, build in builds {
    for position in build.positions {
      :fitted(part) = position.verdict else continue
      edit used = found.get_or_insert_by(part, () => Usage {
        labels: Set(),
        per_board: List.filled(builds.size, 0),
      })

      used.labels.add(position.label)
      used.per_board[at] += 1
    }
  }

  found
}

// How a line's placements come about, as in "4 × 1,500 + 8 × 600".
pub fn Usage.working(self, builds: [Build]) -> Text {
  var terms = List<Text>()
  for at, count in @per_board {
    boards = builds[at].variant.boards
    if count > 0 and boards > 0 { terms.push("{count}×{boards.with_commas()}") }
  }

  terms.join(" + ")
}

// The variants that have the part, even with no boards.
pub fn Usage.variant_ids(self, builds: [Build]) -> List<Int> {
  var ids = List<Int>()
  for at, count in @per_board {
    if count > 0 { ids.push(builds[at].variant.id) }
  }

  ids
}

// Names a line's reel sizes, if it has more than one.
pub fn reel_remark(line: Line) -> Text? {
  if line.rival_reels.is_empty() { return none }
  "The list gives reels of {line.rival_reels.map(size => size.with_commas()).join(" and ")}."
}

// Says that a line's quantity was typed, and if that's too few to order.
pub fn quantity_remark(line: Line) -> Text? {
  pieces = (try line.typed).pieces.with_commas()
  if not line.is_typed_too_few() { return "The quantity was typed as {pieces}." }
  "The typed quantity of {pieces} is too few for the placements and spares, so more are ordered."
}

fn remarks(line: Line) -> List<Text> {
  [reel_remark(line), quantity_remark(line)].filter_map(remark => remark)
}

// `lines` have to be the order for `builds`.
pub fn order_csv(lines: [Line], builds: [Build]) -> Text {
  used = usage(builds)
  var headings: List<Text> = ["Kind", "Value", "Package", "Ratings", "Part number", "Labels"]
  headings.append(builds.map(build => "Per {build.variant.name} ({build.variant.boards} boards)"))
  headings.append(["Placements", "Spares", "Reel size", "Reels", "Order quantity"])
  has_remarks = lines.any(line => not remarks(line).is_empty())
  if has_remarks { headings.push("Remark") }

  var out = csv.Writer.for_people(',')
  out.write_row(headings)
  for line in lines {
    out.write_cell(line.part.kind.title)
    for cell in placement.part_cells(line.part) { out.write_cell(cell) }
    out.write_cell(labels.condense(used[line.part].labels.keys()))
    for count in used[line.part].per_board
        + [line.placements, line.spares, line.reel, line.reels, line.quantity] {
      out.write_cell("{count}")
    }

    if has_remarks { out.write_cell(remarks(line).join(" ")) }
    out.end_row()
  }

  out.take_text()
}
