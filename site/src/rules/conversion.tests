// Takes generated boards from their text to their files, and compares every line with what
// plain_model.tests works out.
import csv
import ./exports { Export }
import ./job { Job }
import ./order { Build, Spares }
import ./outcome { Outcome }
import ./placement
import ./plain_model { Finding, Flaw, Item, Label, Model, Pads, Row, all_labels }
import ./variants { Boards, Variant }

type Rows = List<Row> where 1 <= it.size <= 7
type Flaws = Map<Label, Flaw> where it.size <= 4

data Choices { basic: Boards, pro: Boards, deluxe: Boards, passives: Spares, others: Spares }

fn Choices.boards(self, model: Model) -> Boards { [@basic, @pro, @deluxe][Int(model)] }

// The model's side of a Job.
data Board { rows: List<Row>, layout: List<Pads>, choices: Choices }

// An id isn't the variant's place in the list, so that one can't be taken for the other.
fn id_of(model: Model) -> Int { 3 - Int(model) }

fn Board.job(self) -> Job {
  Job {
    parts_text: plain_model.list_text(@rows),
    positions_text: plain_model.layout_text(@layout),
    variants: Model.all.map(model => Variant {
      id: id_of(model),
      name: model.title,
      boards: @choices.boards(model),
    }),
    passive_spares: @choices.passives,
    other_spares: @choices.others,
  }
}

fn Board.verdict(self, label: Label, model: Model) -> Finding? {
  plain_model.finding(@rows, @layout, label, model)
}

fn Board.is_final(self, model: Model) -> Bool {
  all_labels().all(label => @verdict(label, model) is not some(:clash(_)))
}

fn Board.is_placed(self, label: Label) -> Bool {
  @layout.filter(pads => pads.label == label) is [pads] and pads.is_readable
}

// A row of the placement list, without its remark.
fn Board.list_row(self, label: Label, model: Model) -> Text? {
  place = if @is_placed(label) { label.place() } else { "|||" }
  match try @verdict(label, model) {
    :fitted(item) if @is_placed(label) => "{label.text()}|Fitted|{place}|{item.cells()}"
    :fitted(item) => "{label.text()}|Hand-fit|{place}|{item.cells()}"
    :empty => "{label.text()}|Empty|{place}||||"
    :clash(_) => "{label.text()}|Conflict|{place}||||"
  }
}

fn Board.machine_row(self, label: Label, model: Model) -> Text? {
  :fitted(item) = try @verdict(label, model) else return none
  if @is_placed(label) { "{label.text()}|{label.place()}|{item.machine_cells()}" } else { none }
}

fn Board.reel(self, item: Item) -> Int {
  for row in @rows.filter(each => each.has_reel) {
    for model in Model.all {
      if all_labels().any(label => row.item(label, model, @layout) == item) {
        return plain_model.listed_reel
      }
    }
  }

  if item.family == :resistor and item.case == :big { 5000 } else { item.case?.reel else 1 }
}

fn Board.order_rows(self) -> List<Text> {
  var uses = Map<Item, List<(Label, Model)>>()
  for label in all_labels() {
    for model in Model.all {
      if @verdict(label, model) is some(:fitted(item)) {
        uses.get_or_insert(item, []).push((label, model))
      }
    }
  }

  uses.keys().filter_map(item => @order_row(item, uses[item]))
}

fn Board.order_row(self, item: Item, uses: [(Label, Model)]) -> Text? {
  placements = uses.sum(((_, model)) => Int(@choices.boards(model)))
  if placements == 0 { return none }
  names = Set.of(uses.map(((label, _)) => label.text())).keys()
  labels = if names.size == 3 { "{names[0]}–{names[2]}" } else { names.join(", ") }
  per_board = Model.all.map(model => "{uses.count(each => each.1 == model)}").join("|")
  chosen = if item.family.is_passive { @choices.passives } else { @choices.others }
  spares = max((placements * chosen.percent + 99) / 100, Int(chosen.at_least))
  reel = @reel(item)
  reels = (placements + spares + reel - 1) / reel
  figures = "{placements}|{spares}|{reel}|{reels}|{reels * reel}"
  "{item.family.title}|{item.cells()}|{labels}|{per_board}|{figures}"
}

// A file's rows below its headings, with a bar between the cells.
fn rows_of(file: Export) -> List<Text> {
  csv.rows(file.text, ',')[1..].map(cells => cells.join("|"))
}

fn expect_same_build(board: Board, model: Model, done: Outcome, build: Build) {
  list = exports.placement_list(done, build)
  expect rows_of(list).map(row => Text(row.cut_last('|').0))
    == all_labels().filter_map(label => board.list_row(label, model))
  expect list.name.contains("DRAFT") != board.is_final(model)

  machine = exports.machine_file(done, build)
  expect (machine is not none) == board.is_final(model)
  if machine is some(file) {
    expect rows_of(file) == all_labels().filter_map(label => board.machine_row(label, model))
  }

  for at, verdict in all_labels().filter_map(label => board.verdict(label, model)) {
    if verdict is :clash(clash) and build.positions[at].verdict is :conflict(conflict) {
      expect conflict.problems.map(problem => Text(problem.title())).sorted()
        == clash.reasons.map(reason => Text(reason.cut(':').0)).sorted()
      expect conflict.options.map(part => placement.part_cells(part).join("|"))
        == clash.options.map(item => item.cells())
    }
  }
}

fn expect_same_files(board: Board, done: Outcome) {
  for at, model in Model.all { expect_same_build(board, model, done, done.builds[at]) }

  file = exports.order_list(done)
  expect rows_of(file).sorted() == board.order_rows().sorted()
  expect file.name.contains("DRAFT")
    == Model.all.any(model => board.choices.boards(model) > 0 and not board.is_final(model))
}

test "every file agrees with the plain model" (rows: Rows, flaws: Flaws, choices: Choices) {
  set_time_limit(120s)
  board = Board { rows, layout: plain_model.layout_for(rows, flaws), choices }
  expect_same_files(board, Outcome(board.job()))
}
