// Takes generated boards from their text to their files, and compares every line with what
// plain_model.tests works out.
import csv
import json
import ./change_form { Form }
import ./changes { Target }
import ./exports { Export }
import ./issues { Issue }
import ./job { Job }
import ./order { Build, Spares }
import ./outcome { Outcome }
import ./part_reading { Cells }
import ./placement
import ./plain_model {
  Changed, Clash, Family, Finding, Flaw, Item, Label, Memory, Model, Pads, Remark, Row, Seen,
  Wanted, all_labels,
}
import ./quantities { Quantity, TypedQuantity }
import ./reel_cells { ReelSize }
import ./small_boards { rows_of }
import ./variants { Boards, Variant }
import ./parts

type Rows = List<Row> where 1 <= it.size <= 7
type Flaws = Map<Label, Flaw> where it.size <= 4

data Choices { basic: Boards, pro: Boards, deluxe: Boards, passives: Spares, others: Spares }

fn Choices.boards(self, model: Model) -> Boards { [@basic, @pro, @deluxe][Int(model)] }

// The model's side of a Job. An answer is kept with the clash and the rows that it was given for.
data Board {
  rows: List<Row>,
  layout: List<Pads>,
  choices: Choices,
  answers: Map<(Label, Model), (Clash, Item?, Seen)> = Map(),
  typed_reels: Map<Text, ReelSize> = Map(),
  typed_quantities: Map<(Family, Text), Quantity> = Map(),
  changed: Map<(Label, Model), Changed> = Map(),
}

// An id isn't the variant's place in the list, so that one can't be taken for the other.
fn id_of(model: Model) -> Int { 3 - Int(model) }

fn Board.job(self) -> Job {
  Job {
    parts_text: plain_model.list_text(@rows),
    positions_text: plain_model.layout_text(@layout),
    variants: Model.all.map(model => Variant {
      id: id_of(model),
      name: model.title,
      boards: @choices.boards(model),
    }),
    passive_spares: @choices.passives,
    other_spares: @choices.others,
  }
}

fn Board.seen(self, label: Label, model: Model) -> Seen { Seen(@rows, @layout, label, model) }

fn Board.verdict(self, label: Label, model: Model) -> Finding? {
  found = try plain_model.finding(@rows, @layout, label, model)
  if @changed.get((label, model)) is some(changed) {
    return changed.verdict(Memory(found, label, @layout), @seen(label, model))
  }

  (answered, choice, seen) = @answers.get((label, model)) else return found
  :clash(clash) = found else return found
  if clash.sorted() != answered.sorted() or not seen.holds(choice, @seen(label, model)) {
    return found
  }

  if choice is some(item) { :fitted(item) } else { :empty }
}

fn Board.is_final(self, model: Model) -> Bool {
  all_labels().all(label => @verdict(label, model) is not some(:clash(_)))
}

fn Board.is_placed(self, label: Label) -> Bool {
  @layout.filter(pads => pads.label == label) is [pads] and pads.is_readable
}

// A row of the placement list, without its remark.
fn Board.list_row(self, label: Label, model: Model) -> Text? {
  place = if @is_placed(label) { label.place() } else { "|||" }
  match try @verdict(label, model) {
    :fitted(item) if @is_placed(label) => "{label.text()}|Fitted|{place}|{item.cells()}"
    :fitted(item) => "{label.text()}|Hand-fit|{place}|{item.cells()}"
    :empty => "{label.text()}|Empty|{place}||||"
    :clash(_) => "{label.text()}|Conflict|{place}||||"
  }
}

fn Board.machine_row(self, label: Label, model: Model) -> Text? {
  :fitted(item) = try @verdict(label, model) else return none
  if @is_placed(label) { "{label.text()}|{label.place()}|{item.machine_cells()}" } else { none }
}

// The sizes in the rows that are ordered as an item. If those give none, any row that asks for it
// counts.
fn Board.listed_reels(self, item: Item) -> List<Int> {
  var ordered = Set<Int>(), asked = Set<Int>()
  for row in @rows {
    reel = row.reel else continue
    for model in Model.all {
      for label in all_labels().filter(each => row.item(each, model, @layout) == item) {
        asked.add(reel.size)
        if @choices.boards(model) > 0 and @verdict(label, model) == :fitted(item) {
          ordered.add(reel.size)
        }
      }
    }
  }

  (if ordered.is_empty() { asked } else { ordered }).keys().sorted()
}

fn Board.reel_remark(self, item: Item) -> Text {
  if @typed_reels.has(item.cells()) or @listed_reels(item).size < 2 { return "" }
  "The list gives reels of 250 and 2,500."
}

fn Board.reel(self, item: Item) -> Int {
  if @typed_reels.get(item.cells()) is some(typed) { return typed }
  if @listed_reels(item).max() is some(largest) { return largest }
  if item.family == :resistor and item.case == :big { 5000 } else { item.case?.reel else 1 }
}

fn Board.order_rows(self) -> List<Text> {
  var uses = Map<Item, List<(Label, Model)>>()
  for label in all_labels() {
    for model in Model.all {
      if @verdict(label, model) is some(:fitted(item)) {
        uses.get_or_insert(item, []).push((label, model))
      }
    }
  }

  uses.keys().filter_map(item => @order_row(item, uses[item]))
}

fn Board.order_row(self, item: Item, uses: [(Label, Model)]) -> Text? {
  placements = uses.sum(((_, model)) => Int(@choices.boards(model)))
  if placements == 0 { return none }
  names = Set.of(uses.map(((label, _)) => label.text())).keys()
  labels = if names.size == 3 { "{names[0]}–{names[2]}" } else { names.join(", ") }
  per_board = Model.all.map(model => "{uses.count(each => each.1 == model)}").join("|")
  chosen = if item.family.is_passive { @choices.passives } else { @choices.others }
  spares = max((placements * chosen.percent + 99) / 100, Int(chosen.at_least))
  reel = @reel(item)
  var reels = (placements + spares + reel - 1) / reel, remark = @reel_remark(item)
  if @typed_quantities.get((item.family, item.cells())) is some(typed) {
    (agreed, shown) = ((typed + reel - 1) / reel, typed.with_commas())
    if agreed * reel >= placements + spares {
      reels = agreed
      remark.add(" The quantity was typed as {shown}.")
    } else {
      remark.add(" The typed quantity of {shown} is too few for the placements and spares,")
      remark.add(" so more are ordered.")
    }
  }

  figures = "{placements}|{spares}|{reel}|{reels}|{reels * reel}"
  "{item.family.title}|{item.cells()}|{labels}|{per_board}|{figures}|{remark.trim()}"
}

fn expect_same_build(board: Board, model: Model, done: Outcome, build: Build) {
  list = exports.placement_list(done, build)
  expect rows_of(list).map(row => Text(row.cut_last('|').0))
    == all_labels().filter_map(label => board.list_row(label, model))
  expect list.name.contains("DRAFT") != board.is_final(model)

  machine = exports.machine_file(done, build)
  expect (machine is not none) == board.is_final(model)
  if machine is some(file) {
    expect rows_of(file) == all_labels().filter_map(label => board.machine_row(label, model))
  }

  for at, verdict in all_labels().filter_map(label => board.verdict(label, model)) {
    if verdict is :clash(clash) and build.positions[at].verdict is :conflict(conflict) {
      expect conflict.problems.map(problem => Text(problem.title())).sorted()
        == clash.reasons.map(reason => Text(reason.cut(':').0)).sorted()
      expect conflict.options.map(part => placement.part_cells(part).join("|"))
        == clash.options.map(item => item.cells())
    }
  }
}

fn expect_same_files(board: Board, done: Outcome) {
  for at, model in Model.all { expect_same_build(board, model, done, done.builds[at]) }

  file = exports.order_list(done)
  rows = board.order_rows()

  // The column of remarks is only there if it has one.
  has_remark = rows.any(row => not row.ends_with("|"))
  expect rows_of(file).sorted()
    == rows.map(row => if has_remark { Text(row) } else { Text(row.trim_suffix("|")) }).sorted()
  expect file.name.contains("DRAFT")
    == (rows.any(row => row.contains("The list gives reels"))
      or Model.all.any(model => board.choices.boards(model) > 0 and not board.is_final(model)))
}

test "every file agrees with the plain model" (rows: Rows, flaws: Flaws, choices: Choices) {
  set_time_limit(120s)
  board = Board { rows, layout: plain_model.layout_for(rows, flaws), choices }
  expect_same_files(board, Outcome(board.job()))
}

// What follows has a person work on the board. A number picks from whatever there is at the time.

type Step =
  | settle(issue: u8, only_variant: u8?, option: u8?)
  | settle_all(option: u8?)
  | reopen(issue: u8)
  | change_value(row: u8)
  | type_reel(line: u8, size: ReelSize?)
  | type_quantity(line: u8, pieces: Quantity?)

type Steps = List<Step> where it.size <= 6

fn cases_of(issue: Issue, variant_ids: [Int]) -> List<(Label, Model)> {
  models = Model.all.filter(model => variant_ids.has(id_of(model)))
  all_labels()
    .filter(label => issue.labels().has(label.text()))
    .flat_map(label => models.map(model => (label, model)))
}

fn settle(edit job: Job, edit board: Board, issue: Issue, variant_ids: [Int], option: u8?) {
  if not issue.is_open() or issue.is_about_change() { return }
  at = if option is some(number) { Int(number) % max(issue.conflict.options.size, 1) } else { -1 }
  small_boards.decide(
    edit job,
    variant_ids,
    issue.labels(),
    issue.conflict,
    issue.conflict.options.get(at),
  )
  for (label, model) in cases_of(issue, variant_ids) {
    some(:clash(clash)) = board.verdict(label, model) else panic("an open issue has only clashes")
    board.answers[(label, model)] = (clash, clash.options.get(at), board.seen(label, model))
  }
}

fn type_quantity(edit job: Job, edit board: Board, part: parts.Part, pieces: Quantity?) {
  job.set_quantity(part, pieces.map(count => TypedQuantity { pieces: count }))
  family = Family.all.first_where(each => each.title == part.kind.title) else panic("it's modeled")
  name = (family, placement.part_cells(part).join("|"))
  if pieces is some(typed) {
    board.typed_quantities[name] = typed
  } else {
    board.typed_quantities.swap_remove(name)
  }
}

fn take_step(edit job: Job, edit board: Board, step: Step) {
  done = Outcome(job)
  listed = issues.gather(done.builds)
  match step {
    :settle(pick, only_variant, option) => if not listed.is_empty() {
      issue = listed[Int(pick) % listed.size]
      var ids = issue.variant_ids()
      if only_variant is some(number) { ids = [ids[Int(number) % ids.size]] }
      settle(edit job, edit board, issue, ids, option)
    }
    :settle_all(option) => for issue in listed {
      settle(edit job, edit board, issue, issue.variant_ids(), option)
    }
    :reopen(pick) => if not listed.is_empty() {
      issue = listed[Int(pick) % listed.size]
      job.reopen(issue.variant_ids(), issue.labels())
      for case in cases_of(issue, issue.variant_ids()) { board.answers.swap_remove(case) }
    }
    :change_value(pick) => {
      at = Int(pick) % board.rows.size
      board.rows[at].is_high = not board.rows[at].is_high
      job.parts_text = plain_model.list_text(board.rows)
    }
    :type_reel(pick, size) => if not done.order.is_empty() {
      part = done.order[Int(pick) % done.order.size].part
      job.set_reel(part, size)
      cells = placement.part_cells(part).join("|")
      if size is some(typed) {
        board.typed_reels[cells] = typed
      } else {
        board.typed_reels.swap_remove(cells)
      }
    }
    :type_quantity(pick, pieces) => if not done.order.is_empty() {
      type_quantity(edit job, edit board, done.order[Int(pick) % done.order.size].part, pieces)
    }
  }
}

fn expect_same_issues(board: Board, done: Outcome) {
  open = issues.gather(done.builds)
    .filter(issue => issue.is_open())
    .flat_map(issue => cases_of(issue, issue.variant_ids()))
  for label in all_labels() {
    for model in Model.all {
      expect open.count(case => case == (label, model))
        == Int(board.verdict(label, model) is some(:clash(_)))
    }
  }
}

test "they still agree as conflicts are settled, rows change and the board is saved" (
  rows: Rows,
  flaws: Flaws,
  choices: Choices,
  steps: Steps,
) {
  set_time_limit(120s)
  var board = Board { rows, layout: plain_model.layout_for(rows, flaws), choices }
  var job = board.job()
  for step in steps {
    take_step(edit job, edit board, step)
    job = json.decode<Job>(json.encode(job))
    done = Outcome(job)
    expect_same_files(board, done)
    expect_same_issues(board, done)
  }
}

// What follows has that person change positions too, while the sources are revised.

type Revision =
  | value(row: u8)
  | note(label: u8, Remark)
  | flaw(label: u8, flaw: Flaw?)
  | reverse_rows
  | drop_or_restore(label: u8)

// `also` is a second label, which may be of another kind or in neither source.
data Asked { label: u8, also: Label?, only: Model?, wanted: Wanted? }

type Move = step(Step) | change(Asked) | revise(Revision) | keep(label: u8) | take_back(change: u8)
type Moves = List<Move> where it.size <= 5

fn Board.finding(self, label: Label, model: Model) -> Finding? {
  plain_model.finding(@rows, @layout, label, model)
}

// What a change comes to at these positions, or none if it's refused.
fn Board.changes_for(self, wanted: Map<(Label, Model), Item?>) -> Map<(Label, Model), Changed>? {
  var made = Map<(Label, Model), Changed>()
  for case, choice in wanted {
    memory = Memory(try @finding(case.0, case.1), case.0, @layout)
    item: Item? = if choice is some(own) { try own.at(case.0, @layout) } else { none }
    made[case] = Changed { item, memory, seen: @seen(case.0, case.1) }
  }

  made
}

// Both sides make the changes, or both refuse them.
fn expect_same_answer(
  edit job: Job,
  edit board: Board,
  made: Map<Target, changes.Change>?,
  expected: Map<(Label, Model), Changed>?,
) {
  expect (made is none) == (expected is none)
  (some(real), some(modeled)) = (made, expected) else return
  expect change_form.misfits(real).is_empty()
    != modeled.any((case, changed) => changed.item?.needs_confirming(case.0, board.layout) == true)
  job.set_changes(real)
  for case, changed in modeled { board.changed[case] = changed }
}

fn change(edit job: Job, edit board: Board, asked: Asked) {
  known = all_labels().filter(label => board.finding(label, :basic) is not none)
  first = known.get(Int(asked.label) % max(known.size, 1)) else return
  labels = [first, asked.also else first]
  models = Model.all.filter(model => asked.only is none or asked.only == model)
  var wanted = Map<(Label, Model), Item?>()
  for label in labels {
    for model in models { wanted[(label, model)] = asked.wanted?.item(first.family) }
  }

  done = Outcome(job)
  var form = Form { ..Form(done, [], models.map(id_of)), is_empty: asked.wanted is none }
  form.scope.written = "{labels[0].text()} {labels[1].text()}"
  if asked.wanted?.fields(first.family) is some([value, package, ratings, number]) {
    form.cells = Cells { value, package, ratings, number }
  }

  is_mixed = asked.wanted is not none and labels[1].family != first.family
  made = some(change_form.make(done, form)) catch _ { none }
  expected = if is_mixed { none } else { board.changes_for(wanted) }
  expect_same_answer(edit job, edit board, made, expected)
}

fn keep(edit job: Job, edit board: Board, label: Label) {
  var wanted = Map<(Label, Model), Item?>()
  for case, changed in board.changed {
    if case.0 == label and board.finding(label, case.1) is not none { wanted[case] = changed.item }
  }

  made = some(change_form.keep(Outcome(job), [label.text()], Model.all.map(id_of))) catch _ { none }
  expected = board.changes_for(wanted)
  expect_same_answer(edit job, edit board, made, expected)
}

// A label that has a change, if there's one.
fn Board.changed_label(self, pick: u8) -> Label {
  labels = if @changed.is_empty() { all_labels() } else { @changed.keys().map(case => case.0) }
  labels[Int(pick) % labels.size]
}

// `first` is the board as it began. Decisions are reopened, since the model only knows when those
// lapse over a value.
fn revise(edit job: Job, edit board: Board, first: Board, revision: Revision) {
  match revision {
    :value(pick) => if edit board.rows.get(Int(pick) % max(board.rows.size, 1)) is some(row) {
      row.is_high = not row.is_high
    }
    :note(pick, remark) => {
      family = board.changed_label(pick).family
      if board.rows.find_where(row => row.family == family) is some(at) {
        board.rows[at].remark = remark
      }
    }
    :flaw(pick, flaw) => {
      label = board.changed_label(pick)
      var flaws = Map<Label, Flaw>()
      if flaw is some(own) { flaws[label] = own }
      board.layout.retain(pads => pads.label != label)
      board.layout.append(
        plain_model.layout_for(first.rows, flaws).filter(pads => pads.label == label)
      )
    }
    :reverse_rows => board.rows.reverse()
    :drop_or_restore(pick) => {
      family = board.changed_label(pick).family
      is_dropped = not board.rows.any(row => row.family == family)
      board.rows.retain(row => row.family != family)
      board.layout.retain(pads => pads.label.family != family)
      if is_dropped {
        board.rows.append(first.rows.filter(row => row.family == family))
        board.layout.append(first.layout.filter(pads => pads.label.family == family))
      }
    }
  }

  board.answers.clear()
  job = Job { ..board.job(), reels: job.reels, quantities: job.quantities, changes: job.changes }
}

fn make_move(edit job: Job, edit board: Board, first: Board, move: Move) {
  match move {
    :step(step) => if not board.rows.is_empty() { take_step(edit job, edit board, step) }
    :change(asked) => change(edit job, edit board, asked)
    :revise(revision) => revise(edit job, edit board, first, revision)
    :keep(pick) => keep(edit job, edit board, board.changed_label(pick))
    :take_back(pick) => if not board.changed.is_empty() {
      (label, model) = board.changed.keys()[Int(pick) % board.changed.size]
      job.take_back([Target { variant_id: id_of(model), label: label.text() }])
      board.changed.swap_remove((label, model))
    }
  }
}

fn expect_same_changes(board: Board, done: Outcome) {
  file = exports.change_list(done)
  written = csv.rows(file.text, ',')[1..].map(cells => {
    cells
      .map(cell => if cell.starts_with("a conflict") { Text("a conflict") } else { Text(cell) })
      .join("|")
  })

  expect written == Model.all.flat_map(model => all_labels().filter_map(label => {
    choice = (try board.changed.get((label, model))).choice()
    "{model.title}|{label.text()}|{(try board.finding(label, model)).text()}|{choice.text()}|"
  }))

  expect file.name.contains("DRAFT") == Model.all.any(model => not board.is_final(model))
}

test "they still agree as positions are changed, kept and taken back, and the sources are revised" (
  rows: Rows,
  flaws: Flaws,
  choices: Choices,
  asked: Asked,
  revision: Revision,
  moves: Moves,
) {
  set_time_limit(120s)
  first = Board { rows, layout: plain_model.layout_for(rows, flaws), choices }
  var board = copy first, job = first.job()
  for move in [Move.change(asked), :revise(revision)] + moves {
    make_move(edit job, edit board, first, move)
    job = json.decode<Job>(json.encode(job))
    done = Outcome(job)
    expect_same_files(board, done)
    expect_same_issues(board, done)
    expect_same_changes(board, done)
  }
}

// Few steps type a quantity, so here every line starts with one that's close to what it needs.
test "they still agree as the boards and the parts change under typed quantities" (
  rows: Rows,
  choices: Choices,
  offsets: [i8; 3],
  later: Choices,
  moves: Moves,
) {
  set_time_limit(120s)
  first = Board { rows, layout: plain_model.layout_for(rows, Map()), choices }
  var board = copy first, job = first.job()
  take_step(edit job, edit board, :settle_all(0))
  for at, line in Outcome(job).order {
    pieces = line.placements + line.spares + offsets[at % offsets.size]
    type_quantity(edit job, edit board, line.part, Quantity.of(pieces))
  }

  expect_same_files(board, Outcome(job))
  for move in moves {
    make_move(edit job, edit board, first, move)
    job = json.decode<Job>(json.encode(job))
    expect_same_files(board, Outcome(job))
  }

  board.choices = later
  for model in Model.all { job.set_boards(id_of(model), later.boards(model)) }
  (job.passive_spares, job.other_spares) = (later.passives, later.others)
  expect_same_files(board, Outcome(job))
}
