// Checks that a board which an earlier version saved opens with its answers standing as they did.
// The page wrote these files, so don't edit one or make it anew.
import json
import ../job { from_file }
import ../outcome { Outcome }
import ../small_boards { ordered, side_by_side }

const first_saved_board: Str = embed "first-saved-board.json"

test "a board that the first version saved keeps its decision and its reel size" {
  done = Outcome(from_file(first_saved_board) else panic("it opens"))
  expect done.is_order_final()
  expect ordered(done)
    == ["1 kΩ · 0603 · 1% | R1 | 100 50 5000", "100 nF · 0402 · 16 V | C1 | 100 50 500"]
}

const older_board: Str = embed "board-saved-with-changes.json"

test "an older saved board asks again about its unclear rows, and about no others" {
  done = Outcome(from_file(older_board) else panic("it opens"))
  expect side_by_side(done) == [
    "C1: conflict | conflict",
    "C2: conflict | conflict",
    "R1: empty | 1 kΩ · 0603",
    "R2: empty | 0 Ω · 0402",
  ]
}

const answered_board: Str = embed "board-saved-with-answers.json"

test "a board's answers stand, and still remember what their rows said" {
  var job = from_file(answered_board) else panic("it opens")
  expect json.encode(job) == answered_board
  done = Outcome(job)
  expect done.is_order_final()
  expect done.order.map(line => (line.part.name(), line.placements))
    == [("10 kΩ", 100), ("22 kΩ", 100), ("10 µF", 200)]

  job.parts_text = job.parts_text.replace("omit on basic", "pro only")
  expect side_by_side(Outcome(job))
    == ["C1: 10 µF · 1206 | 10 µF · 1206", "R1: conflict | 10 kΩ · 0402", "R2: empty | empty"]
}

// It has a row for each doubt, and Basic's conflicts are all settled as empty.
const doubted_board: Str = embed "board-saved-with-every-doubt.json"

test "no doubt is reworded, which would reopen the decisions on it" {
  job = from_file(doubted_board) else panic("it opens")
  settled = Outcome(job).builds[0].positions.filter(position => position.is_settled())
  expect Set.of(settled.map(position => position.label))
    == Set.of(job.decisions.map(decision => decision.label))
  expect settled.size == 28
}
