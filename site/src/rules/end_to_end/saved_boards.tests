// Checks that a board which an earlier version saved opens with its answers standing as they did.
// The page wrote these files, so don't edit one or make it anew.
import ../job { from_file }
import ../outcome { Outcome }
import ../small_boards { ordered, side_by_side }

const first_saved_board: Str = embed "first-saved-board.json"

test "a board that the first version saved keeps its decision and its reel size" {
  done = Outcome(from_file(first_saved_board) else panic("it opens"))
  expect done.is_order_final()
  expect ordered(done)
    == ["1 kΩ · 0603 · 1% | R1 | 100 50 5000", "100 nF · 0402 · 16 V | C1 | 100 50 500"]
}

const older_board: Str = embed "board-saved-with-changes.json"

test "an older saved board asks again about its unclear rows, and about no others" {
  done = Outcome(from_file(older_board) else panic("it opens"))
  expect side_by_side(done) == [
    "C1: conflict | conflict",
    "C2: conflict | conflict",
    "R1: empty | 1 kΩ · 0603",
    "R2: empty | 0 Ω · 0402",
  ]
}
