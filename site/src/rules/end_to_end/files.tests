// Takes small boards from their text to the files that are sent out, to check that nothing which
// the sources say is dropped on the way.
import ../job
import ../outcome { Outcome }
import ../small_boards { board, machine_rows, ordered, verdicts_of }

test "parts that are ordered apart don't share a name in the machine file" {
  done = board("""
    Ref;Value;Package
    F1;1,5A;1206
    F2;15A;1206
    R1;10k 1% 50V;0603
    RN1;10k 1% 50V;0603
    RT1;10k 1% 50V;0603
    """)
  expect done.is_order_final() and done.order.size == 5
  expect machine_rows(done) == [
    "F1,0.00,0.00,,Top,1_5A,1206",
    "F2,0.00,0.00,,Top,15A,1206",
    "R1,0.00,0.00,,Top,10 kohm 1% 50 V,0603",
    "RN1,0.00,0.00,,Top,10 kohm array 1% 50 V,0603",
    "RT1,0.00,0.00,,Top,10 kohm thermistor 1% 50 V,0603",
  ]
}

test "a line of the list that's lost to a broken quote keeps the board from being final" {
  done = board("Ref,Value,Package\nR1,1k,0402\nJ1,\"Header,THT")
  expect verdicts_of(done) == ["R1 fitted"] and done.list.snags.map(snag => snag.line) == [3]
  expect not done.is_final(done.builds[0]) and not done.is_order_final()
}

const first_saved_board: Str = embed "first-saved-board.json"

test "a board that the first version saved keeps its decision and its reel size" {
  done = Outcome(job.from_file(first_saved_board) else panic("it opens"))
  expect done.is_order_final()
  expect ordered(done)
    == ["1 kΩ · 0603 · 1% | R1 | 100 50 5000", "100 nF · 0402 · 16 V | C1 | 100 50 500"]
}
