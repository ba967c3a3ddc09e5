// Takes small boards from their text to the files that are sent out, to check that nothing which
// the sources say is dropped on the way.
import ../job
import ../outcome { Outcome }
import ../small_boards { board, machine_rows, ordered, verdicts_of }
import ../verdicts { State }

test "parts that are ordered apart don't share a name in the machine file" {
  done = board("""
    Ref;Value;Package
    F1;1,5A;1206
    F2;15A;1206
    R1;10k 1% 50V;0603
    RN1;10k 1% 50V;0603
    RT1;10k 1% 50V;0603
    """)
  expect done.is_order_final() and done.order.size == 5
  expect machine_rows(done) == [
    "F1,0.00,0.00,,Top,1_5A,1206",
    "F2,0.00,0.00,,Top,15A,1206",
    "R1,0.00,0.00,,Top,10 kohm 1% 50 V,0603",
    "RN1,0.00,0.00,,Top,10 kohm array 1% 50 V,0603",
    "RT1,0.00,0.00,,Top,10 kohm thermistor 1% 50 V,0603",
  ]
}

test "a line of the list that's lost to a broken quote keeps the board from being final" {
  done = board("Ref,Value,Package\nR1,1k,0402\nJ1,\"Header,THT")
  expect verdicts_of(done) == ["R1 fitted"] and done.list.snags.map(snag => snag.line) == [3]
  expect not done.is_final(done.builds[0]) and not done.is_order_final()
}

test "a variant note in a cell that isn't for notes is a conflict" {
  row = each("1k pro only,0402,", "1k,0402 pro only,", "1k,0402,pro only", "1k,0402,DNP")
  done = board("Ref,Value,Package,Rating\nR1,{row}", variant: "Pro")
  expect verdicts_of(done)[0].contains("may hold a variant note") and done.order.is_empty()
}

test "a part that's marked as not fitted is neither bought nor placed" {
  done = board("""
    Ref,Value,Package,Note
    R1,10k N/C,0402,
    R2,10k/N.C.,0402,
    R3,10k,0402,免上件
    R4,10k,0402,D.N.P.
    R5,10k/NI,0402,
    R6,10k,0402,NP
    C1,22p NP0,0402,
    """)
  expect verdicts_of(done) == [
    "C1 fitted",
    "R1 empty",
    "R2 empty",
    "R3 empty",
    "R4 empty",
    "R5 Row isn't clear. NI may mean that it isn't fitted, or may describe the part.",
    "R6 Row isn't clear. NP may mean that it isn't fitted, or may describe the part.",
  ]
  expect ordered(done) == ["22 pF · 0402 · C0G | C1 | 100 50 10000"] and not done.is_order_final()
}

const first_saved_board: Str = embed "first-saved-board.json"

test "a board that the first version saved keeps its decision and its reel size" {
  done = Outcome(job.from_file(first_saved_board) else panic("it opens"))
  expect done.is_order_final()
  expect ordered(done)
    == ["1 kΩ · 0603 · 1% | R1 | 100 50 5000", "100 nF · 0402 · 16 V | C1 | 100 50 500"]
}

// And this marks a part as not fitted, in each place that people do.

// A row's label, value and note. The mark goes in place of the star.
const marked_rows: List<Text> = [
  "R1\t*\t", "R1\t10k *\t", "R1\t10k/*\t", "R1\t*/10k/1%\t", "R1\t100_*\t", "R1\t10k(*)\t",
  "C1\t100n/*/C0G\t", "D1\tBAT54 *\t", "D1\tBAT54-*\t", "SW1\tSPST *\t", "SW1\t*\t", "R1\t10k\t*",
  "R1\t10k\tStandard: *", "R1\t10k\tpull-up, *", "R1\t10k\t(*) for now", "R1\t10k\t備用，*。",
]

fn state_when_marked(row: Str, mark: Str) -> State {
  done = board("Ref\tValue\tNote\tPackage\n{row.replace("*", mark)}\t0402")
  done.builds[0].positions[0].verdict.state()
}

test "every spelling of a mark does what the usual one does, and never leaves the part fitted" {
  (mark, usual) = each(
    ("N/C", "NC"),
    ("n/c", "NC"),
    ("N.C.", "NC"),
    ("N.C", "NC"),
    ("D.N.P.", "DNP"),
    ("d.n.p", "DNP"),
    ("免上件", "不上件"),
    ("未上件", "不上件"),
    ("勿上件", "不上件"),
  )
  for row in marked_rows {
    expect (row, state_when_marked(row, mark)) == (row, state_when_marked(row, usual))
    expect state_when_marked(row, mark) != :fitted
  }

  for heading in ["Standard", "Fitted", "DNP"] {
    expect verdicts_of(board("Ref,Value,Package,{heading}\nR1,10k,0402,{mark}")) == ["R1 empty"]
  }
}

test "a mark that has other meanings is a conflict wherever it stands" {
  mark = each("NI", "NP", "np", "ＮＰ")
  for row in marked_rows {
    expect (row, state_when_marked(row, mark)) == (row, :conflict)
  }
}
