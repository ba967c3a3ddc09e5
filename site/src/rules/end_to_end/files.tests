// Checks what the files that are sent out call a part, and when they're held back.
import ../small_boards { board, machine_rows, verdicts_of }

test "parts that are ordered apart don't share a name in the machine file" {
  done = board("""
    Ref;Value;Package
    F1;1,5A;1206
    F2;15A;1206
    R1;10k 1% 50V;0603
    RN1;10k 1% 50V;0603
    RT1;10k 1% 50V;0603
    """)
  expect done.is_order_final() and done.order.size == 5
  expect machine_rows(done) == [
    "F1,0.00,0.00,,Top,1_5A,1206",
    "F2,0.00,0.00,,Top,15A,1206",
    "R1,0.00,0.00,,Top,10 kohm 1% 50 V,0603",
    "RN1,0.00,0.00,,Top,10 kohm array 1% 50 V,0603",
    "RT1,0.00,0.00,,Top,10 kohm thermistor 1% 50 V,0603",
  ]
}

test "a line of the list that's lost to a broken quote keeps the board from being final" {
  done = board("Ref,Value,Package\nR1,1k,0402\nJ1,\"Header,THT")
  expect verdicts_of(done) == ["R1 fitted"] and done.list.snags.map(snag => snag.line) == [3]
  expect not done.is_final(done.builds[0]) and not done.is_order_final()
}
