// Checks that a final order has the very part that the list asked for.
import ./small_boards { board, verdicts_of }

// The order's parts, or the conflicts if it isn't final.
fn bought(list: Str, positions: Str = "") -> List<Text> {
  done = board(list, positions: positions)
  if done.is_order_final() { done.order.map(line => line.part.text()) } else { verdicts_of(done) }
}

test "a comma after a size isn't a decimal point" {
  (row, part) = each(
    ("R1\tRES,0402,10K,1%", "10 kΩ · 0402 · 1%"),
    ("R1\tRES,100,0402", "100 Ω · 0402"),
    ("C1\tCAP,0402,100nF,16V", "100 nF · 0402 · 16 V"),
    ("C1\t100nF,0402,16V", "100 nF · 0402 · 16 V"),
  )
  expect bought("Ref\tValue\tPackage\n{row}\t0402") == [part]
}
