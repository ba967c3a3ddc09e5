// Takes small boards from their text to the files that are sent out, to check that nothing which
// the sources say is dropped on the way.
import ./job { Job }
import ./labels
import ./order_sheet
import ./outcome { Outcome }
import ./parts_list

// One variant of 100 boards. If no positions are given, each label has one.
fn board(list: Str, positions: Str = "") -> Outcome {
  listed = parts_list.read(list, []).rows.flat_map(row => row.labels)
  usual = "Ref,X,Y\n" + listed.map(label => "{label},0,0\n").join("")
  Outcome(Job { parts_text: list, positions_text: if positions == "" { usual } else { positions } })
}

// Each line's part and labels, and then its placements, spares and quantity.
fn ordered(done: Outcome) -> List<Text> {
  used = order_sheet.usage(done.builds)
  done.order.map(line => {
    names = labels.condense(used[line.part].labels.keys())
    "{line.part.text()} | {names} | {line.placements} {line.spares} {line.quantity}"
  })
}

test "a rating beside the package is ordered" {
  done = board("""
    Ref,Value,Package
    C1,100n,0402 16V
    C2,100n,0402/50V
    C3,100n 16V,0402
    C4,100n 16V,C_0402_1005Metric
    """)
  expect ordered(done) == [
    "100 nF · 0402 · 16 V | C1, C3, C4 | 300 50 10000",
    "100 nF · 0402 · 50 V | C2 | 100 50 10000",
  ]
  expect done.is_order_final()
}

test "so is a tolerance or a material" {
  done = board("Ref,Value,Package\nR1,1k,0402 1%\nR2,1k,0402 5%\nC1,1u,1206 tantalum\nC2,1u,1206")
  expect done.order.map(line => line.part.text())
    == ["1 kΩ · 0402 · 1%", "1 kΩ · 0402 · 5%", "1 µF · 1206", "1 µF · 1206 · TANTALUM"]
}
