// Takes a small board from its text to its results, for the tests that go through every stage.
import ./job { Job }
import ./labels
import ./order_sheet
import ./outcome { Outcome }
import ./parts_list
import ./placement
import ./variants { Variant }

// One variant of 100 boards. If no positions are given, each label has one.
pub fn board(list: Str, positions: Str = "", variant: Str = "Standard") -> Outcome {
  listed = parts_list.read(list, []).rows.flat_map(row => row.labels)
  usual = "Ref,X,Y\n" + listed.map(label => "{label},0,0\n").join("")
  Outcome(Job {
    parts_text: list,
    positions_text: if positions == "" { usual } else { positions },
    variants: [Variant { id: 1, name: variant, boards: 100 }],
  })
}

// Each line's part and labels, and then its placements, spares and quantity.
pub fn ordered(done: Outcome) -> List<Text> {
  used = order_sheet.usage(done.builds)
  done.order.map(line => {
    names = labels.condense(used[line.part].labels.keys())
    "{line.part.text()} | {names} | {line.placements} {line.spares} {line.quantity}"
  })
}

pub fn machine_rows(done: Outcome) -> List<Text> {
  placement.machine_csv(done.builds[0]).lines()[1..].map(line => Text(line))
}

// What becomes of each position, with the reasons for a conflict.
pub fn verdicts_of(done: Outcome) -> List<Text> {
  done.builds[0].positions.map(position => {
    :conflict(conflict) =
      position.verdict else return "{position.label} {position.verdict.state().name}"
    "{position.label} {conflict.problems[0].title()}. {conflict.text()}"
  })
}
