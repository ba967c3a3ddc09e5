// Checks that a column of ticks isn't passed over because of its heading.
import ./outcome { Outcome }
import ./small_boards { all_drafts, file_names, ordered, side_by_side, two_models }

// The first thing in quotes in each report.
fn reported(done: Outcome) -> List<Text> {
  done.list.snags.map(snag => Text((snag.why.cut_text("“").1 else snag.why).cut_text("”").0))
}

test "ticks under other names are reported, until the variants have those names" {
  var job = two_models("""
    Ref,Value,Package,Model A,Model B,RoHS
    R1,10k,0402,Y,N,Y
    R2,10k,0402,Y,Y,Y
    R3,10k,0402,N,Y,Y
    """)
  expect reported(Outcome(job)) == ["Model A", "Model B"]
  expect file_names(Outcome(job)) == all_drafts

  job.rename_variant(1, "Model A")
  job.rename_variant(2, "Model B")
  done = Outcome(job)
  expect file_names(done) == [
    "Model A placement.csv",
    "Model B placement.csv",
    "Model A machine.csv",
    "Model B machine.csv",
    "order.csv",
  ]
  expect side_by_side(done)
    == ["R1: 10 kΩ · 0402 | empty", "R2: 10 kΩ · 0402 | 10 kΩ · 0402", "R3: empty | 10 kΩ · 0402"]
  expect ordered(done) == ["10 kΩ · 0402 | R1–R3 | 400 50 10000"]
}
