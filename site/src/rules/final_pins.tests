// Checks that a part isn't left off for an NC that may be one of its pins.
import ./issues
import ./outcome { Outcome }
import ./small_boards { all_drafts, file_names, side_by_side, two_models }

test "a list of pins is a conflict, which can be settled as fitted" {
  var job = two_models("""
    Ref|Value|Package|Note
    J1|Header 1x5|2.54mm|VCC, TX, RX, NC, GND
    U1|DHT22|SIP-4|腳位：VDD、DATA、NC、GND
    J2|Header 1x2|2.54mm|NC
    J3|Header 1x3|2.54mm|NC on basic
    R1|10k|0402|NC, for debug
    U2|NE555|SOIC-8|DNP, for debug
    """)
  expect side_by_side(Outcome(job)) == [
    "J1: conflict | conflict",
    "J2: empty | empty",
    "J3: empty | HEADER 1X3 · 2.54MM",
    "R1: empty | empty",
    "U1: conflict | conflict",
    "U2: empty | empty",
  ]
  expect file_names(Outcome(job)) == all_drafts

  for issue in issues.gather(Outcome(job).builds) {
    job.decide(issue.variant_ids(), issue.labels(), issue.conflict, issue.conflict.options[0])
  }

  done = Outcome(job)
  expect done.is_order_final()
  expect done.order.map(line => (line.part.name(), line.placements))
    == [("DHT22", 200), ("HEADER 1X3", 100), ("HEADER 1X5", 200)]
}
