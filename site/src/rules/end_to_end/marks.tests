// Checks that a part isn't left off for an NC that may be one of its pins.
import ../outcome { Outcome }
import ../small_boards { all_drafts, file_names, settle_all, side_by_side, two_models }

test "a list of pins is a conflict, which can be settled as fitted" {
  var job = two_models("""
    Ref|Value|Package|Note
    J1|Header 1x5|2.54mm|VCC, TX, RX, NC, GND
    U1|DHT22|SIP-4|腳位：VDD、DATA、NC、GND
    J2|Header 1x2|2.54mm|NC
    J3|Header 1x3|2.54mm|NC on basic
    R1|10k|0402|NC, for debug
    U2|NE555|SOIC-8|DNP, for debug
    """)
  expect side_by_side(Outcome(job)) == [
    "J1: conflict | conflict",
    "J2: empty | empty",
    "J3: empty | HEADER 1X3 · 2.54MM",
    "R1: empty | empty",
    "U1: conflict | conflict",
    "U2: empty | empty",
  ]
  expect file_names(Outcome(job)) == all_drafts

  settle_all(edit job)
  done = Outcome(job)
  expect done.is_order_final()
  expect done.order.map(line => (line.part.name(), line.placements))
    == [("DHT22", 200), ("HEADER 1X3", 100), ("HEADER 1X5", 200)]
}

// What follows writes NC on each kind of part, by itself and among remarks.

const passives: List<Text> = ["R1", "RN1", "C1", "L1", "FB1"]
const others: List<Text> = ["J1", "U1", "Q1", "D1", "Y1", "F1", "RT1", "VR1", "MOD1"]

// The states on Basic and Pro. A bar in `notes` begins a second column of them.
fn states(label: Str, notes: Str) -> List<Text> {
  done = Outcome(two_models("Ref|MPN|Package|Note|Remark\n{label}|X-1|0603|{notes}"))
  done.builds.map(build => Text(build.positions[0].verdict.state().name))
}

test "NC among remarks leaves off nothing but a passive" {
  (mark, gap) = (each("NC", "nc", "N/C", "N.C.", "ＮＣ"), each(", ", "、", "; ", "。", "|"))
  for wording in ["VCC#*", "*#GND", "腳位：VDD, *#備用", "*#omit on basic", "omit on pro#*, TX"] {
    note = wording.replace("*", mark).replace("#", gap)
    for label in passives + others {
      state: Text = if passives.has(label) { "empty" } else { "conflict" }
      expect (label, note, states(label, note)) == (label, note, [state, state])
    }
  }
}

test "NC that's alone or tied to a variant is followed, and so is any other mark" {
  label = each(passives + others)
  for note in ["NC", "N/C.", "NC, DNP", "NC|不上件", "DNP, for debug", "VCC, GND; 不上件"] {
    expect (note, states(label, note)) == (note, ["empty", "empty"])
  }

  for note in ["NC on basic", "VCC, GND; Basic: N/C", "for debug|NC (Basic)"] {
    expect (note, states(label, note)) == (note, ["empty", "fitted"])
  }
}
