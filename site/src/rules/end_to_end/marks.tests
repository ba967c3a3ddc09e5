// Checks that a mark such as DNP or NC leaves a part off, unless it may mean something else.
import ../outcome { Outcome }
import ../small_boards {
  all_drafts, board, built, file_names, ordered, settle_all, side_by_side, states_in, two_models,
  verdicts_of,
}
import ../verdicts { State }

test "a part that's marked as not fitted is neither bought nor placed" {
  done = board("""
    Ref,Value,Package,Note
    R1,10k N/C,0402,
    R2,10k/N.C.,0402,
    R3,10k,0402,免上件
    R4,10k,0402,D.N.P.
    R5,10k/NI,0402,
    R6,10k,0402,NP
    C1,22p NP0,0402,
    """)
  expect verdicts_of(done) == [
    "C1 fitted",
    "R1 empty",
    "R2 empty",
    "R3 empty",
    "R4 empty",
    "R5 Row isn't clear. NI may mean that it isn't fitted, or may describe the part.",
    "R6 Row isn't clear. NP may mean that it isn't fitted, or may describe the part.",
  ]
  expect ordered(done) == ["22 pF · 0402 · C0G | C1 | 100 50 10000"] and not done.is_order_final()
}

test "a value has fewer marks than a note does" {
  done = Outcome(two_models("""
    Ref|Value|Package|Note
    R1|10k DNF|0402|
    R2|10k/空貼|0402|
    R3|10k|0402|NM
    R4|10k|0402|不裝
    R5|10k NM|0402|
    R6|10k 不裝|0402|
    """))
  expect states_in(done) == "eeeecc eeeecc"
  expect verdicts_of(done)[4..] == [
    "R5 Row isn't clear. “10k NM” may hold a variant note, which belongs in a Note column.",
    "R6 Row isn't clear. “10k 不裝” may hold a variant note, which belongs in a Note column.",
  ]
}

test "a part isn't left off everywhere if a cell says more about where" {
  value = each("10k (DNP on basic)", "10k (Basic: DNP)", "NC/22k on pro", "10k NC on por")
  expect built("Ref\tValue\tPackage\nR1-R4\t{value}\t0402") == "cccc cccc"
}

test "nor if a comma pushed the end of its note out of the columns" {
  note = each("DNP, except pro", "only on basic, pro")
  expect built("Ref,Value,Package,Note\nR1-R4,10k,0402,{note}") == "cccc cccc"
}

test "nor by a word that may be about something else" {
  list = each(
    "Ref\tValue\tDescription\nK1-K4\tG5V\tRELAY, SPST, NC, 5V",
    "Ref\tValue\tNote\nK1-K4\tG5V\tSPST, NC",
    "Ref\tValue\tDescription\nK1-K4\tPYF08\tRelay socket, empty",
    "Ref\tValue\tLite\nK1-K4\tG5V\tDNP",
  )
  expect built(list, letters: "K") == "cccc cccc"
}

test "but it's left off if every cell that speaks of it says so" {
  row = each("DNP\tDNP\tDNP\tDNP\tDNP", "10k\t0402\t\tDNP\t", "10k/NC\t0402\tRC04-A\tchip\t")
  expect built("Ref\tValue\tPackage\tMPN\tDescription\tNote\nR1-R4\t{row}") == "eeee eeee"
}

test "a mark or a variant's name beside a part number is a conflict, but not one inside it" {
  (number, states) =
    each(("DNP", "cccc cccc"), ("A1 (Basic) B2 (Pro)", "cccc cccc"), ("NC7-PRO", "ffff ffff"))
  expect built("Ref,Value,Package,MPN\nR1-R4,10k,0402,{number}") == states
}

test "NC may be normally closed on other parts in a value than in a note or the layout" {
  done = Outcome(
    two_models(
      """
        Ref|Value|Package|Note
        J1|Jack NC|SMD|
        X1|Cutout NC|SMD|
        J2|Jack|SMD|NC
        X2|Cutout|SMD|NC
        J3|Jack|SMD|
        X3|Cutout|SMD|
        """,
      "Ref,Val,X,Y\nJ1,,0,0\nX1,,2,0\nJ2,,4,0\nX2,,6,0\nJ3,Jack NC,8,0\nX3,Cutout NC,10,0",
    )
  )
  expect states_in(done) == "cefcec cefcec"
  expect verdicts_of(done) == [
    "J1 Row isn't clear. NC may mean that it isn't fitted, or is normally closed.",
    "J2 empty",
    "J3 fitted",
    "X1 Row isn't clear. NC may mean that it isn't fitted, or is normally closed.",
    "X2 empty",
    "X3 Not fitted in the layout. The list fits it in every variant, but the layout says “Cutout NC”.",
  ]
}

test "a list of pins is a conflict, which can be settled as fitted" {
  var job = two_models("""
    Ref|Value|Package|Note
    J1|Header 1x5|2.54mm|VCC, TX, RX, NC, GND
    U1|DHT22|SIP-4|腳位：VDD、DATA、NC、GND
    J2|Header 1x2|2.54mm|NC
    J3|Header 1x3|2.54mm|NC on basic
    R1|10k|0402|NC, for debug
    U2|NE555|SOIC-8|DNP, for debug
    """)
  expect side_by_side(Outcome(job)) == [
    "J1: conflict | conflict",
    "J2: empty | empty",
    "J3: empty | HEADER 1X3 · 2.54MM",
    "R1: empty | empty",
    "U1: conflict | conflict",
    "U2: empty | empty",
  ]
  expect file_names(Outcome(job)) == all_drafts

  settle_all(edit job)
  done = Outcome(job)
  expect done.is_order_final()
  expect done.order.map(line => (line.part.name(), line.placements))
    == [("DHT22", 200), ("HEADER 1X3", 100), ("HEADER 1X5", 200)]
}

// What follows writes NC on each kind of part, by itself and among remarks.

const passives: List<Text> = ["R1", "RN1", "C1", "L1", "FB1"]
const others: List<Text> = ["J1", "U1", "Q1", "D1", "Y1", "F1", "RT1", "VR1", "MOD1"]

// The states on Basic and Pro. A bar in `notes` begins a second column of them.
fn states(label: Str, notes: Str) -> List<Text> {
  done = Outcome(two_models("Ref|MPN|Package|Note|Remark\n{label}|X-1|0603|{notes}"))
  done.builds.map(build => Text(build.positions[0].verdict.state().name))
}

test "NC among remarks leaves off nothing but a passive" {
  (mark, gap) = (each("NC", "nc", "N/C", "N.C.", "ＮＣ"), each(", ", "、", "; ", "。", "|"))
  for wording in ["VCC#*", "*#GND", "腳位：VDD, *#備用", "*#omit on basic", "omit on pro#*, TX"] {
    note = wording.replace("*", mark).replace("#", gap)
    for label in passives + others {
      state: Text = if passives.has(label) { "empty" } else { "conflict" }
      expect (label, note, states(label, note)) == (label, note, [state, state])
    }
  }
}

test "NC that's alone or tied to a variant is followed, and so is any other mark" {
  label = each(passives + others)
  for note in ["NC", "N/C.", "NC, DNP", "NC|不上件", "DNP, for debug", "VCC, GND; 不上件"] {
    expect (note, states(label, note)) == (note, ["empty", "empty"])
  }

  for note in ["NC on basic", "VCC, GND; Basic: N/C", "for debug|NC (Basic)"] {
    expect (note, states(label, note)) == (note, ["empty", "fitted"])
  }
}

// And this marks a part as not fitted, in each place that people do.

// A row's label, value and note. The mark goes in place of the star.
const marked_rows: List<Text> = [
  "R1\t*\t", "R1\t10k *\t", "R1\t10k/*\t", "R1\t*/10k/1%\t", "R1\t100_*\t", "R1\t10k(*)\t",
  "C1\t100n/*/C0G\t", "D1\tBAT54 *\t", "D1\tBAT54-*\t", "SW1\tSPST *\t", "SW1\t*\t", "R1\t10k\t*",
  "R1\t10k\tStandard: *", "R1\t10k\tpull-up, *", "R1\t10k\t(*) for now", "R1\t10k\t備用，*。",
]

fn state_when_marked(row: Str, mark: Str) -> State {
  done = board("Ref\tValue\tNote\tPackage\n{row.replace("*", mark)}\t0402")
  done.builds[0].positions[0].verdict.state()
}

test "every spelling of a mark does what the usual one does, and never leaves the part fitted" {
  (mark, usual) = each(
    ("N/C", "NC"),
    ("n/c", "NC"),
    ("N.C.", "NC"),
    ("N.C", "NC"),
    ("D.N.P.", "DNP"),
    ("d.n.p", "DNP"),
    ("免上件", "不上件"),
    ("未上件", "不上件"),
    ("勿上件", "不上件"),
  )
  for row in marked_rows {
    expect (row, state_when_marked(row, mark)) == (row, state_when_marked(row, usual))
    expect state_when_marked(row, mark) != :fitted
  }

  for heading in ["Standard", "Fitted", "DNP"] {
    expect verdicts_of(board("Ref,Value,Package,{heading}\nR1,10k,0402,{mark}")) == ["R1 empty"]
  }
}

test "a mark that has other meanings is a conflict wherever it stands" {
  mark = each("NI", "NP", "np", "ＮＰ")
  for row in marked_rows {
    expect (row, state_when_marked(row, mark)) == (row, :conflict)
  }
}
