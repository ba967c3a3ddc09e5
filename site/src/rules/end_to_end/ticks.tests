// Checks that a column of ticks is followed as it was meant, or else is reported.
import ../job
import ../outcome { Outcome }
import ../small_boards {
  all_drafts, built, file_names, ordered, side_by_side, states_in, two_models,
}

// The first thing in quotes in each report.
fn reported(done: Outcome) -> List<Text> {
  done.list.snags.map(snag => Text((snag.why.cut_text("“").1 else snag.why).cut_text("”").0))
}

test "ticks under other names are reported, until the variants have those names" {
  var job = two_models("""
    Ref,Value,Package,Model A,Model B,RoHS
    R1,10k,0402,Y,N,Y
    R2,10k,0402,Y,Y,Y
    R3,10k,0402,N,Y,Y
    """)
  expect reported(Outcome(job)) == ["Model A", "Model B"]
  expect file_names(Outcome(job)) == all_drafts

  job.rename_variant(1, "Model A")
  job.rename_variant(2, "Model B")
  done = Outcome(job)
  expect file_names(done) == [
    "Model A placement.csv",
    "Model B placement.csv",
    "Model A machine.csv",
    "Model B machine.csv",
    "order.csv",
  ]
  expect side_by_side(done)
    == ["R1: 10 kΩ · 0402 | empty", "R2: 10 kΩ · 0402 | 10 kΩ · 0402", "R3: empty | 10 kΩ · 0402"]
  expect ordered(done) == ["10 kΩ · 0402 | R1–R3 | 400 50 10000"]
}

test "labels that wrap aren't a blank tick, and a row that slipped hides none" {
  wrapped = "Ref\tValue\tPackage\tRoHS\nR1,R2,\t1k\t0402\tY\nR3\t\t\t"
  expect reported(Outcome(two_models(wrapped))).is_empty()
  slipped = "Ref,Value,Package,Lite\nR1,1k,0402,Y\nR2,1k,0402,N\nR3,R4,1k,0402,Y"
  expect reported(Outcome(two_models(slipped))) == ["Lite"]
}

test "other marks and words are ticks too" {
  tick = each("×", "✔️", "—", "DNI", "不焊", "no pop", "有", "0.0")
  expect reported(Outcome(two_models("Ref,Value,Lite\nD1,LED,Y\nD2,LED,{tick}"))) == ["Lite"]
}

test "an answer goes for its own heading, wherever that is, and lifts no other report" {
  var job = two_models("Ref,Value,Mark (A),Mark (B),,,Qty (Pro)\nD1,LED,Y,Y,Y,Y,2\nD2,LED,,,,,3")
  for heading in ["Mark (A)", "Column 5", "Qty (Pro)"] { job.set_not_about_fitting(heading, true) }
  expect Outcome(job).list.snags.map(snag => snag.ticks_under else "-")
    == ["Mark (B)", "Column 6", "-"]
  job.parts_text = "Ref,MARK (a),Value\nD1,0,LED\nD2,1,LED"
  expect Outcome(job).is_order_final()
}

test "nor does it keep a column from being read once it's a variant's" {
  var job = two_models("Ref,Value,Lite,Pro\nD1,LED,Y,Y\nD2,LED,N,Y")
  job.set_not_about_fitting("Lite", true)
  job.rename_variant(1, "Lite")
  expect side_by_side(Outcome(job)) == ["D1: LED | LED", "D2: empty | LED"]
}

test "a column that says what's fitted isn't passed over, or taken for every variant" {
  (headings, cells) = each(
    ("Qty (Basic),Qty (Pro)", "4,0"),
    ("Basic model,Pro model", "Y,N"),
    ("Value (Pro)", "22k"),
    ("DNP (Basic)", "Y"),
    ("Not fitted", "Y"),
    ("Install", "no"),
  )
  expect built("Ref,Value,Package,{headings}\nR1-R4,10k,0402,{cells}") == "unread"
}

test "variants whose names differ only in brackets or points each get their own column" {
  (first, second) = each(("Pro (EU)", "Pro (US)"), ("V1.0", "V10"), ("Pro - EU", "Pro - US"))
  list = "Ref,Value,Package,{first},{second}\nR1-R3,10k,0402,N,N\nR4,10k,0402,N,Y"
  expect built(list, names: [first, second]) == "eeee eeef"
}

test "Fitted and DNP each know ticks that the other doesn't" {
  (heading, states) = each(("Fitted", "fffcc fffcc"), ("DNP", "cceec cceec"))
  rows = "R1,10k,0402,✔\nR2,10k,0402,O\nR3,10k,0402,1\nR4,10k,0402,X\nR5,10k,0402,DNF"
  expect states_in(Outcome(two_models("Ref,Value,Package,{heading}\n{rows}"))) == states
}

test "a blank isn't taken for yes among marks that aren't known" {
  list = "Ref,Value,Package,Fitted\nR1,10k,0402,{each("X", "√")}\nR2-R4,10k,0402,"
  expect built(list) == "cccc cccc"
}

test "a dash in a column headed DNP isn't a mark" {
  expect built("Ref,Value,Package,DNP\nR1-R4,10k,0402,{each("-", "--", "—", "－", "/")}")
    == "ffff ffff"
}

// What follows fills a column that the page doesn't use with ticks, blanks and other things.

type Meaning = yes | no | cross | hook | blank | other

fn Meaning.spellings(self) -> List<Text> {
  match self {
    :yes => ["Y", "yes", "V", "ｖ", "1", "✓", "●", "是", "TRUE"]
    :no => ["N", "No", "0", "-", "否", "DNP", "N/C"]
    :cross => ["X", "x", "Ｘ"]
    :hook => ["√"]
    :blank => ["", "N/A"]
    :other => ["2", "-1", "0.5", "SMD", "Y5V"]
  }
}

data Cell { meaning: Meaning, spelling: u8 }
type Cells = List<Cell> where 1 <= it.size <= 4

fn Cell.text(self) -> Text {
  spellings = @meaning.spellings()
  spellings[Int(@spelling) % spellings.size]
}

test "an unused column is reported just when its rows differ, and are all ticks or blanks" (
  cells: Cells,
) {
  heading = each("Model A", "Bsaic", "機種一", "")
  rows = List.filled_by(cells.size, at => "R{at + 1},{cells[at].text()},10k,0402")
  done = Outcome(two_models("Ref,{heading},Value,Package\n{rows.join("\n")}"))
  meanings = Set.of(cells.map(cell => cell.meaning))
  expect done.list.snags.size == Int(meanings.size > 1 and not meanings.has(:other))
  for snag in done.list.snags {
    expect snag.why.contains(if heading == "" { "Column 2" } else { heading })
    expect file_names(done) == all_drafts
  }
}

// And this says with a column for each variant where two rows are fitted.

// The variant's name goes in place of the star.
table Heading | text: Str    | marks_omitted: Bool {
  bare        | "*"          | false
  model       | "* model"    | false
  chinese     | "*版"        | false
  quantity    | "Qty (*)"    | false
  fitted      | "Fitted (*)" | false
  omitted     | "DNP (*)"    | true
  headed      | "* (DNP)"    | true
}

table Ticking | yes: Str | no: Str {
  letters     | "Y"      | "N"
  counts      | "2"      | "0"
  only_yes    | "V"      | ""
  only_no     | ""       | "DNP"
  crosses     | "X"      | ""
  dashes      | "Y"      | "—"
}

test "columns of ticks are followed in every variant that's final" (
  heading: Heading,
  ticking: Ticking,
  first: Bool,
  second: Bool,
) {
  names: List<Text> = each(["Basic", "Pro"], ["Pro (EU)", "Pro (US)"], ["V1.0", "V10"])

  // Each column has both ticks, since a blank one says nothing.
  cells = [first, second, not first, not second].map(
    fits => Text(if fits != heading.marks_omitted { ticking.yes } else { ticking.no })
  )
  headings = names.map(name => heading.text.replace("*", name)).join(",")
  rows = "R1-R2,10k,0402,{cells[..2].join(",")}\nR3-R4,10k,0402,{cells[2..].join(",")}"
  states = built("Ref,Value,Package,{headings}\n{rows}", names: names)
  if heading == :bare and ticking is not :crosses | :dashes {
    expect not states.has('c') and states != "unread"
  }

  if states == "unread" { return }
  for at, found in states.split(' ').list() {
    if not found.has('c') {
      expect found == if [first, second][at] { "ffee" } else { "eeff" }
    }
  }
}
