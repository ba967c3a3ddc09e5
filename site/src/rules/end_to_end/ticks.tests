// Checks that a column of ticks isn't passed over because of its heading.
import ../outcome { Outcome }
import ../small_boards { all_drafts, file_names, ordered, side_by_side, two_models }

// The first thing in quotes in each report.
fn reported(done: Outcome) -> List<Text> {
  done.list.snags.map(snag => Text((snag.why.cut_text("“").1 else snag.why).cut_text("”").0))
}

test "ticks under other names are reported, until the variants have those names" {
  var job = two_models("""
    Ref,Value,Package,Model A,Model B,RoHS
    R1,10k,0402,Y,N,Y
    R2,10k,0402,Y,Y,Y
    R3,10k,0402,N,Y,Y
    """)
  expect reported(Outcome(job)) == ["Model A", "Model B"]
  expect file_names(Outcome(job)) == all_drafts

  job.rename_variant(1, "Model A")
  job.rename_variant(2, "Model B")
  done = Outcome(job)
  expect file_names(done) == [
    "Model A placement.csv",
    "Model B placement.csv",
    "Model A machine.csv",
    "Model B machine.csv",
    "order.csv",
  ]
  expect side_by_side(done)
    == ["R1: 10 kΩ · 0402 | empty", "R2: 10 kΩ · 0402 | 10 kΩ · 0402", "R3: empty | 10 kΩ · 0402"]
  expect ordered(done) == ["10 kΩ · 0402 | R1–R3 | 400 50 10000"]
}

test "labels that wrap aren't a blank tick, and a row that slipped hides none" {
  wrapped = "Ref\tValue\tPackage\tRoHS\nR1,R2,\t1k\t0402\tY\nR3\t\t\t"
  expect reported(Outcome(two_models(wrapped))).is_empty()
  slipped = "Ref,Value,Package,Lite\nR1,1k,0402,Y\nR2,1k,0402,N\nR3,R4,1k,0402,Y"
  expect reported(Outcome(two_models(slipped))) == ["Lite"]
}

test "other marks and words are ticks too" {
  tick = each("×", "✔️", "—", "DNI", "不焊", "no pop", "有", "0.0")
  expect reported(Outcome(two_models("Ref,Value,Lite\nD1,LED,Y\nD2,LED,{tick}"))) == ["Lite"]
}

test "an answer goes for its own heading, wherever that is, and lifts no other report" {
  var job = two_models("Ref,Value,Mark (A),Mark (B),,,Qty (Pro)\nD1,LED,Y,Y,Y,Y,2\nD2,LED,,,,,3")
  for heading in ["Mark (A)", "Column 5", "Qty (Pro)"] { job.set_not_about_fitting(heading, true) }
  expect Outcome(job).list.snags.map(snag => snag.ticks_under else "-")
    == ["Mark (B)", "Column 6", "-"]
  job.parts_text = "Ref,MARK (a),Value\nD1,0,LED\nD2,1,LED"
  expect Outcome(job).is_order_final()
}

test "nor does it keep a column from being read once it's a variant's" {
  var job = two_models("Ref,Value,Lite,Pro\nD1,LED,Y,Y\nD2,LED,N,Y")
  job.set_not_about_fitting("Lite", true)
  job.rename_variant(1, "Lite")
  expect side_by_side(Outcome(job)) == ["D1: LED | LED", "D2: empty | LED"]
}

// What follows fills a column that the page doesn't use with ticks, blanks and other things.

type Meaning = yes | no | cross | hook | blank | other

fn Meaning.spellings(self) -> List<Text> {
  match self {
    :yes => ["Y", "yes", "V", "ｖ", "1", "✓", "●", "是", "TRUE"]
    :no => ["N", "No", "0", "-", "否", "DNP", "N/C"]
    :cross => ["X", "x", "Ｘ"]
    :hook => ["√"]
    :blank => ["", "N/A"]
    :other => ["2", "-1", "0.5", "SMD", "Y5V"]
  }
}

data Cell { meaning: Meaning, spelling: u8 }
type Cells = List<Cell> where 1 <= it.size <= 4

fn Cell.text(self) -> Text {
  spellings = @meaning.spellings()
  spellings[Int(@spelling) % spellings.size]
}

test "an unused column is reported just when its rows differ, and are all ticks or blanks" (
  cells: Cells,
) {
  heading = each("Model A", "Bsaic", "機種一", "")
  rows = List.filled_by(cells.size, at => "R{at + 1},{cells[at].text()},10k,0402")
  done = Outcome(two_models("Ref,{heading},Value,Package\n{rows.join("\n")}"))
  meanings = Set.of(cells.map(cell => cell.meaning))
  expect done.list.snags.size == Int(meanings.size > 1 and not meanings.has(:other))
  for snag in done.list.snags {
    expect snag.why.contains(if heading == "" { "Column 2" } else { heading })
    expect file_names(done) == all_drafts
  }
}
