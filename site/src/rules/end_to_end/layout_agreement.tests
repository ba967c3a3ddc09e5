// Checks that a part is fitted just where the layout agrees with what the list gives its position.
import ../issues
import ../outcome { Outcome }
import ../small_boards { Gap, board, decide, side_by_side, two_models, verdicts_of }

test "the layout has to have one of the values that the list gives, in any row or note" {
  done = Outcome(
    two_models(
      """
        Ref,Value,Package,Note
        R1,10k,0402,10k on basic; 22k on pro
        R2,10k,0402,22k on pro
        R3,10k,0402,basic only
        R3,22k,0402,pro only
        R4,10k,0402,22k on pro
        R5,10k,0402,DNP
        """,
      positions: "Ref,Val,X,Y\nR1,47k,0,0\nR2,22k,2,0\nR3,47k,4,0\nR4,10k,6,0\nR5,47k,8,0",
    )
  )
  expect side_by_side(done) == [
    "R1: conflict | conflict",
    "R2: 10 kΩ · 0402 | 22 kΩ · 0402",
    "R3: conflict | conflict",
    "R4: 10 kΩ · 0402 | 22 kΩ · 0402",
    "R5: empty | empty",
  ]
  expect verdicts_of(done)[0]
    == "R1 Values disagree. The list says 10 kΩ, but the layout says 47 kΩ."
}

// R1 in Basic and in Pro.
fn against(rows: Str, in_layout: Str) -> Text {
  list = "Ref,Value,Package,Note,MPN\n{rows}"
  found = side_by_side(Outcome(two_models(list, positions: "Ref,Val,X,Y\nR1,{in_layout},0,0")))
  found[0].trim_prefix("R1: ").replace(" · 0402", "")
}

test "a part counts even if no variant fits it, but not if it's another label's" {
  expect against("R1,47k,0402,10k on basic; 22k on pro", "47k") == "10 kΩ | 22 kΩ"
  expect against("R1,47k,0402,DNP\nR1,22k,0402,pro only", "47k") == "empty | 22 kΩ"
  expect against("R1-R2,10k,0402,R2 47k on pro", "47k") == "conflict | conflict"
}

test "a name isn't compared, but a row with no part agrees with nothing" {
  expect against("R1,,0402,basic only,RC47\nR1,22k,0402,pro only", "47k") == "0402 · RC47 | 22 kΩ"
  expect against("R1,DNP,0402\nR1,22k,0402,pro only", "47k") == "empty | conflict"
}

test "a rating that both sources give has to be the same, in the layout's value or footprint" {
  var job = two_models(
    """
      Ref,Value,Package
      C1,100n 16V,0402
      C2,100n 50V,0402
      C3,100n,0402
      C4,100n 16V X7R,0402
      R1,10k 5%,0402
      R2-R3,10k,0402
      """,
    positions: """
      Ref,Val,Footprint,X,Y
      C1,100n/50V,0402,0,0
      C2,100n,C_0402_16V,2,0
      C3,100n/50V,0402,4,0
      C4,0.1uF/16V,0402,6,0
      R1,10K/1%,0402,8,0
      R2,22K-1%,0402,10,0
      R3,10K-1%,0402,12,0
      """,
  )
  expect side_by_side(Outcome(job)) == [
    "C1: conflict | conflict",
    "C2: conflict | conflict",
    "C3: 100 nF · 0402 | 100 nF · 0402",
    "C4: 100 nF · 0402 · 16 V, X7R | 100 nF · 0402 · 16 V, X7R",
    "R1: conflict | conflict",
    "R2: conflict | conflict",
    "R3: 10 kΩ · 0402 | 10 kΩ · 0402",
  ]
  found = issues.gather(Outcome(job).builds)
  expect found.map(issue => issue.conflict.text()) == [
    "The list says 16 V, but the layout says 50 V.",
    "The list says 50 V, but the layout says 16 V.",
    "The list says 5%, but the layout says 1%.",
    "The list says 10 kΩ, but the layout says 22 kΩ.",
  ]

  decide(edit job, [1, 2], ["C1"], found[0].conflict, found[0].conflict.options[0])
  expect side_by_side(Outcome(job))[0] == "C1: 100 nF · 0402 · 16 V | 100 nF · 0402 · 16 V"
}

test "a footprint that stands in for the package doesn't add to a rating that the list gives" {
  done = Outcome(
    two_models(
      "Ref,Value,Note\nC1,1u 50V,basic only\nC1,1u 16V,pro only\nC2,1u,",
      positions: "Ref,X,Y,Footprint\nC1,0,0,C_0402_16V\nC2,0,0,C_0402_16V",
    )
  )
  expect side_by_side(done) == [
    "C1: 1 µF · 0402 · 50 V | 1 µF · 0402 · 16 V",
    "C2: 1 µF · 0402 · 16 V | 1 µF · 0402 · 16 V",
  ]
}

test "each rating in the layout has to be among the part's own" {
  (listed, in_layout, is_final) = each(
    ("L1,10u 2A 3A,0402", "L1,10u/3A,0402", true),
    ("L1,10u 2AMPS,0402", "L1,10u/3A,0402", false),
    ("C1,1u 50V,0402", "C1,1u/50V,C_0402_16V", false),
    ("C1,1u 50V,0402", "C1,1uF耐壓16V,0402", false),
    ("C1,1u 50V X7R,0402", "C1,1u X5R,C_0402_V2", true),
    ("RN1,1k 1/16W,SOIC 16W", "RN1,1k,SOIC 16W", true),
    ("F1,PTC 2A,1206", "F1,PTC 1A,1206", true),
  )
  job = two_models(
    "Ref,Value,Package\n{listed}",
    positions: "Ref,Val,Footprint,X,Y\n{in_layout},0,0",
  )
  expect Outcome(job).is_order_final() == is_final
}

test "a part that the layout marks as not fitted is a conflict, unless a variant leaves it off" {
  done = Outcome(
    two_models(
      "Ref,Value,Package,Note\nR1-R2,10k,0402,\nR3,10k,0402,pro only\nSW1,SPST,SMD,\nU1,NC7SZ125,SOT-23-5,",
      positions: "Ref,Val,X,Y\nR1,10K/NC,0,0\nR2,DNP,2,0\nR3,10k/NC,4,0\nSW1,SPST NC,6,0\nU1,NC7SZ125,8,0",
    )
  )
  expect side_by_side(done) == [
    "R1: conflict | conflict",
    "R2: conflict | conflict",
    "R3: empty | 10 kΩ · 0402",
    "SW1: SPST · SMD | SPST · SMD",
    "U1: NC7SZ125 · SOT-23-5 | NC7SZ125 · SOT-23-5",
  ]
  expect verdicts_of(done)[0]
    == "R1 Not fitted in the layout. The list fits it in every variant, but the layout says “10K/NC”."
}

test "nm after a number is an LED's color, and no mark" {
  (row, is_final) = each(("D1,Green 525 nm", true), ("D1,Green/NM", false), ("R1,100/NM", false))
  list = "Ref,Value,Package\n{row.cut(',').0},100,0603"
  expect Outcome(two_models(list, positions: "Ref,Val,X,Y\n{row},0,0")).is_order_final() == is_final
}

test "a cell that the layout repeats is read for each label's own kind of part" {
  done = board(
    "Ref,Value\nC1,10u\nD1,LED\nL1,10u",
    positions: "Ref,X,Y,Value,Footprint\nC1,0,0,10u,LED_0603_Red\nD1,0,0,,LED_0603_Red\nL1,0,0,10u,0603",
  )
  expect done.order.map(line => line.part.text())
    == ["10 µF · 0603", "10 µH · 0603", "LED · 0603 · RED"]
}

test "the layout's value is compared though it has a rating" {
  done = board(
    "Ref,Value,Package\nR1,10K/1%,0402\nR2,4k7 1%,0402\nC1-C2,0.1uF/16V,0402",
    positions: "Ref,Val,X,Y\nR1,22K/1%,0,0\nR2,4.7K_1%,2,0\nC1,1uF/16V,4,0\nC2,100nF 16V,6,0",
  )
  expect verdicts_of(done) == [
    "C1 Values disagree. The list says 100 nF, but the layout says 1 µF.",
    "C2 fitted",
    "R1 Values disagree. The list says 10 kΩ, but the layout says 22 kΩ.",
    "R2 fitted",
  ]
}

// What follows gives an inductor's ratings in both sources, in the ways that people write them.

// Each pair is a low rating and a high one.
table Measure | listed: (Str, Str) | laid_out: (Str, Str) {
  voltage     | ("6V3", "50VDC")   | ("6.3V", "50VAC")
  current     | ("0.5A", "2A")     | ("500MA", "2000mA")
  power       | ("1/8W", "1W")     | ("125mW", "1W")
  tolerance   | ("±5%", "20%")     | ("5%", "±20%")
}

table Joint | text: Str {
  space     | " "
  slash     | "/"
  hyphen    | "-"
  dash      | " – "
  low       | "_"
}

table Land | package: Str | footprint: Str {
  chip     | "1210"       | "Inductor_SMD:L_1210_3225Metric"
  drum     | "L_DRUM_6X6" | "L_Drum_6x6"
}

// Each rating is high or low.
data Rated { is_large: Bool, ratings: Map<Measure, Bool> }

fn pick(pair: (Str, Str), is_high: Bool) -> Text {
  if is_high { pair.1 } else { pair.0 }
}

fn Rated.row(self, package: Str, variant: Str) -> Text {
  ratings = @ratings.map((measure, is_high) => pick(measure.listed, is_high)).join(" ")
  "L1\t{if @is_large { "22u" } else { "10u" }} {ratings}\t{package}\t{variant} only"
}

fn Rated.agrees_with(self, other: Rated) -> Bool {
  @is_large == other.is_large
    and @ratings.all((measure, is_high) => other.ratings.get(measure) != (not is_high))
}

test "both variants get their own parts if the layout agrees with either, and else neither does" (
  basic: Rated,
  pro: Rated,
  laid_out: Rated,
  in_footprint: Set<Measure>,
  joint: Joint,
  land: Land,
) {
  var value = Text(if laid_out.is_large { "22UH" } else { "10uH" })
  var footprint = Text(land.footprint)
  for measure, is_high in laid_out.ratings {
    written = pick(measure.laid_out, is_high)
    if in_footprint.has(measure) {
      footprint.add("_{written}")
    } else {
      value.add("{joint.text}{written}")
    }
  }

  list =
    "Ref\tValue\tPackage\tNote\n{basic.row(land.package, "basic")}\n{pro.row(land.package, "pro")}"
  done = Outcome(
    two_models(list, positions: "Ref\tX\tY\tVal\tFootprint\nL1\t0\t0\t{value}\t{footprint}")
  )
  if basic.agrees_with(laid_out) or pro.agrees_with(laid_out) {
    expect done.is_order_final() and side_by_side(done) == side_by_side(Outcome(two_models(list)))
  } else {
    expect side_by_side(done) == ["L1: conflict | conflict"]
  }
}

// And this writes a resistor's value in both sources, with other words round it.

table Resistance | written: Str | ohms: Int {
  lettered       | "4k7"        | 4700
  grouped        | "4,700 ohm"  | 4700
  pointed        | "4.7K"       | 4700
  bare           | "100"        | 100
  large          | "1M"         | 1_000_000
}

table Extra | written: Str {
  tolerance | "1%"
  signed    | "±5 %"
  power     | "1/16W"
  size      | "0402"
  idle      | "RES"
  drift     | "50ppm"
}

data ValueCell { before: Extra?, value: Resistance, after: Set<Extra>, gap: Gap, is_joined: Bool }

fn ValueCell.text(self) -> Text {
  extras = @after.keys().map(extra => Text(extra.written))
  lead: List<Text> = if @before is some(extra) { [extra.written] } else { [] }
  (lead + [Text(@value.written)] + extras).join(if @is_joined { "_" } else { @gap.text })
}

fn ValueCell.tolerances(self) -> List<Extra> {
  [Extra.tolerance, :signed].filter(extra => @before == extra or @after.has(extra))
}

test "a part is fitted just when both sources have the same value, and no other tolerance" (
  listed: ValueCell,
  laid_out: ValueCell,
  is_hyphenated: Bool,
) {
  cell = if is_hyphenated {
    ValueCell { ..laid_out, is_joined: true }.text().replace("_", "-")
  } else {
    laid_out.text()
  }

  done = board(
    "Ref\tValue\tPackage\nR1\t{listed.text()}\t0402",
    positions: "Ref\tX\tY\tValue\nR1\t0\t0\t{cell}",
  )
  verdict = verdicts_of(done)[0]
  agrees = listed.value.ohms == laid_out.value.ohms
  if listed.tolerances().size == 2 {
    expect verdict.starts_with("R1 Row isn't clear. It's rated both 1% and 5%.")
    expect verdict.contains("but the layout says") != agrees
  } else if not agrees {
    expect verdict.starts_with("R1 Values disagree.")
  } else if listed.tolerances() is [own] and laid_out.tolerances().any(other => other != own) {
    expect verdict.starts_with("R1 Ratings disagree.")
  } else {
    expect verdict == "R1 fitted"
  }
}

// And this marks the layout's value, for each way that a list may leave a position empty or not.

// The label goes in place of the star.
table Listed | rows: Str                                   | is_ever_empty: Bool {
  everywhere | "*,1k,0402,"                                | false
  named      | "*,1k,0402,fit on basic; fit on pro"        | false
  shared     | "*,1k,0402,basic only\n*,1k,0402,pro only"  | false
  replaced   | "*,1k,0402,omit on pro\n*,1k,0402,pro only" | false
  omitted    | "*,1k,0402,omit on pro"                     | true
  kept       | "*,1k,0402,pro only"                        | true
  struck     | "*,DNP,0402,"                               | true
}

test "a mark makes a conflict of every variant just where none is left empty, and else changes nothing" {
  set_time_limit(60s)
  listed = each(Listed.all)
  (label, has_contacts) =
    each(("R1", false), ("U1", false), ("SW1", true), ("K1", true), ("J1", true))
  list = "Ref,Value,Package,Note\n{listed.rows.replace("*", label)}"
  unmarked = side_by_side(Outcome(two_models(list)))
  expect not unmarked[0].contains("conflict")
  for (word, is_mark) in [
    ("NC", not has_contacts), ("n/c", not has_contacts), ("N.C.", not has_contacts), ("DNP", true),
    ("D.N.P.", true), ("not fitted", true), ("NM", true), ("NI", true), ("不上件", true),
    ("NP0", false), ("SYNC", false), ("NC7SZ125", false), ("NO", false),
  ] {
    for cell in ["*", "1K/*", "1K-*", "*_1k", "1k (*)"].map(form => form.replace("*", word)) {
      found = side_by_side(Outcome(two_models(list, positions: "Ref,Val,X,Y\n{label},{cell},0,0")))
      conflicts: List<Text> = ["{label}: conflict | conflict"]
      expect (cell, found)
        == (cell, if is_mark and not listed.is_ever_empty { conflicts } else { unmarked })
    }
  }
}
