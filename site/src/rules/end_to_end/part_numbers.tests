// Checks that a part is ordered under its own part number, or under none.
import ../job
import ../outcome { Outcome }
import ../small_boards {
  all_drafts, board, file_names, ordered, settle_all, side_by_side, two_models, verdicts_of,
}

test "parts with different numbers are ordered apart" {
  done = board("""
    Designator,Comment,Footprint,{each("Manufacturer Part", "Mfg P/N", "Part #")}
    C1,100nF,C0402,CL05B104KO5NNNC
    C2,100nF,C0402,CL05B104KB54PNC
    """)
  expect ordered(done) == [
    "100 nF · 0402 · CL05B104KB54PNC | C2 | 100 50 10000",
    "100 nF · 0402 · CL05B104KO5NNNC | C1 | 100 50 10000",
  ]
}

test "a rating that a part number stood for isn't lost when a note swaps the value" {
  (row, column) = each(
    ("100n,,1uF on standard; must be 50V", "note"),
    ("100n 16V,CAP 50V,1uF on standard", "description"),
    ("GRM155,CAP 50V,1uF on standard", "description"),
    ("GRM155 50V,,1uF on standard", "value"),
  )
  done = board("Ref,Value,Description,Note,Package,MPN\nC1,{row},0402,GRM155\nC2,1u,,,0402,")
  expect verdicts_of(done) == [
    "C1 Row isn't clear. The {column} mentions 50 V, which isn't among the row's ratings.",
    "C2 fitted",
  ]
  expect ordered(done) == ["1 µF · 0402 | C2 | 100 50 10000"]
}

test "it's no conflict if the rating or the part number stays" {
  (row, part) = each(
    ("100n 50V,1uF on standard; must be 50V", "1 µF · 0402 · 50 V"),
    ("100n,100nF on standard; must be 50V", "100 nF · 0402 · GRM155"),
    ("100n,must be 50V", "100 nF · 0402 · GRM155"),
  )
  done = board("Ref,Value,Note,Package,MPN\nC1,{row},0402,GRM155")
  expect done.order.map(line => line.part.text()) == [part]
}

test "a part number that only says there's none doesn't merge different parts" {
  none_given = each("無", "—", "待定")
  done = Outcome(two_models("""
    位號,規格,封裝,料號,備註
    D1,LED,0603,{none_given},紅
    D2,LED,0603,{none_given},綠
    C1,1uF,0603,{none_given},耐壓50V
    C2,1uF,0603,{none_given},耐壓6.3V
    """))
  expect ordered(done) == ["LED · 0603 · 紅 | D1 | 200 2 4000", "LED · 0603 · 綠 | D2 | 200 2 4000"]
  expect side_by_side(done)[..2] == ["C1: conflict | conflict", "C2: conflict | conflict"]
}

// Each row's number matters in another way. It goes in place of the star.
const numbered_rows: Str = """
  Ref|Value|Comment|Description|Package|MPN|LCSC|Note
  D1|LED|||0603|*||red
  D2|LED||green|0603|*|*|
  C1|1uF|||0603||*|must be 50V
  C2|104|||0603|*||
  U1||NE555||SOIC-8|*||
  U2||||SOIC-8|*||
  R1|10k|||0402|*|C25744|
  """

fn with_number(cell: Str) -> List<Text> {
  side_by_side(Outcome(two_models(numbered_rows.replace("*", cell))))
}

type NoNumber = List<u8> where 1 <= it.size <= 3

test "a part number with no Latin letter and no digit does just what a blank one does" (
  picks: NoNumber,
) {
  pieces: List<Text> = [
    "無", "待定", "同上", "—", "－", "/", "?", "※", "…", "（）", " ", "нет", "Ω",
  ]
  expect with_number(picks.map(pick => pieces[pick % pieces.size]).join("")) == with_number("")
}

expect with_number(each("N/A", "Ｎ\u{ff0f}Ａ", "tbd")) == with_number("")

test "any other is kept" {
  (cell, number) = each(("x", "X"), ("７", "7"), ("國巨A", "國巨A"), ("無-1", "無-1"))
  expect with_number(cell)[2] == "D1: LED · 0603 · {number} | LED · 0603 · {number}"
}

test "a note in its place is still reported" {
  expect with_number(each("不上件", "空貼"))
    .all(position => position.ends_with("conflict | conflict"))
}

const copied_row: Str = """
  Ref,Value,Package,MPN
  R1,10k,0402,RC0402FR-0710KL
  R2,22k,0402,RC0402FR-0710KL
  R3,1k,0402,RC0402FR-071KL
  R4,1000,0402,RC0402FR-071KL
  R5,2k,0402,TBD
  R6,3k,0402,TBD
  J1,UART,DIP,B4B-XH-A
  J2,SWD,DIP,B4B-XH-A
  """

test "rows that give one number to different values are conflicts, until it's mended or settled" {
  var job = two_models(copied_row)
  done = Outcome(job)
  expect verdicts_of(done).filter(verdict => not verdict.ends_with("fitted")) == [
    "R1 Row isn't clear. Its part number, RC0402FR-0710KL, is given to 22 kΩ too.",
    "R2 Row isn't clear. Its part number, RC0402FR-0710KL, is given to 10 kΩ too.",
  ]
  expect file_names(done) == all_drafts
  expect ordered(done)[0] == "1 kΩ · 0402 · RC0402FR-071KL | R3, R4 | 400 50 10000"

  if each(true, false) {
    job.parts_text = copied_row.replace("22k,0402,RC0402FR-0710KL", "22k,0402,RC0402FR-0722KL")
  } else {
    settle_all(edit job)
  }

  expect Outcome(job).is_order_final() and Outcome(job).order.size == 7
}

test "that's so wherever they'd be fitted, and whichever column has the number" {
  (row, states) = each(
    ("R2,22k,0402,ab-1,C1,", "conflict | conflict"),
    ("R2,22k,0402,AB-2,C1,", "conflict | conflict"),
    ("R2,22k,0402,AB-1,,pro only", "empty | conflict"),
    ("R2,22k,0402,AB-1,,DNP", "empty | empty"),
    ("R2,,0402,AB-1,,,RES 22k", "conflict | conflict"),
  )
  list = "Ref,Value,Package,MPN,LCSC,Note,Description\nR1,10k,0402,AB-1,C1\n{row}"
  expect side_by_side(Outcome(two_models(list))) == ["R1: conflict | conflict", "R2: {states}"]
}

test "a note's value has no number, and a row with no value is compared with none" {
  list = "Ref,Value,Package,MPN,Note\nR1,10k,0402,AB-1,22k on pro\nR2,,0402,AB-1,"
  expect Outcome(two_models(list)).is_order_final()
}

test "a conflict names the three lowest of the other values" {
  rows = [5, 4, 3, 2, 1].map(number => "R{number},{number}k,0402,X\n").join("")
  expect verdicts_of(Outcome(two_models("Ref,Value,Package,MPN\n{rows}")))[1]
    == "R2 Row isn't clear. Its part number, X, is given to 1 kΩ and 3 kΩ and 4 kΩ and others too."
}
