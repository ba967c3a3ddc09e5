// Checks that a part is ordered under its own part number, or under none.
import ./outcome { Outcome }
import ./small_boards { ordered, side_by_side, two_models }

test "a part number that only says there's none doesn't merge different parts" {
  none_given = each("無", "—", "待定")
  done = Outcome(two_models("""
    位號,規格,封裝,料號,備註
    D1,LED,0603,{none_given},紅
    D2,LED,0603,{none_given},綠
    C1,1uF,0603,{none_given},耐壓50V
    C2,1uF,0603,{none_given},耐壓6.3V
    """))
  expect ordered(done) == ["LED · 0603 · 紅 | D1 | 200 2 4000", "LED · 0603 · 綠 | D2 | 200 2 4000"]
  expect side_by_side(done)[..2] == ["C1: conflict | conflict", "C2: conflict | conflict"]
}

// Each row's number matters in another way. It goes in place of the star.
const numbered_rows: Str = """
  Ref|Value|Comment|Description|Package|MPN|LCSC|Note
  D1|LED|||0603|*||red
  D2|LED||green|0603|*|*|
  C1|1uF|||0603||*|must be 50V
  C2|104|||0603|*||
  U1||NE555||SOIC-8|*||
  U2||||SOIC-8|*||
  R1|10k|||0402|*|C25744|
  """

fn with_number(cell: Str) -> List<Text> {
  side_by_side(Outcome(two_models(numbered_rows.replace("*", cell))))
}

type NoNumber = List<u8> where 1 <= it.size <= 3

test "a part number with no Latin letter and no digit does just what a blank one does" (
  picks: NoNumber,
) {
  pieces: List<Text> = [
    "無", "待定", "同上", "—", "－", "/", "?", "※", "…", "（）", " ", "нет", "Ω",
  ]
  expect with_number(picks.map(pick => pieces[pick % pieces.size]).join("")) == with_number("")
}

expect with_number(each("N/A", "Ｎ\u{ff0f}Ａ", "tbd")) == with_number("")

test "any other is kept" {
  (cell, number) = each(("x", "X"), ("７", "7"), ("國巨A", "國巨A"), ("無-1", "無-1"))
  expect with_number(cell)[2] == "D1: LED · 0603 · {number} | LED · 0603 · {number}"
}

test "a note in its place is still reported" {
  expect with_number(each("不上件", "空貼"))
    .all(position => position.ends_with("conflict | conflict"))
}
