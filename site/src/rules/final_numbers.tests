// Checks that a part is ordered under its own part number, or under none.
import ./outcome { Outcome }
import ./small_boards { ordered, side_by_side, two_models }

test "a part number that only says there's none doesn't merge different parts" {
  none_given = each("無", "—", "待定")
  done = Outcome(two_models("""
    位號,規格,封裝,料號,備註
    D1,LED,0603,{none_given},紅
    D2,LED,0603,{none_given},綠
    C1,1uF,0603,{none_given},耐壓50V
    C2,1uF,0603,{none_given},耐壓6.3V
    """))
  expect ordered(done) == ["LED · 0603 · 紅 | D1 | 200 2 4000", "LED · 0603 · 綠 | D2 | 200 2 4000"]
  expect side_by_side(done)[..2] == ["C1: conflict | conflict", "C2: conflict | conflict"]
}
