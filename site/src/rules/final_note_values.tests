// Checks that a value in a note is ordered whole, or else that a person is asked.
import ./outcome { Outcome }
import ./small_boards { ordered, side_by_side, two_models }

fn with_rows(rows: Str) -> Outcome { Outcome(two_models("Ref|Value|Package|Note\n{rows}")) }

test "a value in a note keeps what's before its comma, and its leading point" {
  done = with_rows("""
    C1|10n|0402|2,200pF on pro
    C2|10n|0402|.1uF on pro
    C3|10n|0402|1,000pF on pro
    R1|10k|0402|4,7k on pro
    R2|10k|0402|use 4,700Ω on pro
    """)
  expect side_by_side(done) == [
    "C1: 10 nF · 0402 | 2.2 nF · 0402",
    "C2: 10 nF · 0402 | 100 nF · 0402",
    "C3: 10 nF · 0402 | 1 nF · 0402",
    "R1: 10 kΩ · 0402 | 4.7 kΩ · 0402",
    "R2: 10 kΩ · 0402 | 4.7 kΩ · 0402",
  ]
  expect done.is_order_final() and ordered(done).has("4.7 kΩ · 0402 | R1, R2 | 200 50 10000")
}

test "a note isn't followed without a piece of its value, or without another value" {
  note = each(
    "4, 7k on pro",
    "4。7k on pro",
    "22k on pro, 47k elsewhere",
    "22k, 47k on pro",
    "omit on basic; now 47 k",
  )
  expect side_by_side(with_rows("R1|10k|0402|{note}")) == ["R1: conflict | conflict"]
}

test "but a remark may have the row's own value, or one of another kind" {
  (note, parts) = each(
    ("10,000Ω pull-up; 22k on pro", "10 kΩ · 0402 | 22 kΩ · 0402"),
    ("100kHz filter; ECO 12; 22k on pro", "10 kΩ · 0402 | 22 kΩ · 0402"),
    ("4,7k on basic,22k on pro", "4.7 kΩ · 0402 | 22 kΩ · 0402"),
    ("NC, was 22k", "empty | empty"),
    ("was 22k", "10 kΩ · 0402 | 10 kΩ · 0402"),
  )
  expect side_by_side(with_rows("R1|10k|0402|{note}")) == ["R1: {parts}"]
}
