// Checks that a value in a note is ordered whole, or else that a person is asked.
import ../outcome { Outcome }
import ../small_boards { ordered, side_by_side, two_models }

fn with_rows(rows: Str) -> Outcome { Outcome(two_models("Ref|Value|Package|Note\n{rows}")) }

test "a value in a note keeps what's before its comma, and its leading point" {
  done = with_rows("""
    C1|10n|0402|2,200pF on pro
    C2|10n|0402|.1uF on pro
    C3|10n|0402|1,000pF on pro
    R1|10k|0402|4,7k on pro
    R2|10k|0402|use 4,700Ω on pro
    """)
  expect side_by_side(done) == [
    "C1: 10 nF · 0402 | 2.2 nF · 0402",
    "C2: 10 nF · 0402 | 100 nF · 0402",
    "C3: 10 nF · 0402 | 1 nF · 0402",
    "R1: 10 kΩ · 0402 | 4.7 kΩ · 0402",
    "R2: 10 kΩ · 0402 | 4.7 kΩ · 0402",
  ]
  expect done.is_order_final() and ordered(done).has("4.7 kΩ · 0402 | R1, R2 | 200 50 10000")
}

test "a note isn't followed without a piece of its value, or without another value" {
  note = each(
    "4, 7k on pro",
    "4。7k on pro",
    "4；7k on pro",
    "pro: 4k,7",
    "22k on pro, 47k elsewhere",
    "22k, 47k on pro",
    "omit on basic; now 47 k",
  )
  expect side_by_side(with_rows("R1|10k|0402|{note}")) == ["R1: conflict | conflict"]
}

test "but a remark may have the row's own value, or one of another kind" {
  (note, parts) = each(
    ("10,000Ω pull-up; 22k on pro", "10 kΩ · 0402 | 22 kΩ · 0402"),
    ("100kHz filter; ECO 12; 22k on pro", "10 kΩ · 0402 | 22 kΩ · 0402"),
    ("4,7k on basic,22k on pro", "4.7 kΩ · 0402 | 22 kΩ · 0402"),
    ("pro: 22k, 0402", "10 kΩ · 0402 | 22 kΩ · 0402"),
    ("NC, was 22k", "empty | empty"),
    ("was 22k", "10 kΩ · 0402 | 10 kΩ · 0402"),
  )
  expect side_by_side(with_rows("R1|10k|0402|{note}")) == ["R1: {parts}"]
}

// What follows builds a value from pieces, and writes it into a note.

// The value goes in place of the star.
const wordings: List<Text> = [
  "* on pro",
  "Pro:*",
  "pro: use *.",
  "Pro改用*。",
  "fit on basic,* on pro",
  "near U1; * on pro",
]

// The value on Pro, which is none for a conflict.
fn on_pro(row: Str) -> Text? { with_rows(row).builds[1].positions[0].part()?.name() }

test "a value means in a note just what it does in the Value column" {
  (label, own, unit) = each(("R1", "1", "k"), ("R1", "1", "Ω"), ("C1", "1p", "uF"))
  wording = each(wordings)
  for number in [
    "47", "4.7", "4,7", ".47", "0.47", "0,047", "2,200", "1,000", "1,000,000", "2,200.5", "４，７",
  ] {
    note = wording.replace("*", "{number}{unit}")
    meant = on_pro("{label}|{number}{unit}|0402|") else panic("the Value column reads it")
    expect (note, on_pro("{label}|{own}|0402|{note}")) == (note, some(meant))
  }
}

test "whatever stands inside a value, no piece of it is ordered for the whole" {
  (wording, mark) =
    (each(wordings), each(",", ".", ", ", ". ", " ", "、", "。", "'", "/", "-", ".."))
  for before in ["2", "1000", "1,2", "1.2", "4k"] {
    for after in ["7k", "200k", "2,200k"] {
      note = wording.replace("*", "{before}{mark}{after}")
      if on_pro("R1|1|0402|{note}") is some(found) {
        expect (note, some(found)) == (note, on_pro("R1|{before}{mark}{after}|0402|"))
        expect (note, found == (on_pro("R1|{after}|0402|") else "")) == (note, false)
      }
    }
  }
}
