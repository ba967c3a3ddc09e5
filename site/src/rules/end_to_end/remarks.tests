// Checks that a note about fitting is followed whole, whatever remarks stand in it.
import ../outcome { Outcome }
import ../small_boards { noted, side_by_side, two_models }

test "a note isn't followed without a label that has another word beside it" {
  note = each(
    "Basic: omit R2, R3 (LED driver)",
    "Basic: omit R2, R3 and C5",
    "I2C pull-ups R3, R4: pro only",
    "上拉電阻 R3、R4 Basic 不上件",
    "omit on basic, but keep R3",
    "Basic 不上件，R3 保留",
  )
  expect noted(note) == "cccc cccc"
}

test "nor without the rest of a list of variants" {
  note = "{each("omit", "only", "22k")} on model 2, 3 and 4"
  expect noted(note, names: ["Model 1", "Model 2", "Model 3", "Model 4"]) == "cccc cccc cccc cccc"
}

test "a row's columns of notes are read together" {
  done = Outcome(two_models("""
    Ref|Value|Package|Note|Remark
    R1-R2|10k|0402|omit on basic|R2 sets the gain
    R3|10k|0402|omit on basic|22k on pro
    """))
  expect side_by_side(done)
    == ["R1: conflict | conflict", "R2: conflict | conflict", "R3: empty | 22 kΩ · 0402"]
}

test "a plain note is followed" {
  (note, states) = each(
    ("Basic: omit R2, R3", "feef ffff"),
    ("R3, R4: pro only", "ffee ffff"),
    ("pull-up; omit on basic", "eeee ffff"),
    ("R1-R4: omit on basic, 22k on pro", "eeee ffff"),
  )
  expect noted(note) == states
}

// What follows puts a remark beside an instruction, in the ways that people do.

// The instruction goes in place of the star, and the remark in place of the hash.
table Joint | text: Str {
  comma     | "*, #"
  semicolon | "*; #"
  sentence  | "*. #."
  wide      | "*，#"
  leading   | "#; *"
  listed    | "#、*"
  among     | "near U1; *; ECO-7; #"
}

// What the remark mentions goes in place of the hash.
table Remark | text: Str {
  kept       | "but keep #"
  explained  | "# (LED driver)"
  listed     | "# and C5"
  described  | "I2C pull-ups #"
  dotted     | "see ref.#"
  chinese    | "上拉電阻#保留"
}

fn Joint.of(self, instruction: Str, remark: Text) -> Text {
  @text.replace("*", instruction).replace("#", remark)
}

fn Remark.about(self, mention: Str) -> Text { @text.replace("#", mention) }

test "no variant is final if a remark beside an instruction names one of the row's labels" {
  (joint, remark) = (each(Joint.all), each(Remark.all))
  for label in ["R3", "r3", "Ｒ３", "R3-R4", "R3~R6", "R0-R9", "R0 to R9"] {
    for instruction in ["omit on basic", "pro only", "22k on pro", "DNP", "Basic: omit R3"] {
      note = joint.of(instruction, remark.about(label))
      expect (note, noted(note)) == (note, "cccc cccc")
    }
  }

  note = joint.of("Basic: omit R2", remark.about("3"))
  expect (note, noted(note)) == (note, "cccc cccc")
}

test "nor if it has one of the variants for short" {
  (joint, remark) = (each(Joint.all), each(Remark.all))
  (named, other, short) = each(
    ("Model 2", "Model 3", "3"),
    ("V2", "V3", "3"),
    ("V1.0", "V1.1", "1.1"),
    ("Model A", "Model B", "B"),
    ("Pro (EU)", "Pro (US)", "US"),
    ("Pro", "Pro Max", "max"),
    ("Pro model", "Basic model", "basic"),
    ("豪華版", "標準版", "標準"),
    ("Basic", "Pro", "pro"),
  )
  note = joint.of("omit on {named}", remark.about(short))
  expect (note, noted(note, names: [named, other])) == (note, "cccc cccc")
}

test "a remark that names neither changes nothing" {
  (joint, remark) = (each(Joint.all), each(Remark.all))
  for instruction in ["omit on V1", "V2: use 22k", "DNP", "V1: omit R3"] {
    for mention in ["R13", "R5-R8", "C3", "pin 7", "1%", "3.3V", "2 V"] {
      note = joint.of(instruction, remark.about(mention))
      expect (note, noted(note, names: ["V1", "V2"]))
        == (note, noted(instruction, names: ["V1", "V2"]))
    }
  }
}

expect noted("1/4W; omit R3 on basic") == "ffef ffff"

test "a tick counts as an instruction just where it leaves the row off" {
  note = each(Remark.all).about("R3")
  expect noted(note, ticks: "N|Y") == "cccc cccc"
  expect noted(note, ticks: each("Y|Y", "")) == "ffff ffff"
}
