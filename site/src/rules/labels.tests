fn labels_of(cell: Str) -> Text { expand(cell).labels.join(" ") }

test "a range has both of its ends" {
  expect labels_of("R1-R8") == "R1 R2 R3 R4 R5 R6 R7 R8"
  expect labels_of("C9-C11, C20") == "C9 C10 C11 C20"
  expect labels_of("LED4-LED4") == "LED4"
}

test "a range can be spelled in many ways" {
  cell = each("R1-3", "r1 - r3", "R1~R3", "R1..R3", "R1 to R3", "R1–R3", "Ｒ１～Ｒ３", "R1至R3")
  expect expand(cell) == Expansion { labels: ["R1", "R2", "R3"] }
}

test "a list can be too" {
  cell =
    each("R1,R2,R3", "R1 R2\nR3", "R1、R2，R3", "R1; R2 and R3", "R1, 2, 3,", "R1,2-3", "R1/R2/R3")
  expect expand(cell) == Expansion { labels: ["R1", "R2", "R3"] }
}

expect labels_of("R08-R11") == "R08 R09 R10 R11"
expect labels_of("U$1 J_USB U2A") == "U$1 J_USB U2A"
expect labels_of("R1, R1") == "R1 R1"
expect expand("  ") == Expansion {}

test "a bad piece is reported, and the rest are still read" {
  expect expand("R8-R1, R9") == Expansion { labels: ["R9"], problems: ["“R8-R1” runs backward."] }
  expect expand("R1-C4").problems == ["“R1-C4” changes its letters midway."]
  expect expand("R1-, R4").problems == ["“R1-” isn't a range such as R1-R8."]
  expect expand("R1-R3-R5").problems == ["“R1-R3-R5” changes its letters midway."]
  expect expand("12").problems == ["“12” isn't a label."]
  expect expand("R1-R2001").problems == ["“R1-R2001” has more than 2,000 labels."]
  expect expand("R1-R2000").labels.size == 2000
}

expect condense(["R10", "R2", "C1", "R1", "R3", "R9"]) == "C1, R1–R3, R9, R10"

test "condensed labels expand to what they were" (numbers: List<(Bool, u8)>) {
  labels = numbers.map(((is_resistor, n)) => "{if is_resistor { "R" } else { "C" }}{n % 16}")
  expect expand(condense(labels)) == Expansion { labels: labels.sorted_by(sort_key) }
}

test "no cell makes it panic" (cell: Text) { _ = expand(cell) }
