test "a quantity is read with or without commas, and shown as it was typed" (pieces: Quantity) {
  written = each("{pieces}", pieces.with_commas())
  expect read(written)?.pieces == pieces and read(written)?.text() == written
}

expect read("1")?.pieces == 1 and read("100,000,000")?.pieces == 100_000_000
expect read(" 0250\u{3000}")?.pieces == 250
expect read(each("", " ", "\u{3000}")) is none

test "a number outside the limits is refused" {
  written = each("0", "-300", "-1,000", "100000001", "100,000,001", "99999999999999999999")
  expect read(written) fails BadQuantity.out_of_range
}

test "so is anything that isn't plainly a whole number" {
  written = each("300.5", "300.0", "lots", "25k", "1e3", "10³", "+250", "-", "--5", "25 000")
  expect read(written) fails BadQuantity.not_whole
}

test "a comma is only between thousands" {
  written = each(",", "2,50", "0,250", "2500,", ",250", "1,,000", "1000,000", "1,00,000")
  expect read(written) fails BadQuantity.not_whole
}
