test "a chip has one name" {
  written = each(
    "0402",
    "402",
    "r0402",
    "0402C",
    "1005",
    "RESC1005X40N",
    "Resistor_SMD:R_0402_1005Metric",
    "0402 (1005 metric)",
  )
  expect tidy(written) == "0402"
}

test "a metric size isn't taken for the inch size with the same digits" {
  expect tidy(each("0603Metric", "0603M", "0603 metric", "R_0201_0603Metric", "CAPC0603X33N"))
    == "0201"
}

expect tidy("sot23-5") == "SOT-23-5"
expect tidy("QFN 32") == "QFN-32"
expect tidy("Crystal_SMD_3225-4Pin") == "CRYSTAL_SMD_3225-4PIN"
expect tidy("WS2012") == "WS-2012"
expect tidy(" ") == ""

test "a package fits a footprint whose name says more" {
  expect fits(tidy("QFN32"), tidy("Package_DFN_QFN:QFN-32-1EP_5x5mm_P0.5mm"))
  expect fits(tidy("SOD123"), tidy("D_SOD-123"))
  expect fits(tidy("0603"), tidy("C_0603_1608Metric"))
}

test "it doesn't fit another size" {
  expect not fits(tidy("SOT-23"), tidy("SOT-23-5"))
  expect not fits(tidy("SOT-23-5"), tidy("SOT-23"))
  expect not fits(tidy("0603"), tidy("R_0201_0603Metric"))
  expect not fits(tidy("QFN-32_4x4mm"), tidy("QFN-32-1EP_5x5mm"))
}

test "a chip fits the footprint of its own size, and no other" {
  for chip in Chip.all {
    for pads in Chip.all {
      expect fits(tidy(chip.inch), tidy("C_{pads.inch}_{pads.metric}Metric")) == (chip == pads)
    }
  }
}
