fn parted(cell: Str, kind: Kind = :capacitor) -> Text {
  package = read(cell, kind)
  ([package.name] + package.ratings.map(rating => rating.text())).join(" | ")
}

test "a rating is found wherever it's written in the cell" {
  cell = each(
    "0402 16V",
    "16 V (0402)",
    "0402,16V",
    "0402-16V",
    "０４０２\u{ff0f}１６Ｖ",
    "C_0402_16V",
    "402 16V",
    "16V Capacitor_SMD:C_0402_1005Metric",
  )
  expect parted(cell) == "0402 | 16 V"
}

expect parted("SOD123 40V 500mA") == "SOD-123 | 40 V | 500 mA"
expect parted("F_1206_500mA") == "1206 | 500 mA"
expect parted("C_1812_250VAC") == "1812 | 250VAC"
expect parted("LED_0603_Red", kind: :diode) == "0603 | RED"
expect parted("3225 12pF", kind: :crystal) == "3225 | 12PF"
expect parted("Tantalum 16V") == "TANTALUM | 16 V"
expect parted("0402 16V tol:10%") == "0402 | 16 V | 10% | TOL"
expect parted("16V") == " | 16 V"

test "beside a chip, so is a word that isn't known" {
  expect parted("0402 Hi-Q") == "0402 | HI-Q"
  expect parted("0402 0603") == "0402 | 0603"
}

test "a footprint's name is only its size" {
  cell = each(
    "C_0402_1005Metric",
    "Capacitor_SMD:C_0402_1005Metric_Pad0.74x0.62mm_HandSolder",
    "Our Own Parts:C0402",
    "C_0402_V2",
    "CAPC1005X55N",
    "0402 (1005 Metric)",
    "0402 [1005 Metric]",
    "Chip 0402 1.0x0.5mm",
    "SMT C 0402",
  )
  expect parted(cell) == "0402"
}

test "another package's name is kept whole" {
  cell = each(
    "SOIC 16W",
    "SOIC-16W",
    "3216A",
    "3216 A",
    "BGA A1",
    "USB 3.0 A",
    "1206-8",
    "Tantalum",
    "CP_Elec_8x10_25V",
  )
  expect read(cell, :capacitor) == Package { name: packages.tidy(cell) }
}

expect read("", :capacitor) == Package {}

test "no cell makes it panic" (cell: Text, kind: Kind) { _ = read(cell, kind) }
