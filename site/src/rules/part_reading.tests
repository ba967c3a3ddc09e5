fn resistor(value: Str, ratings: Str = "") -> Reading {
  read(Cells { value, package: "0402", ratings }, :resistor)
}

fn capacitor(cells: Cells) -> Part { read(cells, :capacitor).part }

test "one resistor is the same part however its row is written" {
  reading = each(
    resistor("4k7", ratings: "1% 1/10W"),
    resistor("4.7 kOhm ±1% 0.1W"),
    resistor("4,700/1%/1/10W"),
    resistor("RES 0402 4K7 +/- 1 %", ratings: "100mW, 1%"),
  )
  expect reading.part.text() == "4.7 kΩ · 0402 · 1%, 100 mW" and reading.doubts.is_empty()
  expect reading.part == resistor("4700", ratings: "0.1W 1%").part
}

test "a rating that's missing, different or unknown makes another part" {
  other = each(resistor("10k"), resistor("10k 5%"), resistor("10k 1% AEC-Q200"))
  expect other.part != resistor("10k 1%").part
}

test "so does a part number" {
  expect capacitor(Cells { value: "1u", number: "a" }) != capacitor(Cells { value: "1u" })
  expect capacitor(Cells { value: "1u", number: "N/A" }) == capacitor(Cells { value: "1u" })
}

expect capacitor(Cells { value: "22p NP0" }) == capacitor(Cells { value: "22pF", ratings: "c0g" })

test "a description fills in ratings, and doesn't override them" {
  expect capacitor(Cells { value: "1u", description: "Bulk cap 16V X5R 0603" }).text()
    == "1 µF · 0603 · 16 V, X5R"
  expect capacitor(Cells { value: "1u 16V", description: "for the 3.3V rail" }).text()
    == "1 µF · 16 V"
  expect capacitor(Cells { description: "CAP 1uF 16V 0603" }).text() == "1 µF · 0603 · 16 V"
}

test "a description tells two parts with one name apart" {
  expect read(Cells { value: "LED", description: "red" }, :diode).part.text() == "LED · RED"
}

test "a value that can't be read is doubted" {
  expect read(Cells { value: "104" }, :capacitor).doubts.map(doubt => doubt.text)
    == ["“104” can't be read as one capacitor value."]
  expect resistor("10k/22k").doubts.map(doubt => doubt.text)
    == ["“10k 22k” can't be read as one resistor value."]
  expect resistor("TBD").doubts.map(doubt => doubt.text) == ["The row has no value or part number."]
  expect resistor("10k 0603").doubts.map(doubt => doubt.text)
    == ["The row gives both 0603 and 0402 as its package."]
}

test "a part number says enough by itself" {
  expect read(Cells { value: "104", number: "GRM155R71C104" }, :capacitor).doubts.is_empty()
  expect read(Cells { number: "GRM155R71C104" }, :capacitor).doubts.is_empty()
}

expect resistor("1210").part.name() == "1.21 kΩ"
expect read(Cells { value: "stm32g031  k8" }, :circuit).part.name() == "STM32G031 K8"

test "NC strikes a part out, but is doubted on a switch" {
  expect resistor("NC/10k").is_struck_out and resistor("NC/10k").part == resistor("10k").part
  expect read(Cells { value: "BAT54 (DNP)" }, :diode).is_struck_out
  expect not resistor("10k").is_struck_out
  expect not read(Cells { value: "SPST NC" }, :switch).is_struck_out
  expect read(Cells { value: "SPST NC" }, :switch).doubts.size == 1
  expect not read(Cells { value: "Green 525 nm" }, :diode).is_struck_out
}

test "no cells make it panic" (cells: Cells, kind: Kind) { _ = read(cells, kind) }

test "a crystal's description may have its load and its stability" {
  crystal = read(Cells { value: "8MHz", description: "Crystal, 12pF load, 20ppm" }, :crystal)
  expect crystal.part.text() == "8 MHz · 12PF, 20PPM" and crystal.doubts.is_empty()
}

test "a rating in prose that the row doesn't have is doubted" {
  expect read(Cells { value: "10k" }, :resistor, note: "must be 1%").doubts.map(doubt => doubt.text)
    == ["The note mentions 1%, which isn't among the row's ratings."]
  expect read(Cells { value: "10k 5%", description: "RES 1%" }, :resistor).doubts.size == 1
  expect read(Cells { value: "1u 16V" }, :capacitor, note: "needs 50V").doubts.size == 1
}

test "but not the voltage of the circuit round it" {
  expect read(Cells { value: "1u 16V" }, :capacitor, note: "3V3 rail").doubts.is_empty()
  expect read(Cells { value: "10k 1%" }, :resistor, note: "1% divider from 12V").doubts.is_empty()
}

test "a thermistor, an array and a resistor of one value are three parts" {
  expect Set.of(
    ["R1", "RT1", "RN1"].map(label => read(Cells { value: "10k" }, parts.kind_of(label)).part)
  ).size == 3
}

test "a note's ratings are taken only where there's a name and no part number" {
  expect read(Cells { value: "PTC", number: "MF-R" }, :fuse, note: "2A").part.ratings.is_empty()
  expect read(Cells { value: "1u" }, :inductor, note: "2A").part.ratings.is_empty()
}

test "a color is a rating only on a diode or an LED" {
  expect read(Cells { value: "LED" }, parts.kind_of("DS1"), note: "red").part.text() == "LED · RED"
  expect read(Cells { value: "Header" }, :connector, note: "red wire").part.text() == "HEADER"
}

test "a variant's name isn't taken for a number's rating either" {
  models = [Variant { id: 1, name: "12V", boards: 1 }]
  cells = Cells { value: "1u", description: "not on 12v" }
  reading = read(cells, :capacitor, note: "omit on 12V", variants: models)
  expect reading.part.ratings.is_empty() and reading.doubts.is_empty()
  expect read(Cells { value: "ZENER" }, :diode, note: "5.12V", variants: models).part.text()
    == "ZENER · 5.12 V"
}

test "N/C is doubted on a switch as NC is, and isn't found inside other words" {
  expect read(Cells { value: "SPST {each("N/C", "N.C.")}" }, :switch).doubts
    == read(Cells { value: "SPST NC" }, :switch).doubts
  expect capacitor(Cells { value: "1n/C0G" }).text() == "1 nF · C0G"
  expect read(Cells { value: "10N/C" }, :inductor).part.text() == "10 nH · C"
}

test "NP is doubted beside a part number too, and stays a rating if the part is fitted" {
  reading = read(Cells { value: "10u NP", number: "UES1" }, :capacitor)
  expect reading.doubts.size == 1 and reading.part.text() == "10 µF · NP · UES1"
}

test "a note beside the package isn't taken for a rating" {
  cells = Cells { value: "1k", package: "0402 1% {each("DNP", "pro only")}" }
  models = [Variant { id: 1, name: "Pro", boards: 1 }]
  expect read(cells, :resistor, variants: models).part.text() == "1 kΩ · 0402 · 1%"
}

test "any other m is a capital" {
  expect read(Cells { value: "lm358m 5ma 3mm" }, :circuit).part.name() == "LM358M 5MA 3MM"
}
