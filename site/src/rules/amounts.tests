fn shown(text: Str, unit: Unit) -> Text { read(text, unit)?.text() else "unreadable" }

fn rating(text: Str) -> Text { read_rating(text)?.text() else "unreadable" }

test "every spelling of 4k7 is 4,700 ohms" {
  text =
    each("4k7", "4K7", "4.7k", "4,7K", "4700", "4,700", "4700R", "4.70 kOhm", "4k7Ω", "４．７ｋ")
  expect read(text, :ohm) == Amount { unit: :ohm, steps: 4_700_000_000 }
}

test "every spelling of 100 nF is the same" {
  text = each("100n", "100nF", "100NF", "0.1uF", ".1u", "0,1µF", "0,100uF", "u1", "100,000pF")
  expect read(text, :farad) == Amount { unit: :farad, steps: 100_000_000 }
}

test "a letter stands in for the point" {
  expect shown("4R7", :ohm) == "4.7 Ω"
  expect shown("R047", :ohm) == "47 mΩ"
  expect shown("0R", :ohm) == "0 Ω"
  expect shown("2u2", :henry) == "2.2 µH"
  expect shown("0p5", :farad) == "0.5 pF"
  expect shown("32.768kHz", :hertz) == "32.768 kHz"
}

test "milli and mega are told apart" {
  expect shown("1m", :ohm) == "1 mΩ"
  expect shown("1M", :ohm) == "1 MΩ"
  expect shown("1meg", :ohm) == "1 MΩ"
}

test "a value that could mean two things isn't guessed at" {
  expect read(each("104", "0.1", "10MF", "10mF", "10k", "", "F"), :farad) is none
  expect read(each("10uF", "10K0402", "4.7k7", "1,2,3", "1.2.3", "-5", "k", "TBD"), :ohm) is none
  expect read("4R7", :henry) is none
  expect read("0402 100nF", :farad) is none
}

test "a value is never rounded" {
  expect read("0.0000001", :ohm) is none
  expect read("99999999999G", :ohm) is none
}

test "ratings name their units" {
  expect rating("±1%") == "1%"
  expect rating("0.1%") == "0.1%"
  expect rating("6V3") == "6.3 V"
  expect rating("1kV") == "1000 V"
  expect rating("500mA") == "500 mA"
  expect rating("1/16W") == "62.5 mW"
  expect read_rating("1/10W") == read_rating("100mW")
  expect read_rating(each("50", "X7R", "1/3W", "1/0W", "1/4")) is none
}

expect read("4k7", :ohm)?.in_full() == "4,700 Ω"
expect read("0.1u", :farad)?.in_full() == "100,000 pF"

test "a letter for the point gives the number that it spells" (whole: u16, hundredths: u8) {
  fraction = Int(hundredths) % 100
  ohms = Int(whole) * 1000 + fraction * 10
  expect read("{whole}k{fraction.zero_pad(2)}", :ohm)
    == Amount { unit: :ohm, steps: ohms * 1_000_000 }
}

test "what's shown reads back exactly" (steps: Size) {
  unit = each(Unit.ohm, Unit.farad, Unit.henry, Unit.hertz)
  value = Amount { unit, steps }
  expect read(value.text(), unit) == value
  expect read(value.in_full(), unit) == value
}

test "no text makes it panic" (text: Text, unit: Unit) {
  _ = read(text, unit)
  _ = read_rating(text)
}
