// Electrical values, such as 4k7 and 0.1uF. They're kept as whole numbers of a tiny step, and never
// rounded, so two spellings of one value are `==` and two different values never are.
import json { Json }
import unicode

const digits = ascii_set_where(c => c is '0'..='9')
const digits_and_marks = ascii_set("0123456789.,")

// `step` is the power of ten that an Amount counts in. `plain` is the one that people count in when
// they write a value out in full, as they do with picofarads.
pub table Unit | symbol: Str | step: Int | plain: Int {
  ohm          | "Ω"         | -6        | 0
  farad        | "F"         | -15       | -12
  henry        | "H"         | -12       | -9
  hertz        | "Hz"        | -3        | 0
  volt         | "V"         | -6        | 0
  watt         | "W"         | -6        | 0
  amp          | "A"         | -6        | 0
  percent      | "%"         | -6        | 0
}

Unit is Json

pub data Amount { unit: Unit, steps: Int }
Amount is Json

// The power of ten that a multiplier stands for. A unit takes only those that make sense for it,
// and M is refused where an old list may mean milli or micro by it.
table power_of(multiplier: Str, unit: Unit) -> Int? {
  ""                      | _                                        => 0
  "R" or "r"              | :ohm                                     => 0
  "p" or "P"              | :farad                                   => -12
  "n" or "N"              | :farad or :henry                         => -9
  "u" or "U" or "μ"       | :farad or :henry or :ohm or :amp         => -6
  "m"                     | :henry or :ohm or :volt or :watt or :amp => -3
  "k" or "K"              | :ohm or :hertz or :volt                  => 3
  "M"                     | :ohm or :hertz                           => 6
  "meg" or "Meg" or "MEG" | :ohm                                     => 6
  "G"                     | :ohm or :hertz                           => 9
  _                       | _                                        => none
}

table multiplier_for(power: Int) -> Str {
  -12  => "p"
  -9   => "n"
  -6   => "µ"
  -3   => "m"
  3    => "k"
  6    => "M"
  9    => "G"
  else => ""
}

// A number as it's written, taken apart. Both 4k7 and 4.7k have "4", "7" and "k".
data Written { whole: Text, fraction: Text, suffix: Text }

// Reads a part's value, whose unit is known from its label and so may be left out. A bare number is
// only a resistance, since on a capacitor 104 may be 104 pF or the code for 100 nF.
pub fn read(text: Str, unit: Unit) -> Amount? {
  written = try take_apart(text)
  if written.suffix == "" and unit != :ohm { return none }
  amount(written, without_unit(written.suffix, unit) else written.suffix, unit)
}

// Reads a rating, which has to name its unit, as 50V, 6V3, ±1% and 1/10W do.
pub fn read_rating(text: Str) -> Amount? {
  unsigned = text.trim_prefix("±").trim_prefix("+-")
  if unsigned.cut('/') is (above, some(below)) { return read_fraction(above, below) }

  written = try take_apart(unsigned)
  for unit in [Unit.percent, :volt, :watt, :amp] {
    if without_unit(written.suffix, unit) is some(multiplier) {
      return amount(written, multiplier, unit)
    }
  }

  none
}

fn read_fraction(above: Str, below: Str) -> Amount? {
  watts = try read_rating("{above}W")
  divisor = try below.upper_ascii().strip_suffix("W")?.to_int()
  if divisor <= 0 or watts.steps % divisor != 0 { return none }
  Amount { unit: :watt, steps: watts.steps / divisor }
}

fn take_apart(text: Str) -> Written? {
  tidy = unicode.nfkc(text).trim()
  (number, rest) = split_after(tidy, digits_and_marks)
  (letter, later) = rest.cut_in(digits)
  if later is none {
    (whole, fraction) = try split_number(number)
    return Written { whole, fraction, suffix: rest.trim() }
  }

  // A letter stands in for the point. After four digits it's likelier to be 10k and a package.
  (fraction, unit) = split_after(rest.trim_prefix(letter), digits)
  if not is_digits(number) or letter.is_blank() or fraction.size > 3 { return none }
  Written { whole: number, fraction, suffix: "{letter}{unit}" }
}

// A comma groups thousands in 4,700, and is the point in 4,7 and 0,047.
fn split_number(number: Str) -> (Text, Text)? {
  (grouped, after_point) = number.cut('.')
  groups = grouped.split(',').list()
  is_thousands =
    1 <= groups[0].size <= 3 and groups[0][0] != '0' and groups[1..].all(g => g.size == 3)
  (whole, fraction) = if groups.size == 1 or is_thousands {
    (grouped.replace(",", ""), Text(after_point else ""))
  } else if groups.size == 2 and after_point is none {
    (Text(groups[0]), Text(groups[1]))
  } else {
    return none
  }

  if whole + fraction == "" or not is_digits(whole + fraction) { return none }
  (whole, fraction)
}

fn split_after(text: Str, set: AsciiSet) -> (Str, Str) {
  run = text.first_bytes(text.bytes.skip(0, set))
  (run, text.trim_prefix(run))
}

fn is_digits(text: Str) -> Bool { text.bytes.all(c => c.is_digit()) }

// What's left of a suffix such as "kOhm" without its unit, or none if it doesn't end in the unit.
fn without_unit(suffix: Str, unit: Unit) -> Str? {
  spellings: List<Str> = match unit {
    :ohm => ["Ω", "ohm", "ohms", "R", "歐姆"]
    :volt => ["V", "VDC"]
    else => [unit.symbol]
  }

  spelling = try spellings.first_where(each => suffix.lower_ascii().ends_with(each.lower_ascii()))
  suffix.first_bytes(suffix.size - spelling.size).trim()
}

// It's none for a value that's too large or too fine to be held exactly.
fn amount(written: Written, multiplier: Str, unit: Unit) -> Amount? {
  places = (try power_of(multiplier, unit)) - unit.step
  fraction = written.fraction.trim_end_chars(ascii_set("0"))
  if fraction.size > places { return none }
  Amount { unit, steps: try "0{written.whole}{fraction.pad_end(places, '0')}".to_int() }
}

// The usual way to write it, such as "4.7 kΩ".
pub fn Amount.text(self) -> Text {
  powers: List<Int> = match @unit {
    :ohm => [9, 6, 3, 0, -3]
    :farad => [0, -6, -9, -12]
    :henry => [0, -3, -6, -9]
    :hertz => [9, 6, 3, 0]
    :volt | :watt | :amp => [0, -3]
    :percent => return "{@counted_in(0)}%"
  }

  fitting = powers.first_where(power => @steps >= 10.pow(power - @unit.step))
  power = fitting else if @steps == 0 { 0 } else { powers[powers.size - 1] }
  "{@counted_in(power)} {multiplier_for(power)}{@unit.symbol}"
}

// The value written out, such as "4,700 Ω".
pub fn Amount.in_full(self) -> Text {
  "{@counted_in(@unit.plain).with_commas()} {multiplier_for(@unit.plain)}{@unit.symbol}"
}

fn Amount.counted_in(self, power: Int) -> Text {
  places = power - @unit.step
  one = 10.pow(places)
  "{@steps / one}.{(@steps % one).zero_pad(places)}".without_trailing_zeros()
}
