// A Part is a thing to buy. Everything in it is in one tidy form, so two rows call for the same
// thing just when their Parts are `==`.
import json { Json }
import ./amounts { Amount, Unit }
import ./labels

// `unit` is none for a kind whose value is a name, such as BAT54.
pub table Kind | title: Str       | unit: Unit? {
  resistor     | "Resistor"       | :ohm
  array        | "Resistor array" | :ohm
  thermistor   | "Thermistor"     | :ohm
  trimmer      | "Trimmer"        | none
  capacitor    | "Capacitor"      | :farad
  inductor     | "Inductor"       | :henry
  ferrite      | "Ferrite"        | none
  crystal      | "Crystal"        | :hertz
  diode        | "Diode"          | none
  transistor   | "Transistor"     | none
  circuit      | "IC"             | none
  connector    | "Connector"      | none
  switch       | "Switch"         | none
  fuse         | "Fuse"           | none
  other        | "Part"           | none
}

pub fn Kind.is_passive(self) -> Bool {
  self is :resistor | :array | :capacitor | :inductor | :ferrite
}

pub fn kind_of(label: Str) -> Kind { kind_with(labels.prefix_of(label)) }

table kind_with(prefix: Str) -> Kind {
  "R" or "PR"                                 => :resistor
  "RN" or "RA" or "RP"                        => :array
  "RT" or "TH" or "NTC"                       => :thermistor
  "VR" or "RV"                                => :trimmer
  "C" or "CE" or "EC" or "PC"                 => :capacitor
  "L" or "PL"                                 => :inductor
  "F"                                         => :fuse
  "FB"                                        => :ferrite
  "Y" or "XTAL"                               => :crystal
  "D" or "LED" or "ZD" or "TVS"               => :diode
  "Q"                                         => :transistor
  "U" or "IC"                                 => :circuit
  "J" or "P" or "CN" or "CON"                 => :connector
  "SW" or "S" or "K" or "RL" or "RY" or "RLY" => :switch
  else                                        => :other
}

// A value or a rating. It's a number where one could be read, and otherwise words in capitals.
pub type Figure = amount(Amount) | words(Text)

pub fn Figure.text(self) -> Text {
  match self {
    :amount(amount) => amount.text()
    :words(words) => words
  }
}

pub fn Figure.has_unit_of(self, other: Figure) -> Bool {
  self is :amount(first) and other is :amount(second) and first.unit == second.unit
}

// This puts 470 Ω before 10 kΩ, and a tolerance before a dielectric.
pub fn Figure.sort_key(self) -> (Int, Int, Text) {
  match self {
    :amount(amount) =>
      (if amount.unit == :percent { -1 } else { Int(amount.unit) }, amount.steps, "")
    :words(words) => (Unit.all.size, 0, words)
  }
}

// `ratings` are sorted and have no repeats. `number` is the maker's part number, or is empty.
pub data Part {
  kind: Kind,
  value: Figure,
  package: Text,
  ratings: List<Figure> = [],
  number: Text = "",
}

Kind is Json
Figure is Json
Part is Json

pub fn Part.tidy_ratings(edit self) {
  claim every rating: Figure { @ratings.has(rating) == (old @ratings).has(rating) }
  claim self == Part { ..old self, ratings: @ratings }

  @ratings.sort_by(rating => rating.sort_key())
  @ratings.dedup()
}

// Any of these kinds has one voltage, one tolerance and so on. An inductor may have two currents.
pub spec fn Part.has_rival_ratings(self) -> Bool {
  @kind is :resistor | :array | :capacitor and any one in @ratings {
    any other in @ratings {
      one is :amount(a) and other is :amount(b) and a.unit == b.unit and a.steps != b.steps
    }
  }
}

pub fn Part.rival_ratings(self) -> List<Figure> {
  claim result.is_empty() != @has_rival_ratings()

  if @kind is not :resistor | :array | :capacitor { return [] }
  @ratings.filter(one => @ratings.any(other => other != one and one.has_unit_of(other)))
}

// Whether two parts have one part number, though their values are different numbers.
pub spec fn Part.clashes_with(self, other: Part) -> Bool {
  @number != ""
    and @number == other.number
    and @value is :amount(own)
    and other.value is :amount(theirs)
    and own != theirs
}

// Whether there's enough here to ask a supplier for.
pub fn Part.is_named(self) -> Bool { @value != :words("") or @number != "" }

pub fn Part.name(self) -> Text {
  if @value == :words("") { @number } else { @value.text() }
}

pub fn Part.ratings_text(self) -> Text { @ratings.map(rating => rating.text()).join(", ") }

// Everything about it on one line, such as "4.7 kΩ · 0402 · 1%".
pub fn Part.text(self) -> Text {
  [@value.text(), @package, @ratings_text(), @number].filter(each => each != "").join(" · ")
}

pub fn Part.sort_key(self) -> (Int, (Int, Int, Text), Text) {
  (Int(@kind), @value.sort_key(), @text())
}
