// A quantity that a person agreed with a supplier, and typed into a line of the order.
import json { Json }
import unicode

pub type Quantity = Int where 1 <= it <= 100_000_000

// `has_commas` lets its field show it as it was typed.
pub data TypedQuantity { pieces: Quantity, has_commas: Bool = false }
TypedQuantity is Json

pub table BadQuantity | text: Str {
  not_whole           | "A quantity is a whole number, written as 25000 or 25,000."
  out_of_range        | "A quantity is from 1 to 100,000,000."
}

// A blank field has none.
pub fn read(field: Str) -> TypedQuantity? {
  written = unicode.trim(field)
  if written == "" { return none }
  digits = written.trim_prefix("-").replace(",", "")
  if digits == "" or not digits.bytes.all(byte => byte.is_digit()) { fail BadQuantity.not_whole }
  number = written.replace(",", "").to_int() else fail BadQuantity.out_of_range

  // Any other comma than one between thousands may be a point.
  has_commas = written.has(',')
  if has_commas and written != number.with_commas() { fail BadQuantity.not_whole }
  pieces = Quantity.of(number) else fail BadQuantity.out_of_range
  TypedQuantity { pieces, has_commas }
}

pub fn TypedQuantity.text(self) -> Text {
  if @has_commas { @pieces.with_commas() } else { "{@pieces}" }
}
