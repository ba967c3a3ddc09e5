// A quantity that a person agreed with a supplier, and typed into a line of the order.
import json { Json }

pub type Quantity = Int where 1 <= it <= 100_000_000

// `has_commas` lets its field show it as it was typed.
pub data TypedQuantity { pieces: Quantity, has_commas: Bool = false }
TypedQuantity is Json
