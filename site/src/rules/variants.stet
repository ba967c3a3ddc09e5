// A variant is one model of the product. They all use the same bare board.
import json { Json }
import unicode

pub type Boards = Int where 0 <= it <= 1_000_000, "Build from 0 to 1,000,000 boards."

pub data Variant { key id: Int, name: Text, boards: Boards }
Variant is Json

// The name as notes and headings are compared with it.
pub fn Variant.word(self) -> Text { word_for(@name) }

pub fn word_for(name: Str) -> Text { unicode.nfkc(name).trim().lower_ascii() }
