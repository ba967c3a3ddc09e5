// A position's verdict may stay the same though its rows come to say more. So a decision or a
// change keeps a snapshot of those, as `rows_then`. That's compared with the position's `rows_now`,
// so that no answer outlasts an instruction that nobody saw.
import json { Json }
import ./amounts { Amount }
import ./parts { Part }

// All of a row that may hold an instruction. `variant_ids` are those that its note is taken to
// name.
pub data Wording { note: Text, cells: List<Text>, variant_ids: List<Int> }

// What an instruction asks of one position in one variant.
pub type Demand = omit_everywhere | omit_here | only_elsewhere | fit_here | use(Amount)

// What the list's rows say about one position in one variant: the very words of those that are
// unclear, and what the instructions in any of them ask for.
pub data RowSnapshot { unclear_rows: List<Wording> = [], demands: List<Demand> = [] }

Wording is Json
Demand is Json
RowSnapshot is Json

// A row that's only for other variants may have left the position to another, so that's left out.
pub spec fn RowSnapshot.includes(self, other: RowSnapshot) -> Bool {
  (every row in other.unclear_rows { @unclear_rows.has(row) })
    and every demand in other.demands { demand == :only_elsewhere or @demands.has(demand) }
}

// Whether a part, or none for empty, does what it asks.
pub fn Demand.is_met_by(self, choice: Part?) -> Bool {
  match self {
    :omit_everywhere | :omit_here | :only_elsewhere => choice is none
    :fit_here => choice is not none
    :use(amount) => choice is some(part) and part.value == :amount(amount)
  }
}

// Whether a choice still stands, now that the rows say this. `rows_then` is none on a board that
// was saved before snapshots were kept.
pub fn RowSnapshot.allows(self, choice: Part?, rows_then: RowSnapshot?) -> Bool {
  claim result == @has_nothing_new_against(choice, rows_then)

  before = rows_then else return @unclear_rows.is_empty()
  @unclear_rows.all(row => before.unclear_rows.has(row))
    and before.unclear_rows.all(row => @unclear_rows.has(row))
    and @demands.all(demand => demand.is_met_by(choice) or before.demands.has(demand))
}

// The unclear rows are just as they were then, and no new instruction is against the choice.
pub spec fn RowSnapshot.has_nothing_new_against(
  self,
  choice: Part?,
  rows_then: RowSnapshot?,
) -> Bool {
  if rows_then is some(before) {
    (every row: Wording { @unclear_rows.has(row) == before.unclear_rows.has(row) })
      and every demand in @demands {
        before.demands.has(demand) or match choice {
          none => demand is not :fit_here | :use(_)
          some(part) =>
            demand == :fit_here or (demand is :use(amount) and part.value == :amount(amount))
        }
      }
  } else {
    @unclear_rows.size == 0
  }
}
