// A buyer orders by the part number, so rows that give one number to different values are doubted.
// Only values that are numbers are compared, since one header may be called UART and SWD.
import ./amounts { Amount }
import ./doubts { Doubt }
import ./parts { Part }
import ./parts_list { Row }
import ./requests { Entry }

const most_named = 3

// A row gives this number to this value.
data Use { number: Text, value: Amount }

pub fn with_doubts(entries: [Entry]) -> List<Entry> {
  // It only adds doubts.
  claim result.size == entries.size
    and every at in 0..entries.size { adds_only_doubts(result[at], entries[at]) }

  claim are_doubted(result)

  values = values_by_number(entries)
  entries.map(entry => with_doubt(entry, values))
}

spec fn adds_only_doubts(now: Entry, was: Entry) -> Bool {
  identical(now, Entry { ..was, row: Row { ..was.row, doubts: now.row.doubts } })
    and every why in was.row.doubts { now.row.doubts.has(why) }
}

// Whether each row is doubted whose part has the number of another value.
pub spec fn are_doubted(entries: [Entry]) -> Bool {
  opaque

  every entry in entries {
    every _, own in entry.readings {
      every other in entries {
        every _, theirs in other.readings {
          if own.part.clashes_with(theirs.part) { not entry.row.doubts.is_empty() }
        }
      }
    }
  }
}

fn values_by_number(entries: [Entry]) -> Map<Text, List<Use>> {
  claim every entry in entries {
    every _, reading in entry.readings { is_filed(reading.part, result) }
  }

  Set.of(entries.flat_map(uses_in))
    .keys()
    .sorted_by(use => (Int(use.value.unit), use.value.steps))
    .group_by(use => use.number)
}

spec fn is_filed(part: Part, values: Map<Text, List<Use>>) -> Bool {
  if part.number != "" and part.value is :amount(value) {
    values.get(part.number) is some(uses) and uses.has(Use { number: part.number, value })
  }
}

// A part's number is all of the row's joined, and a buyer may go by any one of them.
fn uses_in(entry: Entry) -> List<Use> {
  claim every _, reading in entry.readings {
    if reading.part.number != "" and reading.part.value is :amount(value) {
      result.has(Use { number: reading.part.number, value })
    }
  }

  entry.readings.values().flat_map(reading => uses_by(reading.part, entry.row.numbers))
}

fn uses_by(part: Part, numbers: [Text]) -> List<Use> {
  :amount(value) = part.value else return []
  if part.number == "" { return [] }
  (numbers + [part.number]).map(number => Use { number, value })
}

fn with_doubt(take entry: Entry, values: Map<Text, List<Use>>) -> Entry {
  claim adds_only_doubts(result, old entry)
  claim every _, reading in (old entry).readings {
    every other: Part {
      if is_filed(other, values) and reading.part.clashes_with(other) {
        not result.row.doubts.is_empty()
      }
    }
  }

  clash = uses_in(entry).first_where(use => not rivals(use, values).is_empty()) else return entry
  others = rivals(clash, values)
  names = others.first_items(most_named).map(other => other.value.text())
  entry.row.doubts.push(Doubt(:shared_number(clash.number, names, others.size > most_named)))
  entry
}

fn rivals(use: Use, values: Map<Text, List<Use>>) -> List<Use> {
  values[use.number].filter(other => other.value != use.value)
}
