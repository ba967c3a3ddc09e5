// The layout describes one board, so it's compared with all that the list gives a position, in
// whichever variant.
import ./amounts
import ./layout { Spot }
import ./parts { Figure }
import ./requests { Entry }

// Whether the layout agrees with one of the parts that the list gives its position, in any row or
// note. A row that names no part has only those in its note.
pub spec fn is_agreed(spot: Spot, entries: [Entry]) -> Bool {
  any entry in entries { entry.row.labels.has(spot.label) and is_agreed_by(entry, spot) }
}

spec fn is_agreed_by(entry: Entry, spot: Spot) -> Bool {
  entry.readings.get(parts.kind_of(spot.label)) is some(listed)
    and ((listed.part.is_named() and is_alike(spot, listed.part.value))
      or any written: Text {
        entry.note.ever_says(:use(written), spot.label)
          and listed.part.kind.unit is some(unit)
          and amounts.read(written, unit) is some(amount)
          and is_alike(spot, :amount(amount))
      })
}

spec fn is_alike(spot: Spot, value: Figure) -> Bool {
  if value is :amount(listed) and spot.value is some(in_layout) { in_layout == listed }
}
