// The third stage, which shows the part that each row was read as.
import fields
import extra/data_table { column }
import ../rules/doubts
import ../rules/parts
import ../rules/requests { Entry }
import ../work
import ./common { Labels, Listing, StageHeader }

data Read {
  id: Text,
  labels: List<Text>,
  written: Text,
  value: Text,
  in_full: Text,
  package: Text,
  ratings: Text,
  number: Text,
  doubts: Text,
}

Read is fields.Fields

pub view ValuesStage() {
  live rows = work.outcome.entries.flat_map(rows_of)
  live columns = [
    column("labels", "Labels", sortable: false, cell_class: "wrap"),
    column("written", "As written", cell_class: "wrap"),
    column("value", "Read as", sortable: false, cell_class: "wrap", also_shows: [
      "in_full", "number",
    ]),
    column("package", "Package"),
    column("ratings", "Ratings", cell_class: "wrap"),
  ]

  <StageHeader
    title="Read the values"
    about="4k7, 4.7K and 4,700 are all one value. Ratings and packages are put in one form too."
  />
  <Listing
    label="Values"
    rows={@rows}
    id_of={id_of}
    columns={@columns}
    empty="Paste a parts list to see its values."
  >
    view cell(row, field) {
      match field {
        "labels" => <Labels names={row.labels}/>
        "written" => <span class="written">{row.written}</span>
        "value" => {
          <b>{row.value}</b>
          if row.in_full != row.value { <span class="muted">" = {row.in_full}"</span> }
          if row.number != "" and row.number != row.value { <small>{row.number}</small> }
          if row.doubts != "" { <small class="problem">{row.doubts}</small> }
        }
        "package" => "{row.package}"
        else => "{row.ratings}"
      }
    }
  </Listing>
}

fn id_of(row: Read) -> Text { row.id }

fn rows_of(entry: Entry) -> List<Read> {
  cells = entry.row.cells
  entry.readings.map((kind, reading) => {
    part = reading.part
    Read {
      id: "{entry.row.line} {kind.name}",
      labels: entry.row.labels.filter(label => parts.kind_of(label) == kind),
      written: if cells.value == "" { cells.description } else { cells.value },
      value: part.name(),
      in_full: if part.value is :amount(amount) { amount.in_full() } else { part.name() },
      package: part.package,
      ratings: part.ratings_text(),
      number: part.number,
      doubts: doubts.sentences(reading.doubts),
    }
  })
}
