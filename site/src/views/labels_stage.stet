// The second stage, which shows each row's labels with their ranges expanded.
import fields
import extra/data_table { column }
import ../rules/row_checks
import ../work
import ./common { Labels, Listing, StageHeader }

// A longer run would bury the rows below it.
const most_shown = 48

data Expanded {
  line: Int,
  written: Text,
  labels: List<Text>,
  count: Int,
  quantity: Text,
  is_miscounted: Bool,
}

Expanded is fields.Fields

pub view LabelsStage() {
  live rows = work.outcome.list.rows.map(row => Expanded {
    line: row.line,
    written: row.labels_cell,
    labels: row.labels,
    count: row.labels.size,
    quantity: row.quantity,
    is_miscounted: row_checks.is_miscounted(row.quantity, row.labels.size),
  })

  live columns = [
    column("line", "Line"),
    column("written", "As written", cell_class: "wrap"),
    column("labels", "Expanded", sortable: false, cell_class: "wrap"),
    column("count", "Count"),
  ]

  <StageHeader
    title="Expand the labels"
    about="Each range becomes single labels, and their count is checked against the row's quantity."
  />
  <Listing
    label="Labels"
    rows={@rows}
    id_of={id_of}
    columns={@columns}
    empty="Paste a parts list to see its labels."
  >
    view cell(row, field) {
      match field {
        "line" => "{row.line}"
        "written" => <span class="written">{row.written}</span>
        "labels" => <span class="chips">
          for at, label in row.labels.first_items(most_shown) key at {
            <Labels names={[label]}/>" "
          }
          if row.labels.size > most_shown {
            <span class="muted">"and {row.labels.size - most_shown} more"</span>
          }
        </span>
        else => {
          "{row.count}"
          if row.is_miscounted {
            <small class="problem">"but the row says {row.quantity}"</small>
          }
        }
      }
    }
  </Listing>
}

fn id_of(row: Expanded) -> Text { "{row.line}" }
