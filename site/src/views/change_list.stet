// Every change that's been made by hand, and the assembler's file of them.
import fields
import icons { Icon }
import extra/data_table { column }
import ../rules/changes { Change }
import ../rules/exports
import ../rules/labels
import ../rules/order { Build }
import ../work
import ./common { Labels, Listing, StageHeader }
import ./downloads

// `given` is what the sources give, which is nothing if the label has left them both.
data ChangeRow {
  variant_id: Int,
  variant: Text,
  label: Text,
  given: Text?,
  chosen: Text,
  reason: Text,
  is_outdated: Bool,
}

ChangeRow is fields.Fields

pub view ChangeList() {
  live rows =
    work.outcome.builds.flat_map(build => rows_of(build, work.job.changes_in(build.variant.id)))
  live columns = [
    column("label", "Position", sortable: false, also_shows: ["variant"]),
    column("given", "Sources give", cell_class: "wrap"),
    column("chosen", "You chose", cell_class: "wrap", also_shows: ["reason"]),
  ]

  <section class="changes" aria-label="Changes by hand" tabindex="-1">
    <StageHeader
      title="Changes by hand"
      about="Each stands in place of what the sources give, and is asked about again if that changes."
    >
      <ChangesButton/>
    </StageHeader>
    <Listing
      label="Changes"
      rows={@rows}
      id_of={id_of}
      columns={@columns}
      empty="There are no changes."
    >
      view cell(row, field) { <Cell row={row} field={field}/> }
    </Listing>
  </section>
}

view Cell(row: ChangeRow, field: Str) {
  match field {
    "label" => {
      <Labels names={[row.label]}/>" on {row.variant}"
      <small>
        <button
          class="link"
          aria-label="Take back {row.label} on {row.variant}"
          on.click={work.take_back([row.variant_id], [row.label])}
        >
          "Take back"
        </button>
      </small>
    }
    "given" => {
      if row.given is some(given) {
        "{given}"
      } else {
        <span class="tag tag-empty">"Not in use"</span>
        <small>"Neither source has this label."</small>
      }
      if row.is_outdated {
        <small class="problem">"The sources differ since this change."</small>
      }
    }
    else => {
      <b>{row.chosen}</b>
      if row.reason != "" { <small>{row.reason}</small> }
    }
  }
}

pub view ChangesButton() {
  if not work.job.changes.is_empty() {
    <button on.click={downloads.save_csv(exports.change_list(work.outcome))}>
      <Icon name={icons.download}/>"Download changes"
    </button>
  }
}

fn id_of(row: ChangeRow) -> Text { "{row.variant_id} {row.label}" }

fn rows_of(build: Build, own: Map<Text, Change>) -> List<ChangeRow> {
  changed = Map.of(
    build.positions.filter(position => position.change is not none),
    position => (position.label, (position.found.text(), position.verdict is :conflict(_))),
  )
  own.keys().sorted_by(labels.sort_key).map(label => ChangeRow {
    variant_id: build.variant.id,
    variant: build.variant.name,
    label,
    given: changed.get(label)?.0,
    chosen: own[label].chosen().text(),
    reason: own[label].reason,
    is_outdated: changed.get(label)?.1 == true,
  })
}
