// The fourth stage, which shows what each note was taken to mean in each variant.
import fields
import extra/data_table { Column, column }
import ../rules/doubts
import ../rules/labels
import ../rules/package_cells { Package }
import ../rules/requests { Entry }
import ../rules/variants { Variant }
import ../rules/verdicts { State }
import ../work
import ./common { Labels, Listing, StageHeader }

// `effects` has a list for each variant.
data Noted { line: Int, labels: List<Text>, note: Text, unclear: Text, effects: List<List<Effect>> }

// `labels` is empty if it goes for the whole row.
data Effect { state: State, text: Text, labels: Text }

Noted is fields.Fields
Effect is fields.Fields

pub view NotesStage() {
  live rows = work.outcome.entries
    .filter(entry => entry.has_note())
    .map(entry => row_of(entry, work.job.variants))
  live columns = columns_for(work.job.variants)

  <StageHeader
    title="Apply the variant notes"
    about="A note about fitting that isn't fully understood becomes a conflict. Other remarks don't change where a part is fitted."
  />
  <Phrasebook/>
  <Listing
    label="Notes"
    rows={@rows}
    id_of={id_of}
    columns={@columns}
    empty="No row has a note, so the variants are all alike."
  >
    view cell(row, field) {
      match field {
        "labels" => <Labels names={row.labels}/>
        "note" => {
          <span class="written">{row.note}</span>
          if row.unclear != "" { <small class="problem">{row.unclear}</small> }
        }
        else => <span class="chips">
          for at, effect in row.effects.get(field.to_int() else -1) else [] key at {
            <span class="tag tag-{effect.state.name}">"{effect.text} {effect.labels}"</span>" "
          }
        </span>
      }
    }
  </Listing>
}

const phrasebook: List<(Text, Text)> = [
  ("omit on basic model", "Leaves the row off that variant. So does “Basic: DNP”."),
  ("pro only", "Fits it only there, and leaves its positions free for another row."),
  ("DNP", "Leaves it off every variant. So do “NC” and “N/C”, or a value such as “10k/NC”."),
  ("500mA or red", "Is a rating of a part such as a fuse or an LED, if it has no part number."),
  ("22k on pro", "Uses another value there, with the same package and ratings."),
  ("omit R5-R8 on basic", "Is about just those labels."),
  ("not on basic; 22k on pro", "A semicolon goes between two notes."),
  ("Y or N", "These go in a column that's headed with a variant's name."),
  ("Basic 不上件", "Chinese is read too, as in “僅 Pro 上件” and “Pro 改用 22k”."),
]

view Phrasebook() {
  <details>
    <summary>"Notes that are understood"</summary>
    <ul>
      for (note, meaning) in phrasebook key note { <li><code>{note}</code>" {meaning}"</li> }
    </ul>
  </details>
}

// A variant's column is named by its place in the list.
fn columns_for(variants: [Variant]) -> List<Column> {
  var columns: List<Column> = [
    column("labels", "Labels", sortable: false, cell_class: "wrap"),
    column("note", "Note", cell_class: "wrap"),
  ]
  for at, variant in variants {
    columns.push(column("{at}", variant.name, cell_class: "wrap", has_data: false))
  }

  columns
}

fn id_of(row: Noted) -> Text { "{row.line}" }

fn row_of(entry: Entry, variants: [Variant]) -> Noted {
  Noted {
    line: entry.row.line,
    labels: entry.row.labels,
    note: if entry.row.note == "" { entry.row.cells.value } else { entry.row.note },
    unclear: doubts.sentences(entry.note.unclear),
    effects: variants.map(variant => effects_in(entry, variant)),
  }
}

fn effects_in(entry: Entry, variant: Variant) -> List<Effect> {
  groups = entry.row.labels.group_by(label => describe(entry, label, variant))
  groups.map((said, group) => Effect {
    state: said.0,
    text: said.1,
    labels: if groups.size > 1 { labels.condense(group) } else { "" },
  })
}

fn describe(entry: Entry, label: Text, variant: Variant) -> (State, Text) {
  if entry.note.effect(label, variant) is :unclear(_) { return (:conflict, "Unclear") }
  match entry.wish(label, Package {}, variant) {
    :fit(offer) if offer.is_swapped => (:fitted, "Use {offer.part.name()}")
    :fit(_) => (:fitted, "Fit")
    :omit | :elsewhere => (:empty, "Omit")
  }
}
