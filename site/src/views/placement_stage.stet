// The first of the two results: a placement list for each variant.
import fields
import icons { Icon }
import extra/data_table { column }
import ../rules/exports
import ../rules/order { Build }
import ../rules/outcome
import ../rules/placement
import ../rules/positions { Position }
import ../rules/verdicts { State }
import ../sight
import ../work
import ./change_list { ChangesButton }
import ./common { DraftNotice, Labels, Listing, StageHeader }
import ./downloads

// `place` has X, Y, the rotation and the side, or nothing.
data Placed {
  label: Text,
  state: State,
  status: Text,
  part: Text,
  remark: Text,
  side: Text,
  place: List<Text>,
}

Placed is fields.Fields

pub view PlacementStage() {
  live rows = sight.build.positions.map(row_of)
  live is_final = work.outcome.is_final(sight.build)
  live columns = [
    column("label", "Label"),
    column("status", "Status"),
    column("part", "Part", cell_class: "wrap", also_shows: ["remark"]),
    column("0", "X mm", numeric: true, has_data: false),
    column("1", "Y mm", numeric: true, has_data: false),
    column("2", "Rot.", numeric: true, has_data: false),
    column("side", "Side"),
  ]

  name = sight.build.variant.name

  <StageHeader
    title="Placement list for {name}"
    about="The list accounts for every position. The machine file has only what a machine puts down."
  >
    <div class="row">
      <ChangesButton/>
      <button disabled={@rows.is_empty() or not @is_final} on.click={save_machine_file()}>
        <Icon name={icons.cpu}/>"Machine file"
      </button>
      <button
        class="primary"
        disabled={@rows.is_empty()}
        on.click={downloads.save_csv(exports.placement_list(work.outcome, sight.build))}
      >
        <Icon name={icons.download}/>"Download list"
      </button>
    </div>
  </StageHeader>
  <div class="builds" role="group" aria-label="Variant to list">
    for build in work.outcome.builds key build.variant.id { <BuildCard build={build}/> }
  </div>
  if not @is_final {
    <DraftNotice>
      "This list is a draft, and there's no machine file until it's settled."
    </DraftNotice>
  }
  <Listing
    label="Placements"
    rows={@rows}
    id_of={id_of}
    columns={@columns}
    empty="Paste both sources to get a placement list."
  >
    view cell(row, field) {
      match field {
        "label" => <Labels names={[row.label]}/>
        "status" => <span class="tag tag-{row.state.name}">{row.status}</span>
        "part" => {
          "{row.part}"
          if row.remark != "" { <small>{row.remark}</small> }
        }
        "side" => "{row.side}"
        else => "{row.place.get(field.to_int() else -1) else ""}"
      }
    }
  </Listing>
}

view BuildCard(build: Build) {
  tally = outcome.tally(build)

  <button
    class="plain build"
    aria-label="List for {build.variant.name}"
    aria-pressed={build.variant.id == sight.build.variant.id}
    on.click={sight.show_variant(build.variant.id)}
  >
    <span>
      <b>{build.variant.name}</b>" "
      <span class="muted">"× {build.variant.boards.with_commas()}"</span>
    </span>
    <span class="bar" aria-hidden="true">
      <span class="fitted" style.flex-grow={tally.fitted}></span>
      <span class="bare" style.flex-grow={tally.empty}></span>
      <span class="conflict" style.flex-grow={tally.conflicts}></span>
    </span>
    <small>
      "{tally.fitted} fitted · {tally.empty} empty · {tally.conflicts.with_noun("conflict", "conflicts")}"
    </small>
  </button>
}

fn save_machine_file() {
  if exports.machine_file(work.outcome, sight.build) is some(file) { downloads.save_csv(file) }
}

fn id_of(row: Placed) -> Text { row.label }

fn row_of(position: Position) -> Placed {
  Placed {
    label: position.label,
    state: position.verdict.state(),
    status: placement.status(position),
    part: position.part()?.text() else "",
    remark: placement.remark(position),
    side: position.place()?.side.title else "",
    place: position.place().map(place => placement.place_cells(place)) else [],
  }
}
