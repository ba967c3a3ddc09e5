// Follows what's picked on the board from its two sources to its verdict in each variant.
import icons { Icon }
import ../rules/labels
import ../rules/placement
import ../rules/positions { Position }
import ../sight
import ../work
import ./change_dialog
import ./common { LineLink }

pub view Inspector() {
  live wanted = Set.of(sight.picked)
  live picked = sight.build.positions.filter(position => @wanted.has(position.label))

  <section class="inspector" aria-label="What's picked" aria-live="polite" tabindex="-1">
    if @picked.is_empty() {
      if not work.outcome.layout.spots.is_empty() {
        <p class="hint">
          <Icon name={icons.mouse_pointer_click}/>"Pick any position to see how it was decided."
        </p>
      }
    } else {
      <header>
        names = @picked.map(position => position.label)
        <h2>{labels.condense(names)}</h2>
        <button
          class="small"
          aria-label="Change what's picked"
          on.click={change_dialog.open(names, [sight.build.variant.id])}
        >
          "Change"
        </button>
        <button class="icon ghost small" aria-label="Pick nothing" on.click={sight.pick([])}>
          <Icon name={icons.x}/>
        </button>
      </header>
      if @picked is [position] { <Sources position={position}/> }
      <dl class="verdicts">
        for build in work.outcome.builds key build.variant.id {
          <dt>{build.variant.name}</dt>
          <dd>
            <Verdicts positions={build.positions.filter(position => @wanted.has(position.label))}/>
          </dd>
        }
      </dl>
    }
  </section>
}

view Sources(position: Position) {
  rows =
    work.outcome.list.rows.filter(row => position.requests.any(request => request.line == row.line))

  <dl class="sources">
    for row in rows {
      cells = [row.labels_cell, row.cells.value, row.cells.package, row.cells.ratings, row.note]
      <dt><LineLink source={:parts} line={row.line}/></dt>
      <dd class="written">{cells.filter(cell => cell != "").join(" | ")}</dd>
    }
    if rows.is_empty() { <dt>"List"</dt><dd>"No row names it."</dd> }
    for spot in position.spots key spot.line {
      <dt><LineLink source={:positions} line={spot.line}/></dt>
      <dd class="written">
        if spot.place is some(place) and placement.place_cells(place) is [x, y, rotation, side] {
          "{x}, {y} mm | {if rotation == "" { "" } else { "{rotation}° | " }}{side}"
          if spot.footprint.name != "" { " | {spot.footprint.name}" }
        } else {
          "Its place can't be read."
        }
      </dd>
    }
    if position.spots.is_empty() { <dt>"Layout"</dt><dd>"It has no place on the board."</dd> }
  </dl>
}

// Positions with the same verdict are told together.
view Verdicts(positions: [Position]) {
  groups =
    positions.group_by(position => (Text(placement.status(position)), detail(position))).values()

  for group in groups key group[0].label {
    which = if groups.size > 1 { "{labels.condense(group.map(each => each.label))}: " } else { "" }
    state = group[0].verdict.state()
    <p>
      <span class="tag tag-{state.name}">{placement.status(group[0])}</span>
      " {which}{detail(group[0])}"
    </p>
  }
}

fn detail(position: Position) -> Text {
  suffix = if position.is_settled() { " (settled by hand)" } else { "" }
  what: Text = match position.verdict {
    :fitted(part) => "{part.text()}{suffix}"
    :empty => "on purpose{suffix}"
    :conflict(conflict) => conflict.problems[0].title()
  }

  if position.change is none { what } else { "{what}. {placement.remark(position)}" }
}
