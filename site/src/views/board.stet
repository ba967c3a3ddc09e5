// The board as one variant has it, which stays beside every stage.
import extra/zoomable { Zoomable }
import ../drawing/picture { Figure, Picture }
import ../rules/layout { Side }
import ../rules/outcome
import ../sight
import ../work
import ./inspector { Inspector }

pub view BoardPanel() {
  live picture = Picture.of(sight.build.positions, sight.side)
  live tally = outcome.tally(sight.build)

  <aside id="board" class="board-panel dark" aria-label="Board">
    <header>
      <div class="segmented" role="group" aria-label="Variant on the board">
        for variant in work.job.variants {
          <button
            class="small"
            aria-pressed={variant.id == sight.build.variant.id}
            on.click={sight.show_variant(variant.id)}
          >
            {variant.name}
          </button>
        }
      </div>
      <div class="segmented" role="group" aria-label="Side of the board">
        for side in Side.all {
          <button class="small" aria-pressed={side == sight.side} on.click={sight.show_side(side)}>
            {side.title}
          </button>
        }
      </div>
    </header>
    if @picture is some(picture) {
      <div class="drawing">
        <Zoomable label="Board drawing" most={24.0}><Drawing picture={picture}/></Zoomable>
        // Mils that were taken for millimeters show up here.
        <p class="span">"About {picture.width.to_fixed(0)} × {picture.height.to_fixed(0)} mm"</p>
      </div>
    } else {
      <p class="no-board">"Paste the board positions, and the board is drawn here."</p>
    }
    <ul class="legend" aria-label="Positions on both sides">
      <li class="fitted">"{@tally.fitted} fitted"</li>
      <li class="bare">"{@tally.empty} empty on purpose"</li>
      <li class="conflict">"{@tally.conflicts} in conflict"</li>
    </ul>
    <Inspector/>
  </aside>
}

// Clicking the drawing is a shortcut. From the keyboard, positions are picked in the tables.
view Drawing(picture: Picture) {
  live picked = Set.of(sight.picked)

  <svg
    viewBox="{picture.left} {picture.top} {picture.width} {picture.height}"
    role="img"
    aria-label="{sight.side.title} side of the {sight.build.variant.name} board"
  >
    <rect
      class="laminate"
      role="presentation"
      x={picture.left}
      y={picture.top}
      width={picture.width}
      height={picture.height}
      rx="1.6"
      on.click={sight.pick([])}
    />
    for figure in picture.figures {
      <Footprint
        figure={figure}
        is_picked={@picked.has(figure.label)}
        least_ring={picture.width / 80.0}
      />
    }
  </svg>
}

// `least_ring` keeps a small part's ring in sight on a large board.
view Footprint(figure: Figure, is_picked: Bool, least_ring: F64) {
  shape = figure.shape
  (across, down) = (max(figure.across + 0.45, least_ring), max(figure.down + 0.45, least_ring))

  <g
    class="footprint kind-{figure.kind.name} is-{figure.state.name}"
    class.led={figure.label.starts_with("LED")}
    class.picked={is_picked}
    role="presentation"
    data-label={figure.label}
    transform="translate({figure.x} {figure.y})"
    on.click={sight.pick([figure.label])}
  >
    <rect class="ring" x={-across} y={-down} width={across * 2.0} height={down * 2.0} rx="0.5"/>
    <g transform="rotate({figure.turn})">
      <path class="pads" d={shape.pads_path()}/>
      <rect
        class="body"
        x={-shape.width / 2.0}
        y={-shape.height / 2.0}
        width={shape.width}
        height={shape.height}
        rx="0.12"
      />
    </g>
    <text y={if figure.holds_label() { 0.4 } else { -figure.down - 0.8 }}>
      {figure.label}
    </text>
  </g>
}
