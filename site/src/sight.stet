// What the person is looking at. None of it is saved.
import ./rules/layout { Side }
import ./work

pub table Stage | title: Str {
  paste         | "Paste"
  labels        | "Labels"
  values        | "Values"
  notes         | "Notes"
  compare       | "Compare"
  placement     | "Placement"
  order         | "Order"
}

// Each is the id of its field too.
pub table Source | short_title: Str {
  parts          | "List"
  positions      | "Layout"
}

pub var stage = Stage.paste
var variant_id: Int? = none
pub var side = Side.top

// The labels that are picked out on the board.
pub var picked: List<Text> = []

// The line that was last jumped to.
pub var marked: (Source, Size)? = none

// The variant that's shown, which is the first if the chosen one has gone.
pub live build = work.outcome.builds.first_where(each => each.variant.id == @variant_id)
  else work.outcome.builds[0]

pub fn show_stage(chosen: Stage) {
  @stage = chosen
  @marked = none
}

pub fn show_line(source: Source, line: Size) {
  @stage = :paste
  @marked = (source, line)
  text = if source == :parts { work.job.parts_text } else { work.job.positions_text }
  Window.place_caret(
    source.name,
    text.lines().first_items(line - 1).map(each => "{each}\n").join(""),
  )
  Window.focus(source.name)
}

pub fn clear_mark() { @marked = none }

pub fn show_variant(id: Int) { @variant_id = id }

pub fn show_side(chosen: Side) { @side = chosen }

// The board turns over if all of them are on its other side.
pub fn pick(labels: [Text]) {
  @picked = labels.list()
  sides = work.outcome.layout.spots
    .filter(spot => labels.has(spot.label))
    .filter_map(spot => spot.place?.side)
  if not sides.has(@side) and sides.first() is some(other) { @side = other }
}

pub fn start_over() {
  show_stage(:paste)
  @variant_id = none
  @side = :top
  @picked = []
}
