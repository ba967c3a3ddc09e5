// Small views that several stages share.
import fields
import extra/data_table { Column, Query }
import ../rules/labels
import ../sight { Source }

// This is where style.css moves the board from beside the stage to under it.
const board_is_below = "(max-width: 64rem)"

// A stage's title and a sentence on what it does. `children` are its buttons.
pub view StageHeader(title: Str, about: Str, children: view()) {
  <header class="stage-header">
    <hgroup><h2>{title}</h2><p class="muted">{about}</p></hgroup>
    children()
  </header>
}

// Some labels, which are picked out on the board when they're pressed.
pub view Labels(names: [Text]) {
  text = labels.condense(names)

  <button
    class="link labels"
    aria-label="Show {text} on the board"
    aria-pressed={sight.picked == names}
    on.click={
      sight.pick(names)
      if Window.matches_media(board_is_below) { Window.scroll_into_view("board") }
    }
  >
    {text}
  </button>
}

// Jumps to a line of one of the sources.
pub view LineLink(source: Source, line: Size) {
  <button class="link line-link" on.click={sight.show_line(source, line)}>
    "{source.short_title} line {line}"
  </button>
}

// Says that a result isn't final, and leads to what's in the way.
pub view DraftNotice(children: view()) {
  <p class="draft">
    <span>children()</span>
    <button class="small" on.click={sight.show_stage(:compare)}>"Settle the conflicts"</button>
  </p>
}

// A table that can be searched and sorted.
pub view Listing<T: fields.Fields + Owned + Copy>(
  label: Str,
  rows: List<T>,
  id_of: fn(T) -> Text,
  columns: [Column],
  empty: Str,
  cell: view(T, Text),
) {
  var query = Query { page_size: 100 }
  live table = data_table.table(rows, id_of, columns, @query, on.query: @query = value)

  <div class="listing">
    if not rows.is_empty() { <data_table.Search table={@table}/> }
    <data_table.Table table={@table} label={label} empty={empty} cards={false} cell={cell}/>
    if @table.page_count > 1 { <data_table.Footer table={@table}/> }
  </div>
}
