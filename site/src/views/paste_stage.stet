// The first stage, where the two sources are pasted and the variants are named.
import icons { Icon }
import uploads { FileButton }
import extra/code_view { CodeField, Mark }
import widgets/dialog
import widgets/toasts
import ../rules/sheet { Column, Snag }
import ../rules/variants { Variant }
import ../samples/samples
import ../sight { Source }
import ../work
import ./job_bar { ExampleNotice }
import ./text_files

pub view PasteStage() {
  <ExampleNotice/>
  <SourceField
    source={:parts}
    title="Parts list"
    hint="Paste it from a spreadsheet or a CSV file, with its headings."
    example="Ref, Value, Package, Note\nR1-R8, 4k7, 0402, omit on basic model"
    text={work.job.parts_text}
    columns={work.outcome.list.columns}
    snags={work.outcome.list.snags}
    on.edit={work.set_parts_text(value)}
  />
  <SourceField
    source={:positions}
    title="Board positions"
    hint="Paste the layout's pick-and-place table."
    example="Ref, X, Y, Rotation, Side, Footprint\nR1, 12.5, 8.0, 90, top, 0402"
    text={work.job.positions_text}
    columns={work.outcome.layout.columns}
    snags={work.outcome.layout.snags}
    on.edit={work.set_positions_text(value)}
  />
  if work.outcome.layout.assumes_top {
    <p class="muted all-on-top">
      "The table has no column for the side, so all the parts are on Top."
    </p>
  }
  <VariantFields/>
}

view SourceField(
  source: Source,
  title: Str,
  hint: Str,
  example: Str,
  text: Str,
  columns: [Column],
  snags: [Snag],
  on.edit: Text,
) {
  var draft = Text(text)
  live jumped_to: List<Size> = if sight.marked is some((marked_source, line))
      and marked_source == source {
    [line]
  } else {
    []
  }

  live marks = marks_for(snags.map(snag => snag.line) + @jumped_to, text)

  // The text also changes from outside, as when another job is opened.
  task follow_text {
    restart on text

    @draft = text
  }

  action load(file: File) {
    queue if running

    loaded = await text_files.read(file) catch why { return toasts.show(why.text, kind: :error) }
    if @draft != loaded and is_own_text(@draft) {
      detail = "Any changes that you made to it here will be gone."
      if not await dialog.confirm(
        "Replace the {title.lower_ascii()}?",
        detail: detail,
        accept: "Replace it",
        is_destructive: true,
      ) {
        return
      }
    }

    sight.clear_mark()
    await on.edit(loaded)
  }

  <section
    class="source"
    aria-label={title}
    on.drop={for file in event.files.first_items(1) { load(file) }}
  >
    <header>
      <h2>{title}</h2>
      <p class="muted">{hint}</p>
      <FileButton
        class="ghost small"
        aria-label="Open a file for {title}"
        multiple={false}
        on.files={for file in value { load(file) }}
      >
        <Icon name={icons.upload}/>"Open a file"
      </FileButton>
    </header>
    <CodeField
      id={source.name}
      aria-label="{title} text"
      placeholder={example}
      indent="\t"
      marks={@marks}
      value={edit @draft}
      on.input={
        sight.clear_mark()
        on.edit(value)
      }
    />
    <ul class="headings" aria-label="How the columns are used">
      for at, column in columns key at {
        if column.heading == "" { continue }
        <li class.unused={column.use is none}>
          <b>{column.heading}</b>" → {column.use else "not used"}"
        </li>
      }
    </ul>
    for at, snag in snags.first_items(3) key at {
      <p class="alert warning snag">"Line {snag.line}: {snag.why}"</p>
    }
    if snags.size > 3 { <p class="muted">"Compare lists {snags.size - 3} more."</p> }
  </section>
}

fn is_own_text(text: Str) -> Bool {
  examples = [samples.monitor(), samples.lamp()]
  not text.is_blank()
    and not examples.any(job => job.parts_text == text or job.positions_text == text)
}

fn marks_for(numbers: [Size], text: Str) -> List<Mark> {
  lines = text.lines()
  numbers.filter_map(line => Mark { line, start: 0, end: (try lines.get(line - 1)).size })
}

view VariantFields() {
  <section class="source" aria-label="Variants to build">
    <header>
      <h2>"Variants to build"</h2>
      <p class="muted">"Name them as the list's notes do."</p>
    </header>
    <div class="variant-fields" tabindex="-1">
      for variant in work.job.variants {
        <div class="variant-field">
          <input
            aria-label="Name of {variant.name}"
            value={variant.name}
            on.change={work.rename_variant(variant.id, value)}
          />
          <span class="muted" aria-hidden="true">"×"</span>
          <input
            class="number"
            inputmode="numeric"
            aria-label="Boards of {variant.name}"
            value={variant.boards}
            on.change={work.set_boards(variant.id, value)}
          />
          <button
            class="icon ghost small"
            aria-label="Remove {variant.name}"
            disabled={work.job.variants.size == 1}
            on.click={remove(variant)}
          >
            <Icon name={icons.x}/>
          </button>
        </div>
      }
      <button class="ghost" on.click={work.add_variant()}>
        <Icon name={icons.plus}/>"Add a variant"
      </button>
    </div>
  </section>
}

action remove(variant: Variant) {
  skip if running

  var losses = List<Text>()
  if work.job.decisions.any(decision => decision.variant_id == variant.id) {
    losses.push("The conflicts that you settled for it will be forgotten.")
  }

  change_count = work.job.changes_in(variant.id).size
  if change_count > 0 {
    losses.push("Its {change_count.with_noun("change", "changes")} by hand will be lost.")
  }

  if not losses.is_empty() {
    detail = losses.join(" ")
    if not await dialog.confirm(
      "Remove {variant.name}?",
      detail: detail,
      accept: "Remove it",
      is_destructive: true,
    ) {
      return
    }
  }

  work.remove_variant(variant.id)
}
