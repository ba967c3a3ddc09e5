// The second result: one order for all the variants.
import fields
import icons { Icon }
import extra/data_table { column }
import ../rules/exports
import ../rules/order { Line, Spares }
import ../rules/order_sheet
import ../rules/outcome { Outcome }
import ../rules/reel_cells { ReelSize }
import ../work
import ./change_dialog
import ./common { DraftNotice, Labels, Listing, StageHeader }
import ./downloads

// `at` is where its Line is in the order.
data OrderRow {
  at: Int,
  kind: Text,
  part: Text,
  kept_apart: Text?,
  reel_remark: Text?,
  labels: List<Text>,
  variant_ids: List<Int>,
  placements: Int,
  working: Text,
  spares: Int,
  quantity: Int,
}

OrderRow is fields.Fields

pub view OrderStage() {
  live lines = work.outcome.order
  live rows = rows_of(work.outcome)
  live disputed = @rows.filter(row => row.reel_remark is not none).map(row => row.part)
  live too_few = @lines.filter(line => line.is_typed_too_few()).map(line => line.part.text())
  live columns = [
    column("part", "Part", sortable: false, cell_class: "wrap", also_shows: ["kind", "labels"]),
    column("placements", "Placements", cell_class: "wrap"),
    column("spares", "Spares"),
    column("reel", "Reel size", numeric: true, has_data: false),
    column("quantity", "Order"),
  ]

  <StageHeader
    title="One order for all variants"
    about="Placements plus spares, rounded up to whole reels. A reel size of 1 buys by the piece. If you agreed a quantity with a supplier, type it on its line."
  >
    <button
      class="primary"
      disabled={@lines.is_empty()}
      on.click={downloads.save_csv(exports.order_list(work.outcome))}
    >
      <Icon name={icons.download}/>"Download order"
    </button>
  </StageHeader>
  if not work.outcome.are_builds_final() {
    <DraftNotice>
      "This order is a draft. It has no parts for what's still in conflict."
    </DraftNotice>
  }
  if not @disputed.is_empty() {
    <p class="alert warning">
      "This order is a draft until you type a reel size for {@disputed.join("; ")}."
    </p>
  }
  if not @too_few.is_empty() {
    <p class="alert warning">
      "The quantity that you typed is too few for {@too_few.join("; ")}. "
      "More are ordered, to cover the placements and spares."
    </p>
  }
  <Choices/>
  <dl class="totals">
    <div>
      <dt>"Boards"</dt>
      <dd>{work.job.variants.sum(variant => Int(variant.boards)).with_commas()}</dd>
    </div>
    <div><dt>"Placements"</dt><dd>{@lines.sum(line => line.placements).with_commas()}</dd></div>
    <div><dt>"Spares"</dt><dd>{@lines.sum(line => line.spares).with_commas()}</dd></div>
    <div><dt>"Left on reels"</dt><dd>{@lines.sum(line => line.left_over()).with_commas()}</dd></div>
    <div><dt>"Pieces to order"</dt><dd>{@lines.sum(line => line.quantity).with_commas()}</dd></div>
  </dl>
  <Listing
    label="Order"
    rows={@rows}
    id_of={id_of}
    columns={@columns}
    empty="There's nothing to order yet."
  >
    view cell(row, field) {
      if @lines.get(row.at) is some(line) { <Cell row={row} line={line} field={field}/> }
    }
  </Listing>
}

view Cell(row: OrderRow, line: Line, field: Str) {
  match field {
    "part" => {
      <b>{row.part}</b>
      <button
        class="icon ghost small change"
        aria-label="Change {row.part}"
        title="Change"
        on.click={change_dialog.open(row.labels, row.variant_ids, only_part: line.part)}
      >
        <Icon name={icons.pencil}/>
      </button>
      <small>"{row.kind} "<Labels names={row.labels}/></small>
      <strong class="narrow-only">"Order {line.quantity.with_commas()}"</strong>
      <div class="narrow-only"><QuantityField line={line}/></div>
      if row.kept_apart is some(why) {
        <small class="apart">"Kept apart from an equal value by its {why}"</small>
      }
      if row.reel_remark is some(remark) { <small class="problem">{remark}</small> }
      if order_sheet.quantity_remark(line) is some(remark) {
        <small class="typed" class.problem={line.is_typed_too_few()}>{remark}</small>
      }
    }
    "placements" => {
      "{line.placements.with_commas()}"<small>{row.working}</small>
    }
    "spares" => "{line.spares.with_commas()}"
    "reel" => {
      // A size in dispute is only a hint, since typing what a field already holds changes nothing.
      reel: ReelSize? = if row.reel_remark is none { line.reel } else { none }
      <input
        class="reel"
        inputmode="numeric"
        aria-label="Reel size of {row.part}"
        placeholder="{line.reel}"
        value={reel}
        on.change={work.set_reel(line.part, value)}
      />
    }
    else => {
      <b>{line.quantity.with_commas()}</b>
      <small>
        if line.reel == 1 { "by the piece" } else { "{line.reels.with_noun("reel", "reels")}" }
      </small>
      <span class="gauge" aria-hidden="true">
        <span class="placed" style.flex-grow={line.placements}></span>
        <span class="spare" style.flex-grow={line.spares}></span>
        <span style.flex-grow={line.left_over()}></span>
      </span>
      <div class="wide-only"><QuantityField line={line}/></div>
    }
  }
}

// It's blank until something is typed, so that even the page's own quantity can be agreed.
view QuantityField(line: Line) {
  <input
    class="quantity"
    inputmode="numeric"
    aria-label="Agreed quantity of {line.part.text()}"
    placeholder="Agreed qty"
    value={line.typed?.text() else ""}
    on.change={work.type_quantity(line.part, value)}
  />
}

view Choices() {
  <div class="choices">
    <fieldset>
      <legend>"Boards to build"</legend>
      for variant in work.job.variants {
        <label>
          {variant.name}
          <input
            inputmode="numeric"
            aria-label="Boards of {variant.name}"
            value={variant.boards}
            on.change={work.set_boards(variant.id, value)}
          />
        </label>
      }
    </fieldset>
    <SparesFields
      name="passives"
      spares={work.job.passive_spares}
      on.choose={work.set_passive_spares(value)}
    />
    <SparesFields
      name="other parts"
      spares={work.job.other_spares}
      on.choose={work.set_other_spares(value)}
    />
  </div>
}

view SparesFields(name: Str, spares: Spares, on.choose: Spares) {
  <fieldset>
    <legend>"Spare {name}"</legend>
    <label>
      "Percent"
      <input
        inputmode="numeric"
        aria-label="Percent of spare {name}"
        value={spares.percent}
        on.change={on.choose(Spares { ..spares, percent: value })}
      />
    </label>
    <label>
      "At least"
      <input
        inputmode="numeric"
        aria-label="At least this many spare {name}"
        value={spares.at_least}
        on.change={on.choose(Spares { ..spares, at_least: value })}
      />
    </label>
  </fieldset>
}

fn id_of(row: OrderRow) -> Text { "{row.at} {row.part}" }

fn rows_of(outcome: Outcome) -> List<OrderRow> {
  usage = order_sheet.usage(outcome.builds)
  by_value = outcome.order.map(line => line.part).group_by(part => part.value)
  List.filled_by(outcome.order.size, at => {
    line = outcome.order[at]
    OrderRow {
      at,
      kind: line.part.kind.title,
      part: line.part.text(),
      kept_apart: order.why_kept_apart(line.part, by_value[line.part.value]),
      reel_remark: order_sheet.reel_remark(line),
      labels: usage[line.part].labels.keys(),
      variant_ids: usage[line.part].variant_ids(outcome.builds),
      placements: line.placements,
      working: usage[line.part].working(outcome.builds),
      spares: line.spares,
      quantity: line.quantity,
    }
  })
}
