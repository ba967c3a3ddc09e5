// The row of stages, each with the figure that comes out of it.
import widgets/tabs
import ../rules/requests { Entry }
import ../sight { Stage }
import ../work

pub view Pipeline() {
  <nav class="pipeline">
    <tabs.Tabs
      id="stages"
      aria-label="Stages"
      items={Stage.all}
      selected={sight.stage}
      on.select={sight.show_stage(value)}
    >
      view label(stage) {
        <span class="step" aria-hidden="true">"{Int(stage) + 1}"</span>
        <span class="words"><b>{stage.title}</b>" "<small><Summary stage={stage}/></small></span>
      }
    </tabs.Tabs>
  </nav>
}

view Summary(stage: Stage) {
  rows = work.outcome.list.rows

  match stage {
    :paste => "{rows.size.with_noun("row", "rows")}"
    :labels => "{rows.sum(row => Int(row.labels.size)).with_noun("label", "labels")}"
    :values => "{distinct_parts(work.outcome.entries).with_noun("part", "parts")}"
    :notes => "{work.outcome.entries.count(entry => entry.has_note()).with_noun("note", "notes")}"
    :compare if work.open_count > 0 => <span class="to-settle">"{work.open_count} to settle"</span>
    :compare => if work.outcome.is_empty() { "nothing yet" } else { "all agreed" }
    :placement => "{work.job.variants.size.with_noun("list", "lists")}"
    :order => "{work.outcome.order.size.with_noun("line", "lines")}"
  }
}

fn distinct_parts(entries: [Entry]) -> Int {
  Set.of(entries.flat_map(entry => entry.readings.map((_, reading) => reading.part))).size
}
