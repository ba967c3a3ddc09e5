// The form that changes positions by hand.
import widgets/dialog
import widgets/toasts
import ../rules/change_form { Form, Scope }
import ../rules/changes { Change, Target }
import ../rules/labels
import ../rules/parts { Part }
import ../work

var opened: Form? = none

// With `only_part`, it covers just those of the positions that have that part.
pub fn open(picked: [Text], variant_ids: [Int], take only_part: Part? = none) {
  @opened = Form(work.outcome, picked, variant_ids, only_part: only_part)
}

pub view ChangeDialog() {
  if @opened is some(start) {
    <dialog.Dialog aria-label="Change by hand" on.close={@opened = none}>
      <Fields start={start}/>
    </dialog.Dialog>
  }
}

view Fields(start: Form) {
  var form = start
  var refused = ""
  live scope = @form.scope
  live coverage = coverage_of(@scope)

  fn choose(id: Int, is_chosen: Bool) {
    @form.scope.variant_ids.retain(other => other != id)
    if is_chosen { @form.scope.variant_ids.push(id) }
  }

  action submit() {
    skip if running

    @refused = ""
    made = change_form.make(work.outcome, @form) catch refusal {
      @refused = refusal.why
      return
    }

    if not await save_if_confirmed(made) { return }
    toasts.show("Made {made.size.with_noun("change", "changes")}. Compare lists them all.")
    @opened = none
  }

  <form class="change-form" on.submit={submit()} on.input={@refused = ""}>
    <h2>"Change by hand"</h2>
    <label>"Labels to change" <input value={edit @form.scope.written}/></label>
    <fieldset>
      <legend>"Variants"</legend>
      for variant in work.job.variants {
        <label>
          <input
            type="checkbox"
            aria-label="Change {variant.name}"
            checked={@scope.variant_ids.has(variant.id)}
            on.change={choose(variant.id, checked)}
          />
          {variant.name}
        </label>
      }
    </fieldset>
    <p class="coverage muted" aria-live="polite">
      if @scope.only_part is some(part) { "Only where it's now {part.text()}. " }
      {@coverage}
    </p>
    <div class="segmented" role="group" aria-label="What goes there">
      <button type="button" aria-pressed={not @form.is_empty} on.click={@form.is_empty = false}>
        "A part"
      </button>
      <button type="button" aria-pressed={@form.is_empty} on.click={@form.is_empty = true}>
        "Empty"
      </button>
    </div>
    if not @form.is_empty {
      <div class="cells">
        <label>
          "New value" <input value={@form.cells.value} on.input={@form.set_value(value)}/>
        </label>
        <label>
          "New package"
          <input
            placeholder="The layout's"
            value={@form.cells.package}
            on.input={@form.set_package(value)}
          />
        </label>
        <label>
          "New ratings" <input value={@form.cells.ratings} on.input={@form.set_ratings(value)}/>
        </label>
        <label>"New part number" <input value={edit @form.cells.number}/></label>
      </div>
    }
    <label>"Reason" <input placeholder="Optional" value={edit @form.reason}/></label>
    if @refused != "" { <p class="alert danger" role="alert">{@refused}</p> }
    <footer>
      <button type="button" on.click={@opened = none}>"Cancel"</button>
      <button class="primary">"Make the change"</button>
    </footer>
  </form>
}

// Such as "It covers C1 on Basic; C1, C2 on Pro."
fn coverage_of(scope: Scope) -> Text {
  targets = scope.targets(work.outcome) catch refusal { return refusal.why }
  pieces = work.job.variants.filter_map(variant => {
    own = targets.filter(target => target.variant_id == variant.id).map(target => target.label)
    if own.is_empty() { none } else { "{labels.condense(own)} on {variant.name}" }
  })

  if pieces.is_empty() { "It covers no position." } else { "It covers {pieces.join("; ")}." }
}

// Makes these changes anew, on what the sources now give.
pub action keep(picked: List<Text>, variant_ids: List<Int>) {
  skip if running

  made = change_form.keep(work.outcome, picked, variant_ids) catch refusal {
    return toasts.show("That change can't be kept. {refusal.why}", kind: :warning)
  }

  _ = await save_if_confirmed(made)
}

// Returns false if a package doesn't suit its footprint, and the person doesn't confirm it.
fn save_if_confirmed(made: Map<Target, Change>) -> Bool {
  misfits = change_form.misfits(made)
  if not misfits.is_empty() {
    question = "Use a package that doesn't suit the footprint?"
    if not await dialog.confirm(question, detail: misfits.join(" "), accept: "Use it anyway") {
      return false
    }
  }

  work.set_changes(made)
  true
}
