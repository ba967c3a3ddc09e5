// The job that's open, which is saved in the browser, and all that's worked out from it.
import storage
import widgets/toasts
import ./rules/changes { Change, Target }
import ./rules/issues { Issue, gather }
import ./rules/job { Job }
import ./rules/order { Spares }
import ./rules/outcome { Outcome }
import ./rules/parts { Part }
import ./rules/quantities
import ./rules/reel_cells { ReelSize }
import ./rules/variants { Boards }
import ./samples/samples

live saved = storage.slot("job", samples.monitor())

pub live job = @saved.value
pub live outcome = Outcome(@job)

pub live issues = gather(@outcome.builds)

// How many things a person still has to look at.
pub live open_count = @issues.count(issue => issue.is_open()) + @outcome.snag_count()

pub fn set_job(next: Job) { @saved.set(next) }

pub fn set_name(name: Text) { @saved.change(it => it.name = name) }

pub fn set_parts_text(text: Text) { @saved.change(it => it.parts_text = text) }

pub fn set_positions_text(text: Text) { @saved.change(it => it.positions_text = text) }

pub fn add_variant() { @saved.change(it => it.add_variant()) }

pub fn set_boards(id: Int, boards: Boards) { @saved.change(it => it.set_boards(id, boards)) }

pub fn remove_variant(id: Int) { @saved.change(it => it.remove_variant(id)) }

pub fn rename_variant(id: Int, name: Text) {
  @saved.change(it => it.rename_variant(id, name)) catch refusal {
    toasts.show(refusal.text, kind: :warning)
  }
}

pub fn decide(variant_ids: [Int], issue: Issue, part: Part?) {
  snapshots = @outcome.snapshots_at(variant_ids, issue.labels())
  @saved.change(it => it.decide(variant_ids, issue.labels(), issue.conflict, part, snapshots))
}

pub fn reopen(issue: Issue) {
  @saved.change(it => it.reopen(issue.variant_ids(), issue.labels()))
}

pub fn set_changes(made: Map<Target, Change>) { @saved.change(it => it.set_changes(made)) }

pub fn take_back(variant_ids: [Int], labels: [Text]) {
  targets = variant_ids.flat_map(variant_id => labels.map(label => Target { variant_id, label }))
  @saved.change(it => it.take_back(targets))
}

pub fn set_not_about_fitting(heading: Text, is_so: Bool) {
  @saved.change(it => it.set_not_about_fitting(heading, is_so))
}

pub fn set_passive_spares(spares: Spares) { @saved.change(it => it.passive_spares = spares) }

pub fn set_other_spares(spares: Spares) { @saved.change(it => it.other_spares = spares) }

pub fn set_reel(part: Part, reel: ReelSize?) { @saved.change(it => it.set_reel(part, reel)) }

pub fn type_quantity(part: Part, field: Str) {
  typed = quantities.read(field) catch refusal { return toasts.show(refusal.text, kind: :warning) }
  @saved.change(it => it.set_quantity(part, typed))
}
