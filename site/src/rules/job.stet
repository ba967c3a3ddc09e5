// A Job is all that a person gives the page. Everything else is worked out from it.
import json { Json }
import ./changes { Change, Target }
import ./order { Spares }
import ./parts { Part }
import ./positions { Decision }
import ./quantities { TypedQuantity }
import ./reel_cells { ReelSize }
import ./row_snapshots { RowSnapshot }
import ./variants { Variant }
import ./verdicts

// `reels` and `quantities` have what was typed into the order, even for a part that now has no
// line. `not_about_fitting` has the headings, in small letters, whose ticks were answered to be
// about something else.
pub data Job {
  name: Text = "",
  parts_text: Text = "",
  positions_text: Text = "",
  variants: List<Variant> = [Variant { id: 1, name: "Standard", boards: 100 }],
  passive_spares: Spares = Spares { percent: 3, at_least: 50 },
  other_spares: Spares = Spares { percent: 1, at_least: 2 },
  reels: Map<Part, ReelSize> = Map(),
  decisions: List<Decision> = [],
  not_about_fitting: List<Text> = [],
  changes: Map<Target, Change> = Map(),
  quantities: Map<Part, TypedQuantity> = Map(),
} where variants.size >= 1

Job is Json

pub table BadName | text: Str {
  blank           | "A variant needs a name."
  taken           | "Another variant has that name."
}

// Every field of a Job has a default, so any JSON object reads as one. A saved board has these.
data Lists { parts_text: Text, positions_text: Text }
Lists is Json

// The board in a file that Save wrote, or none for any other file.
pub fn from_file(text: Str) -> Job? {
  _ = try json.try_decode<Lists>(text)
  saved = try json.try_decode<Job>(text)
  if saved.is_sound() { saved } else { none }
}

// A file that's edited by hand may repeat a variant.
fn Job.is_sound(self) -> Bool {
  ids = Set.of(@variants.map(variant => variant.id))
  words = Set.of(@variants.map(variant => variant.word()))
  ids.size == @variants.size and words.size == @variants.size
}

pub fn Job.add_variant(edit self) {
  // Decisions and notes find a variant by its id, so a new one gets an id of its own.
  claim @variants.size == old @variants.size + 1
  claim every at in 0..old @variants.size {
    @variants[at] == (old @variants)[at] and @variants[at].id != @variants[@variants.size - 1].id
  }

  // It has no changes, and the others keep theirs.
  claim every target: Target {
    @changes.get(target)
      == if target.variant_id == @variants[@variants.size - 1].id {
        none
      } else {
        (old @changes).get(target)
      }
  }

  id = (@variants.map(variant => variant.id).max() else 0) + 1
  var number = @variants.size + 1
  while @variants.any(variant => variant.word() == "model {number}") { number += 1 }
  @variants.push(Variant { id, name: "Model {number}", boards: 100 })

  // Another tab may have made one for a variant with this id, just as that was removed.
  @changes.retain((target, _) => target.variant_id != id)
}

// Notes find a variant by its name, so no two may share one.
pub fn Job.rename_variant(edit self, id: Int, name: Str) {
  claim identical(@changes, old @changes)
  claim @variants.map(variant => variant.id) == (old @variants).map(variant => variant.id)

  word = variants.word_for(name)
  if word == "" { fail BadName.blank }
  if @variants.any(other => other.id != id and other.word() == word) { fail BadName.taken }
  at = @variants.find_where(variant => variant.id == id) else return
  @variants[at].name = name.trim()
}

pub fn Job.set_boards(edit self, id: Int, boards: variants.Boards) {
  at = @variants.find_where(variant => variant.id == id) else return
  @variants[at].boards = boards
}

// Its decisions and changes go too, or a later variant that got the same id would inherit them.
pub fn Job.remove_variant(edit self, id: Int) {
  claim if old @variants.size > 1
      and (old @variants).find_where(each => each.id == id) is some(found) {
    @variants == (old @variants).without(found)
  } else {
    @variants == old @variants
  }

  claim if @variants == old @variants {
    @decisions == old @decisions
  } else {
    @decisions == (old @decisions).filter(decision => decision.variant_id != id)
  }

  claim every target: Target {
    @changes.get(target)
      == if target.variant_id == id and @variants != old @variants {
        none
      } else {
        (old @changes).get(target)
      }
  }

  at = @variants.find_where(variant => variant.id == id) else return
  if @variants.size == 1 { return }
  @variants.remove(at)
  @decisions.retain(decision => decision.variant_id != id)
  @changes.retain((target, _) => target.variant_id != id)
}

// With none, the part goes back to the reel that the list gives, or its usual one.
pub fn Job.set_reel(edit self, part: Part, reel: ReelSize?) {
  if reel is some(size) { @reels[part] = size } else { @reels.swap_remove(part) }
}

// With none, the part goes back to the quantity that's worked out for it.
pub fn Job.set_quantity(edit self, part: Part, quantity: TypedQuantity?) {
  claim every each: Part {
    @quantities.get(each) == if each == part { quantity } else { (old @quantities).get(each) }
  }

  claim identical(self, Job { ..old self, quantities: @quantities })

  if quantity is some(typed) { @quantities[part] = typed } else { @quantities.swap_remove(part) }
}

// Answers that the ticks under a heading aren't about fitting, or takes that back.
pub fn Job.set_not_about_fitting(edit self, heading: Str, is_so: Bool) {
  word = variants.word_for(heading)
  @not_about_fitting.retain(other => other != word)
  if is_so { @not_about_fitting.push(word) }
}

spec fn is_about(decision: Decision, variant_ids: [Int], labels: [Text]) -> Bool {
  variant_ids.has(decision.variant_id) and labels.has(decision.label)
}

// Forgets what was decided for these labels in these variants.
pub fn Job.reopen(edit self, variant_ids: [Int], labels: [Text]) {
  claim every each: Decision {
    @decisions.has(each) == ((old @decisions).has(each) and not is_about(each, variant_ids, labels))
  }

  chosen = Set.of(labels)
  @decisions.retain(each => not (variant_ids.has(each.variant_id) and chosen.has(each.label)))
}

// `snapshots` has what the rows said about each position, as the person was shown them.
pub fn Job.decide(
  edit self,
  variant_ids: [Int],
  labels: [Text],
  conflict: verdicts.Conflict,
  part: Part?,
  snapshots: Map<Target, RowSnapshot>,
) {
  // These labels have just this answer in these variants, and every other decision stays.
  claim every each: Decision {
    @decisions.has(each)
      == if is_about(each, variant_ids, labels) {
        each.conflict == conflict
          and each.part == part
          and each.rows_then
            == snapshots.get(Target { variant_id: each.variant_id, label: each.label })
      } else {
        (old @decisions).has(each)
      }
  }

  @reopen(variant_ids, labels)
  for variant_id in variant_ids {
    @decisions.append(labels.map(label => Decision {
      variant_id,
      label,
      conflict,
      part,
      rows_then: snapshots.get(Target { variant_id, label }),
    }))
  }
}

// One variant's changes, by their labels.
pub fn Job.changes_in(self, variant_id: Int) -> Map<Text, Change> {
  claim every label: Text {
    result.get(label) == @changes.get(Target { variant_id, label })
  }

  var own = Map<Text, Change>()
  for target, change in @changes {
    invariant every label: Text {
      own.get(label)
        == if _rest.has(Target { variant_id, label }) {
          none
        } else {
          @changes.get(Target { variant_id, label })
        }
    }

    if target.variant_id == variant_id { own[target.label] = change }
  }

  own
}

pub fn Job.set_changes(edit self, made: Map<Target, Change>) {
  // Each replaces any that its position had in that variant, and nothing else is touched.
  claim every target: Target {
    @changes.get(target)
      == if made.has(target) { made.get(target) } else { (old @changes).get(target) }
  }

  claim identical(self, Job { ..old self, changes: @changes })

  for target, change in made { @changes[target] = change }
}

pub fn Job.take_back(edit self, targets: [Target]) {
  // Every other change stays, and so does every decision.
  claim every target: Target {
    @changes.get(target) == if targets.has(target) { none } else { (old @changes).get(target) }
  }

  claim identical(self, Job { ..old self, changes: @changes })

  for target in targets { @changes.swap_remove(target) }
}
