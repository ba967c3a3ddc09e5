// A Note is what a row says about where its part is fitted, as note_reading.stet understood it.
// This works out its effect on one position in one variant.
import ./amounts { Unit }
import ./doubts { Doubt }
import ./row_snapshots { Demand }
import ./variants { Variant }

pub type Action = omit | only | fit | use(value: Text)

// With no `variant_ids` it's about every variant, and with no `labels` about the whole row.
pub data Instruction { action: Action, variant_ids: List<Int>, labels: List<Text> }

// `unclear` has a doubt for each thing that wasn't understood. Plain remarks leave no trace.
pub data Note { instructions: List<Instruction> = [], unclear: List<Doubt> = [] }

// What a note means for one label in one variant.
pub type Effect =
  | fit                        // It has nothing to say.
  | fit_by_name(value: Text?)  // It names this variant, and perhaps another value to use there.
  | omit
  | elsewhere  // The row is only for other variants.
  | unclear(why: Doubt)

pub fn Instruction.is_for(self, label: Text) -> Bool { @labels.is_empty() or @labels.has(label) }

fn Instruction.omits(self, variant: Variant) -> Bool {
  @action == :omit and (@variant_ids.is_empty() or @variant_ids.has(variant.id))
}

// These say what a note's instructions ask for. They're for claims, and share no code with
// `effect`.
spec fn Instruction.covers(self, label: Text) -> Bool { @labels.size == 0 or @labels.has(label) }

spec fn Instruction.names(self, label: Text, variant: Variant) -> Bool {
  @covers(label) and @variant_ids.has(variant.id)
}

pub spec fn Note.says_omit(self, label: Text, variant: Variant) -> Bool {
  any each in @instructions {
    each.action == :omit
      and each.covers(label)
      and (each.variant_ids.size == 0 or each.variant_ids.has(variant.id))
  }
}

pub spec fn Note.says_fit(self, label: Text, variant: Variant) -> Bool {
  any each in @instructions { each.action != :omit and each.names(label, variant) }
}

pub spec fn Note.says_use(self, value: Text, label: Text, variant: Variant) -> Bool {
  any each in @instructions { each.action == :use(value) and each.names(label, variant) }
}

// Whether it says this of the label in any variant.
pub spec fn Note.ever_says(self, action: Action, label: Text) -> Bool {
  any each in @instructions { each.action == action and each.covers(label) }
}

// Whether it says "only" of the label, and never for this variant.
pub spec fn Note.keeps_for_others(self, label: Text, variant: Variant) -> Bool {
  @ever_says(:only, label)
    and not any each in @instructions { each.action == :only and each.names(label, variant) }
}

// The values that it gives a label, in whichever variants.
pub fn Note.values_for(self, label: Text) -> List<Text> {
  claim every value: Text { result.has(value) == @ever_says(:use(value), label) }

  @instructions.filter_map(each => if each.action is :use(value) and each.is_for(label) {
    value
  } else {
    none
  })
}

// Whether `demands` has each instruction that names this variant or omits the label everywhere.
pub spec fn Note.is_recorded_in(
  self,
  demands: [Demand],
  label: Text,
  variant: Variant,
  unit: Unit?,
) -> Bool {
  every each in @instructions {
    if each.names(label, variant) {
      match each.action {
        :omit => demands.has(:omit_here)
        :only | :fit => demands.has(:fit_here)
        :use(written) => if unit is some(own) and amounts.read(written, own) is some(amount) {
          demands.has(:use(amount))
        }
      }
    } else if each.action == :omit and each.covers(label) and each.variant_ids.size == 0 {
      demands.has(:omit_everywhere)
    }
  }
}

// What its instructions ask of a label in a variant, even if they contradict each other.
pub fn Note.demands(self, label: Text, variant: Variant, unit: Unit?) -> List<Demand> {
  claim @is_recorded_in(result, label, variant, unit)
  claim @keeps_for_others(label, variant) == result.has(:only_elsewhere)

  own = @instructions.filter(each => each.is_for(label))
  naming = own.filter(each => each.variant_ids.has(variant.id))
  var found = naming.filter_map(each => if each.action is :use(value) {
    Demand.use(try amounts.read(value, try unit))
  } else {
    none
  })

  if own.any(each => each.action == :omit and each.variant_ids.is_empty()) {
    found.push(:omit_everywhere)
  }

  if naming.any(each => each.action == :omit) { found.push(:omit_here) }
  if naming.any(each => each.action is :only | :fit) { found.push(:fit_here) }
  if own.any(each => each.action == :only) and not naming.any(each => each.action == :only) {
    found.push(:only_elsewhere)
  }

  found
}

pub fn Note.effect(self, label: Text, variant: Variant) -> Effect {
  spec is_clear = @unclear.is_empty()
  spec is_omitted = @says_omit(label, variant)
  spec is_named = @says_fit(label, variant)
  spec is_silent = is_clear and not is_omitted and not is_named

  // A part is never fitted against an instruction to omit it, or on the strength of half a note.
  claim if result is :fit | :fit_by_name(_) { is_clear and not is_omitted }

  // Nor is it fitted in a variant that an "only" leaves out.
  claim if result is :fit | :fit_by_name(_) { not @keeps_for_others(label, variant) }

  // It's left off just when an instruction says so, and no other says otherwise.
  claim (result == :omit) == (is_clear and is_omitted and not is_named)
  claim (result == :elsewhere) == (is_silent and @ever_says(:only, label))

  // A note about other variants leaves this one fitted, unless it says where to fit the part.
  claim (result == :fit)
    == (is_silent and not @ever_says(:only, label) and not @ever_says(:fit, label))

  // It's fitted by name only in a variant that's named, with just the value that's given for it.
  claim if result is :fit_by_name(given) {
    is_named and every value: Text { @says_use(value, label, variant) == (given == value) }
  }

  // And it's fitted there, unless the note contradicts itself.
  claim if is_clear and is_named and not is_omitted and result is not :fit_by_name(_) {
    @keeps_for_others(label, variant)
      or @instructions.count(each => each.action is :use(_) and each.names(label, variant)) > 1
  }

  if @unclear.first() is some(why) { return :unclear(why) }
  own = @instructions.filter(each => each.is_for(label))
  naming = own.filter(each => each.action != :omit and each.variant_ids.has(variant.id))
  if own.any(each => each.omits(variant)) {
    return if naming.is_empty() { :omit } else { :unclear(Doubt(:fit_and_omit)) }
  }

  if own.any(each => each.action == :only) and not naming.any(each => each.action == :only) {
    return if naming.is_empty() { :elsewhere } else { :unclear(Doubt(:fit_and_elsewhere)) }
  }

  values = naming.filter_map(each => if each.action is :use(value) { value } else { none })
  prove values.size
    == @instructions.count(each => each.action is :use(_) and each.names(label, variant))
  if values.size > 1 { return :unclear(Doubt(:several_values)) }
  if not naming.is_empty() { return :fit_by_name(values.first()) }
  if own.any(each => each.action == :fit) { return :unclear(Doubt(:fit_without_only)) }

  :fit
}
