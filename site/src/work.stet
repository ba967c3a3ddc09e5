// The job that's open, which is saved in the browser, and all that's worked out from it.
import storage
import widgets/toasts
import ./rules/outcome { Outcome }
import ./rules/variants { Boards }
import ./samples/samples

live saved = storage.slot("job", samples.monitor())

pub live job = @saved.value
pub live outcome = Outcome(@job)

pub fn set_name(name: Text) { @saved.change(it => it.name = name) }

pub fn set_parts_text(text: Text) { @saved.change(it => it.parts_text = text) }

pub fn set_positions_text(text: Text) { @saved.change(it => it.positions_text = text) }

pub fn add_variant() { @saved.change(it => it.add_variant()) }

pub fn set_boards(id: Int, boards: Boards) { @saved.change(it => it.set_boards(id, boards)) }

pub fn remove_variant(id: Int) { @saved.change(it => it.remove_variant(id)) }

pub fn rename_variant(id: Int, name: Text) {
  @saved.change(it => it.rename_variant(id, name)) catch refusal {
    toasts.show(refusal.text, kind: :warning)
  }
}
