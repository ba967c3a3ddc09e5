// The files that are sent out. Only this module makes them, so that none can pass for final while
// something is unsettled.
import ./change_sheet
import ./order { Build }
import ./order_sheet
import ./outcome { Outcome }
import ./placement

pub data Export { name: Text, text: Text }

// Without this mark, Excel garbles Ω and Chinese.
const byte_order_mark: Str = "\u{feff}"

// A machine can't be told that its file is a draft, so it gets none.
pub fn machine_file(done: Outcome, build: Build) -> Export? {
  claim (result is not none) == done.is_settled(build)
  claim if result is some(file) { file.text == placement.machine_csv(build) }

  if not done.is_final(build) { return none }
  Export { name: "{build.variant.name} machine.csv", text: placement.machine_csv(build) }
}

pub fn placement_list(done: Outcome, build: Build) -> Export {
  claim is_name_for(result.name, "{build.variant.name} placement", done.is_settled(build))

  for_people("{build.variant.name} placement", placement.list_csv(build), done.is_final(build))
}

pub fn order_list(done: Outcome) -> Export {
  claim is_name_for(result.name, "order", done.is_order_settled())

  for_people("order", order_sheet.order_csv(done.order, done.builds), done.is_order_final())
}

// It has every variant's changes, so it waits even for one with no boards.
pub fn change_list(done: Outcome) -> Export {
  claim is_name_for(result.name, "changes", every build in done.builds { done.is_settled(build) })

  is_final = done.builds.all(build => done.is_final(build))
  for_people("changes", change_sheet.changes_csv(done.builds), is_final)
}

spec fn is_name_for(name: Str, title: Str, is_settled: Bool) -> Bool {
  if is_settled { name == "{title}.csv" } else { name == "{title} - DRAFT.csv" }
}

// A list that isn't final says so in its name, which stays with it when it's mailed.
fn for_people(title: Str, csv: Str, is_final: Bool) -> Export {
  Export {
    name: "{title}{if is_final { "" } else { " - DRAFT" }}.csv",
    text: "{byte_order_mark}{csv}",
  }
}
