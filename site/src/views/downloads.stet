// Saves the results as files, which are named after the board.
import ../work

// A list that isn't final says so in its name, which stays with it when it's mailed.
pub fn save_for_people(title: Str, csv: Str, is_final: Bool) {
  // Without this mark, Excel garbles Ω and Chinese.
  save("{title}{if is_final { "" } else { " - DRAFT" }}.csv", "text/csv", "\u{feff}{csv}")
}

pub fn save(ending: Str, content_type: Str, text: Str) {
  name = if work.job.name.is_blank() { Text(ending) } else { "{work.job.name.trim()} - {ending}" }
  Files.download(Files.from_bytes(name, content_type, text.bytes))
}
