// Saves the results as files, which are named after the board.
import ../rules/exports { Export }
import ../work

pub fn save_csv(file: Export) { save(file.name, "text/csv", file.text) }

pub fn save(ending: Str, content_type: Str, text: Str) {
  name = if work.job.name.is_blank() { Text(ending) } else { "{work.job.name.trim()} - {ending}" }
  Files.download(Files.from_bytes(name, content_type, text.bytes))
}
