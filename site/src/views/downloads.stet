import ../work

// Downloads a list. One that isn't final says so in its name, which stays with it when it's mailed.
pub fn save_csv(title: Str, text: Str, is_final: Bool) {
  words =
    [work.job.name.trim(), title, if is_final { "" } else { "DRAFT" }].filter(word => word != "")
  Files.download(
    Files.from_bytes("{words.map(word => Text(word)).join(" - ")}.csv", "text/csv", text.bytes)
  )
}
