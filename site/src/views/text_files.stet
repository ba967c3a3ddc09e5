// Reads a chosen file as text, in whichever encoding a spreadsheet saved it.
import browser

// The browser keeps about 5 MB for a site, and a board's files are far smaller.
const largest_size = 2_000_000

pub table Unreadable | text: Str {
  too_large          | "That file is over 2 MB, which is too large for a board's list."
  not_text           | "That isn't a text file. Copy its cells and paste them, or save it as CSV."
}

pub fn read(file: File) -> Text {
  if Files.size(file) > largest_size { fail Unreadable.too_large }
  bytes = await Files.read_bytes(file) else fail Unreadable.not_text
  text = decode(bytes)
  if text.has(0) { fail Unreadable.not_text }

  // A field's lines end in LF alone, and jumping to a line counts on the saved text matching it.
  text.trim_prefix("\u{feff}").replace("\r\n", "\n").replace("\r", "\n")
}

// In Taiwan, Excel saves CSV in Big5, and "Unicode text" in UTF-16.
fn decode(bytes: [u8]) -> Text {
  if bytes.utf8() is some(text) { return text }
  encoding = if bytes.starts_with([0xff, 0xfe]) { "utf-16le" } else { "big5" }
  TextDecoder(encoding, fatal: true).decode(Uint8Array(bytes)) catch _ {
    TextDecoder("windows-1252").decode(Uint8Array(bytes))
  }
}
