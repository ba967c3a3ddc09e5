// Reads a cell of the list's Reel column. reel_sizes.stet finds the sizes that each part is given.

pub type ReelSize = Int where 1 <= it <= 1_000_000, "A reel holds from 1 to 1,000,000 parts."

// Reads 2500, 2,500 or 2.5k, with or without "pcs".
pub fn read(cell: Str) -> ReelSize? {
  lower = cell.lower_ascii()
  written = lower.trim_suffix("pcs").trim()
  thousands = written.strip_suffix("k") else return ReelSize.of(try read_count(written))
  (whole, after_point) = thousands.cut('.')
  fraction = after_point else ""
  if fraction.size > 3 { return none }
  ReelSize.of(try "{try read_count(whole)}{fraction.pad_end(3, '0')}".to_int())
}

// Any other comma than one between thousands may be a point.
fn read_count(written: Str) -> Int? {
  number = try written.replace(",", "").trim_prefix("+").parse_digits(10)
  if written.has(',') and written != number.with_commas() { none } else { number }
}
