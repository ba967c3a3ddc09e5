// Checks that each variant is built as the list meant, or else that a person is asked.
import ../small_boards { built, noted }

test "a range in a note isn't taken for just its two ends" {
  expect noted(each("omit R2 to R4 on basic", "omit R2 -R4 on basic")) == "cccc cccc"
  expect noted(each("omit on V1-V3", "omit on V1 to V3"), names: ["V1", "V2", "V3"])
    == "cccc cccc cccc"
}

test "an instruction isn't followed without the piece that punctuation cut off it" {
  note = each(
    "DNP, except pro",
    "不上件，Pro除外",
    "R3-R4, omit on basic",
    "R3-R4，Basic不上件",
    "Basic: DNP R2, 3",
    "R2/3, omit on basic",
    "pro only, 22k",
    "22k on pro, otherwise 47k",
    "DNP, fit R2",
    "DNP, fit on por",
    "R2: 22k; R3: 47k",
  )
  expect noted(note) == "cccc cccc"
}

test "known words aren't followed in an order that means something else" {
  note = each(
    "no change on pro",
    "Pro不改",
    "Basic: R1-R2 only",
    "only R1 on basic",
    "DNP (pro only)",
    "DNP basic (pro only)",
  )
  expect noted(note) == "cccc cccc"
}

test "a part that's only for other variants isn't fitted by a tick or another note" {
  expect noted("pro only; 22k on basic") == "cccc ffff"
  expect built("Ref,Value,Package,Note,Basic,Pro\nR1,10k,0402,pro only,,\nR2-R4,10k,0402,,DNP,")
    == "ceee ffff"
}

test "a part isn't left off everywhere if a cell says more about where" {
  value = each("10k (DNP on basic)", "10k (Basic: DNP)", "NC/22k on pro", "10k NC on por")
  expect built("Ref\tValue\tPackage\nR1-R4\t{value}\t0402") == "cccc cccc"
}

test "nor if a comma pushed the end of its note out of the columns" {
  note = each("DNP, except pro", "only on basic, pro")
  expect built("Ref,Value,Package,Note\nR1-R4,10k,0402,{note}") == "cccc cccc"
}

test "nor by a word that may be about something else" {
  list = each(
    "Ref\tValue\tDescription\nK1-K4\tG5V\tRELAY, SPST, NC, 5V",
    "Ref\tValue\tNote\nK1-K4\tG5V\tSPST, NC",
    "Ref\tValue\tDescription\nK1-K4\tPYF08\tRelay socket, empty",
    "Ref\tValue\tLite\nK1-K4\tG5V\tDNP",
  )
  expect built(list, letters: "K") == "cccc cccc"
}

test "but it's left off if every cell that speaks of it says so" {
  row = each("DNP\tDNP\tDNP\tDNP\tDNP", "10k\t0402\t\tDNP\t", "10k/NC\t0402\tRC04-A\tchip\t")
  expect built("Ref\tValue\tPackage\tMPN\tDescription\tNote\nR1-R4\t{row}") == "eeee eeee"
}

test "a mark or a variant's name beside a part number is a conflict, but not one inside it" {
  (number, states) =
    each(("DNP", "cccc cccc"), ("A1 (Basic) B2 (Pro)", "cccc cccc"), ("NC7-PRO", "ffff ffff"))
  expect built("Ref,Value,Package,MPN\nR1-R4,10k,0402,{number}") == states
}

test "a column that says what's fitted isn't passed over, or taken for every variant" {
  (headings, cells) = each(
    ("Qty (Basic),Qty (Pro)", "4,0"),
    ("Basic model,Pro model", "Y,N"),
    ("Value (Pro)", "22k"),
    ("DNP (Basic)", "Y"),
    ("Not fitted", "Y"),
    ("Install", "no"),
  )
  expect built("Ref,Value,Package,{headings}\nR1-R4,10k,0402,{cells}") == "unread"
}

test "variants whose names differ only in brackets or points each get their own column" {
  (first, second) = each(("Pro (EU)", "Pro (US)"), ("V1.0", "V10"), ("Pro - EU", "Pro - US"))
  list = "Ref,Value,Package,{first},{second}\nR1-R3,10k,0402,N,N\nR4,10k,0402,N,Y"
  expect built(list, names: [first, second]) == "eeee eeef"
}

test "a blank isn't taken for yes among marks that aren't known" {
  list = "Ref,Value,Package,Fitted\nR1,10k,0402,{each("X", "√")}\nR2-R4,10k,0402,"
  expect built(list) == "cccc cccc"
}

test "a dash in a column headed DNP isn't a mark" {
  expect built("Ref,Value,Package,DNP\nR1-R4,10k,0402,{each("-", "--", "—", "－", "/")}")
    == "ffff ffff"
}

// What follows starts from what an engineer means, and writes it down in the ways that people do.

// A wording's slots are L for some labels, V for some variants and a bar for any punctuation.
table Wording   | text: Str           | means: Meaning {
  omit_on       | "omit L on V"       | :off_there
  omit_after    | "L|omit on V"       | :off_there
  omit_before   | "omit on V|L"       | :off_there
  omit_headed   | "V|DNP L"           | :off_there
  omit_chinese  | "L|V不上件"         | :off_there
  only_on       | "L|V only"          | :only_there
  except_on     | "DNP L|except on V" | :only_there
  except_after  | "L 不上件|V除外"    | :only_there
  omit_but_only | "L DNP|V only"      | :only_there
  just_these    | "V|L only"          | :rest_off_there
  these_alone   | "only L on V"       | :rest_off_there
  unchanged     | "L|no change on V"  | :nothing
}

type Meaning = off_there | only_there | rest_off_there | nothing

table Mark | text: Str {
  colon    | ": "
  comma    | ", "
  wide     | "，"
  stop     | ". "
  bracket  | " ("
  dash     | " - "
}

// A way to write the second, third and fourth of something, with # for its letter.
table Run  | text: Str {
  commas   | "#2, #3, #4"
  spoken   | "#2, #3 and #4"
  slashes  | "#2/#3/#4"
  numbers  | "#2, 3, 4"
  hyphen   | "#2-#4"
  lopsided | "#2 -#4"
  tilde    | "#2 ~ #4"
  worded   | "#2 to #4"
}

fn Meaning.fits(self, is_named_label: Bool, is_named_variant: Bool) -> Bool {
  match self {
    :off_there => not (is_named_label and is_named_variant)
    :only_there => not is_named_label or is_named_variant
    :rest_off_there => is_named_label or not is_named_variant
    :nothing => true
  }
}

test "a note does what was meant in every variant that's final" {
  (wording, mark) = (each(Wording.all), each(Mark.all))
  (labels, variants) = each(Run.all.flat_map(run => [(run, Run.spoken), (Run.hyphen, run)]))
  note = wording.text
    .replace("V", variants.text.replace("#", "v"))
    .replace("L", labels.text.replace("#", "R"))
    .replace("|", mark.text)
  for at, states in noted(note, names: ["V1", "V2", "V3", "V4"]).split(' ').list() {
    meant =
      [0, 1, 2, 3].map(label => Text(if wording.means.fits(label > 0, at > 0) { "f" } else { "e" }))
    if not states.has('c') {
      expect (note, at, Text(states)) == (note, at, meant.join(""))
    }
  }
}

// And this writes a note that spares Pro, in any cell or across two.

test "wherever a note is written, a variant that it spares isn't left without the part" {
  (mark, limit) = (
    each("DNP", "NC", "不上件", "omit"),
    each("on basic", "(Basic)", "except pro", "unless pro", "Pro除外"),
  )
  headings: List<Text> = ["Value", "Package", "Rating", "MPN", "Description", "Other", "Note"]
  (first, second) = (each(0..7), each(0..8))
  var cells: List<Text> = ["10k", "0402", "", "", "", "", "", ""]
  cells[first].add(" {mark}")
  cells[second].add(" {limit}")
  states = built("Ref\t{headings.join("\t")}\nR1-R4\t{cells.join("\t")}")
  expect (cells, states.ends_with("eeee")) == (cells, false)
}

// And this says with a column for each variant where two rows are fitted.

// The variant's name goes in place of the star.
table Heading | text: Str    | marks_omitted: Bool {
  bare        | "*"          | false
  model       | "* model"    | false
  chinese     | "*版"        | false
  quantity    | "Qty (*)"    | false
  fitted      | "Fitted (*)" | false
  omitted     | "DNP (*)"    | true
  headed      | "* (DNP)"    | true
}

table Ticking | yes: Str | no: Str {
  letters     | "Y"      | "N"
  counts      | "2"      | "0"
  only_yes    | "V"      | ""
  only_no     | ""       | "DNP"
  crosses     | "X"      | ""
  dashes      | "Y"      | "—"
}

test "columns of ticks are followed in every variant that's final" (
  heading: Heading,
  ticking: Ticking,
  first: Bool,
  second: Bool,
) {
  names: List<Text> = each(["Basic", "Pro"], ["Pro (EU)", "Pro (US)"], ["V1.0", "V10"])

  // Each column has both ticks, since a blank one says nothing.
  cells = [first, second, not first, not second].map(
    fits => Text(if fits != heading.marks_omitted { ticking.yes } else { ticking.no })
  )
  headings = names.map(name => heading.text.replace("*", name)).join(",")
  rows = "R1-R2,10k,0402,{cells[..2].join(",")}\nR3-R4,10k,0402,{cells[2..].join(",")}"
  states = built("Ref,Value,Package,{headings}\n{rows}", names: names)
  if heading == :bare and ticking is not :crosses | :dashes {
    expect not states.has('c') and states != "unread"
  }

  if states == "unread" { return }
  for at, found in states.split(' ').list() {
    if not found.has('c') {
      expect found == if [first, second][at] { "ffee" } else { "eeff" }
    }
  }
}
