// Checks that each variant is built as its notes meant, or else that a person is asked.
// remarks.tests has the notes with a remark in them, and note_values.tests those with a value.
import ../small_boards { board, built, noted, verdicts_of }

test "a range in a note isn't taken for just its two ends" {
  expect noted(each("omit R2 to R4 on basic", "omit R2 -R4 on basic")) == "cccc cccc"
  expect noted(each("omit on V1-V3", "omit on V1 to V3"), names: ["V1", "V2", "V3"])
    == "cccc cccc cccc"
}

test "an instruction isn't followed without the piece that punctuation cut off it" {
  note = each(
    "DNP, except pro",
    "不上件，Pro除外",
    "R3-R4, omit on basic",
    "R3-R4，Basic不上件",
    "Basic: DNP R2, 3",
    "R2/3, omit on basic",
    "pro only, 22k",
    "22k on pro, otherwise 47k",
    "DNP, fit R2",
    "DNP, fit on por",
    "R2: 22k; R3: 47k",
  )
  expect noted(note) == "cccc cccc"
}

test "nor as if its heading were for its first clause alone" {
  expect noted(each("Basic: R2 DNP, R3 DNP", "R3: omit on basic, 22k on pro")) == "cccc cccc"
}

test "a range doesn't swallow the words that touch it" {
  expect noted("R1-R2.Basic-DNP") == "cccc cccc"
}

test "known words aren't followed in an order that means something else" {
  note = each(
    "no change on pro",
    "Pro不改",
    "Basic: R1-R2 only",
    "only R1 on basic",
    "DNP (pro only)",
    "DNP basic (pro only)",
  )
  expect noted(note) == "cccc cccc"
}

test "a part that's only for other variants isn't fitted by a tick or another note" {
  expect noted("pro only; 22k on basic") == "cccc ffff"
  expect built("Ref,Value,Package,Note,Basic,Pro\nR1,10k,0402,pro only,,\nR2-R4,10k,0402,,DNP,")
    == "ceee ffff"
}

test "a variant note in a cell that isn't for notes is a conflict" {
  row = each("1k pro only,0402,", "1k,0402 pro only,", "1k,0402,pro only", "1k,0402,DNP")
  done = board("Ref,Value,Package,Rating\nR1,{row}", variant: "Pro")
  expect verdicts_of(done)[0].contains("may hold a variant note") and done.order.is_empty()
}

// What follows starts from what an engineer means, and writes it down in the ways that people do.

// A wording's slots are L for some labels, V for some variants and a bar for any punctuation.
table Wording   | text: Str           | means: Meaning {
  omit_on       | "omit L on V"       | :off_there
  omit_after    | "L|omit on V"       | :off_there
  omit_before   | "omit on V|L"       | :off_there
  omit_headed   | "V|DNP L"           | :off_there
  omit_chinese  | "L|V不上件"         | :off_there
  only_on       | "L|V only"          | :only_there
  except_on     | "DNP L|except on V" | :only_there
  except_after  | "L 不上件|V除外"    | :only_there
  omit_but_only | "L DNP|V only"      | :only_there
  just_these    | "V|L only"          | :rest_off_there
  these_alone   | "only L on V"       | :rest_off_there
  unchanged     | "L|no change on V"  | :nothing
}

type Meaning = off_there | only_there | rest_off_there | nothing

table Mark | text: Str {
  colon    | ": "
  comma    | ", "
  wide     | "，"
  stop     | ". "
  bracket  | " ("
  dash     | " - "
}

// A way to write the second, third and fourth of something, with # for its letter.
table Run  | text: Str {
  commas   | "#2, #3, #4"
  spoken   | "#2, #3 and #4"
  slashes  | "#2/#3/#4"
  numbers  | "#2, 3, 4"
  hyphen   | "#2-#4"
  lopsided | "#2 -#4"
  tilde    | "#2 ~ #4"
  worded   | "#2 to #4"
}

fn Meaning.fits(self, is_named_label: Bool, is_named_variant: Bool) -> Bool {
  match self {
    :off_there => not (is_named_label and is_named_variant)
    :only_there => not is_named_label or is_named_variant
    :rest_off_there => is_named_label or not is_named_variant
    :nothing => true
  }
}

test "a note does what was meant in every variant that's final" {
  (wording, mark) = (each(Wording.all), each(Mark.all))
  (labels, variants) = each(Run.all.flat_map(run => [(run, Run.spoken), (Run.hyphen, run)]))
  note = wording.text
    .replace("V", variants.text.replace("#", "v"))
    .replace("L", labels.text.replace("#", "R"))
    .replace("|", mark.text)
  for at, states in noted(note, names: ["V1", "V2", "V3", "V4"]).split(' ').list() {
    meant =
      [0, 1, 2, 3].map(label => Text(if wording.means.fits(label > 0, at > 0) { "f" } else { "e" }))
    if not states.has('c') {
      expect (note, at, Text(states)) == (note, at, meant.join(""))
    }
  }
}

// And this writes a note that spares Pro, in any cell or across two.

test "wherever a note is written, a variant that it spares isn't left without the part" {
  (mark, limit) = (
    each("DNP", "NC", "不上件", "omit"),
    each("on basic", "(Basic)", "except pro", "unless pro", "Pro除外"),
  )
  headings: List<Text> = ["Value", "Package", "Rating", "MPN", "Description", "Other", "Note"]
  (first, second) = (each(0..7), each(0..8))
  var cells: List<Text> = ["10k", "0402", "", "", "", "", "", ""]
  cells[first].add(" {mark}")
  cells[second].add(" {limit}")
  states = built("Ref\t{headings.join("\t")}\nR1-R4\t{cells.join("\t")}")
  expect (cells, states.ends_with("eeee")) == (cells, false)
}
