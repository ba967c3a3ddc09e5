import ./notes { Effect }

const models: List<Variant> = [
  Variant { id: 1, name: "Basic", boards: 1 },
  Variant { id: 2, name: "Pro", boards: 1 },
  Variant { id: 3, name: "Pro Max", boards: 1 },
]

const row: List<Text> = ["R1", "R2", "R3", "R4"]

// What a note means for a label in Basic, Pro and Pro Max.
fn effects(text: Str, label: Text = "R1") -> Text {
  note = read(text, models, row)
  models.map(variant => word_for(note.effect(label, variant))).join(" ")
}

fn word_for(effect: Effect) -> Text {
  match effect {
    :fit => "fit"
    :fit_by_name(value) => value else "named"
    :omit => "omit"
    :elsewhere => "-"
    :unclear(_) => "?"
  }
}

test "a part is omitted from one variant" {
  text = each(
    "omit on basic model",
    "Basic: DNP",
    "DNP (BASIC)",
    "not on basic",
    "do not fit on the basic version.",
    "all except basic",
    "omit on basic only",
    "I2C pull-up, omit on basic",
    "10k pull-up, omit on basic",
    "Basic - DNP",
    "Basic不上件，其他上件",
    "not used on basic",
    "Basic版不上件",
  )
  expect effects(text) == "omit fit fit"
}

test "or from several" {
  text = each(
    "omit on basic and pro",
    "omit on basic, pro",
    "basic, pro: NC",
    "no fit basic/pro",
    "omit on basic; omit on pro",
  )
  expect effects(text) == "omit omit fit"
}

test "or from all" {
  expect effects(
    each("DNP", "do not populate", "N/C", "不上件", "DNP on all models", "DNP, spare pad")
  ) == "omit omit omit"
}

test "a part is only for one variant" {
  expect effects(each("pro only", "only fit on Pro", "DNP except pro", "僅Pro版上件"))
    == "- named -"
}

expect effects("Pro Max only") == "- - named"

test "a variant takes another value" {
  expect effects(each("22k on pro", "pro: use 22k", "Pro 改用 22k")) == "fit 22k fit"
  expect effects("omit on basic, 4.7k on pro max.") == "omit fit 4.7k"
}

test "a note can single out some of its row's labels" {
  text = each("omit R2-R4 on basic", "omit R2 - R4 on basic", "R2, R3, R4: DNP on basic")
  expect effects(text, label: "R1") == "fit fit fit"
  expect effects(text, label: "R3") == "omit fit fit"
}

expect effects(each("R1 pro only", "fit R1 only on pro", "R1 僅Pro上件")) == "- named -"

test "a remark changes nothing" {
  text = each(
    "",
    "place close to U1",
    "probe point",
    "10k pull-up",
    "no substitutes",
    "R1 sets the gain",
    "R1 to R2 are matched",
    "press fit",
    "其他廠牌亦可",
    "fitted",
    "10k-pull-up",
  )
  expect read(text, models, row) == Note {}
}

test "a note that could be misread is unclear in every variant" {
  text = each(
    "omit on lite",
    "omit on basic, por",
    "lite model",
    "pro",
    "DNP?",
    "do not omit on basic",
    "optional",
    "omit on basic and fit on pro",
    "omit R1 on basic and R2 on pro",
    "omit R9 on basic",
    "no",
    "omit on basic except R2",
    "DNP unless pro",
    "use 22k",
    "R9 on pro",
    "22k on por",
    "Pro改用22k，其他47k",
    "Lite用，其他不上件",
    "omit on Pro+",
    "unused",
    "2 on pro",
    "DNP (lite)",
    "omit on the other model",
  )
  expect effects(text) == "? ? ?"
}

test "a note that contradicts itself or is silent is unclear just there" {
  expect effects("DNP; pro only") == "omit ? omit"
  expect effects("22k on pro; 33k on pro") == "fit ? fit"
  expect effects("omit on basic, fit on pro") == "omit named ?"
}

expect read("omit on lite", models, row).unclear.map(doubt => doubt.text)
  == ["The note “omit on lite” isn't clear: “lite” isn't one of the variants named in Paste."]

test "no note makes it panic or hang" (text: Text, variants: List<Variant>) {
  _ = read(text, variants, row)
}

test "NP is unclear in every variant, unless it's a variant's name" {
  expect effects(each("NP", "NP on basic", "omit on basic; NI")) == "? ? ?"
  expect read("NP only", [Variant { id: 1, name: "NP", boards: 1 }], row).unclear.is_empty()
}

expect effects(each("Basic: N.C.", "D.N.P. on basic.", "Basic版免上件")) == "omit fit fit"
