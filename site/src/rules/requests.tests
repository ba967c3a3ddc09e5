import ./parts_list

const models: List<Variant> = [
  Variant { id: 1, name: "Basic", boards: 1 },
  Variant { id: 2, name: "Pro", boards: 1 },
]

// What one row asks for at each of its labels, in Basic and then in Pro.
fn wishes(row: Str, spots: [Spot] = []) -> List<Text> {
  entries = parts_list.read("Ref;Value;Package;Note;MPN\n{row}", models).rows
    .map(each => Entry(each, models))
  models.flat_map(variant => for_variant(entries, spots, variant).map(describe))
}

fn describe(request: Request) -> Text {
  match request.wish {
    :fit(offer) => "{request.label} {offer.part.text()}{"?".repeat(offer.doubts.size)}"
    :omit => "{request.label} omit"
    :elsewhere => "{request.label} elsewhere"
  }
}

expect wishes("R1-R2;1k;0402;omit R2 on basic")
  == ["R1 1 kΩ · 0402", "R2 omit", "R1 1 kΩ · 0402", "R2 1 kΩ · 0402"]

expect wishes("R1;1k;0402;pro only") == ["R1 elsewhere", "R1 1 kΩ · 0402"]
expect wishes("R1;1k;0402;omit on lite") == ["R1 1 kΩ · 0402?", "R1 1 kΩ · 0402?"]

test "another value keeps the ratings, and loses the part number" {
  expect wishes("R1;1k 1%;0402;2k2 on pro;RC1K")
    == ["R1 1 kΩ · 0402 · 1% · RC1K", "R1 2.2 kΩ · 0402 · 1%"]
  expect wishes("R1;1k;0402;2uF on pro") == ["R1 1 kΩ · 0402", "R1 1 kΩ · 0402?"]
}

test "a value that's struck out is omitted, and doubted if a note disagrees" {
  expect wishes("R1;1k/NC;0402;") == ["R1 omit", "R1 omit"]
  expect wishes("R1;1k/NC;0402;pro only") == ["R1 elsewhere", "R1 1 kΩ · 0402?"]
}

test "each label reads the value as its own kind of part" {
  expect wishes("R1 C1;10k;0402;")[..2] == ["R1 10 kΩ · 0402", "C1 10K · 0402?"]
}

test "a missing package comes from the layout, or is doubted" {
  spots = [Spot { label: "R1", line: 2, place: none, footprint: Package { name: "0805" } }]
  expect wishes("R1-R2;1k;;", spots: spots)[..2] == ["R1 1 kΩ · 0805", "R2 1 kΩ?"]
}
