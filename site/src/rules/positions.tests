import ./layout
import ./parts_list
import ./requests { Entry }
import ./variants { Variant }

const models: List<Variant> = [
  Variant { id: 1, name: "Basic", boards: 1 },
  Variant { id: 2, name: "Pro", boards: 1 },
]

fn positions(rows: Str, places: Str, variant: Variant, decisions: [Decision]) -> List<Position> {
  entries =
    parts_list.read("Ref,Value,Package,Note\n{rows}", models).rows.map(row => Entry(row, models))
  spots = layout.read("Ref,X,Y,Footprint,Value\n{places}").spots
  objections = agreement.objections(spots, entries, models)
  reconcile(spots, requests.for_variant(entries, spots, variant), objections, decisions, Map())
}

// Each position's verdict in Basic, and then in Pro.
fn outcome(rows: Str, places: Str = "R1,0,0", decisions: [Decision] = []) -> List<Text> {
  models
    .flat_map(variant => positions(rows, places, variant, decisions))
    .map(position => match position.verdict {
      :fitted(part) => part.name()
      :empty => "empty"
      :conflict(conflict) => conflict.problems.map(problem => Text(problem.title())).join(" + ")
    })
}

expect outcome("R1,1k,0402,omit on basic") == ["empty", "1 kΩ"]
expect outcome("") == ["Not in the parts list", "Not in the parts list"]
expect outcome("R1,1k,0402,pro only", places: "") == ["empty", "Not on the board"]
expect outcome("R1,1k,0402", places: "R1,0,0\nr1,5,5")[0] == "On the board twice"
expect outcome("R1,1k,0402", places: "R1,0,x")[0] == "Position can't be read"
expect outcome("R1,1k,0402", places: "R1,0,0,R0603,1k2")[0] == "Wrong footprint + Values disagree"
expect outcome("R1,1k,0402", places: "R1,0,0,R0402,1000")[0] == "1 kΩ"

test "the layout's value is compared only if it has just one" {
  expect outcome(
    "R1,1k 1%,0402",
    places: "R1,0,0,,{each("1k/1%", "MF52-103", "R-0402", "R_Small", "2k/3k", "TBD")}",
  )[0] == "1 kΩ"
  expect outcome("R1,1k,0402", places: "R1,0,0,,1210 ohm")[0] == "Values disagree"
  expect outcome("R1,1k,0402", places: "R1,0,0,,{each("2k/NC", "1210/NC", "100-NC")}")[0]
    == "Values disagree + Not fitted in the layout"
  expect outcome("R1,1k 1%,0402", places: "R1,0,0,,{each("1k/5%", "R_Small 5%", "1k+/-5%")}")[0]
    == "Ratings disagree"
  expect outcome("R1,1k,0402,2k on pro", places: "R1,0,0,,3k/1%")
    == ["Values disagree", "Values disagree"]
}

test "two rows can share a position if they're for different variants" {
  rows = each(
    "R1,1k,0402,basic only\nR1,2k,0402,pro only",
    "R1,1k,0402,omit on pro\nR1,2k,0402,pro only",
    "R1,1k,0402,2k on pro",
  )
  expect outcome(rows, places: "R1,0,0,0402,1k") == ["1 kΩ", "2 kΩ"]
}

test "otherwise they conflict, even over the same part" {
  expect outcome("R1,1k,0402\nR1,2k,0402,pro only") == ["1 kΩ", "Listed more than once"]
  expect outcome("R1 R1,1k,0402")[0] == "Listed more than once"
  expect outcome("R1,1k,0402\nR1,1k,0402,omit on basic")
    == ["Both fitted and omitted", "Listed more than once"]
}

test "positions come out in the order that people count in" {
  expect positions("R10 C1,1", "R2,0,0\nR10,0,0", models[0], []).map(each => each.label)
    == ["C1", "R2", "R10"]
}

test "a decision holds until its conflict changes" {
  rows = "R1,1k,0402\nR1,2k,0402"
  :conflict(conflict) =
    positions(rows, "R1,0,0", models[0], [])[0].verdict else panic("R1 is listed twice")
  decision = Decision { variant_id: 1, label: "R1", conflict, part: conflict.options[1] }
  expect outcome(rows, decisions: [decision])[0] == "2 kΩ"
  expect outcome("\n\n{rows}", decisions: [decision])[0] == "2 kΩ"
  expect outcome(rows, decisions: [Decision { ..decision, part: none }])[0] == "empty"
  expect outcome("R1,3k,0402\nR1,2k,0402", decisions: [decision])[0] == "Listed more than once"
  expect outcome("R1,1k,0402", decisions: [decision])[0] == "1 kΩ"
}
