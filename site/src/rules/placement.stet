// Writes a variant's placement list, and the file that its machine is set up from.
import csv
import ./layout { Place }
import ./order { Build }
import ./packages
import ./parts { Part }
import ./positions { Position }

// A part that the machine is to put down.
data Pick { label: Text, part: Part, place: Place }

// Every position, so that whoever checks the boards can tell an empty one from a forgotten one.
pub fn list_csv(build: Build) -> Text {
  var out = csv.Writer.for_people(',')
  out.write_row([
    "Label", "Status", "X (mm)", "Y (mm)", "Rotation", "Side", "Value", "Package", "Ratings",
    "Part number", "Remark",
  ])
  blanks = List.filled(4, Text(""))
  for position in build.positions {
    place = position.place().map(each => place_cells(each)) else blanks
    part = position.part().map(each => part_cells(each)) else blanks
    out.write_row([position.label, Text(status(position))] + place + part + [remark(position)])
  }

  out.take_text()
}

pub fn machine_csv(build: Build) -> Text {
  var out = csv.Writer.for_programs(',')
  out.write_row(["Designator", "Mid X", "Mid Y", "Rotation", "Layer", "Comment", "Footprint"])
  for pick in picks(build) {
    out.write_row(
      [pick.label] + place_cells(pick.place) + [machine_name(pick.part), pick.part.package]
    )
  }

  out.take_text()
}

fn picks(build: Build) -> List<Pick> {
  // The machine is given only what's fitted, at the place that the layout has for it.
  claim every pick in result {
    any position in build.positions {
      position.label == pick.label
        and position.verdict == :fitted(pick.part)
        and position.spots.size == 1
        and position.spots[0].place == pick.place
    }
  }

  // It's given every such part, and none twice.
  claim every position in build.positions {
    if position.verdict is :fitted(part)
        and position.spots is [spot]
        and spot.place is some(place) {
      result.has(Pick { label: position.label, part, place })
    }
  }

  claim if build.positions.all_distinct(position => position.label) {
    result.all_distinct(pick => pick.label)
  }

  claim result.size == build.positions.count(
    position => position.verdict is :fitted(_) and position.place() is not none
  )

  build.positions.filter_map(position => Pick {
    label: position.label,
    part: try position.part(),
    place: try position.place(),
  })
}

// A machine assigns feeders by this, so it has the ratings too. Many can't read Ω or µ.
fn machine_name(part: Part) -> Text {
  // By its value alone, either of these would be taken for a resistor.
  kind = Text(if part.kind is :array | :thermistor { part.kind.name } else { "" })
  name =
    [part.value.text(), kind, part.ratings_text(), part.number].filter(each => each != "").join(" ")

  // A comma inside a word leaves a mark, or 1,5A would be 15A.
  name.replace("Ω", "ohm").replace("µ", "u").replace(", ", " ").replace(",", "_")
}

pub fn status(position: Position) -> Str {
  if position.part() is not none and position.place() is none {
    "Hand-fit"
  } else {
    position.verdict.state().title
  }
}

// Why it isn't simply fitted as the list says, or nothing if it is.
pub fn remark(position: Position) -> Text {
  if position.change is some(change) { return change.remark(position.verdict) }
  match position.found {
    :fitted(_) => ""
    :empty =>
      "Left off by list line {position.requests.map(request => "{request.line}").join(", ")}."
    :conflict(conflict) =>
      "{if position.is_settled() { "Settled by hand. " } else { "" }}{conflict.text()}"
  }
}

// X, Y, the rotation and the side.
pub fn place_cells(place: Place) -> List<Text> {
  rotation = place.rotation.map(degrees => degrees.text().without_trailing_zeros()) else ""
  [length_text(place.x), length_text(place.y), rotation, place.side.title]
}

// Two places, or more if it needs them.
fn length_text(length: layout.Millimeters) -> Text {
  length.text().trim_suffix("0").trim_suffix("0")
}

// The value, the package, the ratings and the part number.
pub fn part_cells(part: Part) -> List<Text> {
  [part.value.text(), packages.in_full(part.package), part.ratings_text(), part.number]
}
