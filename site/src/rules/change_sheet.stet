// Sets out the changes that are in use, for the assembler.
import csv
import ./order { Build }

pub fn changes_csv(builds: [Build]) -> Text {
  var out = csv.Writer.for_people(',')
  out.write_row(["Variant", "Label", "Sources give", "Chosen", "Reason"])
  for build in builds {
    for position in build.positions {
      change = position.change else continue
      out.write_row([
        build.variant.name,
        position.label,
        position.found.text(),
        change.chosen().text(),
        change.reason,
      ])
    }
  }

  out.take_text()
}
