// Gathers conflicts for a person to settle. One unclear note on R1-R8 is one issue, and not eight
// for each variant.
import ./labels
import ./order { Build }
import ./positions { Position }
import ./variants { Variant }
import ./verdicts { Conflict, Verdict }

// These positions all have this conflict in each of these variants, and the same verdict on it.
pub data Issue {
  conflict: Conflict,
  verdict: Verdict,
  variants: List<Variant>,
  positions: List<Position>,
}

// Test points that the list leaves out are seldom settled as a missing resistor is, so labels with
// different letters are kept apart.
data Likeness { conflict: Conflict, verdict: Verdict, prefix: Text, variants: List<Variant> }

pub fn gather(builds: [Build]) -> List<Issue> {
  var by_label = Map<(Text, Conflict, Verdict), Issue>()
  for build in builds {
    for position in build.positions {
      :conflict(conflict) = position.found else continue
      first = Issue { conflict, verdict: position.verdict, variants: [], positions: [position] }
      case = (position.label, copy conflict, copy position.verdict)
      by_label.get_or_insert(case, first).variants.push(build.variant)
    }
  }

  singles = by_label.values()
    .sorted_by(issue => (labels.sort_key(issue.positions[0].label), issue.variants[0].id))
  singles.group_by(likeness)
    .map((_, alike) => Issue { ..alike[0], positions: alike.flat_map(each => each.positions) })
}

fn likeness(issue: Issue) -> Likeness {
  prefix = labels.prefix_of(issue.positions[0].label)
  Likeness { conflict: issue.conflict, verdict: issue.verdict, prefix, variants: issue.variants }
}

pub fn Issue.is_open(self) -> Bool { @verdict is :conflict(_) }

pub fn Issue.labels(self) -> List<Text> { @positions.map(position => position.label) }

pub fn Issue.variant_ids(self) -> List<Int> { @variants.map(variant => variant.id) }

// No two issues have the same one, and settling an issue doesn't change it.
pub fn Issue.id(self) -> Text {
  "{@positions[0].label} in {@variants.map(variant => "{variant.id}").join(" ")}"
}
