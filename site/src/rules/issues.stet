// Gathers conflicts for a person to settle. One unclear note on R1-R8 is one issue, and not eight
// for each variant.
import ./labels
import ./order { Build }
import ./positions { Position }
import ./variants { Variant }
import ./verdicts { Conflict, Verdict }

// These positions all have this conflict in each of these variants, and the same verdict on it.
pub data Issue {
  conflict: Conflict,
  verdict: Verdict,
  variants: List<Variant>,
  positions: List<Position>,
} where positions.size >= 1

// Test points that the list leaves out are seldom settled as a missing resistor is, so labels with
// different letters are kept apart.
data Likeness { conflict: Conflict, verdict: Verdict, prefix: Text, variants: List<Variant> }

// A label, its conflict and the verdict on that.
type Case = (Text, Conflict, Verdict)

pub fn gather(builds: [Build]) -> List<Issue> {
  // Every conflict is reported, with its label and its variant.
  claim every build in builds {
    every position in build.positions {
      if position.verdict is :conflict(_)
          or (position.found is :conflict(_) and position.change is none) {
        any issue in result { issue.reports(position, build.variant) }
      }
    }
  }

  singles = by_case(builds)
    .values()
    .sorted_by(issue => (labels.sort_key(issue.positions[0].label), issue.variants[0].id))
  merged(singles)
}

fn by_case(builds: [Build]) -> Map<Case, Issue> {
  claim every build in builds {
    every position in build.positions { is_filed(result, position, build.variant) }
  }

  var singles = Map<Case, Issue>()
  for at, build in builds {
    for count, position in build.positions {
      invariant every case, issue in singles { issue.is_about(case) }
      invariant every done in builds[..at] {
        every each in done.positions { is_filed(singles, each, done.variant) }
      }

      invariant every each in build.positions[..count] { is_filed(singles, each, build.variant) }

      conflict = position.conflict() else continue
      first = Issue { conflict, verdict: position.verdict, variants: [], positions: [position] }
      case = (position.label, copy conflict, copy position.verdict)
      singles.get_or_insert(case, first).variants.push(build.variant)
    }
  }

  singles
}

fn merged(singles: [Issue]) -> List<Issue> {
  claim every single in singles {
    any issue in result { issue.includes(single) }
  }

  groups = singles.group_by(likeness)
  prove every single in singles {
    groups.get(likeness(single)) is some(alike) and alike.has(single)
  }

  var issues = List<Issue>()
  for _, alike in groups {
    invariant every single in singles {
      _rest.has(likeness(single)) or any issue in issues { issue.includes(single) }
    }

    joined = Issue { ..alike[0], positions: alike.flat_map(each => each.positions) }
    prove every each in alike { likeness(each) == likeness(alike[0]) }
    prove every each in alike { joined.includes(each) }
    issues.push(joined)
  }

  issues
}

spec fn Issue.includes(self, other: Issue) -> Bool {
  @conflict == other.conflict
    and @verdict == other.verdict
    and @variants == other.variants
    and every position in other.positions {
      any each in @positions { each.label == position.label }
    }
}

spec fn is_filed(singles: Map<Case, Issue>, position: Position, variant: Variant) -> Bool {
  if position.conflict() is some(conflict) {
    singles.get((position.label, conflict, position.verdict)) is some(issue)
      and issue.reports(position, variant)
  }
}

spec fn Issue.is_about(self, case: Case) -> Bool {
  @conflict == case.1 and @verdict == case.2 and any each in @positions { each.label == case.0 }
}

spec fn Issue.reports(self, position: Position, variant: Variant) -> Bool {
  position.conflict() == @conflict
    and position.verdict == @verdict
    and @variants.has(variant)
    and any each in @positions { each.label == position.label }
}

fn likeness(issue: Issue) -> Likeness {
  prefix = labels.prefix_of(issue.positions[0].label)
  Likeness { conflict: issue.conflict, verdict: issue.verdict, prefix, variants: issue.variants }
}

pub fn Issue.is_open(self) -> Bool { @verdict is :conflict(_) }

// Such an issue is answered by keeping the change or taking it back, and not by a decision.
pub fn Issue.is_about_change(self) -> Bool { @conflict.problems is [:outdated_change(_)] }

pub fn Issue.labels(self) -> List<Text> { @positions.map(position => position.label) }

pub fn Issue.variant_ids(self) -> List<Int> { @variants.map(variant => variant.id) }

// No two issues have the same one, and settling an issue doesn't change it.
pub fn Issue.id(self) -> Text {
  "{@positions[0].label} in {@variants.map(variant => "{variant.id}").join(" ")}"
}
