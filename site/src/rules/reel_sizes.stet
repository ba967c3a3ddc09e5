// Finds the reel sizes that the list's own column gives each part.
import ./order { Build }
import ./parts { Part }
import ./parts_list { ReelSize }

// A row gives this size for a part that it asks for. `is_ordered` if a board that's built has it.
data Mention { part: Part, size: ReelSize, is_ordered: Bool }

// A part's sizes are those in the rows that are ordered. Only if they give none do its other rows
// count, such as one for a variant that isn't built.
pub fn listed(builds: [Build]) -> Map<Part, List<ReelSize>> {
  claim every part: Part {
    if any size: ReelSize { is_ordered_on(size, part, builds) } {
      every size: ReelSize {
        (result.get(part) else []).has(size) == is_ordered_on(size, part, builds)
      }
    }
  }

  all = mentions(builds)
  ordered = Set.of(all.filter(each => each.is_ordered).map(each => each.part))
  var sizes = Map<Part, List<ReelSize>>()
  for each in all {
    if each.is_ordered or not ordered.has(each.part) {
      sizes.get_or_insert(each.part, []).push(each.size)
    }
  }

  sizes
}

// None is there twice.
fn mentions(builds: [Build]) -> List<Mention> {
  claim every part: Part {
    every size: ReelSize {
      result.has(Mention { part, size, is_ordered: true }) == is_ordered_on(size, part, builds)
    }
  }

  var found = Set<Mention>()
  for build in builds {
    for position in build.positions {
      for request in position.requests {
        size = request.reel else continue
        :fit(offer) = request.wish else continue
        is_ordered = build.variant.boards > 0 and position.verdict == :fitted(offer.part)
        found.add(Mention { part: offer.part, size, is_ordered })
      }
    }
  }

  found.keys()
}

// Whether a row gives this size, and has its part fitted on a board that's built.
pub spec fn is_ordered_on(size: ReelSize, part: Part, builds: [Build]) -> Bool {
  any build in builds {
    build.variant.boards > 0 and any position in build.positions {
      position.verdict == :fitted(part) and any request in position.requests {
        request.reel == size and request.wish is :fit(offer) and offer.part == part
      }
    }
  }
}
