// Finds the reel sizes that the list's own column gives each part.
import ./order { Build }
import ./parts { Part }
import ./positions { Position }
import ./reel_cells { ReelSize }

// A row gives this size for a part that it asks for. `is_ordered` if a board that's built has it.
data Mention { part: Part, size: ReelSize, is_ordered: Bool }

// A part's sizes are those in the rows that are ordered. Only if they give none do its other rows
// count, such as one for a variant that isn't built.
pub fn listed(builds: [Build]) -> Map<Part, List<ReelSize>> {
  claim every part: Part {
    if any size: ReelSize { is_ordered_on(size, part, builds) } {
      every size: ReelSize {
        (result.get(part) else []).has(size) == is_ordered_on(size, part, builds)
      }
    }
  }

  all = mentions(builds)
  by_part = all.group_by(each => each.part)
  prove every part: Part {
    every size: ReelSize {
      is_ordered_on(size, part, builds)
        == (by_part.get(part) is some(own) and own.has(Mention { part, size, is_ordered: true }))
    }
  }

  Map.of(by_part.keys(), part => (part, sizes_among(by_part[part])))
}

fn sizes_among(own: [Mention]) -> List<ReelSize> {
  claim if own.any(each => each.is_ordered) {
    every size: ReelSize {
      result.has(size) == any each in own { each.is_ordered and each.size == size }
    }
  }

  is_any_ordered = own.any(each => each.is_ordered)
  own.filter(each => each.is_ordered == is_any_ordered).map(each => each.size)
}

// None is there twice.
fn mentions(builds: [Build]) -> List<Mention> {
  claim every part: Part {
    every size: ReelSize {
      result.has(Mention { part, size, is_ordered: true }) == is_ordered_on(size, part, builds)
    }
  }

  Set.of(builds.flat_map(mentions_in)).keys()
}

fn mentions_in(build: Build) -> List<Mention> {
  claim every part: Part {
    every size: ReelSize {
      result.has(Mention { part, size, is_ordered: true }) == is_ordered_in(size, part, build)
    }
  }

  build.positions.flat_map(position => mentions_at(position, build.variant.boards > 0))
}

fn mentions_at(position: Position, is_built: Bool) -> List<Mention> {
  claim every part: Part {
    every size: ReelSize {
      result.has(Mention { part, size, is_ordered: true })
        == (is_built and is_fitted_at(size, part, position))
    }
  }

  position.requests.filter_map(request => {
    size = try request.reel
    :fit(offer) = request.wish else return none
    Mention {
      part: offer.part,
      size,
      is_ordered: is_built and position.verdict == :fitted(offer.part),
    }
  })
}

// Whether a row gives this size, and has its part fitted on a board that's built.
pub spec fn is_ordered_on(size: ReelSize, part: Part, builds: [Build]) -> Bool {
  opaque

  any build in builds { is_ordered_in(size, part, build) }
}

spec fn is_ordered_in(size: ReelSize, part: Part, build: Build) -> Bool {
  opaque

  build.variant.boards > 0
    and any position in build.positions { is_fitted_at(size, part, position) }
}

spec fn is_fitted_at(size: ReelSize, part: Part, position: Position) -> Bool {
  opaque

  position.verdict == :fitted(part) and any request in position.requests {
    request.reel == size and request.wish is :fit(offer) and offer.part == part
  }
}
