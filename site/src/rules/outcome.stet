// Runs a Job through every stage, from the pasted text to the order.
import ./job { Job }
import ./layout { Layout }
import ./order { Build, Line, Terms }
import ./parts { Part }
import ./parts_list { PartsList, ReelSize }
import ./positions
import ./requests { Entry }
import ./variants { Variant }

// There's a Build for each variant, in the Job's order.
pub data Outcome {
  list: PartsList,
  layout: Layout,
  entries: List<Entry>,
  builds: List<Build>,
  order: List<Line>,
}

pub fn Outcome.new(job: Job) -> Outcome {
  list = parts_list.read(job.parts_text, job.variants)
  board = layout.read(job.positions_text)
  entries = list.rows.map(row => Entry(row, job.variants))
  builds = job.variants.map(variant => build(variant, entries, board, job))
  var reels = listed_reels(list, builds)
  for part, reel in job.reels { reels[part] = reel }

  terms = Terms { passive_spares: job.passive_spares, other_spares: job.other_spares, reels }
  Outcome { list, layout: board, entries, order: order.lines(builds, terms), builds }
}

fn build(variant: Variant, entries: [Entry], board: Layout, job: Job) -> Build {
  asked = requests.for_variant(entries, board.spots, variant)
  decisions = job.decisions.filter(decision => decision.variant_id == variant.id)
  Build { variant, positions: positions.reconcile(board.spots, asked, decisions) }
}

// The reel sizes that the list's own column gives.
fn listed_reels(list: PartsList, builds: [Build]) -> Map<Part, ReelSize> {
  reel_on_line = Map.of(list.rows, row => (row.line, row.reel))
  var reels = Map<Part, ReelSize>()
  for each in builds {
    for position in each.positions {
      for request in position.requests {
        reel = reel_on_line[request.line] else continue
        if request.offer() is some(offer) { reels[offer.part] = reel }
      }
    }
  }

  reels
}

pub data Tally { fitted: Int, empty: Int, conflicts: Int }

pub fn tally(build: Build) -> Tally {
  claim result.fitted + result.empty + result.conflicts == build.positions.size
  claim (result.conflicts == 0)
    == every position in build.positions { position.verdict is not :conflict(_) }

  var counts = Tally { fitted: 0, empty: 0, conflicts: 0 }
  for position in build.positions {
    match position.verdict {
      :fitted(_) => counts.fitted += 1
      :empty => counts.empty += 1
      :conflict(_) => counts.conflicts += 1
    }
  }

  counts
}

pub fn Outcome.is_empty(self) -> Bool { @list.rows.is_empty() and @layout.spots.is_empty() }

pub fn Outcome.snag_count(self) -> Int { @list.snags.size + @layout.snags.size }

// Whether a variant's lists are final. A line that wasn't read may belong to any variant.
pub fn Outcome.is_final(self, build: Build) -> Bool {
  @snag_count() == 0 and tally(build).conflicts == 0
}

pub fn Outcome.is_order_final(self) -> Bool {
  @builds.all(build => build.variant.boards == 0 or @is_final(build))
}
