// Checks that a final order is in the reels that the list gives, or that were typed.
import ../job
import ../outcome { Outcome }
import ../small_boards { board, file_names, ordered, settle_all, two_models }

// The reel that's ordered, or none if the order isn't final.
fn reel_for(cell: Str) -> Int? {
  done = board("Ref\tValue\tPackage\tReel\nR1\t10k\t0402\t{cell}")
  if done.is_order_final() { Int(done.order[0].reel) } else { none }
}

test "a reel size in the list is used, or else reported" {
  expect reel_for(each("5k", "5K", "5,000")) == 5000
  expect reel_for(each("5.000", "2,5", "0", "7 inch", "2,5K", "1.2345k", "-0.5k", "2.5pcs", "pcs"))
    is none
  expect reel_for(each("", "-", "N/A")) == 10_000
}

test "two reel sizes for one line keep the order a draft, and only that, until one is typed" {
  var job = two_models("""
    Ref,Value,Package,Reel
    R1,10k,0402,5000
    R2,10k,0402,15000
    R3,1k,0402,5k
    R4,1k,0402,
    U1,NE555,SOIC-8,2.5K
    U2,NE555,SOIC-8,2500pcs
    """)
  done = Outcome(job)
  expect file_names(done) == [
    "Basic placement.csv",
    "Pro placement.csv",
    "Basic machine.csv",
    "Pro machine.csv",
    "order - DRAFT.csv",
  ]
  expect ordered(done) == [
    "1 kΩ · 0402 | R3, R4 | 400 50 5000",
    "10 kΩ · 0402 | R1, R2 | 400 50 15000",
    "NE555 · SOIC-8 | U1, U2 | 400 4 2500",
  ]

  job.set_reel(done.order[1].part, 5000)
  expect Outcome(job).is_order_final() and Outcome(job).order[1].quantity == 5000
}

test "the largest is used, whichever row has it" {
  (first, second) = each((5000, 15_000), (15_000, 5000))
  done = Outcome(two_models("Ref,Value,Package,Reel\nR1,10k,0402,{first}\nR2,10k,0402,{second}"))
  expect done.order[0].reel == 15_000 and not done.is_order_final()
}

// What follows has rows that all ask for one part, which the plain model seldom draws.

table Use    | note: Str {
  everywhere | ""
  basic      | "basic only"
  pro        | "pro only"
  nowhere    | "DNP"
  unclear    | "omit on lite"
}

type Thousands = Int where 1 <= it <= 3
data Listed { use: Use, reel: Thousands? }
type Rows = List<Listed> where it.size <= 4

test "an order is final just when the rows that it buys for agree on a reel, or one is typed" (
  rows: Rows,
  is_pro_built: Bool,
  typed: Thousands?,
) {
  lines = List.filled_by(rows.size, at => {
    "R{at + 1},1k,0402,{rows[at].use.note},{rows[at].reel.map(count => "{count}000") else ""}"
  })

  var job = two_models("Ref,Value,Package,Note,Reel\n{lines.join("\n")}\nR9,1k,0402,,")
  if not is_pro_built { job.set_boards(2, 0) }
  settle_all(edit job, is_fitted: false)
  if typed is some(count) { job.set_reel(Outcome(job).order[0].part, count * 1000) }

  done = Outcome(job)
  bought = rows.filter(row => row.use is :everywhere | :basic or (row.use == :pro and is_pro_built))
  sizes = Set.of(bought.filter_map(row => row.reel)).keys()
  expect done.builds.all(build => done.is_final(build))
  count = typed else sizes.max() else return
  expect done.order[0].reel == count * 1000
  expect done.is_order_final() == (typed is not none or sizes.size == 1)
}

// And this writes a reel size in the ways that people do.

test "a final order has the reel that the list meant, however that's written" (hundreds: u8) {
  size = (Int(hundreds) + 1) * 100
  thousands = "{size / 1000}.{size % 1000 / 100}".trim_suffix(".0")
  (cell, is_plain) = each(
    ("{size}", true),
    (size.with_commas(), true),
    ("{thousands}k", true),
    ("{thousands}K PCS", true),
    ("{thousands.replace(".", ",")}K", false),
    (size.with_commas().replace(",", "."), false),
    ("{size} pcs", true),
    ("{size.with_commas()}pcs", true),
  )
  expect reel_for(cell) == size or (reel_for(cell) is none and not is_plain)
}
