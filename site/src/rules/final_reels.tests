// Checks that a final order is in the reels that the list gives, or that were typed.
import ./outcome { Outcome }
import ./small_boards { file_names, ordered, two_models }

test "two reel sizes for one line keep the order a draft, and only that, until one is typed" {
  var job = two_models("""
    Ref,Value,Package,Reel
    R1,10k,0402,5000
    R2,10k,0402,15000
    R3,1k,0402,5k
    R4,1k,0402,
    U1,NE555,SOIC-8,2.5K
    U2,NE555,SOIC-8,2500pcs
    """)
  done = Outcome(job)
  expect file_names(done) == [
    "Basic placement.csv",
    "Pro placement.csv",
    "Basic machine.csv",
    "Pro machine.csv",
    "order - DRAFT.csv",
  ]
  expect ordered(done) == [
    "1 kΩ · 0402 | R3, R4 | 400 50 5000",
    "10 kΩ · 0402 | R1, R2 | 400 50 15000",
    "NE555 · SOIC-8 | U1, U2 | 400 4 2500",
  ]

  job.set_reel(done.order[1].part, 5000)
  expect Outcome(job).is_order_final() and Outcome(job).order[1].quantity == 5000
}

test "the largest is used, whichever row has it" {
  (first, second) = each((5000, 15_000), (15_000, 5000))
  done = Outcome(two_models("Ref,Value,Package,Reel\nR1,10k,0402,{first}\nR2,10k,0402,{second}"))
  expect done.order[0].reel == 15_000 and not done.is_order_final()
}
