// Checks what a person is told about a row that isn't clear.
import ../outcome { Outcome }
import ../small_boards { two_models }

test "a conflict gives each of its row's doubts, in order" {
  done = Outcome(
    two_models("Ref|Qty|Value|Package|Reel|Note\nR1-R2|3|10k 1% 5%|0402 0603|big|omit on lite")
  )
  conflict = done.builds[each(0, 1)].positions[each(0, 1)].conflict() else panic("it's unclear")
  expect conflict.problems.map(problem => problem.text()) == [
    "The row's quantity is 3, but it has 2 labels.",
    "The row's reel size is “big”, which isn't a number such as 5000.",
    "The row gives both 0402 and 0603 as its package.",
    "The note “omit on lite” isn't clear: “lite” isn't one of the variants named in Paste.",
    "It's rated both 1% and 5%.",
  ]
}
