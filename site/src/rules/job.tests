fn names(job: Job) -> List<Text> { job.variants.map(variant => variant.name) }

test "a new variant gets a name and an id of its own" {
  var job = Job {}
  job.rename_variant(1, " model 2 ")
  job.add_variant()
  expect names(job) == ["model 2", "Model 3"] and job.variants[1].id == 2
}

test "a name can't be blank or another variant's" {
  var job = Job {}
  job.add_variant()
  expect job.rename_variant(2, " ") fails BadName.blank
  expect job.rename_variant(2, "STANDARD") fails BadName.taken
  job.rename_variant(1, "STANDARD")
  expect names(job) == ["STANDARD", "Model 2"]
}

test "a variant's decisions go with it, and the last variant stays" {
  var job = Job {}
  job.add_variant()
  job.decide([1, 2], ["R1"], verdicts.Conflict { problems: [:unlisted], options: [] }, none, Map())
  job.remove_variant(2)
  job.remove_variant(1)
  expect names(job) == ["Standard"] and job.decisions.map(decision => decision.variant_id) == [1]
}

test "a file whose variants share an id or a name isn't sound" {
  (id, name, is_sound) = each((2, "Pro", true), (1, "Pro", false), (2, " BASIC", false))
  first = Variant { id: 1, name: "Basic", boards: 1 }
  job = Job { variants: [first, Variant { id, name, boards: 1 }] }
  expect (from_file(json.encode(job)) is not none) == is_sound
}

test "a saved board opens, even if its lists are empty" (
  name: Text,
  parts_text: Text,
  positions_text: Text,
) {
  saved = each(Job {}, Job { name }, Job { name, parts_text, positions_text })
  expect from_file(json.encode(saved)) == saved
}
