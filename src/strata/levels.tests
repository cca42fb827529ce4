import ./facts { observation }

fn record(edit levels: Levels, edit facts: Facts, earlier: Context, later: Context) {
  expect levels.make_room(facts, observation(earlier, later))
  facts.add(observation(earlier, later))
}

test "a context that's put under a sequence moves nothing else" {
  var levels = Levels.new(), facts = Facts.new()
  for context in 1..5 { record(edit levels, edit facts, context + 1, context) }
  before = [1, 2, 3, 4, 5].map(context => levels.height(context))
  record(edit levels, edit facts, 6, 5)
  expect [1, 2, 3, 4, 5].map(context => levels.height(context)) == before
  expect levels.height(6) == levels.height(5) - 1
}

test "there's no room for a fact that closes a loop, and nothing moves" {
  var levels = Levels.new(), facts = Facts.new()
  for context in 1..5 { record(edit levels, edit facts, context + 1, context) }
  before = levels
  expect not levels.make_room(facts, observation(each(1, 2, 5), 5))
  expect levels == before
}
