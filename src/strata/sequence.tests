fn observed(pairs: [(Context, Context)]) -> Sequence {
  var sequence = Sequence.new()
  for (earlier, later) in pairs { sequence.observe(earlier, later) }
  sequence
}

test "an observation that closes a loop is refused with the chain that it contradicts" {
  var sequence = observed([(3, 2), (2, 1)])
  before = sequence
  expect sequence.observe(1, 3) fails :contradicts(chain)
    and chain == [observation(3, 2), observation(2, 1)]
  expect sequence == before
}

test "a context can't be before itself, and trying doesn't add it" {
  var sequence = Sequence.new()
  expect sequence.observe(5, 5) fails :contradicts([])
  expect sequence.contexts.is_empty()
}

test "an order can be reversed once it's withdrawn" {
  var sequence = observed([(2, 1), (2, 1)])
  sequence.withdraw(observation(2, 1))
  expect sequence.contexts == Set.of([1, 2])
  sequence.observe(1, 2)
}

test "only what was recorded can be withdrawn" {
  var sequence = observed([(3, 2), (2, 1)])
  expect sequence.withdraw(observation(3, 1)) fails :not_recorded
  expect sequence.withdraw(observation(1, 2)) fails :not_recorded
}
