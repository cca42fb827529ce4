test "a fact is found from both of its ends until it's removed" {
  var facts = Facts.new()
  fact = observation(2, 1)
  facts.add(fact)
  facts.add(fact)
  expect facts.has(fact) and not facts.has(observation(1, 2)) and not facts.has(equation(2, 1))
  expect facts.leaving(2, :up) == [fact] and facts.leaving(1, :down) == [fact]
  expect facts.leaving(2, :down).is_empty() and facts.leaving(1, :up).is_empty()

  facts.remove(fact)
  expect not facts.has(fact)
  expect facts.leaving(2, :up).is_empty() and facts.leaving(1, :down).is_empty()
}
