import ./facts { observation }

fn facts_of(list: [Fact]) -> Facts {
  var facts = Facts.new()
  for fact in list { facts.add(fact) }
  facts
}

test "the shortest chain is found, whichever end finds it" {
  long = [observation(1, 2), observation(2, 3), observation(3, 4), observation(4, 9)]
  short = [observation(1, 5), equation(5, 6), observation(6, 9)]
  var facts = facts_of(long[..] + short)

  // Many facts at one end slow that end's search down.
  is_busy_at_start = each(true, false)
  for other in 100..200 {
    facts.add(if is_busy_at_start { observation(1, other) } else { observation(other, 9) })
  }

  expect find_chain(facts, :everything, 1, 9) == short
  expect find_chain(facts, :everything, 9, 1) is none
}

test "an empty chain leads from a context to itself" {
  expect find_chain(Facts.new(), :everything, 7, 7) is some([])
  expect find_chain(Facts.new(), :everything, 7, 8) is none
}

test "a chain keeps to its scope" {
  facts = facts_of([equation(1, 2), equation(1, 3), equation(3, 2), observation(2, 4)])
  expect find_chain(facts, :equations, 1, 4) is none
  expect find_chain(facts, :equations, 1, 2) == [equation(1, 2)]
  expect find_chain(facts, :equations_except(2, 1), 1, 2) == [equation(1, 3), equation(3, 2)]
  expect find_chain(facts, :equations_except(1, 3), 1, 3) is none
}
