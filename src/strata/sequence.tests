import ./dates { formed_by, formed_from }
import ./helpers { observed }

test "an observation that closes a loop is refused with the chain that it contradicts" {
  var sequence = observed([(3, 2), (2, 1)])
  before = sequence
  expect sequence.observe(1, 3) fails :contradicts(chain)
    and chain == [observation(3, 2), observation(2, 1)]
  expect sequence == before
}

test "a context can't be before itself, and trying doesn't add it" {
  var sequence = Sequence.new()
  expect sequence.observe(5, 5) fails :contradicts([])
  expect sequence.contexts.is_empty()
}

test "an order can be reversed once it's withdrawn" {
  var sequence = observed([(2, 1), (2, 1)])
  sequence.withdraw(observation(2, 1))
  expect sequence.contexts == Set.of([1, 2])
  sequence.observe(1, 2)
}

test "only what was recorded can be withdrawn" {
  var sequence = observed([(3, 2), (2, 1)])
  expect sequence.withdraw(observation(3, 1)) fails :not_recorded
  expect sequence.withdraw(observation(1, 2)) fails :not_recorded
}

test "equated contexts share their order, and neither is earlier than the other" {
  var sequence = observed([(12, 11), (22, 21)])
  expect not sequence.is_earlier(12, 21)
  sequence.equate(22, 11)
  expect sequence.why_earlier(12, 21)
    == [observation(12, 11), equation(11, 22), observation(22, 21)]
  expect sequence.are_equated(11, 22) and not sequence.are_equated(12, 22)
  expect not sequence.is_earlier(11, 22) and not sequence.is_earlier(22, 11)
  expect sequence.observe(11, 22) fails :contradicts(chain) and chain == [equation(22, 11)]
}

test "contexts that are in order can't be equated, whichever is named first" {
  var sequence = observed([(3, 2), (2, 1)])
  before = sequence
  (a, b) = each((1, 3), (3, 1))
  expect sequence.equate(a, b) fails :contradicts(chain)
    and chain == [observation(3, 2), observation(2, 1)]
  expect sequence == before
}

test "two equations can't cross between trenches" {
  var sequence = observed([(12, 11), (22, 21)])
  sequence.equate(11, 22)
  expect sequence.equate(12, 21) fails :contradicts(chain) and chain.size == 3
  sequence.withdraw(equation(22, 11))
  sequence.equate(12, 21)
}

test "an unknown context has no order" {
  sequence = observed([(2, 1)])
  expect not sequence.is_earlier(9, 1)
    and not sequence.is_earlier(2, 9)
    and not sequence.is_earlier(9, 9)
}

test "separating gives each context its own observations back, and drops the order between them" {
  var sequence = observed([(12, 11), (22, 21)])
  sequence.equate(11, 22)
  sequence.observe(11, 10)  // This is made while they're equal, and still belongs to 11 alone.
  expect sequence.is_earlier(12, 21) and sequence.is_earlier(22, 10)

  sequence.separate(22, 11)
  expect not sequence.are_equated(11, 22)
  expect sequence.is_earlier(12, 10) and sequence.is_earlier(22, 21)
  expect not sequence.is_earlier(12, 21) and not sequence.is_earlier(22, 10)
  sequence.observe(21, 12)
}

test "contexts that other equations join aren't separated until one of those is withdrawn" {
  var sequence = Sequence.new()
  for (a, b) in [(1, 2), (2, 3), (1, 3)] { sequence.equate(a, b) }
  before = sequence
  expect sequence.separate(1, 3) fails :still_equated(chain)
    and chain == [equation(1, 2), equation(2, 3)]
  expect sequence == before

  sequence.withdraw(equation(2, 3))
  sequence.separate(1, 3)
  expect sequence.are_equated(1, 2) and not sequence.are_equated(2, 3)
}

test "only two contexts that are equated can be separated" {
  var sequence = observed([(2, 1)])
  expect sequence.separate(2, 1) fails :not_recorded
  sequence.equate(1, 1)
  expect sequence.separate(1, 1) fails :still_equated([])
}

test "a from date bears on all that's later, and a by date on all that's earlier" {
  var sequence = observed([(12, 11), (22, 21)])
  sequence.equate(22, 11)
  sequence.add_date(formed_from(12, 350))
  sequence.add_date(formed_by(21, 410))
  expect sequence.bound(22, :from)
    == Bound { date: formed_from(12, 350), chain: [observation(12, 11), equation(11, 22)] }
  expect sequence.bound(11, :by)
    == Bound { date: formed_by(21, 410), chain: [equation(11, 22), observation(22, 21)] }
  expect sequence.bound(12, :from) == Bound { date: formed_from(12, 350), chain: [] }

  sequence.separate(11, 22)
  expect sequence.bound(22, :from) is none and sequence.bound(11, :by) is none
}

test "the tightest date sets a bound, and the nearest of those is its evidence" {
  var sequence = observed([(4, 3), (3, 2), (2, 1), (3, 1)])
  for (context, year) in [(4, 70), (3, 70), (1, 10)] {
    sequence.add_date(formed_from(context, year))
  }

  expect sequence.bound(1, :from) == Bound { date: formed_from(3, 70), chain: [observation(3, 1)] }
  sequence.withdraw_date(formed_from(3, 70))
  expect sequence.bound(1, :from)?.date == formed_from(4, 70)
  sequence.withdraw(observation(4, 3))
  expect sequence.bound(1, :from)?.date == formed_from(1, 10) and sequence.bound(2, :from) is none
}

test "a date adds its context, and can only be withdrawn from there" {
  var sequence = Sequence.new()
  sequence.add_date(formed_from(1, -43))
  expect sequence.contexts == Set.of([1])
  sequence.equate(1, 2)
  before = sequence
  other = each(formed_from(2, -43), formed_by(1, -43), formed_from(1, 43))
  expect sequence.withdraw_date(other) fails :not_recorded
  expect sequence == before
}

test "a date may meet its context's other bound, but not pass it" {
  var sequence = observed([(2, 1)])
  sequence.add_date(formed_by(1, -43))
  before = sequence
  expect sequence.add_date(formed_from(2, -42)) fails :contradicts_bound(bound)
    and bound == Bound { date: formed_by(1, -43), chain: [observation(2, 1)] }
  expect sequence == before

  sequence.add_date(formed_from(2, -43))
  expect sequence.add_date(formed_by(2, -44)) fails :contradicts_bound(own) and own.chain.is_empty()
}

test "an observation or an equation can't carry a from bound past a by bound" {
  var sequence = observed([(4, 3), (2, 1)])
  sequence.add_date(formed_from(4, 1200))
  sequence.add_date(formed_by(1, 1100))
  before = sequence
  refusal = Refusal.contradicts_bounds(
    Bound { date: formed_from(4, 1200), chain: [observation(4, 3)] },
    Bound { date: formed_by(1, 1100), chain: [observation(2, 1)] },
  )
  expect sequence.observe(3, 2) fails why and why == refusal
  expect sequence.equate(3, 2) fails first and first == refusal
  expect sequence.equate(2, 3) fails second and second == refusal
  expect sequence == before and not sequence.is_earlier(2, 3)
}

test "a change that makes a loop is refused as one, though it contradicts dates too" {
  var sequence = observed([(2, 1)])
  sequence.add_date(formed_by(2, 100))
  sequence.add_date(formed_from(1, 200))
  expect sequence.observe(1, 2) fails :contradicts([_])
  expect sequence.equate(1, 2) fails :contradicts([_])
  expect sequence.equate(2, 1) fails :contradicts([_])
}

test "a renumbered context takes its records with it, and its old number starts afresh" {
  var sequence = observed([(3, 2), (2, 1)])
  sequence.equate(2, 7)
  sequence.add_date(formed_from(2, 100))
  sequence.add_date(formed_by(1, 200))
  sequence.renumber(2, 9)
  expect sequence.contexts == Set.of([1, 3, 7, 9])
  expect sequence.dates == Set.of([formed_from(9, 100), formed_by(1, 200)])
  expect sequence.why_earlier(3, 1) == [observation(3, 9), observation(9, 1)]
  expect sequence.are_equated(7, 9) and not sequence.are_equated(9, 2)

  sequence.observe(1, 2)
  sequence.add_date(formed_from(2, 300))
}

test "a renumbering leaves an equation of the new number with itself only if one became that" {
  var sequence = observed([(2, 1), (3, 1)])
  (a, b) = each((2, 3), (3, 2), (2, 2), (3, 3), (1, 1))
  sequence.equate(a, b)
  sequence.renumber(2, 3)
  expect sequence.facts.has(equation(3, 3)) == (a != 1)
}

test "a renumbering can't join two contexts that are in order" {
  var sequence = observed([(3, 2), (2, 1)])
  sequence.add_date(formed_by(3, 100))  // It's refused as a loop, though these would clash too.
  sequence.add_date(formed_from(1, 200))
  before = sequence
  (a, b) = each((1, 3), (3, 1))
  expect sequence.renumber(a, b) fails :contradicts(chain)
    and chain == [observation(3, 2), observation(2, 1)]
  expect sequence == before
}

test "a renumbering may bring two bounds together, but can't cross them" {
  var sequence = observed([(4, 3), (2, 1)])
  sequence.add_date(formed_from(4, 1100))
  sequence.add_date(formed_from(4, 1101))
  sequence.add_date(formed_by(1, 1100))
  before = sequence
  (a, b) = each((2, 3), (3, 2))
  expect sequence.renumber(a, b) fails :contradicts_bounds(from, by)
    and from == Bound { date: formed_from(4, 1101), chain: [observation(4, 3)] }
    and by == Bound { date: formed_by(1, 1100), chain: [observation(2, 1)] }
  expect sequence == before

  sequence.withdraw_date(formed_from(4, 1101))
  sequence.renumber(a, b)
  expect sequence.is_earlier(4, 1)
}

test "only a context that exists can be renumbered, even to its own number" {
  var sequence = observed([(2, 1)])
  before = sequence
  expect sequence.renumber(5, each(1, 5, 6)) fails :not_recorded
  sequence.renumber(2, 2)
  expect sequence == before
}

test "a sequence equals its copy again once a new record is withdrawn" {
  var sequence = observed([(2, 1)])
  sequence.add_context(3)
  saved = sequence
  if each(true, false) {
    sequence.add_date(formed_from(2, 350))
    expect sequence != saved
    sequence.withdraw_date(formed_from(2, 350))
  } else {
    sequence.observe(1, 3)
    expect sequence != saved and sequence.facts != saved.facts
    sequence.withdraw(observation(1, 3))
  }

  expect sequence.facts == saved.facts
  expect sequence == saved
}

test "neither the order of the records nor that of an equation's numbers matters to equality" {
  var one = observed([(3, 2), (3, 1), (2, 1)]), other = observed([(2, 1), (3, 1), (3, 2)])
  expect one == other
  one.equate(1, 4)
  other.equate(4, 1)
  expect one == other
}

test "a hidden record makes two sequences unequal, and so does a context with no records" {
  var sequence = observed([(3, 2), (2, 1)])
  sequence.add_date(formed_from(3, 350))
  saved = sequence
  match each(0..4) {
    0 => sequence.observe(3, 1)
    1 => sequence.add_date(formed_from(2, 100))
    2 => sequence.equate(2, 2)
    else => sequence.add_context(4)
  }

  expect sequence != saved and saved != sequence
}
