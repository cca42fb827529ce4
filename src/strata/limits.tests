// These tests change a sequence, and look at what becomes of its private limits.
import ./dates { formed_by, formed_from }
import ./facts { observation }
import ./helpers { observed }
import ./sequence { Sequence }

// For a sequence that has only ever had numbers below 10.
fn expect_exact_limits(sequence: Sequence) {
  exact = Limits.exact(sequence.facts, sequence.dates)
  for context in 0..10 {
    for side in Side.all {
      expect sequence.limits.year(context, side) == exact.year(context, side)
    }
  }
}

test "a withdrawn record blocks nothing, and its limits go once they're in the way" {
  var sequence = observed([(3, 2), (2, 1)])
  sequence.add_date(formed_from(3, 900))
  sequence.add_date(formed_from(2, 700))
  sequence.add_date(formed_by(8, 800))
  if each(true, false) {
    sequence.withdraw_date(formed_from(3, 900))
  } else {
    sequence.withdraw(observation(3, 2))
  }

  expect sequence.limits.year(1, :from) == 900 and sequence.bound(1, :from)?.date.year == 700
  _ = sequence.ask_bound(1, :from)  // With the change's own search, this pays for renewing them.
  expect sequence.limits.year(1, :from) == 900
  match each(0..4) {
    0 => sequence.add_date(formed_by(1, 800))
    1 => sequence.observe(1, 8)
    2 => sequence.equate(1, 8)
    else => sequence.equate(8, 1)
  }

  expect_exact_limits(sequence)
}

test "a limit that's too tight goes once questions or refusals have paid for that" {
  var sequence = observed([(3, 2), (2, 1)])
  sequence.add_date(formed_from(3, 900))
  sequence.add_date(formed_from(2, 700))
  sequence.withdraw_date(formed_from(3, 900))
  saved = sequence
  is_asked = each(true, false)
  for _ in 0..100 {
    if is_asked {
      expect sequence.ask_bound(1, :from) == saved.bound(1, :from)
    } else {
      expect sequence.add_date(formed_by(1, 600)) fails :contradicts_bound(bound)
        and bound == saved.bound(1, :from)
    }
  }

  expect saved.limits.year(1, :from) == 900 and sequence.limits.year(1, :from) == 700
  expect sequence == saved
}

test "limits that have run ahead of the dates block nothing, even at the last years" {
  var sequence = Sequence.new()
  for context in 0..50 { sequence.observe(context + 1, context) }
  last = each(350, 9_999_998)
  for back in reverse 0..100 { sequence.add_date(formed_from(50, last - back)) }
  expect sequence.limits.cover(0, :from, last + 1)

  expect sequence.add_date(formed_by(0, last - 1)) fails :contradicts_bound(bound)
    and bound.date == formed_from(50, last)
  sequence.add_date(formed_by(0, last))
}

test "a renumbered context takes its limits with it, and leaves none on its old number" {
  var sequence = observed([(3, 2), (2, 1)])
  sequence.equate(2, 7)
  sequence.add_date(formed_from(2, 100))
  sequence.add_date(formed_by(1, 200))
  sequence.renumber(2, 9)
  expect_exact_limits(sequence)
}
