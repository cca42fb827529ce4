import ./dates { formed_by, formed_from }
import ./facts { observation }
import ./helpers { observed }

// Each link that's shown, as (earlier, later).
fn links(sequence: Sequence) -> List<(Context, Context)> {
  of(sequence)
    .flat_map(deposit => deposit.directly_after.map(earlier => (earlier, deposit.contexts[0])))
}

expect of(Sequence.new()).is_empty()

test "deposits are in rows, latest first" {
  var sequence = observed([(5, 4), (4, 9), (5, 2), (3, 9)])
  sequence.equate(4, 3)
  sequence.add_context(7)
  expect of(sequence) == [
    Deposit { contexts: [2], row: 1, directly_after: [5] },
    Deposit { contexts: [7], row: 1, directly_after: [] },
    Deposit { contexts: [9], row: 1, directly_after: [3] },
    Deposit { contexts: [3, 4], row: 2, directly_after: [5] },
    Deposit { contexts: [5], row: 3, directly_after: [] },
  ]
}

test "a hidden link reappears when an observation that implied it is withdrawn" {
  var sequence = observed([(3, 1), (3, 2), (2, 1)])
  expect links(sequence) == [(2, 1), (3, 2)]
  sequence.withdraw(observation(2, 1))
  expect links(sequence) == [(3, 1), (3, 2)]
}

test "a link that an equation hid reappears when the contexts are separated" {
  var sequence = observed([(4, 1), (4, 3), (2, 1)])
  before = of(sequence)
  sequence.equate(2, 3)
  expect links(sequence) == [(2, 1), (4, 2)]
  sequence.separate(2, 3)
  expect of(sequence) == before and links(sequence).has((4, 1))
}

test "a deposit has the bounds of the dates that stand, and they don't move it" {
  var sequence = observed([(3, 2)])
  sequence.equate(2, 4)
  for date in [formed_from(3, 900), formed_from(3, 700), formed_by(4, 950), formed_by(7, -43)] {
    sequence.add_date(date)
  }

  sequence.withdraw_date(formed_from(3, 900))
  expect of(sequence) == [
    Deposit { contexts: [2, 4], row: 1, directly_after: [3], from: 700, by: 950 },
    Deposit { contexts: [7], row: 1, directly_after: [], by: -43 },
    Deposit { contexts: [3], row: 2, directly_after: [], from: 700, by: 950 },
  ]
}
