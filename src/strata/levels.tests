import random
import ./facts { equation, observation }
import ./sequence { Sequence }

fn record(edit levels: Levels, edit facts: Facts, earlier: Context, later: Context) {
  expect levels.make_room(facts, observation(earlier, later))
  facts.add(observation(earlier, later))
}

test "a context that's put under a sequence moves nothing else" {
  var levels = Levels.new(), facts = Facts.new()
  for context in 1..5 { record(edit levels, edit facts, context + 1, context) }
  before = [1, 2, 3, 4, 5].map(context => levels.height(context))
  record(edit levels, edit facts, 6, 5)
  expect [1, 2, 3, 4, 5].map(context => levels.height(context)) == before
  expect levels.height(6) == levels.height(5) - 1
}

test "there's no room for a fact that closes a loop, and nothing moves" {
  var levels = Levels.new(), facts = Facts.new()
  for context in 1..5 { record(edit levels, edit facts, context + 1, context) }
  before = levels
  expect not levels.make_room(facts, observation(each(1, 2, 5), 5))
  expect levels == before
}

// An edit's time goes on the contexts that it moves, so the test below counts those.
type Order = as_dug | shuffled | every_other_first

// Columns that are dug side by side. Each context is under the last two in its column and one more
// nearby, and some have a second part.
fn drawn_site(edit rng: random.Rng, count: Size, columns: Size, order: Order) -> List<Fact> {
  var records = List<Fact>()
  for context in 1..count {
    for span in [columns, 2 * columns, 1 + rng.below(3 * columns)] {
      if span <= context { records.push(observation(context, context - span)) }
    }

    if rng.below(10) == 0 { records.push(equation(context, count + context)) }
  }

  match order {
    :as_dug => {}
    :shuffled => rng.shuffle(edit records)
    :every_other_first => records.sort_by(fact => fact.from % 2 + fact.to % 2 > 0)
  }

  records
}

test "a record moves few contexts on average, however deep the site and whatever the order" {
  set_time_limit(120s)
  var rng = random.new(each(0..2)), sequence = Sequence.new(), moves = 0
  records = drawn_site(edit rng, 2000, each(1, 3, 15), each(Order.all))
  for fact in records {
    before = sequence.levels
    match fact.relation {
      :before => sequence.observe(fact.from, fact.to)
      :same_as => sequence.equate(fact.from, fact.to)
    }

    moves += sequence.contexts.count(at => sequence.levels.height(at) != before.height(at))
  }

  expect moves <= 8 * records.size
}
