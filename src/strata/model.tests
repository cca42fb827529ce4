// Compares the library with a slow model that's written from SPEC.md and the rules for dates and
// renumbering, and calls none of its code.
import random
import ./dates { Bound, Date, Side, Year, formed_by, formed_from }
import ./facts { Fact, equation, observation }
import ./matrix { Deposit }
import ./sequence { Sequence }
import ./steps { Change, SmallStep, Step, apply, draw_step }

type Pair = (Int, Int)
type Table = List<List<Bool>>

// Its contexts are numbered below `count`. An equation is listed both ways round.
data Model {
  count: Size,
  contexts: Set<Int> = Set(),
  observations: Set<Pair> = Set(),
  equations: Set<Pair> = Set(),
  dates: Set<Date> = Set(),
}

fn closed(count: Size, is_linked: fn(Int, Int) -> Bool) -> Table {
  var links = List.filled_by(count, a => List.filled_by(count, b => is_linked(a, b)))
  for via in 0..count {
    for a in 0..count {
      if not links[a][via] { continue }
      for b in 0..count {
        if links[via][b] { links[a][b] = true }
      }
    }
  }

  links
}

fn Model.equal(self) -> Table { closed(@count, (a, b) => a == b or @equations.has((a, b))) }

fn Model.earlier(self) -> Table {
  equal = @equal()
  closed(@count, (a, b) => @observations.any(((x, y)) => equal[a][x] and equal[y][b]))
}

fn Model.has_loop(self) -> Bool {
  earlier = @earlier()
  @contexts.any(context => earlier[context][context])
}

// Each context's greatest from year or least by year.
fn Model.bounds(self, side: Side) -> List<Year?> {
  equal = @equal()
  earlier = @earlier()
  List.filled_by(@count, context => {
    years = @dates.filter_map(date => {
      at = date.context
      is_beyond = if side == :from { earlier[at][context] } else { earlier[context][at] }
      if date.side == side and (equal[at][context] or is_beyond) { date.year } else { none }
    })

    if side == :from { years.max() } else { years.min() }
  })
}

fn Model.has_impossible_bounds(self) -> Bool {
  (froms, bys) = (@bounds(:from), @bounds(:by))
  @contexts.any(context => froms[context] is some(from) and bys[context] is some(by) and from > by)
}

// Peels off one row at a time: the deposits that nothing which remains is later than.
fn Model.deposits(self) -> List<Deposit> {
  equal = @equal()
  earlier = @earlier()
  (froms, bys) = (@bounds(:from), @bounds(:by))
  contexts = @contexts.keys().sorted()
  names = contexts.filter(a => not contexts.any(b => b < a and equal[a][b]))
  var deposits = List<Deposit>(), left = copy names, row = 1
  while not left.is_empty() {
    top = left.filter(a => not left.any(b => earlier[a][b]))
    for name in top {
      below = names.filter(a => earlier[a][name])
      deposits.push(Deposit {
        contexts: contexts.filter(a => equal[a][name]).map(a => a),
        row,
        directly_after: below.filter(a => not below.any(b => earlier[a][b])).map(a => a),
        from: froms[name],
        by: bys[name],
      })
    }

    left.retain(a => not top.has(a))
    row += 1
  }

  deposits
}

fn Model.is_chain(self, chain: [Fact], from: Int, to: Int) -> Bool {
  var at = from
  for fact in chain {
    recorded = if fact.relation == :before {
      @observations.has((at, fact.to))
    } else {
      @equations.has((at, fact.to))
    }

    if fact.from != at or not recorded { return false }
    at = fact.to
  }

  at == to
}

// The fewest links that lead from one context to another, or none if there's no way.
fn Model.distance(self, from: Int, to: Int, is_linked: fn(Int, Int) -> Bool) -> Int? {
  var near = Set.of([from])
  for steps in 0..@count {
    if near.has(to) { return steps }
    near = near.union(@contexts.filter(b => near.any(a => is_linked(a, b))))
  }

  none
}

fn Model.fewest_facts(self, from: Int, to: Int) -> Int? {
  @distance(from, to, (a, b) => @observations.has((a, b)) or @equations.has((a, b)))
}

fn Model.is_shortest_chain(self, chain: [Fact], from: Int, to: Int) -> Bool {
  @is_chain(chain, from, to) and @fewest_facts(from, to) == chain.size
}

fn Model.is_evidence(self, bound: Bound, context: Int, side: Side) -> Bool {
  distances = @dates.filter_map(date => {
    if date.side != side or date.year != bound.date.year { return none }
    (first, last) = ends(date, context)
    @fewest_facts(first, last)
  })

  (from, to) = ends(bound.date, context)
  @dates.has(bound.date)
    and bound.date.side == side
    and @bounds(side)[context] == bound.date.year
    and @is_chain(bound.chain, from, to)
    and distances.min() == bound.chain.size
}

fn ends(date: Date, context: Int) -> Pair {
  if date.side == :from { (date.context, context) } else { (context, date.context) }
}

fn renumbered(context: Int, a: Size, b: Size) -> Size {
  if context == a { b } else { context }
}

fn renumbered_pairs(pairs: Set<Pair>, a: Size, b: Size) -> Set<Pair> {
  Set.of(pairs.map(((x, y)) => (Int(renumbered(x, a, b)), Int(renumbered(y, a, b)))))
}

// The model after a change, whatever that contradicts, or none if it needs what isn't there.
fn Model.after(self, step: Step) -> Model? {
  Step { change, a, b, .. } = step
  var next = copy self
  match change {
    :add => next.contexts.add(a)
    :observe => {
      next.contexts.extend([a, b])
      next.observations.add((a, b))
    }
    :equate => {
      next.contexts.extend([a, b])
      next.equations.extend([(a, b), (b, a)])
    }
    :withdraw_observation => if not next.observations.swap_remove((a, b)) { return none }
    :withdraw_equation | :separate => {
      if not next.equations.swap_remove((a, b)) { return none }
      next.equations.swap_remove((b, a))
    }
    :renumber => {
      if not @contexts.has(a) { return none }
      next.contexts = Set.of(@contexts.map(context => Int(renumbered(context, a, b))))
      next.observations = renumbered_pairs(@observations, a, b)
      next.equations = renumbered_pairs(@equations, a, b)
      next.dates =
        Set.of(@dates.map(date => Date { ..date, context: renumbered(date.context, a, b) }))
    }
    :date_from | :date_by => {
      next.contexts.add(a)
      next.dates.add(step.date())
    }
    :withdraw_from | :withdraw_by => if not next.dates.swap_remove(step.date()) { return none }
  }

  next
}

fn Model.is_acceptable_after(self, step: Step) -> Bool {
  are_still_equated = step.change == :separate and @equal()[step.a][step.b]
  not (@has_loop() or @has_impossible_bounds() or are_still_equated)
}

fn step_both(edit sequence: Sequence, edit model: Model, step: Step) {
  Step { change, a, b, .. } = step
  before = sequence
  changed = model.after(step)
  expected = if changed is some(next) and next.is_acceptable_after(step) { changed } else { none }

  apply(edit sequence, step) catch refusal {
    expect expected is none and sequence == before
    match refusal {
      :contradicts(chain) => expect model.is_shortest_chain(chain, b, a)
        or (change is :equate | :renumber and model.is_shortest_chain(chain, a, b))
      :contradicts_bound(bound) => {
        expect change is :date_from | :date_by
        expect model.is_evidence(bound, a, if change == :date_from { :by } else { :from })
      }
      :contradicts_bounds(from, by) => {
        expect change is :observe | :equate | :renumber and changed?.has_loop() == false
        expect from.date.year > by.date.year
        expect (model.is_evidence(from, a, :from) and model.is_evidence(by, b, :by))
          or (change is :equate | :renumber
            and model.is_evidence(from, b, :from)
            and model.is_evidence(by, a, :by))
      }
      :still_equated(chain) => {
        expect change == :separate and model.is_chain(chain, a, b)
        expect chain.all(fact => fact.relation == :same_as) and not chain.has(equation(a, b))
        expect model.distance(a, b, (x, y) => model.equations.has((x, y)) and (x, y) != (a, b))
          == chain.size
      }
      :not_recorded => {
        expect changed is none
        expect change != :separate or not model.equal()[a][b]
      }
    }

    return
  }

  next = expected else panic("the change should have been refused")
  expect (sequence == before) == (next == model)
  expect (sequence.facts == before.facts)
    == (next.observations == model.observations and next.equations == model.equations)
  model = next
}

// A sequence that has only ever had the model's records, and got them in another order.
fn Model.fair_copy(self) -> Sequence {
  var sequence = Sequence.new()
  for date in @dates { sequence.add_date(date) }
  for (a, b) in @observations.keys().sorted() { sequence.observe(a, b) }
  for (a, b) in @equations {
    if a <= b { sequence.equate(a, b) }
  }

  for context in @contexts { sequence.add_context(context) }
  sequence
}

fn expect_same(sequence: Sequence, model: Model) {
  equal = model.equal()
  earlier = model.earlier()
  for a in 0..model.count {
    for b in 0..model.count {
      expect sequence.is_earlier(a, b) == earlier[a][b]
      if sequence.why_earlier(a, b) is some(chain) { expect model.is_shortest_chain(chain, a, b) }
      expect sequence.are_equated(a, b) == equal[a][b]
      expect sequence.facts.has(observation(a, b)) == model.observations.has((a, b))
      expect sequence.facts.has(equation(a, b)) == model.equations.has((a, b))
    }

    expect sequence.contexts.has(a) == model.contexts.has(a)
  }

  expect sequence.dates == model.dates
  expect sequence == model.fair_copy()
  var asked = copy sequence
  for side in Side.all {
    for context, year in model.bounds(side) {
      found = sequence.bound(context, side)
      expect (found is none) == (year is none)
      if found is some(bound) { expect model.is_evidence(bound, context, side) }
      expect asked.ask_bound(context, side) == found
    }
  }

  expect asked == sequence
  expect matrix.of(sequence) == model.deposits()
}

test "any edits agree with the model" (drawn: List<SmallStep>) {
  var sequence = Sequence.new(), model = Model { count: 5 }
  for small in drawn {
    step_both(edit sequence, edit model, small.step())
    expect_same(sequence, model)
  }
}

// The steps of this kind that would take back a record that stands.
fn Model.withdrawals(self, change: Change) -> List<Step> {
  match change {
    :add | :observe | :equate | :renumber | :date_from | :date_by => []
    :withdraw_observation => @observations.map(((a, b)) => Step { change, a, b })
    :withdraw_equation | :separate => @equations.map(((a, b)) => Step { change, a, b })
    :withdraw_from | :withdraw_by => @dates
      .filter(date => change.side == date.side)
      .map(date => Step { change, a: date.context, year: date.year })
  }
}

// Generated lists are short, and seldom withdraw a record that's there.
test "a long run of edits agrees with the model" {
  has_dates = each(false, true)
  var rng = random.new(each(0..8)), sequence = Sequence.new(), model = Model { count: 7 }
  var changes = Change.all.filter(change => has_dates or change.side is none)
  if each(false, true) { changes.retain(change => change != :renumber) }
  for _ in 0..300 {
    change = changes[rng.below(changes.size)]
    step = rng.choice(model.withdrawals(change)) else draw_step(edit rng, change, model.count)
    step_both(edit sequence, edit model, step)
    expect_same(sequence, model)
  }
}

// The run above withdraws as often as it records, so its chains stay short. This one keeps a dated
// site nearly full, and corrects it.
test "corrections to a dated site agree with the model" {
  count = 9
  has_renumbering = each(false, true)
  var rng = random.new(each(0..8)), sequence = Sequence.new(), model = Model { count }
  for _ in 0..150 {
    is_full = model.observations.size + model.equations.size + model.dates.size > 16
    changes: List<Change> = if is_full {
      [:withdraw_observation, :withdraw_equation, :separate, :withdraw_from, :withdraw_by]
    } else {
      [:observe, :observe, :observe, :equate, :date_from, :date_by]
    }

    is_renumbering = has_renumbering and rng.below(5) == 0
    change = if is_renumbering { Change.renumber } else { changes[rng.below(changes.size)] }
    step = rng.choice(model.withdrawals(change)) else draw_step(edit rng, change, count)
    step_both(edit sequence, edit model, step)
    expect_same(sequence, model)
  }
}

// Limits only run ahead of the dates after many more of them than the runs above have.
test "a long run of ever tighter dates agrees with the model" {
  count = 30
  var rng = random.new(each(0..2)), sequence = Sequence.new(), model = Model { count }
  for context in 1..count {
    step_both(edit sequence, edit model, Step { change: :observe, a: context, b: context - 1 })
  }

  is_rising = each(true, false)
  for turn in 0..100 {
    date = if is_rising { formed_from(count - 1, -2 + turn) } else { formed_by(0, 198 - turn) }
    sequence.add_date(date)
    model.dates.add(date)
  }

  // These years are on both sides of where the run ended.
  changes: List<Change> = [:date_from, :date_by, :withdraw_from, :withdraw_by]
  for _ in 0..12 {
    change = changes[rng.below(changes.size)]
    step = rng.choice(model.withdrawals(change))
      else Step { change, a: rng.below(count), year: 93 + rng.below(10) }
    step_both(edit sequence, edit model, step)
    for side in Side.all {
      expect List.filled_by(count, at => sequence.bound(at, side)?.date.year) == model.bounds(side)
    }
  }

  expect matrix.of(sequence) == model.deposits()
}

// The matrix is worked out 64 deposits at a time, so this has links within and across the blocks.
test "a matrix of several blocks agrees with the model" {
  count = each(64, 65, 170)
  var rng = random.new(each(0..2)), sequence = Sequence.new(), model = Model { count }
  var by_age = List.filled_by(count, i => i)
  rng.shuffle(edit by_age)
  for age, context in by_age {
    sequence.add_context(context)
    model.contexts.add(context)
    if age == 0 { continue }
    if count > 65 and rng.below(10) == 0 {
      sequence.equate(context, by_age[age - 1])
      model.equations.extend([(context, by_age[age - 1]), (by_age[age - 1], context)])
      continue
    }

    for span in [5, 20, age] {
      earlier = by_age[age - 1 - rng.below(min(span, age))]
      sequence.observe(earlier, context)
      model.observations.add((earlier, context))
    }
  }

  expect matrix.of(sequence) == model.deposits()
}
