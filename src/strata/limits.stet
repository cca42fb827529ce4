// Gives each context a limit on each side that's at least as tight as its bound. A change that fits
// the limits can't contradict a date, so it needs no search.
//
// All that limits need in order to be right is `hold_for`, and they may be tighter than that asks.
// A withdrawal only loosens bounds, so it leaves them alone, and they may run ahead of the dates.
// So a sequence takes no answer or refusal from its limits without finding the date behind it. Only
// those fresh from `Limits.exact` are known to be the bounds, and `matrix.of` takes its bounds from
// there.
//
// Searches take longer where limits are too tight, and renewing the limits makes them exact again.
// Renewing and tightening are always right, and tuning.stet decides when they're worth it.
import ./chains { Trail }
import ./dates { Date, Side, Year }
import ./dating { bears_on, carries, is_bound, reaches }
import ./facts { Context, Fact, Facts }
import ./proofs/chaining
import ./renumbering { are_dates_renumbered, are_facts_renumbered }
import ./tuning { Counts, Symptom, Tuning }

pub type Limits { years: Map<(Context, Side), Year>, tuning: Tuning }

// Each date is covered on its own context, and each fact passes on the limits at its ends.
pub spec fn Limits.hold_for(self, facts: Facts, dates: Set<Date>) -> Bool {
  @agree_with(facts) and every date in dates { @cover(date.context, date.side, date.year) }
}

pub spec fn Limits.agree_with(self, facts: Facts) -> Bool {
  every fact: Fact, side: Side {
    if facts.has(fact) { @are_passed_on(fact, side) }
  }
}

pub spec fn Limits.are_passed_on(self, fact: Fact, side: Side) -> Bool {
  direction = side.away_from_dates()
  if @year(fact.start(direction), side) is some(year) { @cover(fact.end(direction), side, year) }
}

pub fn Limits.new() -> Limits { Limits { years: Map(), tuning: Tuning.new() } }

// Limits that are just the bounds.
pub fn Limits.exact(facts: Facts, dates: Set<Date>) -> Limits {
  claim result.hold_for(facts, dates)
  claim every context: Context, side: Side {
    is_bound(facts, dates, context, side, result.year(context, side))
  }

  var limits = Limits.new()

  // With the tightest dates first, each limit is set only once.
  sorted = dates.keys().sorted_by(date => -date.side.tightness(date.year))
  for at, date in sorted {
    invariant limits.agree_with(facts)
    invariant every done in sorted[..at] { limits.cover(done.context, done.side, done.year) }
    invariant every context: Context, side: Side {
      if limits.year(context, side) is some(year) {
        any source in dates {
          source.side == side and source.year == year and bears_on(facts, source, context)
        }
      }
    }

    limits.tighten(facts, date.context, date.side, date.year)
  }

  proof limits_cover_bounds(limits, facts, dates)
  limits
}

pub fn Limits.year(self, context: Context, side: Side) -> Year? { @years.get((context, side)) }

// Whether a context's limit is already as tight as this year.
pub fn Limits.cover(self, context: Context, side: Side, year: Year) -> Bool {
  side.covers(@year(context, side), year)
}

pub fn Limits.allow_date(self, date: Date) -> Bool {
  not (@year(date.context, date.side.opposite()) is some(limit) and date.rules_out(limit))
}

pub fn Limits.allow_order(self, earlier: Context, later: Context) -> Bool {
  not (@year(earlier, :from) is some(from) and @year(later, :by) is some(by) and from > by)
}

// Counts what it cost to find a context's bound. If that shows its limit to be too tight, all
// the limits may be renewed.
pub fn Limits.learn(
  edit self,
  facts: Facts,
  dates: Set<Date>,
  context: Context,
  side: Side,
  bound: Year?,
  work: Int,
) {
  proved require @hold_for(facts, dates)
  claim @hold_for(facts, dates)

  @tuning.count_search(work)
  if @year(context, side) != bound { @renew_if_due(:looser_bound, facts, dates) }
}

// Takes in a date that contradicts no bound.
pub fn Limits.add_date(edit self, facts: Facts, dates: Set<Date>, added: Date) {
  proved require @hold_for(facts, dates)
  claim @hold_for(facts, dates) and @cover(added.context, added.side, added.year)

  if not @allow_date(added) { @renew_if_due(:crossed_limit, facts, dates) }
  Date { context, side, year } = added
  previous = @year(context, side)
  reach = @tighten(facts, context, side, year)
  @tuning.count_date(reach)
  if previous is some(limit)
      and @tuning.year_ahead(limit, year, reach, @counts(dates)) is some(ahead) {
    @tighten(facts, context, side, ahead)
  }
}

// Takes in a fact that contradicts no bound, and is about to be added.
pub fn Limits.add_fact(edit self, facts: Facts, dates: Set<Date>, added: Fact) {
  proved require @hold_for(facts, dates)
  claim @hold_for(facts, dates) and @are_passed_on(added, :from) and @are_passed_on(added, :by)

  if not @allow_order(added.from, added.to) { @renew_if_due(:crossed_limit, facts, dates) }

  @pass_on(facts, added, :from)
  @pass_on(facts, added, :by)
}

// For a context that's in no record any more, so that its number starts afresh if it's used again.
pub fn Limits.forget(edit self, context: Context) {
  claim every other: Context, side: Side {
    other == context or @year(other, side) == (old self).year(other, side)
  }

  _ = @years.swap_remove((context, :from))
  _ = @years.swap_remove((context, :by))
}

fn Limits.counts(self, dates: Set<Date>) -> Counts {
  Counts { limits: @years.size, dates: dates.size }
}

fn Limits.renew_if_due(edit self, symptom: Symptom, facts: Facts, dates: Set<Date>) {
  proved require @hold_for(facts, dates)
  claim @hold_for(facts, dates)

  if @tuning.should_renew(symptom, @counts(dates)) { self = Limits.exact(facts, dates) }
}

fn Limits.pass_on(edit self, facts: Facts, fact: Fact, side: Side) {
  proved require @agree_with(facts)

  direction = side.away_from_dates()
  year = @year(fact.start(direction), side) else return
  @tighten(facts, fact.end(direction), side, year)
}

// Makes one limit as tight as this year, carries that as far as it says anything new, and returns
// how many limits that set.
fn Limits.tighten(
  edit self,
  facts: Facts,
  context: Context,
  side: Side,
  year: Year,
) -> ignorable Int {
  proved require @agree_with(facts)
  claim @agree_with(facts) and @cover(context, side, year)
  claim @differ_by(old self, facts, context, side, year)

  if @cover(context, side, year) { return 0 }
  direction = side.away_from_dates()
  proof chaining.chain_is_evidence(facts, [], context, context)
  @years[(context, side)] = year
  var pending: List<Context> = [context], reach = 0
  while pending.pop() is some(next) {
    invariant @differ_by(old self, facts, context, side, year) and @year(context, side) == year
    invariant every waiting in pending {
      @year(waiting, side) == year and reaches(facts, context, side, waiting)
    }

    invariant every fact: Fact {
      if facts.has(fact) {
        @are_passed_on(fact, side) or pending.has(fact.start(direction))
      }
    }

    reach += 1
    leaving = facts.lend_leaving(next, direction)
    for fact in leaving {
      invariant @differ_by(old self, facts, context, side, year)
        and @year(context, side) == year
        and @year(next, side) == year
      invariant every waiting in pending {
        @year(waiting, side) == year and reaches(facts, context, side, waiting)
      }

      invariant every other: Fact {
        if facts.has(other) {
          @are_passed_on(other, side)
            or pending.has(other.start(direction))
            or other.start(direction) == next
        }
      }

      invariant every done in leaving { _rest.has(done) or @cover(done.end(direction), side, year) }

      end = fact.end(direction)
      if @cover(end, side, year) { continue }
      proof chaining.one_more_fact(facts, context, fact, context)
      @years[(end, side)] = year
      pending.push(end)
    }
  }

  reach
}

// Any limit that has changed is reached from the source. It was looser than this year, and now has
// it.
spec fn Limits.differ_by(
  self,
  before: Limits,
  facts: Facts,
  source: Context,
  tightened: Side,
  year: Year,
) -> Bool {
  every context: Context, side: Side {
    @year(context, side) == before.year(context, side)
      or (side == tightened
        and @year(context, side) == year
        and not before.cover(context, side, year)
        and reaches(facts, source, side, context))
  }
}

pub proof fn limits_cover_bounds(limits: Limits, facts: Facts, dates: Set<Date>) {
  require limits.hold_for(facts, dates)
  claim every date: Date, context: Context {
    if dates.has(date) and bears_on(facts, date, context) {
      limits.cover(context, date.side, date.year)
    }
  }

  prove every date: Date, context: Context, trail: Trail {
    if dates.has(date) and carries(facts, trail.facts, date, context) {
      limits.cover(context, date.side, date.year)
    }
  } by {
    chains_pass_limits_on(limits, facts, trail.facts, date, context)
  }
}

// Limits still hold once a is renumbered to b, if the two had the same ones.
pub proof fn limits_survive_renumbering(
  limits: Limits,
  kept: Limits,
  before: Facts,
  after: Facts,
  dates_before: Set<Date>,
  dates_after: Set<Date>,
  a: Context,
  b: Context,
) {
  require limits.hold_for(before, dates_before)
  require are_facts_renumbered(before, after, a, b),
    are_dates_renumbered(dates_before, dates_after, a, b)
  require a != b, every side: Side { limits.year(a, side) == limits.year(b, side) }
  require every context: Context, side: Side {
    context == a or kept.year(context, side) == limits.year(context, side)
  }

  claim kept.hold_for(after, dates_after)
}

pub proof fn chains_pass_limits_on(
  limits: Limits,
  facts: Facts,
  chain: [Fact],
  date: Date,
  context: Context,
) {
  require limits.agree_with(facts), limits.cover(date.context, date.side, date.year)
  require carries(facts, chain, date, context)
  claim limits.cover(context, date.side, date.year)
  claim every fact in chain {
    limits.cover(fact.end(date.side.toward_dates()), date.side, date.year)
  }

  decreases chain.size

  if chain.size == 0 { return }
  last = chain.size - 1
  match date.side {
    :from => chains_pass_limits_on(limits, facts, chain[..last], date, chain[last].from)
    :by => chains_pass_limits_on(limits, facts, chain[1..], date, chain[0].to)
  }
}
