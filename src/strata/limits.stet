// Gives each context a limit on each side that's at least as tight as its bound. A change that fits
// the limits can't contradict a date, so it needs no search.
//
// A withdrawal only loosens bounds, so it leaves the limits alone. They may then be too tight, and
// so no answer or refusal is taken from them without finding the date behind it.
import ./dates { Date, Side, Year }
import ./facts { Context, Fact, Facts }

pub type Limits { years: Map<(Context, Side), Year> }

pub fn Limits.new() -> Limits { Limits { years: Map() } }

// Limits that are just the bounds.
pub fn Limits.exact(facts: Facts, dates: Set<Date>) -> Limits {
  var limits = Limits.new()

  // With the tightest dates first, each limit is set only once.
  for date in dates.keys().sorted_by(date => -date.side.tightness(date.year)) {
    limits.tighten(facts, date)
  }

  limits
}

pub fn Limits.year(self, context: Context, side: Side) -> Year? { @years.get((context, side)) }

// Whether a context's limit is already as tight as this year.
pub fn Limits.cover(self, context: Context, side: Side, year: Year) -> Bool {
  @year(context, side) is some(limit) and side.tightness(limit) >= side.tightness(year)
}

pub fn Limits.allow_date(self, date: Date) -> Bool {
  not (@year(date.context, date.side.opposite()) is some(limit) and date.rules_out(limit))
}

pub fn Limits.allow_order(self, earlier: Context, later: Context) -> Bool {
  not (@year(earlier, :from) is some(from) and @year(later, :by) is some(by) and from > by)
}

// Takes in a date that contradicts no bound.
pub fn Limits.add_date(edit self, facts: Facts, dates: Set<Date>, added: Date) {
  if not @allow_date(added) { self = Limits.exact(facts, dates) }  // They were out of date.
  @tighten(facts, added)
}

// Takes in a fact that contradicts no bound, and is about to be added.
pub fn Limits.add_fact(edit self, facts: Facts, dates: Set<Date>, added: Fact) {
  if not @allow_order(added.from, added.to) { self = Limits.exact(facts, dates) }  // Out of date.
  @pass_on(facts, added, :from)
  @pass_on(facts, added, :by)
}

fn Limits.pass_on(edit self, facts: Facts, fact: Fact, side: Side) {
  direction = side.away_from_dates()
  year = @year(fact.start(direction), side) else return
  @tighten(facts, Date { context: fact.end(direction), side, year })
}

// Carries a date as far as it says anything new.
fn Limits.tighten(edit self, facts: Facts, date: Date) {
  Date { context, side, year } = date
  if @cover(context, side, year) { return }
  direction = side.away_from_dates()
  @years[(context, side)] = year
  var pending: List<Context> = [context]
  while pending.pop() is some(next) {
    for fact in facts.leaving(next, direction) {
      end = fact.end(direction)
      if @cover(end, side, year) { continue }
      @years[(end, side)] = year
      pending.push(end)
    }
  }
}
