// Looks up the dates that stand on one context, without going through all of the site's.
import ./dates { Date, Side, Year }
import ./facts { Context }

pub type Finds {
  years: Map<(Context, Side), Set<Year>>,
  counts: Map<(Side, Year), Int>,  // How many contexts have each date.
}

pub spec fn Finds.has(self, date: Date) -> Bool {
  @years.get((date.context, date.side)) is some(years) and years.has(date.year)
}

pub spec fn Finds.are_just(self, dates: Set<Date>) -> Bool {
  every date: Date { @has(date) == dates.has(date) }
}

pub fn Finds.new() -> Finds { Finds { years: Map(), counts: Map() } }

pub fn Finds.add(edit self, date: Date) {
  claim every other: Date { @has(other) == (other == date or (old self).has(other)) }

  if @years.get_or_insert((date.context, date.side), Set()).add(date.year) {
    @counts.increment((date.side, date.year))
  }
}

pub fn Finds.remove(edit self, date: Date) {
  claim every other: Date { @has(other) == (other != date and (old self).has(other)) }

  edit years = @years.get((date.context, date.side)) else return
  if years.swap_remove(date.year) { @counts[(date.side, date.year)] -= 1 }
  if years.is_empty() { _ = @years.swap_remove((date.context, date.side)) }
}

pub fn Finds.on(self, context: Context) -> Set<Date> {
  claim every date: Date { result.has(date) == (@has(date) and date.context == context) }

  Set.of(@on_side(context, :from) + @on_side(context, :by))
}

fn Finds.on_side(self, context: Context, side: Side) -> List<Date> {
  claim every date: Date {
    result.has(date) == (@has(date) and date.context == context and date.side == side)
  }

  years = @years.get((context, side)) else return []
  years.keys().map(year => Date { context, side, year })
}

// Whether any context has such a date. It only picks the quicker of two searches, so it has no
// claim.
pub fn Finds.has_year(self, side: Side, year: Year) -> Bool {
  @counts.get((side, year)) is some(count) and count > 0
}

// The tightest of a context's own dates on one side. It adds what that cost to `work`.
pub fn Finds.tightest(self, context: Context, side: Side, edit work: Int) -> Year? {
  claim if result is some(year) { @has(Date { context, side, year }) }
  claim every year: Year {
    if @has(Date { context, side, year }) { side.covers(result, year) }
  }

  years = try @years.get((context, side))
  work += years.size
  var tightest: Year? = none
  for year in years {
    invariant every done in years { _rest.has(done) or side.covers(tightest, done) }

    if not side.covers(tightest, year) { tightest = year }
  }

  tightest
}
