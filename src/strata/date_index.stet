// Looks up the dates that stand on one context, without going through all of the site's.
//
// The set of dates lies outside its index, because callers read `Sequence.dates` as a plain Set. So
// each change here takes that set and changes both, and nothing else should edit it.
import ./dates { Date, Side, Year }
import ./facts { Context }
import ./renumbering { are_dates_renumbered, date_after }

pub type DateIndex {
  years: Map<(Context, Side), Set<Year>>,
  counts: Map<(Side, Year), Int>,  // How many contexts have each date.
}

pub spec fn DateIndex.has(self, date: Date) -> Bool {
  @years.get((date.context, date.side)) is some(years) and years.has(date.year)
}

pub spec fn DateIndex.lists_just(self, dates: Set<Date>) -> Bool {
  every date: Date { @has(date) == dates.has(date) }
}

pub fn DateIndex.new() -> DateIndex { DateIndex { years: Map(), counts: Map() } }

pub fn DateIndex.add(edit self, edit dates: Set<Date>, date: Date) {
  proved require @lists_just(dates)
  claim @lists_just(dates)
  claim every other: Date {
    dates.has(other) == (other == date or (old dates).has(other))
  }

  dates.add(date)
  if @years.get_or_insert((date.context, date.side), Set()).add(date.year) {
    @counts.increment((date.side, date.year))
  }
}

pub fn DateIndex.remove(edit self, edit dates: Set<Date>, date: Date) {
  proved require @lists_just(dates)
  claim @lists_just(dates)
  claim every other: Date {
    dates.has(other) == (other != date and (old dates).has(other))
  }

  dates.swap_remove(date)
  edit years = @years.get((date.context, date.side)) else return
  if years.swap_remove(date.year) { @counts[(date.side, date.year)] -= 1 }
  if years.is_empty() { _ = @years.swap_remove((date.context, date.side)) }
}

// Moves one context's dates to another. Dates that become the same are kept once.
pub fn DateIndex.renumber(
  edit self,
  edit dates: Set<Date>,
  old_number: Context,
  new_number: Context,
) {
  proved require @lists_just(dates)
  claim @lists_just(dates)
  claim are_dates_renumbered(old dates, dates, old_number, new_number)

  moved = @on(old_number)
  for date in moved {
    invariant @lists_just(dates)
    invariant every other: Date {
      dates.has(other)
        == ((old dates).has(other) and (other.context != old_number or _rest.has(other)))
    }

    @remove(edit dates, date)
  }

  for date in moved {
    invariant @lists_just(dates)
    invariant every other: Date {
      source = Date { ..other, context: old_number }
      dates.has(other)
        == (((old dates).has(other) and other.context != old_number)
          or (other.context == new_number and moved.has(source) and not _rest.has(source)))
    }

    @add(edit dates, Date { ..date, context: new_number })
  }

  prove every date: Date {
    if (old dates).has(date) { dates.has(date_after(date, old_number, new_number)) }
  }
}

fn DateIndex.on(self, context: Context) -> Set<Date> {
  claim every date: Date { result.has(date) == (@has(date) and date.context == context) }

  Set.of(@on_side(context, :from) + @on_side(context, :by))
}

fn DateIndex.on_side(self, context: Context, side: Side) -> List<Date> {
  claim every date: Date {
    result.has(date) == (@has(date) and date.context == context and date.side == side)
  }

  years = @years.get((context, side)) else return []
  years.keys().map(year => Date { context, side, year })
}

// Whether any context has such a date. It only picks the quicker of two searches, so it has no
// claim.
pub fn DateIndex.has_year(self, side: Side, year: Year) -> Bool {
  @counts.get((side, year)) is some(count) and count > 0
}

// The tightest of a context's own dates on one side. It adds what that cost to `work`.
pub fn DateIndex.tightest(self, context: Context, side: Side, edit work: Int) -> Year? {
  claim if result is some(year) { @has(Date { context, side, year }) }
  claim every year: Year {
    if @has(Date { context, side, year }) { side.covers(result, year) }
  }

  years = try @years.get((context, side))
  work += years.size
  var tightest: Year? = none
  for year in years {
    invariant every done in years { _rest.has(done) or side.covers(tightest, done) }

    if not side.covers(tightest, year) { tightest = year }
  }

  tightest
}
