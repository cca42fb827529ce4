// The dates that finds give to contexts, and the bounds that follow from them.
import ./facts { Context, Direction, Fact }
import ./finds { Finds }
import ./renumbering { are_dates_renumbered, date_after }

pub const max_year = 9_999_999

// Negative for BC.
pub type Year = Int where -max_year <= it <= max_year

// Whether a context was formed in a year or later, or in a year or earlier.
pub type Side = from | by

pub data Date { context: Context, side: Side, year: Year }

pub fn formed_from(context: Context, year: Year) -> Date { Date { context, side: :from, year } }

pub fn formed_by(context: Context, year: Year) -> Date { Date { context, side: :by, year } }

// A context's bound is the year of this date. The chain joins the two contexts, earliest first, and
// is empty if the date is on the context itself.
pub data Bound { date: Date, chain: List<Fact> }

pub fn Side.opposite(self) -> Side {
  match self {
    :from => :by
    :by => :from
  }
}

// The way to the dates that set a bound.
pub fn Side.toward_dates(self) -> Direction {
  match self {
    :from => :down
    :by => :up
  }
}

pub fn Side.away_from_dates(self) -> Direction { @opposite().toward_dates() }

// Greater for a year that says more.
pub fn Side.tightness(self, year: Year) -> Int {
  match self {
    :from => year
    :by => -year
  }
}

// Whether there's a bound, and it says at least as much as this year does.
pub fn Side.covers(self, bound: Year?, year: Year) -> Bool {
  bound is some(known) and @tightness(known) >= @tightness(year)
}

// Whether the date leaves no year for a context whose bound on the other side is `opposite`.
pub fn Date.rules_out(self, opposite: Year) -> Bool {
  @side.tightness(@year) > @side.tightness(opposite)
}

// Moves one context's dates to another. Dates that become the same are kept once.
pub fn renumber_dates(
  edit dates: Set<Date>,
  edit finds: Finds,
  old_number: Context,
  new_number: Context,
) {
  proved require finds.are_just(dates)
  claim finds.are_just(dates)
  claim are_dates_renumbered(old dates, dates, old_number, new_number)

  moved = finds.on(old_number)
  for date in moved {
    invariant finds.are_just(dates)
    invariant every other: Date {
      dates.has(other)
        == ((old dates).has(other) and (other.context != old_number or _rest.has(other)))
    }

    dates.swap_remove(date)  // `remove_all` would go through all of the site's dates.
    finds.remove(date)
  }

  for date in moved {
    invariant finds.are_just(dates)
    invariant every other: Date {
      source = Date { ..other, context: old_number }
      dates.has(other)
        == (((old dates).has(other) and other.context != old_number)
          or (other.context == new_number and moved.has(source) and not _rest.has(source)))
    }

    dates.add(Date { ..date, context: new_number })
    finds.add(Date { ..date, context: new_number })
  }

  prove every date: Date {
    if (old dates).has(date) { dates.has(date_after(date, old_number, new_number)) }
  }
}
