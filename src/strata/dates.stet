// The dates that finds give to contexts, and the bounds that follow from them.
import ./facts { Context, Direction, Fact }

pub const max_year = 9_999_999

// Negative for BC.
pub type Year = Int where -max_year <= it <= max_year

// Whether a context was formed in a year or later, or in a year or earlier.
pub type Side = from | by

pub data Date { context: Context, side: Side, year: Year }

pub fn formed_from(context: Context, year: Year) -> Date { Date { context, side: :from, year } }

pub fn formed_by(context: Context, year: Year) -> Date { Date { context, side: :by, year } }

// A context's bound is the year of this date. The chain joins the two contexts, earliest first, and
// is empty if the date is on the context itself.
pub data Bound { date: Date, chain: List<Fact> }

pub fn Side.opposite(self) -> Side {
  match self {
    :from => :by
    :by => :from
  }
}

// The way to the dates that set a bound.
pub fn Side.toward_dates(self) -> Direction {
  match self {
    :from => :down
    :by => :up
  }
}

pub fn Side.away_from_dates(self) -> Direction { @opposite().toward_dates() }

// Greater for a year that says more.
pub fn Side.tightness(self, year: Year) -> Int {
  match self {
    :from => year
    :by => -year
  }
}

// Whether there's a bound, and it says at least as much as this year does.
pub fn Side.covers(self, bound: Year?, year: Year) -> Bool {
  bound is some(known) and @tightness(known) >= @tightness(year)
}

// Whether the date leaves no year for a context whose bound on the other side is `opposite`.
pub fn Date.rules_out(self, opposite: Year) -> Bool {
  @side.tightness(@year) > @side.tightness(opposite)
}
