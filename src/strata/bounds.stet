// Finds a context's bound, and the evidence for it, from the records that stand.
import ./dates { Bound, Date, Side, Year }
import ./facts { Context, Facts }
import ./search { find_nearest, reachable }

pub fn find_bound(facts: Facts, dates: Set<Date>, context: Context, side: Side) -> Bound? {
  year = try tightest_year(facts, dates, context, side)
  nearest_date(facts, dates, context, side, year)
}

fn tightest_year(facts: Facts, dates: Set<Date>, context: Context, side: Side) -> Year? {
  reached = reachable(facts, context, side.toward_dates())
  var tightest: Year? = none
  for date in dates {
    if date.side != side or not reached.has(date.context) { continue }
    if tightest is some(year) and side.tightness(year) >= side.tightness(date.year) { continue }
    tightest = date.year
  }

  tightest
}

// Of the dates that give a context this year, the one with the shortest chain.
fn nearest_date(
  facts: Facts,
  dates: Set<Date>,
  context: Context,
  side: Side,
  year: Year,
) -> Bound? {
  (dated, chain) = try find_nearest(facts, context, side.toward_dates(), other => {
    dates.has(Date { context: other, side, year })
  })

  Bound { date: Date { context: dated, side, year }, chain }
}
