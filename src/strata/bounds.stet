// Finds a context's bound, and the evidence for it, from the records that stand.
import ./dates { Bound, Date, Side, Year }
import ./dating { bears_on, is_bound, is_evidence, is_nearest }
import ./facts { Context, Facts }
import ./limits { Limits, limits_cover_bounds }
import ./search { find_nearest, reachable }

// Adds what its searches cost to `work`.
pub fn find_bound(
  facts: Facts,
  dates: Set<Date>,
  limits: Limits,
  context: Context,
  side: Side,
  edit work: Int,
) -> Bound? {
  proved require limits.hold_for(facts, dates)
  claim if result is some(bound) { is_evidence(facts, dates, context, side, bound) }
  claim if result is none { is_bound(facts, dates, context, side, none) }

  proof limits_cover_bounds(limits, facts, dates)

  // No date is tighter than the limit, so the search can stop at the first one that meets it.
  limit = try limits.year(context, side)
  if nearest_date(facts, dates, context, side, limit, edit work) is some(bound) { return bound }

  // The limit came from a record that has been withdrawn.
  year = try tightest_year(facts, dates, context, side)
  nearest_date(facts, dates, context, side, year, edit work)
}

fn tightest_year(facts: Facts, dates: Set<Date>, context: Context, side: Side) -> Year? {
  claim is_bound(facts, dates, context, side, result)

  reached = reachable(facts, context, side.toward_dates())
  var tightest: Year? = none
  for date in dates {
    if date.side != side or not reached.has(date.context) { continue }
    if tightest is some(year) and side.tightness(year) >= side.tightness(date.year) { continue }
    tightest = date.year
  }

  tightest
}

// Of the dates that give a context this year, the one with the shortest chain.
fn nearest_date(
  facts: Facts,
  dates: Set<Date>,
  context: Context,
  side: Side,
  year: Year,
  edit work: Int,
) -> Bound? {
  claim if result is some(bound) {
    bound.date.side == side and bound.date.year == year and is_nearest(facts, dates, context, bound)
  }

  claim if result is none {
    every date in dates {
      not (date.side == side and date.year == year and bears_on(facts, date, context))
    }
  }

  (dated, chain) = try find_nearest(facts, context, side.toward_dates(), edit work, other => {
    dates.has(Date { context: other, side, year })
  })

  Bound { date: Date { context: dated, side, year }, chain }
}
