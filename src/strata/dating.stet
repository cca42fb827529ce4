// What it means for dates to bound a context. The library's claims are written in these terms.
import ./chains { Trail, is_chain, leads_to }
import ./dates { Bound, Date, Side, Year }
import ./facts { Context, Fact, Facts }

// A from date bears on its context, on those equated with it and on all that's later. A by date
// bears on all that's earlier instead.
pub spec fn bears_on(facts: Facts, date: Date, context: Context) -> Bool {
  reaches(facts, date.context, date.side, context)
}

// Any date on this side of `source` would bear on the context.
pub spec fn reaches(facts: Facts, source: Context, side: Side, context: Context) -> Bool {
  match side {
    :from => leads_to(facts, source, context)
    :by => leads_to(facts, context, source)
  }
}

// The greatest from year or the least by year that bears on a context, or none if none does.
pub spec fn is_bound(
  facts: Facts,
  dates: Set<Date>,
  context: Context,
  side: Side,
  bound: Year?,
) -> Bool {
  every date in dates {
    if date.side == side and bears_on(facts, date, context) {
      bound is some(year) and if side == :from { date.year <= year } else { date.year >= year }
    }
  }
    and (bound is none or any date in dates {
      date.side == side and bears_on(facts, date, context) and bound == date.year
    })
}

// The chain shows that the date bears on the context.
pub spec fn carries(facts: Facts, chain: [Fact], date: Date, context: Context) -> Bool {
  match date.side {
    :from => is_chain(facts, chain, date.context, context)
    :by => is_chain(facts, chain, context, date.context)
  }
}

// A date that stands and a chain that carries it, where no date of that side and year has a shorter
// one.
pub spec fn is_nearest(facts: Facts, dates: Set<Date>, context: Context, bound: Bound) -> Bool {
  dates.has(bound.date)
    and carries(facts, bound.chain, bound.date, context)
    and every date: Date, trail: Trail {
      if dates.has(date)
          and date.side == bound.date.side
          and date.year == bound.date.year
          and carries(facts, trail.facts, date, context) {
        bound.chain.size <= trail.facts.size
      }
    }
}

pub spec fn is_evidence(
  facts: Facts,
  dates: Set<Date>,
  context: Context,
  side: Side,
  bound: Bound,
) -> Bool {
  bound.date.side == side
    and is_bound(facts, dates, context, side, bound.date.year)
    and is_nearest(facts, dates, context, bound)
}

// No context can have both dates.
pub spec fn clash(from: Date, by: Date) -> Bool {
  from.side == :from and by.side == :by and from.year > by.year
}

// A new date clashes with one that bears on its context.
pub spec fn rule_out_date(facts: Facts, dates: Set<Date>, added: Date) -> Bool {
  any date in dates {
    bears_on(facts, date, added.context) and (clash(added, date) or clash(date, added))
  }
}

// The from bound of `earlier` is greater than the by bound of `later`.
pub spec fn rule_out_order(
  facts: Facts,
  dates: Set<Date>,
  earlier: Context,
  later: Context,
) -> Bool {
  any from: Date, by: Date {
    dates.has(from)
      and dates.has(by)
      and clash(from, by)
      and bears_on(facts, from, earlier)
      and bears_on(facts, by, later)
  }
}

pub spec fn rule_out_fact(facts: Facts, dates: Set<Date>, added: Fact) -> Bool {
  rule_out_order(facts, dates, added.from, added.to)
    or (added.relation == :same_as and rule_out_order(facts, dates, added.to, added.from))
}

// No context's from bound is greater than its by bound.
pub spec fn has_no_clash(facts: Facts, dates: Set<Date>) -> Bool {
  every context: Context { not rule_out_order(facts, dates, context, context) }
}

// The from bound of `earlier` and the by bound of `later`, where the first is the greater.
pub spec fn are_clashing_bounds(
  facts: Facts,
  dates: Set<Date>,
  earlier: Context,
  later: Context,
  from: Bound,
  by: Bound,
) -> Bool {
  is_evidence(facts, dates, earlier, :from, from)
    and is_evidence(facts, dates, later, :by, by)
    and from.date.year > by.date.year
}
