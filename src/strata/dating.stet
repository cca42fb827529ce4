// What it means for dates to bound a context. The library's claims are written in these terms.
import ./chains { leads_to }
import ./dates { Date }
import ./facts { Context, Facts }

// A from date bears on its context, on those equated with it and on all that's later. A by date
// bears on all that's earlier instead.
pub spec fn bears_on(facts: Facts, date: Date, context: Context) -> Bool {
  match date.side {
    :from => leads_to(facts, date.context, context)
    :by => leads_to(facts, context, date.context)
  }
}

// No context can have both dates.
pub spec fn clash(from: Date, by: Date) -> Bool {
  from.side == :from and by.side == :by and from.year > by.year
}

// A new date clashes with one that bears on its context.
pub spec fn rule_out_date(facts: Facts, dates: Set<Date>, added: Date) -> Bool {
  any date in dates {
    bears_on(facts, date, added.context) and (clash(added, date) or clash(date, added))
  }
}

// The from bound of `earlier` is greater than the by bound of `later`.
pub spec fn rule_out_order(
  facts: Facts,
  dates: Set<Date>,
  earlier: Context,
  later: Context,
) -> Bool {
  any from: Date, by: Date {
    dates.has(from)
      and dates.has(by)
      and clash(from, by)
      and bears_on(facts, from, earlier)
      and bears_on(facts, by, later)
  }
}
