// What it means to renumber a context. The library's claims are written in these terms.
import ./dates { Date }
import ./facts { Context, Fact, Facts }

pub spec fn number_after(context: Context, old_number: Context, new_number: Context) -> Context {
  if context == old_number { new_number } else { context }
}

pub spec fn fact_after(fact: Fact, old_number: Context, new_number: Context) -> Fact {
  Fact {
    from: number_after(fact.from, old_number, new_number),
    relation: fact.relation,
    to: number_after(fact.to, old_number, new_number),
  }
}

pub spec fn date_after(date: Date, old_number: Context, new_number: Context) -> Date {
  Date { ..date, context: number_after(date.context, old_number, new_number) }
}

// Whether the renumbering turns one of the facts into this one.
pub spec fn yields_fact(
  facts: Facts,
  old_number: Context,
  new_number: Context,
  fact: Fact,
) -> Bool {
  any source: Fact {
    facts.has(source) and fact_after(source, old_number, new_number) == fact
  }
}

pub spec fn yields_date(
  dates: Set<Date>,
  old_number: Context,
  new_number: Context,
  date: Date,
) -> Bool {
  any source: Date {
    dates.has(source) and date_after(source, old_number, new_number) == date
  }
}

// Every fact still stands, with the new number for the old one, and there are no others.
pub spec fn are_facts_renumbered(
  before: Facts,
  after: Facts,
  old_number: Context,
  new_number: Context,
) -> Bool {
  every fact: Fact {
    after.has(fact) == yields_fact(before, old_number, new_number, fact)
  }
}

pub spec fn are_dates_renumbered(
  before: Set<Date>,
  after: Set<Date>,
  old_number: Context,
  new_number: Context,
) -> Bool {
  every date: Date {
    after.has(date) == yields_date(before, old_number, new_number, date)
  }
}
