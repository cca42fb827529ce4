// Proofs about which changes put a from bound above a by bound. There's no code here.
import ../chains { Trail, adds_record, has_equations_both_ways, is_chain, leads_to, precedes }
import ../dates { Date, Year }
import ../dating {
  bears_on, clash, has_no_clash, is_bound, rule_out_date, rule_out_fact, rule_out_order,
}
import ../facts { Context, Fact, Facts, equation }
import ../renumbering {
  are_dates_renumbered, are_facts_renumbered, date_after, fact_after, number_after,
}
import ./chaining
import ./renumbered

// What has_no_clash means for the bounds that a user sees.
pub proof fn a_clash_is_crossed_bounds(
  facts: Facts,
  dates: Set<Date>,
  context: Context,
  from: Year,
  by: Year,
) {
  require is_bound(facts, dates, context, :from, from), is_bound(facts, dates, context, :by, by)
  claim (from > by) == rule_out_order(facts, dates, context, context)
}

// A fact is ruled out just when adding it would leave some context with no possible year.
pub proof fn only_harmful_facts_are_ruled_out(
  before: Facts,
  after: Facts,
  dates: Set<Date>,
  added: Fact,
) {
  require has_no_clash(before, dates), adds_record(before, after, added)
  claim rule_out_fact(before, dates, added) == not has_no_clash(after, dates)

  (a, b) = (added.from, added.to)
  more_facts_lead_further(before, after)
  prove if rule_out_order(before, dates, a, b) { rule_out_order(after, dates, b, b) } by {
    prove every date: Date {
      if leads_to(after, date.context, a) { leads_to(after, date.context, b) }
    } by {
      chaining.one_more_fact(after, date.context, added, b)
    }
  }

  prove if added.relation == :same_as and rule_out_order(before, dates, b, a) {
    rule_out_order(after, dates, a, a)
  } by {
    prove every date: Date {
      if leads_to(after, date.context, b) { leads_to(after, date.context, a) }
    } by {
      chaining.one_more_fact(after, date.context, equation(b, a), a)
    }
  }

  prove every from: Context, to: Context, trail: Trail {
    if is_chain(after, trail.facts, from, to) { leads_with(before, added, from, to) }
  } by {
    new_chains_use_the_record(before, after, added, trail.facts, from, to)
  }

  prove every context: Context, from: Date, by: Date {
    if dates.has(from)
        and dates.has(by)
        and clash(from, by)
        and bears_on(after, from, context)
        and bears_on(after, by, context) {
      rule_out_fact(before, dates, added)
    }
  } by {
    chaining.order_is_transitive(after, from.context, context, by.context)
    chaining.chain_is_evidence(before, [], by.context, by.context)
  }
}

// The same holds for a date.
pub proof fn only_harmful_dates_are_ruled_out(
  facts: Facts,
  before: Set<Date>,
  after: Set<Date>,
  added: Date,
) {
  require has_no_clash(facts, before)
  require every date: Date { after.has(date) == (before.has(date) or date == added) }
  claim rule_out_date(facts, before, added) == not has_no_clash(facts, after)

  chaining.chain_is_evidence(facts, [], added.context, added.context)

  prove every context: Context, from: Date, by: Date {
    if after.has(from)
        and after.has(by)
        and clash(from, by)
        and bears_on(facts, from, context)
        and bears_on(facts, by, context) {
      rule_out_date(facts, before, added)
    }
  } by {
    chaining.order_is_transitive(facts, from.context, context, by.context)
  }
}

// Renumbering a to b would leave some context with no possible year just when equating them would.
pub proof fn only_harmful_renumberings_are_ruled_out(
  before: Facts,
  after: Facts,
  dates_before: Set<Date>,
  dates_after: Set<Date>,
  a: Context,
  b: Context,
) {
  require has_no_clash(before, dates_before)
  require are_facts_renumbered(before, after, a, b),
    are_dates_renumbered(dates_before, dates_after, a, b)
  claim rule_out_fact(before, dates_before, equation(a, b)) == not has_no_clash(after, dates_after)

  prove if rule_out_fact(before, dates_before, equation(a, b)) {
    rule_out_order(after, dates_after, b, b)
  } by {
    renumbered.renumbering_keeps_order(before, after, a, b)
    prove every date: Date {
      if dates_before.has(date) and (bears_on(before, date, a) or bears_on(before, date, b)) {
        dates_after.has(date_after(date, a, b)) and bears_on(after, date_after(date, a, b), b)
      }
    }
  }

  prove every from: Context, to: Context, trail: Trail {
    if is_chain(after, trail.facts, number_after(from, a, b), number_after(to, a, b)) {
      leads_with(before, equation(a, b), from, to)
    }
  } by {
    renumbered_chains_use_the_equation(before, after, a, b, trail.facts, from, to)
  }

  prove every context: Context, from: Date, by: Date {
    if dates_before.has(from)
        and dates_before.has(by)
        and clash(from, by)
        and bears_on(after, date_after(from, a, b), context)
        and bears_on(after, date_after(by, a, b), context) {
      rule_out_fact(before, dates_before, equation(a, b))
    }
  } by {
    chaining.order_is_transitive(
      after,
      number_after(from.context, a, b),
      context,
      number_after(by.context, a, b),
    )
    chaining.chain_is_evidence(before, [], by.context, by.context)
  }
}

pub proof fn withdrawing_makes_no_clash(before: Facts, after: Facts, dates: Set<Date>) {
  require has_no_clash(before, dates),
    every fact: Fact {
      if after.has(fact) { before.has(fact) }
    }

  claim has_no_clash(after, dates)
}

// Equated contexts have the same bounds, so theirs can't clash.
pub proof fn clashing_contexts_are_apart(
  facts: Facts,
  dates: Set<Date>,
  earlier: Context,
  later: Context,
) {
  require has_no_clash(facts, dates), has_equations_both_ways(facts)
  claim if rule_out_order(facts, dates, earlier, later) and leads_to(facts, later, earlier) {
    precedes(facts, later, earlier)
  }

  if not rule_out_order(facts, dates, earlier, later) { return }
  chaining.equality_is_an_equivalence(facts)
  prove not leads_to(facts, earlier, later) by {
    prove every date: Date {
      if leads_to(facts, earlier, later) and leads_to(facts, date.context, earlier) {
        leads_to(facts, date.context, later)
      }
    } by {
      chaining.order_is_transitive(facts, date.context, earlier, later)
    }
  }
}

proof fn more_facts_lead_further(fewer: Facts, more: Facts) {
  require every fact: Fact {
    if fewer.has(fact) { more.has(fact) }
  }

  claim every from: Context, to: Context {
    if leads_to(fewer, from, to) { leads_to(more, from, to) }
  }
}

// The facts lead from one context to the other, if they may use the added record once.
spec fn leads_with(facts: Facts, added: Fact, from: Context, to: Context) -> Bool {
  leads_to(facts, from, to)
    or (leads_to(facts, from, added.from) and leads_to(facts, added.to, to))
    or (added.relation == :same_as
      and leads_to(facts, from, added.to)
      and leads_to(facts, added.from, to))
}

proof fn new_chains_use_the_record(
  before: Facts,
  after: Facts,
  added: Fact,
  chain: [Fact],
  from: Context,
  to: Context,
) {
  require adds_record(before, after, added), is_chain(after, chain, from, to)
  claim leads_with(before, added, from, to)
  decreases chain.size

  chaining.chain_is_evidence(before, [], from, from)
  if chain.size == 0 { return }
  first = chain[0]
  new_chains_use_the_record(before, after, added, chain[1..], first.to, to)
  if before.has(first) {
    chaining.one_more_fact(before, from, first, to)
    chaining.one_more_fact(before, from, first, added.from)
    chaining.one_more_fact(before, from, first, added.to)
  }
}

proof fn renumbered_chains_use_the_equation(
  before: Facts,
  after: Facts,
  a: Context,
  b: Context,
  chain: [Fact],
  from: Context,
  to: Context,
) {
  require are_facts_renumbered(before, after, a, b)
  require is_chain(after, chain, number_after(from, a, b), number_after(to, a, b))
  claim leads_with(before, equation(a, b), from, to)
  decreases chain.size

  chaining.chain_is_evidence(before, [], from, from)
  chaining.chain_is_evidence(before, [], to, to)
  if chain.size == 0 { return }
  prove every first: Fact {
    if before.has(first) and fact_after(first, a, b) == chain[0] {
      leads_with(before, equation(a, b), from, to)
    }
  } by {
    renumbered_chains_use_the_equation(before, after, a, b, chain[1..], first.to, to)
    chaining.one_more_fact(before, from, first, to)
    chaining.one_more_fact(before, from, first, a)
    chaining.one_more_fact(before, from, first, b)
  }
}
