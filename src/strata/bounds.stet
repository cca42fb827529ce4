// Finds a context's bound, and the evidence for it, from the records that stand.
part of sequence

// Adds what its searches cost to `work`.
fn Sequence.find_bound(self, context: Context, side: Side, edit work: Int) -> Bound? {
  claim if result is some(bound) { is_evidence(@facts, @dates, context, side, bound) }
  claim if result is none { is_bound(@facts, @dates, context, side, none) }

  proof limits_cover_bounds(@limits, @facts, @dates)

  // No date is tighter than the limit, so the search can stop at the first one that meets it.
  limit = try @limits.year(context, side)
  if @date_index.has_year(side, limit)
      and @nearest_date(context, side, limit, edit work) is some(bound) {
    return bound
  }

  // The limit came from a record that has been withdrawn, or has run ahead of the dates.
  year = try @tightest_year(context, side, edit work)
  @nearest_date(context, side, year, edit work)
}

// A context that's waiting to be searched, with its limit and how many were found before it.
data Lead { context: Context, side: Side, limit: Year, order: Size }

fn comes_first(a: Lead, b: Lead) -> Bool {
  if a.limit == b.limit { a.order < b.order } else { a.side.covers(a.limit, b.limit) }
}

// Follows the tightest limits first, and drops those that can't beat the best date so far. So it
// only goes as far as the limits are too tight.
fn Sequence.tightest_year(self, context: Context, side: Side, edit work: Int) -> Year? {
  claim is_bound(@facts, @dates, context, side, result)

  proof limits_cover_bounds(@limits, @facts, @dates)
  proof chaining.chain_is_evidence(@facts, [], context, context)
  direction = side.toward_dates()
  var best: Year? = none, found = Set.of([context]), leads = Heap<Lead>()
  leads.push(Lead { context, side, limit: try @limits.year(context, side), order: 0 }, comes_first)
  while leads.pop(comes_first) is some(next) {
    invariant found.has(context)
    invariant if best is some(year) { is_given(@facts, @dates, context, side, year) }
    invariant every lead in leads.items() { is_sound(@facts, @limits, context, side, lead) }
    invariant every other in found {
      is_searched(@facts, @dates, side, best, found, other)
        or is_beaten(@limits, side, best, other)
        or any lead in leads.items() { lead.context == other }
    }

    if side.covers(best, next.limit) {
      // This step makes the proof much quicker.
      prove is_beaten(@limits, side, best, next.context)
      continue
    }

    if @date_index.tightest(next.context, side, edit work) is some(year)
        and not side.covers(best, year) {
      best = year
    }

    leaving = @facts.lend_leaving(next.context, direction)
    work += 1 + leaving.size
    for fact in leaving {
      invariant every done in leaving { _rest.has(done) or found.has(done.end(direction)) }
      invariant every lead in leads.items() { is_sound(@facts, @limits, context, side, lead) }
      invariant every other in found {
        other == next.context
          or is_searched(@facts, @dates, side, best, found, other)
          or is_beaten(@limits, side, best, other)
          or any lead in leads.items() { lead.context == other }
      }

      end = fact.end(direction)
      if found.add(end) and @limits.year(end, side) is some(limit) {
        proof chaining.one_more_fact(@facts, context, fact, context)
        leads.push(Lead { context: end, side, limit, order: found.size - 1 }, comes_first)
      }
    }
  }

  prove every date: Date, trail: Trail {
    if @dates.has(date) and date.side == side and carries(@facts, trail.facts, date, context) {
      side.covers(best, date.year)
    }
  } by {
    no_date_is_missed(@facts, @dates, @limits, best, found, trail.facts, date, context)
  }

  best
}

// Of the dates that give a context this year, the one with the shortest chain.
fn Sequence.nearest_date(self, context: Context, side: Side, year: Year, edit work: Int) -> Bound? {
  claim if result is some(bound) {
    bound.date.side == side
      and bound.date.year == year
      and is_nearest(@facts, @dates, context, bound)
  }

  claim if result is none {
    every date in @dates {
      not (date.side == side and date.year == year and bears_on(@facts, date, context))
    }
  }

  scope = Scope.carrying(@limits, side, year)
  prove every date: Date, trail: Trail {
    if @dates.has(date)
        and date.side == side
        and date.year == year
        and carries(@facts, trail.facts, date, context) {
      is_way(@facts, scope, side.toward_dates(), trail.facts, context, date.context)
    }
  } by {
    chains_pass_limits_on(@limits, @facts, trail.facts, date, context)
  }

  (dated, chain) = try find_nearest(
    @facts,
    scope,
    context,
    side.toward_dates(),
    edit work,
    other => @dates.has(Date { context: other, side, year }),
  )

  Bound { date: Date { context: dated, side, year }, chain }
}

// A date of this side and year stands, and bears on this context.
spec fn is_given(facts: Facts, dates: Set<Date>, context: Context, side: Side, year: Year) -> Bool {
  any date in dates {
    date.side == side and date.year == year and bears_on(facts, date, context)
  }
}

// The lead has its context's limit, and a date there would bear on the origin.
spec fn is_sound(facts: Facts, limits: Limits, origin: Context, side: Side, lead: Lead) -> Bool {
  lead.side == side
    and limits.year(lead.context, side) == lead.limit
    and reaches(facts, lead.context, side, origin)
}

// The context's limit is no tighter than the best year.
spec fn is_beaten(limits: Limits, side: Side, best: Year?, context: Context) -> Bool {
  if limits.year(context, side) is some(limit) { side.covers(best, limit) }
}

// None of the context's own dates is tighter than the best year, and its neighbors have been found.
spec fn is_searched(
  facts: Facts,
  dates: Set<Date>,
  side: Side,
  best: Year?,
  found: Set<Context>,
  context: Context,
) -> Bool {
  direction = side.toward_dates()
  every date in dates {
    if date.context == context and date.side == side { side.covers(best, date.year) }
  }
    and every fact: Fact {
      if facts.has(fact) and fact.start(direction) == context { found.has(fact.end(direction)) }
    }
}

// A chain passes through searched contexts until it reaches its date, or a limit that's beaten.
proof fn no_date_is_missed(
  facts: Facts,
  dates: Set<Date>,
  limits: Limits,
  best: Year?,
  found: Set<Context>,
  chain: [Fact],
  date: Date,
  context: Context,
) {
  require limits.hold_for(facts, dates), dates.has(date), carries(facts, chain, date, context)
  require found.has(context)
  require every other in found {
    is_beaten(limits, date.side, best, other)
      or is_searched(facts, dates, date.side, best, found, other)
  }

  claim date.side.covers(best, date.year)
  decreases chain.size

  chains_pass_limits_on(limits, facts, chain, date, context)
  if chain.size == 0 or is_beaten(limits, date.side, best, context) { return }
  last = chain.size - 1
  match date.side {
    :from =>
      no_date_is_missed(facts, dates, limits, best, found, chain[..last], date, chain[last].from)
    :by => no_date_is_missed(facts, dates, limits, best, found, chain[1..], date, chain[0].to)
  }
}
