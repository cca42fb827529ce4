// The order of an excavation's contexts. This is the library's main module.
//
// A Sequence stores what the excavators recorded. Every order is worked out from those facts
// when it's asked for, so nothing that was inferred can outlive the facts behind it. Its date
// index, levels and limits only make it quick to find a bound, or to see that a new record fits.
part bounds, proofs/sequence

import ./chains {
  Trail, adds_record, are_one, has_detour, has_equations_both_ways, has_no_loop, is_same_record,
  is_shortest_chain, is_shortest_detour, is_shortest_ordering, leads_to, precedes, removes_record,
}
import ./date_index { DateIndex }
import ./dates { Bound, Date, Side, Year }
import ./dating {
  are_clashing_bounds, bears_on, carries, has_no_clash, is_bound, is_evidence, is_nearest, reaches,
  rule_out_date, rule_out_fact, rule_out_order,
}
import ./facts { Context, Fact, Facts, equation, observation }
import ./levels { Levels, exact_slack, heights_survive_renumbering }
import ./limits { Limits, chains_pass_limits_on, limits_cover_bounds, limits_survive_renumbering }
import ./proofs/chaining
import ./proofs/clashes
import ./proofs/heights
import ./proofs/renumbered
import ./renumbering { are_dates_renumbered, are_facts_renumbered }
import ./search { Scope, find_chain, find_nearest, is_way }

// Why a change was refused. A refused change leaves the sequence as it was.
pub type Refusal =
  // The change would make a context earlier than itself. The chain is a shortest one that shows
  // it, earliest first, and is empty if a context was observed to be before itself.
  | contradicts(List<Fact>)
  // The new date is beyond this bound, which is on its context's other side.
  | contradicts_bound(Bound)
  // The change would carry the first of these, a from bound, to where the second, a by bound, is
  // less. Each is a bound of one of the change's two contexts.
  | contradicts_bounds(Bound, Bound)
  // These other equations would keep the two contexts together. The chain is a shortest one, and is
  // empty if a context was to be separated from itself.
  | still_equated(List<Fact>)
  | not_recorded

pub type Sequence {
  pub readonly contexts: Set<Context>,
  pub readonly facts: Facts,
  pub readonly dates: Set<Date>,  // These are only changed through their index.
  date_index: DateIndex,
  levels: Levels,
  limits: Limits,
}
  // No context is ever earlier than itself.
  claim has_no_loop(@facts)
  // No context's from bound is ever greater than its by bound.
  claim has_no_clash(@facts, @dates)
  claim has_equations_both_ways(@facts)
  claim @date_index.lists_just(@dates)
  claim @levels.agree_with(@facts)
  claim @limits.hold_for(@facts, @dates)
  claim every fact: Fact {
    if @facts.has(fact) { @contexts.has(fact.from) and @contexts.has(fact.to) }
  }
  claim every date in @dates { @contexts.has(date.context) }
  // No context is ever lost, though one may be given another number.
  claim every method except [renumber] {
    every context in old @contexts { @contexts.has(context) }
  }

// Only contexts and standing records count. The other fields depend on how those came about.
Sequence is Equal {
  fn equals(self, other: Self) -> Bool {
    claim result
      == (every context: Context { @contexts.has(context) == other.contexts.has(context) }
        and every fact: Fact { @facts.has(fact) == other.facts.has(fact) }
        and every date: Date { @dates.has(date) == other.dates.has(date) })

    @contexts == other.contexts and @facts == other.facts and @dates == other.dates
  }
}

// Everything is just as it was, except that a search for a bound may have renewed the limits.
pub spec fn Sequence.is_unchanged_from(self, before: Sequence) -> Bool {
  identical(@contexts, before.contexts)
    and identical(@facts, before.facts)
    and identical(@dates, before.dates)
    and identical(@date_index, before.date_index)
    and identical(@levels, before.levels)
}

spec fn adds_just(before: Set<Context>, after: Set<Context>, named: [Context]) -> Bool {
  every context: Context {
    after.has(context) == (before.has(context) or named.has(context))
  }
}

pub fn Sequence.new() -> Sequence {
  claim result.contexts.is_empty() and result.dates.is_empty()

  Sequence {
    contexts: Set(),
    facts: Facts.new(),
    dates: Set(),
    date_index: DateIndex.new(),
    levels: Levels.new(),
    limits: Limits.new(),
  }
}

// Only needed for a context that nothing is known about yet. Other changes add those that they
// name.
pub fn Sequence.add_context(edit self, context: Context) {
  claim adds_just(old @contexts, @contexts, [context]) and identical(@facts, old @facts)
  claim identical(@dates, old @dates)

  @contexts.add(context)
}

// Records that one context came before another, even if that already follows from other facts.
pub fn Sequence.observe(edit self, earlier: Context, later: Context) fails Refusal {
  spec makes_loop = leads_to(old @facts, later, earlier)
  claim fails == (makes_loop or rule_out_fact(old @facts, old @dates, observation(earlier, later)))
  claim if makes_loop {
    fails :contradicts(chain) and is_shortest_chain(@facts, chain, later, earlier)
  }

  claim if fails and not makes_loop {
    fails :contradicts_bounds(from, by)
      and are_clashing_bounds(@facts, @dates, earlier, later, from, by)
  }

  claim identical(@dates, old @dates)
  claim if fails { @is_unchanged_from(old self) }
  claim if succeeds { adds_just(old @contexts, @contexts, [earlier, later]) }
  claim if succeeds { adds_record(old @facts, @facts, observation(earlier, later)) }

  @make_room_for(observation(earlier, later))
  @record(observation(earlier, later))
}

// Declares two contexts to be parts of one deposit. Each keeps its own observations.
pub fn Sequence.equate(edit self, a: Context, b: Context) fails Refusal {
  spec makes_loop = precedes(old @facts, a, b) or precedes(old @facts, b, a)
  claim fails == (makes_loop or rule_out_fact(old @facts, old @dates, equation(a, b)))
  claim if makes_loop {
    fails :contradicts(chain)
      and (is_shortest_ordering(@facts, chain, a, b) or is_shortest_ordering(@facts, chain, b, a))
  }

  claim if fails and not makes_loop {
    fails :contradicts_bounds(from, by)
      and (are_clashing_bounds(@facts, @dates, a, b, from, by)
        or are_clashing_bounds(@facts, @dates, b, a, from, by))
  }

  claim identical(@dates, old @dates)
  claim if fails { @is_unchanged_from(old self) }
  claim if succeeds { adds_just(old @contexts, @contexts, [a, b]) }
  claim if succeeds { adds_record(old @facts, @facts, equation(a, b)) }

  @make_room_for(equation(a, b))
  @record(equation(a, b))
}

// Takes back one observation or equation. Whatever follows from the other facts stays.
pub fn Sequence.withdraw(edit self, withdrawn: Fact) fails Refusal {
  claim fails == not (old @facts).has(withdrawn)
  claim if fails { fails :not_recorded and identical(self, old self) }
  claim identical(@contexts, old @contexts) and identical(@dates, old @dates)
  claim if succeeds { removes_record(old @facts, @facts, withdrawn) }

  if not @facts.has(withdrawn) { fail :not_recorded }
  @facts.remove(withdrawn)
  if withdrawn.relation == :same_as { @facts.remove(equation(withdrawn.to, withdrawn.from)) }
  proof clashes.withdrawing_makes_no_clash(old @facts, @facts, @dates)
  proof heights.later_is_higher(@levels, @facts)
}

// Makes two equated contexts distinct again, by withdrawing their equation. If other equations
// would still join them, only the excavator knows which is wrong, so the change is refused.
pub fn Sequence.separate(edit self, a: Context, b: Context) fails Refusal {
  claim succeeds == (are_one(old @facts, a, b) and not has_detour(old @facts, a, b))
  claim if not are_one(old @facts, a, b) { fails :not_recorded }
  claim if has_detour(old @facts, a, b) {
    fails :still_equated(chain) and is_shortest_detour(@facts, chain, a, b)
  }

  claim if fails { identical(self, old self) }
  claim identical(@contexts, old @contexts) and identical(@dates, old @dates)
  claim if succeeds { not are_one(@facts, a, b) }
  claim if succeeds { removes_record(old @facts, @facts, equation(a, b)) }

  if find_chain(@facts, :equations_except(a, b), a, b) is some(chain) { fail :still_equated(chain) }

  proof chaining.chain_is_evidence(@facts, [equation(a, b)], a, b)
  @withdraw(equation(a, b))
}

// Records a date, even if a tighter one hides it.
pub fn Sequence.add_date(edit self, date: Date) fails Refusal {
  claim fails == rule_out_date(old @facts, old @dates, date)
  claim if fails {
    fails :contradicts_bound(bound)
      and is_evidence(
        @facts,
        @dates,
        date.context,
        if date.side == :from { :by } else { :from },
        bound,
      )
  }

  claim if fails { @is_unchanged_from(old self) }
  claim identical(@facts, old @facts)
  claim if succeeds { adds_just(old @contexts, @contexts, [date.context]) }
  claim if succeeds {
    every other: Date {
      @dates.has(other) == ((old @dates).has(other) or other == date)
    }
  }

  proof limits_cover_bounds(@limits, @facts, @dates)
  if not @limits.allow_date(date)
      and @ask_bound(date.context, date.side.opposite()) is some(bound)
      and date.rules_out(bound.date.year) {
    fail :contradicts_bound(bound)
  }

  @contexts.add(date.context)
  @limits.add_date(@facts, @dates, date)
  @date_index.add(edit @dates, date)
  proof clashes.only_harmful_dates_are_ruled_out(@facts, old @dates, @dates, date)
}

// Takes back one date, which has to stand on that very context.
pub fn Sequence.withdraw_date(edit self, date: Date) fails Refusal {
  claim fails == not (old @dates).has(date)
  claim if fails { fails :not_recorded and identical(self, old self) }
  claim identical(@contexts, old @contexts) and identical(@facts, old @facts)
  claim every other: Date {
    @dates.has(other) == ((old @dates).has(other) and other != date)
  }

  if not @dates.has(date) { fail :not_recorded }
  @date_index.remove(edit @dates, date)
}

// Gives all of a context's records another number, which keeps any records that it has already. The
// old number is then as though it had never been named.
//
// That makes one context of two, so it's refused wherever equating them would be, for the same
// reason.
pub fn Sequence.renumber(edit self, old_number: Context, new_number: Context) fails Refusal {
  spec is_known = (old @contexts).has(old_number)
  spec makes_loop =
    precedes(old @facts, old_number, new_number) or precedes(old @facts, new_number, old_number)
  spec makes_clash = rule_out_fact(old @facts, old @dates, equation(old_number, new_number))
  claim fails == (not is_known or makes_loop or makes_clash)
  claim if not is_known { fails :not_recorded }
  claim if is_known and makes_loop {
    fails :contradicts(chain)
      and (is_shortest_ordering(@facts, chain, old_number, new_number)
        or is_shortest_ordering(@facts, chain, new_number, old_number))
  }

  claim if is_known and makes_clash and not makes_loop {
    fails :contradicts_bounds(from, by)
      and (are_clashing_bounds(@facts, @dates, old_number, new_number, from, by)
        or are_clashing_bounds(@facts, @dates, new_number, old_number, from, by))
  }

  claim if fails { @is_unchanged_from(old self) }
  claim if not is_known or old_number == new_number { identical(self, old self) }
  claim if succeeds {
    are_facts_renumbered(old @facts, @facts, old_number, new_number)
  }

  claim if succeeds {
    are_dates_renumbered(old @dates, @dates, old_number, new_number)
  }

  claim if succeeds {
    every context: Context {
      @contexts.has(context)
        == (context == new_number or (context != old_number and (old @contexts).has(context)))
    }
  }

  if not @contexts.has(old_number) { fail :not_recorded }
  if old_number == new_number { return }

  // Equating the two gives them one height and the same limits, which outlast the equation. So the
  // records fit the new number just as they did the old one.
  link = equation(old_number, new_number)
  was_recorded = @facts.has(link)
  @equate(old_number, new_number)
  proof equated_contexts_can_merge(self, old_number, new_number)
  if not was_recorded { @withdraw(link) }
  @move_records(old_number, new_number)
  @contexts.swap_remove(old_number)
}

// The tightest date that bears on one side of a context, with a shortest chain that any date of
// that year has. It's none if no date bears on that side.
//
// This only reads the sequence, so after a withdrawal each call may search all of it. For many
// questions, use `ask_bound`.
pub fn Sequence.bound(self, context: Context, side: Side) -> Bound? {
  claim if result is some(bound) { is_evidence(@facts, @dates, context, side, bound) }
  claim if result is none { is_bound(@facts, @dates, context, side, none) }

  var work = 0
  @find_bound(context, side, edit work)
}

// Gives what `bound` does, and learns from the search, so that a run of questions stays quick.
pub fn Sequence.ask_bound(edit self, context: Context, side: Side) -> Bound? {
  claim if result is some(bound) { is_evidence(@facts, @dates, context, side, bound) }
  claim if result is none { is_bound(@facts, @dates, context, side, none) }
  claim @is_unchanged_from(old self)

  var work = 0
  found = @find_bound(context, side, edit work)
  @limits.learn(@facts, @dates, context, side, found?.date.year, work)
  found
}

pub fn Sequence.is_earlier(self, earlier: Context, later: Context) -> Bool {
  claim result == precedes(@facts, earlier, later)

  @why_earlier(earlier, later) is not none
}

// A shortest chain of facts that makes one context earlier than another, or none if it isn't.
pub fn Sequence.why_earlier(self, earlier: Context, later: Context) -> List<Fact>? {
  claim (result is not none) == precedes(@facts, earlier, later)
  claim if result is some(chain) { is_shortest_ordering(@facts, chain, earlier, later) }

  chain = try find_chain(@facts, :everything, earlier, later)
  if chain.all(fact => fact.relation == :same_as) {
    proof heights.chains_rise(@levels, @facts, chain, earlier, later)
    proof heights.later_is_higher(@levels, @facts)
    return none
  }

  chain
}

// Whether two contexts are parts of one deposit, directly or through others.
pub fn Sequence.are_equated(self, a: Context, b: Context) -> Bool {
  claim result == are_one(@facts, a, b)

  find_chain(@facts, :equations, a, b) is not none
}

// Refuses a new fact that would make a loop, or else one that would contradict dates. For any
// other, it moves the levels to agree with it.
//
// A loop is the first reason to give, but the dates have to be looked at first. The quick test for
// a loop is to try to move the levels, and a change that's then refused mustn't have moved them.
fn Sequence.make_room_for(edit self, added: Fact) fails Refusal {
  proof heights.later_is_higher(@levels, @facts)

  // An equation can only close a loop from its higher end to its lower one.
  is_turned = added.relation == :same_as and @levels.height(added.from) < @levels.height(added.to)
  closing = if is_turned { equation(added.to, added.from) } else { added }

  if @bounds_against(added) is some((from, by)) {
    if @why_earlier(closing.to, closing.from) is some(chain) { fail :contradicts(chain) }
    proof clashes.clashing_contexts_are_apart(@facts, @dates, added.from, added.to)
    fail :contradicts_bounds(from, by)
  }

  if not @levels.make_room(@facts, closing) {
    chain = blocking_chain(@facts, closing.to, closing.from)
    proof heights.chains_rise(@levels, @facts, chain, closing.to, closing.from)
    fail :contradicts(chain)
  }

  proof heights.later_is_higher(@levels, @facts)
}

// Stores an observation, or an equation both ways round, once there's room for it.
fn Sequence.record(edit self, added: Fact) {
  proved require not rule_out_fact(@facts, @dates, added)
  proved require every fact: Fact {
    if is_same_record(fact, added) { exact_slack(@levels, fact) >= 0 }
  }

  claim adds_record(old @facts, @facts, added) and identical(@dates, old @dates)
  claim adds_just(old @contexts, @contexts, [added.from, added.to])

  @contexts.extend([added.from, added.to])
  @limits.add_fact(@facts, @dates, added)
  @facts.add(added)
  if added.relation == :same_as {
    mirror = equation(added.to, added.from)
    @limits.add_fact(@facts, @dates, mirror)
    @facts.add(mirror)
  }

  @levels.spread_if_crowded()
  proof clashes.only_harmful_facts_are_ruled_out(old @facts, @facts, @dates, added)
  proof heights.later_is_higher(@levels, @facts)
}

// Moves a context's records to another that has the same height and limits.
fn Sequence.move_records(edit self, old_number: Context, new_number: Context) {
  proved require @can_merge(old_number, new_number)
  claim are_facts_renumbered(old @facts, @facts, old_number, new_number)
  claim are_dates_renumbered(old @dates, @dates, old_number, new_number)
  claim identical(@contexts, old @contexts)

  @facts.renumber(old_number, new_number)
  @date_index.renumber(edit @dates, old_number, new_number)
  @levels.forget(old_number)
  @limits.forget(old_number)
  proof merging_keeps_the_rules(old self, @facts, @dates, @levels, @limits, old_number, new_number)
}

// The bounds that a new fact would cross. An equation may cross them either way round.
fn Sequence.bounds_against(edit self, added: Fact) -> (Bound, Bound)? {
  match added.relation {
    :before => @clashing_bounds(added.from, added.to)
    :same_as => @clashing_bounds(added.from, added.to) else @clashing_bounds(added.to, added.from)
  }
}

// The from bound of one context and the by bound of another, if the first is the greater.
fn Sequence.clashing_bounds(edit self, earlier: Context, later: Context) -> (Bound, Bound)? {
  claim @is_unchanged_from(old self)
  claim (result is not none) == rule_out_order(@facts, @dates, earlier, later)
  claim if result is some((from, by)) {
    are_clashing_bounds(@facts, @dates, earlier, later, from, by)
  }

  proof limits_cover_bounds(@limits, @facts, @dates)
  if @limits.allow_order(earlier, later) { return none }
  from = try @ask_bound(earlier, :from)
  by = try @ask_bound(later, :by)
  if from.date.year > by.date.year { (from, by) } else { none }
}

fn blocking_chain(facts: Facts, from: Context, to: Context) -> List<Fact> {
  proved require leads_to(facts, from, to)
  claim is_shortest_chain(facts, result, from, to)

  find_chain(facts, :everything, from, to) else panic("only a chain can block a change")
}
