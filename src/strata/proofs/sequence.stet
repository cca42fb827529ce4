// The proof that a renumbering keeps a sequence's rules. There's no code here.
part of sequence

// The records of context a would fit context b as well.
spec fn Sequence.can_merge(self, a: Context, b: Context) -> Bool {
  a != b
    and @contexts.has(b)
    and not rule_out_fact(@facts, @dates, equation(a, b))
    and @levels.height(a) == @levels.height(b)
    and every side: Side { @limits.year(a, side) == @limits.year(b, side) }
}

proof fn equated_contexts_can_merge(sequence: Sequence, a: Context, b: Context) {
  require a != b, sequence.facts.has(equation(a, b))
  claim sequence.can_merge(a, b)

  facts = sequence.facts
  clashes.only_harmful_facts_are_ruled_out(facts, facts, sequence.dates, equation(a, b))
}

// It takes the new fields one by one, since they aren't known to make a Sequence until this is
// proved.
proof fn merging_keeps_the_rules(
  before: Sequence,
  facts: Facts,
  dates: Set<Date>,
  levels: Levels,
  limits: Limits,
  a: Context,
  b: Context,
) {
  require before.can_merge(a, b)
  require are_facts_renumbered(before.facts, facts, a, b),
    are_dates_renumbered(before.dates, dates, a, b)
  require every context: Context {
    context == a or levels.height(context) == before.levels.height(context)
  }

  require every context: Context, side: Side {
    context == a or limits.year(context, side) == before.limits.year(context, side)
  }

  claim has_no_loop(facts) and has_no_clash(facts, dates) and has_equations_both_ways(facts)
  claim levels.agree_with(facts) and limits.hold_for(facts, dates)

  // The records fit b because it has the height and the limits that a had.
  heights_survive_renumbering(before.levels, levels, before.facts, facts, a, b)
  limits_survive_renumbering(before.limits, limits, before.facts, facts, before.dates, dates, a, b)
  heights.later_is_higher(levels, facts)
  renumbered.renumbering_keeps_equations_both_ways(before.facts, facts, a, b)
  clashes.only_harmful_renumberings_are_ruled_out(before.facts, facts, before.dates, dates, a, b)
}
