// Proofs that the changes which a Sequence accepts can't make a loop. There's no code here.
import ./chains {
  Trail, are_one, has_equations_both_ways, has_no_loop, is_chain, is_equating, is_ordering,
  leads_to, precedes,
}
import ./facts { Context, Fact, Facts, equation }

pub proof fn chain_is_evidence(facts: Facts, chain: [Fact], from: Context, to: Context) {
  claim if is_chain(facts, chain, from, to) { leads_to(facts, from, to) }
  claim if is_ordering(facts, chain, from, to) { precedes(facts, from, to) }
  claim if is_equating(facts, chain, from, to) { are_one(facts, from, to) }
}

proof fn chains_join(
  facts: Facts,
  first: [Fact],
  second: [Fact],
  a: Context,
  b: Context,
  c: Context,
) {
  require is_chain(facts, first, a, b), is_chain(facts, second, b, c)
  claim leads_to(facts, a, c)
  claim if is_ordering(facts, first, a, b) or is_ordering(facts, second, b, c) {
    precedes(facts, a, c)
  }

  prove is_chain(facts, first + second, a, c)
}

proof fn order_is_transitive(facts: Facts, a: Context, b: Context, c: Context) {
  claim if leads_to(facts, a, b) and leads_to(facts, b, c) { leads_to(facts, a, c) }
  claim if precedes(facts, a, b) and leads_to(facts, b, c) { precedes(facts, a, c) }
  claim if leads_to(facts, a, b) and precedes(facts, b, c) { precedes(facts, a, c) }

  prove every first: Trail, second: Trail {
    if is_chain(facts, first.facts, a, b) and is_chain(facts, second.facts, b, c) {
      leads_to(facts, a, c)
        and if is_ordering(facts, first.facts, a, b) or is_ordering(facts, second.facts, b, c) {
          precedes(facts, a, c)
        }
    }
  } by {
    chains_join(facts, first.facts, second.facts, a, b, c)
  }
}

pub proof fn removal_makes_no_loop(was: Facts, now: Facts) {
  require has_no_loop(was),
    every fact: Fact {
      if now.has(fact) { was.has(fact) }
    }

  claim has_no_loop(now)
}

// A chain either does without a new observation, or leads up to it and on from it.
proof fn chain_after_observation(
  was: Facts,
  now: Facts,
  added: Fact,
  chain: [Fact],
  from: Context,
  to: Context,
) {
  require every fact: Fact {
    if now.has(fact) { fact == added or was.has(fact) }
  }

  require is_chain(now, chain, from, to)
  claim is_chain(was, chain, from, to)
    or (leads_to(was, from, added.from) and leads_to(was, added.to, to))
  decreases chain.size

  if chain.size > 0 {
    next = chain[0].to
    chain_after_observation(was, now, added, chain[1..], next, to)
    chain_is_evidence(was, [], from, from)
    chain_is_evidence(was, chain[..1], from, next)
    order_is_transitive(was, from, next, added.from)
  }
}

pub proof fn observation_makes_no_loop(was: Facts, now: Facts, added: Fact) {
  require has_no_loop(was), not leads_to(was, added.to, added.from)
  require every fact: Fact {
    if now.has(fact) { fact == added or was.has(fact) }
  }

  claim has_no_loop(now)

  prove every context: Context, trail: Trail {
    not is_ordering(now, trail.facts, context, context)
  } by {
    if is_chain(now, trail.facts, context, context) {
      chain_after_observation(was, now, added, trail.facts, context, context)
      order_is_transitive(was, added.to, context, added.from)
    }
  }
}

// Neither of two equated contexts is earlier than the other, as the way back would close a loop.
pub proof fn equals_have_no_order(facts: Facts, chain: [Fact], from: Context, to: Context) {
  require has_no_loop(facts), has_equations_both_ways(facts), is_equating(facts, chain, from, to)
  claim leads_to(facts, to, from)
  claim not precedes(facts, from, to)
  decreases chain.size

  if chain.size > 0 {
    next = chain[0].to
    equals_have_no_order(facts, chain[1..], next, to)
    chain_is_evidence(facts, [equation(next, from)], next, from)
    order_is_transitive(facts, to, next, from)
  }

  order_is_transitive(facts, from, to, from)
}

spec fn adds_only_equation(was: Facts, now: Facts, a: Context, b: Context) -> Bool {
  every fact: Fact {
    if now.has(fact) {
      was.has(fact) or fact == equation(a, b) or fact == equation(b, a)
    }
  }
}

// A chain either does without a new equation, or leads up to one of its contexts and on from one.
proof fn chain_after_equation(
  was: Facts,
  now: Facts,
  a: Context,
  b: Context,
  chain: [Fact],
  from: Context,
  to: Context,
) {
  require has_no_loop(was), not precedes(was, a, b), not precedes(was, b, a)
  require adds_only_equation(was, now, a, b), is_chain(now, chain, from, to)
  claim is_chain(was, chain, from, to) or leads_to(was, from, a) or leads_to(was, from, b)
  claim is_chain(was, chain, from, to) or leads_to(was, a, to) or leads_to(was, b, to)
  claim if is_ordering(now, chain, from, to) and not is_chain(was, chain, from, to) {
    precedes(was, from, a) or precedes(was, from, b) or precedes(was, a, to) or precedes(was, b, to)
  }

  decreases chain.size

  if chain.size > 0 {
    next = chain[0].to
    chain_after_equation(was, now, a, b, chain[1..], next, to)
    chain_is_evidence(was, [], from, from)
    chain_is_evidence(was, chain[..1], from, next)
    order_is_transitive(was, from, next, a)
    order_is_transitive(was, from, next, b)
  }
}

pub proof fn equation_makes_no_loop(was: Facts, now: Facts, a: Context, b: Context) {
  require has_no_loop(was), not precedes(was, a, b), not precedes(was, b, a)
  require adds_only_equation(was, now, a, b)
  claim has_no_loop(now)

  prove every context: Context, trail: Trail {
    not is_ordering(now, trail.facts, context, context)
  } by {
    if is_chain(now, trail.facts, context, context) {
      chain_after_equation(was, now, a, b, trail.facts, context, context)
      order_is_transitive(was, a, context, a)
      order_is_transitive(was, a, context, b)
      order_is_transitive(was, b, context, a)
      order_is_transitive(was, b, context, b)
    }
  }
}
