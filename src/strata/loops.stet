// Proofs about chains, and that facts which agree with some heights have no loop. There's no code
// here.
import ./chains {
  Trail, are_one, has_equations_both_ways, has_no_loop, is_chain, is_equating, is_ordering,
  leads_to, precedes,
}
import ./facts { Context, Fact, Facts, equation }
import ./levels { Levels }
import ./renumbering { are_facts_renumbered, fact_after, number_after }

pub proof fn chain_is_evidence(facts: Facts, chain: [Fact], from: Context, to: Context) {
  claim if is_chain(facts, chain, from, to) { leads_to(facts, from, to) }
  claim if is_ordering(facts, chain, from, to) { precedes(facts, from, to) }
  claim if is_equating(facts, chain, from, to) { are_one(facts, from, to) }
}

proof fn chains_join(
  facts: Facts,
  first: [Fact],
  second: [Fact],
  a: Context,
  b: Context,
  c: Context,
) {
  require is_chain(facts, first, a, b), is_chain(facts, second, b, c)
  claim leads_to(facts, a, c)
  claim if is_ordering(facts, first, a, b) or is_ordering(facts, second, b, c) {
    precedes(facts, a, c)
  }

  prove is_chain(facts, first + second, a, c)
}

pub proof fn order_is_transitive(facts: Facts, a: Context, b: Context, c: Context) {
  claim if leads_to(facts, a, b) and leads_to(facts, b, c) { leads_to(facts, a, c) }
  claim if precedes(facts, a, b) and leads_to(facts, b, c) { precedes(facts, a, c) }
  claim if leads_to(facts, a, b) and precedes(facts, b, c) { precedes(facts, a, c) }

  prove every first: Trail, second: Trail {
    if is_chain(facts, first.facts, a, b) and is_chain(facts, second.facts, b, c) {
      leads_to(facts, a, c)
        and if is_ordering(facts, first.facts, a, b) or is_ordering(facts, second.facts, b, c) {
          precedes(facts, a, c)
        }
    }
  } by {
    chains_join(facts, first.facts, second.facts, a, b, c)
  }
}

pub proof fn one_more_fact(facts: Facts, from: Context, fact: Fact, to: Context) {
  require facts.has(fact)
  claim if leads_to(facts, from, fact.from) { leads_to(facts, from, fact.to) }
  claim if leads_to(facts, fact.to, to) { leads_to(facts, fact.from, to) }

  chain_is_evidence(facts, [fact], fact.from, fact.to)
  order_is_transitive(facts, from, fact.from, fact.to)
  order_is_transitive(facts, fact.from, fact.to, to)
}

proof fn equations_are_symmetric(facts: Facts, chain: [Fact], a: Context, b: Context) {
  require has_equations_both_ways(facts), is_equating(facts, chain, a, b)
  claim are_one(facts, b, a)
  decreases chain.size

  if chain.size > 0 {
    next = chain[0].to
    equations_are_symmetric(facts, chain[1..], next, b)
    chain_is_evidence(facts, [equation(next, a)], next, a)
    equations_join(facts, b, next, a)
  }
}

pub proof fn equations_join(facts: Facts, a: Context, b: Context, c: Context) {
  claim if are_one(facts, a, b) and are_one(facts, b, c) { are_one(facts, a, c) }

  prove every first: Trail, second: Trail {
    if is_equating(facts, first.facts, a, b) and is_equating(facts, second.facts, b, c) {
      are_one(facts, a, c)
    }
  } by {
    prove is_equating(facts, first.facts + second.facts, a, c)
  }
}

pub proof fn equality_is_an_equivalence(facts: Facts) {
  require has_equations_both_ways(facts)
  claim every a: Context { are_one(facts, a, a) } by { chain_is_evidence(facts, [], a, a) }
  claim every a: Context, b: Context {
    if are_one(facts, a, b) { are_one(facts, b, a) }
  }

  claim every a: Context, b: Context, c: Context {
    if are_one(facts, a, b) and are_one(facts, b, c) { are_one(facts, a, c) }
  } by {
    equations_join(facts, a, b, c)
  }

  prove every a: Context, b: Context, trail: Trail {
    if is_equating(facts, trail.facts, a, b) { are_one(facts, b, a) }
  } by {
    equations_are_symmetric(facts, trail.facts, a, b)
  }
}

pub proof fn chains_rise(levels: Levels, facts: Facts, chain: [Fact], from: Context, to: Context) {
  require levels.agree_with(facts), is_chain(facts, chain, from, to)
  claim levels.height(from) <= levels.height(to)
  claim if is_ordering(facts, chain, from, to) { levels.height(from) < levels.height(to) }
  claim if is_equating(facts, chain, from, to) and has_equations_both_ways(facts) {
    levels.height(from) == levels.height(to)
  }

  decreases chain.size

  if chain.size > 0 {
    next = chain[0].to
    chains_rise(levels, facts, chain[1..], next, to)
  }
}

pub proof fn later_is_higher(levels: Levels, facts: Facts) {
  require levels.agree_with(facts)
  claim every a: Context, b: Context {
    if leads_to(facts, a, b) { levels.height(a) <= levels.height(b) }
  }

  claim every a: Context, b: Context {
    if precedes(facts, a, b) { levels.height(a) < levels.height(b) }
  }

  claim has_no_loop(facts)

  prove every a: Context, b: Context, trail: Trail {
    if is_chain(facts, trail.facts, a, b) {
      levels.height(a) <= levels.height(b)
        and if is_ordering(facts, trail.facts, a, b) { levels.height(a) < levels.height(b) }
    }
  } by {
    chains_rise(levels, facts, trail.facts, a, b)
  }
}

// A renumbering loses no order, so one that joined two contexts that are in order would make a
// loop.
pub proof fn renumbering_keeps_order(before: Facts, after: Facts, a: Context, b: Context) {
  require are_facts_renumbered(before, after, a, b)
  claim every from: Context, to: Context {
    if leads_to(before, from, to) {
      leads_to(after, number_after(from, a, b), number_after(to, a, b))
    }
  }

  claim every from: Context, to: Context {
    if precedes(before, from, to) {
      precedes(after, number_after(from, a, b), number_after(to, a, b))
    }
  }

  claim if precedes(before, a, b) or precedes(before, b, a) { not has_no_loop(after) }

  prove every from: Context, to: Context, trail: Trail {
    if is_chain(before, trail.facts, from, to) {
      leads_to(after, number_after(from, a, b), number_after(to, a, b))
        and if is_ordering(before, trail.facts, from, to) {
          precedes(after, number_after(from, a, b), number_after(to, a, b))
        }
    }
  } by {
    chain = trail.facts.map(fact => fact_after(fact, a, b))
    chain_is_evidence(after, chain, number_after(from, a, b), number_after(to, a, b))
  }
}

pub proof fn renumbering_keeps_equations_both_ways(
  before: Facts,
  after: Facts,
  a: Context,
  b: Context,
) {
  require has_equations_both_ways(before), are_facts_renumbered(before, after, a, b)
  claim has_equations_both_ways(after)
}
