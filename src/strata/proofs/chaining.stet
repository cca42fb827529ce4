// Proofs that chains can be joined, so that order is transitive and being equated is an
// equivalence. There's no code here.
import ../chains {
  Trail, are_one, has_equations_both_ways, is_chain, is_equating, is_ordering, leads_to, precedes,
}
import ../facts { Context, Fact, Facts, equation }

pub proof fn chain_is_evidence(facts: Facts, chain: [Fact], from: Context, to: Context) {
  claim if is_chain(facts, chain, from, to) { leads_to(facts, from, to) }
  claim if is_ordering(facts, chain, from, to) { precedes(facts, from, to) }
  claim if is_equating(facts, chain, from, to) { are_one(facts, from, to) }
}

proof fn chains_join(
  facts: Facts,
  first: [Fact],
  second: [Fact],
  a: Context,
  b: Context,
  c: Context,
) {
  require is_chain(facts, first, a, b), is_chain(facts, second, b, c)
  claim leads_to(facts, a, c)
  claim if is_ordering(facts, first, a, b) or is_ordering(facts, second, b, c) {
    precedes(facts, a, c)
  }

  prove is_chain(facts, first + second, a, c)
}

pub proof fn order_is_transitive(facts: Facts, a: Context, b: Context, c: Context) {
  claim if leads_to(facts, a, b) and leads_to(facts, b, c) { leads_to(facts, a, c) }
  claim if precedes(facts, a, b) and leads_to(facts, b, c) { precedes(facts, a, c) }
  claim if leads_to(facts, a, b) and precedes(facts, b, c) { precedes(facts, a, c) }

  prove every first: Trail, second: Trail {
    if is_chain(facts, first.facts, a, b) and is_chain(facts, second.facts, b, c) {
      leads_to(facts, a, c)
        and if is_ordering(facts, first.facts, a, b) or is_ordering(facts, second.facts, b, c) {
          precedes(facts, a, c)
        }
    }
  } by {
    chains_join(facts, first.facts, second.facts, a, b, c)
  }
}

pub proof fn one_more_fact(facts: Facts, from: Context, fact: Fact, to: Context) {
  require facts.has(fact)
  claim if leads_to(facts, from, fact.from) { leads_to(facts, from, fact.to) }
  claim if leads_to(facts, fact.to, to) { leads_to(facts, fact.from, to) }

  chain_is_evidence(facts, [fact], fact.from, fact.to)
  order_is_transitive(facts, from, fact.from, fact.to)
  order_is_transitive(facts, fact.from, fact.to, to)
}

proof fn equations_are_symmetric(facts: Facts, chain: [Fact], a: Context, b: Context) {
  require has_equations_both_ways(facts), is_equating(facts, chain, a, b)
  claim are_one(facts, b, a)
  decreases chain.size

  if chain.size > 0 {
    next = chain[0].to
    equations_are_symmetric(facts, chain[1..], next, b)
    chain_is_evidence(facts, [equation(next, a)], next, a)
    equations_join(facts, b, next, a)
  }
}

pub proof fn equations_join(facts: Facts, a: Context, b: Context, c: Context) {
  claim if are_one(facts, a, b) and are_one(facts, b, c) { are_one(facts, a, c) }

  prove every first: Trail, second: Trail {
    if is_equating(facts, first.facts, a, b) and is_equating(facts, second.facts, b, c) {
      are_one(facts, a, c)
    }
  } by {
    prove is_equating(facts, first.facts + second.facts, a, c)
  }
}

pub proof fn equality_is_an_equivalence(facts: Facts) {
  require has_equations_both_ways(facts)
  claim every a: Context { are_one(facts, a, a) } by { chain_is_evidence(facts, [], a, a) }
  claim every a: Context, b: Context {
    if are_one(facts, a, b) { are_one(facts, b, a) }
  }

  claim every a: Context, b: Context, c: Context {
    if are_one(facts, a, b) and are_one(facts, b, c) { are_one(facts, a, c) }
  } by {
    equations_join(facts, a, b, c)
  }

  prove every a: Context, b: Context, trail: Trail {
    if is_equating(facts, trail.facts, a, b) { are_one(facts, b, a) }
  } by {
    equations_are_symmetric(facts, trail.facts, a, b)
  }
}
