// What it means for facts to put contexts in order. The library's claims are written in these
// terms.
import ./facts { Context, Fact, Facts, equation }

// Each fact is one of `facts` and begins where the one before it ended. An empty chain leads from a
// context to itself.
pub spec fn is_chain(facts: Facts, chain: [Fact], from: Context, to: Context) -> Bool {
  if chain.size == 0 { return from == to }
  chain[0].from == from
    and chain[chain.size - 1].to == to
    and every i in 1..chain.size { chain[i - 1].to == chain[i].from }
    and every fact in chain { facts.has(fact) }
}

// Lets a claim speak of chains of any length.
pub spec data Trail { facts: List<Fact> }

pub spec fn is_shortest_chain(facts: Facts, chain: [Fact], from: Context, to: Context) -> Bool {
  is_chain(facts, chain, from, to) and every trail: Trail {
    if is_chain(facts, trail.facts, from, to) { chain.size <= trail.facts.size }
  }
}

// A chain that shows `from` to be earlier than `to`: it has more than equations in it.
pub spec fn is_ordering(facts: Facts, chain: [Fact], from: Context, to: Context) -> Bool {
  is_chain(facts, chain, from, to) and any fact in chain { fact.relation == :before }
}

pub spec fn is_shortest_ordering(facts: Facts, chain: [Fact], from: Context, to: Context) -> Bool {
  is_ordering(facts, chain, from, to) and is_shortest_chain(facts, chain, from, to)
}

// `from` is earlier than `to`, or equal to it.
pub spec fn leads_to(facts: Facts, from: Context, to: Context) -> Bool {
  any trail: Trail { is_chain(facts, trail.facts, from, to) }
}

pub spec fn precedes(facts: Facts, from: Context, to: Context) -> Bool {
  any trail: Trail { is_ordering(facts, trail.facts, from, to) }
}

// `from` is earlier than `to` with nothing between them, so no other links imply that order.
pub spec fn directly_precedes(facts: Facts, from: Context, to: Context) -> Bool {
  precedes(facts, from, to) and every between: Context {
    not (precedes(facts, from, between) and precedes(facts, between, to))
  }
}

pub spec fn has_no_loop(facts: Facts) -> Bool {
  every context: Context { not precedes(facts, context, context) }
}

// Equations alone lead from one to the other, so they're parts of one deposit.
pub spec fn is_equating(facts: Facts, chain: [Fact], from: Context, to: Context) -> Bool {
  is_chain(facts, chain, from, to) and every fact in chain { fact.relation == :same_as }
}

pub spec fn are_one(facts: Facts, a: Context, b: Context) -> Bool {
  any trail: Trail { is_equating(facts, trail.facts, a, b) }
}

// A chain that would still equate the two if their own equation were withdrawn.
pub spec fn is_detour(facts: Facts, chain: [Fact], a: Context, b: Context) -> Bool {
  is_equating(facts, chain, a, b)
    and every fact in chain { fact != equation(a, b) and fact != equation(b, a) }
}

pub spec fn has_detour(facts: Facts, a: Context, b: Context) -> Bool {
  any trail: Trail { is_detour(facts, trail.facts, a, b) }
}

pub spec fn is_shortest_detour(facts: Facts, chain: [Fact], a: Context, b: Context) -> Bool {
  is_detour(facts, chain, a, b) and every trail: Trail {
    if is_detour(facts, trail.facts, a, b) { chain.size <= trail.facts.size }
  }
}

// An equation is one record that stands as two facts, one each way round.
pub spec fn has_equations_both_ways(facts: Facts) -> Bool {
  every a: Context, b: Context { facts.has(equation(a, b)) == facts.has(equation(b, a)) }
}

pub spec fn is_same_record(a: Fact, b: Fact) -> Bool {
  a == b or (b.relation == :same_as and a == equation(b.to, b.from))
}

// This record stands afterwards, and no other comes or goes.
pub spec fn adds_record(before: Facts, after: Facts, added: Fact) -> Bool {
  every fact: Fact {
    after.has(fact) == (before.has(fact) or is_same_record(fact, added))
  }
}

// This record is gone afterwards, and no other comes or goes.
pub spec fn removes_record(before: Facts, after: Facts, removed: Fact) -> Bool {
  every fact: Fact {
    after.has(fact) == (before.has(fact) and not is_same_record(fact, removed))
  }
}
