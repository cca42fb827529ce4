// Proofs that facts which agree with some heights have no loop. There's no code here.
import ../chains {
  Trail, has_equations_both_ways, has_no_loop, is_chain, is_equating, is_ordering, leads_to,
  precedes,
}
import ../facts { Context, Fact, Facts }
import ../levels { Levels }

pub proof fn chains_rise(levels: Levels, facts: Facts, chain: [Fact], from: Context, to: Context) {
  require levels.agree_with(facts), is_chain(facts, chain, from, to)
  claim levels.height(from) <= levels.height(to)
  claim if is_ordering(facts, chain, from, to) { levels.height(from) < levels.height(to) }
  claim if is_equating(facts, chain, from, to) and has_equations_both_ways(facts) {
    levels.height(from) == levels.height(to)
  }

  decreases chain.size

  if chain.size > 0 {
    next = chain[0].to
    chains_rise(levels, facts, chain[1..], next, to)
  }
}

pub proof fn later_is_higher(levels: Levels, facts: Facts) {
  require levels.agree_with(facts)
  claim every a: Context, b: Context {
    if leads_to(facts, a, b) { levels.height(a) <= levels.height(b) }
  }

  claim every a: Context, b: Context {
    if precedes(facts, a, b) { levels.height(a) < levels.height(b) }
  }

  claim has_no_loop(facts)

  prove every a: Context, b: Context, trail: Trail {
    if is_chain(facts, trail.facts, a, b) {
      levels.height(a) <= levels.height(b)
        and if is_ordering(facts, trail.facts, a, b) { levels.height(a) < levels.height(b) }
    }
  } by {
    chains_rise(levels, facts, trail.facts, a, b)
  }
}
