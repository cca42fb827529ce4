// Proofs about what a renumbering keeps of order and equations. There's no code here.
import ../chains {
  Trail, has_equations_both_ways, has_no_loop, is_chain, is_ordering, leads_to, precedes,
}
import ../facts { Context, Facts }
import ../renumbering { are_facts_renumbered, fact_after, number_after }
import ./chaining

// A renumbering loses no order, so one that joined two contexts that are in order would make a
// loop.
pub proof fn renumbering_keeps_order(before: Facts, after: Facts, a: Context, b: Context) {
  require are_facts_renumbered(before, after, a, b)
  claim every from: Context, to: Context {
    if leads_to(before, from, to) {
      leads_to(after, number_after(from, a, b), number_after(to, a, b))
    }
  }

  claim every from: Context, to: Context {
    if precedes(before, from, to) {
      precedes(after, number_after(from, a, b), number_after(to, a, b))
    }
  }

  claim if precedes(before, a, b) or precedes(before, b, a) { not has_no_loop(after) }

  prove every from: Context, to: Context, trail: Trail {
    if is_chain(before, trail.facts, from, to) {
      leads_to(after, number_after(from, a, b), number_after(to, a, b))
        and if is_ordering(before, trail.facts, from, to) {
          precedes(after, number_after(from, a, b), number_after(to, a, b))
        }
    }
  } by {
    chain = trail.facts.map(fact => fact_after(fact, a, b))
    chaining.chain_is_evidence(after, chain, number_after(from, a, b), number_after(to, a, b))
  }
}

pub proof fn renumbering_keeps_equations_both_ways(
  before: Facts,
  after: Facts,
  a: Context,
  b: Context,
) {
  require has_equations_both_ways(before), are_facts_renumbered(before, after, a, b)
  claim has_equations_both_ways(after)
}
