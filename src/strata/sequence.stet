// The order of an excavation's contexts. This is the library's main module.
//
// A Sequence stores only what the excavators recorded. Every order is worked out from those facts
// when it's asked for, so nothing that was inferred can outlive the facts behind it.
import ./chains { has_no_loop, is_chain, is_ordering, leads_to, precedes }
import ./facts { Context, Fact, Facts, observation }
import ./loops
import ./search { find_chain }

// Why a change was refused. A refused change leaves the sequence as it was.
pub type Refusal =
  // The change would make a context earlier than itself. The chain is a shortest one that shows
  // it, earliest first, and is empty if a context was observed to be before itself.
  | contradicts(List<Fact>)
  | not_recorded

pub type Sequence { pub readonly contexts: Set<Context>, pub readonly facts: Facts }
  // No context is ever earlier than itself.
  claim has_no_loop(@facts)
  claim every fact: Fact {
    if @facts.has(fact) { @contexts.has(fact.from) and @contexts.has(fact.to) }
  }

pub fn Sequence.new() -> Sequence {
  claim result.contexts.is_empty()

  Sequence { contexts: Set(), facts: Facts.new() }
}

// Only needed for a context that nothing is known about yet. Other changes add those that they
// name.
pub fn Sequence.add_context(edit self, context: Context) {
  claim @contexts.has(context) and identical(@facts, old @facts)

  @contexts.add(context)
}

// Records that one context came before another, even if that already follows from other facts.
pub fn Sequence.observe(edit self, earlier: Context, later: Context) fails Refusal {
  claim fails == leads_to(old @facts, later, earlier)
  claim if fails {
    fails :contradicts(chain) and is_chain(@facts, chain, later, earlier)
  }

  claim if fails { identical(self, old self) }
  claim if succeeds {
    every fact: Fact {
      @facts.has(fact) == ((old @facts).has(fact) or fact == observation(earlier, later))
    }
  }

  if find_chain(@facts, :everything, later, earlier) is some(chain) {
    proof loops.chain_is_evidence(@facts, chain, later, earlier)
    fail :contradicts(chain)
  }

  spec was = @facts
  @contexts.extend([earlier, later])
  @facts.add(observation(earlier, later))
  proof loops.observation_makes_no_loop(was, @facts, observation(earlier, later))
}

// Takes back one fact. Any order that follows from the others stays.
pub fn Sequence.withdraw(edit self, withdrawn: Fact) fails Refusal {
  claim fails == not (old @facts).has(withdrawn)
  claim if fails { fails :not_recorded and identical(self, old self) }
  claim if succeeds {
    every fact: Fact {
      @facts.has(fact) == ((old @facts).has(fact) and fact != withdrawn)
    }
  }

  if not @facts.has(withdrawn) { fail :not_recorded }
  spec was = @facts
  @facts.remove(withdrawn)
  proof loops.removal_makes_no_loop(was, @facts)
}
