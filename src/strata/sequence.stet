// The order of an excavation's contexts. This is the library's main module.
//
// A Sequence stores only what the excavators recorded. Every order is worked out from those facts
// when it's asked for, so nothing that was inferred can outlive the facts behind it.
import ./chains {
  Trail, are_one, has_equations_both_ways, has_no_loop, is_chain, is_ordering, leads_to, precedes,
}
import ./facts { Context, Fact, Facts, equation, observation }
import ./loops
import ./search { find_chain, is_chain_in }

// Why a change was refused. A refused change leaves the sequence as it was.
pub type Refusal =
  // The change would make a context earlier than itself. The chain is a shortest one that shows
  // it, earliest first, and is empty if a context was observed to be before itself.
  | contradicts(List<Fact>)
  // These other equations would keep the two contexts together. The chain is empty if a context
  // was to be separated from itself.
  | still_equated(List<Fact>)
  | not_recorded

pub type Sequence { pub readonly contexts: Set<Context>, pub readonly facts: Facts }
  // No context is ever earlier than itself.
  claim has_no_loop(@facts)
  claim has_equations_both_ways(@facts)
  claim every fact: Fact {
    if @facts.has(fact) { @contexts.has(fact.from) and @contexts.has(fact.to) }
  }
  // No context is ever lost.
  claim every method {
    every context in old @contexts { @contexts.has(context) }
  }

pub fn Sequence.new() -> Sequence {
  claim result.contexts.is_empty()

  Sequence { contexts: Set(), facts: Facts.new() }
}

// Only needed for a context that nothing is known about yet. Other changes add those that they
// name.
pub fn Sequence.add_context(edit self, context: Context) {
  claim @contexts.has(context) and identical(@facts, old @facts)

  @contexts.add(context)
}

// Records that one context came before another, even if that already follows from other facts.
pub fn Sequence.observe(edit self, earlier: Context, later: Context) fails Refusal {
  claim fails == leads_to(old @facts, later, earlier)
  claim if fails {
    fails :contradicts(chain) and is_chain(@facts, chain, later, earlier)
  }

  claim if fails { identical(self, old self) }
  claim if succeeds {
    every fact: Fact {
      @facts.has(fact) == ((old @facts).has(fact) or fact == observation(earlier, later))
    }
  }

  if find_chain(@facts, :everything, later, earlier) is some(chain) { fail :contradicts(chain) }

  spec was = @facts
  @contexts.extend([earlier, later])
  @facts.add(observation(earlier, later))
  proof loops.observation_makes_no_loop(was, @facts, observation(earlier, later))
}

// Declares two contexts to be parts of one deposit. Each keeps its own observations.
pub fn Sequence.equate(edit self, a: Context, b: Context) fails Refusal {
  claim fails == (precedes(old @facts, a, b) or precedes(old @facts, b, a))
  claim if fails {
    fails :contradicts(chain)
      and (is_ordering(@facts, chain, a, b) or is_ordering(@facts, chain, b, a))
  }

  claim if fails { identical(self, old self) }
  claim if succeeds {
    every fact: Fact {
      @facts.has(fact)
        == ((old @facts).has(fact) or fact == equation(a, b) or fact == equation(b, a))
    }
  }

  if @why_earlier(a, b) is some(chain) { fail :contradicts(chain) }
  if @why_earlier(b, a) is some(chain) { fail :contradicts(chain) }

  spec was = @facts
  @contexts.extend([a, b])
  @facts.add(equation(a, b))
  @facts.add(equation(b, a))
  proof loops.equation_makes_no_loop(was, @facts, a, b)
}

// Takes back one observation or equation. Whatever follows from the other facts stays.
pub fn Sequence.withdraw(edit self, withdrawn: Fact) fails Refusal {
  claim fails == not (old @facts).has(withdrawn)
  claim if fails { fails :not_recorded and identical(self, old self) }
  claim if succeeds {
    every fact: Fact {
      is_mirror = withdrawn.relation == :same_as and fact == equation(withdrawn.to, withdrawn.from)
      @facts.has(fact) == ((old @facts).has(fact) and fact != withdrawn and not is_mirror)
    }
  }

  if not @facts.has(withdrawn) { fail :not_recorded }
  spec was = @facts
  @facts.remove(withdrawn)
  if withdrawn.relation == :same_as { @facts.remove(equation(withdrawn.to, withdrawn.from)) }
  proof loops.removal_makes_no_loop(was, @facts)
}

// Makes two equated contexts distinct again, by withdrawing their equation. If other equations
// would still join them, only the excavator knows which is wrong, so the change is refused.
pub fn Sequence.separate(edit self, a: Context, b: Context) fails Refusal {
  spec is_joined_otherwise = any trail: Trail {
    is_chain_in(old @facts, :equations_except(a, b), trail.facts, a, b)
  }

  claim succeeds == ((old @facts).has(equation(a, b)) and not is_joined_otherwise)
  claim if fails :still_equated(chain) { is_chain_in(@facts, :equations_except(a, b), chain, a, b) }
  claim if fails :not_recorded { not are_one(@facts, a, b) }
  claim if fails { identical(self, old self) }
  claim if succeeds { not are_one(@facts, a, b) }
  claim if succeeds {
    every fact: Fact {
      @facts.has(fact)
        == ((old @facts).has(fact) and fact != equation(a, b) and fact != equation(b, a))
    }
  }

  if find_chain(@facts, :equations_except(a, b), a, b) is some(chain) { fail :still_equated(chain) }

  @withdraw(equation(a, b))
}

pub fn Sequence.is_earlier(self, earlier: Context, later: Context) -> Bool {
  claim result == precedes(@facts, earlier, later)

  @why_earlier(earlier, later) is not none
}

// A shortest chain of facts that makes one context earlier than another, or none if it isn't.
pub fn Sequence.why_earlier(self, earlier: Context, later: Context) -> List<Fact>? {
  claim (result is not none) == precedes(@facts, earlier, later)
  claim if result is some(chain) { is_ordering(@facts, chain, earlier, later) }

  chain = try find_chain(@facts, :everything, earlier, later)
  if chain.all(fact => fact.relation == :same_as) {
    proof loops.equals_have_no_order(@facts, chain, earlier, later)
    return none
  }

  chain
}

// Whether two contexts are parts of one deposit, directly or through others.
pub fn Sequence.are_equated(self, a: Context, b: Context) -> Bool {
  claim result == are_one(@facts, a, b)

  chain = find_chain(@facts, :equations, a, b) else return false
  proof loops.chain_is_evidence(@facts, chain, a, b)
  true
}
