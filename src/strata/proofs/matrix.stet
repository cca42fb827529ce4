// Proofs that a graph of the deposits has the same order as the facts. There's no code here.
part of matrix

spec fn is_observation_under(facts: Facts, fact: Fact, later: [Context]) -> Bool {
  facts.has(fact) and fact.relation == :before and later.has(fact.to)
}

spec fn is_observed_before(facts: Facts, earlier: [Context], later: [Context]) -> Bool {
  any fact: Fact {
    is_observation_under(facts, fact, later) and earlier.has(fact.from)
  }
}

spec fn has_observation_from(
  facts: Facts,
  node_of: Map<Context, Int>,
  node: Int,
  later: [Context],
) -> Bool {
  any fact: Fact {
    is_observation_under(facts, fact, later) and node_of.get(fact.from) == node
  }
}

// Maps each context to the position of its group, and has no other keys.
spec fn is_numbering(groups: [List<Context>], node_of: Map<Context, Int>) -> Bool {
  every node, group in groups {
    every context in group { node_of.get(context) == node }
  } and every context, node in node_of { 0 <= node < groups.size and groups[node].has(context) }
}

spec fn is_graph_of(sequence: Sequence, groups: [List<Context>], links: Graph) -> Bool {
  is_partition(sequence, groups)
    and links.node_count == groups.size
    and every later in 0..groups.size {
      every earlier: Int {
        has_link(links, later, earlier)
          == (0 <= earlier < groups.size
            and is_observed_before(sequence.facts, groups[earlier], groups[later]))
      }
    }
}

proof fn links_are_real(
  sequence: Sequence,
  groups: [List<Context>],
  links: Graph,
  later: Int,
  earlier: Int,
) {
  require is_graph_of(sequence, groups, links),
    0 <= earlier < groups.size,
    has_link(links, later, earlier)
  claim precedes(sequence.facts, groups[earlier][0], groups[later][0])

  facts = sequence.facts
  (first, last) = (groups[earlier][0], groups[later][0])
  chaining.equality_is_an_equivalence(facts)
  prove every fact: Fact {
    if facts.has(fact)
        and fact.relation == :before
        and groups[earlier].has(fact.from)
        and groups[later].has(fact.to) {
      precedes(facts, first, last)
    }
  } by {
    prove are_one(facts, first, fact.from) and are_one(facts, fact.to, last)
    chaining.chain_is_evidence(facts, [fact], fact.from, fact.to)
    chaining.order_is_transitive(facts, first, fact.from, fact.to)
    chaining.order_is_transitive(facts, first, fact.to, last)
  }
}

spec fn node_with(groups: [List<Context>], context: Context) -> Int {
  groups.find_where(group => group.has(context)) else 0
}

// An equation stays inside its node, and an observation is a link.
proof fn fact_is_in_graph(
  sequence: Sequence,
  groups: [List<Context>],
  links: Graph,
  fact: Fact,
  node: Int,
) {
  require is_graph_of(sequence, groups, links), sequence.facts.has(fact)
  require 0 <= node < groups.size, groups[node].has(fact.from)

  spec next = node_with(groups, fact.to)
  claim 0 <= next < groups.size and groups[next].has(fact.to)
  claim if fact.relation == :before { has_link(links, next, node) } else { next == node }

  chaining.chain_is_evidence(sequence.facts, [fact], fact.from, fact.to)
  chaining.equations_join(sequence.facts, groups[node][0], fact.from, fact.to)
}

proof fn chains_climb_rows(
  sequence: Sequence,
  groups: [List<Context>],
  links: Graph,
  rows: [Size],
  chain: [Fact],
  from: Context,
  earlier: Int,
  later: Int,
) {
  require is_graph_of(sequence, groups, links), rows.size == groups.size
  require every node in 0..rows.size { is_above_its_links(links, rows, node) }
  require 0 <= earlier < groups.size, 0 <= later < groups.size, groups[earlier].has(from)
  require is_chain(sequence.facts, chain, from, groups[later][0])
  claim rows[earlier] >= rows[later]
  claim if is_ordering(sequence.facts, chain, from, groups[later][0]) {
    rows[earlier] > rows[later]
  }

  decreases chain.size

  if chain.size > 0 {
    next = chain[0].to
    fact_is_in_graph(sequence, groups, links, chain[0], earlier)
    chains_climb_rows(
      sequence,
      groups,
      links,
      rows,
      chain[1..],
      next,
      node_with(groups, next),
      later,
    )
  }
}

proof fn rows_follow_the_order(
  sequence: Sequence,
  groups: [List<Context>],
  links: Graph,
  rows: [Size],
) {
  require is_graph_of(sequence, groups, links), rows.size == groups.size
  require every node in 0..rows.size { is_above_its_links(links, rows, node) }
  claim every earlier in 0..groups.size {
    every later in 0..groups.size {
      if precedes(sequence.facts, groups[earlier][0], groups[later][0]) {
        rows[earlier] > rows[later]
      }
    }
  } by {
    prove every trail: Trail {
      if is_ordering(sequence.facts, trail.facts, groups[earlier][0], groups[later][0]) {
        rows[earlier] > rows[later]
      }
    } by {
      chains_climb_rows(
        sequence,
        groups,
        links,
        rows,
        trail.facts,
        groups[earlier][0],
        earlier,
        later,
      )
    }
  }

  claim every earlier in 0..groups.size {
    every later in 0..groups.size {
      if has_link(links, later, earlier) {
        precedes(sequence.facts, groups[earlier][0], groups[later][0])
      }
    }
  } by {
    links_are_real(sequence, groups, links, later, earlier)
  }
}

proof fn links_lead_down_the_rows(sequence: Sequence, deposits: [Deposit], links: Graph) {
  spec groups = deposits.map(deposit => deposit.contexts)

  require is_graph_of(sequence, groups, links)
  require has_right_rows(sequence.facts, deposits), is_in_reading_order(deposits)

  claim leads_forward(links)

  prove every later: Int, earlier: Int {
    if has_link(links, later, earlier) { later < earlier < links.node_count }
  } by {
    links_are_real(sequence, groups, links, later, earlier)
  }
}

proof fn paths_are_real(
  sequence: Sequence,
  groups: [List<Context>],
  links: Graph,
  later: Int,
  earlier: Int,
) {
  require is_graph_of(sequence, groups, links), later >= 0, is_below(links, later, earlier)
  claim precedes(sequence.facts, groups[earlier][0], groups[later][0])
  decreases groups.size - later

  prove every next in later + 1..groups.size {
    if has_link(links, later, next) and (next == earlier or is_below(links, next, earlier)) {
      precedes(sequence.facts, groups[earlier][0], groups[later][0])
    }
  } by {
    links_are_real(sequence, groups, links, later, next)
    if next != earlier { paths_are_real(sequence, groups, links, next, earlier) }
    chaining.order_is_transitive(
      sequence.facts,
      groups[earlier][0],
      groups[next][0],
      groups[later][0],
    )
  }
}

proof fn chains_are_paths(
  sequence: Sequence,
  groups: [List<Context>],
  links: Graph,
  chain: [Fact],
  from: Context,
  to: Context,
) {
  require is_graph_of(sequence, groups, links), leads_forward(links)
  require is_chain(sequence.facts, chain, from, to), sequence.contexts.has(from)

  spec earlier = node_with(groups, from)
  spec later = node_with(groups, to)
  claim sequence.contexts.has(to)
  claim if is_ordering(sequence.facts, chain, from, to) {
    is_below(links, later, earlier)
  } else {
    later == earlier
  }

  decreases chain.size

  if chain.size > 0 {
    last = chain[chain.size - 1]
    chains_are_paths(sequence, groups, links, chain[..chain.size - 1], from, last.from)
    fact_is_in_graph(sequence, groups, links, last, node_with(groups, last.from))
  }
}

proof fn order_is_in_graph(
  sequence: Sequence,
  groups: [List<Context>],
  links: Graph,
  a: Context,
  b: Context,
) {
  require is_graph_of(sequence, groups, links), leads_forward(links)
  claim if precedes(sequence.facts, a, b) {
    is_below(links, node_with(groups, b), node_with(groups, a))
  }

  prove every trail: Trail {
    if is_ordering(sequence.facts, trail.facts, a, b) {
      is_below(links, node_with(groups, b), node_with(groups, a))
    }
  } by {
    chains_are_paths(sequence, groups, links, trail.facts, a, b)
  }
}

proof fn paths_join(links: Graph, a: Int, b: Int, c: Int) {
  require is_below(links, a, b), is_below(links, b, c)
  claim is_below(links, a, c) and is_implied(links, a, c)
  decreases b - a

  prove every next in a + 1..links.node_count {
    if is_below(links, next, b) { is_below(links, next, c) }
  } by {
    paths_join(links, next, b, c)
  }
}

proof fn essential_link_is_direct(
  sequence: Sequence,
  groups: [List<Context>],
  links: Graph,
  later: Int,
  earlier: Int,
) {
  require is_graph_of(sequence, groups, links), leads_forward(links)
  require 0 <= later < groups.size, 0 <= earlier < groups.size
  claim is_essential(links, later, earlier)
    == directly_precedes(sequence.facts, groups[earlier][0], groups[later][0])

  facts = sequence.facts
  (first, last) = (groups[earlier][0], groups[later][0])
  prove node_with(groups, first) == earlier and node_with(groups, last) == later
  order_is_in_graph(sequence, groups, links, first, last)
  if has_link(links, later, earlier) { links_are_real(sequence, groups, links, later, earlier) }

  // A context between the two lies on a longer path.
  prove every between: Context {
    if precedes(facts, first, between) and precedes(facts, between, last) {
      is_implied(links, later, earlier)
    }
  } by {
    order_is_in_graph(sequence, groups, links, first, between)
    order_is_in_graph(sequence, groups, links, between, last)
    paths_join(links, later, node_with(groups, between), earlier)
  }

  // And a longer path passes through a context between the two.
  prove every next in 0..groups.size {
    if has_link(links, later, next) and is_below(links, next, earlier) {
      precedes(facts, first, groups[next][0]) and precedes(facts, groups[next][0], last)
    }
  } by {
    links_are_real(sequence, groups, links, later, next)
    paths_are_real(sequence, groups, links, next, earlier)
  }
}

proof fn essential_links_are_direct(sequence: Sequence, groups: [List<Context>], links: Graph) {
  require is_graph_of(sequence, groups, links), leads_forward(links)
  claim every later in 0..groups.size {
    every earlier in 0..groups.size {
      is_essential(links, later, earlier)
        == directly_precedes(sequence.facts, groups[earlier][0], groups[later][0])
    }
  } by {
    essential_link_is_direct(sequence, groups, links, later, earlier)
  }
}

proof fn sorting_keeps_the_partition(
  sequence: Sequence,
  groups: [List<Context>],
  deposits: [Deposit],
) {
  require is_partition(sequence, groups)
  require every deposit in deposits { groups.has(deposit.contexts) }
  require every group in groups {
    any deposit in deposits { deposit.contexts == group }
  }

  require every j in 0..deposits.size {
    every i in 0..j { deposits[i].name() != deposits[j].name() }
  }

  claim is_partition(sequence, deposits.map(deposit => deposit.contexts))
}
