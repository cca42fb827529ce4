// Works out a Harris matrix: the deposits in order, with only the links that others don't imply.
part proofs/matrix, proofs/reading

import graph { Graph }
import ./chains { Trail, are_one, directly_precedes, is_chain, is_ordering, precedes }
import ./dates { Date, Year }
import ./dating { bears_on, is_bound }
import ./facts { Context, Fact, Facts }
import ./grouping { is_group, is_partition }
import ./limits { Limits }
import ./links {
  essential_links, from_lists, has_link, is_above_its_links, is_below, is_essential, is_implied,
  leads_forward, rows_of,
}
import ./proofs/chaining
import ./rising { is_rising }
import ./sequence { Sequence }

// A context, or several that are equated. Other deposits refer to it by its lowest number.
pub data Deposit {
  contexts: List<Context>,  // In rising order.
  row: Size,  // 1 if nothing is later, and otherwise one more than the deepest row of what's later.
  directly_after: List<Context>,  // The earlier deposits that it's linked to, in rising order.
  from: Year? = none,  // The bounds that all of its contexts have.
  by: Year? = none,
}

pub spec fn Deposit.name(self) -> Context { @contexts.first() else 0 }

// Each deposit is in a row below all that's later, and no lower than that makes it.
pub spec fn has_right_rows(facts: Facts, deposits: [Deposit]) -> Bool {
  every deposit in deposits {
    every other in deposits {
      if precedes(facts, deposit.name(), other.name()) { deposit.row > other.row }
    }
      and deposit.row >= 1
      and (deposit.row == 1 or any other in deposits {
        precedes(facts, deposit.name(), other.name()) and deposit.row == other.row + 1
      })
  }
}

// The deposit lists those that are directly before it, once each, and nothing else.
pub spec fn has_right_links(facts: Facts, deposits: [Deposit], later: Deposit) -> Bool {
  is_rising(later.directly_after)
    and every name in later.directly_after {
      any earlier in deposits { earlier.name() == name }
    }
    and every earlier in deposits {
      later.directly_after.has(earlier.name())
        == directly_precedes(facts, earlier.name(), later.name())
    }
}

// The deposit's bounds are those of each of its contexts.
pub spec fn has_right_bounds(sequence: Sequence, deposit: Deposit) -> Bool {
  every context in deposit.contexts {
    is_bound(sequence.facts, sequence.dates, context, :from, deposit.from)
      and is_bound(sequence.facts, sequence.dates, context, :by, deposit.by)
  }
}

pub spec fn is_in_reading_order(deposits: [Deposit]) -> Bool {
  every j in 0..deposits.size {
    every i in 0..j {
      deposits[i].row < deposits[j].row
        or (deposits[i].row == deposits[j].row and deposits[i].name() < deposits[j].name())
    }
  }
}

// A reader can get from one position in the list to the other, by following links down the page.
pub spec fn can_follow(deposits: [Deposit], later: Int, earlier: Int) -> Bool {
  claim if result { 0 <= later < earlier < deposits.size }
  decreases deposits.size - later

  later >= 0 and any next in later + 1..deposits.size {
    deposits[later].directly_after.has(deposits[next].name())
      and (next == earlier or can_follow(deposits, next, earlier))
  }
}

// The links that are shown give the true order of any two contexts. None is lost or made up.
pub spec fn tells_the_order(facts: Facts, deposits: [Deposit]) -> Bool {
  every i, earlier in deposits {
    every j, later in deposits {
      every a in earlier.contexts {
        every b in later.contexts { precedes(facts, a, b) == can_follow(deposits, j, i) }
      }
    }
  }
}

// The deposits row by row, latest first, and by their lowest numbers within a row. The result
// depends only on the contexts and records that stand, and not on the order in which they came.
pub fn of(sequence: Sequence) -> List<Deposit> {
  claim is_partition(sequence, result.map(deposit => deposit.contexts))
  claim has_right_rows(sequence.facts, result) and is_in_reading_order(result)
  claim every deposit in result { has_right_links(sequence.facts, result, deposit) }
  claim tells_the_order(sequence.facts, result)
  claim every deposit in result { has_right_bounds(sequence, deposit) }

  unlinked = unlinked_deposits(sequence)
  groups = unlinked.map(deposit => deposit.contexts)
  links = links_down(sequence, groups)
  proof links_lead_down_the_rows(sequence, unlinked, links)
  shown = essential_links(links)
  limits = Limits.exact(sequence.facts, sequence.dates)
  deposits = List.filled_by(unlinked.size, i => Deposit {
    ..unlinked[i],
    directly_after: names_of(unlinked, shown[i]),
    from: limits.year(groups[i][0], :from),
    by: limits.year(groups[i][0], :by),
  })

  proof essential_links_are_direct(sequence, groups, links)
  prove every i in 0..deposits.size {
    deposits[i].name() == groups[i][0] and unlinked[i].name() == groups[i][0]
  }

  prove every i in 0..deposits.size { has_right_links(sequence.facts, deposits, deposits[i]) } by {
    prove every name in deposits[i].directly_after {
      any j in shown[i] { deposits[j].name() == name }
    }
  }

  prove every deposit in deposits { has_right_bounds(sequence, deposit) } by {
    members_share_bounds(sequence, deposit)
  }

  proof direct_links_are_enough(sequence, deposits)
  deposits
}

fn names_of(deposits: [Deposit], nodes: [Int]) -> List<Context> {
  proved require is_rising(nodes) and every node in nodes { 0 <= node < deposits.size }
  proved require every j in 0..deposits.size {
    every i in 0..j { deposits[i].name() != deposits[j].name() }
  }

  claim is_rising(result)
  claim every name in result {
    any node in nodes { deposits[node].name() == name }
  }

  claim every node, deposit in deposits { result.has(deposit.name()) == nodes.has(node) }

  nodes.map(node => deposits[node].contexts[0]).sorted()
}

fn unlinked_deposits(sequence: Sequence) -> List<Deposit> {
  claim is_partition(sequence, result.map(deposit => deposit.contexts))
  claim has_right_rows(sequence.facts, result) and is_in_reading_order(result)
  claim every deposit in result { deposit.directly_after.is_empty() }

  groups = grouping.of(sequence)
  links = links_down(sequence, groups)
  rows = rows_of(links)
  var deposits = List.filled_by(groups.size, i => Deposit {
    contexts: groups[i],
    row: rows[i],
    directly_after: [],
  })

  proof rows_follow_the_order(sequence, groups, links, rows)
  prove every i in 0..groups.size { deposits[i].name() == groups[i][0] }
  deposits.sort_by_int(deposit => deposit.row)
  proof sorting_keeps_the_partition(sequence, groups, deposits)
  deposits
}

// A node for each group, with one edge to each group that was observed to be before it.
fn links_down(sequence: Sequence, groups: [List<Context>]) -> Graph {
  proved require is_partition(sequence, groups)
  claim is_graph_of(sequence, groups, result)

  node_of = number_groups(sequence, groups)
  from_lists(groups.map(group => nodes_before(sequence.facts, group, node_of)))
}

fn number_groups(sequence: Sequence, groups: [List<Context>]) -> Map<Context, Int> {
  proved require is_partition(sequence, groups)
  claim is_numbering(groups, result)

  var node_of = Map<Context, Int>()
  for node, group in groups {
    invariant is_numbering(groups[..node], node_of)

    spec before = node_of
    for at, context in group {
      invariant every other: Context {
        node_of.get(other) == if group[..at].has(other) { node } else { before.get(other) }
      }

      node_of[context] = node
    }
  }

  node_of
}

fn nodes_before(facts: Facts, group: [Context], node_of: Map<Context, Int>) -> List<Int> {
  claim every node in result { has_observation_from(facts, node_of, node, group) }
  claim every fact: Fact {
    if is_observation_under(facts, fact, group) {
      node_of.get(fact.from) is some(node) and result.has(node)
    }
  }

  var nodes = List<Int>()
  for at, context in group {
    invariant every node in nodes { has_observation_from(facts, node_of, node, group) }
    invariant every fact: Fact {
      if is_observation_under(facts, fact, group[..at]) {
        node_of.get(fact.from) is some(node) and nodes.has(node)
      }
    }

    leaving = facts.lend_leaving(context, :down)
    for fact in leaving {
      if fact.relation == :before { nodes.push(node_of[fact.from]) }
    }
  }

  nodes.sort()
  nodes.dedup()
  nodes
}
