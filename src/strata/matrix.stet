// Works out a Harris matrix: the deposits in order, with only the links that others don't imply.
part proofs/matrix

import graph { Graph }
import ./chains { Trail, are_one, is_chain, is_ordering, leads_to, precedes }
import ./facts { Context, Fact, Facts, equation, observation }
import ./grouping { is_partition }
import ./links { from_lists, has_link, is_above_its_links, is_supported, rows_of }
import ./loops
import ./sequence { Sequence }

// A context, or several that are equated. Other deposits refer to it by its lowest number.
pub data Deposit {
  contexts: List<Context>,  // In rising order.
  row: Size,  // 1 if nothing is later, and otherwise one more than the deepest row of what's later.
  directly_after: List<Context>,  // The earlier deposits that it's linked to, in rising order.
}

pub spec fn Deposit.name(self) -> Context { @contexts.first() else 0 }

// Each deposit is in a row below all that's later, and no lower than that makes it.
pub spec fn has_right_rows(facts: Facts, deposits: [Deposit]) -> Bool {
  every deposit in deposits {
    every other in deposits {
      if precedes(facts, deposit.name(), other.name()) { deposit.row > other.row }
    }
      and deposit.row >= 1
      and (deposit.row == 1 or any other in deposits {
        precedes(facts, deposit.name(), other.name()) and deposit.row == other.row + 1
      })
  }
}

pub spec fn is_in_reading_order(deposits: [Deposit]) -> Bool {
  every j in 0..deposits.size {
    every i in 0..j {
      deposits[i].row < deposits[j].row
        or (deposits[i].row == deposits[j].row and deposits[i].name() < deposits[j].name())
    }
  }
}

// The deposits row by row, latest first, and by their lowest numbers within a row. The result
// depends only on the contexts and facts that stand, and not on the order in which they came.
pub fn of(sequence: Sequence) -> List<Deposit> {
  claim is_partition(sequence, result.map(deposit => deposit.contexts))
  claim has_right_rows(sequence.facts, result) and is_in_reading_order(result)

  var deposits = unlinked_deposits(sequence)
  links = links_down(sequence, deposits.map(deposit => deposit.contexts))
  for (later, earlier) in essential_links(links) {
    name = deposits[earlier].contexts[0]
    deposits[later].directly_after.push(name)
  }

  for edit deposit in deposits { deposit.directly_after.sort() }
  deposits
}

fn unlinked_deposits(sequence: Sequence) -> List<Deposit> {
  claim is_partition(sequence, result.map(deposit => deposit.contexts))
  claim has_right_rows(sequence.facts, result) and is_in_reading_order(result)
  claim every deposit in result { deposit.directly_after.is_empty() }

  groups = grouping.of(sequence)
  links = links_down(sequence, groups)
  rows = rows_of(links)
  var deposits = List.filled_by(groups.size, i => Deposit {
    contexts: groups[i],
    row: rows[i],
    directly_after: [],
  })

  proof rows_follow_the_order(sequence, groups, links, rows)
  prove every i in 0..groups.size { deposits[i].name() == groups[i][0] }
  prove has_right_rows(sequence.facts, deposits)
  deposits.sort_by_int(deposit => deposit.row)
  deposits
}

// A node for each group, with one edge to each group that was observed to be before it.
fn links_down(sequence: Sequence, groups: [List<Context>]) -> Graph {
  proved require is_partition(sequence, groups)
  claim is_graph_of(sequence, groups, result)

  node_of = number_groups(sequence, groups)
  from_lists(groups.map(group => nodes_before(sequence.facts, group, node_of)))
}

fn number_groups(sequence: Sequence, groups: [List<Context>]) -> Map<Context, Int> {
  proved require is_partition(sequence, groups)
  claim is_numbering(groups, result)

  var node_of = Map<Context, Int>()
  for node, group in groups {
    invariant is_numbering(groups[..node], node_of)

    spec before = node_of
    for at, context in group {
      invariant every other: Context {
        node_of.get(other) == if group[..at].has(other) { node } else { before.get(other) }
      }

      node_of[context] = node
    }
  }

  node_of
}

fn nodes_before(facts: Facts, group: [Context], node_of: Map<Context, Int>) -> List<Int> {
  claim every node in result { has_observation_from(facts, node_of, node, group) }
  claim every fact: Fact {
    if is_observation_under(facts, fact, group) {
      node_of.get(fact.from) is some(node) and result.has(node)
    }
  }

  var nodes = List<Int>()
  for at, context in group {
    invariant every node in nodes { has_observation_from(facts, node_of, node, group) }
    invariant every fact: Fact {
      if is_observation_under(facts, fact, group[..at]) {
        node_of.get(fact.from) is some(node) and nodes.has(node)
      }
    }

    leaving = facts.leaving(context, :down)
    spec before = nodes
    for done, fact in leaving {
      invariant every node in nodes { has_observation_from(facts, node_of, node, group) }
      invariant every node in before { nodes.has(node) }
      invariant every other in leaving[..done] {
        if other.relation == :before { node_of.get(other.from) is some(node) and nodes.has(node) }
      }

      if fact.relation == :before { nodes.push(node_of[fact.from]) }
    }
  }

  nodes.sort()
  nodes.dedup()
  nodes
}

// The edges that no longer path implies. Each edge has to lead to a node with a higher number.
//
// Each pass settles the edges into one block of 64 nodes, with a bit for each of them. So memory
// stays linear, where a table of what every node reaches would be quadratic.
fn essential_links(links: Graph) -> List<(Int, Int)> {
  var essential = List<(Int, Int)>()
  for start in 0..links.node_count by 64 {
    end = min(start + 64, links.node_count)
    var reaches = List.filled(end, u64(0))  // The nodes of the block that are below each node.
    for node in reverse 0..end {
      var direct: u64 = 0, indirect: u64 = 0
      for target in links.successors(node) {
        if target >= end { continue }
        indirect |= reaches[target]
        if target >= start { direct |= u64(1) << (target - start) }
      }

      reaches[node] = direct | indirect
      var shown = direct & ~indirect
      while shown != 0 {
        essential.push((node, start + shown.trailing_zeros()))
        shown &= shown - 1
      }
    }
  }

  essential
}
