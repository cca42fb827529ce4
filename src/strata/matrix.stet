// Works out a Harris matrix: the deposits in order, with only the links that others don't imply.
import graph
import ./facts { Context }
import ./grouping { is_partition }
import ./sequence { Sequence }

// A context, or several that are equated. Other deposits refer to it by its lowest number.
pub data Deposit {
  contexts: List<Context>,  // In rising order.
  row: Size,  // 1 if nothing is later, and otherwise one more than the deepest row of what's later.
  directly_after: List<Context>,  // The earlier deposits that it's linked to, in rising order.
}

// The deposits row by row, latest first, and by their lowest numbers within a row. The result
// depends only on the contexts and facts that stand, and not on the order in which they came.
pub fn of(sequence: Sequence) -> List<Deposit> {
  claim is_partition(sequence, result.map(deposit => deposit.contexts))

  groups = grouping.of(sequence)
  rows = rows_of(links_down(sequence, groups))
  var deposits = List.filled_by(groups.size, i => Deposit {
    contexts: groups[i],
    row: rows[i],
    directly_after: [],
  })

  deposits.sort_by_int(deposit => deposit.row)

  links = links_down(sequence, deposits.map(deposit => deposit.contexts))
  for (later, earlier) in essential_links(links) {
    name = deposits[earlier].contexts[0]
    deposits[later].directly_after.push(name)
  }

  for edit deposit in deposits { deposit.directly_after.sort() }
  deposits
}

// A node for each group, with one edge to each group that was observed to be before it.
fn links_down(sequence: Sequence, groups: [List<Context>]) -> graph.Graph {
  var node_of = Map<Context, Int>()
  for node, group in groups {
    for context in group { node_of[context] = node }
  }

  graph.Graph.of(groups, (links, group) => {
    var earlier = List<Int>()
    for context in group {
      for fact in sequence.facts.leaving(context, :down) {
        if fact.relation == :before { earlier.push(node_of[fact.from]) }
      }
    }

    earlier.sort()
    earlier.dedup()
    links.add_all(earlier)
  })
}

fn rows_of(links: graph.Graph) -> List<Size> {
  earliest_first = links.reverse_toposort() catch _ { panic("a sequence has no loops") }
  var rows = List<Size>.filled(links.node_count, 1)
  for later in reverse earliest_first {
    for earlier in links.successors(later) { rows[earlier] = max(rows[earlier], rows[later] + 1) }
  }

  rows
}

// The edges that no longer path implies. Each edge has to lead to a node with a higher number.
//
// Each pass settles the edges into one block of 64 nodes, with a bit for each of them. So memory
// stays linear, where a table of what every node reaches would be quadratic.
fn essential_links(links: graph.Graph) -> List<(Int, Int)> {
  var essential = List<(Int, Int)>()
  for start in 0..links.node_count by 64 {
    end = min(start + 64, links.node_count)
    var reaches = List.filled(end, u64(0))  // The nodes of the block that are below each node.
    for node in reverse 0..end {
      var direct: u64 = 0, indirect: u64 = 0
      for target in links.successors(node) {
        if target >= end { continue }
        indirect |= reaches[target]
        if target >= start { direct |= u64(1) << (target - start) }
      }

      reaches[node] = direct | indirect
      var shown = direct & ~indirect
      while shown != 0 {
        essential.push((node, start + shown.trailing_zeros()))
        shown &= shown - 1
      }
    }
  }

  essential
}
