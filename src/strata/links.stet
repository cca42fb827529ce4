// Lays out a graph whose nodes are deposits, and whose edges lead from later ones to earlier ones.
import graph { Graph }

pub spec fn has_link(links: Graph, later: Int, earlier: Int) -> Bool {
  0 <= later < links.node_count and any k in links.first_edge(later)..links.first_edge(later + 1) {
    links.targets.get(k) is some(target) and target == earlier
  }
}

pub fn from_lists(lists: [List<Int>]) -> Graph {
  claim result.node_count == lists.size
  claim every later in 0..lists.size {
    every earlier: Int {
      has_link(result, later, earlier) == lists[later].has(earlier)
    }
  }

  Graph.of_lists(lists)
}

// Each node's row: 1 if no link leads to it, and otherwise one more than the deepest that does.
pub fn rows_of(links: Graph) -> List<Size> {
  claim result.size == links.node_count
  claim every node in 0..result.size { is_above_its_links(links, result, node) }
  claim every node in 0..result.size { is_supported(links, result, node) }

  earliest_first = links.reverse_toposort() catch _ { panic("a sequence has no loops") }
  var rows = List<Size>.filled(links.node_count, 1)
  for at, later in reverse earliest_first {
    invariant rows.size == links.node_count
    invariant every node in 0..rows.size { is_supported(links, rows, node) }
    invariant every node in 0..rows.size {
      earliest_first[..at].has(u32(node)) or is_above_its_links(links, rows, node)
    }

    targets = links.successors(later)
    prove every target in targets { earliest_first[..at].has(target) }
    for done, earlier in targets {
      invariant rows.size == links.node_count
      invariant every node in 0..rows.size { is_supported(links, rows, node) }
      invariant every node in 0..rows.size {
        earliest_first[..at].has(u32(node))
          or node == later
          or is_above_its_links(links, rows, node)
      }

      invariant earliest_first[..at].has(later)
        or every target in targets[..done] { rows[later] < rows[target] }

      prove has_link(links, later, earlier)
      rows[earlier] = max(rows[earlier], rows[later] + 1)
    }
  }

  rows
}

pub spec fn is_above_its_links(links: Graph, rows: [Size], node: Int) -> Bool {
  every earlier in 0..rows.size {
    if has_link(links, node, earlier) { rows[node] < rows[earlier] }
  }
}

// The node is no deeper than it has to be.
pub spec fn is_supported(links: Graph, rows: [Size], node: Int) -> Bool {
  rows[node] >= 1
    and (rows[node] == 1 or any later in 0..rows.size {
      has_link(links, later, node) and rows[node] <= rows[later] + 1
    })
}
