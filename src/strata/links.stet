// Lays out a graph whose nodes are deposits, and whose edges lead from later ones to earlier ones.
import graph { Graph }
import ./rising { is_rising }

pub spec fn has_link(links: Graph, later: Int, earlier: Int) -> Bool {
  0 <= later < links.node_count and any k in links.first_edge(later)..links.first_edge(later + 1) {
    links.targets.get(k) is some(target) and target == earlier
  }
}

// This is here for its second claim. `Graph.of_lists` only claims how many nodes there are, and the
// proof of `matrix.links_down` needs to be told the links.
pub fn from_lists(lists: [List<Int>]) -> Graph {
  claim result.node_count == lists.size
  claim every later in 0..lists.size {
    every earlier: Int {
      has_link(result, later, earlier) == lists[later].has(earlier)
    }
  }

  Graph.of_lists(lists)
}

// Each node's row: 1 if no link leads to it, and otherwise one more than the deepest that does.
pub fn rows_of(links: Graph) -> List<Size> {
  claim result.size == links.node_count
  claim every node in 0..result.size { is_above_its_links(links, result, node) }
  claim every node in 0..result.size { is_supported(links, result, node) }

  earliest_first = links.reverse_toposort() catch _ { panic("a sequence has no loops") }
  var rows = List<Size>.filled(links.node_count, 1)
  for at, later in reverse earliest_first {
    // A node's row only changes before its turn, so its links stay right after that.
    invariant every node in 0..rows.size {
      earliest_first[..at].has(u32(node)) or is_above_its_links(links, rows, node)
    }

    targets = links.successors(later)
    for done, earlier in targets {
      invariant every node in 0..rows.size {
        earliest_first[..at].has(u32(node))
          or node == later
          or is_above_its_links(links, rows, node)
      }

      invariant earliest_first[..at].has(later)
        or every target in targets[..done] { rows[later] < rows[target] }

      rows[earlier] = max(rows[earlier], rows[later] + 1)
    }
  }

  rows
}

pub spec fn is_above_its_links(links: Graph, rows: [Size], node: Int) -> Bool {
  every earlier in 0..rows.size {
    if has_link(links, node, earlier) { rows[node] < rows[earlier] }
  }
}

// The node is no deeper than it has to be.
pub spec fn is_supported(links: Graph, rows: [Size], node: Int) -> Bool {
  rows[node] >= 1
    and (rows[node] == 1 or any later in 0..rows.size {
      has_link(links, later, node) and rows[node] <= rows[later] + 1
    })
}

pub spec fn leads_forward(links: Graph) -> Bool {
  every node: Int, target: Int {
    if has_link(links, node, target) { node < target < links.node_count }
  }
}

// One or more links lead from the node to the target, in a graph whose links lead forward.
pub spec fn is_below(links: Graph, node: Int, target: Int) -> Bool {
  claim if result { node < target < links.node_count }
  decreases links.node_count - node

  any next in node + 1..links.node_count {
    has_link(links, node, next) and (next == target or is_below(links, next, target))
  }
}

// There's a link, and no longer path implies it.
pub spec fn is_essential(links: Graph, node: Int, target: Int) -> Bool {
  has_link(links, node, target) and not is_implied(links, node, target)
}

pub spec fn is_implied(links: Graph, node: Int, target: Int) -> Bool {
  any next in 0..links.node_count {
    has_link(links, node, next) and is_below(links, next, target)
  }
}

// Whether the list has just the node's essential links to the nodes that are numbered below `end`.
pub spec fn lists_essential(links: Graph, node: Int, targets: [Int], end: Int) -> Bool {
  is_rising(targets) and every target: Int {
    targets.has(target) == (target < end and is_essential(links, node, target))
  }
}

// For each node, its links that no longer path implies.
//
// Each pass settles the links into one block of 64 nodes, with a bit for each of them. So memory
// stays linear, where a table of what every node reaches would be quadratic.
pub fn essential_links(links: Graph) -> List<List<Int>> {
  proved require leads_forward(links)
  claim result.size == links.node_count
  claim every node, targets in result { lists_essential(links, node, targets, links.node_count) }

  var essential = List.filled(links.node_count, List<Int>())
  for block in 0..links.node_count.ceil_div(64) { settle_block(links, 64 * block, edit essential) }

  essential
}

fn settle_block(links: Graph, start: Size, edit essential: List<List<Int>>) {
  proved require leads_forward(links)
    and essential.size == links.node_count
    and start < links.node_count
  proved require every node, targets in essential { lists_essential(links, node, targets, start) }
  claim essential.size == links.node_count
  claim every node, targets in essential { lists_essential(links, node, targets, start + 64) }

  end = min(start + 64, links.node_count)
  var reaches = List.filled(end, u64(0))  // The nodes of the block that are below each node.
  for node in reverse 0..end {
    // Links lead forward, so all that a node links to has its bits by now.
    invariant every done in node..end { marks_below(links, done, start, reaches[done]) }
    invariant every other, targets in essential {
      lists_essential(links, other, targets, if other < node { start } else { start + 64 })
    }

    (direct, indirect) = links_into_block(links, node, start, reaches)
    reaches[node] = direct | indirect
    shown = direct & ~indirect
    prove marks_below(links, node, start, reaches[node])
    if shown != 0 { push_bits(edit essential[node], start, shown) }
  }
}

spec fn marks_below(links: Graph, node: Int, start: Int, bits: u64) -> Bool {
  every bit in 0..64 { has_bit(bits, bit) == is_below(links, node, start + bit) }
}

// The nodes of the block that a node has a link to, and those that a longer path leads to.
inline fn links_into_block(links: Graph, node: Size, start: Size, reaches: [u64]) -> (u64, u64) {
  proved require leads_forward(links)
    and node < reaches.size
    and reaches.size == min(start + 64, links.node_count)
  proved require every done in node + 1..reaches.size {
    marks_below(links, done, start, reaches[done])
  }

  claim every bit in 0..64 { has_bit(result.0, bit) == has_link(links, node, start + bit) }
  claim every bit in 0..64 {
    has_bit(result.1, bit) == is_implied(links, node, start + bit)
  }

  var direct: u64 = 0, indirect: u64 = 0
  targets = links.successors(node)
  for at, target in targets {
    invariant every bit in 0..64 {
      has_bit(direct, bit) == any next in targets[..at] { next == start + bit }
    }

    invariant every bit in 0..64 {
      has_bit(indirect, bit) == any next in targets[..at] { is_below(links, next, start + bit) }
    }

    prove has_link(links, node, target)
    if target >= reaches.size { continue }
    indirect |= reaches[target]
    if target >= start { direct |= u64(1) << (target - start) }
  }

  (direct, indirect)
}

// Appends `start + bit` for each bit that's set, lowest first.
fn push_bits(edit numbers: List<Int>, start: Size, bits: u64) {
  proved require is_rising(numbers) and every number in numbers { number < start }
  claim is_rising(numbers)
  claim every number: Int {
    numbers.has(number) == ((old numbers).has(number) or has_bit(bits, number - start))
  }

  var left = bits
  while left != 0 {
    invariant every number in numbers { number < start + left.trailing_zeros() }
    invariant every number: Int {
      (numbers.has(number) or has_bit(left, number - start))
        == ((old numbers).has(number) or has_bit(bits, number - start))
    }

    numbers.push(start + left.trailing_zeros())
    left &= left - 1
  }
}
