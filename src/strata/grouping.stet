// Sorts a sequence's contexts into groups of those that are equated.
import graph
import ./chains { Trail, are_one, is_equating }
import ./facts { Context, Fact, Facts, equation }
import ./proofs/chaining
import ./rising { is_rising }
import ./sequence { Sequence }

// A context of the sequence and all that are equated to it, each listed once, and nothing else.
pub spec fn is_group(sequence: Sequence, group: [Context]) -> Bool {
  group.size > 0
    and is_rising(group)
    and every member in group { sequence.contexts.has(member) }
    and every other: Context { group.has(other) == are_one(sequence.facts, group[0], other) }
}

// Each of the sequence's contexts is in just one of the groups, with those that it's equated to.
pub spec fn is_partition(sequence: Sequence, groups: [List<Context>]) -> Bool {
  every group in groups { is_group(sequence, group) }
    and every context in sequence.contexts {
      any group in groups { group.has(context) }
    }
    and every j in 0..groups.size {
      every i in 0..j {
        every context in groups[i] { not groups[j].has(context) }
      }
    }
}

// The groups are in the order of their lowest numbers.
pub fn of(sequence: Sequence) -> List<List<Context>> {
  claim is_partition(sequence, result)
  claim every j in 0..result.size {
    every i in 0..j { result[i][0] < result[j][0] }
  }

  var groups = List<List<Context>>(), placed = Set<Context>()
  contexts = sequence.contexts.keys().sorted()
  for at, first in contexts {
    invariant every group in groups { is_group(sequence, group) and contexts[..at].has(group[0]) }
    invariant every context: Context {
      placed.has(context) == any group in groups { group.has(context) }
    }

    invariant every done in contexts[..at] { placed.has(done) }

    if placed.has(first) { continue }
    group = group_of(sequence, first)
    proof chaining.equality_is_an_equivalence(sequence.facts)
    prove every member in group { not placed.has(member) }
    prove group.has(first) and contexts.has(group[0])
    placed.extend(group)
    groups.push(group)
  }

  groups
}

fn group_of(sequence: Sequence, context: Context) -> List<Context> {
  proved require sequence.contexts.has(context)
  claim is_group(sequence, result) and result.has(context)

  members = equated_to(sequence.facts, context)
  group = members.keys().sorted()
  proof chaining.equality_is_an_equivalence(sequence.facts)
  prove every other: Context { group.has(other) == are_one(sequence.facts, context, other) }
  prove every member in group { sequence.contexts.has(member) }
  group
}

fn equated_to(facts: Facts, context: Context) -> Set<Context> {
  claim every other: Context { result.has(other) == are_one(facts, context, other) }

  members = graph.reachable([context], member => equated_directly(facts, member))
  prove has_all_neighbors(facts, members)
  prove every other: Context, trail: Trail {
    if is_equating(facts, trail.facts, context, other) { members.has(other) }
  } by {
    chains_stay_inside(facts, members, trail.facts, context, other)
  }

  prove every at in 0..members.size { are_one(facts, context, members.keys()[at]) } by {
    found_is_equated(facts, members.keys(), context, at)
  }

  members
}

fn equated_directly(facts: Facts, context: Context) -> List<Context> {
  claim every other: Context { result.has(other) == facts.has(equation(context, other)) }

  leaving = facts.lend_leaving(context, :up)
  leaving.filter_map(fact => if fact.relation == :same_as { fact.to } else { none })
}

spec fn has_all_neighbors(facts: Facts, members: Set<Context>) -> Bool {
  every a: Context, b: Context {
    if members.has(a) and facts.has(equation(a, b)) { members.has(b) }
  }
}

proof fn chains_stay_inside(
  facts: Facts,
  members: Set<Context>,
  chain: [Fact],
  from: Context,
  to: Context,
) {
  require has_all_neighbors(facts, members), members.has(from), is_equating(facts, chain, from, to)
  claim members.has(to)
  decreases chain.size

  if chain.size > 0 {
    chains_stay_inside(facts, members, chain[1..], chain[0].to, to)
  }
}

// Each context in the list is the origin, or has an equation with one that's listed before it.
spec fn is_found_from(facts: Facts, found: [Context], origin: Context) -> Bool {
  every at, context in found {
    context == origin or any before in 0..at { facts.has(equation(found[before], context)) }
  }
}

proof fn found_is_equated(facts: Facts, found: [Context], origin: Context, at: Int) {
  require is_found_from(facts, found, origin), 0 <= at < found.size
  claim are_one(facts, origin, found[at])
  decreases at

  chaining.chain_is_evidence(facts, [], origin, origin)
  prove every before in 0..at {
    if facts.has(equation(found[before], found[at])) { are_one(facts, origin, found[at]) }
  } by {
    found_is_equated(facts, found, origin, before)
    chaining.chain_is_evidence(
      facts,
      [equation(found[before], found[at])],
      found[before],
      found[at],
    )
    chaining.equations_join(facts, origin, found[before], found[at])
  }
}
