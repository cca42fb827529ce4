// Proofs that the whole order can be read from the links that are shown. There's no code here.
part of matrix

spec fn is_matrix(sequence: Sequence, deposits: [Deposit]) -> Bool {
  is_partition(sequence, deposits.map(deposit => deposit.contexts))
    and has_right_rows(sequence.facts, deposits)
    and is_in_reading_order(deposits)
    and every deposit in deposits { has_right_links(sequence.facts, deposits, deposit) }
}

// Whatever is so of a context's order is so of its deposit's name.
proof fn names_stand_for_members(
  sequence: Sequence,
  deposits: [Deposit],
  at: Int,
  member: Context,
  other: Context,
) {
  require is_partition(sequence, deposits.map(deposit => deposit.contexts))
  require 0 <= at < deposits.size, deposits[at].contexts.has(member)

  spec facts = sequence.facts
  spec name = deposits[at].name()
  claim precedes(facts, member, other) == precedes(facts, name, other)
  claim precedes(facts, other, member) == precedes(facts, other, name)

  chaining.equality_is_an_equivalence(facts)
  prove are_one(facts, name, member) and are_one(facts, member, name)
  chaining.order_is_transitive(facts, name, member, other)
  chaining.order_is_transitive(facts, member, name, other)
  chaining.order_is_transitive(facts, other, name, member)
  chaining.order_is_transitive(facts, other, member, name)
}

proof fn followed_links_join(deposits: [Deposit], a: Int, b: Int, c: Int) {
  require can_follow(deposits, a, b), can_follow(deposits, b, c)
  claim can_follow(deposits, a, c)
  decreases b - a

  prove every next in a + 1..deposits.size {
    if can_follow(deposits, next, b) { can_follow(deposits, next, c) }
  } by {
    followed_links_join(deposits, next, b, c)
  }
}

proof fn no_order_is_made_up(sequence: Sequence, deposits: [Deposit], later: Int, earlier: Int) {
  require is_matrix(sequence, deposits), can_follow(deposits, later, earlier)
  claim precedes(sequence.facts, deposits[earlier].name(), deposits[later].name())
  decreases earlier - later

  (first, last) = (deposits[earlier].name(), deposits[later].name())
  prove every next in later + 1..deposits.size {
    if deposits[later].directly_after.has(deposits[next].name())
        and can_follow(deposits, next, earlier) {
      precedes(sequence.facts, first, last)
    }
  } by {
    no_order_is_made_up(sequence, deposits, next, earlier)
    chaining.order_is_transitive(sequence.facts, first, deposits[next].name(), last)
  }
}

// If the link between two deposits is hidden, a third lies between them, and is nearer to both.
proof fn no_order_is_lost(sequence: Sequence, deposits: [Deposit], later: Int, earlier: Int) {
  require is_matrix(sequence, deposits), 0 <= later < deposits.size, 0 <= earlier < deposits.size
  require precedes(sequence.facts, deposits[earlier].name(), deposits[later].name())
  claim can_follow(deposits, later, earlier)
  decreases earlier - later

  facts = sequence.facts
  groups = deposits.map(deposit => deposit.contexts)
  (first, last) = (deposits[earlier].name(), deposits[later].name())
  prove every between: Context {
    if precedes(facts, first, between) and precedes(facts, between, last) {
      can_follow(deposits, later, earlier)
    }
  } by {
    prove sequence.contexts.has(between)
    middle = node_with(groups, between)
    names_stand_for_members(sequence, deposits, middle, between, first)
    names_stand_for_members(sequence, deposits, middle, between, last)

    // Its row lies between theirs, so the recursion ends.
    prove later < middle < earlier
    no_order_is_lost(sequence, deposits, later, middle)
    no_order_is_lost(sequence, deposits, middle, earlier)
    followed_links_join(deposits, later, middle, earlier)
  }
}

proof fn direct_links_are_enough(sequence: Sequence, deposits: [Deposit]) {
  require is_matrix(sequence, deposits)
  claim tells_the_order(sequence.facts, deposits)

  facts = sequence.facts
  prove every i in 0..deposits.size {
    every j in 0..deposits.size {
      every a in deposits[i].contexts {
        every b in deposits[j].contexts { precedes(facts, a, b) == can_follow(deposits, j, i) }
      }
    }
  } by {
    names_stand_for_members(sequence, deposits, i, a, b)
    names_stand_for_members(sequence, deposits, j, b, deposits[i].name())
    if can_follow(deposits, j, i) { no_order_is_made_up(sequence, deposits, j, i) }
    if precedes(facts, a, b) { no_order_is_lost(sequence, deposits, j, i) }
  }
}

proof fn members_share_bounds(sequence: Sequence, deposit: Deposit) {
  require is_group(sequence, deposit.contexts)
  require is_bound(sequence.facts, sequence.dates, deposit.name(), :from, deposit.from)
  require is_bound(sequence.facts, sequence.dates, deposit.name(), :by, deposit.by)
  claim has_right_bounds(sequence, deposit)

  (facts, name) = (sequence.facts, deposit.name())
  chaining.equality_is_an_equivalence(facts)
  prove every member: Context, date: Date {
    if deposit.contexts.has(member) { bears_on(facts, date, member) == bears_on(facts, date, name) }
  } by {
    chaining.order_is_transitive(facts, name, member, date.context)
    chaining.order_is_transitive(facts, member, name, date.context)
    chaining.order_is_transitive(facts, date.context, name, member)
    chaining.order_is_transitive(facts, date.context, member, name)
  }
}
