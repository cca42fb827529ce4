// What excavators record, and a set of such records that can be looked up from either end.
import ./renumbering { are_facts_renumbered, fact_after }

// The number that the excavators gave to a layer, a wall or a pit.
pub type Context = Int where it >= 0

pub type Relation = before | same_as

// An observation, that `from` came before `to`, or an equation, that they're parts of one deposit.
pub data Fact { from: Context, relation: Relation, to: Context }

pub fn observation(earlier: Context, later: Context) -> Fact {
  Fact { from: earlier, relation: :before, to: later }
}

pub fn equation(a: Context, b: Context) -> Fact { Fact { from: a, relation: :same_as, to: b } }

// The way that a search follows facts: up from `from` to `to`, or down from `to` to `from`.
pub type Direction = up | down

pub fn Fact.start(self, direction: Direction) -> Context {
  match direction {
    :up => @from
    :down => @to
  }
}

pub fn Fact.end(self, direction: Direction) -> Context {
  match direction {
    :up => @to
    :down => @from
  }
}

type Index = Map<(Context, Direction), Set<Fact>>

fn is_listed(index: Index, context: Context, direction: Direction, fact: Fact) -> Bool {
  index.get((context, direction)) is some(facts) and facts.has(fact)
}

pub type Facts { index: Index }
  // Each fact is listed under both of its ends, and nowhere else.
  claim every context: Context, direction: Direction, fact: Fact {
    is_listed(@index, context, direction, fact)
      == (fact.start(direction) == context and is_listed(@index, fact.from, :up, fact))
  }

// The index keeps an empty set where facts were removed, and that doesn't count.
Facts is Equal {
  fn equals(self, other: Self) -> Bool {
    claim result == every fact: Fact { @has(fact) == other.has(fact) }

    @has_all(other) and other.has_all(self)
  }
}

fn Facts.has_all(self, other: Facts) -> Bool {
  claim result == every fact: Fact {
    if other.has(fact) { @has(fact) }
  }

  other.index.all((_, listed) => listed.all(fact => @has(fact)))
}

pub fn Facts.new() -> Facts {
  claim every fact: Fact { not result.has(fact) }

  Facts { index: Map() }
}

pub fn Facts.has(self, fact: Fact) -> Bool { is_listed(@index, fact.from, :up, fact) }

const no_facts = Set<Fact>()

// The facts that lead one step up or down from a context. Every search reads them by this.
pub fn Facts.lend_leaving(self, context: Context, direction: Direction) -> read Set<Fact> {
  claim every fact: Fact {
    result.has(fact) == (@has(fact) and fact.start(direction) == context)
  }

  @index.get((context, direction)) else no_facts
}

// A copy of those as a list, for a caller that keeps them or changes the facts as it goes.
pub fn Facts.leaving(self, context: Context, direction: Direction) -> List<Fact> {
  claim every fact: Fact {
    result.has(fact) == (@has(fact) and fact.start(direction) == context)
  }

  @lend_leaving(context, direction).keys()
}

pub fn Facts.add(edit self, fact: Fact) {
  claim every other: Fact { @has(other) == (other == fact or (old self).has(other)) }

  @index.get_or_insert((fact.from, :up), Set()).add(fact)
  @index.get_or_insert((fact.to, :down), Set()).add(fact)
}

pub fn Facts.remove(edit self, fact: Fact) {
  claim every other: Fact { @has(other) == (other != fact and (old self).has(other)) }

  if edit @index.get((fact.from, :up)) is some(facts) { facts.swap_remove(fact) }
  if edit @index.get((fact.to, :down)) is some(facts) { facts.swap_remove(fact) }
}

// Puts one number for another in every fact. Facts that become the same are kept once.
pub fn Facts.renumber(edit self, old_number: Context, new_number: Context) {
  proved require old_number != new_number
  claim are_facts_renumbered(old self, self, old_number, new_number)

  named = @leaving(old_number, :up) + @leaving(old_number, :down)
  for at, fact in named {
    invariant every other: Fact {
      @has(other)
        == (((old self).has(other) and not named[..at].has(other))
          or any done in named[..at] { fact_after(done, old_number, new_number) == other })
    }

    @remove(fact)
    @add(Fact {
      from: if fact.from == old_number { new_number } else { fact.from },
      relation: fact.relation,
      to: if fact.to == old_number { new_number } else { fact.to },
    })
  }

  // These sets are empty by now, but still have the memory for all that they held.
  _ = @index.swap_remove((old_number, :up))
  _ = @index.swap_remove((old_number, :down))
}
