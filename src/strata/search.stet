// Finds the shortest chain of facts between two contexts, or from one to the nearest of several.
import ./chains { Trail, is_chain }
import ./dates { Side, Year }
import ./facts { Context, Direction, Fact, Facts, equation }
import ./limits { Limits }

// The facts that a chain may use.
pub type Scope =
  | everything
  | equations
  | equations_except(Context, Context)
  | carrying(read Limits, Side, Year)  // Those that might carry a date of this side and year.

pub fn Scope.allows(self, fact: Fact) -> Bool {
  match self {
    :everything => true
    :equations => fact.relation == :same_as
    :equations_except(a, b) => {
      fact.relation == :same_as and fact != equation(a, b) and fact != equation(b, a)
    }
    :carrying(limits, side, year) => limits.cover(fact.end(side.toward_dates()), side, year)
  }
}

pub spec fn is_chain_in(
  facts: Facts,
  scope: Scope,
  chain: [Fact],
  from: Context,
  to: Context,
) -> Bool {
  is_chain(facts, chain, from, to) and every fact in chain { scope.allows(fact) }
}

// Searches from both ends, and stops when either search has its answer. Most edits name a context
// at the top or the bottom of what's known so far, and the search from that end is over at once.
pub fn find_chain(facts: Facts, scope: Scope, from: Context, to: Context) -> List<Fact>? {
  claim if result is some(chain) { is_chain_in(facts, scope, chain, from, to) }
  claim if result is some(chain) {
    every trail: Trail {
      if is_chain_in(facts, scope, trail.facts, from, to) { chain.size <= trail.facts.size }
    }
  }

  claim if result is none {
    every trail: Trail { not is_chain_in(facts, scope, trail.facts, from, to) }
  }

  var up = Search.new(from, :up), down = Search.new(to, :down)
  loop {
    // Each search is right by itself, so it makes no difference to the proof which takes a step.
    invariant up.origin == from and up.direction == :up and up.is_valid(facts, scope)

    // The same holds from the other end.
    invariant down.origin == to and down.direction == :down and down.is_valid(facts, scope)

    if up.reached_by.has(to) {
      proof depth_is_least(up, facts, scope, from, to)
      return up.way_back(to, facts, scope).reversed()
    }

    if down.reached_by.has(from) {
      proof depth_is_least(down, facts, scope, from, to)
      return down.way_back(from, facts, scope)
    }

    if up.is_over() or down.is_over() {
      prove every trail: Trail { not is_chain_in(facts, scope, trail.facts, from, to) } by {
        if is_chain_in(facts, scope, trail.facts, from, to) {
          nothing_is_missed(up, facts, scope, trail.facts, from, to)
          nothing_is_missed(down, facts, scope, trail.facts, from, to)
        }
      }

      return none
    }

    if up.work_after_step(facts) <= down.work_after_step(facts) {
      up.step(facts, scope)
    } else {
      down.step(facts, scope)
    }
  }
}

// A chain, earliest first, that leads up or down from `near` to `far`.
pub spec fn is_way(
  facts: Facts,
  scope: Scope,
  direction: Direction,
  chain: [Fact],
  near: Context,
  far: Context,
) -> Bool {
  if direction == :up {
    is_chain_in(facts, scope, chain, near, far)
  } else {
    is_chain_in(facts, scope, chain, far, near)
  }
}

// The nearest goal that's above or below the origin, or level with it, and a shortest chain between
// the two, earliest first. It adds what the search cost to `work`.
pub fn find_nearest(
  facts: Facts,
  scope: Scope,
  origin: Context,
  direction: Direction,
  edit work: Int,
  is_goal: fn(Context) -> Bool,
) -> (Context, List<Fact>)? {
  claim if result is some((goal, chain)) {
    is_goal(goal) and is_way(facts, scope, direction, chain, origin, goal)
  }

  claim every other: Context, trail: Trail {
    if is_goal(other) and is_way(facts, scope, direction, trail.facts, origin, other) {
      result is some((_, chain)) and chain.size <= trail.facts.size
    }
  }

  var search = Search.new(origin, direction)
  while not search.is_over() {
    invariant every other: Context {
      if search.has_visited(other) { not is_goal(other) }
    }

    next = search.reached_by.key_at(search.visited)
    if is_goal(next) {
      proof the_rest_is_further(search, facts, scope)
      work += search.work
      way = search.way_back(next, facts, scope)
      return (next, if direction == :up { way.reversed() } else { way })
    }

    search.step(facts, scope)
  }

  proof the_rest_is_further(search, facts, scope)
  work += search.work
  none
}

// A breadth-first search that's taken one context at a time.
type Search {
  origin: Context,
  direction: Direction,
  // In the order found, so it's the queue too. The origin has none.
  reached_by: Map<Context, Fact?>,
  visited: Size = 0,  // How many of those have had their facts followed.
  work: Int = 0,
  // How many facts lie between the origin and each context that was reached.
  depths: ProofOnly<SpecMap<Context, Int>> = proof_only(SpecMap<Context, Int>()),
}

spec fn Search.depth(self, context: Context) -> Int { @depths.get(context) else 0 }

spec fn Search.is_valid(self, facts: Facts, scope: Scope) -> Bool {
  @reached_by.has(@origin)
    and @depth(@origin) == 0
    and @visited <= @reached_by.size
    and @has_ways_back(facts, scope)
    and @has_followed_visited(facts, scope)
    and @is_nearest_first()
}

spec fn Search.has_ways_back(self, facts: Facts, scope: Scope) -> Bool {
  every context, way in @reached_by {
    if way is some(fact) {
      facts.has(fact)
        and scope.allows(fact)
        and fact.end(@direction) == context
        and @reached_by.has(fact.start(@direction))
        and @depth(context) == @depth(fact.start(@direction)) + 1
    } else {
      context == @origin
    }
  }
}

spec fn Search.has_followed_visited(self, facts: Facts, scope: Scope) -> Bool {
  every fact: Fact {
    if facts.has(fact) and scope.allows(fact) and @has_visited(fact.start(@direction)) {
      @has_followed(fact)
    }
  }
}

spec fn Search.has_followed(self, fact: Fact) -> Bool {
  @reached_by.has(fact.end(@direction))
    and @depth(fact.end(@direction)) <= @depth(fact.start(@direction)) + 1
}

// Depths never fall along the queue, and nothing is more than one deeper than what's waiting in it.
spec fn Search.is_nearest_first(self) -> Bool {
  every a: Context, b: Context {
    if @reached_by.position(a) is some(i) and @reached_by.position(b) is some(j) {
      @depth(a) <= i
        and (if i <= j { @depth(a) <= @depth(b) })
        and (if j >= @visited { @depth(a) <= @depth(b) + 1 })
    }
  }
}

spec fn Search.has_visited(self, context: Context) -> Bool {
  @reached_by.position(context) is some(at) and at < @visited
}

fn Search.new(origin: Context, direction: Direction) -> Search {
  var reached_by = Map<Context, Fact?>()
  reached_by[origin] = none
  Search { origin, direction, reached_by }
}

fn Search.is_over(self) -> Bool { @visited == @reached_by.size }

// Looks ahead, so that a floor that seals thousands of contexts is only visited if it has to be.
fn Search.work_after_step(self, facts: Facts) -> Int {
  @work + 1 + facts.lend_leaving(@reached_by.key_at(@visited), @direction).size
}

// It's inline because it has several callers, and a call for each step slows find_chain down.
inline fn Search.step(edit self, facts: Facts, scope: Scope) {
  proved require @is_valid(facts, scope) and not @is_over()
  claim @is_valid(facts, scope)
  claim every other: Context {
    if @has_visited(other) {
      (old self).has_visited(other) or other == (old @reached_by).key_at(old @visited)
    }
  }

  context = @reached_by.key_at(@visited)
  leaving = facts.lend_leaving(context, @direction)
  @work += 1 + leaving.size
  for fact in leaving {
    invariant @is_valid(facts, scope) and @reached_by.position(context) == @visited
    invariant every other: Context { @has_visited(other) == (old self).has_visited(other) }
    invariant every done in leaving {
      if scope.allows(done) and not _rest.has(done) { @has_followed(done) }
    }

    end = fact.end(@direction)
    if not @reached_by.has(end) and scope.allows(fact) {
      @reached_by[end] = fact
      @depths = proof_only(@depths.with_entry(end, @depth(context) + 1))
    }
  }

  @visited += 1
}

// The facts by which the search reached a context, the last of them first.
fn Search.way_back(self, context: Context, facts: Facts, scope: Scope) -> List<Fact> {
  proved require @is_valid(facts, scope) and @reached_by.has(context)
  claim if @direction == :up {
    is_chain_in(facts, scope, result.reversed(), @origin, context)
  }

  claim if @direction == :down { is_chain_in(facts, scope, result, context, @origin) }
  claim result.size == @depth(context)

  var way = List<Fact>(), at = context
  while @reached_by[at] is some(fact) {
    invariant @reached_by.has(at) and way.size + @depth(at) == @depth(context)
    invariant if @direction == :up { is_chain_in(facts, scope, way.reversed(), at, context) }
    invariant if @direction == :down { is_chain_in(facts, scope, way, context, at) }

    way.push(fact)
    at = fact.start(@direction)
  }

  way
}

// A search that's over has reached the far end of every chain whose near end it reached.
proof fn nothing_is_missed(
  search: Search,
  facts: Facts,
  scope: Scope,
  chain: [Fact],
  from: Context,
  to: Context,
) {
  require search.is_valid(facts, scope), is_chain_in(facts, scope, chain, from, to)
  claim if search.is_over() and search.direction == :up and search.reached_by.has(from) {
    search.reached_by.has(to)
  }

  claim if search.is_over() and search.direction == :down and search.reached_by.has(to) {
    search.reached_by.has(from)
  }

  decreases chain.size

  if chain.size > 0 {
    nothing_is_missed(search, facts, scope, chain[1..], chain[0].to, to)
  }
}

// No chain is shorter than the way by which a search reached its far end.
proof fn depth_is_least(search: Search, facts: Facts, scope: Scope, from: Context, to: Context) {
  require search.is_valid(facts, scope), search.reached_by.has(from), search.reached_by.has(to)
  claim every trail: Trail {
    if is_chain_in(facts, scope, trail.facts, from, to) {
      depth_gained(search, from, to) <= trail.facts.size
    }
  } by {
    each_fact_gains_one(search, facts, scope, trail.facts, from, to)
  }
}

spec fn depth_gained(search: Search, from: Context, to: Context) -> Int {
  gain = search.depth(to) - search.depth(from)
  if search.direction == :up { gain } else { -gain }
}

proof fn each_fact_gains_one(
  search: Search,
  facts: Facts,
  scope: Scope,
  chain: [Fact],
  from: Context,
  to: Context,
) {
  require search.is_valid(facts, scope), is_chain_in(facts, scope, chain, from, to)
  require search.reached_by.has(from), search.reached_by.has(to)
  claim depth_gained(search, from, to) <= chain.size
  decreases chain.size

  if chain.size == 0 { return }
  last = chain.size - 1
  if search.direction == :up and search.has_visited(from) {
    each_fact_gains_one(search, facts, scope, chain[1..], chain[0].to, to)
  } else if search.direction == :down and search.has_visited(to) {
    each_fact_gains_one(search, facts, scope, chain[..last], from, chain[last].from)
  }
}

// Every way to a context that hasn't been visited is as long as the way to the next in the queue.
proof fn the_rest_is_further(search: Search, facts: Facts, scope: Scope) {
  require search.is_valid(facts, scope)
  claim every far: Context, trail: Trail {
    if is_way(facts, scope, search.direction, trail.facts, search.origin, far)
        and not search.has_visited(far) {
      not search.is_over()
        and search.depth(search.reached_by.key_at(search.visited)) <= trail.facts.size
    }
  } by {
    way_passes_the_queue(search, facts, scope, trail.facts, search.origin, far)
  }
}

proof fn way_passes_the_queue(
  search: Search,
  facts: Facts,
  scope: Scope,
  chain: [Fact],
  near: Context,
  far: Context,
) {
  require search.is_valid(facts, scope), is_way(facts, scope, search.direction, chain, near, far)
  require search.reached_by.has(near), not search.has_visited(far)
  claim not search.is_over()
    and search.depth(search.reached_by.key_at(search.visited)) <= search.depth(near) + chain.size
  decreases chain.size

  if not search.has_visited(near) { return }
  last = chain.size - 1
  if search.direction == :up {
    way_passes_the_queue(search, facts, scope, chain[1..], chain[0].to, far)
  } else {
    way_passes_the_queue(search, facts, scope, chain[..last], chain[last].from, far)
  }
}
