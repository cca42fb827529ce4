// Gives each context a height that agrees with the facts: the later of two is higher, and equated
// ones are level. While that's so there can be no loop. A new fact that agrees with the heights
// needs no search, and any other only moves the contexts that are in its way.
import ./chains { leads_to }
import ./facts { Context, Direction, Fact, Facts }
import ./proofs/chaining
import ./renumbering { are_facts_renumbered }
import ./rising { is_rising }

// The room that spreading leaves between two heights, for contexts that are found there later.
const spacing = 1_000_000

// Spreading waits for this much work for each context, so that it costs less than the moves did.
const work_before_spreading = 8

pub type Levels {
  heights: Map<Context, Int>,
  work: Int = 0,  // What moves have cost since the heights were last spread out.
}

pub fn Levels.new() -> Levels { Levels { heights: Map() } }

// Every context starts at 0.
pub fn Levels.height(self, context: Context) -> Int { @heights.get(context) else 0 }

// For a context that's in no fact any more.
pub fn Levels.forget(edit self, context: Context) {
  claim every other: Context {
    other == context or @height(other) == (old self).height(other)
  }

  _ = @heights.swap_remove(context)
}

// How much closer the fact's ends could come. It's negative if the heights disagree with the fact.
pub fn Levels.slack(self, fact: Fact) -> Int {
  @height(fact.to) - @height(fact.from) - if fact.relation == :before { 1 } else { 0 }
}

// The same for claims. `slack` could overflow, so a proof can't take it to have a value for every
// fact, whereas a spec function's arithmetic is exact. It also keeps a mistake in `slack` out of
// the claims that check it.
pub spec fn exact_slack(levels: Levels, fact: Fact) -> Int {
  levels.height(fact.to) - levels.height(fact.from) - if fact.relation == :before { 1 } else { 0 }
}

pub spec fn Levels.agree_with(self, facts: Facts) -> Bool {
  every fact: Fact {
    if facts.has(fact) { exact_slack(self, fact) >= 0 }
  }
}

// Moves contexts just far enough to agree with a new fact as well. Returns false, and moves
// nothing, if the facts lead back from the new one's end to its start and leave no room.
//
// It can push the later end up or the earlier end down. It tries both in turn, and keeps the first
// to finish, so a context at the top or the bottom of a large sequence is placed at once.
pub fn Levels.make_room(edit self, facts: Facts, added: Fact) -> Bool {
  proved require @agree_with(facts)
  claim if result {
    @agree_with(facts) and exact_slack(self, added) == max(exact_slack(old self, added), 0)
  }

  claim if not result { identical(self, old self) and exact_slack(self, added) < 0 }
  claim if not result { leads_to(facts, added.to, added.from) }

  distance = -@slack(added)
  if distance <= 0 { return true }
  proof chaining.chain_is_evidence(facts, [], added.to, added.to)
  proof chaining.chain_is_evidence(facts, [], added.from, added.from)
  var up = Push.new(added, :up, distance), down = Push.new(added, :down, distance)
  loop {
    invariant up.added == added and down.added == added
    invariant up.is_valid(self, facts) and down.is_valid(self, facts)

    if up.is_blocked() or down.is_blocked() { return false }
    if up.pending.size == 0 {
      @move(up)
      return true
    }

    if down.pending.size == 0 {
      @move(down)
      return true
    }

    if up.work_after_step(facts) <= down.work_after_step(facts) {
      up.step(self, facts)
    } else {
      down.step(self, facts)
    }
  }
}

// Moves leave contexts packed together, and then one more among them has to shift all that's above
// or below it. So once moves have become costly, this opens a gap between every two heights.
pub fn Levels.spread_if_crowded(edit self) {
  claim every a: Context, b: Context {
    (@height(a) < @height(b)) == ((old self).height(a) < (old self).height(b))
  }

  if @work <= work_before_spreading * @heights.size { return }
  used = @heights_in_use()
  zero = rank(used, 0)  // This stays at 0, with the contexts that have never moved.
  var spread = Map<Context, Int>()
  for context, height in @heights { spread[context] = (rank(used, height) - zero) * spacing }
  @heights = spread
  @work = 0
  prove every context: Context {
    @height(context) == (rank(used, (old self).height(context)) - zero) * spacing
  }
}

fn Levels.heights_in_use(self) -> List<Int> {
  claim is_rising(result)
  claim every context: Context { result.has(@height(context)) }

  var used = @heights.values()
  used.push(0)
  used.sort()
  used.dedup()
  used
}

fn rank(heights: [Int], height: Int) -> Int {
  proved require is_rising(heights) and heights.has(height)
  claim 0 <= result < heights.size and heights[result] == height

  heights.partition_point(other => other < height)
}

// A plan to push one end of a new fact away from the other, along with all that's in its way.
type Push {
  added: Fact,
  direction: Direction,
  distances: Map<Context, Int>,
  pending: Heap<Pending>,  // The contexts whose neighbors may have to move too.
  work: Int = 0,
}

data Pending { context: Context, distance: Int }

// With the longest move first, a context's distance is final by the time that it's passed on.
fn moves_further(a: Pending, b: Pending) -> Bool { a.distance > b.distance }

fn Push.new(added: Fact, direction: Direction, distance: Int) -> Push {
  var push = Push { added, direction, distances: Map(), pending: Heap() }
  push.plan(added.end(direction), distance)
  push
}

fn Push.distance(self, context: Context) -> Int { @distances.get(context) else 0 }

fn Push.plan(edit self, context: Context, distance: Int) {
  @distances[context] = distance
  @pending.push(Pending { context, distance }, moves_further)
}

// The push has come round to the end that has to stay still.
fn Push.is_blocked(self) -> Bool { @distances.has(@added.start(@direction)) }

// Looks ahead, so that a floor that seals thousands of contexts is only visited if it has to be.
fn Push.work_after_step(self, facts: Facts) -> Int {
  next = @pending.peek() else panic("a finished push takes no step")
  @work + 1 + facts.lend_leaving(next.context, @direction).size
}

fn Push.step(edit self, levels: Levels, facts: Facts) {
  proved require levels.agree_with(facts) and @is_valid(levels, facts)
  claim @is_valid(levels, facts)

  @work = @work_after_step(facts)
  next = @pending.pop(moves_further) else panic("a finished push takes no step")
  if next.distance != @distance(next.context) { return }  // A longer move replaced this one.
  leaving = facts.lend_leaving(next.context, @direction)
  for fact in leaving {
    invariant @is_needed(levels, facts) and @is_passed_on(levels, facts, next.context)
    invariant @distance(next.context) == next.distance
    invariant every done in leaving { _rest.has(done) or @keeps(levels, done) }

    end = fact.end(@direction)
    distance = next.distance - levels.slack(fact)
    if distance > @distance(end) {
      proof chaining.one_more_fact(facts, @added.to, fact, @added.from)
      @plan(end, distance)
    }
  }
}

fn Levels.move(edit self, push: Push) {
  claim every context: Context {
    @height(context)
      == (old self).height(context)
        + if push.direction == :up { push.distance(context) } else { -push.distance(context) }
  }

  @work += push.work
  for context, distance in push.distances {
    @heights[context] = @height(context) + if push.direction == :up { distance } else { -distance }
  }
}

spec fn Push.is_valid(self, levels: Levels, facts: Facts) -> Bool {
  @is_needed(levels, facts) and @is_passed_on(levels, facts, none)
}

// The new fact's end moves just far enough. All else that moves is beyond it, and moves no further.
spec fn Push.is_needed(self, levels: Levels, facts: Facts) -> Bool {
  @distances.get(@added.end(@direction)) is some(first)
    and first == -exact_slack(levels, @added)
    and every item in @pending.items() { @distances.has(item.context) }
    and every context, distance in @distances {
      0 < distance <= first
        and if @direction == :up {
          leads_to(facts, @added.to, context)
        } else {
          leads_to(facts, context, @added.from)
        }
    }
}

// Each fact survives the move, unless its start is pending or is being visited.
spec fn Push.is_passed_on(self, levels: Levels, facts: Facts, visiting: Context?) -> Bool {
  every fact: Fact {
    context = fact.start(@direction)
    if facts.has(fact) and visiting != context {
      @keeps(levels, fact)
        or @pending.items().has(Pending { context, distance: @distance(context) })
    }
  }
}

spec fn Push.keeps(self, levels: Levels, fact: Fact) -> Bool {
  @distance(fact.start(@direction)) - @distance(fact.end(@direction)) <= exact_slack(levels, fact)
}

// Heights still agree with the facts once a is renumbered to b, if the two were level.
pub proof fn heights_survive_renumbering(
  levels: Levels,
  kept: Levels,
  before: Facts,
  after: Facts,
  a: Context,
  b: Context,
) {
  require levels.agree_with(before), are_facts_renumbered(before, after, a, b)
  require a != b, levels.height(a) == levels.height(b)
  require every context: Context {
    context == a or kept.height(context) == levels.height(context)
  }

  claim kept.agree_with(after)
}
