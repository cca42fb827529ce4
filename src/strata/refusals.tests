// Checks that a refused change alters no later answer, not even the choice among tied chains.
//
// A refusal may renew a sequence's limits, which neither the claims on refusals nor `==` look at.
// So these tests keep a twin that's spared every refused change, and ask both the same questions.
import random
import ./dates { Side }
import ./matrix
import ./sequence { Refusal, Sequence }
import ./steps { Change, SmallStep, Step, apply, draw_step }

// Their contexts are numbered below `count`.
data Twins {
  count: Size,
  tried: Sequence = Sequence.new(),   // This gets every change.
  spared: Sequence = Sequence.new(),  // This only gets those that are accepted.
  renewed_by: Set<Change> = Set(),    // The kinds of change whose refusal has altered a limit.
}

// One refusal seldom costs enough to renew the limits.
const tries = 40

fn refusal_of(edit sequence: Sequence, step: Step) -> Refusal? {
  apply(edit sequence, step) catch refusal { return refusal }
  none
}

// Returns whether the step was accepted.
fn Twins.attempt(edit self, step: Step) -> ignorable Bool {
  var trial = copy @spared
  refusal = refusal_of(edit trial, step)
  if refusal is none {
    @spared = trial
    expect refusal_of(edit @tried, step) is none
  } else {
    limits = @tried.limits.years
    for _ in 0..tries { expect refusal_of(edit @tried, step) == refusal }
    if @tried.limits.years != limits { @renewed_by.add(step.change) }
  }

  @expect_same_answers()
  refusal is none
}

fn Twins.expect_same_answers(self) {
  var asked = copy @tried  // So that these questions renew nothing in the twins.
  for a in 0..@count {
    for side in Side.all {
      bound = @spared.bound(a, side)
      expect @tried.bound(a, side) == bound and asked.ask_bound(a, side) == bound
    }

    for b in 0..@count {
      expect @tried.why_earlier(a, b) == @spared.why_earlier(a, b)
      expect @tried.are_equated(a, b) == @spared.are_equated(a, b)
    }
  }

  expect @tried == @spared and matrix.of(@tried) == matrix.of(@spared)
}

test "no refused change alters a later answer" (drawn: List<SmallStep>) {
  var twins = Twins { count: 5 }
  for small in drawn { twins.attempt(small.step()) }
}

// Two trenches of three layers. Each layer is two contexts, which are both before both of the layer
// above, so chains tie.
fn twin_trenches() -> Twins {
  var twins = Twins { count: 12 }
  for above in [0, 2, 6, 8] {
    for earlier in above + 2..above + 4 {
      for later in above..above + 2 {
        twins.attempt(Step { change: :observe, a: earlier, b: later })
      }
    }
  }

  twins
}

test "nor does a refusal that renews the limits, on a site whose chains tie" {
  var renewed_by = Set<Change>()
  for seed in 0..20 {
    var rng = random.new(seed), twins = twin_trenches()
    for _ in 0..6 {
      for change in Change.all {
        // A date that's withdrawn again leaves limits that are too tight.
        (dating, undoing) = if rng.below(2) == 0 {
          (Change.date_from, Change.withdraw_from)
        } else {
          (Change.date_by, Change.withdraw_by)
        }

        mistake = draw_step(edit rng, dating, twins.count)
        if twins.attempt(mistake) { twins.attempt(Step { ..mistake, change: undoing }) }
        twins.attempt(draw_step(edit rng, change, twins.count))
      }
    }

    renewed_by.add_all(twins.renewed_by)
  }

  // These are the changes that search for bounds. If tuning makes renewing rarer, raise `tries`.
  expect renewed_by == Set.of([Change.observe, :equate, :renumber, :date_from, :date_by])
}
