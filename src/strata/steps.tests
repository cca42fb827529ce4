// A change to a sequence as a value, for the tests that generate their edits.
import random
import ./dates { Date, Side, Year }
import ./facts { equation, observation }
import ./sequence { Sequence }

// Only a change of dates has a side.
pub table Change       | side: Side? {
  add                  | none
  observe              | none
  equate               | none
  withdraw_observation | none
  withdraw_equation    | none
  separate             | none
  renumber             | none
  date_from            | :from
  date_by              | :by
  withdraw_from        | :from
  withdraw_by          | :by
}

// A change of dates is about `a` and the year. Any other is about `a` and `b`.
pub data Step { change: Change, a: Size, b: Size = 0, year: Year = 0 }

pub fn Step.date(self) -> Date {
  side = @change.side else panic("only a change of dates has a date")
  Date { context: @a, side, year: @year }
}

pub fn apply(edit sequence: Sequence, step: Step) {
  Step { change, a, b, .. } = step
  match change {
    :add => sequence.add_context(a)
    :observe => sequence.observe(a, b)
    :equate => sequence.equate(a, b)
    :withdraw_observation => sequence.withdraw(observation(a, b))
    :withdraw_equation => sequence.withdraw(equation(a, b))
    :separate => sequence.separate(a, b)
    :renumber => sequence.renumber(a, b)
    :date_from | :date_by => sequence.add_date(step.date())
    :withdraw_from | :withdraw_by => sequence.withdraw_date(step.date())
  }
}

// A step for a test's parameter. It has few enough contexts and years that steps often meet.
pub data SmallStep {
  change: Change,
  a: Int where 0 <= it < 5,
  b: Int where 0 <= it < 5,
  year: Int where -2 <= it <= 2,
}

pub fn SmallStep.step(self) -> Step { Step { change: @change, a: @a, b: @b, year: @year } }

const first_drawn_year = -2  // So that some are BC.

// Draws from this many contexts, and as many years.
pub fn draw_step(edit rng: random.Rng, change: Change, count: Size) -> Step {
  a = rng.below(count)
  if change.side is none { return Step { change, a, b: rng.below(count) } }
  Step { change, a, year: first_drawn_year + rng.below(count) }
}
