// These tests write a file of edits, and make the same calls on the library themselves. They spell
// the lines and the output afresh, and use nothing from edits.stet or wording.stet.
import random
import server/scenarios { CommandResult }
import ../main { expect_run }
import ../strata/dates { Bound, formed_by, formed_from }
import ../strata/facts { Context, Fact, equation, observation }
import ../strata/matrix
import ../strata/sequence { Sequence }

table Verb             | is_about_dates: Bool {
  add                  | false
  observe              | false
  equate               | false
  withdraw_observation | false
  withdraw_equation    | false
  separate             | false
  ask                  | false
  renumber             | false
  date_from            | true
  date_by              | true
  withdraw_from        | true
  withdraw_by          | true
  ask_date             | true
}

type Layout = plain | padded | commented | after_comment

table Ending | characters: Str {
  lf         | "\n"
  cr_lf      | "\r\n"
  cr         | "\r"
}

// Few enough that lines often meet, and in another order as text than as numbers.
const numbers: List<Context> = [0, 2, 9, 10, 100, 9_223_372_036_854_775_807]

const years: List<Int> = [-9_999_999, -43, 0, 9, 10, 9_999_999]

type Pick = Int where 0 <= it < 6
data Line { verb: Verb, a: Pick, b: Pick, layout: Layout, ending: Ending }

// A file, and what the library said about each of its lines.
data Transcript {
  file: Text = "",
  line_count: Int = 0,
  site: Sequence = Sequence.new(),
  answers: Text = "",
  refusals: Text = "",
}

fn Line.text(self) -> Text {
  (a, b, year) = (numbers[@a], numbers[@b], years[@b])
  words = match @verb {
    :add => "context {a}"
    :observe => "{a} before {b}"
    :equate => "{a} = {b}"
    :withdraw_observation => "withdraw {a} before {b}"
    :withdraw_equation => "withdraw {a} = {b}"
    :separate => "separate {a} {b}"
    :ask => "ask {a} before {b}"
    :renumber => "renumber {a} to {b}"
    :date_from => "date {a} from {year}"
    :date_by => "date {a} by {year}"
    :withdraw_from => "withdraw date {a} from {year}"
    :withdraw_by => "withdraw date {a} by {year}"
    :ask_date => "ask date {a}"
  }

  end = @ending.characters
  match @layout {
    :plain => "{words}{end}"
    :padded => "\t{words.replace(" ", " \t ")} {end}"
    :commented => "{words}# 2 before 9{end}"
    :after_comment => "# 9 = 10{end}{end}{words}{end}"
  }
}

fn Line.line_count(self) -> Int { @text().count(@ending.characters) }

fn listed(chain: [Fact]) -> Text {
  chain
    .map(fact => "{fact.from} {if fact.relation == :before { "before" } else { "=" }} {fact.to}")
    .join(", ")
}

fn evidence(bound: Bound) -> Text {
  (context, year, chain) = (bound.date.context, bound.date.year, listed(bound.chain))
  comma = if chain.is_empty() { "" } else { ", " }
  match bound.date.side {
    :from => "date {context} from {year}{comma}{chain}"
    :by => "{chain}{comma}date {context} by {year}"
  }
}

fn Transcript.ask_date(edit self, context: Context) {
  (from, by) = (@site.bound(context, :from), @site.bound(context, :by))
  question = "when is {context}?"
  if from is some(bound) {
    @answers.add("{question} from {bound.date.year}: {evidence(bound)}\n")
  }

  if by is some(bound) {
    @answers.add("{question} by {bound.date.year}: {evidence(bound)}\n")
  }

  if from is none and by is none { @answers.add("{question} unknown\n") }
}

fn Transcript.add(edit self, line: Line) {
  @file.add(line.text())
  @line_count += line.line_count()
  (a, b, year) = (numbers[line.a], numbers[line.b], years[line.b])
  {
    match line.verb {
      :add => @site.add_context(a)
      :observe => @site.observe(a, b)
      :equate => @site.equate(a, b)
      :withdraw_observation => @site.withdraw(observation(a, b))
      :withdraw_equation => @site.withdraw(equation(a, b))
      :separate => @site.separate(a, b)
      :renumber => @site.renumber(a, b)
      :ask => {
        chain = @site.why_earlier(a, b) else []
        verdict = if @site.is_earlier(a, b) { "yes: {listed(chain)}" } else { "no" }
        @answers.add("is {a} before {b}? {verdict}\n")
      }
      :date_from => @site.add_date(formed_from(a, year))
      :date_by => @site.add_date(formed_by(a, year))
      :withdraw_from => @site.withdraw_date(formed_from(a, year))
      :withdraw_by => @site.withdraw_date(formed_by(a, year))
      :ask_date => @ask_date(a)
    }
  } catch refusal {
    reason = match refusal {
      :contradicts(_) if a == b => "a context can't be before itself"
      :contradicts(chain) => "it contradicts {listed(chain)}"
      :contradicts_bound(bound) => "it contradicts {evidence(bound)}"
      :contradicts_bounds(from, by) => "it contradicts {evidence(from)}, {evidence(by)}"
      :still_equated(_) if a == b => "a context can't be separated from itself"
      :still_equated(chain) => "they'd still be equated by {listed(chain)}"
      :not_recorded if line.verb == :separate => "they aren't equated"
      :not_recorded => "that isn't recorded"
    }

    @refusals.add("harris: line {@line_count} is refused: {reason}\n")
  }
}

fn Transcript.expected(self) -> CommandResult {
  var stdout = copy @answers
  for row in matrix.of(@site).chunks_by(deposit => deposit.row) {
    stdout.add("row {row[0].row}\n")
    for deposit in row {
      for at, context in deposit.contexts {
        stdout.add("{if at == 0 { " " } else { " =" }} {context}")
      }

      for at, name in deposit.directly_after {
        stdout.add("{if at == 0 { " after" } else { "," }} {name}")
      }

      var bounds = List<Text>()
      if deposit.from is some(year) { bounds.push("from {year}") }
      if deposit.by is some(year) { bounds.push("by {year}") }
      stdout.add(if bounds.is_empty() { "\n" } else { " ({bounds.join(", ")})\n" })
    }
  }

  CommandResult { exit_code: if @refusals.is_empty() { 0 } else { 1 }, stdout, stderr: @refusals }
}

test "any file prints what the library returns for its lines" (lines: List<Line>) with scenarios {
  var transcript = Transcript {}
  for line in lines { transcript.add(line) }
  expect_run(transcript.file, transcript.expected())
}

// Generated lists are short, so they seldom make a long chain, or withdraw a record that's there.
test "a long file prints what the library returns for its lines" (seed: u64) with scenarios {
  var rng = random.new(seed), transcript = Transcript {}
  has_dates = each(false, true)
  var verbs = Verb.all.filter(verb => has_dates or not verb.is_about_dates)
  if each(false, true) { verbs.retain(verb => verb != :renumber) }
  for _ in 0..150 {
    verb = verbs[rng.below(verbs.size)]
    layout = Layout.all[rng.below(Layout.all.size)]
    ending = Ending.all[rng.below(Ending.all.size)]
    (a, b) = (rng.below(numbers.size), rng.below(numbers.size))
    transcript.add(Line { verb, a, b, layout, ending })
  }

  expect_run(transcript.file, transcript.expected())
}

test "one mistake anywhere in a file stops all of it" (above: List<Line>, below: List<Line>)
    with scenarios {
  start = above.map(line => line.text()).join("")
  input = start + "12a before 2\n" + below.map(line => line.text()).join("")
  line_number = above.sum(line => line.line_count()) + 1
  stderr = "harris: line {line_number}: a context's number has to be made of digits alone\n"
  expect_run(input, CommandResult { exit_code: 2, stderr })
}
