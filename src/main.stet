// harris [FILE]
//
// Applies a file of edits to an empty sequence, and prints the matrix.
import cli
import io
import ./edits { Edit, date_stands_after, exists_after, is_allowed, stands_after }
import ./strata/dates { Date, Side }
import ./strata/facts { Context, Fact }
import ./strata/matrix
import ./strata/sequence { Refusal, Sequence }
import ./wording

// Applies edits to an excavation's sequence, and prints its Harris matrix, latest first.
//
// Each line is one of these, where A and B are the numbers of contexts:
//   A before B    withdraw A before B    ask A before B
//   A = B         withdraw A = B         separate A B      context A
//   renumber A to B
//
// Or one of these, where a YEAR that's BC has a minus sign:
//   date A from YEAR    withdraw date A from YEAR    ask date A
//   date A by YEAR      withdraw date A by YEAR
data Options {
  file: cli.File?,  // the edits, which are otherwise read from standard input
}

Options is cli.Cli { file as "FILE" }

const exit_refused: u8 = 1
const exit_bad_input: u8 = 2
const exit_output_lost: u8 = 3

data NumberedEdit { line_number: Int, change: Edit }

// Reports every line that isn't an edit, and returns none if there was one. Skipping such a line
// would change what the lines after it mean.
fn read_edits(file: cli.File?) -> List<NumberedEdit>? {
  var parsed = List<NumberedEdit>(), line_number = 0, has_mistakes = false
  io.reader_or_stdin(file?.path()).each_line(lines => {
    // The reader splits at LF and CR LF. A CR alone ends a line too, and so ends its comment.
    for line in lines.split('\r') {
      line_number += 1
      found = edits.parse(line) catch mistake {
        io.print_error("harris: line {line_number}: {mistake.message}")
        has_mistakes = true
        continue
      }

      if found is some(change) { parsed.push(NumberedEdit { line_number, change }) }
    }
  })

  if has_mistakes { none } else { parsed }
}

fn apply(edit site: Sequence, change: Edit, edit answers: Text) fails Refusal {
  claim succeeds == is_allowed((old site).contexts, (old site).facts, (old site).dates, change)
  claim if fails { site.is_unchanged_from(old site) }
  claim if succeeds {
    every fact: Fact {
      site.facts.has(fact) == stands_after((old site).facts, change, fact)
    }
  }

  claim if succeeds {
    every date: Date {
      site.dates.has(date) == date_stands_after((old site).dates, change, date)
    }
  }

  claim if succeeds {
    every context: Context {
      site.contexts.has(context) == exists_after((old site).contexts, change, context)
    }
  }

  claim change is :ask(_, _) | :ask_date(_) or answers == old answers

  match change {
    :add_context(context) => site.add_context(context)
    :record(fact) => match fact.relation {
      :before => site.observe(fact.from, fact.to)
      :same_as => site.equate(fact.from, fact.to)
    }
    :withdraw(fact) => site.withdraw(fact)
    :separate(a, b) => site.separate(a, b)
    :renumber(a, b) => site.renumber(a, b)
    :ask(a, b) => answers.add(wording.answer(a, b, site.why_earlier(a, b)))
    :add_date(date) => site.add_date(date)
    :withdraw_date(date) => site.withdraw_date(date)
    :ask_date(context) => {
      bounds = Side.all.filter_map(side => site.ask_bound(context, side))
      answers.add(wording.date_answer(context, bounds))
    }
  }
}

fn main() -> u8 {
  options = cli.read<Options>("harris") catch e { return cli.report(e) }
  parsed = read_edits(options.file) catch e { return io.report(exit_bad_input, "harris: {e}") }
  changes = parsed else return exit_bad_input

  var site = Sequence.new(), output = "", exit_code: u8 = 0
  for numbered in changes {
    apply(edit site, numbered.change, edit output) catch why {
      reason = wording.refusal(numbered.change, why)
      io.print_error("harris: line {numbered.line_number} is refused: {reason}")
      exit_code = exit_refused
    }
  }

  output.add(wording.matrix_text(matrix.of(site)))
  io.with_stdout(add => add(output)) catch e {
    return io.report(exit_output_lost, "harris: the output is incomplete: {e}")
  }

  exit_code
}
