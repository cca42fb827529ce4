// The lines of an edit file, and what each has to do to a sequence. README.md describes the format.
import ./strata/chains { are_one, has_detour, is_same_record, leads_to, precedes }
import ./strata/dates { Date, Side, Year }
import ./strata/dating { rule_out_date, rule_out_fact }
import ./strata/facts { Context, Fact, Facts, equation, observation }
import ./strata/renumbering { yields_date, yields_fact }

pub type Edit =
  | add_context(Context)
  | record(Fact)
  | withdraw(Fact)
  | separate(Context, Context)
  | ask(Context, Context)
  | add_date(Date)
  | withdraw_date(Date)
  | ask_date(Context)
  | renumber(Context, Context)

// Whether the records leave room for an edit.
pub spec fn is_allowed(
  contexts: Set<Context>,
  facts: Facts,
  dates: Set<Date>,
  change: Edit,
) -> Bool {
  match change {
    :add_context(_) | :ask(_, _) | :ask_date(_) => true
    :record(fact) => fits(facts, dates, fact)
    :withdraw(fact) => facts.has(fact)
    :separate(a, b) => are_one(facts, a, b) and not has_detour(facts, a, b)
    :add_date(date) => not rule_out_date(facts, dates, date)
    :withdraw_date(date) => dates.has(date)
    :renumber(a, b) => contexts.has(a) and fits(facts, dates, equation(a, b))
  }
}

spec fn fits(facts: Facts, dates: Set<Date>, fact: Fact) -> Bool {
  not makes_loop(facts, fact) and not rule_out_fact(facts, dates, fact)
}

spec fn makes_loop(facts: Facts, fact: Fact) -> Bool {
  match fact.relation {
    :before => leads_to(facts, fact.to, fact.from)
    :same_as => precedes(facts, fact.from, fact.to) or precedes(facts, fact.to, fact.from)
  }
}

// Whether a fact stands once an edit has been applied.
pub spec fn stands_after(facts: Facts, change: Edit, fact: Fact) -> Bool {
  match change {
    :add_context(_) | :ask(_, _) | :add_date(_) | :withdraw_date(_) | :ask_date(_) =>
      facts.has(fact)
    :record(added) => facts.has(fact) or is_same_record(fact, added)
    :withdraw(withdrawn) => facts.has(fact) and not is_same_record(fact, withdrawn)
    :separate(a, b) => facts.has(fact) and not is_same_record(fact, equation(a, b))
    :renumber(a, b) => yields_fact(facts, a, b, fact)
  }
}

// Whether a date stands once an edit has been applied.
pub spec fn date_stands_after(dates: Set<Date>, change: Edit, date: Date) -> Bool {
  if change is :renumber(a, b) { return yields_date(dates, a, b, date) }
  change == :add_date(date) or (dates.has(date) and change != :withdraw_date(date))
}

// Whether there's such a context once an edit has been applied.
pub spec fn exists_after(contexts: Set<Context>, change: Edit, context: Context) -> Bool {
  existed = contexts.has(context)
  match change {
    :add_context(added) => existed or context == added
    :record(fact) => existed or context == fact.from or context == fact.to
    :add_date(date) => existed or context == date.context
    :renumber(a, b) => (existed and context != a) or context == b
    :withdraw(_) | :separate(_, _) | :ask(_, _) | :withdraw_date(_) | :ask_date(_) => existed
  }
}

pub table Mistake | message: Str {
  unknown_edit    | "expected 'A before B', 'A = B', 'withdraw A before B', 'withdraw A = B', 'separate A B', 'ask A before B' or 'context A'"
  not_a_number    | "a context's number has to be made of digits alone"
  too_large       | "a context's number can't be above 9223372036854775807"
  unknown_dating  | "expected 'date A from YEAR', 'date A by YEAR', 'withdraw date A from YEAR', 'withdraw date A by YEAR' or 'ask date A'"
  not_a_year      | "a year has to be made of digits, after a minus sign for BC, from -9999999 to 9999999"
  bad_renumbering | "expected 'renumber A to B', where A and B are made of digits alone, and aren't above 9223372036854775807"
}

// Returns none for a line that's blank or only a comment. A comment may be in any encoding.
pub fn parse(line: [u8]) -> Edit? fails Mistake {
  (code, _) = line.cut('#')
  match code.words().list() {
    [] => none
    ["context", context] => :add_context(parse_context(context))
    ["date", context, side, year] => :add_date(parse_date(context, side, year))
    ["withdraw", "date", context, side, year] => :withdraw_date(parse_date(context, side, year))
    ["ask", "date", context] => :ask_date(parse_context(context))
    ["date", ..] | ["withdraw" | "ask", "date", ..] => fail :unknown_dating
    ["renumber", a, "to", b] => {
      Edit.renumber(parse_context(a), parse_context(b)) catch _ { fail :bad_renumbering }
    }
    [first, ..] if first.starts_with("renumber") => fail :bad_renumbering
    ["withdraw", a, relation, b] => :withdraw(parse_fact(a, relation, b))
    ["separate", a, b] => :separate(parse_context(a), parse_context(b))
    ["ask", a, "before", b] => :ask(parse_context(a), parse_context(b))
    [a, relation, b] => :record(parse_fact(a, relation, b))
    else => fail :unknown_edit
  }
}

fn parse_fact(a: [u8], relation: [u8], b: [u8]) -> Fact fails Mistake {
  match relation {
    "before" => observation(parse_context(a), parse_context(b))
    "=" => equation(parse_context(a), parse_context(b))
    else => fail :unknown_edit
  }
}

fn parse_context(word: [u8]) -> Context fails Mistake {
  if not word.all(byte => byte.is_digit()) { fail :not_a_number }
  number = word.to_int() else fail :too_large
  Context(number)
}

fn parse_date(context: [u8], side_word: [u8], year: [u8]) -> Date fails Mistake {
  side: Side = match side_word {
    "from" => :from
    "by" => :by
    else => fail :unknown_dating
  }

  Date { context: parse_context(context), side, year: parse_year(year) }
}

fn parse_year(word: [u8]) -> Year fails Mistake {
  digits = word.strip_prefix("-") else word
  if not digits.all(byte => byte.is_digit()) { fail :not_a_year }
  number = word.to_int() else fail :not_a_year
  Year.of(number) else fail :not_a_year
}

// A fact as it's written in an edit file.
pub fn spell(fact: Fact) -> Text {
  match fact.relation {
    :before => "{fact.from} before {fact.to}"
    :same_as => "{fact.from} = {fact.to}"
  }
}

pub fn spell_date(date: Date) -> Text { "date {date.context} {date.side.name} {date.year}" }
