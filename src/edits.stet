// The lines of an edit file, and what each has to do to a sequence. README.md describes the format.
import ./strata/chains { are_one, has_detour, leads_to, precedes }
import ./strata/dates { Date }
import ./strata/facts { Context, Fact, Facts, equation, observation }

pub type Edit =
  | add_context(Context)
  | record(Fact)
  | withdraw(Fact)
  | separate(Context, Context)
  | ask(Context, Context)

// Whether the facts leave room for an edit.
pub spec fn is_allowed(facts: Facts, change: Edit) -> Bool {
  match change {
    :add_context(_) | :ask(_, _) => true
    :record(fact) => match fact.relation {
      :before => not leads_to(facts, fact.to, fact.from)
      :same_as =>
        not precedes(facts, fact.from, fact.to) and not precedes(facts, fact.to, fact.from)
    }
    :withdraw(fact) => facts.has(fact)
    :separate(a, b) => are_one(facts, a, b) and not has_detour(facts, a, b)
  }
}

// Whether a fact stands once an edit has been applied.
pub spec fn stands_after(facts: Facts, change: Edit, fact: Fact) -> Bool {
  match change {
    :add_context(_) | :ask(_, _) => facts.has(fact)
    :record(added) => facts.has(fact) or is_same_record(fact, added)
    :withdraw(withdrawn) => facts.has(fact) and not is_same_record(fact, withdrawn)
    :separate(a, b) => facts.has(fact) and not is_same_record(fact, equation(a, b))
  }
}

spec fn is_same_record(a: Fact, b: Fact) -> Bool {
  a == b or (b.relation == :same_as and a == equation(b.to, b.from))
}

// Whether an edit adds a context, if the sequence lacks it.
pub spec fn is_introduced(change: Edit, context: Context) -> Bool {
  match change {
    :add_context(added) => context == added
    :record(fact) => context == fact.from or context == fact.to
    :withdraw(_) | :separate(_, _) | :ask(_, _) => false
  }
}

pub table Mistake | message: Str {
  unknown_edit    | "expected 'A before B', 'A = B', 'withdraw A before B', 'withdraw A = B', 'separate A B', 'ask A before B' or 'context A'"
  not_a_number    | "a context's number has to be made of digits alone"
  too_large       | "a context's number can't be above 9223372036854775807"
}

// Returns none for a line that's blank or only a comment. A comment may be in any encoding.
pub fn parse(line: [u8]) -> Edit? fails Mistake {
  (code, _) = line.cut('#')
  match code.words().list() {
    [] => none
    ["context", context] => :add_context(parse_context(context))
    ["withdraw", a, relation, b] => :withdraw(parse_fact(a, relation, b))
    ["separate", a, b] => :separate(parse_context(a), parse_context(b))
    ["ask", a, "before", b] => :ask(parse_context(a), parse_context(b))
    [a, relation, b] => :record(parse_fact(a, relation, b))
    else => fail :unknown_edit
  }
}

fn parse_fact(a: [u8], relation: [u8], b: [u8]) -> Fact fails Mistake {
  match relation {
    "before" => observation(parse_context(a), parse_context(b))
    "=" => equation(parse_context(a), parse_context(b))
    else => fail :unknown_edit
  }
}

fn parse_context(word: [u8]) -> Context fails Mistake {
  if not word.all(byte => byte.is_digit()) { fail :not_a_number }
  number = word.to_int() else fail :too_large
  Context(number)
}

// A fact as it's written in an edit file.
pub fn spell(fact: Fact) -> Text {
  match fact.relation {
    :before => "{fact.from} before {fact.to}"
    :same_as => "{fact.from} = {fact.to}"
  }
}

pub fn spell_date(date: Date) -> Text { "date {date.context} {date.side.name} {date.year}" }
