// The lines of an edit file. README.md describes the format.
import ./strata/facts { Context, Fact, equation, observation }

pub type Edit =
  | add_context(Context)
  | record(Fact)
  | withdraw(Fact)
  | separate(Context, Context)
  | ask(Context, Context)

pub table Mistake | message: Str {
  unknown_edit    | "expected 'A before B', 'A = B', 'withdraw A before B', 'withdraw A = B', 'separate A B', 'ask A before B' or 'context A'"
  not_a_number    | "a context's number has to be made of digits alone"
  too_large       | "a context's number can't be above 9223372036854775807"
}

// Returns none for a line that's blank or only a comment. A comment may be in any encoding.
pub fn parse(line: [u8]) -> Edit? fails Mistake {
  (code, _) = line.cut('#')
  match code.words().list() {
    [] => none
    ["context", context] => :add_context(parse_context(context))
    ["withdraw", a, relation, b] => :withdraw(parse_fact(a, relation, b))
    ["separate", a, b] => :separate(parse_context(a), parse_context(b))
    ["ask", a, "before", b] => :ask(parse_context(a), parse_context(b))
    [a, relation, b] => :record(parse_fact(a, relation, b))
    else => fail :unknown_edit
  }
}

fn parse_fact(a: [u8], relation: [u8], b: [u8]) -> Fact fails Mistake {
  match relation {
    "before" => observation(parse_context(a), parse_context(b))
    "=" => equation(parse_context(a), parse_context(b))
    else => fail :unknown_edit
  }
}

fn parse_context(word: [u8]) -> Context fails Mistake {
  if not word.all(byte => byte.is_digit()) { fail :not_a_number }
  number = word.to_int() else fail :too_large
  Context(number)
}

// A fact as it's written in an edit file.
pub fn spell(fact: Fact) -> Text {
  match fact.relation {
    :before => "{fact.from} before {fact.to}"
    :same_as => "{fact.from} = {fact.to}"
  }
}
