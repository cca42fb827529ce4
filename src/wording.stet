// How the command words its answers, its refusals and the matrix.
import ./edits { Edit, spell, spell_date }
import ./strata/dates { Bound, Date }
import ./strata/facts { Context, Fact }
import ./strata/matrix { Deposit }
import ./strata/sequence { Refusal }

fn chain_text(chain: [Fact]) -> Text { chain.map(spell).join(", ") }

// It reads earliest first, so a from date begins it and a by date ends it.
fn evidence_text(bound: Bound) -> Text {
  var records = bound.chain.map(spell)
  match bound.date.side {
    :from => records.insert(0, spell_date(bound.date))
    :by => records.push(spell_date(bound.date))
  }

  records.join(", ")
}

fn numbers(contexts: [Context], separator: Str) -> Text {
  contexts.map(context => "{context}").join(separator)
}

pub fn answer(earlier: Context, later: Context, evidence: List<Fact>?) -> Text {
  verdict = if evidence is some(chain) { "yes: {chain_text(chain)}" } else { "no" }
  "is {earlier} before {later}? {verdict}\n"
}

pub fn date_answer(context: Context, bounds: [Bound]) -> Text {
  if bounds.is_empty() { return "when is {context}? unknown\n" }
  var text = ""
  for bound in bounds {
    Date { side, year, .. } = bound.date
    text.add("when is {context}? {side.name} {year}: {evidence_text(bound)}\n")
  }

  text
}

pub fn refusal(refused: Edit, why: Refusal) -> Text {
  match why {
    :contradicts([]) => "a context can't be before itself"
    :contradicts(chain) => "it contradicts {chain_text(chain)}"
    :contradicts_bound(bound) => "it contradicts {evidence_text(bound)}"
    :contradicts_bounds(from, by) => "it contradicts {evidence_text(from)}, {evidence_text(by)}"
    :still_equated([]) => "a context can't be separated from itself"
    :still_equated(chain) => "they'd still be equated by {chain_text(chain)}"
    :not_recorded if refused is :separate(_, _) => "they aren't equated"
    :not_recorded => "that isn't recorded"
  }
}

fn bounds_text(deposit: Deposit) -> Text {
  match (deposit.from, deposit.by) {
    (some(from), some(by)) => " (from {from}, by {by})"
    (some(from), none) => " (from {from})"
    (none, some(by)) => " (by {by})"
    (none, none) => ""
  }
}

pub fn matrix_text(deposits: [Deposit]) -> Text {
  var text = "", row = 0
  for deposit in deposits {
    if deposit.row != row {
      row = deposit.row
      text.add("row {row}\n")
    }

    text.add("  {numbers(deposit.contexts, " = ")}")
    if not deposit.directly_after.is_empty() {
      text.add(" after {numbers(deposit.directly_after, ", ")}")
    }

    text.add(bounds_text(deposit))
    text.add("\n")
  }

  text
}
