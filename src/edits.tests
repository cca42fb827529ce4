import ./strata/dates { formed_by, formed_from }

expect parse("context 9") == :add_context(9)
expect parse("12 before 7") == :record(observation(12, 7))
expect parse("\t012  =  7 # one floor") == :record(equation(12, 7))
expect parse("withdraw 12 before 7") == :withdraw(observation(12, 7))
expect parse("withdraw 12 = 7") == :withdraw(equation(12, 7))
expect parse("separate 12 7") == :separate(12, 7)
expect parse("ask 12 before 7") == :ask(12, 7)
expect parse("date 12 from 350") == :add_date(formed_from(12, 350))
expect parse("withdraw date 12 by -43") == :withdraw_date(formed_by(12, -43))
expect parse("ask date 12") == :ask_date(12)
expect parse("renumber 250 to 0205") == :renumber(250, 205)
expect parse("") is none and parse("  # 1 before 2") is none and parse(['#', 0xff]) is none

test "a line that isn't an edit is a mistake" {
  line =
    each("1", "1 2", "1 after 2", "1 before 2 before 3", "ask 1 = 2", "withdraw 1 2", "context")
  expect parse(line) fails :unknown_edit
}

test "a context is a whole number" {
  expect parse("{each("12a", "-1", "+1", "1.5")} before 2") fails :not_a_number
  expect parse("context 9223372036854775807") == :add_context(Int.max_value())
  expect parse("context 9223372036854775808") fails :too_large
}

test "a line about a date has to have one of its forms" {
  line = each(
    "date",
    "date 1 from",
    "date 1 after 2",
    "date 1 by 2 3",
    "withdraw date 1 by",
    "ask date",
    "ask date 1 by 2",
  )
  expect parse(line) fails :unknown_dating
  expect parse(each("date -1 by 2", "ask date 1a")) fails :not_a_number
}

test "any other line that begins with renumber is told its form" {
  line = each(
    "renumber",
    "renumber 2 3",
    "renumber 2 to",
    "renumber 2 as 3",
    "renumber 2 to 3 to 4",
    "renumber before 3",
    "renumber 2a to 3",
    "renumber 2 to -3",
    "renumber 2 to 9223372036854775808",
    "renumber2 to 3",
  )
  expect parse(line) fails :bad_renumbering
}

test "a year is digits, after a minus sign for BC, within its range" {
  (word, year) = each(
    ("0", 0),
    ("-0", 0),
    ("000000000000000000000350", 350),
    ("9999999", 9_999_999),
    ("-9999999", -9_999_999),
  )
  expect parse("date 1 by {word}") == :add_date(formed_by(1, year))
}

test "anything else isn't a year" {
  word = each(
    "10000000",
    "-10000000",
    "99999999999999999999",
    "+1",
    "-",
    "--1",
    "-+1",
    "1-",
    "1.5",
    "1_0",
    "43BC",
  )
  expect parse("{each("", "withdraw ")}date 1 from {word}") fails :not_a_year
}

test "a date reads back as it was spelled" (date: Date) {
  expect parse(spell_date(date)) == :add_date(date)
}

test "a fact reads back as it was spelled" (fact: Fact) {
  expect parse(spell(fact)) == :record(fact)
}

test "no line makes the parser panic" (line: List<u8>) {
  _ = parse(line) catch _ { none }
}
