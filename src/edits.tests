expect parse("context 9") == :add_context(9)
expect parse("12 before 7") == :record(observation(12, 7))
expect parse("\t012  =  7 # one floor") == :record(equation(12, 7))
expect parse("withdraw 12 before 7") == :withdraw(observation(12, 7))
expect parse("withdraw 12 = 7") == :withdraw(equation(12, 7))
expect parse("separate 12 7") == :separate(12, 7)
expect parse("ask 12 before 7") == :ask(12, 7)
expect parse("") is none and parse("  # 1 before 2") is none and parse(['#', 0xff]) is none

test "a line that isn't an edit is a mistake" {
  line =
    each("1", "1 2", "1 after 2", "1 before 2 before 3", "ask 1 = 2", "withdraw 1 2", "context")
  expect parse(line) fails :unknown_edit
}

test "a context is a whole number" {
  expect parse("{each("12a", "-1", "+1", "1.5")} before 2") fails :not_a_number
  expect parse("context 9223372036854775807") == :add_context(Int.max_value())
  expect parse("context 9223372036854775808") fails :too_large
}

test "a fact reads back as it was spelled" (fact: Fact) {
  expect parse(spell(fact)) == :record(fact)
}

test "no line makes the parser panic" (line: List<u8>) {
  _ = parse(line) catch _ { none }
}
