expect parse(" \t") == :blank
expect parse("  JOIN\taNN ") == :join("Ann", "Greenhollow")
expect parse("join ann oak2") == :join("Ann", "Oak2")
expect parse("quit stalling") fails :unknown_command

test "a name is one short, plain word" {
  expect parse(
    each("join", "join a b c", "join Zoë", "join a:", "join {"a".repeat(17)}")
  ) fails :join_usage
}

test "a line that could garble a terminal is refused" {
  expect parse(each("join a\rb", "join \u{1b}[2J", "join \u{202e}a")) fails :unprintable
  expect parse([0xff]) fails :unprintable
}
