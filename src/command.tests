expect parse(" \t") == :blank
expect parse("  JOIN\taNN ") == :join("Ann", "Greenhollow")
expect parse("join ann oak2") == :join("Ann", "Oak2")
expect parse("quit stalling") fails :unknown_command

test "a name is one short, plain word" {
  expect parse(
    each("join", "join a b c", "join Zoë", "join a:", "join {"a".repeat(17)}")
  ) fails :join_usage
}

test "a line that could garble a terminal is refused" {
  expect parse(each("join a\rb", "join \u{1b}[2J", "join \u{202e}a")) fails :unprintable
  expect parse([0xff]) fails :unprintable
}

expect parse("play evidence d") == :act(:play(:evidence, 3, none))
expect parse("Play Quarrel 1  Not  so, Zoë!") == :act(:play(:quarrel, 4, "Not  so, Zoë!"))
expect parse("play bargain 12 unless B") == :act(:play(:bargain(1), 15, none))

test "a play needs a card and a target, and a bargain needs a proposal too" {
  rest = each(
    "",
    "A",
    "evidence",
    "evidence E",
    "evidence AB",
    "evidence 0",
    "evidence -1",
    "evidence 9223372036854775807",
    "bargain A",
    "bargain A B",
    "bargain A unless 1",
  )
  expect parse("play {rest}") fails :play_usage
}

// What a player might type after a play's target. A word may end in punctuation.
table Word      | typed: Str | is_unless: Bool {
  unless        | "unless"   | true
  unless_comma  | "unless,"  | true
  unless_joined | "unless:B" | true
  unless_dots   | "unless…"  | true
  longer        | "unlessly" | false
  accented      | "unlessé"  | false
  numbered      | "unless2"  | false
  shorter       | "unles"    | false
  sunless       | "sunless"  | false
  proposal      | "b"        | false
  other         | "not"      | false
}

type Words = List<Word> where it.size <= 5

test "a play that's given a condition is a bargain or is refused, and any other keeps its words" (
  card: Card,
  words: Words,
  capitals: u16,
) {
  var typed = ""
  for at, c in words.map(word => word.typed).join(each(" ", " \t ")).char_list() {
    typed.push_char(if (capitals >> (at % 16)) & 1 == 1 { c.upper_ascii() } else { c })
  }

  line = "play {card.name} {each("A", "12")} {typed}"
  if card is :bargain and words is [:unless, :proposal, ..] {
    expect parse(line) is :act(:play(:bargain(1), _, _))
  } else if card is :bargain or words.first()?.is_unless == true {
    expect parse(line) fails _
  } else {
    expect parse(line) is :act(:play(tactic, _, said))
      and meeting.card_for(tactic) == card
      and (said else "") == typed.replace("\t", " ")
  }
}

expect parse(" UNDO\t") == :act(:undo)
expect parse("undo 1") fails :undo_usage

expect parse("pass") == :act(:pass(none))
expect parse("pass bob") == :act(:pass("Bob"))
expect parse("pass to bob") == :act(:pass("Bob"))
expect parse("pass bob cy") fails :pass_usage

expect parse("invite ") == :act(:invite(none))
expect parse("INVITE rOB") == :act(:invite("Rob"))
expect parse("dismiss rob") == :act(:dismiss("Rob"))
expect parse("dismiss") fails :dismiss_usage

test "a computer's name follows the same rules as a person's" {
  name = each("a b", "Zoë", "a:", "a".repeat(17))
  expect parse("invite {name}") fails :invite_usage
  expect parse("dismiss {name}") fails :dismiss_usage
}
