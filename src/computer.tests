import ./hopes { Deal, hopes_for }

const alder = 3

// Ann, Bob and Cy have the seats before Alder's.
fn table_opened_by(opener: Size) -> Meeting {
  dealt: List<Hopes> = [
    hopes_for([:stands, :fallen, :deadlocked, :stands], [5, 6, 3, 7]),
    hopes_for([:fallen, :deadlocked, :stands, :stands], [6, 3, 7, 5]),
    hopes_for([:deadlocked, :stands, :stands, :fallen], [3, 7, 5, 6]),
    hopes_for([:stands, :stands, :fallen, :deadlocked], [3, 6, 5, 7]),
  ]
  Meeting(Deal(dealt), opener)
}

// Ann opens, and each of these turns ends with a pass to the next seat.
fn table_after(turns: [(Tactic, Size)?]) -> Meeting {
  var game = table_opened_by(0)
  for turn, card in turns {
    if card is some((tactic, target)) { game.play(Argument { speaker: turn % 4, tactic, target }) }
    game.pass(turn % 4, (turn + 1) % 4)
  }

  game
}

fn by_alder(tactic: Tactic, target: Size) -> Argument {
  Argument { speaker: alder, tactic, target }
}

test "it plays the card that raises its score the most" {
  expect choose_card(table_opened_by(alder)) == by_alder(:quarrel, 3)
}

test "it prefers a bargain to evidence that scores the same" {
  game = table_after([(:evidence, 0), (:evidence, 1), (:quarrel, 3)])
  expect choose_card(game) == by_alder(:bargain(0), 5)
}

test "it plays nothing if no card would raise its score" {
  expect choose_card(table_after([(:evidence, 2), none, (:quarrel, 3)])) is none
}

test "it plays no second card in a turn" {
  var game = table_opened_by(alder)
  game.play(by_alder(:evidence, 2))
  expect choose_card(game) is none
}
