import random
import ./hopes { Hopes, hopes_for }

// Seat 0 opens.
fn meeting_of_four() -> Meeting {
  dealt: List<Hopes> = [
    hopes_for([:stands, :stands, :fallen, :deadlocked], [7, 5, 6, 3]),
    hopes_for([:stands, :fallen, :deadlocked, :stands], [5, 6, 3, 7]),
    hopes_for([:fallen, :deadlocked, :stands, :stands], [6, 3, 7, 5]),
    hopes_for([:deadlocked, :stands, :stands, :fallen], [3, 7, 5, 6]),
  ]
  Meeting(Deal(dealt), 0)
}

fn Meeting.object(edit self, speaker: Size, tactic: Tactic, target: Size) {
  @play(Argument { speaker, tactic, target })
}

// Passes to the highest seat that may have the stick, until the meeting is over.
fn Meeting.pass_to_the_end(edit self) {
  while @phase is not :over { @pass(@stick.holder(), @stick.candidates().last()) }
}

test "only the holder plays or passes, and plays once" {
  var game = meeting_of_four()
  expect game.object(1, :evidence, 0) fails :not_your_turn
  expect game.pass(1, 2) fails :not_your_turn
  game.object(0, :evidence, 0)
  expect game.object(0, :evidence, 1) fails :already_played
}

test "a card is spent by playing it" {
  var game = meeting_of_four()
  game.object(0, :quarrel, 0)
  for seat in 0..4 { game.pass(seat, (seat + 1) % 4) }
  expect game.object(0, :quarrel, 1) fails :no_such_card
  expect game.cards_left(0, :evidence) == 3 and game.cards_left(1, :quarrel) == 1
}

test "the last card of a kind can be played, and no more" {
  (tactic, copies) = each((Tactic.evidence, 3), (Tactic.quarrel, 1), (Tactic.bargain(1), 1))
  var game = meeting_of_four()
  for _ in 0..copies {
    game.object(0, tactic, 0)
    for seat in 0..4 { game.pass(seat, (seat + 1) % 4) }
  }

  expect game.object(0, tactic, 0) fails :no_such_card
}

test "a card that's taken back leaves no trace, however often it's played" {
  var game = meeting_of_four()
  game.object(0, :evidence, 0)
  game.pass(0, 1)
  before = copy game
  tactic = each(Tactic.evidence, Tactic.quarrel, Tactic.bargain(1))
  for target in [0, 2, 3, 4] {
    game.object(1, tactic, target)
    game.undo(1)
    expect game.undo(1) fails :nothing_to_undo
    expect game == before
  }
}

test "only its speaker takes back a card, and only until the stick moves on" {
  var game = meeting_of_four()
  game.object(0, :evidence, 0)
  expect game.undo(1) fails :not_your_turn
  game.pass(0, 1)
  expect game.undo(0) fails :not_your_turn
  for seat in 1..4 {
    expect game.undo(seat) fails :nothing_to_undo
    game.pass(seat, (seat + 1) % 4)
  }

  expect game.undo(0) fails :nothing_to_undo
}

test "the next speaker has to be named unless only one is left" {
  var game = meeting_of_four()
  game.pass(0, 3)
  expect game.pass(3, none) fails :choose_next
  game.pass(3, 1)
  game.pass(1, none)
  expect game.stick.holder() == 2
}

test "after four rounds the decisions are final, and are scored" {
  var game = meeting_of_four()
  game.object(0, :evidence, 2)
  game.pass_to_the_end()
  expect game.stick.past_rounds.size == 3
  expect game.object(each(0..4), :evidence, 0) fails :no_meeting
  expect game.placings().map(each => (each.seat, each.score)) == [(0, 18), (1, 12), (3, 7), (2, 5)]
}

test "the same result is worth what each villager was dealt for it" {
  dealt: List<Hopes> = [
    hopes_for([:stands, :stands, :fallen, :deadlocked], [3, 6, 5, 7]),
    hopes_for([:stands, :fallen, :deadlocked, :stands], [7, 3, 6, 5]),
    hopes_for([:fallen, :deadlocked, :stands, :stands], [7, 6, 5, 3]),
    hopes_for([:deadlocked, :stands, :stands, :fallen], [3, 7, 6, 5]),
  ]
  var game = Meeting(Deal(dealt), 0)
  game.pass_to_the_end()
  expect game.placings().map(each => (each.seat, each.score)) == [(3, 13), (1, 12), (0, 9), (2, 8)]
}

test "a tie goes to whoever spoke earlier in the last round" {
  var game = meeting_of_four()
  game.pass_to_the_end()
  expect game.stick.heard == [3, 2, 1, 0]
  expect game.placings().map(each => (each.seat, each.score))
    == [(3, 12), (2, 12), (1, 12), (0, 12)]
}

test "among eight, only those with equal scores are placed by the last round" (
  seed: u64,
  plays: [(Tactic, u8); 8],
) {
  var rng = random.new(seed)
  var game = Meeting(Deal.draw(8), 0)
  for (tactic, target) in plays {
    game.object(game.stick.holder(), tactic, Int(target) % game.debate.point_count()) catch _ {}
    game.pass(game.stick.holder(), rng.choice(game.stick.candidates()))
  }

  while game.phase is not :over {
    game.pass(game.stick.holder(), rng.choice(game.stick.candidates()))
  }

  ranks = game.placings().map(each => (-each.score, game.stick.heard.find(each.seat) else 8))
  expect ranks.is_sorted() and ranks.map(rank => rank.1).sorted() == [0, 1, 2, 3, 4, 5, 6, 7]
}
