import random
import ./hopes { Deal, hopes_for }
import ./stick { Headcount }

const alder = 3

// Ann, Bob and Cy have the seats before Alder's.
fn table_opened_by(opener: Size) -> Meeting {
  dealt: List<Hopes> = [
    hopes_for([:stands, :fallen, :deadlocked, :stands], [5, 6, 3, 7]),
    hopes_for([:fallen, :deadlocked, :stands, :stands], [6, 3, 7, 5]),
    hopes_for([:deadlocked, :stands, :stands, :fallen], [3, 7, 5, 6]),
    hopes_for([:stands, :stands, :fallen, :deadlocked], [3, 6, 5, 7]),
  ]
  Meeting(Deal(dealt), opener)
}

// Ann opens, and each of these turns ends with a pass to the next seat.
fn table_after(turns: [(Tactic, Size)?]) -> Meeting {
  var game = table_opened_by(0)
  for turn, card in turns {
    if card is some((tactic, target)) { game.play(Argument { speaker: turn % 4, tactic, target }) }
    game.pass(turn % 4, (turn + 1) % 4)
  }

  game
}

fn by_alder(tactic: Tactic, target: Size) -> Argument {
  Argument { speaker: alder, tactic, target }
}

fn totals_for_alder(game: Meeting) -> List<Int> {
  effects = effects_of_cards(game.debate, game.deal.hopes_of(alder))
  List.filled_by(3, seat => help_from(seat, effects))
}

test "it opens with the card that raises its score the most, and may pass to anyone" {
  expect plan_turn(table_opened_by(alder))
    == Plan { card: by_alder(:quarrel, 3), rivals: [0, 1, 2] }
}

test "it prefers a bargain to evidence that scores the same, and passes to who hurt it most" {
  game = table_after([(:evidence, 0), (:evidence, 1), (:quarrel, 3)])
  expect totals_for_alder(game) == [-3, -6, 7]
  expect plan_turn(game) == Plan { card: by_alder(:bargain(0), 5), rivals: [1] }
}

test "it plays nothing if no card would raise its score, and passes to who helped it least" {
  game = table_after([(:evidence, 2), none, (:quarrel, 3)])
  expect totals_for_alder(game) == [5, 0, 7]
  expect plan_turn(game) == Plan { card: none, rivals: [1] }
}

test "it plays no second card in a turn" {
  var game = table_opened_by(alder)
  game.play(by_alder(:evidence, 2))
  expect plan_turn(game).card is none
}

fn scores_in(game: Meeting) -> List<Int> {
  standings = game.debate.standings()
  List.filled_by(game.stick.headcount, seat => hopes.score(game.deal.hopes_of(seat), standings))
}

// Tries every card on a copy of the meeting, in the order of preference.
fn plain_card(game: Meeting) -> Argument? {
  speaker = game.stick.holder()
  var best: Argument? = none, highest = scores_in(game)[speaker]
  kinds: List<List<Tactic>> = [
    List.filled_by(4, unless => Tactic.bargain(unless)),
    [:quarrel],
    [:evidence],
  ]
  for kind in kinds {
    for target in 0..game.debate.point_count() {
      for tactic in kind {
        var trial = copy game
        trial.play(Argument { speaker, tactic, target }) catch _ { continue }
        if scores_in(trial)[speaker] > highest {
          highest = scores_in(trial)[speaker]
          best = Argument { speaker, tactic, target }
        }
      }
    }
  }

  best
}

test "at each turn of any meeting, its plan is that of a plain model" (
  headcount: Headcount,
  seed: u64,
  turns: [(Tactic?, u8); 32],
) {
  var rng = random.new(seed)
  var game = Meeting(Deal(hopes.deal(headcount, edit rng)), 0)

  // What each speaker's cards have done to each seat's score.
  var totals = List.filled(headcount, List.filled(headcount, 0))
  for (whim, target) in turns[..4 * headcount] {
    speaker = game.stick.holder()
    open = game.stick.candidates()
    rivals = open.filter(seat => open.all(other => totals[seat][speaker] <= totals[other][speaker]))
    plan = plan_turn(game)
    expect plan == Plan { card: plain_card(game), rivals }

    before = scores_in(game)
    drawn = whim.map(tactic => Argument {
      speaker,
      tactic,
      target: Int(target) % game.debate.point_count(),
    })

    if (drawn else plan.card) is some(argument) {
      game.play(argument) catch _ {}
    }

    for seat, score in scores_in(game) { totals[speaker][seat] += score - before[seat] }
    game.pass(speaker, rng.choice(open))
  }
}
