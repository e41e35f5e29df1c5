import random
import ./deals { alders_deal }
import ./stick { Headcount }

const alder = 3  // Ann, Bob and Cy have the seats before this.

// Ann opens, and each of these turns ends with a pass to the next seat.
fn table_after(turns: [(Tactic, Size)?]) -> Meeting {
  var meeting = Meeting(alders_deal(), 0)
  for turn, card in turns {
    if card is some((tactic, target)) {
      meeting.play(Argument { speaker: turn % 4, tactic, target })
    }

    meeting.pass(turn % 4, (turn + 1) % 4)
  }

  meeting
}

fn by_alder(tactic: Tactic, target: Size) -> Argument {
  Argument { speaker: alder, tactic, target }
}

fn totals_for_alder(meeting: Meeting) -> List<Int> {
  effects = effects_of_cards(meeting.debate, meeting.deal.hopes_of(alder))
  List.filled_by(3, seat => help_from(seat, effects))
}

test "it opens with the card that raises its score the most, and may pass to anyone" {
  expect plan_turn(Meeting(alders_deal(), alder))
    == Plan { card: by_alder(:quarrel, 3), rivals: [0, 1, 2] }
}

test "it prefers a bargain to evidence that scores the same, and passes to who hurt it most" {
  meeting = table_after([(:evidence, 0), (:evidence, 1), (:quarrel, 3)])
  expect totals_for_alder(meeting) == [-3, -6, 7]
  expect plan_turn(meeting) == Plan { card: by_alder(:bargain(0), 5), rivals: [1] }
}

test "it plays nothing if no card would raise its score, and passes to who helped it least" {
  meeting = table_after([(:evidence, 2), none, (:quarrel, 3)])
  expect totals_for_alder(meeting) == [5, 0, 7]
  expect plan_turn(meeting) == Plan { card: none, rivals: [1] }
}

test "it plays no second card in a turn" {
  var meeting = Meeting(alders_deal(), alder)
  meeting.play(by_alder(:evidence, 2))
  expect plan_turn(meeting).card is none
}

fn scores_in(meeting: Meeting) -> List<Int> {
  standings = meeting.debate.standings()
  List.filled_by(
    meeting.stick.headcount,
    seat => hopes.score(meeting.deal.hopes_of(seat), standings),
  )
}

// Tries every card on a copy of the meeting, in the order of preference.
fn plain_card(meeting: Meeting) -> Argument? {
  speaker = meeting.stick.holder()
  var best: Argument? = none, highest = scores_in(meeting)[speaker]
  kinds: List<List<Tactic>> = [
    List.filled_by(4, unless => Tactic.bargain(unless)),
    [:quarrel],
    [:evidence],
  ]
  for kind in kinds {
    for target in 0..meeting.debate.point_count() {
      for tactic in kind {
        var trial = copy meeting
        trial.play(Argument { speaker, tactic, target }) catch _ { continue }
        if scores_in(trial)[speaker] > highest {
          highest = scores_in(trial)[speaker]
          best = Argument { speaker, tactic, target }
        }
      }
    }
  }

  best
}

test "at each turn of any meeting, its plan is that of a plain model" (
  headcount: Headcount,
  seed: u64,
  turns: [(Tactic?, u8); 32],
) {
  var rng = random.new(seed)
  var meeting = Meeting(Deal(hopes.deal(headcount, edit rng)), 0)

  // What each speaker's cards have done to each seat's score.
  var totals = List.filled(headcount, List.filled(headcount, 0))
  for (whim, target) in turns[..4 * headcount] {
    speaker = meeting.stick.holder()
    open = meeting.stick.candidates()
    rivals = open.filter(seat => open.all(other => totals[seat][speaker] <= totals[other][speaker]))
    plan = plan_turn(meeting)
    expect plan == Plan { card: plain_card(meeting), rivals }

    before = scores_in(meeting)
    drawn = whim.map(tactic => Argument {
      speaker,
      tactic,
      target: Int(target) % meeting.debate.point_count(),
    })

    if (drawn else plan.card) is some(argument) {
      meeting.play(argument) catch _ {}
    }

    for seat, score in scores_in(meeting) { totals[speaker][seat] += score - before[seat] }
    meeting.pass(speaker, rng.choice(open))
  }
}
