import random
import ./deals { known_deal }

// Seat 0 opens.
fn meeting_of_four() -> Meeting { Meeting(known_deal(), 0) }

fn Meeting.object(edit self, speaker: Size, tactic: Tactic, target: Size) {
  @play(Argument { speaker, tactic, target })
}

// Passes to the highest seat that may have the stick, until the meeting is over.
fn Meeting.pass_to_the_end(edit self) {
  while @phase is not :over { @pass(@stick.holder(), @stick.candidates().last()) }
}

test "only the holder plays or passes, and plays once" {
  var meeting = meeting_of_four()
  expect meeting.object(1, :evidence, 0) fails :not_your_turn
  expect meeting.pass(1, 2) fails :not_your_turn
  meeting.object(0, :evidence, 0)
  expect meeting.object(0, :evidence, 1) fails :already_played
}

test "a card is spent by playing it" {
  var meeting = meeting_of_four()
  meeting.object(0, :quarrel, 0)
  for seat in 0..4 { meeting.pass(seat, (seat + 1) % 4) }
  expect meeting.object(0, :quarrel, 1) fails :no_such_card
  expect meeting.cards_left(0, :evidence) == 3 and meeting.cards_left(1, :quarrel) == 1
}

test "the last card of a kind can be played, and no more" {
  (tactic, copies) = each((Tactic.evidence, 3), (Tactic.quarrel, 1), (Tactic.bargain(1), 1))
  var meeting = meeting_of_four()
  for _ in 0..copies {
    meeting.object(0, tactic, 0)
    for seat in 0..4 { meeting.pass(seat, (seat + 1) % 4) }
  }

  expect meeting.object(0, tactic, 0) fails :no_such_card
}

test "a card that's taken back leaves no trace, however often it's played" {
  var meeting = meeting_of_four()
  meeting.object(0, :evidence, 0)
  meeting.pass(0, 1)
  before = copy meeting
  tactic = each(Tactic.evidence, Tactic.quarrel, Tactic.bargain(1))
  for target in [0, 2, 3, 4] {
    meeting.object(1, tactic, target)
    meeting.undo(1)
    expect meeting.undo(1) fails :nothing_to_undo
    expect meeting == before
  }
}

test "only its speaker takes back a card, and only until the stick moves on" {
  var meeting = meeting_of_four()
  meeting.object(0, :evidence, 0)
  expect meeting.undo(1) fails :not_your_turn
  meeting.pass(0, 1)
  expect meeting.undo(0) fails :not_your_turn
  for seat in 1..4 {
    expect meeting.undo(seat) fails :nothing_to_undo
    meeting.pass(seat, (seat + 1) % 4)
  }

  expect meeting.undo(0) fails :nothing_to_undo
}

test "the next speaker has to be named unless only one is left" {
  var meeting = meeting_of_four()
  meeting.pass(0, 3)
  expect meeting.pass(3, none) fails :choose_next
  meeting.pass(3, 1)
  meeting.pass(1, none)
  expect meeting.stick.holder() == 2
}

test "after four rounds the decisions are final, and are scored" {
  var meeting = meeting_of_four()
  meeting.object(0, :evidence, 2)
  meeting.pass_to_the_end()
  expect meeting.stick.past_rounds.size == 3
  expect meeting.object(each(0..4), :evidence, 0) fails :no_meeting
  expect meeting.placings().map(each => (each.seat, each.score))
    == [(0, 18), (1, 12), (3, 7), (2, 5)]
}

test "the same result is worth what each villager was dealt for it" {
  var meeting = Meeting(known_deal([[3, 6, 5, 7], [7, 3, 6, 5], [7, 6, 5, 3], [3, 7, 6, 5]]), 0)
  meeting.pass_to_the_end()
  expect meeting.placings().map(each => (each.seat, each.score))
    == [(3, 13), (1, 12), (0, 9), (2, 8)]
}

test "a tie goes to whoever spoke earlier in the last round" {
  var meeting = meeting_of_four()
  meeting.pass_to_the_end()
  expect meeting.stick.heard == [3, 2, 1, 0]
  expect meeting.placings().map(each => (each.seat, each.score))
    == [(3, 12), (2, 12), (1, 12), (0, 12)]
}

test "among eight, only those with equal scores are placed by the last round" (
  seed: u64,
  plays: [(Tactic, u8); 8],
) {
  var rng = random.new(seed)
  var meeting = Meeting(Deal.draw(8), 0)
  for (tactic, target) in plays {
    meeting.object(
      meeting.stick.holder(),
      tactic,
      Int(target) % meeting.debate.point_count(),
    ) catch _ {}
    meeting.pass(meeting.stick.holder(), rng.choice(meeting.stick.candidates()))
  }

  while meeting.phase is not :over {
    meeting.pass(meeting.stick.holder(), rng.choice(meeting.stick.candidates()))
  }

  ranks = meeting.placings().map(each => (-each.score, meeting.stick.heard.find(each.seat) else 8))
  expect ranks.is_sorted() and ranks.map(rank => rank.1).sorted() == [0, 1, 2, 3, 4, 5, 6, 7]
}
