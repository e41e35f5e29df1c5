// The rules of one game: who may do what, when it ends and who wins.
import ./debate { Argument, Debate, Tactic }
import ./hopes { Deal }
import ./refusal { Refusal }
import ./stick { Stick }

pub const round_count = 4

// Everyone starts with this hand. It has a card to spare, so there's a choice in the last round.
pub table Card | copies: Size {
  evidence     | 3
  quarrel      | 1
  bargain      | 1
}

pub table card_for(tactic: Tactic) -> Card {
  :evidence   => :evidence
  :quarrel    => :quarrel
  :bargain(_) => :bargain
}

pub type Phase = may_play | has_played | over

pub type Meeting {
  pub readonly stick: Stick,
  pub readonly debate: Debate = Debate(),
  pub readonly phase: Phase = :may_play,
  pub readonly deal: Deal,
}
  claim @deal.headcount() == @stick.headcount

  // It ends only after the last turn of the last round.
  claim @stick.past_rounds.size < round_count
  claim if @phase is :over {
    @stick.past_rounds.size == round_count - 1 and @stick.heard.size == @stick.headcount
  }

  // Once the holder has played, the latest argument is their own.
  claim if @phase is :has_played { @debate.arguments.last()?.speaker == @stick.holder() }

  // Nobody plays more cards of a kind than they were dealt.
  claim every seat in 0..@stick.headcount {
    unplayed(@debate, seat, :evidence) >= 0
      and unplayed(@debate, seat, :quarrel) >= 0
      and unplayed(@debate, seat, :bargain) >= 0
  }

// A villager's hand, as the rules give it. Claims use this, so it mustn't use the tables above.
spec fn unplayed(debate: Debate, seat: Int, card: Card) -> Int {
  played = debate.arguments
  match card {
    :evidence => 3 - played.count(each => each.speaker == seat and each.tactic is :evidence)
    :quarrel => 1 - played.count(each => each.speaker == seat and each.tactic is :quarrel)
    :bargain => 1 - played.count(each => each.speaker == seat and each.tactic is :bargain(_))
  }
}

spec fn Meeting.holds_card_for(self, argument: Argument) -> Bool {
  match argument.tactic {
    :evidence => unplayed(@debate, argument.speaker, :evidence) > 0
    :quarrel => unplayed(@debate, argument.speaker, :quarrel) > 0
    :bargain(_) => unplayed(@debate, argument.speaker, :bargain) > 0
  }
}

pub fn Meeting.new(take deal: Deal, opener: Size) -> Meeting {
  claim result.deal == deal
    and result.stick.heard == [opener]
    and result.stick.past_rounds.is_empty()
  claim result.debate.arguments.is_empty() and result.phase is :may_play

  Meeting { stick: Stick(deal.headcount(), opener), deal }
}

pub fn Meeting.cards_left(self, seat: Size, card: Card) -> Int {
  claim result == unplayed(@debate, seat, card)

  card.copies
    - @debate.arguments.count(each => each.speaker == seat and card_for(each.tactic) == card)
}

pub fn Meeting.is_last_turn(self) -> Bool {
  claim result == (@turn_number() == 4 * @stick.headcount)

  @stick.round() == round_count and @stick.is_closing_round()
}

spec fn Meeting.is_turn_of(self, seat: Int) -> Bool {
  @phase is not :over and seat == @stick.holder()
}

pub spec fn Meeting.turn_number(self) -> Int {
  @stick.past_rounds.size * @stick.headcount + @stick.heard.size
}

fn Meeting.check_turn(self, seat: Size) {
  if @phase is :over { fail Refusal.no_meeting }
  if seat != @stick.holder() { fail Refusal.not_your_turn }
}

// Only the holder plays, from their own hand, and with no card on the board from this turn.
pub spec fn Meeting.allows(self, argument: Argument) -> Bool {
  @is_turn_of(argument.speaker)
    and @phase is :may_play
    and @holds_card_for(argument)
    and @debate.admits(argument.tactic, argument.target)
}

pub fn Meeting.can_play(self, argument: Argument) -> Bool {
  claim result == @allows(argument)

  @phase is :may_play
    and argument.speaker == @stick.holder()
    and @debate.refusal_for(argument) is none
    and @cards_left(argument.speaker, card_for(argument.tactic)) > 0
}

pub fn Meeting.play(edit self, argument: Argument) fails Refusal {
  claim succeeds == (old self).allows(argument)
  claim if succeeds {
    @debate.arguments == old @debate.arguments + [argument] and @phase is :has_played
  }

  claim if fails { identical(self, old self) }
  claim identical(@stick, old @stick) and @deal == old @deal

  @check_turn(argument.speaker)
  if @phase is :has_played { fail Refusal.already_played }
  if @cards_left(argument.speaker, card_for(argument.tactic)) <= 0 { fail Refusal.no_such_card }
  @debate.add(argument)
  @phase = :has_played
}

// Whether the debate has lost just the card that the holder played in this turn, which goes on.
pub spec fn Meeting.is_an_undo_after(self, before: Meeting) -> Bool {
  before.phase is :has_played
    and before.debate.arguments.last() is some(card)
    and card.speaker == before.stick.holder()
    and @debate.arguments + [card] == before.debate.arguments
    and @phase is :may_play
    and identical(@stick, before.stick)
    and @deal == before.deal
}

// Takes back this turn's card. Hands are worked out from the debate, so that returns it too.
pub fn Meeting.undo(edit self, seat: Size) fails Refusal {
  claim succeeds == ((old self).is_turn_of(seat) and old @phase is :has_played)
  claim if fails { identical(self, old self) }
  claim if succeeds { @is_an_undo_after(old self) }

  @check_turn(seat)
  if @phase is not :has_played { fail Refusal.nothing_to_undo }
  @debate.remove_latest()
  @phase = :may_play
}

// Ends the turn of `seat`. They needn't say who is `next` if there's only one choice. After the
// last turn, nobody is.
pub fn Meeting.pass(edit self, seat: Size, next: Size?) fails Refusal {
  claim if succeeds { (old self).is_turn_of(seat) } else { identical(self, old self) }
  claim identical(@debate, old @debate) and @deal == old @deal

  // No turn is skipped, and the meeting doesn't end early.
  claim if succeeds and not (old self).is_last_turn() {
    @phase is :may_play and @turn_number() == (old self).turn_number() + 1
  }

  // Closing the meeting keeps the order of the last round, which settles ties.
  claim if (old self).is_last_turn() { identical(@stick, old @stick) }

  // The speaker chooses who is heard next.
  claim if (old self).is_turn_of(seat) and not (old self).is_last_turn() and next is some(chosen) {
    succeeds == (old @stick).is_open_to(chosen)
      and if succeeds { @stick.holder() == chosen and @phase is :may_play }
  }

  // With no name, the stick moves exactly when one villager is left to be heard, and goes to them.
  claim if (old self).is_turn_of(seat) and not (old self).is_last_turn() and next is none {
    succeeds == (old @stick.heard.size == @stick.headcount - 1)
      and if succeeds { not (old @stick.heard).has(@stick.holder()) }
  }

  claim if (old self).is_turn_of(seat) and (old self).is_last_turn() {
    succeeds and @phase is :over
  }

  @check_turn(seat)
  if @is_last_turn() {
    @phase = :over
    return
  }

  @stick.hand_to(next else @only_candidate())
  @phase = :may_play
}

fn Meeting.only_candidate(self) -> Size {
  [only] = @stick.candidates() else fail Refusal.choose_next
  only
}

fn Meeting.score_of(self, seat: Size) -> Int {
  hopes.score(@deal.hopes_of(seat), @debate.standings())
}

spec fn Meeting.spoke_before(self, one: Int, other: Int) -> Bool {
  any turn, seat in @stick.heard { seat == one and @stick.heard[turn + 1..].has(other) }
}

pub data Placing { seat: Size, score: Int }

// Lists everyone, beginning with the winner. Speaking late is an advantage, so a tie goes to
// whoever spoke earlier in the last round.
pub fn Meeting.placings(self) -> List<Placing> {
  require @phase is :over
  claim result.size == @stick.headcount
  claim every seat in 0..@stick.headcount {
    any placing in result { placing.seat == seat }
  }

  // Each is scored on their own hopes, and on the final decisions.
  claim every placing in result {
    placing.score == hopes.score(@deal.hopes_of(placing.seat), @debate.standings())
  }

  // Nobody is beaten by someone with fewer points.
  claim every at, ahead in result {
    every behind in result[at..] { ahead.score >= behind.score }
  }

  // Of two with the same score, the one who spoke earlier in the last round is placed higher.
  claim every at, ahead in result {
    every behind in result[at + 1..] {
      if ahead.score == behind.score { @spoke_before(ahead.seat, behind.seat) }
    }
  }

  @stick.heard
    .map(seat => Placing { seat, score: @score_of(seat) })
    .sorted_by(placing => -placing.score)
}

// The two functions below are never called. Each is here to be proved, as a rule about several
// moves in a row, which a claim on any one method can't state. They're `pub` for that reason alone.

// Any card that's played can be taken back, and then the whole meeting is as it was.
pub fn undo_leaves_no_trace(before: Meeting, card: Argument) -> Bool {
  claim succeeds and result

  var meeting = copy before
  meeting.play(card) catch _ { return true }
  meeting.undo(card.speaker)
  meeting == before
}

// Once the stick has moved on, nobody can take back a card.
pub fn passing_is_final(before: Meeting, next: Size?, seat: Size) -> Bool {
  claim result

  var meeting = copy before
  meeting.pass(before.stick.holder(), next) catch _ { return true }
  meeting.undo(seat) catch _ { return true }
  false
}
