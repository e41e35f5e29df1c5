// How a computer chooses its moves, for a seat of its own or as a stand-in.
import ./debate { Argument, Debate, Tactic }
import ./hopes { Deal, Hopes }
import ./meeting { Meeting }

const tactics: List<Tactic> = [
  :evidence,
  :quarrel,
  :bargain(0),
  :bargain(1),
  :bargain(2),
  :bargain(3),
]

// A whole turn. The stick goes to any one of `rivals`, which saves the last word for friends.
pub data Plan { card: Argument?, rivals: List<Size> }

// Plans the turn of whoever holds the stick.
pub fn plan_turn(meeting: Meeting) -> Plan {
  // It looks at nobody else's hopes.
  claim before Deal.hopes_of(_, owner) { owner == meeting.stick.holder() }

  // It keeps the rules of the cards and the stick, and always has someone to pass to.
  claim if result.card is some(card) { meeting.allows(card) }
  claim result.rivals.size >= 1 and every seat in result.rivals { meeting.stick.is_open_to(seat) }

  // It spends a card only to raise its score, and no legal card would raise it more.
  spec dealt = meeting.deal.hopes_of(meeting.stick.holder())
  claim if result.card is some(card) {
    score_after(card, meeting.debate, dealt) > score_now(meeting.debate, dealt)
  }

  claim every other: Argument {
    if meeting.allows(other) {
      score_after(other, meeting.debate, dealt) <= match result.card {
        some(card) => score_after(card, meeting.debate, dealt)
        none => score_now(meeting.debate, dealt)
      }
    }
  }

  own = meeting.deal.hopes_of(meeting.stick.holder())
  Plan {
    card: best_card(legal_plays(meeting), meeting.debate, own),
    rivals: least_helpful(meeting.stick.candidates(), meeting.debate, own),
  }
}

fn legal_plays(meeting: Meeting) -> List<Argument> {
  claim every argument: Argument { result.has(argument) == meeting.allows(argument) }

  var plays = List<Argument>()
  for target in 0..meeting.debate.point_count() {
    for at, tactic in tactics {
      invariant every argument: Argument {
        plays.has(argument)
          == (meeting.allows(argument)
            and (argument.target < target
              or (argument.target == target and tactics[..at].has(argument.tactic))))
      }

      play = Argument { speaker: meeting.stick.holder(), tactic, target }
      if meeting.can_play(play) { plays.push(play) }
    }
  }

  plays
}

// Returns the card that would raise the score the most, if any would raise it.
fn best_card(plays: [Argument], debate: Debate, own: Hopes) -> Argument? {
  best = try plays.min_by(play => (-score_after(play, debate, own), precedence(play)))
  if score_after(best, debate, own) > score_now(debate, own) { best } else { none }
}

// Of cards that score the same, the one for which this is lowest is played.
fn precedence(play: Argument) -> (Int, Int, Int) {
  match play.tactic {
    :bargain(unless) => (0, play.target, unless)
    :quarrel => (1, play.target, 0)
    :evidence => (2, play.target, 0)
  }
}

fn least_helpful(seats: [Size], debate: Debate, own: Hopes) -> List<Size> {
  effects = effects_of_cards(debate, own)
  lowest = seats.map(seat => help_from(seat, effects)).min()
  seats.filter(seat => help_from(seat, effects) == lowest)
}

// What one card did to the computer's score, at the moment that it was played.
data Effect { speaker: Size, gain: Int }

fn help_from(seat: Size, effects: [Effect]) -> Int {
  effects.sum(effect => if effect.speaker == seat { effect.gain } else { 0 })
}

// This replays the debate, so a stand-in also counts the cards from before it came.
fn effects_of_cards(debate: Debate, own: Hopes) -> List<Effect> {
  var replay = Debate(), effects = List<Effect>()
  var score = score_now(replay, own)
  for argument in debate.arguments {
    replay.add(argument) catch _ { panic("it was accepted the first time") }
    before = replace(edit score, score_now(replay, own))
    effects.push(Effect { speaker: argument.speaker, gain: score - before })
  }

  effects
}

fn score_now(debate: Debate, own: Hopes) -> Int { hopes.score(own, debate.standings()) }

fn score_after(play: Argument, debate: Debate, own: Hopes) -> Int {
  claim every later: Debate {
    if later.arguments == debate.arguments + [play] {
      result == hopes.score(own, later.standings())
    }
  }

  var trial = copy debate
  trial.add(play) catch _ { panic("only legal cards are weighed") }
  score_now(trial, own)
}
