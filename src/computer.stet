// How a computer chooses its moves, for a seat of its own or as a stand-in.
import ./debate { Argument, Debate, Tactic }
import ./hopes { Hopes }
import ./meeting { Meeting }

const tactics: List<Tactic> = [
  :evidence,
  :quarrel,
  :bargain(0),
  :bargain(1),
  :bargain(2),
  :bargain(3),
]

// A whole turn. The stick goes to any one of `rivals`, which saves the last word for friends.
pub data Plan { card: Argument?, rivals: List<Size> }

// Plans the turn of whoever holds the stick.
pub fn plan_turn(meeting: Meeting) -> Plan {
  own = meeting.deal.hopes_of(meeting.stick.holder())
  Plan {
    card: best_card(legal_plays(meeting), meeting.debate, own),
    rivals: least_helpful(meeting.stick.candidates(), meeting.debate, own),
  }
}

fn legal_plays(meeting: Meeting) -> List<Argument> {
  speaker = meeting.stick.holder()
  List
    .filled_by(meeting.debate.point_count(), point => Size(point))
    .flat_map(target => tactics.map(tactic => Argument { speaker, tactic, target }))
    .filter(argument => meeting.can_play(argument))
}

// Returns the card that would raise the score the most, if any would raise it.
fn best_card(plays: [Argument], debate: Debate, own: Hopes) -> Argument? {
  best = try plays.min_by(play => (-score_after(play, debate, own), precedence(play)))
  if score_after(best, debate, own) > score_now(debate, own) { best } else { none }
}

// Of cards that score the same, the one for which this is lowest is played.
fn precedence(play: Argument) -> (Int, Int, Int) {
  match play.tactic {
    :bargain(unless) => (0, play.target, unless)
    :quarrel => (1, play.target, 0)
    :evidence => (2, play.target, 0)
  }
}

fn least_helpful(seats: [Size], debate: Debate, own: Hopes) -> List<Size> {
  effects = effects_of_cards(debate, own)
  lowest = seats.map(seat => help_from(seat, effects)).min()
  seats.filter(seat => help_from(seat, effects) == lowest)
}

// What one card did to the computer's score, at the moment that it was played.
data Effect { speaker: Size, gain: Int }

fn help_from(seat: Size, effects: [Effect]) -> Int {
  effects.sum(effect => if effect.speaker == seat { effect.gain } else { 0 })
}

// This replays the debate, so a stand-in also counts the cards from before it came.
fn effects_of_cards(debate: Debate, own: Hopes) -> List<Effect> {
  var replay = Debate(), effects = List<Effect>()
  var score = score_now(replay, own)
  for argument in debate.arguments {
    replay.add(argument) catch _ { panic("it was accepted the first time") }
    before = replace(edit score, score_now(replay, own))
    effects.push(Effect { speaker: argument.speaker, gain: score - before })
  }

  effects
}

fn score_now(debate: Debate, own: Hopes) -> Int { hopes.score(own, debate.standings()) }

fn score_after(play: Argument, debate: Debate, own: Hopes) -> Int {
  var trial = copy debate
  trial.add(play) catch _ { panic("only legal cards are weighed") }
  score_now(trial, own)
}
