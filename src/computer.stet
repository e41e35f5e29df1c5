// How a computer chooses its moves, for a seat of its own or as a stand-in.
import ./debate { Argument, Debate, Tactic }
import ./hopes { Hopes }
import ./meeting { Meeting }

const tactics: List<Tactic> = [
  :evidence,
  :quarrel,
  :bargain(0),
  :bargain(1),
  :bargain(2),
  :bargain(3),
]

// Returns the card that would raise the holder's score the most, if any would raise it.
pub fn choose_card(meeting: Meeting) -> Argument? {
  best_card(legal_plays(meeting), meeting.debate, meeting.deal.hopes_of(meeting.stick.holder()))
}

fn legal_plays(meeting: Meeting) -> List<Argument> {
  speaker = meeting.stick.holder()
  List
    .filled_by(meeting.debate.point_count(), point => Size(point))
    .flat_map(target => tactics.map(tactic => Argument { speaker, tactic, target }))
    .filter(argument => meeting.can_play(argument))
}

fn best_card(plays: [Argument], debate: Debate, own: Hopes) -> Argument? {
  best = try plays.min_by(play => (-score_after(play, debate, own), precedence(play)))
  if score_after(best, debate, own) > score_now(debate, own) { best } else { none }
}

// Of cards that score the same, the one for which this is lowest is played.
fn precedence(play: Argument) -> (Int, Int, Int) {
  match play.tactic {
    :bargain(unless) => (0, play.target, unless)
    :quarrel => (1, play.target, 0)
    :evidence => (2, play.target, 0)
  }
}

fn score_now(debate: Debate, own: Hopes) -> Int { hopes.score(own, debate.standings()) }

fn score_after(play: Argument, debate: Debate, own: Hopes) -> Int {
  var trial = copy debate
  trial.add(play) catch _ { panic("only legal cards are weighed") }
  score_now(trial, own)
}
