import ./deals { known_deal }
import ./debate { Tactic }

fn game_of_four() -> Game {
  agenda =
    ["Bridge", "Geese", "Bell", "Marsh"].map(title => Topic { title, subject: "", objections: [] })
  Game { meeting: Meeting(known_deal(), 0), names: ["Ann", "Bob", "Cy", "Di"], agenda }
}

fn Game.pass_left(edit self) {
  holder = @meeting.stick.holder()
  @meeting.pass(holder, (holder + 1) % 4)
}

// Takes a whole turn, and returns what everyone is told of the card.
fn Game.take_turn(edit self, tactic: Tactic, target: Size) -> Text {
  before = @meeting.debate.standings()
  @meeting.play(Argument { speaker: @meeting.stick.holder(), tactic, target })
  @pass_left()
  @latest_play("No!", before)
}

test "a play is told with everything that it changed" {
  var game = game_of_four()
  expect game.take_turn(:bargain(1), 0)
    == "Ann plays bargain against A, unless B: \"No!\"\n  Argument 1 falls."
  expect game.take_turn(:evidence, 1)
    == "Bob plays evidence against B: \"No!\"\n  Argument 2 stands. 1 stands. B falls. A falls."
}

test "the board puts each argument under its target" {
  var game = game_of_four()
  _ = game.take_turn(:evidence, 2)
  _ = game.take_turn(:bargain(0), 2)
  _ = game.take_turn(:quarrel, 4)
  expect game.situation(0) == """
      stands      A. Bridge                        (7 to you if it stands)
      stands      B. Geese                         (5 to you if it stands)
      deadlocked  C. Bell                          (6 to you if it falls)
      deadlocked     1. Ann's evidence
      deadlocked       3. Cy's quarrel, and 1 objects back
      fallen         2. Bob's bargain, unless A
      stands      D. Marsh                         (3 to you if it is deadlocked)
    Your cards: 2 evidence, 1 quarrel, 1 bargain.
    Di holds the stick.
    """
}

test "the results reveal everyone's hopes" {
  var game = game_of_four()
  _ = game.take_turn(:evidence, 2)
  while game.meeting.phase is not :over { game.pass_left() }
  expect game.results(game.names) == """
    == The village has decided ==
      stands      A. Bridge
      stands      B. Geese
      fallen      C. Bell
      stands      D. Marsh
    The scores, and what each had hoped for:
      Ann  18  A stands +7       B stands +5       C fallen +6       D deadlocked (3)
      Bob  12  A stands +5       B fallen (6)      C deadlocked (3)  D stands +7
      Di    7  A deadlocked (3)  B stands +7       C stands (5)      D fallen (6)
      Cy    5  A fallen (6)      B deadlocked (3)  C stands (7)      D stands +5
    Ann wins!
    """
}

test "a tie is announced as one" {
  var game = game_of_four()
  while game.meeting.phase is not :over { game.pass_left() }
  expect game.results(game.names)
    .contains("Ann wins the tie, by speaking earlier in the last round!")
}

test "the roll call shows who has been heard, and their cards" {
  var game = game_of_four()
  _ = game.take_turn(:quarrel, 2)
  expect game.roll_call(game.names) == """
    == Round 1 of 4 ==
      Ann  has been heard   3 evidence, 0 quarrel, 1 bargain
      Bob  holds the stick  3 evidence, 1 quarrel, 1 bargain
      Cy   is waiting       3 evidence, 1 quarrel, 1 bargain
      Di   is waiting       3 evidence, 1 quarrel, 1 bargain
    """
}
