// Puts a meeting into words. No text here ends with a line break.
import unicode
import ./debate { Argument, proposal_count }
import ./lore { Topic }
import ./meeting { Card, Meeting, card_for, round_count }
import ./standing { Standing }

// A meeting, with the names of its villagers and its proposals.
pub data Game { meeting: Meeting, names: List<Text>, agenda: List<Topic> }

// Players know the proposals by letter, and the arguments by number.
fn label(point: Size) -> Text {
  if point < proposal_count { "ABCD"[point..point + 1] } else { "{point - proposal_count + 1}" }
}

table verb(state: Standing) -> Str {
  :stands     => "stands"
  :fallen     => "falls"
  :deadlocked => "is deadlocked"
}

fn condition(argument: Argument) -> Text {
  match argument.tactic {
    :evidence => ""
    :quarrel => ", and {label(argument.target)} objects back"
    :bargain(unless) => ", unless {label(unless)}"
  }
}

// Shows each argument under what it objects to, and the hopes of `viewer` alone.
fn Game.board(self, viewer: Size) -> Text {
  standings = @meeting.debate.standings()
  var lines = List<Text>()
  for proposal, hope in @meeting.deal.hopes_of(viewer) {
    heading = @proposal_line(proposal, standings).pad_end(47)
    lines.push("{heading}({hope.points} to you if it {verb(hope.wants)})")
    @add_objections(edit lines, proposal, standings, "   ")
  }

  lines.join("\n")
}

fn row(state: Standing, text: Str) -> Text { "  {state.name.pad_end(12)}{text}" }

fn Game.proposal_line(self, proposal: Size, standings: [Standing]) -> Text {
  row(standings[proposal], "{label(proposal)}. {@agenda[proposal].title}")
}

fn Game.add_objections(
  self,
  edit lines: List<Text>,
  target: Size,
  standings: [Standing],
  indent: Str,
) {
  for at, argument in @meeting.debate.arguments {
    if argument.target != target { continue }
    point = proposal_count + at
    card = "{@names[argument.speaker]}'s {card_for(argument.tactic).name}{condition(argument)}"
    lines.push(row(standings[point], "{indent}{label(point)}. {card}"))

    // allow(may-not-terminate): an argument comes after its target, and a meeting has 32 at most.
    @add_objections(edit lines, point, standings, "{indent}  ")
  }
}

// Tells of the latest argument, and of all that it changed since `before`.
pub fn Game.latest_play(self, words: Str, before: [Standing]) -> Text {
  argument = @meeting.debate.arguments.last() else panic("a card has just been played")
  after = @meeting.debate.standings()
  latest = after.size - 1
  var changes: List<Text> = ["Argument {label(latest)} {verb(after[latest])}."]
  changes.append(changed_standings(before, after[..latest]))

  card = "{card_for(argument.tactic).name} against {label(argument.target)}{condition(argument)}"
  "{@names[argument.speaker]} plays {card}: \"{words}\"\n  {changes.join(" ")}"
}

// Tells of the argument that was just taken back, and of all that has changed since `before`.
pub fn Game.latest_undo(self, before: [Standing]) -> Text {
  freed = @meeting.debate.point_count()
  changes = changed_standings(before[..freed], @meeting.debate.standings())
  news = "{@holder_name()} takes back argument {label(freed)}."
  if changes.is_empty() { news } else { "{news}\n  {changes.join(" ")}" }
}

fn changed_standings(before: [Standing], after: [Standing]) -> List<Text> {
  var changes = List<Text>()
  for point, state in reverse after {
    if state != before[point] { changes.push("{label(point)} {verb(state)}.") }
  }

  changes
}

pub fn Game.round_heading(self) -> Text { "== Round {@meeting.stick.round()} of {round_count} ==" }

pub fn Game.holder_name(self) -> Text { @names[@meeting.stick.holder()] }

fn Game.hand(self, seat: Size) -> Text {
  Card.all.map(card => "{@meeting.cards_left(seat, card)} {card.name}").join(", ")
}

// Shows where the stick has been this round, and the cards that everyone has left. `titles` has
// what to call each seat.
pub fn Game.roll_call(self, titles: [Text]) -> Text {
  var rows = List<List<Text>>()
  for seat, title in titles {
    turn = if seat == @meeting.stick.holder() {
      "holds the stick"
    } else if @meeting.stick.heard.has(seat) {
      "has been heard"
    } else {
      "is waiting"
    }

    rows.push(["", title, turn, @hand(seat)])
  }

  "{@round_heading()}\n{unicode.format_table(rows, []).trim_end()}"
}

// All that a villager needs to choose a move.
pub fn Game.situation(self, viewer: Size) -> Text {
  holder = if viewer == @meeting.stick.holder() {
    @prompt()
  } else {
    "{@holder_name()} holds the stick."
  }

  "{@board(viewer)}\nYour cards: {@hand(viewer)}.\n{holder}"
}

// Tells the holder what they may do now.
pub fn Game.prompt(self) -> Text {
  choices = @meeting.stick.candidates().map(seat => @names[seat]).join(" or ")
  ending = if @meeting.is_last_turn() {
    "pass to close the meeting"
  } else if @meeting.stick.is_closing_round() {
    "open the next round: pass to {choices}"
  } else {
    "pass to {choices}"
  }

  if @meeting.phase is :may_play {
    "> You hold the stick. Play a card if you like, then {ending}."
  } else {
    "> Now {ending}."
  }
}

// The final decisions and scores. Only this shows one villager's hopes to another.
pub fn Game.results(self, titles: [Text]) -> Text {
  proved require @meeting.phase is :over

  standings = @meeting.debate.standings()
  placings = @meeting.placings()
  var lines: List<Text> = ["== The village has decided =="]
  for proposal in 0..proposal_count { lines.push(@proposal_line(proposal, standings)) }

  lines.push("The scores, and what each had hoped for:")
  var rows = List<List<Text>>()
  for placing in placings {
    var cells: List<Text> = ["", titles[placing.seat], "{placing.score}"]
    for proposal, hope in @meeting.deal.hopes_of(placing.seat) {
      points = if standings[proposal] == hope.wants { "+{hope.points}" } else { "({hope.points})" }
      cells.push("{label(proposal)} {hope.wants.name} {points}")
    }

    rows.push(cells)
  }

  lines.push(unicode.format_table(rows, [:left, :left, :right]).trim_end())
  tie = if placings[0].score == placings[1].score {
    " the tie, by speaking earlier in the last round"
  } else {
    ""
  }

  lines.push("{@names[placings[0].seat]} wins{tie}!")
  lines.join("\n")
}
