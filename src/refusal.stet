// Each reason that a command can be refused, and what the player is told. They're grouped by what
// the player was trying to do, in the order of a game.
pub table Refusal     | message: Str {
  // Any line
  too_long            | "That line is too long."
  unprintable         | "Send plain UTF-8 text, with no control characters."
  unknown_command     | "That isn't a command. Type `help`, or to talk: say WORDS"

  // Taking a seat
  not_seated          | "Take a seat first: join NAME [VILLAGE]"
  join_usage          | "Type: join NAME [VILLAGE]. Each is 1 to 16 letters (a-z) or digits."
  rejoin_usage        | "Type the line that you were given when you joined: rejoin VILLAGE KEY"
  already_seated      | "You already have a seat."
  doors_closed        | "That village is in a meeting. Wait, or found another: join NAME VILLAGE"
  name_taken          | "Someone in that village has that name."
  village_full        | "That village is full. Found another: join NAME VILLAGE"

  // Naming a villager, to `dismiss` or `pass`
  no_such_villager    | "Nobody here has that name."

  // Inviting and dismissing computers
  invite_usage        | "Type: invite [NAME]. A name is 1 to 16 letters (a-z) or digits."
  dismiss_usage       | "Type: dismiss NAME"
  seats_fixed         | "Computers can't be invited or dismissed during a meeting."
  not_a_computer      | "Only a computer can be dismissed."

  // Talking
  say_usage           | "Type: say WORDS"
  out_of_breath       | "Catch your breath before you say more."

  // Starting a meeting
  already_meeting     | "The meeting has already begun."
  too_few             | "A meeting needs at least four villagers. To seat a computer, type: invite"

  // Any move in a meeting
  no_meeting          | "No meeting is under way. To open one, type: start"
  not_your_turn       | "You don't hold the stick."

  // Playing a card
  play_usage          | "Type: play evidence A, play quarrel 2, or play bargain A unless B"
  stray_condition     | "Only a bargain has a condition. To play one, type: play bargain A unless B"
  already_played      | "You've played your card for this turn. Now pass the stick."
  no_such_card        | "You have no card of that kind left."
  no_such_point       | "No argument has that number yet."
  bargain_with_itself | "A bargain has to name a proposal other than its target."

  // Taking a card back
  undo_usage          | "Type just: undo"
  nothing_to_undo     | "You have no card on the board from this turn."
  undoing_too_fast    | "You're taking back cards too fast. Wait a moment, then type: undo"

  // Passing the stick
  pass_usage          | "Type: pass NAME"
  choose_next         | "Say who is heard next: pass NAME"
  keeping_stick       | "Hand the stick to someone else."
  already_heard       | "They have already held the stick this round."
}
