// Reads the lines that players type.
import unicode
import ./debate { Proposal, Tactic, proposal_count }
import ./meeting { Card }
import ./refusal { Refusal }

const max_name_size = 16
const default_village = "Greenhollow"

pub type Command =
  | blank
  | help
  | rules
  | quit
  | join(name: Text, village: Text)
  | rejoin(village: Text, key: Text)
  | act(Action)

// What a player can do once they have a seat.
pub type Action =
  | invite(name: Text?)
  | dismiss(name: Text)
  | start
  | board
  | who
  | say(Text)
  | play(tactic: Tactic, target: Size, words: Text?)
  | undo
  | pass(next: Text?)

pub fn parse(line: [u8]) -> Command fails Refusal {
  text = (line.utf8() else fail Refusal.unprintable).replace("\t", " ")

  // With a control character, one player's words could pass for the server's.
  if text.char_list().any(c => c.is_unsafe_to_print()) { fail Refusal.unprintable }

  (verb, rest) = split_word(text)
  match verb.lower_ascii() {
    "" => :blank
    "help" | "?" => :help
    "rules" => :rules
    "quit" if rest.is_empty() => :quit
    "join" => parse_join(rest) else fail Refusal.join_usage
    "rejoin" => parse_rejoin(rest) else fail Refusal.rejoin_usage
    "invite" if rest.is_empty() => :act(:invite(none))
    "invite" => :act(:invite(parse_name(rest) else fail Refusal.invite_usage))
    "dismiss" => :act(:dismiss(parse_name(rest) else fail Refusal.dismiss_usage))
    "start" if rest.is_empty() => :act(:start)
    "board" => :act(:board)
    "who" => :act(:who)
    "say" => :act(:say(own_words(rest) else fail Refusal.say_usage))
    "play" => :act(parse_play(rest) else fail Refusal.play_usage)
    "undo" if rest.is_empty() => :act(:undo)
    "undo" => fail Refusal.undo_usage
    "pass" => :act(parse_pass(rest) else fail Refusal.pass_usage)
    else => fail Refusal.unknown_command
  }
}

// Returns the first word and what follows it.
fn split_word(text: Str) -> (Str, Str) {
  (word, rest) = text.trim().cut(' ')
  (word, (rest else "").trim())
}

fn parse_join(text: Str) -> Command? {
  match text.words().list() {
    [name] => :join(try parse_name(name), default_village)
    [name, village] => :join(try parse_name(name), try parse_name(village))
    else => none
  }
}

fn parse_rejoin(text: Str) -> Command? {
  [village, key] = text.words().list() else return none
  :rejoin(try parse_name(village), key)
}

fn parse_play(text: Str) -> Action? {
  (card, after_card) = split_word(text)
  (label, rest) = split_word(after_card)
  target = try parse_point(label)
  match try Card.from_name(card.lower_ascii()) {
    :evidence | :quarrel if begins_with_unless(rest) => fail Refusal.stray_condition
    :evidence => :play(:evidence, target, own_words(rest))
    :quarrel => :play(:quarrel, target, own_words(rest))
    :bargain => {
      (keyword, condition) = split_word(rest)
      if keyword.lower_ascii() != "unless" { return none }
      (letter, words) = split_word(condition)
      :play(:bargain(try Proposal.of(try parse_point(letter))), target, own_words(words))
    }
  }
}

// Punctuation ends a word too, as in "unless, of course".
fn begins_with_unless(words: Str) -> Bool {
  (first, _) = unicode.split_prefix_where(words, c => unicode.is_letter(c) or unicode.is_digit(c))
  first.equals_no_case_ascii("unless")
}

fn own_words(text: Str) -> Text? {
  if text.is_empty() { none } else { text }
}

// Reads a proposal's letter or an argument's number.
fn parse_point(word: Str) -> Size? {
  if word.size == 1 and "ABCD".find_bytes(word.upper_ascii()) is some(proposal) { return proposal }
  number = try u16.of(try word.parse_digits(10))
  if number == 0 { none } else { proposal_count + Int(number) - 1 }
}

fn parse_pass(text: Str) -> Action? {
  match text.lower_ascii().words().list() {
    [] => :pass(none)
    [name] | ["to", name] => :pass(try parse_name(name))
    else => none
  }
}

// Gives a name its one spelling, so that "ANN" and "ann" are both Ann.
fn parse_name(word: Str) -> Text? {
  if not (1 <= word.size <= max_name_size) { return none }
  if not word.bytes.all(byte => byte.is_letter() or byte.is_digit()) { return none }
  word[..1].upper_ascii() + word[1..].lower_ascii()
}
