// Reads the lines that players type.
import ./refusal { Refusal }

const max_name_size = 16
const default_village = "Greenhollow"

pub type Command = blank | quit | join(name: Text, village: Text)

pub fn parse(line: [u8]) -> Command fails Refusal {
  text = (line.utf8() else fail Refusal.unprintable).replace("\t", " ")

  // With a control character, one player's words could pass for the server's.
  if text.char_list().any(c => c.is_unsafe_to_print()) { fail Refusal.unprintable }

  (verb, rest) = split_word(text)
  match verb.lower_ascii() {
    "" => :blank
    "quit" if rest.is_empty() => :quit
    "join" => parse_join(rest) else fail Refusal.join_usage
    else => fail Refusal.unknown_command
  }
}

// Returns the first word and what follows it.
fn split_word(text: Str) -> (Str, Str) {
  (word, rest) = text.trim().cut(' ')
  (word, (rest else "").trim())
}

fn parse_join(text: Str) -> Command? {
  match text.words().list() {
    [name] => :join(try parse_name(name), default_village)
    [name, village] => :join(try parse_name(name), try parse_name(village))
    else => none
  }
}

// Gives a name its one spelling, so that "ANN" and "ann" are both Ann.
fn parse_name(word: Str) -> Text? {
  if not (1 <= word.size <= max_name_size) { return none }
  if not word.bytes.all(byte => byte.is_letter() or byte.is_digit()) { return none }
  word[..1].upper_ascii() + word[1..].lower_ascii()
}
