// What villagers argue about, and what they say if their player doesn't. None of it affects the
// rules.
import random { Rng }
import ./debate { Argument, proposal_count }

pub data Topic { title: Text, subject: Text, objections: List<Text> }

const topics: List<Topic> = [
  Topic {
    title: "Build a bridge over the brook",
    subject: "the bridge",
    objections: [
      "The last three bridges are in the millpond.",
      "My in-laws live on the other bank.",
    ],
  },
  Topic {
    title: "Ban geese from the green",
    subject: "the goose ban",
    objections: [
      "Only the geese keep the tax collector away.",
      "Somebody would have to tell the geese.",
    ],
  },
  Topic {
    title: "Buy a louder church bell",
    subject: "the new bell",
    objections: ["The tower leans as it is.", "The old one already curdles the milk."],
  },
  Topic {
    title: "Drain the haunted marsh",
    subject: "a dry marsh",
    objections: [
      "The ghosts would have to live somewhere.",
      "It would drain straight into the tavern cellar.",
    ],
  },
  Topic {
    title: "Open a second tavern",
    subject: "the second tavern",
    objections: [
      "The village owns just nine mugs.",
      "We'd have two places to look for the doctor.",
    ],
  },
  Topic {
    title: "Hire a night watchman",
    subject: "the watchman",
    objections: [
      "The last one stole the gate.",
      "Nothing has happened here at night since the comet.",
    ],
  },
  Topic {
    title: "Move market day to Tuesday",
    subject: "a Tuesday market",
    objections: ["The fish arrives on Wednesday.", "We've only just had the sign painted."],
  },
  Topic {
    title: "Raise a statue to the founder",
    subject: "the statue",
    objections: ["He only stopped here because his mule did.", "The mason can only do owls."],
  },
  Topic {
    title: "Dig a well by the smithy",
    subject: "the new well",
    objections: ["That's downhill of the pigs.", "The dowser is the smith's brother."],
  },
  Topic {
    title: "Revive the turnip festival",
    subject: "the festival",
    objections: [
      "We're still paying for the windows.",
      "The Turnip Queen never gave back the crown.",
    ],
  },
]

const rebuttals: List<Text> = [
  "The parish book says otherwise, on page nine.",
  "That happened in another village altogether.",
  "I measured it myself, twice, and sober.",
  "Your only witness is a goat.",
  "You said the opposite at harvest, and I wrote it down.",
  "The pedlar who told you that also sold you that hat.",
  "You were holding the map upside down.",
  "The widow has counted, and the widow is never wrong.",
  "That almanac is forty years old.",
  "You slept through it. We all heard you.",
  "I have a letter from the bishop, with most of the seal.",
  "You forgot to carry the one.",
]

const retorts: List<Text> = [
  "That's your word against mine!",
  "My grandmother would never have stood for it.",
  "I don't know why it's wrong, but it is.",
  "This is about my hedge again, isn't it?",
  "Nonsense, and I can say so all night.",
  "Your family has been wrong since the flood.",
  "Say that again, outside, by the duck pond.",
  "I'll agree when you return my ladder.",
]

pub fn draw_agenda(edit rng: Rng) -> List<Topic> { rng.sample(topics, proposal_count) }

// Each stock of lines is used in turn, so that none is repeated until it has run out.
pub fn words_for(argument: Argument, earlier: [Argument], agenda: [Topic]) -> Text {
  match argument.tactic {
    :evidence if argument.target < proposal_count => pick(
      agenda[argument.target].objections,
      earlier.count(each => each.tactic is :evidence and each.target == argument.target),
    )
    :evidence => pick(
      rebuttals,
      earlier.count(each => each.tactic is :evidence and each.target >= proposal_count),
    )
    :quarrel => pick(retorts, earlier.count(each => each.tactic is :quarrel))
    :bargain(unless) => "I won't hear of it, unless we get {agenda[unless].subject}."
  }
}

fn pick(lines: [Text], used: Size) -> Text { lines[used % lines.size] }
