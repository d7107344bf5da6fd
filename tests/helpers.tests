// What the tests share.

import phrasings { Notation, parse }

pub fn forms(entry: Str, notation: Notation = Notation.new()) -> List<Text> {
  parse(entry, notation).forms()
}

// The forms as one text, which is easier to write in a table of cases.
pub fn joined_forms(entry: Str, notation: Notation = Notation.new()) -> Text {
  forms(entry, notation).join(" | ")
}

// Each ending is given with a word's last letters, and what those become.
pub fn declare(
  exceptions: [Text] = [],
  abbreviations: [(Text, List<Text>)] = [],
  endings: [(Text, Text, Text)] = [],
  sets: [List<Text>] = [],
) -> Notation {
  var notation = Notation.new()
  for exception in exceptions { notation.add_exception(exception) }
  for (short, wordings) in abbreviations { notation.add_abbreviation(short, wordings) }
  for (ending, last, new) in endings { notation.add_ending(ending, last, new) }
  for words in sets { notation.add_agreement(words) }
  notation
}

pub const usual_endings: List<(Text, Text, Text)> = [
  ("in", "", "in"),
  ("in", "e", "in"),
  ("in", "arzt", "ärztin"),
  ("a", "o", "a"),
  ("a", "or", "ora"),
  ("a", "án", "ana"),
  ("os", "o", "os"),
  ("as", "o", "as"),
  ("s", "", "s"),
  ("ies", "y", "ies"),
  ("¨er", "aus", "äuser"),
]

// Some of each kind of declaration.
pub fn glossary(endings: [(Text, Text, Text)] = usual_endings) -> Notation {
  declare(["km/h"], [("sb", ["somebody"])], endings, [["der", "die"], ["el", "la"], ["un", "une"]])
}

// Every text that's made of one to `max_pieces` of the pieces, with the shortest first.
pub fn short_texts(pieces: [Text], max_pieces: Size) -> List<Text> {
  var texts = List<Text>(), longest: List<Text> = [""]
  for _ in 0..max_pieces {
    longest = longest.flat_map(text => pieces.map(piece => text + piece))
    texts.extend(longest)
  }

  texts
}
