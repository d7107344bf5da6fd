// What the tests share.

import phrasings { Notation, parse }

pub fn forms(entry: Str, notation: Notation = Notation.new()) -> List<Text> {
  parse(entry, notation).forms()
}

// The forms as one text, which is easier to write in a table of cases.
pub fn joined_forms(entry: Str, notation: Notation = Notation.new()) -> Text {
  forms(entry, notation).join(" | ")
}

// Each ending is given with a word's last letters, and what those become.
pub fn declare(
  exceptions: [Text] = [],
  abbreviations: [(Text, List<Text>)] = [],
  endings: [(Text, Text, Text)] = [],
  sets: [List<Text>] = [],
) -> Notation {
  var notation = Notation.new()
  for exception in exceptions { notation.add_exception(exception) }
  for (short, wordings) in abbreviations { notation.add_abbreviation(short, wordings) }
  for (ending, last, new) in endings { notation.add_ending(ending, last, new) }
  for words in sets { notation.add_agreement(words) }
  notation
}

pub const usual_endings: List<(Text, Text, Text)> = [
  ("in", "", "in"),
  ("in", "e", "in"),
  ("in", "arzt", "ärztin"),
  ("a", "o", "a"),
  ("a", "or", "ora"),
  ("a", "án", "ana"),
  ("os", "o", "os"),
  ("as", "o", "as"),
  ("s", "", "s"),
  ("ies", "y", "ies"),
  ("¨er", "aus", "äuser"),
]

// Some of each kind of declaration.
pub fn glossary(endings: [(Text, Text, Text)] = usual_endings) -> Notation {
  declare(["km/h"], [("sb", ["somebody"])], endings, [["der", "die"], ["el", "la"], ["un", "une"]])
}
