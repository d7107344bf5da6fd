// The declarations that the tests of endings and agreement share.

import phrasings { Notation }

pub const endings: List<(Text, Text, Text)> = [
  ("in", "", "in"),
  ("in", "e", "in"),
  ("in", "arzt", "ärztin"),
  ("a", "o", "a"),
  ("a", "or", "ora"),
  ("a", "án", "ana"),
  ("s", "", "s"),
  ("ies", "y", "ies"),
  ("¨er", "aus", "äuser"),
]

pub fn glossary(declarations: [(Text, Text, Text)] = endings) -> Notation {
  var notation = Notation.new()
  notation.add_exception("km/h")
  notation.add_abbreviation("sb", ["somebody"])
  notation.add_agreement(["der", "die"])
  notation.add_agreement(["el", "la"])
  notation.add_agreement(["un", "une"])
  for (ending, last_letters, new_letters) in declarations {
    notation.add_ending(ending, last_letters, new_letters)
  }

  notation
}
