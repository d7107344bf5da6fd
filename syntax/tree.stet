// What an entry is parsed into.

import ./chars { chars_join, chars_of, includes, still_includes }

// An entry is a list of parts, which are read one after another. Spaces stay where they were
// written, so "(to) go" is an optional "to" and then a required " go".
pub type Part = required(Text) | optional(List<Part>) | alternatives(List<List<Part>>)

// Adds a part, joining it to the one before if both are required.
pub fn add_part(edit parts: List<Part>, take part: Part) {
  claim every piece: List<Char> {
    if has_whole(old parts, piece) or part_has_whole(old part, piece) { has_whole(parts, piece) }
  }

  if part is :required(text) and edit parts.last() is some(:required(before)) {
    spec first = before
    before.add(text)
    prove every piece: List<Char> {
      if includes(chars_of(first), piece) or includes(chars_of(text), piece) {
        includes(chars_of(before), piece)
      }
    } by {
      joined_text_includes(first, text, piece)
    }
  } else {
    parts.push(part)
  }
}

// This is `add_part` for one required character, which seldom needs a text of its own.
pub fn add_char(edit parts: List<Part>, char: Char) {
  claim every piece: List<Char> {
    if has_whole(old parts, piece) { has_whole(parts, piece) }
  }

  if edit parts.last() is some(:required(before)) {
    before.push_char(char)
  } else {
    parts.push(:required("{char}"))
  }
}

pub fn add_parts(edit parts: List<Part>, take more: List<Part>) {
  claim every piece: List<Char> {
    if has_whole(old parts, piece) or has_whole(old more, piece) { has_whole(parts, piece) }
  }

  for part in take more { add_part(edit parts, part) }
}

// Whether one required part, at any depth, has all of `piece`.
pub spec fn has_whole(parts: [Part], piece: [Char]) -> Bool {
  any part in parts { part_has_whole(part, piece) }
}

pub spec fn part_has_whole(part: Part, piece: [Char]) -> Bool {
  match part {
    :required(text) => includes(chars_of(text), piece)
    :optional(inner) => has_whole(inner, piece)
    :alternatives(choices) => any choice in choices { has_whole(choice, piece) }
  }
}

proof fn joined_text_includes(first: Str, second: Str, piece: [Char]) {
  require includes(chars_of(first), piece) or includes(chars_of(second), piece)
  claim includes(chars_of(first.bytes + second.bytes), piece)

  chars_join(first, second)
}
