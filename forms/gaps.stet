// What an optional part shows about its neighbors, which still matters when it's left out. A
// quotation mark could face either way, but the one in « oui »(,) closes, and in (the )"x" it
// opens.

import ../syntax/letters
import ../syntax/tree { Part }

pub type Gap =
  | after_a_word   // It starts with a space or a stop.
  | before_a_word  // It ends with a space.
  | anywhere       // It does neither, or both, as in ( to ).

pub fn gap_for(inner: [Part]) -> Gap {
  claim result == gap_of(inner)

  match (follows_a_word(inner), ends_with_space(inner)) {
    (true, false) => :after_a_word
    (false, true) => :before_a_word
    else => :anywhere
  }
}

fn follows_a_word(parts: [Part]) -> Bool {
  claim result == always_starts_after_a_word(parts)

  if parts.is_empty() { return false }
  match parts[0] {
    :required(text) => text.starts_with(" ") or starts_with_stop(text)
    :optional(inner) => follows_a_word(inner)
    :alternatives(choices) => choices.all(choice => follows_a_word(choice))
  }
}

// An ellipsis stands for words, so it can start a quotation.
fn starts_with_stop(text: Str) -> Bool {
  text.chars.first() is some(first)
    and letters.is_stop(first)
    and first != '…'
    and not text.starts_with("...")
}

// The spaces around alternatives are outside them.
fn ends_with_space(parts: [Part]) -> Bool {
  claim result == last_is_space(parts)

  if parts.is_empty() { return false }
  match parts[parts.size - 1] {
    :required(text) => text.ends_with(" ")
    :optional(inner) => ends_with_space(inner)
    :alternatives(_) => false
  }
}

// Entry's claim uses this. If it called `gap_for`, whose recursion could run out of stack, the
// proofs would have to assume that it returns.
pub spec fn gap_of(inner: [Part]) -> Gap {
  if always_starts_after_a_word(inner) == last_is_space(inner) { return :anywhere }
  if last_is_space(inner) { :before_a_word } else { :after_a_word }
}

spec fn always_starts_after_a_word(parts: [Part]) -> Bool {
  parts.size > 0 and match parts[0] {
    :required(text) => text.starts_with(" ") or starts_with_stop(text)
    :optional(inner) => always_starts_after_a_word(inner)
    :alternatives(choices) => every choice in choices { always_starts_after_a_word(choice) }
  }
}

spec fn last_is_space(parts: [Part]) -> Bool {
  parts.size > 0 and match parts[parts.size - 1] {
    :required(text) => text.ends_with(" ")
    :optional(inner) => last_is_space(inner)
    :alternatives(_) => false
  }
}
