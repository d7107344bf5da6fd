// Finds where an entry's words begin and end, so that only a whole word is taken for an
// abbreviation.
// It sees through parentheses and slashes: the s of "cat(s)" and the re of "(re/un)do" aren't
// words.

import ./letters

// Both lists have an item for each character.
pub type WordEdges { joined_before: List<Bool>, joined_after: List<Bool> }

type Direction = forward | backward

pub fn WordEdges.new(chars: [Char]) -> WordEdges {
  WordEdges {
    joined_before: joined(chars, :forward),
    joined_after: joined(chars.reversed(), :backward).reversed(),
  }
}

pub fn WordEdges.stands_alone(self, start: Size, end: Size) -> Bool {
  not @joined_before[start] and not @joined_after[end - 1]
}

// For each character, returns whether a word is under way when it's reached.
fn joined(chars: [Char], direction: Direction) -> List<Bool> {
  (open, close) = if direction == :forward { ('(', ')') } else { (')', '(') }
  var flags = List<Bool>(), in_word = false

  // A slash goes back to where its first alternative began, at this level of parentheses.
  var at_first_choice = false, outer_levels = List<Bool>()
  for char in chars {
    flags.push(in_word)
    match char {
      _ if char == open => outer_levels.push(replace(edit at_first_choice, in_word))
      _ if char == close => at_first_choice = outer_levels.pop() else false
      '/' => in_word = at_first_choice
      ' ' => {
        in_word = false
        at_first_choice = false
      }
      // These are only inside a word if there's more of it beyond them. An apostrophe doesn't join
      // a word to what follows, so that sb's can become somebody's.
      '.' => {}
      _ if direction == :forward and letters.is_apostrophe(char) => {}
      else =>
        in_word = letters.continues_word(char) or letters.is_digit(char) or letters.is_hyphen(char)
    }
  }

  flags
}
