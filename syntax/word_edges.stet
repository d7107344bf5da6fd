// Finds where an entry's words begin and end, so that only a whole word is taken for an
// abbreviation. It sees through parentheses and slashes: the s of "cat(s)" and the re of
// "(re/un)do" aren't words.

import ./letters

// Both lists have an item for each character.
pub type WordEdges { joined_before: List<Bool>, joined_after: List<Bool> }

type Direction = forward | backward

// A link, such as a dot or an apostrophe, is only inside a word if there's more of it beyond.
type Kind = opening | closing | slash | space | in_word | link | possessive | other

// Whether a word may be under way at some places in one level of parentheses.
data Level {
  at_opening: Bool = false,
  at_phrase: Bool = false,  // Where a spaced slash goes back to.
  at_word: Bool = false,    // Where a tight slash goes back to.
  after_earlier_phrases: Bool = false,
  after_earlier_words: Bool = false,
}

// `ends` is from `notation.protected_ends`.
pub fn WordEdges.new(chars: [Char], ends: [Int]) -> WordEdges {
  kinds = List.filled_by(chars.size, index => kind_of(chars[index..], ends[index] > index))
  WordEdges {
    joined_before: joined(kinds, :forward),
    joined_after: joined(kinds.reversed(), :backward).reversed(),
  }
}

// Whether the characters are a whole word in every form that has them.
pub fn WordEdges.stands_alone(self, start: Size, end: Size) -> Bool {
  not @joined_before[start] and not @joined_after[end - 1]
}

fn kind_of(chars: [Char], is_protected: Bool) -> Kind {
  char = chars[0]
  match char {
    '(' | ')' if is_protected => :link
    '/' | ' ' if is_protected => :other
    '(' => :opening
    ')' => :closing
    '/' => :slash
    ' ' => :space
    '.' => :link
    _ if letters.is_apostrophe(char) and chars is [_, 's' | 'S', ..] => :possessive
    _ if letters.is_apostrophe(char) => :link
    _ if letters.continues_word(char) or letters.is_digit(char) or letters.is_hyphen(char) =>
      :in_word
    else => :other
  }
}

// For each character, returns whether a word may be under way when it's reached.
fn joined(kinds: [Kind], direction: Direction) -> List<Bool> {
  (open, close) = if direction == :forward {
    (Kind.opening, Kind.closing)
  } else {
    (Kind.closing, Kind.opening)
  }

  var flags = List<Bool>(), in_word = false, level = Level {}, outer_levels = List<Level>()
  for index, kind in kinds {
    flags.push(in_word)
    previous = kinds.get(index - 1)
    next = kinds.get(index + 1)
    match kind {
      :opening | :closing if kind == open => {
        outer_levels.push(level)
        level = Level { at_opening: in_word, at_phrase: in_word, at_word: in_word }
      }
      :opening | :closing => {
        in_word =
          in_word or level.at_opening or level.after_earlier_phrases or level.after_earlier_words
        level = outer_levels.pop() else Level {}
      }
      :slash if previous is some(:space) or next is some(:space) => {
        level.after_earlier_phrases =
          level.after_earlier_phrases or level.after_earlier_words or in_word
        level.after_earlier_words = false
        level.at_word = level.at_phrase
        in_word = level.at_phrase
      }
      :slash => {
        level.after_earlier_words = level.after_earlier_words or in_word
        in_word = level.at_word
      }
      // A space beside a slash isn't in any form, and one beside a parenthesis is in every phrase.
      :space if previous is some(:slash) or next is some(:slash) => {}
      :space => {
        in_word = false
        level.at_word = false
        level.after_earlier_words = false
        if previous == open { level.at_phrase = false }
        if next == close { level.after_earlier_phrases = false }
      }
      // The s of sb's doesn't join it to anything, so that it can become somebody's.
      :possessive if direction == :backward => in_word = flags[index - 1]
      :possessive | :link => {}
      :in_word => in_word = true
      :other => in_word = false
    }
  }

  flags
}
