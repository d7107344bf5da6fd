// Finds where an entry's words begin and end, so that only a whole word is taken for an
// abbreviation. It sees through parentheses and slashes: the s of "cat(s)" and the re of
// "(re/un)do" aren't words.

import ./letters

// Both lists have an item for each character.
pub type WordEdges { before: List<Neighbors>, after: List<Neighbors> }

// What may be on one side of a place, in one form or another.
data Neighbors {
  word: Bool = false,           // A word that would take in whatever is there.
  letter: Bool = false,         // A letter of any script.
  joined_letter: Bool = false,  // A joiner, with a letter beyond it.
}

type Direction = forward | backward

// A link, such as a dot or an apostrophe, is only inside a word if there's more of it beyond.
type Kind =
  | opening
  | closing
  | slash
  | space
  | letter
  | unspaced_letter
  | digit_or_hyphen
  | joiner
  | link
  | possessive
  | other

// What may have come before some places in one level of parentheses.
data Level {
  at_opening: Neighbors = Neighbors {},
  at_phrase: Neighbors = Neighbors {},  // Where a spaced slash goes back to.
  at_word: Neighbors = Neighbors {},    // Where a tight slash goes back to.
  after_earlier_phrases: Neighbors = Neighbors {},
  after_earlier_words: Neighbors = Neighbors {},
}

// `ends` is from `protection.protected_ends`.
pub fn WordEdges.new(chars: [Char], ends: [Int]) -> WordEdges {
  kinds = List.filled_by(chars.size, index => kind_of(chars[index..], ends[index] > index))
  WordEdges {
    before: neighbors(kinds, :forward),
    after: neighbors(kinds.reversed(), :backward).reversed(),
  }
}

// Whether the characters from `start` to `end` are a whole word in every form that has them.
pub fn WordEdges.stands_alone(self, chars: [Char], start: Size, end: Size) -> Bool {
  last = chars[start..end].last_where(char => not letters.is_combining(char)) else chars[end - 1]
  not @before[start].take_in(chars[start], @after[start])
    and not @after[end - 1].take_in(last, @before[end - 1])
}

// Whether a character is in one word with these neighbors. `far_side` has its others.
fn Neighbors.take_in(self, char: Char, far_side: Neighbors) -> Bool {
  @word
    or (@letter and letters.is_unspaced_letter(char))
    or (@joined_letter and letters.is_letter(char))
    or (@letter and letters.is_joiner(char) and far_side.letter)
}

fn Neighbors.union(self, other: Neighbors) -> Neighbors {
  Neighbors {
    word: @word or other.word,
    letter: @letter or other.letter,
    joined_letter: @joined_letter or other.joined_letter,
  }
}

fn kind_of(chars: [Char], is_protected: Bool) -> Kind {
  char = chars[0]
  match char {
    '(' | ')' if is_protected => :link
    '/' | ' ' if is_protected => :other
    '(' => :opening
    ')' => :closing
    '/' => :slash
    ' ' => :space
    '.' => :link
    _ if letters.is_apostrophe(char) and chars is [_, 's' | 'S', ..] => :possessive
    _ if letters.is_apostrophe(char) => :link
    _ if letters.continues_word(char) => :letter
    _ if letters.is_letter(char) => :unspaced_letter
    _ if letters.is_digit(char) or letters.is_hyphen(char) => :digit_or_hyphen
    _ if letters.is_joiner(char) => :joiner
    else => :other
  }
}

// For each character, returns what may be behind it when it's reached.
fn neighbors(kinds: [Kind], direction: Direction) -> List<Neighbors> {
  (open, close) = if direction == :forward {
    (Kind.opening, Kind.closing)
  } else {
    (Kind.closing, Kind.opening)
  }

  nothing = Neighbors {}
  var found = List<Neighbors>(), behind = nothing, level = Level {}, outer_levels = List<Level>()
  for index, kind in kinds {
    found.push(behind)
    previous = kinds.get(index - 1)
    next = kinds.get(index + 1)
    match kind {
      :opening | :closing if kind == open => {
        outer_levels.push(level)
        level = Level { at_opening: behind, at_phrase: behind, at_word: behind }
      }
      :opening | :closing => {
        behind = behind
          .union(level.at_opening)
          .union(level.after_earlier_phrases)
          .union(level.after_earlier_words)
        level = outer_levels.pop() else Level {}
      }
      :slash if previous is some(:space) or next is some(:space) => {
        level.after_earlier_phrases =
          level.after_earlier_phrases.union(level.after_earlier_words).union(behind)
        level.after_earlier_words = nothing
        level.at_word = level.at_phrase
        behind = level.at_phrase
      }
      :slash => {
        level.after_earlier_words = level.after_earlier_words.union(behind)
        behind = level.at_word
      }
      // A space beside a slash isn't in any form, and one beside a parenthesis is in every phrase.
      :space if previous is some(:slash) or next is some(:slash) => {}
      :space => {
        behind = nothing
        level.at_word = nothing
        level.after_earlier_words = nothing
        if previous == open { level.at_phrase = nothing }
        if next == close { level.after_earlier_phrases = nothing }
      }
      // The s of sb's doesn't join it to anything, so that it can become somebody's.
      :possessive if direction == :backward => behind = Neighbors {
        word: found[index - 1].take_in('s', nothing),
      }
      :possessive | :link => behind = Neighbors { word: behind.word }
      :letter => behind = Neighbors { word: true, letter: true }
      :unspaced_letter => behind = Neighbors { letter: true }
      :digit_or_hyphen => behind = Neighbors { word: true }
      :joiner => behind = Neighbors { joined_letter: behind.letter }
      :other => behind = nothing
    }
  }

  found
}
