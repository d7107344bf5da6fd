// Turns an entry's text into tokens.

import ./chars { includes }
import ./errors { ParseError }
import ./items { Item }
import ./letters
import ./normalization { Character, normalize, normalized }
import ./notation { Notation }
import ./protection {
  covers, expansion_at, is_abbreviated, is_abbreviation, is_protected, protected_ends,
}
import ./word_edges { WordEdges }

// The numbers are byte offsets, for error messages.
pub type Token = open(Size) | close(Size) | item(Item)

pub fn scan(text: Str, notation: Notation) -> List<Token> fails ParseError {
  claim if succeeds {
    are_kept_up_to(notation, normalized(text), normalized(text).size, result)
  }

  characters = normalize(text)
  chars = characters.map(character => character.char)
  if find_detached_accent(chars) is some(index) {
    fail ParseError { at: characters[index].at, problem: :detached_accent }
  }

  ends = protected_ends(notation, chars)
  edges = WordEdges.new(chars, ends)

  var tokens = List<Token>(), index = 0
  while index < characters.size {
    spec start = index
    spec before = tokens
    if expansion_at(notation, chars, index, ends, edges) is some(expansion) {
      tokens.push(:item(:abbreviation(chars[index..expansion.end], expansion.wordings)))
      index = expansion.end
    } else if ends[index] > index {
      end = end_of_overlaps(ends, index)
      tokens.push(:item(:protected(chars[index..end])))
      index = end
    } else {
      tokens.push(token_for(characters[index]))
      index += 1
    }

    proof one_more_token(notation, chars, ends, start, index, before, tokens[tokens.size - 1])
  }

  tokens
}

// Returns the start of the first word that's cut off from the letter that it belongs on.
fn find_detached_accent(chars: [Char]) -> Size? {
  for index in 0..chars.size {
    starts_word = index == 0 or normalization.ends_word(chars[index - 1])
    if starts_word and letters.starts_detached(chars[index..]) { return index }
  }

  none
}

// Returns the first place after `start` that no exception or fraction goes across.
fn end_of_overlaps(ends: [Int], start: Size) -> Size {
  claim start < result <= ends.size and ends[result - 1] <= result

  var end = start + 1
  while ends[end - 1] > end { end += 1 }
  end
}

fn token_for(character: Character) -> Token {
  Character { char, at } = character
  match char {
    '(' => :open(at)
    ')' => :close(at)
    '/' => :item(:slash(at))
    ' ' => :item(:space)
    else => :item(:plain(char))
  }
}

pub spec fn token_has_whole(tokens: [Token], piece: [Char]) -> Bool {
  any token in tokens { token is :item(item) and item.has_whole(piece) }
}

// Whether each exception or fraction that starts before `limit` is in one token.
pub spec fn are_kept_up_to(notation: Notation, chars: [Char], limit: Int, tokens: [Token]) -> Bool {
  every start in 0..limit {
    every end in 0..=chars.size {
      if is_protected(notation, chars, start, end) {
        token_has_whole(tokens, chars[start..end]) or is_abbreviated(notation, chars, start, end)
      }
    }
  }
}

proof fn one_more_token(
  notation: Notation,
  chars: [Char],
  ends: [Int],
  from: Int,
  to: Int,
  tokens: [Token],
  token: Token,
) {
  require 0 <= from < to <= chars.size,
    ends.size == chars.size,
    are_kept_up_to(notation, chars, from, tokens)
  require every start in 0..to { covers(notation, chars, start, ends[to - 1]) }, ends[to - 1] <= to
  require (to == from + 1 and ends[from] <= from)
    or (token is :item(:protected(run)) and run == chars[from..to])
    or is_abbreviation(notation, chars[from..to])
  claim are_kept_up_to(notation, chars, to, tokens + [token])

  prove every start in from..to {
    every end in 0..=chars.size {
      if is_protected(notation, chars, start, end) {
        token_has_whole([token], chars[start..end]) or is_abbreviated(notation, chars, start, end)
      }
    }
  } by {
    prove includes(chars[from..to], chars[start..end])
  }
}
