// Turns an entry's text into tokens.

import unicode
import ./chars { includes }
import ./errors { ParseError }
import ./items { Item }
import ./letters
import ./notation { Notation }
import ./protection {
  covers, expansion_at, is_abbreviated, is_abbreviation, is_protected, protected_ends,
}
import ./word_edges { WordEdges }

// The numbers are byte offsets, for error messages.
pub type Token = open(Size) | close(Size) | item(Item)

// `at` is a byte offset in the text that was given. For a letter, it's that of the word.
data Character { char: Char, at: Size }

pub fn scan(text: Str, notation: Notation) -> List<Token> fails ParseError {
  claim if succeeds {
    are_kept_up_to(notation, normalized(text), normalized(text).size, result)
  }

  characters = normalize(text)
  chars = characters.map(character => character.char)
  ends = protected_ends(notation, chars)
  edges = WordEdges.new(chars, ends)

  var tokens = List<Token>(), index = 0
  while index < characters.size {
    spec start = index
    spec before = tokens
    if expansion_at(notation, chars, index, ends, edges) is some(expansion) {
      tokens.push(:item(:abbreviation(chars[index..expansion.end], expansion.wordings)))
      index = expansion.end
    } else if ends[index] > index {
      end = end_of_overlaps(ends, index)
      tokens.push(:item(:protected(chars[index..end])))
      index = end
    } else {
      tokens.push(characters[index].token())
      index += 1
    }

    proof one_more_token(notation, chars, ends, start, index, before, tokens[tokens.size - 1])
  }

  tokens
}

// Returns the first place after `start` that no exception or fraction goes across.
fn end_of_overlaps(ends: [Int], start: Size) -> Size {
  claim start < result <= ends.size and ends[result - 1] <= result

  var end = start + 1
  while ends[end - 1] > end { end += 1 }
  end
}

fn Character.token(self) -> Token {
  match @char {
    '(' => :open(@at)
    ')' => :close(@at)
    '/' => :item(:slash(@at))
    ' ' => :item(:space)
    else => :item(:plain(@char))
  }
}

// Puts the text in NFC, with one space for each run of whitespace and none at either end. It goes a
// word at a time, since NFC would otherwise move the offsets.
fn normalize(text: Str) -> List<Character> fails ParseError {
  var characters = List<Character>(), word_start = 0
  for (at, char) in unicode.char_indices(text) {
    if not (char is '(' | ')' | '/' or char.is_space()) { continue }
    add_word(edit characters, text[word_start..at], word_start)
    word_start = at + char.utf8_size()
    if not char.is_space() {
      characters.push(Character { char, at })
    } else if characters.last() is some(last) and last.char != ' ' {
      characters.push(Character { char: ' ', at })
    }
  }

  add_word(edit characters, text[word_start..], word_start)
  if characters.last() is some(last) and last.char == ' ' { characters.pop() }
  characters
}

fn add_word(edit characters: List<Character>, word: Str, at: Size) fails ParseError {
  chars = unicode.nfc(word).char_list()
  if letters.starts_detached(chars) { fail ParseError { at, problem: :detached_accent } }

  for char in chars { characters.push(Character { char, at }) }
}

// An entry's characters, as the scanner sees them.
pub spec fn normalized(text: Str) -> List<Char> {
  if normalize(text) returns characters { return characters.map(character => character.char) }
  []
}

pub spec fn token_has_whole(tokens: [Token], piece: [Char]) -> Bool {
  any token in tokens { token is :item(item) and item.has_whole(piece) }
}

// Whether each exception or fraction that starts before `limit` is in one token.
pub spec fn are_kept_up_to(notation: Notation, chars: [Char], limit: Int, tokens: [Token]) -> Bool {
  every start in 0..limit {
    every end in 0..=chars.size {
      if is_protected(notation, chars, start, end) {
        token_has_whole(tokens, chars[start..end]) or is_abbreviated(notation, chars, start, end)
      }
    }
  }
}

proof fn one_more_token(
  notation: Notation,
  chars: [Char],
  ends: [Int],
  from: Int,
  to: Int,
  tokens: [Token],
  token: Token,
) {
  require 0 <= from < to <= chars.size,
    ends.size == chars.size,
    are_kept_up_to(notation, chars, from, tokens)
  require every start in 0..to { covers(notation, chars, start, ends[to - 1]) }, ends[to - 1] <= to
  require (to == from + 1 and ends[from] <= from)
    or (token is :item(:protected(run)) and run == chars[from..to])
    or is_abbreviation(notation, chars[from..to])
  claim are_kept_up_to(notation, chars, to, tokens + [token])

  prove every start in from..to {
    every end in 0..=chars.size {
      if is_protected(notation, chars, start, end) {
        token_has_whole([token], chars[start..end]) or is_abbreviated(notation, chars, start, end)
      }
    }
  } by {
    prove includes(chars[from..to], chars[start..end])
  }
}
