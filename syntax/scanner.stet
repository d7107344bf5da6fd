// Turns an entry's text into tokens.

import unicode
import ./errors { ParseError }
import ./letters
import ./notation { Notation, expansion_at, protected_ends }
import ./tree { Part, add_part }
import ./word_edges { WordEdges }

// What a phrase is made of. Protected characters are an exception or a fraction, or several that
// overlap. They have no special meaning, and are one item so that nothing can come between them.
// The parser adds the groups, which are what it found in parentheses.
pub type Item =
  | plain(Char)
  | protected(List<Char>)
  | space
  | slash(Size)
  | abbreviation(List<Text>)
  | group(List<Part>)

// The numbers here and in a slash are byte offsets, for error messages.
pub type Token = open(Size) | close(Size) | item(Item)

pub fn Item.first_char(self) -> Char? {
  match self {
    :plain(char) => char
    :protected(chars) => chars.first()
    else => none
  }
}

// Converts items whose slashes have all been dealt with.
pub fn to_parts(items: [Item]) -> List<Part> {
  var parts = List<Part>()
  for item in items {
    add_part(edit parts, match item {
      :plain(char) => :required("{char}")
      :protected(chars) => :required(Text.from_chars(chars))
      :space => :required(" ")
      :abbreviation([only]) => :required(only)
      :abbreviation(wordings) => :alternatives(wordings.map(wording => [Part.required(wording)]))
      :group(inner) => :optional(inner)
      :slash(_) => panic("a slash was left in a word")
    })
  }

  parts
}

// `at` is a byte offset in the text that was given. For a letter, it's that of the word.
data Character { char: Char, at: Size }

pub fn scan(text: Str, notation: Notation) -> List<Token> fails ParseError {
  characters = normalize(text)
  chars = characters.map(character => character.char)
  ends = protected_ends(notation, chars)
  edges = WordEdges.new(chars)

  var tokens = List<Token>(), index = 0
  while index < characters.size {
    if expansion_at(notation, chars, index, ends, edges) is some(expansion) {
      tokens.push(:item(:abbreviation(expansion.wordings)))
      index = expansion.end
    } else if ends[index] > index {
      end = end_of_overlaps(ends, index)
      tokens.push(:item(:protected(chars[index..end])))
      index = end
    } else {
      tokens.push(characters[index].token())
      index += 1
    }
  }

  tokens
}

// Returns the first place after `start` that no exception or fraction goes across.
fn end_of_overlaps(ends: [Int], start: Size) -> Size {
  var end = start + 1
  while ends[end - 1] > end { end += 1 }
  end
}

fn Character.token(self) -> Token {
  match @char {
    '(' => :open(@at)
    ')' => :close(@at)
    '/' => :item(:slash(@at))
    ' ' => :item(:space)
    else => :item(:plain(@char))
  }
}

// Puts the text in NFC, with one space for each run of whitespace and none at either end. It goes a
// word at a time, since NFC would otherwise move the offsets.
fn normalize(text: Str) -> List<Character> fails ParseError {
  var characters = List<Character>(), word_start = 0
  for (at, char) in unicode.char_indices(text) {
    if not (char is '(' | ')' | '/' or char.is_space()) { continue }
    add_word(edit characters, text[word_start..at], word_start)
    word_start = at + char.utf8_size()
    if not char.is_space() {
      characters.push(Character { char, at })
    } else if characters.last() is some(last) and last.char != ' ' {
      characters.push(Character { char: ' ', at })
    }
  }

  add_word(edit characters, text[word_start..], word_start)
  if characters.last() is some(last) and last.char == ' ' { characters.pop() }
  characters
}

fn add_word(edit characters: List<Character>, word: Str, at: Size) fails ParseError {
  chars = unicode.nfc(word).char_list()
  if letters.starts_detached(chars) { fail ParseError { at, problem: :detached_accent } }

  for char in chars { characters.push(Character { char, at }) }
}
