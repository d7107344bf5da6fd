// Gives a text the form that it's searched in. Entries, exceptions and abbreviations all go through
// this, so that what's declared is found however either was typed.

import unicode

// `at` is a byte offset in the text that was given. For a letter, it's that of the word.
pub data Character { char: Char, at: Size }

// Puts the text in NFC, with one space for each run of whitespace and none at either end. It goes a
// word at a time, since NFC would otherwise move the offsets.
pub fn normalize(text: Str) -> List<Character> {
  var characters = List<Character>(), word_start = 0
  characters.reserve(text.size)
  for (at, char) in unicode.char_indices(text) {
    if not ends_word(char) { continue }
    add_word(edit characters, text[word_start..at], word_start)
    word_start = at + char.utf8_size()
    if not char.is_space() {
      characters.push(Character { char, at })
    } else if characters.last() is some(last) and last.char != ' ' {
      characters.push(Character { char: ' ', at })
    }
  }

  add_word(edit characters, text[word_start..], word_start)
  if characters.last() is some(last) and last.char == ' ' { characters.pop() }
  characters
}

// The same, without the offsets.
pub fn normal_chars(text: Str) -> List<Char> { normalize(text).map(character => character.char) }

pub fn ends_word(char: Char) -> Bool { char is '(' | ')' | '/' or char.is_space() }

fn add_word(edit characters: List<Character>, word: Str, at: Size) {
  for char in unicode.nfc(word).chars { characters.push(Character { char, at }) }
}

// A text's characters, as the scanner and the notation see them.
pub spec fn normalized(text: Str) -> List<Char> {
  if normalize(text) returns characters { return characters.map(character => character.char) }
  []
}
