// Recognizes the hanging endings that can follow a word, as in actor/-tress.

import ./declared { Declarations }
import ./items { Item, any_has_whole, first_word, holds_all, written_chars }
import ./letters
import ./notation {
  Notation, all_in_an_ending, declarations_for, declared_for, has_endings, is_in_an_ending,
}

// An ending's items without its hyphen, and the offset of the slash before it.
pub data Ending { items: List<Item>, slash_at: Size }

// Whether the items after a slash are an ending. A minus sign or a lone dash doesn't start one.
pub fn is_ending(items: [Item]) -> Bool {
  claim if result {
    items.size > 1 and items[0] is :plain(first) and letters.is_hyphen(first)
  }

  claim if is_plain_ending(items) { result }

  [:plain(hyphen), next, ..] = items else return false
  is_word =
    next.first_char() is some(char) and (letters.is_letter(char) or letters.is_apostrophe(char))
  letters.is_hyphen(hyphen) and (is_word or next is :group(_))
}

// Whether a word is written as a declared ending. That needn't start with a letter.
pub fn is_declared(word: [Item], notation: Notation) -> Bool {
  has_hyphen(word) and declarations_of(without_hyphen(word), notation) is not none
}

// Whether a word is a declared ending that has no hyphen, as in amigo/a. The hyphen of ¨-er counts
// even if it's an exception's.
pub fn is_bare(word: [Item], notation: Notation) -> Bool {
  claim if are_letters(word) {
    result == (declared_for(notation, letters_of(word)) is not none)
  }

  declarations_of(word, notation) is not none and with_umlaut(word) is none
}

// Returns an ending's items, whether or not it was written with a hyphen.
pub fn items_of(word: [Item]) -> List<Item> {
  claim holds_all(result, word)
  claim if is_plain_ending(word) { result == word[1..] }
  claim if are_letters(word) { result == word }

  if has_hyphen(word) { return without_hyphen(word) }

  // With no hyphen to join it to, the scanner may have taken it for an abbreviation.
  (written, rest) = cut_ending(word)
  written.map(item => unexpanded(item)) + rest
}

fn unexpanded(item: Item) -> Item {
  if item is :abbreviation(chars, _) { :protected(chars) } else { item }
}

fn has_hyphen(word: [Item]) -> Bool {
  (word is [:plain(first), ..] and letters.is_hyphen(first))
    or (word is [:plain('¨'), :plain(second), ..] and letters.is_hyphen(second))
}

// The hyphen comes first, or after an umlaut as in ¨-er.
fn without_hyphen(word: [Item]) -> List<Item> {
  require has_hyphen(word)
  claim holds_all(result, word)

  if word[0] is :plain('¨') { word[..1] + word[2..] } else { word[1..] }
}

// Returns the declarations for an ending that's lost its hyphen.
pub fn declarations_of(items: [Item], notation: Notation) -> read Declarations? {
  claim if are_letters(items) { identical(result, declared_for(notation, letters_of(items))) }
  claim if result is not none {
    every piece: List<Char> {
      if any_has_whole(cut_ending(items).0, piece) { is_in_an_ending(notation, piece) }
    }
  }

  if not has_endings(notation) { return none }  // This is for speed.
  (written, _) = cut_ending(items)
  chars = written_chars(written)
  prove every piece: List<Char> {
    if declared_for(notation, chars) is not none and any_has_whole(written, piece) {
      is_in_an_ending(notation, piece)
    }
  } by {
    if written.first_where(item => item.has_whole(piece)) is some(:protected(run)) {
      all_in_an_ending(notation, chars, run, piece)
    }
  }

  declarations_for(notation, chars)
}

// If the word after a slash is an ending that shared letters can never attach, returns it without
// its hyphen. That's one with an umlaut for the word's stem, as in Haus/-¨er, or in parentheses.
pub fn unattachable(word: [Item]) -> Text? {
  if word is [:group(group), ..] { group.ending } else { with_umlaut(word) }
}

fn with_umlaut(word: [Item]) -> Text? {
  [:plain(first), next, ..] = word else return none
  second = try next.first_char()
  if letters.is_hyphen(first) and second == '¨' { return name_of(word[1..]) }
  if first == '¨' and letters.is_hyphen(second) {
    return "¨" + name_of(word[1..])[second.utf8_size()..]
  }

  none
}

// If the items in some parentheses start like an ending, returns it without its hyphen.
pub fn in_parentheses(items: [Item], notation: Notation) -> Text? {
  word = first_word(items)
  if word is [:plain(_), ..] and starts_with_hyphen_and_letter(word) { return name_of(word[1..]) }
  if is_declared(word, notation) { return name_of(without_hyphen(word)) }
  with_umlaut(word)
}

pub fn starts_with_hyphen_and_letter(items: [Item]) -> Bool {
  items.first()?.first_char() is some(first)
    and letters.is_hyphen(first)
    and one_char_each(items.first_items(2)) is [_, :plain(next), ..]
    and letters.is_letter(next)
}

// A word that starts with a hyphen is a suffix, and the ones after it are too, as in -ise/-ize.
pub fn takes_endings(word: [Item]) -> Bool {
  not (word[0].first_char() is some(first) and letters.is_hyphen(first))
}

// Takes protected characters apart, so that an ending can be compared with them.
pub fn one_char_each(items: [Item]) -> List<Item> {
  claim if are_letters(items) { result == items }

  var spelled = List<Item>()
  for item in items {
    if item is :protected(chars) {
      for char in chars { spelled.push(:plain(char)) }
    } else {
      spelled.push(item)
    }
  }

  spelled
}

// Cuts an ending's items into the written ending and the rest.
pub fn cut_ending(items: [Item]) -> ([Item], [Item]) {
  end = items.find_where(item => ends_the_ending(item)) else items.size
  (items[..end], items[end..])
}

fn ends_the_ending(item: Item) -> Bool {
  if item is :plain(char) { return letters.is_punctuation(char) }
  item is not :protected(_) | :abbreviation(_, _)
}

// An ending's own characters stop at punctuation or a space, even if that's an exception's. The dot
// of col·legi is part of its word.
pub fn before_punctuation(chars: [Char]) -> [Char] {
  claim if every char in chars { is_only_a_letter(char) } { result == chars }

  for index in 1..chars.size {
    is_in_word = chars[index - 1..] is [before, joiner, after, ..]
      and letters.is_joiner(joiner)
      and letters.is_letter(before)
      and letters.is_letter(after)
    if chars[index] == ' ' or (letters.is_punctuation(chars[index]) and not is_in_word) {
      return chars[..index]
    }
  }

  chars
}

// An ending, as an error message names it.
pub fn name_of(items: [Item]) -> Text { Text.from_chars(before_punctuation(written_chars(items))) }

// Every ending starts in one of these ways, and no word of plain letters does.
pub spec fn may_hang(items: [Item]) -> Bool {
  items is [:group(_), ..]
    or (items is [:plain(first), ..] and letters.is_hyphen(first))
    or (items is [_, next, ..] and next.first_char() is some(second) and letters.is_hyphen(second))
}

pub spec fn is_plain_ending(items: [Item]) -> Bool {
  items is [:plain(hyphen), ..] and letters.is_hyphen(hyphen) and are_letters(items[1..])
}

pub spec fn are_letters(items: [Item]) -> Bool {
  items.size > 0 and every item in items { item is :plain(char) and is_only_a_letter(char) }
}

// No letter is any of those other things, but the prover can't look that up in Unicode's tables.
spec fn is_only_a_letter(char: Char) -> Bool {
  letters.is_letter(char)
    and not (char is '/' | ' '
      or letters.is_hyphen(char)
      or letters.is_opening_mark(char)
      or letters.is_closing_mark(char))
}

pub spec fn letters_of(items: [Item]) -> List<Char> {
  items.map(item => if item is :plain(char) { char } else { ' ' })
}
