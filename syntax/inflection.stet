// Attaches endings to their word, as they were declared or by the letters that they share.

import unicode
import ./attachment { is_best_place }
import ./declared { Declarations, fits_at }
import ./endings {
  Ending, are_letters, cut_ending, declarations_of, is_plain_ending, letters_of, name_of,
  one_char_each, own_chars,
}
import ./errors { ParseError }
import ./items { Item, Stem, any_has_whole, holds_all, written_chars }
import ./letters
import ./notation { Notation, begin_a_set, declared_for, is_in_an_ending }

// A word that's ready for endings. Its head is what its choices share, and its tail is the rest.
pub type Base {
  pub readonly word: [Item],
  tail_start: Size,
  spelled: List<Item>,  // The tail, a character at a time.
  reach: Size,          // How much of that no ending can replace.
} where tail_start <= word.size
  claim if are_letters(@word) { @tail_start == 0 and @spelled == @word and @reach == 0 }

pub fn Base.new(word: [Item]) -> Base {
  claim result.word == word

  tail_start = start_of_tail(word)

  // An ending may replace an exception's last letters, but can't reach back over its slash.
  spelled = one_char_each(word[tail_start..])
  reach = spelled.find_last_where(item => item is :plain('/' | ' ')).map(last => last + 1) else 0
  Base { word, tail_start, spelled, reach }
}

pub fn Base.head(self) -> [Item] { @word[..@tail_start] }
pub fn Base.tail(self) -> [Item] { @word[@tail_start..] }

// Returns what an ending makes of the tail.
pub fn Base.tail_with(self, ending: Ending, notation: Notation) -> List<Item> fails ParseError {
  claim if succeeds {
    every piece: List<Char> {
      if must_stay(ending.items, piece, notation) { any_has_whole(result, piece) }
    }
  }

  claim if succeeds and are_letters(@word) and are_letters(ending.items) {
    has_clear_place(@word, ending.items, notation)
  }

  claim if succeeds {
    (every attachment.find(_, _, _) returned found { found is :at(_) })
      and every declared.find(_, _, _) returned found { found is not none }
  }

  if declarations_of(ending.items, notation) is some(declarations) {
    return @spelled[..@reach] + as_declared(@spelled[@reach..], ending, declarations)
  }

  if not notation.uses_shared_letters { fail unattached(ending) }
  cut = @reach + cut_for(@spelled[@reach..], @tail_start > 0 or @reach > 0, ending)
  @spelled[..cut] + ending.items
}

// The tail is what's copied for each ending. That's all of an exception, so that it stays in one
// part. Alternatives aren't copied, since nesting those would double the entry's size at each
// level.
fn start_of_tail(word: [Item]) -> Size {
  last = word.find_last_where(is_barrier) else return 0
  if word[last] is not :protected(_) { return last + 1 }

  // An exception may start with a diacritic, which has to stay with its letter.
  word[..last + 1].find_last_where(item => not item.needs_a_letter()) else 0
}

// What an ending can't reach back over.
fn is_barrier(item: Item) -> Bool {
  match item {
    :protected(chars) => chars.has('/') or chars.has(' ')
    :abbreviation(_, _) => true
    :group(group) => has_alternatives(group.items)
    :phrases(_) | :word(_) => true
    :plain(_) | :space | :slash(_) => false
  }
}

pub fn has_alternatives(items: [Item]) -> Bool {
  items.any(item => match item {
    :phrases(_) | :word(_) => true
    :abbreviation(_, wordings) => wordings.size > 1
    :group(group) => has_alternatives(group.items)
    :plain(_) | :protected(_) | :space | :slash(_) => false
  })
}

// Returns what a declared ending makes of the tail. Only required letters are compared.
fn as_declared(tail: [Item], ending: Ending, declarations: Declarations) -> List<Item>
    fails ParseError {
  claim if succeeds { holds_all(result, cut_ending(ending.items).1) }
  claim if succeeds and are_letters(tail) { has_fit(tail, declarations) }
  claim if succeeds {
    every declared.find(_, _, _) returned found { found is not none }
  }

  word = required_chars(tail)
  can_add = tail is [.., :plain(last)] and letters.is_letter(last)
  prove if are_letters(tail) { word == letters_of(tail) }
  fit = declared.find(declarations, word.map(unicode.fold_char), can_add)
    else fail unattached(ending)
  prove fits_at(declarations, word.map(unicode.fold_char), true, fit.place)

  (written, rest) = cut_ending(ending.items)
  new_letters = declared.with_capitals(fit.new_letters, written_chars(written), word[fit.place..])
  cut = if fit.place == word.size { tail.size } else { required_indexes(tail)[fit.place] }
  tail[..cut] + new_letters.char_list().map(char => Item.plain(char)) + rest
}

pub fn unattached(ending: Ending) -> ParseError {
  ParseError { at: ending.slash_at, problem: :unattached_ending(name_of(ending)) }
}

fn required_indexes(tail: [Item]) -> List<Size> {
  claim if are_letters(tail) { result.first() == 0 }

  var indexes = List<Size>()
  for index, item in tail {
    if item is :plain(_) { indexes.push(index) }
  }

  indexes
}

// Returns how many of the tail's items stay in front of the ending. Only required letters are
// compared, and something of the word has to stay, or the ending would be a word of its own.
fn cut_for(tail: [Item], has_head: Bool, ending: Ending) -> Size fails ParseError {
  claim if succeeds and not has_head and are_letters(tail) and are_letters(ending.items) {
    has_best_place(tail, ending.items)
  }

  indexes = required_indexes(tail)
  first = if has_head or indexes.first() != 0 { 0 } else { 1 }
  starts_with_letter = ending.items[0].first_char() is some(char) and unicode.is_letter(char)
  found = if starts_with_letter {
    attachment.find(base_letters(tail), first, own_base_letters(ending.items))
  } else {
    :nowhere
  }

  match found {
    :at(place) => indexes[place]
    :nowhere => fail unattached(ending)
    :tied(one, other) => {
      readings = [one, other].map(place => spell(tail[..indexes[place]] + ending.items[..]))
      fail ParseError { at: ending.slash_at, problem: :ambiguous_ending(readings[0], readings[1]) }
    }
  }
}

// Case and accents are ignored, since an ending often changes an accent, as in léger/-ère.
fn base_letters(items: [Item]) -> List<Char> {
  claim if are_letters(items) { result == items.map(item => base_of(item)) }

  required_chars(items).map(letters.base_letter)
}

// The same for an ending. Its punctuation mustn't count, or -s? would do more than shorten horse?.
fn own_base_letters(ending: [Item]) -> List<Char> {
  claim if are_letters(ending) { result == ending.map(item => base_of(item)) }

  own_chars(required_chars(ending)).map(letters.base_letter)
}

// A word without its optional letters, for an error message.
fn spell(items: [Item]) -> Text { Text.from_chars(written_chars(items)) }

fn required_chars(items: [Item]) -> List<Char> {
  claim if are_letters(items) { result.map(char => Item.plain(char)) == items }

  var chars = List<Char>()
  for item in items {
    if item is :plain(char) { chars.push(char) }
    if item is :protected(more) { chars.extend(more) }
  }

  chars
}

// Whether the items have a piece whole, and no declared ending could replace it.
pub spec fn must_stay(items: [Item], piece: [Char], notation: Notation) -> Bool {
  any_has_whole(items, piece) and not is_in_an_ending(notation, piece)
}

pub spec fn keeps_whole(stem: Stem, items: [Item], notation: Notation) -> Bool {
  every piece: List<Char> {
    if must_stay(items, piece, notation) { stem.has_whole(piece) }
  }
}

// Whether the items are a word, a slash and an ending, in plain letters, and the ending has no
// clear place on the word.
pub spec fn is_unclear(items: [Item], notation: Notation) -> Bool {
  slash = items.find_where(item => item is :slash(_)) else return false
  is_unclear_pair(items[..slash], items[slash + 1..], notation)
}

pub spec fn is_unclear_pair(word: [Item], ending: [Item], notation: Notation) -> Bool {
  are_letters(word)
    and ((is_plain_ending(ending) and not has_clear_place(word, ending[1..], notation))
      or (is_plain_bare_ending(word, ending, notation)
        and not has_clear_place(word, ending, notation)))
}

// This leaves out two words that a set starts with, since a set's words stay whole.
spec fn is_plain_bare_ending(word: [Item], ending: [Item], notation: Notation) -> Bool {
  notation.uses_bare_endings
    and are_letters(ending)
    and declared_for(notation, letters_of(ending)) is not none
    and not begin_a_set(notation, letters_of(word), letters_of(ending))
}

pub spec fn has_clear_place(word: [Item], ending: [Item], notation: Notation) -> Bool {
  if declared_for(notation, letters_of(ending)) is some(declarations) {
    return has_fit(word, declarations)
  }

  notation.uses_shared_letters and has_best_place(word, ending)
}

spec fn has_fit(word: [Item], declarations: Declarations) -> Bool {
  any place in 0..=word.size {
    fits_at(declarations, letters_of(word).map(unicode.fold_char), true, place)
  }
}

// The first letter has to stay, so the places start at 1.
spec fn has_best_place(word: [Item], ending: [Item]) -> Bool {
  any place in 1..word.size {
    is_best_place(word.map(item => base_of(item)), 1, ending.map(item => base_of(item)), place)
  }
}

spec fn base_of(item: Item) -> Char {
  if item is :plain(char) and letters.base_letter(char) returns base { return base }
  ' '
}
