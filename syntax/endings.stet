// Reads the hanging endings that can follow a word, as in actor/-tress.

import unicode
import ./attachment { is_best_place }
import ./declared { Declarations, fits_at }
import ./errors { ParseError }
import ./items { Item, Stem, any_has_whole, first_word, holds_all, written_chars }
import ./letters
import ./notation {
  Notation, all_in_an_ending, begin_a_set, declarations_for, declared_for, has_endings,
  is_in_an_ending,
}

// An ending's items without its hyphen, and the offset of the slash before it.
pub data Ending { items: List<Item>, slash_at: Size }

// Whether the items after a slash are an ending. A minus sign or a lone dash doesn't start one.
pub fn is_ending(items: [Item]) -> Bool {
  claim if result {
    items.size > 1 and items[0] is :plain(first) and letters.is_hyphen(first)
  }

  claim if is_plain_ending(items) { result }

  [:plain(hyphen), next, ..] = items else return false
  is_word =
    next.first_char() is some(char) and (letters.is_letter(char) or letters.is_apostrophe(char))
  letters.is_hyphen(hyphen) and (is_word or next is :group(_))
}

// Whether a word is written as a declared ending. That needn't start with a letter.
pub fn is_declared(word: [Item], notation: Notation) -> Bool {
  has_hyphen(word) and declarations_of(without_hyphen(word), notation) is not none
}

// Whether a word is a declared ending that has no hyphen, as in amigo/a. The hyphen of ¨-er counts
// even if it's an exception's.
pub fn is_bare(word: [Item], notation: Notation) -> Bool {
  claim if are_letters(word) {
    result == (declared_for(notation, letters_of(word)) is not none)
  }

  declarations_of(word, notation) is not none and with_umlaut(word) is none
}

// Returns an ending's items, whether or not it was written with a hyphen.
pub fn items_of(word: [Item]) -> List<Item> {
  claim holds_all(result, word)
  claim if is_plain_ending(word) { result == word[1..] }
  claim if are_letters(word) { result == word }

  if has_hyphen(word) { return without_hyphen(word) }

  // With no hyphen to join it to, the scanner may have taken it for an abbreviation.
  (written, rest) = cut_ending(word)
  written.map(item => unexpanded(item)) + rest
}

fn unexpanded(item: Item) -> Item {
  if item is :abbreviation(chars, _) { :protected(chars) } else { item }
}

fn has_hyphen(word: [Item]) -> Bool {
  (word is [:plain(first), ..] and letters.is_hyphen(first))
    or (word is [:plain('¨'), :plain(second), ..] and letters.is_hyphen(second))
}

// The hyphen comes first, or after an umlaut as in ¨-er.
fn without_hyphen(word: [Item]) -> List<Item> {
  require has_hyphen(word)
  claim holds_all(result, word)

  if word[0] is :plain('¨') { word[..1] + word[2..] } else { word[1..] }
}

// Returns the declarations for an ending that's lost its hyphen.
fn declarations_of(items: [Item], notation: Notation) -> read Declarations? {
  claim if are_letters(items) { identical(result, declared_for(notation, letters_of(items))) }
  claim if result is not none {
    every piece: List<Char> {
      if any_has_whole(cut_ending(items).0, piece) { is_in_an_ending(notation, piece) }
    }
  }

  if not has_endings(notation) { return none }  // This is for speed.
  (written, _) = cut_ending(items)
  chars = written_chars(written)
  prove every piece: List<Char> {
    if declared_for(notation, chars) is not none and any_has_whole(written, piece) {
      is_in_an_ending(notation, piece)
    }
  } by {
    if written.first_where(item => item.has_whole(piece)) is some(:protected(run)) {
      all_in_an_ending(notation, chars, run, piece)
    }
  }

  declarations_for(notation, chars)
}

// If the word after a slash is an ending that shared letters can never attach, returns it without
// its hyphen. That's one with an umlaut for the word's stem, as in Haus/-¨er, or in parentheses.
pub fn unattachable(word: [Item]) -> Text? {
  if word is [:group(group), ..] { group.ending } else { with_umlaut(word) }
}

fn with_umlaut(word: [Item]) -> Text? {
  [:plain(first), next, ..] = word else return none
  second = try next.first_char()
  if letters.is_hyphen(first) and second == '¨' { return name_of(word[1..]) }
  if first == '¨' and letters.is_hyphen(second) {
    return "¨" + name_of(word[1..])[second.utf8_size()..]
  }

  none
}

// If the items in some parentheses start like an ending, returns it without its hyphen.
pub fn in_parentheses(items: [Item], notation: Notation) -> Text? {
  word = first_word(items)
  if word is [:plain(_), ..] and starts_with_hyphen_and_letter(word) { return name_of(word[1..]) }
  if is_declared(word, notation) { return name_of(without_hyphen(word)) }
  with_umlaut(word)
}

pub fn starts_with_hyphen_and_letter(items: [Item]) -> Bool {
  items.first()?.first_char() is some(first)
    and letters.is_hyphen(first)
    and one_char_each(items.first_items(2)) is [_, :plain(next), ..]
    and letters.is_letter(next)
}

// A word that starts with a hyphen is a suffix, and the ones after it are too, as in -ise/-ize.
pub fn takes_endings(word: [Item]) -> Bool {
  not (word[0].first_char() is some(first) and letters.is_hyphen(first))
}

// Returns the choices that a word and its endings make.
pub fn attach(word: [Item], endings: [Ending], notation: Notation) -> Stem fails ParseError {
  claim if succeeds {
    keeps_whole(result, word, notation)
      and every ending in endings { keeps_whole(result, ending.items, notation) }
  }

  claim if succeeds and are_letters(word) {
    every ending in endings {
      if are_letters(ending.items) { has_clear_place(word, ending.items, notation) }
    }
  }

  tail_start = start_of_tail(word)
  tail = word[tail_start..]

  // An ending may replace an exception's last letters, but can't reach back over its slash.
  spelled = one_char_each(tail)
  reach = spelled.find_last_where(item => item is :plain('/' | ' ')).map(last => last + 1) else 0

  prove if are_letters(word) { tail_start == 0 and spelled == word and reach == 0 }

  var stem = Stem { head: word[..tail_start], tails: [tail] }
  for done, ending in endings {
    invariant keeps_whole(stem, word, notation)
      and every earlier in endings[..done] { keeps_whole(stem, earlier.items, notation) }

    invariant if are_letters(word) {
      every earlier in endings[..done] {
        if are_letters(earlier.items) { has_clear_place(word, earlier.items, notation) }
      }
    }

    if declarations_of(ending.items, notation) is some(declarations) {
      stem.tails.push(spelled[..reach] + as_declared(spelled[reach..], ending, declarations))
    } else if notation.uses_shared_letters {
      cut = reach + cut_for(spelled[reach..], tail_start > 0 or reach > 0, ending)
      stem.tails.push(spelled[..cut] + ending.items)
    } else {
      fail unattached(ending)
    }
  }

  stem
}

// The tail is what's copied for each ending. That's all of an exception, so that it stays in one
// part. Alternatives aren't copied, since nesting those would double the entry's size at each
// level.
fn start_of_tail(word: [Item]) -> Size {
  last = word.find_last_where(is_barrier) else return 0
  if word[last] is not :protected(_) { return last + 1 }

  // An exception may start with a mark, which has to stay with its letter.
  word[..last + 1].find_last_where(item => not item.needs_a_letter()) else 0
}

// What an ending can't reach back over.
fn is_barrier(item: Item) -> Bool {
  match item {
    :protected(chars) => chars.has('/') or chars.has(' ')
    :abbreviation(_, _) => true
    :group(group) => has_alternatives(group.items)
    :phrases(_) | :word(_) => true
    :plain(_) | :space | :slash(_) => false
  }
}

// Takes protected characters apart, so that an ending can be compared with them.
fn one_char_each(items: [Item]) -> List<Item> {
  claim if are_letters(items) { result == items }

  var spelled = List<Item>()
  for item in items {
    if item is :protected(chars) {
      for char in chars { spelled.push(:plain(char)) }
    } else {
      spelled.push(item)
    }
  }

  spelled
}

pub fn has_alternatives(items: [Item]) -> Bool {
  items.any(item => match item {
    :phrases(_) | :word(_) => true
    :abbreviation(_, wordings) => wordings.size > 1
    :group(group) => has_alternatives(group.items)
    :plain(_) | :protected(_) | :space | :slash(_) => false
  })
}

// Cuts an ending's items into the written ending and the rest.
fn cut_ending(items: [Item]) -> ([Item], [Item]) {
  end = items.find_where(item => ends_the_ending(item)) else items.size
  (items[..end], items[end..])
}

fn ends_the_ending(item: Item) -> Bool {
  if item is :plain(char) { return letters.is_punctuation(char) }
  item is not :protected(_) | :abbreviation(_, _)
}

// Returns what a declared ending makes of the tail. Only required letters are compared.
fn as_declared(tail: [Item], ending: Ending, declarations: Declarations) -> List<Item>
    fails ParseError {
  claim if succeeds { holds_all(result, cut_ending(ending.items).1) }
  claim if succeeds and are_letters(tail) { has_fit(tail, declarations) }
  claim if succeeds {
    every declared.find(_, _, _) returned found { found is not none }
  }

  word = required_chars(tail)
  can_add = tail is [.., :plain(last)] and letters.is_letter(last)
  prove if are_letters(tail) { word == letters_of(tail) }
  fit = declared.find(declarations, word.map(unicode.fold_char), can_add)
    else fail unattached(ending)
  prove fits_at(declarations, word.map(unicode.fold_char), true, fit.place)

  (written, rest) = cut_ending(ending.items)
  new_letters = declared.with_capitals(fit.new_letters, written_chars(written), word[fit.place..])
  cut = if fit.place == word.size { tail.size } else { required_indexes(tail)[fit.place] }
  tail[..cut] + new_letters.char_list().map(char => Item.plain(char)) + rest
}

pub fn unattached(ending: Ending) -> ParseError {
  ParseError { at: ending.slash_at, problem: :unattached_ending(name_of(ending.items)) }
}

fn required_indexes(tail: [Item]) -> List<Size> {
  claim if are_letters(tail) { result.first() == 0 }

  var indexes = List<Size>()
  for index, item in tail {
    if item is :plain(_) { indexes.push(index) }
  }

  indexes
}

// Returns how many of the tail's items stay in front of the ending. Only required letters are
// compared, and something of the word has to stay, or the ending would be a word of its own.
fn cut_for(tail: [Item], has_head: Bool, ending: Ending) -> Size fails ParseError {
  claim if succeeds and not has_head and are_letters(tail) and are_letters(ending.items) {
    has_best_place(tail, ending.items)
  }

  indexes = required_indexes(tail)
  first = if has_head or indexes.first() != 0 { 0 } else { 1 }
  starts_with_letter = ending.items[0].first_char() is some(char) and unicode.is_letter(char)
  found = if starts_with_letter {
    attachment.find(base_letters(tail), first, own_base_letters(ending.items))
  } else {
    :nowhere
  }

  match found {
    :at(place) => indexes[place]
    :nowhere => fail unattached(ending)
    :tied(one, other) => {
      readings = [one, other].map(place => spell(tail[..indexes[place]] + ending.items[..]))
      fail ParseError { at: ending.slash_at, problem: :ambiguous_ending(readings[0], readings[1]) }
    }
  }
}

// Case and accents are ignored, since an ending often changes an accent, as in léger/-ère.
fn base_letters(items: [Item]) -> List<Char> {
  claim if are_letters(items) { result == items.map(item => base_of(item)) }

  required_chars(items).map(letters.base_letter)
}

// The same for an ending. Its punctuation mustn't count, or -s? would do more than shorten horse?.
fn own_base_letters(ending: [Item]) -> List<Char> {
  claim if are_letters(ending) { result == ending.map(item => base_of(item)) }

  before_punctuation(required_chars(ending)).map(letters.base_letter)
}

// An ending's own characters stop at punctuation or a space, even if that's an exception's. The dot
// of col·legi is part of its word.
fn before_punctuation(chars: [Char]) -> [Char] {
  claim if every char in chars { is_only_a_letter(char) } { result == chars }

  for index in 1..chars.size {
    is_in_word = chars[index - 1..] is [before, joiner, after, ..]
      and letters.is_joiner(joiner)
      and letters.is_letter(before)
      and letters.is_letter(after)
    if chars[index] == ' ' or (letters.is_punctuation(chars[index]) and not is_in_word) {
      return chars[..index]
    }
  }

  chars
}

// An ending, as an error message names it.
fn name_of(items: [Item]) -> Text { Text.from_chars(before_punctuation(written_chars(items))) }

// A word without its optional letters, for an error message.
fn spell(items: [Item]) -> Text { Text.from_chars(written_chars(items)) }

fn required_chars(items: [Item]) -> List<Char> {
  claim if are_letters(items) { result.map(char => Item.plain(char)) == items }

  var chars = List<Char>()
  for item in items {
    if item is :plain(char) { chars.push(char) }
    if item is :protected(more) { chars.extend(more) }
  }

  chars
}

// Whether the items have a piece whole, and no declared ending could replace it.
pub spec fn must_stay(items: [Item], piece: [Char], notation: Notation) -> Bool {
  any_has_whole(items, piece) and not is_in_an_ending(notation, piece)
}

pub spec fn keeps_whole(stem: Stem, items: [Item], notation: Notation) -> Bool {
  every piece: List<Char> {
    if must_stay(items, piece, notation) { stem.has_whole(piece) }
  }
}

// Whether the items are a word, a slash and an ending, in plain letters, and the ending has no
// clear place on the word.
pub spec fn is_unclear(items: [Item], notation: Notation) -> Bool {
  slash = items.find_where(item => item is :slash(_)) else return false
  is_unclear_pair(items[..slash], items[slash + 1..], notation)
}

pub spec fn is_unclear_pair(word: [Item], ending: [Item], notation: Notation) -> Bool {
  are_letters(word)
    and ((is_plain_ending(ending) and not has_clear_place(word, ending[1..], notation))
      or (is_plain_bare_ending(word, ending, notation)
        and not has_clear_place(word, ending, notation)))
}

// This leaves out two words that a set starts with, since a set's words stay whole.
spec fn is_plain_bare_ending(word: [Item], ending: [Item], notation: Notation) -> Bool {
  notation.uses_bare_endings
    and are_letters(ending)
    and declared_for(notation, letters_of(ending)) is not none
    and not begin_a_set(notation, letters_of(word), letters_of(ending))
}

// Every ending starts in one of these ways, and no word of plain letters does.
pub spec fn may_hang(items: [Item]) -> Bool {
  items is [:group(_), ..]
    or (items is [:plain(first), ..] and letters.is_hyphen(first))
    or (items is [_, next, ..] and next.first_char() is some(second) and letters.is_hyphen(second))
}

pub spec fn is_plain_ending(items: [Item]) -> Bool {
  items is [:plain(hyphen), ..] and letters.is_hyphen(hyphen) and are_letters(items[1..])
}

pub spec fn has_clear_place(word: [Item], ending: [Item], notation: Notation) -> Bool {
  if declared_for(notation, letters_of(ending)) is some(declarations) {
    return has_fit(word, declarations)
  }

  notation.uses_shared_letters and has_best_place(word, ending)
}

spec fn has_fit(word: [Item], declarations: Declarations) -> Bool {
  any place in 0..=word.size {
    fits_at(declarations, letters_of(word).map(unicode.fold_char), true, place)
  }
}

// The first letter has to stay, so the places start at 1.
spec fn has_best_place(word: [Item], ending: [Item]) -> Bool {
  any place in 1..word.size {
    is_best_place(word.map(item => base_of(item)), 1, ending.map(item => base_of(item)), place)
  }
}

pub spec fn are_letters(items: [Item]) -> Bool {
  items.size > 0 and every item in items { item is :plain(char) and is_only_a_letter(char) }
}

// No letter is any of those other things, but the prover can't look that up in Unicode's tables.
spec fn is_only_a_letter(char: Char) -> Bool {
  letters.is_letter(char)
    and not (char is '/' | ' '
      or letters.is_hyphen(char)
      or letters.is_opening_mark(char)
      or letters.is_closing_mark(char))
}

spec fn letters_of(items: [Item]) -> List<Char> {
  items.map(item => if item is :plain(char) { char } else { ' ' })
}

spec fn base_of(item: Item) -> Char {
  if item is :plain(char) and letters.base_letter(char) returns base { return base }
  ' '
}
