// Recognizes the hanging endings that can follow a word, as in actor/-tress. All the rules for how
// one is written are here: what makes it an ending, where its hyphen is, and where it stops.

import ./declared { Declarations }
import ./items { Item, any_has_whole, first_word, holds_all, written_chars }
import ./letters
import ./notation {
  Notation, all_in_an_ending, declarations_for, declared_for, has_endings, is_in_an_ending,
}

// An ending's items without its hyphen, and the offset of the slash before it.
pub data Ending { items: List<Item>, slash_at: Size }

// What a word after a slash is written as.
pub type Kind =
  | hyphenated  // An ending whether or not it's declared, such as -tress, -'s or -(t)ress.
  | declared  // One that attaches only because it's declared, such as -*in, -¨er or a bare a.
  | unattachable(Text)  // The name of one in parentheses, or of an undeclared one with an umlaut.
  | whole_word  // Anything else, including -5 and a lone dash.

pub fn kind_of(word: [Item], notation: Notation, allows_bare: Bool) -> Kind {
  claim if result != :whole_word and not allows_bare { may_hang(word) }
  claim if is_plain_ending(word) { result == :hyphenated }
  claim if result == :hyphenated { word is [:plain(first), _, ..] and letters.is_hyphen(first) }

  claim if are_letters(word) {
    (result == :declared) == (allows_bare and declared_for(notation, letters_of(word)) is not none)
  }

  if word is [:group(group), ..] and group.ending is some(name) { return :unattachable(name) }
  hyphen = hyphen_of(word) else {
    is_bare = allows_bare and declarations_of(word, notation) is not none
    return if is_bare { :declared } else { :whole_word }
  }

  if hyphen.index == 0 and word is [_, next, ..] and can_start_an_ending(next) {
    return :hyphenated
  }

  if is_declared_ending(word, notation) { return :declared }
  if hyphen.has_umlaut { :unattachable(name_without(hyphen, word)) } else { :whole_word }
}

pub fn Kind.attaches(self) -> Bool { self is :hyphenated | :declared }

// Whether a spaced slash can join a word of this kind to the one before it.
pub fn Kind.can_hang(self, last_word_takes_endings: Bool) -> Bool {
  match self {
    :hyphenated => true
    :declared | :unattachable(_) => last_word_takes_endings
    :whole_word => false
  }
}

// If the items in some parentheses start like an ending, returns its name. In here an undeclared
// one needs a letter or an umlaut after its hyphen, so (-'s) is a whole word.
pub fn in_parentheses(items: [Item], notation: Notation) -> Text? {
  word = first_word(items)
  hyphen = try hyphen_of(word)
  is_ending =
    hyphen.has_umlaut or starts_with_hyphen_and_letter(word) or is_declared_ending(word, notation)
  if is_ending { name_without(hyphen, word) } else { none }
}

fn can_start_an_ending(item: Item) -> Bool {
  item is :group(_)
    or (item.first_char() is some(char)
      and (letters.is_letter(char) or letters.is_apostrophe(char)))
}

// Whether a word is a declared ending with its hyphen.
fn is_declared_ending(word: [Item], notation: Notation) -> Bool {
  without_hyphen(word) is some(items) and declarations_of(items, notation) is not none
}

// Returns the declarations for an ending that's lost its hyphen.
pub fn declarations_of(items: [Item], notation: Notation) -> read Declarations? {
  claim if are_letters(items) { identical(result, declared_for(notation, letters_of(items))) }
  claim if result is not none {
    every piece: List<Char> {
      if any_has_whole(cut_ending(items).0, piece) { is_in_an_ending(notation, piece) }
    }
  }

  if not has_endings(notation) { return none }  // This is for speed.
  (written, _) = cut_ending(items)
  chars = written_chars(written)
  prove every piece: List<Char> {
    if declared_for(notation, chars) is not none and any_has_whole(written, piece) {
      is_in_an_ending(notation, piece)
    }
  } by {
    if written.first_where(item => item.has_whole(piece)) is some(:protected(run)) {
      all_in_an_ending(notation, chars, run, piece)
    }
  }

  declarations_for(notation, chars)
}

// Returns an ending's items, whether or not it was written with a hyphen.
pub fn items_of(word: [Item]) -> List<Item> {
  claim holds_all(result, word)
  claim if is_plain_ending(word) { result == word[1..] }
  claim if are_letters(word) { result == word }

  if without_hyphen(word) is some(items) { return items }

  // With no hyphen to join it to, the scanner may have taken it for an abbreviation.
  (written, rest) = cut_ending(word)
  written.map(item => unexpanded(item)) + rest
}

fn unexpanded(item: Item) -> Item {
  if item is :abbreviation(chars, _) { :protected(chars) } else { item }
}

pub fn starts_with_hyphen_and_letter(items: [Item]) -> Bool {
  items.first()?.first_char() is some(first)
    and letters.is_hyphen(first)
    and one_char_each(items.first_items(2)) is [_, :plain(next), ..]
    and letters.is_letter(next)
}

// A word that starts with a hyphen is a suffix, and the ones after it are too, as in -ise/-ize.
pub fn takes_endings(word: [Item]) -> Bool {
  not (word[0].first_char() is some(first) and letters.is_hyphen(first))
}

// Takes protected characters apart, so that an ending can be compared with them.
pub fn one_char_each(items: [Item]) -> List<Item> {
  claim if are_letters(items) { result == items }

  var spelled = List<Item>()
  for item in items {
    if item is :protected(chars) {
      for char in chars { spelled.push(:plain(char)) }
    } else {
      spelled.push(item)
    }
  }

  spelled
}

// Where an ending's hyphen is. Both -¨er and ¨-er are the ending ¨er, which has an umlaut for the
// word's stem.
data Hyphen { index: Size, has_umlaut: Bool }

// Takes a word's first two characters.
fn find_hyphen(first: Char, second: Char?) -> Hyphen? {
  if letters.is_hyphen(first) { return Hyphen { index: 0, has_umlaut: second == '¨' } }
  if first == '¨' and letters.is_hyphen(try second) { return Hyphen { index: 1, has_umlaut: true } }
  none
}

// No ending starts with an exception, but its second character may be an exception's.
fn hyphen_of(word: [Item]) -> Hyphen? {
  [:plain(first), ..] = word else return none
  find_hyphen(first, word.get(1)?.first_char())
}

// This is none if there's no hyphen, or it's an exception's, which has to stay whole.
fn without_hyphen(word: [Item]) -> List<Item>? {
  claim if result is some(items) { holds_all(items, word) }
  claim if is_plain_ending(word) { result is some(items) and items == word[1..] }
  claim if are_letters(word) { result is none }

  index = (try hyphen_of(word)).index
  if word[index] is :plain(_) { word[..index] + word[index + 1..] } else { none }
}

// An ending, as an error message names it.
pub fn name_of(ending: Ending) -> Text { Text.from_chars(own_chars(written_chars(ending.items))) }

// The same for one that still has its hyphen.
fn name_without(hyphen: Hyphen, word: [Item]) -> Text {
  var chars = written_chars(word)
  _ = chars.remove(hyphen.index)
  Text.from_chars(own_chars(chars))
}

// An ending stops at a space, a slash or punctuation, which includes parentheses. The next three
// functions apply this at different steps, and each says where it's meant to differ.
fn stops_ending(char: Char) -> Bool { char is ' ' | '/' or letters.is_punctuation(char) }

// Returns the size of the declared ending, with its hyphen, that some case-folded characters start
// with. This runs before exceptions are found, so it stops at any such character.
pub fn declared_size(folded: [Char], notation: Notation) -> Int? {
  index = (try find_hyphen(try folded.first(), folded.get(1))).index
  rest = folded[index + 1..]
  size = rest.find_where(stops_ending) else rest.size
  if notation.endings.has(folded[..index] + rest[..size]) { index + 1 + size } else { none }
}

// Cuts an ending's items into what's looked up among the declarations, and the rest. It can't cut
// an exception, so it runs on through one. That's why Lehrer/-:in attaches if :in is an exception.
pub fn cut_ending(items: [Item]) -> ([Item], [Item]) {
  end = items.find_where(item => item_stops_ending(item)) else items.size
  (items[..end], items[end..])
}

fn item_stops_ending(item: Item) -> Bool {
  if item is :plain(char) { return stops_ending(char) }
  item is not :protected(_) | :abbreviation(_, _)
}

// Returns the characters that an ending is compared and named by, out of those that aren't
// optional. It cuts nothing from a form, so it can stop inside an exception, though not at its
// slash. It always takes the first character, and goes on past the dot of col·legi, which is part
// of a word.
pub fn own_chars(chars: [Char]) -> [Char] {
  claim if every char in chars { is_only_a_letter(char) } { result == chars }

  for index in 1..chars.size {
    is_in_word = chars[index - 1..] is [before, joiner, after, ..]
      and letters.is_joiner(joiner)
      and letters.is_letter(before)
      and letters.is_letter(after)
    if stops_ending(chars[index]) and chars[index] != '/' and not is_in_word {
      return chars[..index]
    }
  }

  chars
}

// Every ending starts in one of these ways, and no word of plain letters does.
pub spec fn may_hang(items: [Item]) -> Bool {
  items is [:group(_), ..]
    or (items is [:plain(first), ..] and letters.is_hyphen(first))
    or (items is [_, next, ..] and next.first_char() is some(second) and letters.is_hyphen(second))
}

pub spec fn is_plain_ending(items: [Item]) -> Bool {
  items is [:plain(hyphen), ..] and letters.is_hyphen(hyphen) and are_letters(items[1..])
}

pub spec fn are_letters(items: [Item]) -> Bool {
  items.size > 0 and every item in items { item is :plain(char) and is_only_a_letter(char) }
}

// No letter is any of those other things, but the prover can't look that up in Unicode's tables.
spec fn is_only_a_letter(char: Char) -> Bool {
  letters.is_letter(char)
    and not (char is '/' | ' '
      or letters.is_hyphen(char)
      or letters.is_opening_mark(char)
      or letters.is_closing_mark(char))
}

pub spec fn letters_of(items: [Item]) -> List<Char> {
  items.map(item => if item is :plain(char) { char } else { ' ' })
}
