// Turns an entry's text into tokens.

import unicode
import ./chars { includes }
import ./errors { ParseError }
import ./letters
import ./notation {
  Notation, covers, expansion_at, is_abbreviated, is_abbreviation, is_protected, protected_ends,
}
import ./word_edges { WordEdges }

// What a phrase is made of. Protected characters are an exception or a fraction, or several that
// overlap. They have no special meaning, and are one item so that nothing can come between them.
// The parser adds the groups, which are what it found in parentheses, and puts phrases and words in
// place of the slashes.
pub type Item =
  | plain(Char)
  | protected(List<Char>)
  | space
  | slash(Size)
  | abbreviation(List<Char>, List<Text>)  // As it was written, and its wordings.
  | group(Group)
  | phrases(List<List<Item>>)
  | word(Word)

// The items are shared, since a group is copied once for each pair of parentheses around it.
pub data Group {
  items: Frozen<List<Item>>,
  ending: Text?,     // The letters after the hyphen, if it starts like an ending, as (-tress) does.
  has_suffix: Bool,  // As (in -er) has.
}

// The choices that tight slashes join, and the offset of the first of those slashes.
pub data Word { stems: List<Stem>, slash_at: Size, role: Role }

// In a phrase with a set, all the words that aren't free choose together.
pub type Role = free | set | has_ending

pub fn Word.choice_count(self) -> Int { @stems.sum(stem => stem.tails.size) }

pub fn Word.choice(self, index: Size) -> List<Item> {
  claim result == choice_of(@stems, index)

  var left = index
  for stem in @stems {
    if left < stem.tails.size { return stem.head[..] + stem.tails[left][..] }
    left -= stem.tails.size
  }

  panic("words that agree have the same number of choices")
}

// A whole word and its endings. Each tail makes one choice, and they all start with the head.
pub data Stem { head: List<Item>, tails: List<List<Item>> } where not tails.is_empty()

// Puts some items at the start and the end of each choice.
pub fn Stem.between(self, start: [Item], end: [Item]) -> Stem {
  if @head.is_empty() {
    return Stem { head: [], tails: @tails.map(tail => start + tail[..] + end) }
  }

  Stem { head: start + @head[..], tails: @tails.map(tail => tail[..] + end) }
}

// The numbers here and in a slash are byte offsets, for error messages.
pub type Token = open(Size) | close(Size) | item(Item)

pub fn Item.first_char(self) -> Char? {
  match self {
    :plain(char) => char
    :protected(chars) => chars.first()
    else => none
  }
}

pub fn Item.is_separator(self) -> Bool { self is :space | :slash(_) }

pub fn Item.is_opening_mark(self) -> Bool { self is :plain(char) and letters.is_opening_mark(char) }

pub fn Item.needs_a_letter(self) -> Bool {
  @first_char() is some(first) and letters.needs_a_letter(first)
}

pub fn first_word(items: [Item]) -> [Item] {
  items[..items.find_where(item => item.is_separator()) else items.size]
}

// The characters that were written, outside parentheses and apart from spaces and slashes.
pub fn written_chars(items: [Item]) -> List<Char> {
  claim if every item in items { item is :plain(_) } {
    result.map(char => Item.plain(char)) == items
  }

  claim every item in items {
    if item is :protected(run) { includes(result, run) }
  }

  var chars = List<Char>()
  for item in items {
    match item {
      :plain(char) => chars.push(char)
      :protected(more) | :abbreviation(more, _) => chars.extend(more)
      :space | :slash(_) | :group(_) | :phrases(_) | :word(_) => {}
    }
  }

  chars
}

// `at` is a byte offset in the text that was given. For a letter, it's that of the word.
data Character { char: Char, at: Size }

pub fn scan(text: Str, notation: Notation) -> List<Token> fails ParseError {
  claim if succeeds {
    are_kept_up_to(notation, normalized(text), normalized(text).size, result)
  }

  characters = normalize(text)
  chars = characters.map(character => character.char)
  ends = protected_ends(notation, chars)
  edges = WordEdges.new(chars, ends)

  var tokens = List<Token>(), index = 0
  while index < characters.size {
    spec start = index
    spec before = tokens
    if expansion_at(notation, chars, index, ends, edges) is some(expansion) {
      tokens.push(:item(:abbreviation(chars[index..expansion.end], expansion.wordings)))
      index = expansion.end
    } else if ends[index] > index {
      end = end_of_overlaps(ends, index)
      tokens.push(:item(:protected(chars[index..end])))
      index = end
    } else {
      tokens.push(characters[index].token())
      index += 1
    }

    proof one_more_token(notation, chars, ends, start, index, before, tokens[tokens.size - 1])
  }

  tokens
}

// Returns the first place after `start` that no exception or fraction goes across.
fn end_of_overlaps(ends: [Int], start: Size) -> Size {
  claim start < result <= ends.size and ends[result - 1] <= result

  var end = start + 1
  while ends[end - 1] > end { end += 1 }
  end
}

fn Character.token(self) -> Token {
  match @char {
    '(' => :open(@at)
    ')' => :close(@at)
    '/' => :item(:slash(@at))
    ' ' => :item(:space)
    else => :item(:plain(@char))
  }
}

// Puts the text in NFC, with one space for each run of whitespace and none at either end. It goes a
// word at a time, since NFC would otherwise move the offsets.
fn normalize(text: Str) -> List<Character> fails ParseError {
  var characters = List<Character>(), word_start = 0
  for (at, char) in unicode.char_indices(text) {
    if not (char is '(' | ')' | '/' or char.is_space()) { continue }
    add_word(edit characters, text[word_start..at], word_start)
    word_start = at + char.utf8_size()
    if not char.is_space() {
      characters.push(Character { char, at })
    } else if characters.last() is some(last) and last.char != ' ' {
      characters.push(Character { char: ' ', at })
    }
  }

  add_word(edit characters, text[word_start..], word_start)
  if characters.last() is some(last) and last.char == ' ' { characters.pop() }
  characters
}

fn add_word(edit characters: List<Character>, word: Str, at: Size) fails ParseError {
  chars = unicode.nfc(word).char_list()
  if letters.starts_detached(chars) { fail ParseError { at, problem: :detached_accent } }

  for char in chars { characters.push(Character { char, at }) }
}

// An entry's characters, as the scanner sees them.
pub spec fn normalized(text: Str) -> List<Char> {
  if normalize(text) returns characters { return characters.map(character => character.char) }
  []
}

pub spec fn choice_of(stems: [Stem], index: Int) -> List<Item> {
  first = stems.first() else return []
  if index < 0 { return [] }
  if index < first.tails.size { return first.head + first.tails[index] }
  choice_of(stems[1..], index - first.tails.size)
}

// Whether a protected item, at any depth, has all of `piece`.
pub spec fn Item.has_whole(self, piece: [Char]) -> Bool {
  match self {
    :protected(chars) => includes(chars, piece)
    :group(group) => any_has_whole(group.items, piece)
    :phrases(phrases) => any phrase in phrases { any_has_whole(phrase, piece) }
    :word(word) => any stem in word.stems { stem.has_whole(piece) }
    else => false
  }
}

pub spec fn Stem.has_whole(self, piece: [Char]) -> Bool {
  any_has_whole(@head, piece) or any tail in @tails { any_has_whole(tail, piece) }
}

pub spec fn any_has_whole(items: [Item], piece: [Char]) -> Bool {
  any item in items { item.has_whole(piece) }
}

pub spec fn token_has_whole(tokens: [Token], piece: [Char]) -> Bool {
  any token in tokens { token is :item(item) and item.has_whole(piece) }
}

// Whether `kept` has whole all that `items` do.
pub spec fn holds_all(kept: [Item], items: [Item]) -> Bool {
  every piece: List<Char> {
    if any_has_whole(items, piece) { any_has_whole(kept, piece) }
  }
}

pub spec fn Stem.holds_all_of(self, other: Stem) -> Bool {
  every piece: List<Char> {
    if other.has_whole(piece) { @has_whole(piece) }
  }
}

// Whether each exception or fraction that starts before `limit` is in one token.
pub spec fn are_kept_up_to(notation: Notation, chars: [Char], limit: Int, tokens: [Token]) -> Bool {
  every start in 0..limit {
    every end in 0..=chars.size {
      if is_protected(notation, chars, start, end) {
        token_has_whole(tokens, chars[start..end]) or is_abbreviated(notation, chars, start, end)
      }
    }
  }
}

proof fn one_more_token(
  notation: Notation,
  chars: [Char],
  ends: [Int],
  from: Int,
  to: Int,
  tokens: [Token],
  token: Token,
) {
  require 0 <= from < to <= chars.size,
    ends.size == chars.size,
    are_kept_up_to(notation, chars, from, tokens)
  require every start in 0..to { covers(notation, chars, start, ends[to - 1]) }, ends[to - 1] <= to
  require (to == from + 1 and ends[from] <= from)
    or (token is :item(:protected(run)) and run == chars[from..to])
    or is_abbreviation(notation, chars[from..to])
  claim are_kept_up_to(notation, chars, to, tokens + [token])

  prove every start in from..to {
    every end in 0..=chars.size {
      if is_protected(notation, chars, start, end) {
        token_has_whole([token], chars[start..end]) or is_abbreviated(notation, chars, start, end)
      }
    }
  } by {
    prove includes(chars[from..to], chars[start..end])
  }
}
