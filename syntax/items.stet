// What an entry is made of, between its tokens and its parts.

import ./chars { includes }
import ./letters

// What a phrase is made of. Protected characters are an exception or a fraction, or several that
// overlap. They have no special meaning, and are one item so that nothing can come between them.
// The scanner makes the first five kinds. The parser adds the groups, which are what it found in
// parentheses, and puts phrases and words in place of the slashes.
pub type Item =
  | plain(Char)
  | protected(List<Char>)
  | space
  | slash(Size)                           // Its byte offset, for error messages.
  | abbreviation(List<Char>, List<Text>)  // As it was written, and its wordings.
  | group(Group)
  | phrases(List<List<Item>>)
  | word(Word)

// The items are shared, since a group is copied once for each pair of parentheses around it.
pub data Group {
  items: Frozen<List<Item>>,
  ending: Text?,     // The letters after the hyphen, if it starts like an ending, as (-tress) does.
  has_suffix: Bool,  // As (in -er) has.
}

// The choices that tight slashes join, and the offset of the first of those slashes.
pub data Word { stems: List<Stem>, slash_at: Size, role: Role }

// In a phrase with a set, all the words that aren't free choose together.
pub type Role = free | set | has_ending

pub fn Word.choice_count(self) -> Int { @stems.sum(stem => stem.tails.size) }

pub fn Word.choice(self, index: Size) -> List<Item> {
  claim result == choice_of(@stems, index)

  var left = index
  for stem in @stems {
    if left < stem.tails.size { return stem.head[..] + stem.tails[left][..] }
    left -= stem.tails.size
  }

  panic("words that agree have the same number of choices")
}

// A whole word and its endings. Each tail makes one choice, and they all start with the head.
pub data Stem { head: List<Item>, tails: List<List<Item>> } where not tails.is_empty()

// Puts some items at the start and the end of each choice.
pub fn Stem.between(self, start: [Item], end: [Item]) -> Stem {
  if @head.is_empty() {
    return Stem { head: [], tails: @tails.map(tail => start + tail[..] + end) }
  }

  Stem { head: start + @head[..], tails: @tails.map(tail => tail[..] + end) }
}

pub fn Item.first_char(self) -> Char? {
  match self {
    :plain(char) => char
    :protected(chars) => chars.first()
    else => none
  }
}

pub fn Item.is_separator(self) -> Bool { self is :space | :slash(_) }

pub fn Item.is_opening_mark(self) -> Bool { self is :plain(char) and letters.is_opening_mark(char) }

pub fn Item.is_closing_mark(self) -> Bool { self is :plain(char) and letters.is_closing_mark(char) }

pub fn Item.needs_a_letter(self) -> Bool {
  @first_char() is some(first) and letters.needs_a_letter(first)
}

pub fn first_word(items: [Item]) -> [Item] {
  items[..items.find_where(item => item.is_separator()) else items.size]
}

// The closing marks that some items end with.
pub fn closing_marks(items: [Item]) -> [Item] {
  claim result.size <= items.size and result == items[items.size - result.size..]
  claim every item in result { item.is_closing_mark() }

  letter = items.find_last_where(item => not item.is_closing_mark()) else return items
  items[letter + 1..]
}

// The characters that were written, outside parentheses and apart from spaces and slashes.
pub fn written_chars(items: [Item]) -> List<Char> {
  claim if every item in items { item is :plain(_) } {
    result.map(char => Item.plain(char)) == items
  }

  claim every item in items {
    if item is :protected(run) { includes(result, run) }
  }

  var chars = List<Char>()
  for item in items {
    match item {
      :plain(char) => chars.push(char)
      :protected(more) | :abbreviation(more, _) => chars.extend(more)
      :space | :slash(_) | :group(_) | :phrases(_) | :word(_) => {}
    }
  }

  chars
}

pub spec fn choice_of(stems: [Stem], index: Int) -> List<Item> {
  first = stems.first() else return []
  if index < 0 { return [] }
  if index < first.tails.size { return first.head + first.tails[index] }
  choice_of(stems[1..], index - first.tails.size)
}

// Whether a protected item, at any depth, has all of `piece`.
pub spec fn Item.has_whole(self, piece: [Char]) -> Bool {
  match self {
    :protected(chars) => includes(chars, piece)
    :group(group) => any_has_whole(group.items, piece)
    :phrases(phrases) => any phrase in phrases { any_has_whole(phrase, piece) }
    :word(word) => any stem in word.stems { stem.has_whole(piece) }
    else => false
  }
}

pub spec fn Stem.has_whole(self, piece: [Char]) -> Bool {
  any_has_whole(@head, piece) or any tail in @tails { any_has_whole(tail, piece) }
}

pub spec fn any_has_whole(items: [Item], piece: [Char]) -> Bool {
  any item in items { item.has_whole(piece) }
}

// Whether `kept` has whole all that `items` do.
pub spec fn holds_all(kept: [Item], items: [Item]) -> Bool {
  every piece: List<Char> {
    if any_has_whole(items, piece) { any_has_whole(kept, piece) }
  }
}

pub spec fn Stem.holds_all_of(self, other: Stem) -> Bool {
  every piece: List<Char> {
    if other.has_whole(piece) { @has_whole(piece) }
  }
}
