// Moves a comma into the optional word that it sets off, so that the two are left out together.
// "Thank you, (sir)." is read as "Thank you(, sir).", and "(Well), yes" as "(Well,) yes".

import ./items { Group, Item, Stem, Word, holds_all, written_chars }
import ./letters

// What's on one side of some items. An `edge` is their phrase's start, apart from opening marks, or
// else closing punctuation or their phrase's end.
type Side = edge | space | more_of_the_word

data Setting {
  before: Side,
  after: Side,
  is_copy: Bool = false,  // Copies of copies would double an entry's size at each level.
}

// Takes a whole entry's items, once their slashes have been dealt with.
pub fn move_into_groups(items: [Item]) -> List<Item> {
  claim holds_all(result, items)

  moved(items, Setting { before: :edge, after: :edge })
}

pub fn is_comma(item: Item) -> Bool { item is :plain(char) and letters.is_comma(char) }

fn moved(items: [Item], setting: Setting) -> List<Item> {
  claim holds_all(result, items)

  var done = List<Item>(), before = setting.before, index = 0
  while index < items.size {
    item = items[index]
    index += 1
    if item is not :group(_) | :word(_) | :phrases(_) {
      done.push(item)
      before = before.past(item)
      continue
    }

    here = Setting { ..setting, before, after: side_of(items[index..], setting.after) }
    if items[index..] is [comma, ..] and is_comma(comma) and takes_next_comma(item, here) {
      index += 1
      done.push(moved_inside(with_added(item, [], [comma]), here))

      // The phrase may still be at its start, as in (Well), (sir), yes.
      if item is :group(_) { continue }
    } else {
      add_with_last_comma(edit done, item, here)
    }

    before = :more_of_the_word
  }

  done
}

// Adds an item, which may take the comma and space that `done` ends with.
fn add_with_last_comma(edit done: List<Item>, item: Item, setting: Setting) {
  claim holds_all(done, old done) and holds_all(done, [item])

  if done is [.., last, :space] and takes_last_comma(item, setting.after) {
    if is_comma(last) {
      with_comma = moved_inside(with_added(item, [last, :space], []), setting)
      done.truncate(done.size - 2)
      done.push(with_comma)
      return
    }

    // Each choice may have a comma of its own, as in Hi,/Hello, (Ann)!, so each needs the item.
    if last is :word(word) and not setting.is_copy and has_own_comma(word) {
      stems = word.stems.map(stem => each_followed_by(stem, item, setting))
      followed = Item.word(Word { ..word, stems })
      done.truncate(done.size - 2)
      done.push(followed)
      return
    }
  }

  done.push(moved_inside(item, setting))
}

fn has_own_comma(word: Word) -> Bool {
  word.stems.any(stem => stem.tails.any(tail => tail is [.., last] and is_comma(last)))
}

fn each_followed_by(stem: Stem, item: Item, setting: Setting) -> Stem {
  claim result.holds_all_of(stem) and every tail in result.tails { holds_all(tail, [item]) }

  var tails = copy stem.tails
  for edit tail in tails {
    tail.push(:space)
    add_with_last_comma(edit tail, item, Setting { ..setting, is_copy: true })
  }

  Stem { ..stem, tails }
}

// Whether an item is an optional word that takes the comma before it, or has one as a choice.
// allow(may-not-terminate): each call is given an item from inside its caller's item.
fn takes_last_comma(item: Item, after: Side) -> Bool {
  if item is :group(_) { return after == :edge }
  choices_of(item).any(choice => {
    choice is [first, ..] and takes_last_comma(first, side_of(choice[1..], after))
  })
}

// The same for the comma after it.
// allow(may-not-terminate): each call is given an item from inside its caller's item.
fn takes_next_comma(item: Item, setting: Setting) -> Bool {
  if setting.before != :edge or setting.after != :edge { return false }
  item is :group(_) or choices_of(item).any(choice => {
    start = choice.find_where(each => not each.is_opening_mark())
    start == choice.size - 1 and takes_next_comma(choice[choice.size - 1], setting)
  })
}

// This leaves out a word whose endings share a head, since that's more than an optional part.
fn choices_of(item: Item) -> List<List<Item>> {
  match item {
    :phrases(phrases) => phrases
    :word(word) => word.stems.flat_map(stem => if stem.head.is_empty() { stem.tails } else { [] })
    else => []
  }
}

// Puts some items at the start and the end of a group, or of each of some choices.
fn with_added(item: Item, start: [Item], end: [Item]) -> Item {
  claim holds_all([result], [item])

  match item {
    :group(group) => :group(Group { ..group, items: Frozen.of(start + group.items[..] + end) })
    :phrases(phrases) => :phrases(phrases.map(phrase => start + phrase[..] + end))
    :word(word) => :word(Word { ..word, stems: word.stems.map(stem => stem.between(start, end)) })
    else => item
  }
}

// allow(may-not-terminate): each call is given an item from inside its caller's item.
fn moved_inside(item: Item, setting: Setting) -> Item {
  claim holds_all([result], [item])

  match item {
    :group(group) => :group(Group { ..group, items: Frozen.of(moved(group.items, setting)) })
    :phrases(phrases) => {
      own = Setting { ..setting, before: setting.before.as_edge(), after: setting.after.as_edge() }
      :phrases(phrases.map(phrase => moved(phrase, own)))
    }
    :word(word) =>
      :word(Word { ..word, stems: word.stems.map(stem => moved_in_stem(stem, setting)) })
    else => item
  }
}

fn moved_in_stem(stem: Stem, setting: Setting) -> Stem {
  claim result.holds_all_of(stem)

  before = if stem.head.is_empty() { setting.before } else { Side.more_of_the_word }
  Stem {
    head: moved(stem.head, Setting { ..setting, after: :more_of_the_word }),
    tails: stem.tails.map(tail => moved(tail, Setting { ..setting, before })),
  }
}

// A phrase in parentheses may be the rest of a word, as in walk((s), runs / ed).
fn Side.as_edge(self) -> Side {
  if self == :space { :edge } else { self }
}

// What comes before the item after this one.
fn Side.past(self, item: Item) -> Side {
  if item is :space {
    return if self == :edge { :edge } else { :space }
  }

  if item.is_opening_mark() { self } else { :more_of_the_word }
}

// What `rest` is to the item before it. Punctuation is inside a word if more follows, as in (0),5.
fn side_of(rest: [Item], beyond: Side) -> Side {
  if rest.is_empty() or (rest is [:space] and beyond == :edge) { return beyond }
  if rest[0] is :space { return :space }
  if not starts_with_closing_mark(rest[0]) { return :more_of_the_word }

  end = rest.find_where(item => not starts_with_closing_mark(item))
  chars = written_chars(rest[..end.map(last => last + 1) else rest.size])
  goes_on = if chars.first_where(char => not letters.is_closing_mark(char)) is some(next) {
    // A diacritic can't be parted from the comma that it's on.
    letters.continues_word(next) or letters.is_digit(next) or letters.needs_a_letter(next)
  } else {
    end is none and beyond == :more_of_the_word
  }

  if goes_on { :more_of_the_word } else { :edge }
}

fn starts_with_closing_mark(item: Item) -> Bool {
  item.first_char() is some(first) and letters.is_closing_mark(first)
}
