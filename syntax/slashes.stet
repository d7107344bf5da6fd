// Decides how far each slash reaches. No slash reaches out of its parentheses, so this reads one
// level of them at a time.

import ./endings { Ending }
import ./errors { ParseError }
import ./letters
import ./scanner { Item, to_parts }
import ./tree { Part, add_parts }

// One side of a slash. `slash_at` is the offset of the slash before it, or after it for the first.
data Choice { items: [Item], slash_at: Size }

// A slash with a space beside it separates whole phrases.
pub fn read_phrases(items: [Item]) -> List<Part> fails ParseError {
  closed_up = close_up_endings(items)
  (before, middle, after) = trim_spaces(closed_up)
  choices = split(middle, index => is_beside_space(middle, index))
  if choices.is_empty() { return read_words(closed_up) }
  around(before, [:alternatives(choices.map(choice => read_words(choice.items)))], after)
}

// An ending is part of a word however it's spaced, so this drops the spaces around its slash.
fn close_up_endings(items: [Item]) -> List<Item> {
  var kept = List<Item>()
  for index, item in items {
    if item is :space and kept.last() is some(:slash(_)) and endings.is_ending(items[index + 1..]) {
      continue
    }

    if kept is [.., :space, :slash(_)] and endings.is_ending(items[index..]) {
      _ = kept.remove(kept.size - 2)
    }

    kept.push(item)
  }

  kept
}

fn is_beside_space(items: [Item], index: Int) -> Bool {
  items.get(index - 1) is some(:space) or items.get(index + 1) is some(:space)
}

fn read_words(items: [Item]) -> List<Part> fails ParseError {
  var parts = List<Part>()
  for index, word in items.split_where(item => item is :space) {
    if index > 0 { add_parts(edit parts, [:required(" ")]) }
    add_parts(edit parts, read_word(word))
  }

  parts
}

// Any other slash separates words. They share the punctuation around them, as in "Is it he/she?".
fn read_word(items: [Item]) -> List<Part> fails ParseError {
  var choices = split(items, _ => true)
  if choices.is_empty() { return to_parts(items) }

  last = choices.size - 1
  opening = shared_opening(choices[0].items, choices[1..])
  closing = shared_closing(choices[last].items, choices[..last])
  choices[0].items = choices[0].items[opening..]
  choices[last].items = choices[last].items[..choices[last].items.size - closing]

  around(items[..opening], [:alternatives(spell_out(choices))], items[items.size - closing..])
}

// Converts a word's choices to parts. Each ending goes on the nearest whole word before it.
fn spell_out(choices: [Choice]) -> List<List<Part>> fails ParseError {
  var words = List<List<Part>>(), rest = choices
  while rest is [word, ..] {
    others = rest[1..]
    count = if endings.takes_endings(word.items) {
      others.find_where(other => not endings.is_ending(other.items)) else others.size
    } else {
      0
    }

    if count == 0 {
      words.push(to_parts(word.items))
    } else {
      hanging =
        others[..count].map(other => Ending { items: other.items[1..], slash_at: other.slash_at })
      words.append(endings.attach(word.items, hanging))
    }

    rest = others[count..]
  }

  words
}

// How many marks at the start of the first word belong to the others too.
fn shared_opening(first: [Item], others: [Choice]) -> Size {
  if others.any(other => is_opening_mark(other.items[0])) { return 0 }
  first.find_where(item => not is_opening_mark(item)) else return 0
}

// How many marks at the end of the last word belong to the others too. None do if another word has
// its own, as in "yes!/no?". But a dot there ends an abbreviation, and so pairs only with a dot.
fn shared_closing(last: [Item], others: [Choice]) -> Size {
  ends = others.filter_map(other => other.items.last())
  if ends.any(item => is_closing_mark(item) and item is not :plain('.')) { return 0 }

  letter = last.find_last_where(item => not is_closing_mark(item)) else return 0
  marks = last[letter + 1..]
  keeps_dot = marks.first() is some(:plain('.')) and ends.any(item => ends_with_dot(item))
  if keeps_dot { marks.size - 1 } else { marks.size }
}

fn ends_with_dot(item: Item) -> Bool { item is :plain('.') | :protected([.., '.']) }
fn is_opening_mark(item: Item) -> Bool { item is :plain(char) and letters.is_opening_mark(char) }
fn is_closing_mark(item: Item) -> Bool { item is :plain(char) and letters.is_closing_mark(char) }

// Splits `items` at the slashes whose indexes pass `splits_at`. With none, there are no choices.
fn split(items: [Item], splits_at: fn(Int) -> Bool) -> List<Choice> fails ParseError {
  var choices = List<Choice>(), start = 0, previous: Size? = none
  for index, item in items {
    if item is :slash(at) and splits_at(index) {
      choices.push(Choice.new(items[start..index], previous else at))
      start = index + 1
      previous = at
    }
  }

  if previous is some(at) { choices.push(Choice.new(items[start..], at)) }
  choices
}

fn Choice.new(items: [Item], slash_at: Size) -> Choice fails ParseError {
  (_, middle, _) = trim_spaces(items)
  if middle.is_empty() {
    fail ParseError { at: slash_at, problem: :missing_alternative }
  }

  Choice { items: middle, slash_at }
}

// Returns the leading spaces, what's between, and the trailing spaces.
fn trim_spaces(items: [Item]) -> ([Item], [Item], [Item]) {
  start = items.find_where(item => item is not :space) else items.size
  end = items.find_last_where(item => item is not :space).map(last => last + 1) else start
  (items[..start], items[start..end], items[end..])
}

fn around(before: [Item], take middle: List<Part>, after: [Item]) -> List<Part> {
  var parts = to_parts(before)
  add_parts(edit parts, middle)
  add_parts(edit parts, to_parts(after))
  parts
}
