// Decides how far each slash reaches. No slash reaches out of its parentheses, so this reads one
// level of them at a time.

part proofs/slashes

import ./endings { Ending, keep_whole }
import ./errors { ParseError }
import ./letters
import ./scanner { Item, any_has_whole, keeps_whole, to_parts }
import ./tree { Part, add_part, add_parts, has_whole }

// One side of a slash. `slash_at` is the offset of the slash before it, or after it for the first.
data Choice { items: [Item], slash_at: Size }

// A slash with a space beside it separates whole phrases.
pub fn read_phrases(items: [Item]) -> List<Part> fails ParseError {
  claim if succeeds { keeps_whole(result, items) }

  closed_up = close_up_endings(items)
  (before, middle, after) = trim_spaces(closed_up)
  choices = split(middle, index => is_beside_space(middle, index))
  if choices.is_empty() { return read_words(closed_up) }
  around(before, read_each(choices), after)
}

fn read_each(phrases: [Choice]) -> List<List<Part>> fails ParseError {
  claim if succeeds {
    every phrase in phrases { keep_whole(result, phrase.items) }
  }

  var read = List<List<Part>>()
  for done, phrase in phrases {
    invariant every earlier in phrases[..done] { keep_whole(read, earlier.items) }

    read.push(read_words(phrase.items))
  }

  read
}

// An ending is part of a word however it's spaced, so this drops the spaces around its slash.
fn close_up_endings(items: [Item]) -> List<Item> {
  claim holds_all(result, items)

  var kept = List<Item>()
  for index, item in items {
    invariant holds_all(kept, items[..index])

    if item is :space and kept.last() is some(:slash(_)) and endings.is_ending(items[index + 1..]) {
      continue
    }

    if kept is [.., :space, :slash(_)] and endings.is_ending(items[index..]) {
      _ = kept.remove(kept.size - 2)
    }

    kept.push(item)
  }

  kept
}

fn is_beside_space(items: [Item], index: Int) -> Bool {
  items.get(index - 1) is some(:space) or items.get(index + 1) is some(:space)
}

fn read_words(items: [Item]) -> List<Part> fails ParseError {
  claim if succeeds { keeps_whole(result, items) }

  var parts = List<Part>(), start = 0
  loop {
    invariant 0 <= start <= items.size and keeps_whole(parts, items[..start])

    end = start + (items[start..].find_where(item => item is :space) else { items.size - start })
    add_parts(edit parts, read_word(items[start..end]))
    prove keeps_whole(parts, items[..end])
    if end == items.size { return parts }
    add_parts(edit parts, [:required(" ")])
    start = end + 1
  }
}

// Any other slash separates words. They share the punctuation around them, as in "Is it he/she?".
fn read_word(items: [Item]) -> List<Part> fails ParseError {
  claim if succeeds { keeps_whole(result, items) }

  var choices = split(items, _ => true)
  if choices.is_empty() { return to_parts(items) }

  last = choices.size - 1
  opening = shared_opening(choices[0].items, choices[1..])
  closing = shared_closing(choices[last].items, choices[..last])
  prove share_out(choices, items)
  choices[0].items = choices[0].items[opening..]
  prove share_out(choices, items)
  choices[last].items = choices[last].items[..choices[last].items.size - closing]
  prove share_out(choices, items)

  around(items[..opening], spell_out(choices), items[items.size - closing..])
}

// Converts a word's choices to parts. Each ending goes on the nearest whole word before it.
fn spell_out(choices: [Choice]) -> List<List<Part>> fails ParseError {
  claim if succeeds {
    every choice in choices { keep_whole(result, choice.items) }
  }

  var words = List<List<Part>>(), index = 0
  while index < choices.size {
    invariant 0 <= index <= choices.size
    invariant every earlier in choices[..index] { keep_whole(words, earlier.items) }

    word = choices[index]
    others = choices[index + 1..]
    count = if endings.takes_endings(word.items) {
      others.find_where(other => not endings.is_ending(other.items)) else others.size
    } else {
      0
    }

    if count == 0 {
      words.push(to_parts(word.items))
    } else {
      words.append(with_endings(word, others[..count]))
    }

    index += 1 + count
  }

  words
}

fn with_endings(word: Choice, others: [Choice]) -> List<List<Part>> fails ParseError {
  proved require every other in others { other.items is [:plain(_), ..] }
  claim if succeeds {
    keep_whole(result, word.items) and every other in others { keep_whole(result, other.items) }
  }

  hanging = others.map(other => Ending { items: other.items[1..], slash_at: other.slash_at })
  prove every index, other in others { holds_all(hanging[index].items, other.items) }
  endings.attach(word.items, hanging)
}

// How many marks at the start of the first word belong to the others too.
fn shared_opening(first: [Item], others: [Choice]) -> Size {
  claim result <= first.size and every item in first[..result] { is_opening_mark(item) }

  if others.any(other => is_opening_mark(other.items[0])) { return 0 }
  first.find_where(item => not is_opening_mark(item)) else return 0
}

// How many marks at the end of the last word belong to the others too. None do if another word has
// its own, as in "yes!/no?". But a dot there ends an abbreviation, and so pairs only with a dot.
fn shared_closing(last: [Item], others: [Choice]) -> Size {
  claim result <= last.size and every item in last[last.size - result..] { is_closing_mark(item) }

  ends = others.filter_map(other => other.items.last())
  if ends.any(item => is_closing_mark(item) and item is not :plain('.')) { return 0 }

  letter = last.find_last_where(item => not is_closing_mark(item)) else return 0
  marks = last[letter + 1..]
  keeps_dot = marks.first() is some(:plain('.')) and ends.any(item => ends_with_dot(item))
  if keeps_dot { marks.size - 1 } else { marks.size }
}

fn ends_with_dot(item: Item) -> Bool { item is :plain('.') | :protected([.., '.']) }
fn is_opening_mark(item: Item) -> Bool { item is :plain(char) and letters.is_opening_mark(char) }
fn is_closing_mark(item: Item) -> Bool { item is :plain(char) and letters.is_closing_mark(char) }

// Splits `items` at the slashes whose indexes pass `splits_at`. With none, there are no choices.
fn split(items: [Item], splits_at: fn(Int) -> Bool) -> List<Choice> fails ParseError {
  claim if succeeds {
    result.is_empty() or (result.size > 1 and share_out(result, items))
  }

  var choices = List<Choice>(), start = 0, previous: Size? = none
  for index, item in items {
    invariant 0 <= start <= index and choices.is_empty() == (previous is none)
    invariant share_out(choices, items[..start])

    if item is :slash(at) and splits_at(index) {
      choices.push(Choice.new(items[start..index], previous else at))
      start = index + 1
      previous = at
    }
  }

  if previous is some(at) { choices.push(Choice.new(items[start..], at)) }
  choices
}

fn Choice.new(items: [Item], slash_at: Size) -> Choice fails ParseError {
  claim if succeeds { holds_all(result.items, items) }

  (_, middle, _) = trim_spaces(items)
  if middle.is_empty() {
    fail ParseError { at: slash_at, problem: :missing_alternative }
  }

  Choice { items: middle, slash_at }
}

// Returns the leading spaces, what's between, and the trailing spaces.
fn trim_spaces(items: [Item]) -> ([Item], [Item], [Item]) {
  claim result.0 + result.1 + result.2 == items
  claim (every item in result.0 { item is :space }) and every item in result.2 { item is :space }

  start = items.find_where(item => item is not :space) else items.size
  end = items.find_last_where(item => item is not :space).map(last => last + 1) else start
  (items[..start], items[start..end], items[end..])
}

fn around(before: [Item], take choices: List<List<Part>>, after: [Item]) -> List<Part> {
  claim every piece: List<Char> {
    if any choice in old choices { has_whole(choice, piece) } { has_whole(result, piece) }
  }

  var parts = to_parts(before)
  add_part(edit parts, :alternatives(choices))
  add_parts(edit parts, to_parts(after))
  parts
}
