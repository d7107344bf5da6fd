// Decides how far each slash reaches. No slash reaches out of its parentheses, so this reads one
// level of them at a time.

part proofs/slashes

import ./choices { Choice }
import ./endings
import ./errors { ParseError }
import ./hyphens
import ./inflection { is_unclear, is_unclear_pair }
import ./items { Item, any_has_whole, holds_all }
import ./letters
import ./notation { Notation }
import ./punctuation { Shared, only_loses_marks }
import ./words { begin_unclear }

type Reach = words | phrases

// A slash with a space beside it separates whole phrases.
pub fn read_phrases(items: [Item], notation: Notation) -> List<Item> fails ParseError {
  claim if succeeds {
    keeps_all(result, items, notation) and not has_unclear(items, notation)
  }

  closed_up = close_up_endings(items, notation)
  (before, middle, after) = trim_spaces(closed_up)
  proof unclear_is_not_trimmed(before, middle, after, notation)
  choices = split(middle, :phrases, proof_only(notation))
  if choices.is_empty() { return read_words(closed_up, notation) }
  around(before, :phrases(read_each(choices, notation)), after)
}

fn read_each(phrases: [Choice], notation: Notation) -> List<List<Item>> fails ParseError {
  claim if succeeds {
    every phrase in phrases {
      phrases_keep_whole(result, phrase.items, notation) and not has_unclear(phrase.items, notation)
    }
  }

  var read = List<List<Item>>()
  for done, phrase in phrases {
    invariant every earlier in phrases[..done] {
      phrases_keep_whole(read, earlier.items, notation) and not has_unclear(earlier.items, notation)
    }

    read.push(read_words(phrase.items, notation))
  }

  read
}

// An ending is part of a word even if its slash is spaced, so this drops those spaces.
fn close_up_endings(items: [Item], notation: Notation) -> List<Item> {
  claim holds_all(result, items)
  claim if has_unclear(items, notation) { has_unclear(result, notation) }

  hanging = hyphens.read(items, notation).hanging
  var kept = List<Item>()
  for index, item in items {
    invariant if has_unclear(items, notation) { has_unclear(kept + items[index..], notation) }

    if item is :space and kept.last() is some(:slash(_)) and hanging.has(index + 1) { continue }

    if kept is [.., :space, :slash(_)] and hanging.has(index) {
      spec rest = kept[kept.size - 1..] + items[index..]
      proof unclear_outlasts_space(kept[..kept.size - 2], rest, notation)
      _ = kept.remove(kept.size - 2)
    }

    kept.push(item)
  }

  kept
}

fn is_beside_space(items: [Item], index: Int) -> Bool {
  items.get(index - 1) is some(:space) or items.get(index + 1) is some(:space)
}

fn read_words(items: [Item], notation: Notation) -> List<Item> fails ParseError {
  claim if succeeds {
    keeps_all(result, items, notation) and not has_unclear(items, notation)
  }

  var read = List<Item>(), start = 0
  loop {
    invariant 0 <= start <= items.size and keeps_all(read, items[..start], notation)
    invariant if has_unclear(items, notation) { has_unclear(items[start..], notation) }

    end = start + (items[start..].find_where(item => item is :space) else { items.size - start })
    read.append(read_word(items[start..end], notation))
    prove keeps_all(read, items[..end], notation)
    prove items[start..][..end - start] == items[start..end]
    proof unclear_is_in_a_later_word(items[start..], end - start, notation)
    prove if end < items.size { items[start..][end - start + 1..] == items[end + 1..] }
    if end == items.size { return read }
    read.push(:space)
    start = end + 1
  }
}

// Any other slash separates words. They share the punctuation around them, as in "Is it he/she?".
fn read_word(items: [Item], notation: Notation) -> List<Item> fails ParseError {
  claim if succeeds {
    keeps_all(result, items, notation) and not starts_unclear(items, notation)
  }

  var choices = split(items, :words, proof_only(notation))
  if choices.is_empty() { return items }

  spec written = choices
  Shared { opening, closing } = punctuation.share(edit choices)
  proof unclear_outlasts_sharing(written, choices, notation)
  around(items[..opening], :word(words.read(choices, notation)), items[items.size - closing..])
}

// Splits `items` at the slashes that separate words, or phrases. With none, there are no choices.
fn split(items: [Item], reach: Reach, notation: ProofOnly<Notation>) -> List<Choice>
    fails ParseError {
  claim if succeeds {
    result.is_empty() or (result.size > 1 and share_out(result, items))
  }

  claim if succeeds and reach == :words and starts_unclear(items, notation) {
    begin_unclear(result, notation)
  }

  claim if succeeds
      and reach == :phrases
      and has_unclear(items, notation)
      and not result.is_empty() {
    any choice in result { has_unclear(choice.items, notation) }
  }

  spec span = first_unclear(items, notation)
  var choices = List<Choice>(), start = 0, previous: Size? = none
  for index, item in items {
    invariant 0 <= start <= index and choices.is_empty() == (previous is none)
    invariant share_out(choices, items[..start])
    invariant if reach == :words and starts_unclear(items, notation) {
      splits_first_word(items, index, start, choices, notation)
    }

    invariant if reach == :phrases and has_unclear(items, notation) {
      start <= span.start or any choice in choices { has_unclear(choice.items, notation) }
    }

    if item is :slash(at) and (reach == :words or is_beside_space(items, index)) {
      prove if reach == :phrases and has_unclear(items, notation) and start <= span.start <= index {
        has_unclear(items[start..index], notation)
      } by {
        unclear_is_in_one_phrase(items, span.start, span.end, start, index, notation)
      }

      choices.push(choice_from(items[start..index], previous else at, notation))
      start = index + 1
      previous = at
    }
  }

  prove if has_unclear(items, notation) and start <= span.start {
    has_unclear(items[start..], notation)
  } by {
    unclear_is_in_one_phrase(items, span.start, span.end, start, items.size, notation)
  }

  if previous is some(at) { choices.push(choice_from(items[start..], at, notation)) }
  choices
}

fn choice_from(items: [Item], slash_at: Size, notation: ProofOnly<Notation>) -> Choice
    fails ParseError {
  claim if succeeds { holds_all(result.items, items) }

  claim if succeeds and has_unclear(items, notation) { has_unclear(result.items, notation) }
  claim if succeeds and not items.has(:space) { result.items == items }

  (before, middle, after) = trim_spaces(items)
  proof unclear_is_not_trimmed(before, middle, after, notation)
  if middle.is_empty() {
    fail ParseError { at: slash_at, problem: :missing_alternative }
  }

  Choice { items: middle, slash_at }
}

// Returns the leading spaces, what's between, and the trailing spaces.
fn trim_spaces(items: [Item]) -> ([Item], [Item], [Item]) {
  claim result.0 + result.1 + result.2 == items
  claim (every item in result.0 { item is :space }) and every item in result.2 { item is :space }

  start = items.find_where(item => item is not :space) else items.size
  end = items.find_last_where(item => item is not :space).map(last => last + 1) else start
  (items[..start], items[start..end], items[end..])
}

fn around(before: [Item], take item: Item, after: [Item]) -> List<Item> {
  claim holds_all(result, [old item])

  var items = copy before
  items.push(item)
  items.extend(after)
  items
}

// Whether a word that comes first or after a space has an ending with no clear place.
pub spec fn has_unclear(items: [Item], notation: Notation) -> Bool {
  any start in 0..items.size {
    any end in 0..=items.size { is_unclear_at(items, start, end, notation) }
  }
}

pub spec fn is_unclear_at(items: [Item], start: Int, end: Int, notation: Notation) -> Bool {
  0 <= start < end <= items.size
    and (start == 0 or items[start - 1] is :space)
    and (end == items.size or items[end] is :space | :slash(_))
    and is_unclear(items[start..end], notation)
}
