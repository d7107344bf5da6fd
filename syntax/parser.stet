// Turns an entry's tokens into parts.

part proofs/parser

import ./agreement
import ./assembly
import ./commas
import ./endings
import ./errors { ParseError }
import ./hyphens
import ./inflection { is_unclear }
import ./items { Group, Item, any_has_whole }
import ./normalization { normalized }
import ./notation { Notation, has_sets, is_in_an_ending }
import ./protection { is_abbreviated, is_protected }
import ./scanner { Token, token_has_whole }
import ./slashes { Span, has_unclear, is_unclear_at }
import ./tree { Part, has_whole }

// A parenthesis that's still open, and the items that came before it.
data Opening { at: Size, before: List<Item> }

pub fn parse(text: Str, notation: Notation, max_nesting: Size) -> List<Part> fails ParseError {
  claim if succeeds {
    splits_nothing_protected(result, text, notation, max_nesting)
  }

  claim if has_unclear_ending(text, notation) { fails }

  items = read(scanner.scan(text, notation), notation, max_nesting)
  if has_sets(notation) { agreement.to_parts(items) } else { assembly.to_free_parts(items) }
}

fn read(tokens: [Token], notation: Notation, max_nesting: Size) -> List<Item> fails ParseError {
  claim if succeeds {
    every piece: List<Char> {
      if token_has_whole(tokens, piece) and not is_in_an_ending(notation, piece) {
        any_has_whole(result, piece)
      }
    }
  }

  claim if has_unclear_token(tokens, notation) { fails }

  spec span = first_unclear_token(tokens, notation)
  var items = List<Item>(), openings = List<Opening>()
  for done, token in tokens {
    invariant every piece: List<Char> {
      if token_has_whole(tokens[..done], piece) and not is_in_an_ending(notation, piece) {
        any_has_whole(items, piece)
          or any opening in openings { any_has_whole(opening.before, piece) }
      }
    }

    invariant if has_unclear_token(tokens, notation) {
      follows_unclear(tokens, span, done, items, openings, notation)
    }

    spec items_before = items
    spec openings_before = openings
    match token {
      :item(item) => items.push(item)
      :open(at) => {
        if openings.size >= max_nesting {
          fail ParseError { at, problem: :nested_too_deeply(max_nesting) }
        }

        openings.push(Opening { at, before: replace(edit items, []) })
      }
      :close(at) => {
        opening = openings.pop() else fail ParseError { at, problem: :unopened_parenthesis }
        if items.is_empty() {
          fail ParseError { at: opening.at, problem: :empty_parentheses }
        }

        group = Group {
          items: Frozen.of(slashes.read_phrases(items, notation)),
          ending: endings.in_parentheses(items, notation),
          has_suffix: hyphens.read(items, notation).has_later_suffix,
        }

        items = take opening.before
        items.push(:group(group))
      }
    }

    prove if has_unclear_token(tokens, notation) {
      follows_unclear(tokens, span, done + 1, items, openings, notation)
    } by {
      unclear_is_followed(
        tokens, span, done, items_before, openings_before, items, openings, notation,
      )
    }
  }

  if openings.last() is some(opening) {
    fail ParseError { at: opening.at, problem: :unclosed_parenthesis }
  }

  if not tokens.any(is_visible) { fail ParseError { at: 0, problem: :blank_entry } }
  prove if has_unclear_token(tokens, notation) { has_unclear(items, notation) } by {
    unclear_is_at_this_level(tokens, span, tokens.size, items, openings, notation)
  }

  phrases = slashes.read_phrases(items, notation)

  // This test is for speed.
  has_comma = tokens.any(token => token is :item(item) and commas.is_comma(item))
  if has_comma { commas.move_into_groups(phrases) } else { phrases }
}

fn is_visible(token: Token) -> Bool { token is :item(item) and not item.is_separator() }

// Whether each exception or fraction in the text is whole in one required part, unless it's within
// an abbreviation, a declared ending or nested words that agree.
pub spec fn splits_nothing_protected(
  parts: [Part],
  text: Str,
  notation: Notation,
  max_nesting: Size,
) -> Bool {
  chars = normalized(text)
  every start in 0..chars.size {
    every end in 0..=chars.size {
      if is_protected(notation, chars, start, end) {
        has_whole(parts, chars[start..end])
          or is_abbreviated(notation, chars, start, end)
          or is_in_an_ending(notation, chars[start..end])
          or is_only_in_nests(chars[start..end], text, notation, max_nesting)
      }
    }
  }
}

// Whether sets are declared, and a piece is whole in the text's items, but only within a set or a
// word with an ending that has another inside it.
spec fn is_only_in_nests(piece: [Char], text: Str, notation: Notation, max_nesting: Size) -> Bool {
  if scanner.scan(text, notation) returns tokens
      and read(tokens, notation, max_nesting) returns items {
    return has_sets(notation)
      and any_has_whole(items, piece)
      and not agreement.has_outside_nests(items, piece)
  }

  false
}

// Whether the text has a word and an ending with no clear place on it, such as knife/-ves.
pub spec fn has_unclear_ending(text: Str, notation: Notation) -> Bool {
  if scanner.scan(text, notation) returns tokens { return has_unclear_token(tokens, notation) }
  false
}

spec fn has_unclear_token(tokens: [Token], notation: Notation) -> Bool {
  any start in 0..tokens.size {
    any end in 0..=tokens.size { is_unclear_word(tokens, start, end, notation) }
  }
}

spec fn is_unclear_word(tokens: [Token], start: Int, end: Int, notation: Notation) -> Bool {
  0 <= start < end <= tokens.size
    and (start == 0 or tokens[start - 1] is :open(_) | :item(:space))
    and (end == tokens.size or tokens[end] is :close(_) | :item(:space | :slash(_)))
    and (every token in tokens[start..end] { token is :item(_) })
    and is_unclear(items_of(tokens[start..end]), notation)
}

spec fn items_of(tokens: [Token]) -> List<Item> {
  tokens.map(token => if token is :item(item) { item } else { Item.space })
}
