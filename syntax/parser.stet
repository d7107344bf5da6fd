// Turns an entry's tokens into parts.

import ./errors { ParseError }
import ./notation { Notation, is_abbreviated, is_protected }
import ./scanner { Item, Token, any_has_whole, normalized, token_has_whole }
import ./slashes
import ./tree { Part, has_whole }

// A parenthesis that's still open, and the items that came before it.
data Opening { at: Size, before: List<Item> }

pub fn parse(text: Str, notation: Notation, max_nesting: Size) -> List<Part> fails ParseError {
  claim if succeeds { splits_nothing_protected(result, text, notation) }

  read(scanner.scan(text, notation), max_nesting)
}

fn read(tokens: [Token], max_nesting: Size) -> List<Part> fails ParseError {
  claim if succeeds {
    every piece: List<Char> {
      if token_has_whole(tokens, piece) { has_whole(result, piece) }
    }
  }

  var items = List<Item>(), openings = List<Opening>()
  for done, token in tokens {
    invariant every piece: List<Char> {
      if token_has_whole(tokens[..done], piece) {
        any_has_whole(items, piece)
          or any opening in openings { any_has_whole(opening.before, piece) }
      }
    }

    match token {
      :item(item) => items.push(item)
      :open(at) => {
        if openings.size >= max_nesting {
          fail ParseError { at, problem: :nested_too_deeply(max_nesting) }
        }

        openings.push(Opening { at, before: replace(edit items, []) })
      }
      :close(at) => {
        opening = openings.pop() else fail ParseError { at, problem: :unopened_parenthesis }
        if items.is_empty() {
          fail ParseError { at: opening.at, problem: :empty_parentheses }
        }

        group = slashes.read_phrases(items)
        items = take opening.before
        items.push(:group(group))
      }
    }
  }

  if openings.last() is some(opening) {
    fail ParseError { at: opening.at, problem: :unclosed_parenthesis }
  }

  if not tokens.any(is_visible) { fail ParseError { at: 0, problem: :blank_entry } }
  slashes.read_phrases(items)
}

fn is_visible(token: Token) -> Bool { token is :item(item) and item is not :space | :slash(_) }

// Whether each exception or fraction in the text is whole in one required part, unless it's within
// an abbreviation.
pub spec fn splits_nothing_protected(parts: [Part], text: Str, notation: Notation) -> Bool {
  chars = normalized(text)
  every start in 0..chars.size {
    every end in 0..=chars.size {
      if is_protected(notation, chars, start, end) {
        has_whole(parts, chars[start..end]) or is_abbreviated(notation, chars, start, end)
      }
    }
  }
}
