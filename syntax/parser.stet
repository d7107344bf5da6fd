// Turns an entry's tokens into parts.

import ./errors { ParseError }
import ./notation { Notation }
import ./scanner { Item, Token }
import ./slashes
import ./tree { Part }

// A parenthesis that's still open, and the items that came before it.
data Opening { at: Size, before: List<Item> }

pub fn parse(text: Str, notation: Notation, max_nesting: Size) -> List<Part> fails ParseError {
  var items = List<Item>(), openings = List<Opening>()
  tokens = scanner.scan(text, notation)
  for token in tokens {
    match token {
      :item(item) => items.push(item)
      :open(at) => {
        if openings.size >= max_nesting {
          fail ParseError { at, problem: :nested_too_deeply(max_nesting) }
        }

        openings.push(Opening { at, before: replace(edit items, []) })
      }
      :close(at) => {
        opening = openings.pop() else fail ParseError { at, problem: :unopened_parenthesis }
        if items.is_empty() {
          fail ParseError { at: opening.at, problem: :empty_parentheses }
        }

        group = slashes.read_phrases(items)
        items = take opening.before
        items.push(:group(group))
      }
    }
  }

  if openings.last() is some(opening) {
    fail ParseError { at: opening.at, problem: :unclosed_parenthesis }
  }

  if not tokens.any(is_visible) { fail ParseError { at: 0, problem: :blank_entry } }
  slashes.read_phrases(items)
}

fn is_visible(token: Token) -> Bool { token is :item(item) and item is not :space | :slash(_) }
