// Matches the opening and closing marks of a word's choices: first those that are both in one
// choice, as in "hi"/hello, and then the rest, as in "yes/no"/maybe.

import ./choices { Choice }
import ./items { Item, closing_marks }
import ./letters

pub data Pair { open: Place, close: Place }
pub data Place { choice: Size, index: Size }

// A mark closes the innermost one that's still open, if the two make a pair.
type Matcher { unclosed: List<(Char, Place)> = [] }

// Reads the next item, and returns the pair that it closes.
fn Matcher.read(edit self, item: Item, place: Place, can_open: Bool, can_close: Bool) -> Pair? {
  :plain(char) = item else return none
  if can_close and @unclosed.last() is some((mark, open)) and letters.are_a_pair(mark, char) {
    @unclosed.pop()
    return Pair { open, close: place }
  }

  if can_open { @unclosed.push((char, place)) }
  none
}

// For each item of a choice, returns whether it's one of a pair of marks that are both in that
// choice. No pair opens at `opens_before` or later.
pub fn within(choice: [Item], opens_before: Size) -> List<Bool> {
  claim result.size == choice.size

  var paired = List.filled(choice.size, false), matcher = Matcher {}
  for index, item in choice {
    // A quotation mark straight after another one opens as well.
    can_close = matcher.unclosed.last() is some((_, open)) and open.index < index - 1
    can_open = index < opens_before and item.is_opening_mark()
    if matcher.read(item, Place { choice: 0, index }, can_open, can_close) is some(pair) {
      paired[pair.open.index] = true
      paired[index] = true
    }
  }

  paired
}

// Returns the pairs that open on one choice and close on a later one, in the order that they close.
pub fn across(choices: [Choice]) -> List<Pair> {
  var pairs = List<Pair>(), matcher = Matcher {}
  for choice in 0..choices.size {
    items = choices[choice].items

    // This test is for speed.
    may_open = choice < choices.size - 1 and items.any(item => item.is_opening_mark())
    if matcher.unclosed.is_empty() and not may_open { continue }

    // A mark that's all there is isn't around anything, as in [/].
    leading = items.find_where(item => not item.is_opening_mark()) else continue
    if items.size == 1 { continue }

    // A quotation mark could face either way, but not among the marks that a choice ends with.
    opens_before = max(leading, items.size - closing_marks(items).size)
    paired = within(items, opens_before)
    for index, item in items {
      if paired[index] { continue }
      can_open = index < opens_before and item.is_opening_mark() and not faces_back(items, index)
      pair = matcher.read(item, Place { choice, index }, can_open, can_close: index >= leading)
        else continue
      if pair.open.choice < choice { pairs.push(pair) }
    }
  }

  pairs
}

// Whether a mark could close, and is straight after a letter or a number, as in 5"x.
fn faces_back(choice: [Item], index: Size) -> Bool {
  if index == 0 or not choice[index].is_closing_mark() { return false }
  :plain(before) = choice[index - 1] else return choice[index - 1] is not :group(_)
  letters.continues_word(before) or letters.is_digit(before)
}
