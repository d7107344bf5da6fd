// Decides which of the marks around a slash's words belong to them all, as in "Is it him/her?".

import ./letters
import ./scanner { Item }

// How many marks at the start of the first word belong to the others too. One that's closed in that
// word doesn't, as in "hi"/hello, and none do if another word leaves one open.
pub fn shared_opening(first: [Item], others: [[Item]]) -> Size {
  claim result <= first.size and every item in first[..result] { item.is_opening_mark() }

  if others.any(other => other[0].is_opening_mark() and not are_paired(other)[0]) { return 0 }
  marks = first.find_where(item => not item.is_opening_mark()) else return 0
  if marks == 0 { return 0 }
  are_paired(first)[..marks].find(true) else marks
}

// How many marks at the end of the last word belong to the others too. One that was opened in that
// word doesn't, and none do if another word has a quote or bracket to spare, as in 5"/6". `opening`
// has the marks that they share at the start.
pub fn shared_closing(last: [Item], others: [[Item]], opening: [Item]) -> Size {
  claim result <= last.size and every item in last[last.size - result..] { is_closing_mark(item) }

  marks = closing_marks(last)
  if marks.size == last.size or others.any(other => has_spare_closer(other)) { return 0 }

  paired = are_paired(last)[last.size - marks.size..]
  rest = marks[paired.find_last_where(is_paired => is_paired).map(index => index + 1) else 0..]

  // If another word has a stop, the last keeps its own, as in yes!/no?.
  if others.any(other => has_stop(other)) {
    shared = rest.find_where(mark => not is_stop(mark) or opening.any(open => closes(mark, open)))
    return rest.size - (shared else rest.size)
  }

  keeps_dot = rest is [:plain('.'), ..] and others.any(other => ends_with_dot(other))
  if keeps_dot { rest.size - 1 } else { rest.size }
}

// For each item of a word, returns whether it's one of a pair of marks that are both in that word.
fn are_paired(word: [Item]) -> List<Bool> {
  claim result.size == word.size

  var paired = List.filled(word.size, false), unclosed = List<Size>()
  for index, item in word {
    // A quotation mark straight after another one opens as well.
    if unclosed.last() is some(open) and open < index - 1 and closes(item, word[open]) {
      paired[open] = true
      paired[index] = true
      unclosed.pop()
    } else if item.is_opening_mark() {
      unclosed.push(index)
    }
  }

  paired
}

fn closing_marks(word: [Item]) -> [Item] {
  claim result.size <= word.size and result == word[word.size - result.size..]
  claim every item in result { is_closing_mark(item) }

  letter = word.find_last_where(item => not is_closing_mark(item)) else return word
  word[letter + 1..]
}

fn has_spare_closer(word: [Item]) -> Bool {
  paired = are_paired(word)
  for index in word.size - closing_marks(word).size..word.size {
    if not is_stop(word[index]) and not paired[index] { return true }
  }

  false
}

// A lone dot isn't counted. It ends an abbreviation, as in p.m./noon?, and goes only with a dot.
fn has_stop(word: [Item]) -> Bool {
  marks = closing_marks(word)
  marks is not [:plain('.')] and marks.any(mark => is_stop(mark))
}

fn ends_with_dot(word: [Item]) -> Bool { word is [.., :plain('.') | :protected([.., '.'])] }
fn is_closing_mark(item: Item) -> Bool { item is :plain(char) and letters.is_closing_mark(char) }
fn is_stop(item: Item) -> Bool { item is :plain(char) and letters.is_stop(char) }

fn closes(mark: Item, opening: Item) -> Bool {
  mark is :plain(close) and opening is :plain(open) and letters.are_a_pair(open, close)
}
