// Decides which of the marks around a slash's words belong to them all, as in "Is it him/her?",
// and which go around just some of them, as in ¿sí/no?/¿quizás?.

import ./items { Item, closing_marks }
import ./letters
import ./pairs { Pair }

// How many marks at the start and at the end belong to all the words, and what each gets besides.
pub data Sharing { opening: Size, closing: Size, marks: List<Marks> }

// The marks that go around one word, from the pairs that aren't shared. `lifted` is how many of the
// opening ones the word itself starts with. Any other mark that was written on it stays there.
pub data Marks { opening: List<Item> = [], closing: List<Item> = [], lifted: Size = 0 }

// For each item of a word, `paired` says whether it's a mark that's accounted for by a pair.
data Marked { items: [Item], paired: List<Bool> } where paired.size == items.size

pub fn share(words: [[Item]]) -> Sharing {
  require words.size > 1
  spec final = words[words.size - 1]

  claim result.opening <= words[0].size
    and every item in words[0][..result.opening] { item.is_opening_mark() }
  claim result.closing <= final.size
    and every item in final[final.size - result.closing..] { item.is_closing_mark() }

  last = words.size - 1
  spanning = pairs.across(words)
  var marks = List.filled(words.size, Marks {})

  // This test is for speed.
  if spanning.is_empty()
      and not words[0][0].is_opening_mark()
      and closing_marks(words[last]).is_empty() {
    return Sharing { opening: 0, closing: 0, marks }
  }

  var marked = words.map(word => Marked.new(word))
  for pair in spanning {
    if pair.open.choice > 0 or pair.close.choice < last { set_paired(edit marked, pair) }
  }

  opening = shared_opening(marked[0], marked[1..])
  for index in 0..opening { marked[0].paired[index] = true }
  closing = shared_closing(marked[last], marked[..last], words[0][..opening])

  for pair in reverse spanning {
    shared = if pair.open.choice == 0 { opening } else { 0 }
    if pair.open.index >= shared { add_opening(edit marks, words, pair, shared) }
  }

  for pair in spanning {
    set_paired(edit marked, pair)
    if pair.close.choice < last or pair.close.index < words[last].size - closing {
      add_closing(edit marks, marked, pair)
    }
  }

  Sharing { opening, closing, marks }
}

fn set_paired(edit marked: [Marked], pair: Pair) {
  for place in [pair.open, pair.close] { marked[place.choice].paired[place.index] = true }
}

// The outer pairs come first. `shared` is how many marks the pair's first word has given up.
fn add_opening(edit marks: [Marks], words: [[Item]], pair: Pair, shared: Size) {
  first = pair.open.choice

  // A combining mark can't be parted from the mark that it's on.
  is_lifted = pair.open.index == shared + marks[first].lifted
    and not (words[first].get(pair.open.index + 1) is some(next) and next.needs_a_letter())
  if is_lifted { marks[first].lifted += 1 }
  for word in (if is_lifted { first } else { first + 1 })..=pair.close.choice {
    marks[word].opening.push(words[first][pair.open.index])
  }
}

// The inner pairs come first. A pair's words share the stops inside it, as in "yes/no?"/maybe.
fn add_closing(edit marks: [Marks], marked: [Marked], pair: Pair) {
  (last, end) = (marked[pair.close.choice], pair.close.index)
  inside = Marked { items: last.items[..end], paired: last.paired[..end] }
  stops = shared_closing(inside, marked[pair.open.choice..pair.close.choice], [])
  for word in pair.open.choice..pair.close.choice {
    marks[word].closing.extend(last.items[end - stops..end + 1])
  }
}

fn Marked.new(items: [Item]) -> Marked { Marked { items, paired: pairs.within(items, items.size) } }

// How many marks at the start of a word would belong to the words after it too.
pub fn unclosed_opening(word: [Item]) -> Size {
  claim result <= word.size

  if not (word is [first, ..] and first.is_opening_mark()) { return 0 }  // This is for speed.
  shared_opening(Marked.new(word), [])
}

// How many marks at the start of the first word belong to the others too. One that's closed in that
// word doesn't, as in "hi"/hello, and none do if another word leaves one open.
fn shared_opening(first: Marked, others: [Marked]) -> Size {
  claim result <= first.items.size
    and every item in first.items[..result] { item.is_opening_mark() }

  if others.any(other => other.items[0].is_opening_mark() and not other.paired[0]) { return 0 }
  marks = first.items.find_where(item => not item.is_opening_mark()) else return 0
  first.paired[..marks].find(true) else marks
}

// How many marks at the end of the last word belong to the others too. One that was opened in that
// word doesn't, and none do if another word has a quote or bracket to spare, as in 5"/6". `opening`
// has the marks that they share at the start.
fn shared_closing(last: Marked, others: [Marked], opening: [Item]) -> Size {
  claim result <= last.items.size
    and every item in last.items[last.items.size - result..] { item.is_closing_mark() }

  marks = closing_marks(last.items)
  if marks.size == last.items.size or others.any(other => has_spare_closer(other)) { return 0 }

  paired = last.paired[last.items.size - marks.size..]
  rest = marks[paired.find_last_where(is_paired => is_paired).map(index => index + 1) else 0..]

  // If another word has a stop, the last keeps its own, as in yes!/no?.
  if others.any(other => has_stop(other.items)) {
    shared = rest.find_where(mark => not is_stop(mark) or opening.any(open => closes(mark, open)))
    return rest.size - (shared else rest.size)
  }

  keeps_dot = rest is [:plain('.'), ..] and others.any(other => ends_with_dot(other.items))
  if keeps_dot { rest.size - 1 } else { rest.size }
}

fn has_spare_closer(word: Marked) -> Bool {
  for index in word.items.size - closing_marks(word.items).size..word.items.size {
    if not is_stop(word.items[index]) and not word.paired[index] { return true }
  }

  false
}

// A lone dot isn't counted. It ends an abbreviation, as in p.m./noon?, and goes only with a dot.
fn has_stop(word: [Item]) -> Bool {
  marks = closing_marks(word)
  marks is not [:plain('.')] and marks.any(mark => is_stop(mark))
}

fn ends_with_dot(word: [Item]) -> Bool { word is [.., :plain('.') | :protected([.., '.'])] }
fn is_stop(item: Item) -> Bool { item is :plain(char) and letters.is_stop(char) }

fn closes(mark: Item, opening: Item) -> Bool {
  mark is :plain(close) and opening is :plain(open) and letters.are_a_pair(open, close)
}
