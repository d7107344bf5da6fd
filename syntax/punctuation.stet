// Decides which of the marks around a word's choices belong to them all, as in "Is it him/her?",
// and which go around just some of them, as in ¿sí/no?/¿quizás?.

import ./choices { Choice }
import ./items { Item, closing_marks, holds_all }
import ./letters
import ./pairs { Pair, Place }

// How many marks at the start and at the end of a word belong to all its choices.
pub data Shared { opening: Size, closing: Size }

// For each item of a choice, `taken` says whether it's a mark whose place has been settled. Such a
// mark isn't shared, and doesn't keep any other from being.
data Marked { items: [Item], taken: List<Bool> } where taken.size == items.size

// Takes the shared marks off the first and last choices, and frames each choice with the other
// pairs that it's in.
pub fn share(edit choices: List<Choice>) -> Shared {
  require choices.size > 1
  spec first = (old choices)[0].items
  spec final = (old choices)[(old choices).size - 1].items

  claim result.opening <= first.size
    and every item in first[..result.opening] { item.is_opening_mark() }
  claim result.closing <= final.size
    and every item in final[final.size - result.closing..] { item.is_closing_mark() }
  claim choices.size == (old choices).size
  claim every index, choice in old choices { only_loses_marks(choice.items, choices[index].items) }

  last = choices.size - 1
  spanning = pairs.across(choices)

  // This test is for speed.
  if spanning.is_empty()
      and not choices[0].items[0].is_opening_mark()
      and closing_marks(choices[last].items).is_empty() {
    return Shared { opening: 0, closing: 0 }
  }

  // Only a pair around all the choices can be shared. Those are outermost, so they close last.
  first_around_all = spanning.find_where(
    pair => pair.open.choice == 0 and pair.close.choice == last
  ) else spanning.size
  (around_some, around_all) = (spanning[..first_around_all], spanning[first_around_all..])
  var marked = choices.map(choice => Marked.new(choice.items))
  for pair in around_some { take_marks(edit marked, pair) }

  opening = shared_opening(marked[0], marked[1..])
  for index in 0..opening { marked[0].taken[index] = true }
  closing = shared_closing(marked[last], marked[..last], marked[0].items[..opening])
  end = marked[last].items.size - closing

  // Each half of a pair that isn't shared goes in the frames, the outer halves furthest out.
  for pair in reverse spanning { add_opening(edit choices, pair, opening) }
  for pair in around_some { add_closing(edit choices, marked, pair) }
  for pair in around_all {
    if pair.close.index >= end { break }

    // Its marks were left free in case they'd be shared. Now they'd only look like spare ones, and
    // keep the stops inside them from being shared.
    take_marks(edit marked, pair)
    add_closing(edit choices, marked, pair)
  }

  choices[0].items = choices[0].items[opening..]
  choices[last].items = choices[last].items[..end]
  Shared { opening, closing }
}

fn take_marks(edit marked: [Marked], pair: Pair) {
  for place in [pair.open, pair.close] { marked[place.choice].taken[place.index] = true }
}

// Adds a pair's opening mark to the frames of its choices, unless it's one of the word's first
// `opening` marks.
fn add_opening(edit choices: [Choice], pair: Pair, opening: Size) {
  claim only_frames_differ(old choices, choices)

  Place { choice: first, index } = pair.open
  shared = if first == 0 { opening } else { 0 }
  if index < shared { return }

  // A diacritic can't be parted from the mark that it's on.
  items = choices[first].items
  is_lifted = index == shared + choices[first].frame.lifted
    and not (items.get(index + 1) is some(next) and next.needs_a_letter())
  if is_lifted { choices[first].frame.lifted += 1 }
  for choice in (if is_lifted { first } else { first + 1 })..=pair.close.choice {
    choices[choice].frame.opening.push(items[index])
  }
}

// A pair's choices share the stops inside it, as in "yes/no?"/maybe. The last one has them already.
fn add_closing(edit choices: [Choice], marked: [Marked], pair: Pair) {
  claim only_frames_differ(old choices, choices)

  (last, end) = (marked[pair.close.choice], pair.close.index)
  inside = Marked { items: last.items[..end], taken: last.taken[..end] }
  stops = shared_closing(inside, marked[pair.open.choice..pair.close.choice], [])
  for choice in pair.open.choice..pair.close.choice {
    choices[choice].frame.closing.extend(last.items[end - stops..end + 1])
  }
}

fn Marked.new(items: [Item]) -> Marked { Marked { items, taken: pairs.within(items, items.size) } }

// How many marks at the start of a word would belong to any choices after it too.
pub fn unclosed_opening(word: [Item]) -> Size {
  claim result <= word.size

  if not (word is [first, ..] and first.is_opening_mark()) { return 0 }  // This is for speed.
  shared_opening(Marked.new(word), [])
}

// How many marks at the start of the first choice belong to the others too. One that's closed in
// that choice doesn't, as in "hi"/hello, and none do if another choice leaves one open.
fn shared_opening(first: Marked, others: [Marked]) -> Size {
  claim result <= first.items.size
    and every item in first.items[..result] { item.is_opening_mark() }

  if others.any(other => other.items[0].is_opening_mark() and not other.taken[0]) { return 0 }
  marks = first.items.find_where(item => not item.is_opening_mark()) else return 0
  first.taken[..marks].find(true) else marks
}

// How many marks at the end of the last choice belong to the others too. One that was opened in
// that choice doesn't, and none do if another choice has a quote or bracket to spare, as in 5"/6".
// `opening` has the marks that they share at the start.
fn shared_closing(last: Marked, others: [Marked], opening: [Item]) -> Size {
  claim result <= last.items.size
    and every item in last.items[last.items.size - result..] { item.is_closing_mark() }

  marks = closing_marks(last.items)
  if marks.size == last.items.size or others.any(other => has_spare_closer(other)) { return 0 }

  taken = last.taken[last.items.size - marks.size..]
  rest = marks[taken.find_last_where(is_taken => is_taken).map(index => index + 1) else 0..]

  // If another choice has a stop, the last keeps its own, as in yes!/no?.
  if others.any(other => has_stop(other.items)) {
    shared = rest.find_where(mark => not is_stop(mark) or opening.any(open => closes(mark, open)))
    return rest.size - (shared else rest.size)
  }

  keeps_dot = rest is [:plain('.'), ..] and others.any(other => ends_with_dot(other.items))
  if keeps_dot { rest.size - 1 } else { rest.size }
}

fn has_spare_closer(choice: Marked) -> Bool {
  for index in choice.items.size - closing_marks(choice.items).size..choice.items.size {
    if not is_stop(choice.items[index]) and not choice.taken[index] { return true }
  }

  false
}

// A lone dot isn't counted. It ends an abbreviation, as in p.m./noon?, and goes only with a dot.
fn has_stop(choice: [Item]) -> Bool {
  marks = closing_marks(choice)
  marks is not [:plain('.')] and marks.any(mark => is_stop(mark))
}

fn ends_with_dot(choice: [Item]) -> Bool { choice is [.., :plain('.') | :protected([.., '.'])] }

fn is_stop(item: Item) -> Bool { item is :plain(char) and letters.is_stop(char) }

fn closes(mark: Item, opening: Item) -> Bool {
  mark is :plain(close) and opening is :plain(open) and letters.are_a_pair(open, close)
}

// Whether a choice keeps all that it has whole, and all its items if it has no mark at either end.
pub spec fn only_loses_marks(before: [Item], after: [Item]) -> Bool {
  holds_all(after, before)
    and (after == before
      or (before is [first, ..] and first.is_opening_mark())
      or (before is [.., last] and last.is_closing_mark()))
}

spec fn only_frames_differ(before: [Choice], after: [Choice]) -> Bool {
  after.size == before.size and every index, choice in before { after[index].items == choice.items }
}
