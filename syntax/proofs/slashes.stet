part of slashes

// These say that all that the items have whole stays whole, unless a declared ending replaces it.
spec fn keeps_all(kept: [Item], items: [Item], notation: Notation) -> Bool {
  every piece: List<Char> {
    if inflection.must_stay(items, piece, notation) { any_has_whole(kept, piece) }
  }
}

spec fn phrases_keep_whole(phrases: [List<Item>], items: [Item], notation: Notation) -> Bool {
  every piece: List<Char> {
    if inflection.must_stay(items, piece, notation) {
      any phrase in phrases { any_has_whole(phrase, piece) }
    }
  }
}

// Whether all that the items have whole is in one of the choices.
spec fn share_out(choices: [Choice], items: [Item]) -> Bool {
  every piece: List<Char> {
    if any_has_whole(items, piece) {
      any choice in choices { any_has_whole(choice.items, piece) }
    }
  }
}

// The rest follows an unclear ending from the items of a phrase to the choices of its word.

pub spec data Span { start: Int, end: Int }

spec fn first_unclear(items: [Item], notation: Notation) -> Span {
  opaque

  claim if has_unclear(items, notation) { is_unclear_at(items, result.start, result.end, notation) }

  ends = range_list(0, items.size + 1)
  start = range_list(0, items.size)
      .first_where(at => any end in 0..=items.size { is_unclear_at(items, at, end, notation) })
    else 0
  Span { start, end: ends.first_where(end => is_unclear_at(items, start, end, notation)) else 0 }
}

spec fn starts_unclear(items: [Item], notation: Notation) -> Bool {
  first = next_slash(items, 0)
  first < items.size
    and is_unclear_pair(items[..first], items[first + 1..next_slash(items, first + 1)], notation)
}

spec fn next_slash(items: [Item], from: Int) -> Int {
  require 0 <= from <= items.size
  claim from <= result <= items.size and (result == items.size or items[result] is :slash(_))
  claim every index in from..result { items[index] is not :slash(_) }

  from + (items[from..].find_where(item => item is :slash(_)) else { items.size - from })
}

// How far `split` has got with the first two choices of a word.
spec fn splits_first_word(
  items: [Item],
  index: Int,
  start: Int,
  choices: [Choice],
  notation: Notation,
) -> Bool {
  first = next_slash(items, 0)
  if first == items.size { return false }
  if index <= first { return start == 0 and choices.size == 0 }
  if index > next_slash(items, first + 1) { return begin_unclear(choices, notation) }
  start == first + 1 and choices.size == 1 and choices[0].items == items[..first]
}

proof fn unclear_has_no_space(items: [Item], start: Int, end: Int, notation: Notation) {
  require is_unclear_at(items, start, end, notation)
  claim every index in start..end { items[index] is not :space }
  claim items[start] is :plain(first)
    and not letters.is_hyphen(first)
    and items[end - 1] is :plain(_)
}

proof fn unclear_is_in_slice(
  items: [Item],
  start: Int,
  end: Int,
  from: Int,
  to: Int,
  notation: Notation,
) {
  require is_unclear_at(items, start, end, notation), 0 <= from <= start, end <= to <= items.size
  claim is_unclear_at(items[from..to], start - from, end - from, notation)
    and has_unclear(items[from..to], notation)
}

proof fn unclear_is_not_trimmed(before: [Item], middle: [Item], after: [Item], notation: Notation) {
  require every item in before { item is :space }, every item in after { item is :space }
  claim if has_unclear(before + middle + after, notation) { has_unclear(middle, notation) }

  items = before + middle + after
  span = first_unclear(items, notation)
  if has_unclear(items, notation) {
    unclear_has_no_space(items, span.start, span.end, notation)
    unclear_is_in_slice(
      items,
      span.start,
      span.end,
      before.size,
      before.size + middle.size,
      notation,
    )
  }
}

proof fn unclear_is_in_one_phrase(
  items: [Item],
  start: Int,
  end: Int,
  from: Int,
  to: Int,
  notation: Notation,
) {
  require is_unclear_at(items, start, end, notation), 0 <= from <= start <= to <= items.size
  require to == items.size
    or (items[to] is :slash(_)
      and (items.get(to - 1) is some(:space) or items.get(to + 1) is some(:space)))
  claim has_unclear(items[from..to], notation)
}

// The space is one of those that `close_up_endings` drops.
proof fn unclear_outlasts_space(before: [Item], after: [Item], notation: Notation) {
  require after is [:slash(_), ..] or (before is [.., :slash(_)] and endings.may_hang(after))
  claim if has_unclear(before + [Item.space] + after, notation) {
    has_unclear(before + after, notation)
  }

  items = before + [Item.space] + after
  span = first_unclear(items, notation)
  if has_unclear(items, notation) {
    shift = if span.end <= before.size { 0 } else { 1 }
    prove is_unclear_at(before + after, span.start - shift, span.end - shift, notation)
  }
}

// Neither a word of plain letters nor its ending has a mark to lose.
proof fn unclear_outlasts_sharing(before: [Choice], after: [Choice], notation: Notation) {
  require after.size == before.size
  require every index, choice in before { only_loses_marks(choice.items, after[index].items) }
  claim if begin_unclear(before, notation) { begin_unclear(after, notation) }

  if begin_unclear(before, notation) {
    prove after[0].items == before[0].items
    prove after[1].items == before[1].items
  }
}

proof fn unclear_is_in_a_later_word(items: [Item], size: Int, notation: Notation) {
  require 0 <= size <= items.size, size == items.size or items[size] is :space
  require every item in items[..size] { item is not :space },
    not starts_unclear(items[..size], notation)
  claim if has_unclear(items, notation) {
    size < items.size and has_unclear(items[size + 1..], notation)
  }
}
