// Follows a word with an unclear ending from the tokens to the items of its parentheses.

part of parser

spec fn first_unclear_token(tokens: [Token], notation: Notation) -> Span {
  opaque

  claim if has_unclear_token(tokens, notation) {
    is_unclear_word(tokens, result.start, result.end, notation)
  }

  start = range_list(0, tokens.size)
      .first_where(at => any end in 0..=tokens.size { is_unclear_word(tokens, at, end, notation) })
    else 0
  Span {
    start,
    end: range_list(0, tokens.size + 1)
        .first_where(end => is_unclear_word(tokens, start, end, notation))
      else 0,
  }
}

// Whether the items have an unclear ending that they would still have with more items after them.
spec fn has_finished_unclear(items: [Item], notation: Notation) -> Bool {
  any start in 0..items.size {
    any end in 0..items.size { is_unclear_at(items, start, end, notation) }
  }
}

// Where the word at `span` is, once `done` tokens have been read.
spec fn follows_unclear(
  tokens: [Token],
  span: Span,
  done: Int,
  items: [Item],
  openings: [Opening],
  notation: Notation,
) -> Bool {
  if not 0 <= span.start <= span.end <= tokens.size { return false }
  if done < span.start { return true }
  if done > span.end {
    return has_finished_unclear(items, notation)
      or any opening in openings { has_finished_unclear(opening.before, notation) }
  }

  start = items.size - (done - span.start)
  start >= 0
    and (start == 0 or items[start - 1] is :space)
    and items[start..] == items_of(tokens[span.start..done])
}

proof fn unclear_stays_finished(items: [Item], item: Item, notation: Notation) {
  claim if has_finished_unclear(items, notation) { has_finished_unclear(items + [item], notation) }
}

proof fn unclear_is_at_this_level(
  tokens: [Token],
  span: Span,
  done: Int,
  items: [Item],
  openings: [Opening],
  notation: Notation,
) {
  require is_unclear_word(tokens, span.start, span.end, notation),
    follows_unclear(tokens, span, done, items, openings, notation)
  require done == span.end or (done > span.end and openings.is_empty())
  claim has_unclear(items, notation)
}

proof fn unclear_is_followed(
  tokens: [Token],
  span: Span,
  done: Int,
  items: [Item],
  openings: [Opening],
  next_items: [Item],
  next_openings: [Opening],
  notation: Notation,
) {
  require is_unclear_word(tokens, span.start, span.end, notation), 0 <= done < tokens.size
  require follows_unclear(tokens, span, done, items, openings, notation)
  require match tokens[done] {
    :item(item) => next_items == items + [item] and next_openings == openings
    :open(_) => next_items.is_empty()
      and next_openings.size == openings.size + 1
      and next_openings[..openings.size] == openings
      and next_openings[openings.size].before == items
    :close(_) => not has_unclear(items, notation)
      and openings.size > 0
      and next_openings == openings[..openings.size - 1]
      and next_items.size > 0
      and next_items[..next_items.size - 1] == openings[openings.size - 1].before
  }

  claim follows_unclear(tokens, span, done + 1, next_items, next_openings, notation)

  start = items.size - (done - span.start)
  if done == span.end {
    prove next_items[start..items.size] == items[start..]
  } else if done > span.end and next_items.size > 0 {
    last = next_items.size - 1
    unclear_stays_finished(next_items[..last], next_items[last], notation)
  }
}
