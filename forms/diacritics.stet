// Puts each letter's diacritics in Unicode's order. Taking a text apart a character at a time
// doesn't: ǰ with a dot below has its caron first, and its capital, which Unicode can't put
// together, has it last.

import unicode
import ../syntax/letters

// `pieces` are characters that have been taken apart.
pub fn put_in_order(take pieces: List<Char>) -> List<Char> {
  claim result == in_order(old pieces)

  // This check is for speed. Few texts have two diacritics on a letter.
  if not has_two_diacritics_together(pieces) {
    proof lone_diacritics_are_in_order(pieces)
    return pieces
  }

  var ordered = List<Char>(), start = 0
  for index, piece in pieces {
    invariant 0 <= start <= index
      and every diacritic in pieces[start..index] { is_diacritic(diacritic) }
    invariant in_order(pieces) == ordered + in_order(pieces[start..])

    if letters.needs_a_letter(piece) { continue }
    proof order_splits_at(pieces[start..index], piece, pieces[index + 1..])
    prove pieces[start..] == pieces[start..index] + [piece] + pieces[index + 1..]
    add_diacritics(edit ordered, pieces[start..index])
    ordered.push(piece)
    start = index + 1
  }

  add_diacritics(edit ordered, pieces[start..])
  ordered
}

fn has_two_diacritics_together(pieces: [Char]) -> Bool {
  any index in 1..pieces.size {
    letters.needs_a_letter(pieces[index]) and letters.needs_a_letter(pieces[index - 1])
  }
}

fn add_diacritics(edit ordered: List<Char>, diacritics: [Char]) {
  claim ordered == old ordered + sorted(diacritics)

  if diacritics.size > 1 { ordered.append(sort(diacritics)) } else { ordered.extend(diacritics) }
}

fn sort(diacritics: [Char]) -> List<Char> { unicode.nfd(Text.from_chars(diacritics)).char_list() }

pub spec fn in_order(pieces: [Char]) -> List<Char> {
  base = pieces.find_where(piece => not is_diacritic(piece)) else return sorted(pieces)
  sorted(pieces[..base]) + [pieces[base]] + in_order(pieces[base + 1..])
}

// This is `letters.needs_a_letter`, for claims.
pub spec fn is_diacritic(piece: Char) -> Bool {
  if letters.needs_a_letter(piece) returns needs_one { return needs_one }
  false
}

spec fn sorted(diacritics: [Char]) -> List<Char> {
  if 1 < diacritics.size <= 1 << 48 and sort(diacritics) returns result { return result }
  diacritics
}

// Whether joining the two would put no diacritic beside another.
pub spec fn keep_apart(first: [Char], rest: [Char]) -> Bool {
  not (first is [.., last] and is_diacritic(last) and rest is [next, ..] and is_diacritic(next))
}

pub proof fn orders_join(first: [Char], rest: [Char]) {
  require keep_apart(first, rest)
  claim in_order(first + rest) == in_order(first) + in_order(rest)

  if first is [.., last] and not is_diacritic(last) {
    order_splits_at(first[..first.size - 1], last, rest)
    order_splits_at(first[..first.size - 1], last, [])
  } else if rest is [next, ..] and not is_diacritic(next) {
    order_splits_at(first, next, rest[1..])
  }
}

proof fn lone_diacritics_are_in_order(pieces: [Char]) {
  require every index in 1..pieces.size {
    not (is_diacritic(pieces[index]) and is_diacritic(pieces[index - 1]))
  }

  claim in_order(pieces) == pieces
  decreases pieces.size

  prove if pieces.size > 1 { not (is_diacritic(pieces[1]) and is_diacritic(pieces[0])) }

  if pieces.find_where(piece => not is_diacritic(piece)) is some(base) {
    lone_diacritics_are_in_order(pieces[base + 1..])
  }
}

proof fn order_splits_at(before: [Char], base: Char, after: [Char]) {
  require not is_diacritic(base)
  claim in_order(before + [base] + after) == in_order(before) + [base] + in_order(after)
  decreases before.size

  if before.find_where(piece => not is_diacritic(piece)) is some(first) {
    order_splits_at(before[first + 1..], base, after)
  }
}
