// Searches an entry's characters for what isn't shorthand: exceptions, fractions and abbreviations.

import unicode
import ./endings
import ./letters
import ./notation { Notation, has_endings }
import ./word_edges { WordEdges }

// An abbreviation that was found in an entry, which goes on up to `end`.
pub data Expansion { end: Size, wordings: List<Text> }

// For each character, returns the furthest end of the exceptions and fractions that start there or
// earlier. So the character at `index` is inside one if `result[index] > index`.
pub fn protected_ends(notation: Notation, chars: [Char]) -> List<Int> {
  claim result.size == chars.size
  claim every index in 0..chars.size {
    every start in 0..=index { covers(notation, chars, start, result[index]) }
  }

  folded = chars.map(unicode.fold_char)
  var ends = List<Int>(), end = 0, ending_end = -1
  for start in 0..chars.size {
    invariant ends.size == start
    invariant every later in start..=ending_end { touches_an_ending(notation, folded, later) }
    invariant every earlier in 0..start { covers(notation, chars, earlier, end) }
    invariant every index in 0..start {
      every earlier in 0..=index { covers(notation, chars, earlier, ends[index]) }
    }

    if is_fraction_at(chars, start) { end = max(end, start + 3) }
    end = max(end, exception_end(notation, folded, start, needs_slash: start <= ending_end))
    ends.push(end)
    if end <= start and declared_ending_end(notation, folded, start) is some(found) {
      ending_end = found
    }
  }

  ends
}

// If a slash at `slash` has a declared ending and its hyphen after it, returns where that ends. The
// ending may follow a space, or be in parentheses.
fn declared_ending_end(notation: Notation, folded: [Char], slash: Size) -> Int? {
  claim if result is some(end) {
    every start in slash + 1..=end { touches_an_ending(notation, folded, start) }
  }

  if folded[slash] != '/' or not has_endings(notation) { return none }
  var first = slash + 1
  if folded.get(first) == ' ' { first += 1 }
  if folded.get(first) == '(' { first += 1 }
  end = first + try endings.declared_size(folded[first..], notation)
  prove is_hyphenated_ending(notation, folded, slash, first + Int(folded[first] == '¨'), end)
  end
}

// Returns where the longest exception at `start` ends, or `start` if there's none.
fn exception_end(notation: Notation, folded: [Char], start: Size, needs_slash: Bool) -> Int {
  claim every exception in notation.exceptions {
    if stands_at(folded, start, exception) and (exception.has('/') or not needs_slash) {
      start + exception.size <= result
    }
  }

  var end: Int = start
  for exception in notation.exceptions {
    if needs_slash and not exception.has('/') { continue }
    if is_exception_at(folded, start, exception) { end = max(end, start + exception.size) }
  }

  end
}

fn is_fraction_at(chars: [Char], start: Size) -> Bool {
  chars[start..] is [above, '/', below, ..] and letters.is_digit(above) and letters.is_digit(below)
}

fn is_exception_at(folded: [Char], start: Size, exception: [Char]) -> Bool {
  claim result == stands_at(folded, start, exception)

  end = start + exception.size
  end <= folded.size
    and folded[start..end] == exception
    and not is_inside_word(folded, start)
    and not is_inside_word(folded, end)
    and not closes_word(folded, start)
}

// Whether `index` is at the s of an 's that closes a word, as in she's, but not in 's/he' or l'sec.
// A word goes on past its dots and parentheses, as in Jr.'s, dog(s)'s and l'S.A.
fn closes_word(folded: [Char], index: Size) -> Bool {
  claim result == is_closing_s(folded, index)

  if index == 0 or folded.get(index) != 's' or not letters.is_apostrophe(folded[index - 1]) {
    return false
  }

  before = folded[..index - 1].last_where(char => char is not '.' | '(' | ')') else return false
  after = folded[index + 1..].first_where(char => char is not '.' | '(' | ')')
  is_letter_or_digit(before)
    and not (after is some(next) and (is_letter_or_digit(next) or letters.is_hyphen(next)))
}

fn is_letter_or_digit(char: Char) -> Bool { letters.continues_word(char) or letters.is_digit(char) }

fn is_inside_word(chars: [Char], boundary: Int) -> Bool {
  0 < boundary < chars.size
    and letters.continues_word(chars[boundary - 1])
    and letters.continues_word(chars[boundary])
}

// Returns the abbreviation that's a whole word at `start`, unless it's just a piece of a longer
// exception, as km is of km/h. `ends` is from `protected_ends`.
pub fn expansion_at(
  notation: Notation,
  chars: [Char],
  start: Size,
  ends: [Int],
  edges: WordEdges,
) -> Expansion? {
  claim if result is some(found) {
    start < found.end <= chars.size
      and ends[found.end - 1] <= found.end
      and is_abbreviation(notation, chars[start..found.end])
  }

  end = ends[start]
  if end <= start or (start > 0 and ends[start - 1] > start) or ends[end - 1] > end { return none }
  if not edges.stands_alone(chars, start, end) { return none }
  wordings = try notation.abbreviations.get(chars[start..end])

  // A diacritic would land on a wording's last letter, which the edges miss in a script such as
  // Thai.
  if letters.starts_detached(chars[end..]) { return none }
  Expansion { end, wordings }
}

// Whether the characters from `start` to `end` are a slash between two digits, or a declared
// exception in either case that's not part of a longer word, and doesn't start in a word's 's. One
// without a slash doesn't start at a declared ending either.
pub spec fn is_protected(notation: Notation, chars: [Char], start: Int, end: Int) -> Bool {
  0 <= start < end <= chars.size
    and ((chars[start..end] is [above, '/', below]
        and letters.is_digit(above)
        and letters.is_digit(below))
      or any exception in notation.exceptions {
        end == start + exception.size
          and stands_at(chars.map(unicode.fold_char), start, exception)
          and (exception.has('/')
            or not touches_an_ending(notation, chars.map(unicode.fold_char), start))
      })
}

// Whether `index` comes after a slash, and no later than the end of a hyphen and a declared ending
// that follow it.
spec fn touches_an_ending(notation: Notation, folded: [Char], index: Int) -> Bool {
  any slash in 0..folded.size {
    any hyphen in slash + 1..folded.size {
      any end in hyphen + 1..=folded.size {
        slash < index <= end and is_hyphenated_ending(notation, folded, slash, hyphen, end)
      }
    }
  }
}

spec fn is_hyphenated_ending(
  notation: Notation,
  folded: [Char],
  slash: Int,
  hyphen: Int,
  end: Int,
) -> Bool {
  0 <= slash < hyphen < end <= folded.size
    and folded[slash] == '/'
    and (every index in slash + 1..hyphen { folded[index] is ' ' | '(' | '¨' })
    and letters.is_hyphen(folded[hyphen])
    and if folded[hyphen - 1] == '¨' {
      notation.endings.has(['¨'] + folded[hyphen + 1..end])
    } else {
      notation.endings.has(folded[hyphen + 1..end])
    }
}

// Whether those characters are within a declared abbreviation, which its wordings may replace.
pub spec fn is_abbreviated(notation: Notation, chars: [Char], start: Int, end: Int) -> Bool {
  any from in 0..=min(start, chars.size) {
    any to in max(from, end)..=chars.size { is_abbreviation(notation, chars[from..to]) }
  }
}

pub spec fn is_abbreviation(notation: Notation, chars: [Char]) -> Bool {
  any short, _ in notation.abbreviations { short == chars }
}

spec fn stands_at(folded: [Char], start: Int, exception: [Char]) -> Bool {
  end = start + exception.size
  0 <= start
    and end <= folded.size
    and folded[start..end] == exception
    and not is_closing_s(folded, start)
    and every edge in [start, end] {
      edge == 0
        or edge == folded.size
        or not letters.continues_word(folded[edge - 1])
        or not letters.continues_word(folded[edge])
    }
}

spec fn is_closing_s(folded: [Char], index: Int) -> Bool {
  0 < index < folded.size
    and folded[index] == 's'
    and letters.is_apostrophe(folded[index - 1])
    and (any before in 0..index - 1 {
      are_neighbors(folded, before, index - 1) and is_letter_or_digit(folded[before])
    })
    and not any after in index + 1..folded.size {
      are_neighbors(folded, index, after)
        and (is_letter_or_digit(folded[after]) or letters.is_hyphen(folded[after]))
    }
}

// Whether two characters would be side by side in a text with no dots or parentheses.
spec fn are_neighbors(chars: [Char], left: Int, right: Int) -> Bool {
  0 <= left < right < chars.size
    and every index in left..=right { (chars[index] is '.' | '(' | ')') == (left < index < right) }
}

// Whether all that's protected from `start` on has ended by `limit`.
pub spec fn covers(notation: Notation, chars: [Char], start: Int, limit: Int) -> Bool {
  every end in 0..=chars.size {
    if is_protected(notation, chars, start, end) { end <= limit }
  }
}
