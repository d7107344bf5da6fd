// What the caller has declared about their shorthand, and where it applies in an entry.

import unicode
import ./letters
import ./word_edges { WordEdges }

// What's declared is kept in the form that it's compared in.
pub type Notation { exceptions: List<List<Char>>, abbreviations: Map<List<Char>, List<Text>> }

pub data BadAbbreviation { abbreviation: Text }

BadAbbreviation is Shown {
  fn text(self) -> Text {
    "the abbreviation \"{@abbreviation}\" is blank, has no wordings, or has a wording that's blank or starts with a bare accent"
  }
}

// An abbreviation that was found in an entry, which goes on up to `end`.
pub data Expansion { end: Size, wordings: List<Text> }

pub fn Notation.new() -> Notation { Notation { exceptions: [], abbreviations: Map() } }

// Declares text that's kept as it's written, such as km/h, 401(k) or Mrs. It's found in either case
// and after a number, as in 90KM/H, but not as part of a longer word.
pub fn Notation.add_exception(edit self, text: Str) {
  @exceptions.push(normalize(text).char_list().map(unicode.fold_char))
}

// Declares that a word, in exactly this case, stands for any of some plain wordings. To keep the
// abbreviation as a form too, list it among them. Declaring it again adds to its wordings.
pub fn Notation.add_abbreviation(edit self, abbreviation: Str, wordings: [Text])
    fails BadAbbreviation {
  short = normalize(abbreviation)
  long = wordings.map(wording => normalize(wording))
  if short.is_empty() or long.is_empty() or not long.all(wording => can_be_a_form(wording)) {
    fail BadAbbreviation { abbreviation }
  }

  @abbreviations.get_or_insert(short.char_list(), []).append(long)

  // One such as w/o mustn't be split even where it isn't expanded.
  @add_exception(short)
}

fn can_be_a_form(wording: Str) -> Bool {
  not wording.is_empty() and not letters.starts_detached(wording.char_list())
}

// Returns the abbreviation that's a whole word at `start`, unless it's just a piece of a longer
// exception, as km is of km/h. `ends` is from `protected_ends`.
pub fn expansion_at(
  notation: Notation,
  chars: [Char],
  start: Size,
  ends: [Int],
  edges: WordEdges,
) -> Expansion? {
  end = ends[start]
  if end <= start or (start > 0 and ends[start - 1] > start) or ends[end - 1] > end { return none }
  if not edges.stands_alone(start, end) { return none }
  wordings = try notation.abbreviations.get(chars[start..end])

  // The mark would land on a wording's last letter, which the edges miss in a script such as Thai.
  if letters.starts_detached(chars[end..]) { return none }
  Expansion { end, wordings }
}

// For each character, returns the furthest end of the exceptions and fractions that start there or
// earlier. So the character at `index` is inside one if `result[index] > index`.
pub fn protected_ends(notation: Notation, chars: [Char]) -> List<Int> {
  claim result.size == chars.size
  claim every slash in 0..chars.size {
    if is_between_digits(chars, slash) { result[slash] > slash }
  }

  claim every index in 0..chars.size {
    every start in 0..=index {
      covers_exceptions_at(notation, chars.map(unicode.fold_char), start, result[index])
    }
  }

  folded = chars.map(unicode.fold_char)
  var ends = List<Int>(), end = 0
  for start in 0..chars.size {
    invariant ends.size == start
    invariant if is_between_digits(chars, start) { end > start }
    invariant every slash in 0..start {
      if is_between_digits(chars, slash) { ends[slash] > slash }
    }

    invariant every earlier in 0..start { covers_exceptions_at(notation, folded, earlier, end) }
    invariant every index in 0..start {
      every earlier in 0..=index { covers_exceptions_at(notation, folded, earlier, ends[index]) }
    }

    if is_fraction_at(chars, start) { end = max(end, start + 3) }
    end = max(end, exception_end(notation, folded, start))
    ends.push(end)
  }

  ends
}

// Returns where the longest exception at `start` ends, or `start` if there's none.
fn exception_end(notation: Notation, folded: [Char], start: Size) -> Int {
  claim covers_exceptions_at(notation, folded, start, result)

  var end: Int = start
  for exception in notation.exceptions {
    if is_exception_at(folded, start, exception) { end = max(end, start + exception.size) }
  }

  end
}

spec fn is_between_digits(chars: [Char], slash: Int) -> Bool {
  0 < slash < chars.size - 1
    and chars[slash] == '/'
    and letters.is_digit(chars[slash - 1])
    and letters.is_digit(chars[slash + 1])
}

spec fn covers_exceptions_at(notation: Notation, folded: [Char], start: Size, end: Int) -> Bool {
  every exception in notation.exceptions {
    if is_exception_at(folded, start, exception) returns true { start + exception.size <= end }
  }
}

fn is_fraction_at(chars: [Char], start: Size) -> Bool {
  chars[start..] is [above, '/', below, ..] and letters.is_digit(above) and letters.is_digit(below)
}

fn is_exception_at(folded: [Char], start: Size, exception: [Char]) -> Bool {
  end = start + exception.size
  end <= folded.size
    and folded[start..end] == exception
    and not is_inside_word(folded, start)
    and not is_inside_word(folded, end)
}

fn is_inside_word(chars: [Char], boundary: Int) -> Bool {
  0 < boundary < chars.size
    and letters.continues_word(chars[boundary - 1])
    and letters.continues_word(chars[boundary])
}

// This has to agree with what the scanner does to an entry.
fn normalize(text: Str) -> Text { unicode.nfc(unicode.words(text).join(" ")) }
