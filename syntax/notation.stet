// What the caller has declared about their shorthand, and where it applies in an entry.

import unicode
import ./letters

// The exceptions are kept in the form that they're compared in.
pub type Notation { exceptions: List<List<Char>> }

pub fn Notation.new() -> Notation { Notation { exceptions: [] } }

// Declares text that's kept as it's written, such as km/h, 401(k) or Mrs. It's found in either case
// and after a number, as in 90KM/H, but not as part of a longer word.
pub fn Notation.add_exception(edit self, text: Str) {
  @exceptions.push(normalize(text).char_list().map(unicode.fold_char))
}

// For each character, returns the furthest end of the exceptions and fractions that start there or
// earlier. So the character at `index` is inside one if `result[index] > index`.
pub fn protected_ends(notation: Notation, chars: [Char]) -> List<Int> {
  folded = chars.map(unicode.fold_char)
  var ends = List<Int>(), end = 0
  for start in 0..chars.size {
    if is_fraction_at(chars, start) { end = max(end, start + 3) }
    for exception in notation.exceptions {
      if is_exception_at(folded, start, exception) { end = max(end, start + exception.size) }
    }

    ends.push(end)
  }

  ends
}

fn is_fraction_at(chars: [Char], start: Size) -> Bool {
  chars[start..] is [above, '/', below, ..] and letters.is_digit(above) and letters.is_digit(below)
}

fn is_exception_at(folded: [Char], start: Size, exception: [Char]) -> Bool {
  end = start + exception.size
  end <= folded.size
    and folded[start..end] == exception
    and not is_inside_word(folded, start)
    and not is_inside_word(folded, end)
}

fn is_inside_word(chars: [Char], boundary: Int) -> Bool {
  0 < boundary < chars.size
    and letters.continues_word(chars[boundary - 1])
    and letters.continues_word(chars[boundary])
}

// This has to agree with what the scanner does to an entry.
fn normalize(text: Str) -> Text { unicode.nfc(unicode.words(text).join(" ")) }
