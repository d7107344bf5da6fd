// What the caller has declared about their shorthand, and where it applies in an entry.

import unicode
import ./chars { chars_of, includes, start_of }
import ./declared { Declarations }
import ./letters
import ./word_edges { WordEdges }

// What's declared is kept in the form that it's compared in.
pub type Notation {
  exceptions: List<List<Char>>,
  abbreviations: Map<List<Char>, List<Text>>,
  endings: Map<List<Char>, Declarations>,
  sets: Set<List<List<Char>>>,
  pub readonly uses_shared_letters: Bool = true,
  pub readonly uses_bare_endings: Bool = false,
}
  claim every ending, _ in @endings { not ending.has('/') }

pub data BadAbbreviation { abbreviation: Text }

BadAbbreviation is Shown {
  fn text(self) -> Text {
    "the abbreviation \"{@abbreviation}\" is blank, has no wordings, or has a wording that's blank or starts with a bare accent"
  }
}

pub data BadEnding { ending: Text }

BadEnding is Shown {
  fn text(self) -> Text {
    "the ending \"{@ending}\" already does something else to those last letters, is empty, has no new letters, or was given a text that {unfit_for_a_word}"
  }
}

pub data BadAgreement { words: List<Text> }

BadAgreement is Shown {
  fn text(self) -> Text {
    "the set \"{@words.join(", ")}\" has fewer than two words, or one that's empty, {unfit_for_a_word}"
  }
}

const unfit_for_a_word =
  "has a space, slash or parenthesis or starts with a hyphen or a bare accent"

// An abbreviation that was found in an entry, which goes on up to `end`.
pub data Expansion { end: Size, wordings: List<Text> }

pub fn Notation.new() -> Notation {
  Notation { exceptions: [], abbreviations: Map(), endings: Map(), sets: Set() }
}

// Declares text that's kept as it's written, such as km/h, 401(k) or Mrs. It's found in either case
// and after a number, as in 90KM/H, but not as part of a longer word, or from the s of a word's 's.
// One without a slash gives way to a declared ending that's written with its hyphen.
pub fn Notation.add_exception(edit self, text: Str) {
  claim if normalize(text) returns tidy { is_declared(self, chars_of(tidy)) }
  claim (old @exceptions).is_prefix_of(@exceptions)

  @exceptions.push(normalize(text).char_list().map(unicode.fold_char))
}

// Declares that a word, in exactly this case, stands for any of some plain wordings. To keep the
// abbreviation as a form too, list it among them. Declaring it again adds to its wordings.
pub fn Notation.add_abbreviation(edit self, abbreviation: Str, wordings: [Text])
    fails BadAbbreviation {
  claim (old @exceptions).is_prefix_of(@exceptions)

  short = normalize(abbreviation)
  long = wordings.map(wording => normalize(wording))
  if short.is_empty() or long.is_empty() or not long.all(wording => can_be_a_form(wording)) {
    fail BadAbbreviation { abbreviation }
  }

  @abbreviations.get_or_insert(short.char_list(), []).append(long)

  // One such as w/o mustn't be split even where it isn't expanded.
  @add_exception(short)
}

fn can_be_a_form(wording: Str) -> Bool {
  not wording.is_empty() and not letters.starts_detached(wording.char_list())
}

// Declares that an ending, given without its hyphen, turns a word's last letters into new ones. So
// "a", "o" and "a" make amiga of amigo/-a. With no last letters, the new ones are just added.
pub fn Notation.add_ending(edit self, ending: Str, last_letters: Str, new_letters: Str)
    fails BadEnding {
  claim @exceptions == old @exceptions
  claim if fails { identical(self, old self) }

  // It adds just this declaration and overwrites none, so the order of the calls doesn't matter.
  claim if succeeds
      and key_of(ending) returns key
      and key_of(last_letters) returns last
      and unicode.nfc(new_letters) returns new {
    new_letters_for(self, key, last) == new
      and (new_letters_for(old self, key, last) else new) == new
      and every other: List<Char> {
        every other_last: List<Char> {
          (other == key and other_last == last)
            or new_letters_for(self, other, other_last)
              == new_letters_for(old self, other, other_last)
        }
      }
  }

  is_well_formed = can_be_in_a_word(ending)
    and can_be_in_a_word(new_letters)
    and (last_letters.is_empty() or can_be_in_a_word(last_letters))
  if not is_well_formed { fail BadEnding { ending } }

  key = key_of(ending)
  last = key_of(last_letters)
  new = unicode.nfc(new_letters)
  if @endings.get(key) is some(known) and known.get(last) is some(other) and other != new {
    fail BadEnding { ending }
  }

  @endings.get_or_insert(key, Map())[last] = new
}

// Says whether an undeclared ending attaches by the letters that it shares with its word, as it
// does at first. If not, it's reported.
pub fn Notation.use_shared_letters(edit self, is_on: Bool) { @uses_shared_letters = is_on }

// Says whether a declared ending may go without its hyphen after a tight slash, as in amigo/a. At
// first it may not, since a real word can be spelled like an ending, as in give up/in.
pub fn Notation.use_bare_endings(edit self, is_on: Bool) {
  claim identical(self, Notation { ..old self, uses_bare_endings: is_on })

  @uses_bare_endings = is_on
}

// Declares an ordered set of words, such as el and la. In a phrase that has el/la, the sets and the
// words with an ending all choose together, so el/la amigo/-a is only el amigo and la amiga.
pub fn Notation.add_agreement(edit self, words: [Text]) fails BadAgreement {
  claim @exceptions == old @exceptions
  claim if fails { identical(self, old self) }

  if words.size < 2 or not words.all(word => can_be_in_a_word(word)) { fail BadAgreement { words } }
  @sets.add(words.map(word => key_of(word)))
}

fn can_be_in_a_word(text: Str) -> Bool {
  chars = unicode.nfc(text).char_list()
  chars is [first, ..]
    and not letters.is_hyphen(first)
    and not letters.starts_detached(chars)
    and not key_of(text).any(char => char is '/' | '(' | ')' or char.is_space())
}

fn key_of(text: Str) -> List<Char> { unicode.nfc(text).char_list().map(unicode.fold_char) }

pub fn has_endings(notation: Notation) -> Bool { not notation.endings.is_empty() }

// Returns what's declared for an ending, in either case.
pub fn declarations_for(notation: Notation, ending: [Char]) -> read Declarations? {
  claim identical(result, declared_for(notation, ending))

  notation.endings.get(ending.map(unicode.fold_char))
}

pub fn has_sets(notation: Notation) -> Bool { not notation.sets.is_empty() }

// Whether some words are a declared set, in either case.
pub fn is_set(notation: Notation, words: [List<Char>]) -> Bool {
  claim if result and words.size > 1 { begin_a_set(notation, words[0], words[1]) }

  notation.sets.has(words.map(word => word.map(unicode.fold_char)))
}

// Returns the abbreviation that's a whole word at `start`, unless it's just a piece of a longer
// exception, as km is of km/h. `ends` is from `protected_ends`.
pub fn expansion_at(
  notation: Notation,
  chars: [Char],
  start: Size,
  ends: [Int],
  edges: WordEdges,
) -> Expansion? {
  claim if result is some(found) {
    start < found.end <= chars.size
      and ends[found.end - 1] <= found.end
      and is_abbreviation(notation, chars[start..found.end])
  }

  end = ends[start]
  if end <= start or (start > 0 and ends[start - 1] > start) or ends[end - 1] > end { return none }
  if not edges.stands_alone(chars, start, end) { return none }
  wordings = try notation.abbreviations.get(chars[start..end])

  // The mark would land on a wording's last letter, which the edges miss in a script such as Thai.
  if letters.starts_detached(chars[end..]) { return none }
  Expansion { end, wordings }
}

// For each character, returns the furthest end of the exceptions and fractions that start there or
// earlier. So the character at `index` is inside one if `result[index] > index`.
pub fn protected_ends(notation: Notation, chars: [Char]) -> List<Int> {
  claim result.size == chars.size
  claim every index in 0..chars.size {
    every start in 0..=index { covers(notation, chars, start, result[index]) }
  }

  folded = chars.map(unicode.fold_char)
  var ends = List<Int>(), end = 0, ending_end = -1
  for start in 0..chars.size {
    invariant ends.size == start
    invariant every later in start..=ending_end { touches_an_ending(notation, folded, later) }
    invariant every earlier in 0..start { covers(notation, chars, earlier, end) }
    invariant every index in 0..start {
      every earlier in 0..=index { covers(notation, chars, earlier, ends[index]) }
    }

    if is_fraction_at(chars, start) { end = max(end, start + 3) }
    end = max(end, exception_end(notation, folded, start, needs_slash: start <= ending_end))
    ends.push(end)
    if end <= start and declared_ending_end(notation, folded, start) is some(found) {
      ending_end = found
    }
  }

  ends
}

// If a slash at `slash` has a declared ending and its hyphen after it, returns where that ends. The
// ending may follow a space, or be in parentheses.
fn declared_ending_end(notation: Notation, folded: [Char], slash: Size) -> Int? {
  claim if result is some(end) {
    every start in slash + 1..=end { touches_an_ending(notation, folded, start) }
  }

  if folded[slash] != '/' or not has_endings(notation) { return none }
  var hyphen = slash + 1
  for skipped in [' ', '(', '¨'] {
    if folded.get(hyphen) == skipped { hyphen += 1 }
  }

  if not letters.is_hyphen(try folded.get(hyphen)) { return none }
  rest = folded[hyphen + 1..]
  size = rest.find_where(char => char is ' ' | '/' or letters.is_punctuation(char)) else rest.size
  ending = if folded[hyphen - 1] == '¨' { ['¨'] + rest[..size] } else { copy rest[..size] }
  if notation.endings.has(ending) { hyphen + 1 + size } else { none }
}

// Returns where the longest exception at `start` ends, or `start` if there's none.
fn exception_end(notation: Notation, folded: [Char], start: Size, needs_slash: Bool) -> Int {
  claim every exception in notation.exceptions {
    if stands_at(folded, start, exception) and (exception.has('/') or not needs_slash) {
      start + exception.size <= result
    }
  }

  var end: Int = start
  for exception in notation.exceptions {
    if needs_slash and not exception.has('/') { continue }
    if is_exception_at(folded, start, exception) { end = max(end, start + exception.size) }
  }

  end
}

fn is_fraction_at(chars: [Char], start: Size) -> Bool {
  chars[start..] is [above, '/', below, ..] and letters.is_digit(above) and letters.is_digit(below)
}

fn is_exception_at(folded: [Char], start: Size, exception: [Char]) -> Bool {
  claim result == stands_at(folded, start, exception)

  end = start + exception.size
  end <= folded.size
    and folded[start..end] == exception
    and not is_inside_word(folded, start)
    and not is_inside_word(folded, end)
    and not closes_word(folded, start)
}

// Whether `index` is at the s of an 's that closes a word, as in she's, but not in 's/he' or l'sec.
// A word goes on past its dots and parentheses, as in Jr.'s, dog(s)'s and l'S.A.
fn closes_word(folded: [Char], index: Size) -> Bool {
  claim result == is_closing_s(folded, index)

  if index == 0 or folded.get(index) != 's' or not letters.is_apostrophe(folded[index - 1]) {
    return false
  }

  before = folded[..index - 1].last_where(char => char is not '.' | '(' | ')') else return false
  after = folded[index + 1..].first_where(char => char is not '.' | '(' | ')')
  is_letter_or_digit(before)
    and not (after is some(next) and (is_letter_or_digit(next) or letters.is_hyphen(next)))
}

fn is_letter_or_digit(char: Char) -> Bool { letters.continues_word(char) or letters.is_digit(char) }

fn is_inside_word(chars: [Char], boundary: Int) -> Bool {
  0 < boundary < chars.size
    and letters.continues_word(chars[boundary - 1])
    and letters.continues_word(chars[boundary])
}

// This has to agree with what the scanner does to an entry.
fn normalize(text: Str) -> Text { unicode.nfc(unicode.words(text).join(" ")) }

// Whether the characters from `start` to `end` are a slash between two digits, or a declared
// exception in either case that's not part of a longer word, and doesn't start in a word's 's. One
// without a slash doesn't start at a declared ending either.
pub spec fn is_protected(notation: Notation, chars: [Char], start: Int, end: Int) -> Bool {
  0 <= start < end <= chars.size
    and ((chars[start..end] is [above, '/', below]
        and letters.is_digit(above)
        and letters.is_digit(below))
      or any exception in notation.exceptions {
        end == start + exception.size
          and stands_at(chars.map(unicode.fold_char), start, exception)
          and (exception.has('/')
            or not touches_an_ending(notation, chars.map(unicode.fold_char), start))
      })
}

// Whether `index` comes after a slash, and no later than the end of a hyphen and a declared ending
// that follow it.
spec fn touches_an_ending(notation: Notation, folded: [Char], index: Int) -> Bool {
  any slash in 0..folded.size {
    any hyphen in slash + 1..folded.size {
      any end in hyphen + 1..=folded.size {
        slash < index <= end and is_hyphenated_ending(notation, folded, slash, hyphen, end)
      }
    }
  }
}

spec fn is_hyphenated_ending(
  notation: Notation,
  folded: [Char],
  slash: Int,
  hyphen: Int,
  end: Int,
) -> Bool {
  0 <= slash < hyphen < end <= folded.size
    and folded[slash] == '/'
    and (every index in slash + 1..hyphen { folded[index] is ' ' | '(' | '¨' })
    and letters.is_hyphen(folded[hyphen])
    and if folded[hyphen - 1] == '¨' {
      notation.endings.has(['¨'] + folded[hyphen + 1..end])
    } else {
      notation.endings.has(folded[hyphen + 1..end])
    }
}

// Whether those characters are within a declared abbreviation, which its wordings may replace.
pub spec fn is_abbreviated(notation: Notation, chars: [Char], start: Int, end: Int) -> Bool {
  any from in 0..=min(start, chars.size) {
    any to in max(from, end)..=chars.size { is_abbreviation(notation, chars[from..to]) }
  }
}

pub spec fn is_abbreviation(notation: Notation, chars: [Char]) -> Bool {
  any short, _ in notation.abbreviations { short == chars }
}

// Whether some characters have no slash, and are within a declared ending in either case. Its new
// letters may replace them.
pub spec fn is_in_an_ending(notation: Notation, chars: [Char]) -> Bool {
  not chars.has('/')
    and any ending, _ in notation.endings { includes(ending, chars.map(unicode.fold_char)) }
}

pub spec fn declared_for(notation: Notation, ending: [Char]) -> Declarations? {
  notation.endings.get(ending.map(unicode.fold_char))
}

// Whether two words are the first two of a declared set, in either case.
pub spec fn begin_a_set(notation: Notation, first: [Char], second: [Char]) -> Bool {
  any set in notation.sets {
    set.size > 1
      and set[0] == first.map(unicode.fold_char)
      and set[1] == second.map(unicode.fold_char)
  }
}

pub proof fn all_in_an_ending(notation: Notation, ending: [Char], run: [Char], piece: [Char]) {
  require declared_for(notation, ending) is not none, includes(ending, run), includes(run, piece)
  claim is_in_an_ending(notation, piece)

  key = ending.map(unicode.fold_char)
  start = start_of(ending, run) + start_of(run, piece)
  prove key[start..start + piece.size] == piece.map(unicode.fold_char)
}

spec fn new_letters_for(notation: Notation, ending: [Char], last_letters: [Char]) -> Text? {
  (try notation.endings.get(ending)).get(last_letters)
}

spec fn is_declared(notation: Notation, chars: [Char]) -> Bool {
  notation.exceptions.has(chars.map(unicode.fold_char))
}

spec fn stands_at(folded: [Char], start: Int, exception: [Char]) -> Bool {
  end = start + exception.size
  0 <= start
    and end <= folded.size
    and folded[start..end] == exception
    and not is_closing_s(folded, start)
    and every edge in [start, end] {
      edge == 0
        or edge == folded.size
        or not letters.continues_word(folded[edge - 1])
        or not letters.continues_word(folded[edge])
    }
}

spec fn is_closing_s(folded: [Char], index: Int) -> Bool {
  0 < index < folded.size
    and folded[index] == 's'
    and letters.is_apostrophe(folded[index - 1])
    and (any before in 0..index - 1 {
      are_neighbors(folded, before, index - 1) and is_letter_or_digit(folded[before])
    })
    and not any after in index + 1..folded.size {
      are_neighbors(folded, index, after)
        and (is_letter_or_digit(folded[after]) or letters.is_hyphen(folded[after]))
    }
}

// Whether two characters would be side by side in a text with no dots or parentheses.
spec fn are_neighbors(chars: [Char], left: Int, right: Int) -> Bool {
  0 <= left < right < chars.size
    and every index in left..=right { (chars[index] is '.' | '(' | ')') == (left < index < right) }
}

// Whether all that's protected from `start` on has ended by `limit`.
pub spec fn covers(notation: Notation, chars: [Char], start: Int, limit: Int) -> Bool {
  every end in 0..=chars.size {
    if is_protected(notation, chars, start, end) { end <= limit }
  }
}
