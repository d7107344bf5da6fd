// What the caller has declared about their shorthand.

import unicode
import ./chars { includes, start_of }
import ./declared { Declarations }
import ./letters
import ./normalization { normal_chars, normalized }

// What's declared is kept in the form that it's compared in.
pub type Notation {
  internal readonly exceptions: List<List<Char>>,
  internal readonly abbreviations: Map<List<Char>, List<Text>>,
  internal readonly endings: Map<List<Char>, Declarations>,
  sets: Set<List<List<Char>>>,
  pub readonly uses_shared_letters: Bool = true,
  pub readonly uses_bare_endings: Bool = false,
}
  claim every ending, _ in @endings { not ending.has('/') }

pub data BadAbbreviation { abbreviation: Text }

BadAbbreviation is Shown {
  fn text(self) -> Text {
    "the abbreviation \"{@abbreviation}\" is blank, has no wordings, or has a wording that's blank or starts with a bare accent"
  }
}

pub data BadEnding { ending: Text }

BadEnding is Shown {
  fn text(self) -> Text {
    "the ending \"{@ending}\" already does something else to those last letters, is empty, has no new letters, or was given a text that {unfit_for_a_word}"
  }
}

pub data BadAgreement { words: List<Text> }

BadAgreement is Shown {
  fn text(self) -> Text {
    "the set \"{@words.join(", ")}\" has fewer than two words, or one that's empty, {unfit_for_a_word}"
  }
}

const unfit_for_a_word =
  "has a space, slash or parenthesis or starts with a hyphen or a bare accent"

pub fn Notation.new() -> Notation {
  Notation { exceptions: [], abbreviations: Map(), endings: Map(), sets: Set() }
}

// Declares text that's kept as it's written, such as km/h, 401(k) or Mrs. It's found in either case
// and after a number, as in 90KM/H, but not as part of a longer word, or from the s of a word's 's.
// One without a slash gives way to a declared ending that's written with its hyphen.
pub fn Notation.add_exception(edit self, text: Str) {
  claim has_exception(self, normalized(text))
  claim (old @exceptions).is_prefix_of(@exceptions)

  @exceptions.push(normal_chars(text).map(unicode.fold_char))
}

// Declares that a word, in exactly this case, stands for any of some plain wordings. To keep the
// abbreviation as a form too, list it among them. Declaring it again adds to its wordings.
pub fn Notation.add_abbreviation(edit self, abbreviation: Str, wordings: [Text])
    fails BadAbbreviation {
  claim (old @exceptions).is_prefix_of(@exceptions)

  short = normal_chars(abbreviation)
  long = wordings.map(wording => normal_chars(wording))
  if short.is_empty() or long.is_empty() or not long.all(wording => can_be_a_form(wording)) {
    fail BadAbbreviation { abbreviation }
  }

  // It's an exception too, since one such as w/o mustn't be split even where it isn't expanded.
  @exceptions.push(short.map(unicode.fold_char))
  @abbreviations.get_or_insert(short, []).append(long.map(wording => Text.from_chars(wording)))
}

fn can_be_a_form(wording: [Char]) -> Bool {
  not wording.is_empty() and not letters.starts_detached(wording)
}

// Declares that an ending, given without its hyphen, turns a word's last letters into new ones. So
// "a", "o" and "a" make amiga of amigo/-a. With no last letters, the new ones are just added.
pub fn Notation.add_ending(edit self, ending: Str, last_letters: Str, new_letters: Str)
    fails BadEnding {
  claim @exceptions == old @exceptions
  claim if fails { identical(self, old self) }

  // It adds just this declaration and overwrites none, so the order of the calls doesn't matter.
  claim if succeeds
      and key_of(ending) returns key
      and key_of(last_letters) returns last
      and unicode.nfc(new_letters) returns new {
    new_letters_for(self, key, last) == new
      and (new_letters_for(old self, key, last) else new) == new
      and every other: List<Char> {
        every other_last: List<Char> {
          (other == key and other_last == last)
            or new_letters_for(self, other, other_last)
              == new_letters_for(old self, other, other_last)
        }
      }
  }

  is_well_formed = can_be_in_a_word(ending)
    and can_be_in_a_word(new_letters)
    and (last_letters.is_empty() or can_be_in_a_word(last_letters))
  if not is_well_formed { fail BadEnding { ending } }

  key = key_of(ending)
  last = key_of(last_letters)
  new = unicode.nfc(new_letters)
  if @endings.get(key) is some(known) and known.get(last) is some(other) and other != new {
    fail BadEnding { ending }
  }

  @endings.get_or_insert(key, Map())[last] = new
}

// Says whether an undeclared ending attaches by the letters that it shares with its word, as it
// does at first. If not, it's reported.
pub fn Notation.use_shared_letters(edit self, is_on: Bool) { @uses_shared_letters = is_on }

// Says whether a declared ending may go without its hyphen after a tight slash, as in amigo/a. At
// first it may not, since a real word can be spelled like an ending, as in give up/in.
pub fn Notation.use_bare_endings(edit self, is_on: Bool) {
  claim identical(self, Notation { ..old self, uses_bare_endings: is_on })

  @uses_bare_endings = is_on
}

// Declares an ordered set of words, such as el and la. In a phrase that has el/la, the sets and the
// words with an ending all choose together, so el/la amigo/-a is only el amigo and la amiga.
pub fn Notation.add_agreement(edit self, words: [Text]) fails BadAgreement {
  claim @exceptions == old @exceptions
  claim if fails { identical(self, old self) }

  if words.size < 2 or not words.all(word => can_be_in_a_word(word)) { fail BadAgreement { words } }
  @sets.add(words.map(word => key_of(word)))
}

fn can_be_in_a_word(text: Str) -> Bool {
  chars = unicode.nfc(text).char_list()
  chars is [first, ..]
    and not letters.is_hyphen(first)
    and not letters.starts_detached(chars)
    and not key_of(text).any(char => char is '/' | '(' | ')' or char.is_space())
}

fn key_of(text: Str) -> List<Char> { unicode.nfc(text).char_list().map(unicode.fold_char) }

pub fn has_endings(notation: Notation) -> Bool { not notation.endings.is_empty() }

// Returns what's declared for an ending, in either case.
pub fn declarations_for(notation: Notation, ending: [Char]) -> read Declarations? {
  claim identical(result, declared_for(notation, ending))

  notation.endings.get(ending.map(unicode.fold_char))
}

pub fn has_sets(notation: Notation) -> Bool { not notation.sets.is_empty() }

// Whether some words are a declared set, in either case.
pub fn is_set(notation: Notation, words: [List<Char>]) -> Bool {
  claim if result and words.size > 1 { begin_a_set(notation, words[0], words[1]) }

  notation.sets.has(words.map(word => word.map(unicode.fold_char)))
}

// Whether some characters have no slash, and are within a declared ending in either case. Its new
// letters may replace them.
pub spec fn is_in_an_ending(notation: Notation, chars: [Char]) -> Bool {
  not chars.has('/')
    and any ending, _ in notation.endings { includes(ending, chars.map(unicode.fold_char)) }
}

pub spec fn declared_for(notation: Notation, ending: [Char]) -> Declarations? {
  notation.endings.get(ending.map(unicode.fold_char))
}

// Whether two words are the first two of a declared set, in either case.
pub spec fn begin_a_set(notation: Notation, first: [Char], second: [Char]) -> Bool {
  any set in notation.sets {
    set.size > 1
      and set[0] == first.map(unicode.fold_char)
      and set[1] == second.map(unicode.fold_char)
  }
}

pub proof fn all_in_an_ending(notation: Notation, ending: [Char], run: [Char], piece: [Char]) {
  require declared_for(notation, ending) is not none, includes(ending, run), includes(run, piece)
  claim is_in_an_ending(notation, piece)

  key = ending.map(unicode.fold_char)
  start = start_of(ending, run) + start_of(run, piece)
  prove key[start..start + piece.size] == piece.map(unicode.fold_char)
}

spec fn new_letters_for(notation: Notation, ending: [Char], last_letters: [Char]) -> Text? {
  (try notation.endings.get(ending)).get(last_letters)
}

spec fn has_exception(notation: Notation, chars: [Char]) -> Bool {
  notation.exceptions.has(chars.map(unicode.fold_char))
}
