// Decides what a declared ending does to a word.

import unicode

// One ending's declarations: what a word's last letters become. The keys have their case folded.
pub type Declarations = Map<List<Char>, Text>

// A place is the index of the first of the word's letters that's replaced.
pub data Fit { place: Size, new_letters: Text }

// Picks the declaration with the most last letters, out of those that fit a word whose case has
// been folded. One with no last letters only fits if the word can be added to.
pub fn find(declarations: Declarations, word: [Char], can_add: Bool) -> Fit? {
  // These leave just one answer, and none of them depends on the order of the declarations.
  claim if result is some(fit) {
    fits_at(declarations, word, can_add, fit.place)
      and declarations.get(word[fit.place..]) == fit.new_letters
  }

  claim every place in 0..=word.size {
    if fits_at(declarations, word, can_add, place) { result is some(fit) and fit.place <= place }
  }

  var best: Fit? = none
  for last_letters, new_letters in declarations {
    invariant every at in 0..=word.size {
      if fits_at(declarations, word, can_add, at) and not _rest.has(word[at..]) {
        best is some(fit) and fit.place <= at
      }
    }

    place = Size.of(word.size - last_letters.size) else continue
    if word[place..] != last_letters or (last_letters.is_empty() and not can_add) { continue }
    if best is some(other) and other.place < place { continue }
    best = Fit { place, new_letters }
  }

  best
}

// Gives the new letters the capitals of the ending as it was written, or of the replaced letters.
pub fn with_capitals(new_letters: Str, written: [Char], replaced: [Char]) -> Text {
  if written.any(is_capital) and not written.any(unicode.is_lower) {
    return unicode.nfc(unicode.upper(new_letters))
  }

  if not (replaced is [first, ..] and is_capital(first)) { return new_letters }
  initial = new_letters.first_chars(1)
  unicode.nfc(capitalized(initial.char_list()[0]) + new_letters[initial.size..])
}

fn is_capital(char: Char) -> Bool {
  unicode.is_upper(char) or unicode.category(char) is :titlecase_letter
}

// Some letters, such as ǰ, have no capital that's one character.
fn capitalized(char: Char) -> Text {
  title = unicode.title_char(char)
  if unicode.is_lower(title) { unicode.upper("{char}") } else { "{title}" }
}

pub spec fn fits_at(declarations: Declarations, word: [Char], can_add: Bool, place: Int) -> Bool {
  0 <= place <= word.size and declarations.has(word[place..]) and (place < word.size or can_add)
}
