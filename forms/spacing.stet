// Decides which of an entry's spaces a form keeps, when some of its parts are left out.

part proofs/spacing

import ../syntax/chars { bytes_of, chars_are_listed, chars_of, includes, start_of, still_includes }
import ../syntax/letters
import ./gaps { Gap }
import ./readings { Symbol, symbols_of }

// Where a form has got to. A space is held back until it's known to lie between two words.
pub type Spacing =
  | no_space_wanted  // At the start, or at a part left out after an opening mark.
  | after_opening_mark
  | in_word
  | space_held
  | space_held_for_omission  // The word that the space led to was left out.

// Returns what `text` adds to a form, and the spacing after it.
pub fn Spacing.write(self, text: Str) -> (Text, Spacing) {
  claim @draft(symbols_of(chars_of(text))) == Draft { text: result.0.bytes, spacing: result.1 }

  proof chars_are_listed(text)
  spec var done = List<Symbol>()
  var written = "", spacing = self
  for char in text.chars {
    invariant done + symbols_of(_rest.chars.remaining()) == symbols_of(chars_of(text))
    invariant @draft(done) == Draft { text: written.bytes, spacing }

    spec done = done + [:char(char)]
    if char == ' ' {
      if spacing != :no_space_wanted { spacing = :space_held }
      continue
    }

    if spacing.puts_space_before(char) { written.push(' ') }
    written.push_char(char)
    is_opening = spacing != :in_word and letters.is_opening_mark(char)
    spacing = if is_opening { :after_opening_mark } else { :in_word }
  }

  (written, spacing)
}

// Returns the spacing after an optional part has been left out.
pub fn Spacing.omit(self, gap: Gap) -> Spacing {
  match self {
    :after_opening_mark if gap == :after_a_word => :in_word
    :space_held if gap == :before_a_word => :space_held
    :no_space_wanted | :after_opening_mark => :no_space_wanted
    :in_word => :in_word
    :space_held | :space_held_for_omission => :space_held_for_omission
  }
}

fn Spacing.puts_space_before(self, char: Char) -> Bool {
  self == :space_held or (self == :space_held_for_omission and not letters.is_closing_mark(char))
}

pub spec data Draft { text: List<u8>, spacing: Spacing }

// The form that a reading makes.
pub spec fn form_of(reading: [Symbol]) -> List<u8> { Spacing.no_space_wanted.draft(reading).text }

// What some symbols add to a form, and the spacing after them.
pub spec fn Spacing.draft(self, symbols: [Symbol]) -> Draft {
  last = symbols.last() else return Draft { text: [], spacing: self }
  before = @draft(symbols[..symbols.size - 1])
  step = before.spacing.step(last)
  Draft { text: before.text + step.text, spacing: step.spacing }
}

spec fn Spacing.step(self, symbol: Symbol) -> Draft {
  char = match symbol {
    :char(char) => char
    :gap(gap) => return Draft { text: [], spacing: @omit(gap) }
  }

  if char == ' ' {
    return Draft { text: [], spacing: if self == :no_space_wanted { self } else { :space_held } }
  }

  is_opening = self != :in_word and letters.is_opening_mark(char)
  Draft {
    text: if @puts_space_before(char) { [' '] + utf8_of(Int(char)) } else { utf8_of(Int(char)) },
    spacing: if is_opening { :after_opening_mark } else { :in_word },
  }
}

// Whether no space is at either end of a text, or beside another.
pub spec fn has_no_stray_space(text: [u8]) -> Bool {
  every index, byte in text {
    if byte == ' ' { 0 < index < text.size - 1 and text[index + 1] != ' ' }
  }
}

pub spec fn without_spaces(text: [u8]) -> List<u8> { text.filter(byte => byte != ' ') }

// A reading's characters, just as they were written.
pub spec fn as_written(reading: [Symbol]) -> List<u8> {
  reading.flat_map(symbol => if symbol is :char(char) { utf8_of(Int(char)) } else { [] })
}

// Spacing leaves no stray space, and changes nothing but spaces.
pub proof fn only_tidies_spaces(reading: [Symbol]) {
  claim has_no_stray_space(form_of(reading))
  claim without_spaces(form_of(reading)) == without_spaces(as_written(reading))

  draft_is_tidy(reading)
  draft_keeps_letters(reading)
}

// Whether some characters are words with one space between each two.
pub spec fn are_words(chars: [Char]) -> Bool {
  chars.size > 0 and every index, char in chars {
    if char == ' ' { 0 < index < chars.size - 1 and chars[index + 1] != ' ' }
  }
}
