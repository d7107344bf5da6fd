// Decides which of an entry's spaces a form keeps, when some of its parts are left out.

import ../syntax/letters

// Where a form has got to. A space is held back until it's known to lie between two words.
pub type Spacing =
  | no_space_wanted  // At the start, or at a part left out after an opening mark.
  | after_opening_mark
  | in_word
  | space_held
  | space_held_for_omission  // The word that the space led to was left out.

// Returns what `text` adds to a form, and the spacing after it.
pub fn Spacing.write(self, text: Str) -> (Text, Spacing) {
  var written = "", spacing = self
  for char in text.chars {
    if char == ' ' {
      if spacing != :no_space_wanted { spacing = :space_held }
      continue
    }

    if spacing.puts_space_before(char) { written.push(' ') }
    written.push_char(char)
    is_opening = spacing != :in_word and letters.is_opening_mark(char)
    spacing = if is_opening { :after_opening_mark } else { :in_word }
  }

  (written, spacing)
}

// Returns the spacing after an optional part has been left out.
pub fn Spacing.omit(self) -> Spacing {
  match self {
    :no_space_wanted | :after_opening_mark => :no_space_wanted
    :in_word => :in_word
    :space_held | :space_held_for_omission => :space_held_for_omission
  }
}

fn Spacing.puts_space_before(self, char: Char) -> Bool {
  self == :space_held or (self == :space_held_for_omission and not letters.is_closing_mark(char))
}
