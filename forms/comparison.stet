// How a typed answer is compared with a form.

import unicode
import ../syntax/letters

// With nothing ignored, an answer has to be a form exactly. Even then, an accented letter is the
// same whether it was typed as one character or two.
pub data Comparison {
  ignore_case: Bool = false,
  ignore_accents: Bool = false,       // Those of Latin, Greek and Cyrillic letters.
  ignore_extra_spaces: Bool = false,  // Any whitespace is then one space, or none at either end.
  ignore_quote_style: Bool = false,   // Phones type ’ and “ for ' and ".
}

// Gives an answer the spacing and the order of accents that forms already have.
pub fn Comparison.tidy(self, answer: Str) -> Text {
  unicode.nfc(if @ignore_extra_spaces { unicode.words(answer).join(" ") } else { answer })
}

// Two texts are the same under the comparison if they have the same key. It's made one character at
// a time, so that a form's key is the keys of its pieces, one after another.
pub fn Comparison.key(self, text: Str) -> List<Char> {
  text.char_list().flat_map(char => @char_key(char))
}

fn Comparison.char_key(self, char: Char) -> List<Char> {
  var text = unicode.nfd("{char}")
  if @ignore_case { text = unicode.fold_full(text) }
  var chars = text.char_list()
  if @ignore_accents { chars.retain(each => not letters.is_accent(each)) }
  if @ignore_quote_style { chars.map(straighten) } else { chars }
}

table straighten(char: Char) -> Char {
  '‘' or '’' or '‚' => '\''
  '“' or '”' or '„' => '"'
  else              => char
}
