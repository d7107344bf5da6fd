// How a typed answer is compared with a form.

import unicode
import ../syntax/letters

// With nothing ignored, an answer has to be a form exactly. Even then, an accented letter is the
// same whether it was typed as one character or two.
pub data Comparison {
  ignore_case: Bool = false,
  ignore_accents: Bool = false,       // Those of Latin, Greek and Cyrillic letters.
  ignore_extra_spaces: Bool = false,  // Any whitespace is then one space, or none at either end.
  ignore_quote_style: Bool = false,   // Phones type ’ and “ for ' and ".
}

// Gives an answer the spacing and the order of accents that forms already have.
pub fn Comparison.tidy(self, answer: Str) -> Text {
  unicode.nfc(if @ignore_extra_spaces { unicode.words(answer).join(" ") } else { answer })
}

// Two texts are the same under the comparison if they have the same key. It's made one character at
// a time, so that a form's key is the keys of its pieces, one after another.
pub fn Comparison.key(self, text: Str) -> List<Char> {
  claim result == @key_of(text)

  var key = List<Char>()
  for char in text.char_list() { key.append(@char_key(char)) }
  key
}

fn Comparison.char_key(self, char: Char) -> List<Char> {
  var text = unicode.nfd("{char}")
  if @ignore_case { text = unicode.fold_full(text) }
  var chars = text.char_list()
  if @ignore_accents { chars.retain(each => not letters.is_accent(each)) }
  if @ignore_quote_style { chars.map(straighten) } else { chars }
}

table straighten(char: Char) -> Char {
  '‘' or '’' or '‚' => '\''
  '“' or '”' or '„' => '"'
  else              => char
}

// The key of a text of any size.
pub spec fn Comparison.key_of(self, text: [u8]) -> List<Char> {
  utf8_chars(text).flat_map(code => @code_key(code))
}

spec fn Comparison.code_key(self, code: Int) -> List<Char> {
  if 0 <= code <= 0x10ffff and Char.of(u32(code)) is some(char) and @char_key(char) returns key {
    return key
  }

  []
}

pub proof fn keys_join(comparison: Comparison, first: Str, rest: [u8]) {
  claim comparison.key_of(first.bytes + rest) == comparison.key_of(first) + comparison.key_of(rest)
}
