// How claims speak of a text's characters. None of this is ever run.

import unicode

pub spec fn chars_of(text: [u8]) -> List<Char> { utf8_chars(text).map(code => char_of(code)) }

spec fn char_of(code: Int) -> Char {
  if 0 <= code <= 0x10ffff and Char.of(u32(code)) is some(char) { char } else { '\u{fffd}' }
}

pub spec fn bytes_of(chars: [Char]) -> List<u8> { chars.flat_map(char => utf8_of(Int(char))) }

// Whether `whole` has `piece` in one stretch.
pub spec fn includes<T: Exact>(whole: [T], piece: [T]) -> Bool {
  any start in 0..=whole.size - piece.size { whole[start..start + piece.size] == piece }
}

pub proof fn still_includes<T: Exact>(before: [T], whole: [T], after: [T], piece: [T]) {
  require includes(whole, piece)
  claim includes(before + whole + after, piece)
}

pub spec fn start_of<T: Exact>(whole: [T], piece: [T]) -> Int {
  require includes(whole, piece)
  claim 0 <= result <= whole.size - piece.size and whole[result..result + piece.size] == piece

  range_list(0, whole.size - piece.size + 1).first_where(at => whole[at..at + piece.size] == piece)
    else 0
}

pub proof fn chars_are_listed(text: Str) { claim text.chars.remaining() == chars_of(text) }

pub proof fn chars_join(first: Str, rest: [u8]) {
  claim chars_of(first.bytes + rest) == chars_of(first) + chars_of(rest)
}

pub proof fn same_chars(a: Str, b: Str) {
  require chars_of(a) == chars_of(b)
  claim a == b

  unicode.utf8_round_trips_text(a)
  unicode.utf8_round_trips_text(b)
}
