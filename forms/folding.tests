test "each character's key is what Unicode's own functions make of it" {
  set_time_limit(120s)
  caseless = Folding { ..exact, folds_case: true }
  for code in 0..0x30000 {
    char = Char.of(u32(code)) else continue
    pieces = unicode.nfd("{char}")
    expect (code, exact.key("{char}")) == (code, pieces.char_list())
    expect (code, caseless.key("{char}")) == (code, unicode.fold_full(pieces).char_list())
  }
}

// What's left of a character on a keyboard that has no accents.
fn without_accents(text: Str) -> Text {
  var bare = unicode.nfd(text).char_list()
  bare.retain(char => char is not '\u{300}'..='\u{337}' | '\u{339}'..='\u{36f}')
  for edit char in bare {
    if "łŁøØđĐħĦŧŦı".char_list().find(char) is some(at) { char = "lLoOdDhHtTi".char_list()[at] }
  }

  Text.from_chars(bare)
}

test "each character loses its accents and its stroke, and nothing else, before or after its case" {
  set_time_limit(120s)
  bare = Folding { ..exact, accents: :dropped_before_case }
  bare_first = Folding { ..bare, folds_case: true }
  bare_last = Folding { ..bare_first, accents: :dropped_after_case }
  for code in 0..0x30000 {
    text = "{Char.of(u32(code)) else continue}"
    for (folding, expected) in [
      (bare, without_accents(text)),
      (bare_first, unicode.fold_full(without_accents(text))),
      (bare_last, without_accents(unicode.fold_full(unicode.nfd(text)))),
    ] {
      expect (text, folding.key(text)) == (text, expected.char_list())
    }
  }
}
