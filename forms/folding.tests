test "each character's key is what Unicode's own functions make of it" {
  set_time_limit(120s)
  caseless = Folding { ..exact, folds_case: true }
  for code in 0..0x30000 {
    char = Char.of(u32(code)) else continue
    pieces = unicode.nfd("{char}")
    expect (code, exact.key("{char}")) == (code, pieces.char_list())
    expect (code, caseless.key("{char}")) == (code, unicode.fold_full(pieces).char_list())
  }
}
