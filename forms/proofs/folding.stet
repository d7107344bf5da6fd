part of folding

// The step that takes a stricter folding's key to a looser one's.
spec fn remaining(strict: Folding, loose: Folding) -> Folding {
  Folding {
    folds_case: loose.folds_case and not strict.folds_case,
    accents: if strict.accents == :kept { loose.accents } else { :kept },
    straightens_quotes: loose.straightens_quotes,
  }
}

spec fn Folding.all_folded_key(self, folded: [Char]) -> List<Char> {
  folded.flat_map(each => @folded_key(each))
}

proof fn folded_key_follows(strict: Folding, loose: Folding, folded: [Char]) {
  require loose.goes_beyond(strict), strict.folds_case
  claim loose.all_folded_key(folded)
    == remaining(strict, loose).pieces_key(strict.all_folded_key(folded))

  if folded is [first, ..] {
    folded_key_follows(strict, loose, folded[1..])
    prove loose.folded_key(first) == remaining(strict, loose).pieces_key(strict.folded_key(first))
  }
}

proof fn piece_key_follows(strict: Folding, loose: Folding, piece: Char) {
  require loose.goes_beyond(strict)
  claim loose.piece_key(piece) == remaining(strict, loose).pieces_key(strict.piece_key(piece))

  bare = if strict.accents == :dropped_before_case { without_stroke(piece) } else { piece }
  if strict.folds_case { folded_key_follows(strict, loose, without_case(bare)) }
}

proof fn pieces_key_follows(strict: Folding, loose: Folding, pieces: [Char]) {
  require loose.goes_beyond(strict)
  claim loose.pieces_key(pieces) == remaining(strict, loose).pieces_key(strict.pieces_key(pieces))

  if pieces is [first, ..] {
    pieces_key_follows(strict, loose, pieces[1..])
    piece_key_follows(strict, loose, first)
  }
}

// Texts that have the same key still do under a looser folding.
pub proof fn keys_stay_equal(strict: Folding, loose: Folding, a: [u8], b: [u8]) {
  require loose.goes_beyond(strict), strict.key_of(a) == strict.key_of(b)
  claim loose.key_of(a) == loose.key_of(b)

  // Unless it's exact, the strict folding has the diacritics in the same order as the loose one.
  exact_key_is_pieces(a)
  exact_key_is_pieces(b)
  pieces_key_follows(strict, loose, diacritics.in_order(all_pieces(chars_of(a))))

  // The same goes for b, so both loose keys follow from the one strict key.
  pieces_key_follows(strict, loose, diacritics.in_order(all_pieces(chars_of(b))))
}

pub proof fn exact_key_is_pieces(text: [u8]) {
  claim exact.key_of(text) == all_pieces(chars_of(text))
}

pub proof fn exact_key_has_a_piece(text: Str) {
  claim if text.size > 0 { exact.key_of(text).size > 0 }
}

pub proof fn pieces_join(first: Str, rest: [u8]) {
  claim all_pieces(chars_of(first.bytes + rest))
    == all_pieces(chars_of(first)) + all_pieces(chars_of(rest))
}
