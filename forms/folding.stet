// Reduces a text to a key, so that texts which should count as the same have equal keys.

part proofs/folding

import unicode
import ../syntax/chars { chars_are_listed, chars_of }
import ../syntax/letters
import ./diacritics

// The order only matters to the Greek iota under ῳ, which is an accent, and in capitals a letter.
pub type Accents = kept | dropped_before_case | dropped_after_case

pub data Folding { folds_case: Bool, accents: Accents, straightens_quotes: Bool }

// This only takes letters apart, so that it doesn't matter how they were typed.
pub const exact = Folding { folds_case: false, accents: :kept, straightens_quotes: false }

// A letter and its diacritics, or a Hangul syllable's consonants and vowel.
pub type Pieces = List<Char> where it.size > 0

// A key is made one piece at a time, so that a form's key is the keys of its parts, one after
// another. `exact` only compares texts that are in NFC, whose diacritics are already in one order.
pub fn Folding.key(self, text: Str) -> List<Char> {
  claim result == @key_of(text)

  pieces = take_apart(text)
  if self == exact {
    proof exact_key_is_pieces(text)
    return pieces
  }

  ordered = diacritics.put_in_order(pieces)
  var key = List<Char>()
  key.reserve(ordered.size)
  for done, piece in ordered {
    invariant key == @pieces_key(ordered[..done])

    @add_piece(edit key, piece)
  }

  key
}

// Whether two texts' keys can be made one after the other. If the first is empty, what's before it
// may be a diacritic.
pub fn can_be_keyed_apart(first: Str, next: Str) -> Bool {
  claim if result { parts_no_diacritics(first, next) }

  proof chars_are_listed(next)
  char = next.chars.first() else return true
  if is_ascii(char) or not letters.needs_a_letter(decompose(char)[0]) { return true }
  take_apart(first) is [.., last] and not letters.needs_a_letter(last)
}

fn take_apart(text: Str) -> List<Char> {
  claim result == all_pieces(chars_of(text))

  chars = text.char_list()
  prove chars == chars_of(text)

  var pieces = List<Char>()
  for char in chars {
    if is_ascii(char) { pieces.push(char) } else { pieces.extend(decompose(char)) }
  }

  pieces
}

fn Folding.add_piece(self, edit key: List<Char>, piece: Char) {
  claim key == old key + @piece_key(piece)

  if is_ascii(piece) {
    key.push(if @folds_case { piece.lower_ascii() } else { piece })
    return
  }

  if @accents == :dropped_before_case and letters.is_accent(piece) { return }
  bare = if @accents == :dropped_before_case { without_stroke(piece) } else { piece }
  if not @folds_case { return @add_folded(edit key, bare) }
  for folded in fold_case(bare) { @add_folded(edit key, folded) }
}

fn Folding.add_folded(self, edit key: List<Char>, folded: Char) {
  claim key == old key + @folded_key(folded)

  if @accents == :dropped_after_case and letters.is_accent(folded) { return }
  bare = if @accents == :dropped_after_case { without_stroke(folded) } else { folded }
  key.push(if @straightens_quotes { straighten(bare) } else { bare })
}

pub fn is_ascii(char: Char) -> Bool { Int(char) < 0x80 }

pub fn decompose(char: Char) -> Pieces {
  if is_ascii(char) { return [char] }
  var codes = List<Int>()
  unicode.push_nfd_codes(edit codes, char)
  codes.map(code => Char.of(u32(code)) else panic("a character is made of characters"))
}

fn fold_case(char: Char) -> List<Char> {
  if is_ascii(char) { return [char.lower_ascii()] }

  // A quote has no case. The proofs need that, and can't look it up in Unicode's tables.
  if straighten(char) != char { return [char] }

  // This is quicker. In Greek and Cyrillic, no letter that's taken apart folds to more than one.
  if char is '\u{300}'..='\u{52f}' { return [unicode.fold_char(char)] }
  unicode.fold_full("{char}").char_list()
}

// Unicode doesn't take these apart, but they count as letters with accents. So does the dotless i.
table without_stroke(char: Char) -> Char {
  'ł'  => 'l'
  'Ł'  => 'L'
  'ø'  => 'o'
  'Ø'  => 'O'
  'đ'  => 'd'
  'Đ'  => 'D'
  'ħ'  => 'h'
  'Ħ'  => 'H'
  'ŧ'  => 't'
  'Ŧ'  => 'T'
  'ı'  => 'i'
  else => char
}

table straighten(char: Char) -> Char {
  '‘' or '’' or '‚' => '\''
  '“' or '”' or '„' => '"'
  else              => char
}

// The key of a text of any size.
pub spec fn Folding.key_of(self, text: [u8]) -> List<Char> {
  pieces = all_pieces(chars_of(text))
  @pieces_key(if self == exact { pieces } else { diacritics.in_order(pieces) })
}

spec fn Folding.pieces_key(self, pieces: [Char]) -> List<Char> {
  pieces.flat_map(piece => @piece_key(piece))
}

pub spec fn all_pieces(chars: [Char]) -> List<Char> { chars.flat_map(char => pieces_of(char)) }

pub spec fn pieces_of(char: Char) -> List<Char> {
  claim result.size > 0

  if not is_ascii(char) and decompose(char) returns pieces { return pieces }
  [char]
}

spec fn Folding.piece_key(self, piece: Char) -> List<Char> {
  if @accents == :dropped_before_case and letters.is_accent(piece) { return [] }
  bare = if @accents == :dropped_before_case { without_stroke(piece) } else { piece }
  if not @folds_case { return @folded_key(bare) }
  without_case(bare).flat_map(folded => @folded_key(folded))
}

spec fn without_case(char: Char) -> List<Char> {
  if is_ascii(char) { return [char.lower_ascii()] }
  if straighten(char) == char and fold_case(char) returns folded { return folded }
  [char]
}

spec fn Folding.folded_key(self, folded: Char) -> List<Char> {
  if @accents == :dropped_after_case and letters.is_accent(folded) { return [] }
  bare = if @accents == :dropped_after_case { without_stroke(folded) } else { folded }
  [if @straightens_quotes { straighten(bare) } else { bare }]
}

// Whether this takes all the steps that `strict` does, and any others after them.
pub spec fn Folding.goes_beyond(self, strict: Folding) -> Bool {
  (@folds_case or not strict.folds_case)
    and (@straightens_quotes or not strict.straightens_quotes)
    and match strict.accents {
      :kept => not (strict.folds_case and @accents == :dropped_before_case)
      :dropped_before_case => @accents == :dropped_before_case
      :dropped_after_case => @accents == :dropped_after_case and strict.folds_case
    }
}

// Whether a cut between the two texts is sure not to come between two diacritics.
pub spec fn parts_no_diacritics(first: [u8], next: [u8]) -> Bool {
  (all_pieces(chars_of(first)) is [.., last] and not diacritics.is_diacritic(last))
    or not starts_with_diacritic(next)
}

pub spec fn starts_with_diacritic(text: [u8]) -> Bool {
  all_pieces(chars_of(text)) is [first, ..] and diacritics.is_diacritic(first)
}

pub proof fn keys_join(folding: Folding, first: Str, rest: [u8]) {
  require folding == exact or parts_no_diacritics(first, rest)
  claim folding.key_of(first.bytes + rest) == folding.key_of(first) + folding.key_of(rest)

  pieces_join(first, rest)
  if folding != exact {
    diacritics.orders_join(all_pieces(chars_of(first)), all_pieces(chars_of(rest)))
  }
}
