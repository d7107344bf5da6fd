// The kinds of character that the notation tells apart. In this package, a mark is always
// punctuation. What goes on a letter is a combining character, whether it's a vowel sign or a
// diacritic. A diacritic is one that Unicode sorts, and an accent is one of those of Latin, Greek
// and Cyrillic.

import unicode

// Whether `c` is one of the combining accents that Latin, Greek and Cyrillic letters take. The
// combining characters of other scripts are often vowels, so they don't count. Nor does U+0338,
// which is the stroke that makes = into ≠.
pub fn is_accent(c: Char) -> Bool { c is '\u{300}'..='\u{36f}' and c != '\u{338}' }

// Whether `c` is a diacritic, which has to stay with the letter before it. Unicode sorts them when
// a letter has several, so a form that got them from two parts might not equal itself once it was
// typed.
pub fn needs_a_letter(c: Char) -> Bool {
  if Int(c) < 0x300 or unicode.is_letter(c) { return false }  // This is for speed.

  // U+0345 is sorted last, so anything else that takes part in the sorting moves ahead of it.
  is_accent(c) or not unicode.nfd("\u{345}{c}").starts_with("\u{345}")
}

// Whether some text can't be parted from the letter before it. Sinhala's U+0DCF is the one vowel
// sign that can join that letter and then take a diacritic along, U+0DCA, ahead of any that's
// between.
pub fn starts_detached(chars: [Char]) -> Bool {
  if chars is ['\u{dcf}', next, ..] { return next != '\u{dca}' and needs_a_letter(next) }
  chars is [first, ..] and needs_a_letter(first)
}

// Punctuation that goes straight before a word. Languages differ in which way their quotation marks
// face, so each of those counts as both opening and closing.
pub fn is_opening_mark(c: Char) -> Bool {
  c is '¿' | '¡' or is_quotation_mark(c) or is_opening_bracket(c)
}

// Punctuation that goes straight after a word.
pub fn is_closing_mark(c: Char) -> Bool {
  is_stop(c) or is_quotation_mark(c) or is_closing_bracket(c)
}

pub fn is_punctuation(c: Char) -> Bool { is_opening_mark(c) or is_closing_mark(c) }

// The first and last code point of each range.
const stops: List<Int> =
  unicode.property_ranges("Terminal_Punctuation") else panic("Unicode has it")

// Punctuation that ends a sentence, or a part of one. NFC makes the Greek semicolon a middle dot.
pub fn is_stop(c: Char) -> Bool {
  index = stops.partition_point(code => code < Int(c))
  index % 2 == 1 or stops.get(index) == Int(c) or c is '…' | '·'
}

// The Latin, Arabic, Ethiopic, ideographic and fullwidth commas.
pub fn is_comma(c: Char) -> Bool { c is ',' | '،' | '፣' | '、' | '，' }

pub fn are_a_pair(opening: Char, closing: Char) -> Bool {
  (opening is '¿' | '¡' and closing is '?' | '!')
    or (is_quotation_mark(opening) and is_quotation_mark(closing))
    or (is_opening_bracket(opening) and is_closing_bracket(closing))
}

// Single quotes are left out, since they may be a word's apostrophe.
fn is_quotation_mark(c: Char) -> Bool { c is '"' | '“' | '”' | '„' | '«' | '»' | '‹' | '›' }

// Unicode counts the low quotes as brackets.
fn is_opening_bracket(c: Char) -> Bool {
  c is not '‚' | '„' and unicode.category(c) is :open_punctuation
}

fn is_closing_bracket(c: Char) -> Bool { unicode.category(c) is :close_punctuation }

// Whether `c` is a digit of any script, or a raised or lowered one as in ¹/₂.
pub fn is_digit(c: Char) -> Bool {
  unicode.is_digit(c) or c is '⁰' | '¹' | '²' | '³' | '⁴'..='⁹' | '₀'..='₉'
}

// Whether `c` is a letter, or a combining character.
pub fn is_letter(c: Char) -> Bool { unicode.is_letter(c) or is_combining(c) }

// Whether `c` is in the same word as a letter beside it. That can't be told in scripts that put no
// space between words, or before a particle as Korean doesn't.
pub fn continues_word(c: Char) -> Bool {
  is_letter(c)
    and unicode.script(c) is not :han | :hiragana | :katakana | :hangul | :thai | :lao | :khmer
      | :myanmar
}

// Whether `c` is a letter of one of those scripts. Unicode gives no one script to the few, such as
// ー, that two of them share.
pub fn is_unspaced_letter(c: Char) -> Bool {
  (is_letter(c) and not continues_word(c))
    or c is '〆' | '〱'..='〵' | '〼' | 'ー' | 'ｰ' | '\u{ff9e}' | '\u{ff9f}'
}

// Whether `c` makes one word of two letters that it's between. The last two are the soft hyphen and
// Persian's non-joiner.
pub fn is_joiner(c: Char) -> Bool { c is '·' | '&' | '\u{ad}' | '\u{200c}' }

// Whether `c` goes on a letter, as an accent or a vowel sign does.
pub fn is_combining(c: Char) -> Bool { unicode.category(c) is :nonspacing_mark | :spacing_mark }

// A hyphen, or the en dash that's often typeset for one.
pub fn is_hyphen(c: Char) -> Bool { c is '-' | '\u{2010}' | '\u{2011}' | '–' }

pub fn is_apostrophe(c: Char) -> Bool { c is '\'' | '’' }

// Returns a letter in lower case and without its accents.
pub fn base_letter(c: Char) -> Char {
  chars = unicode.nfd("{c}").char_list()
  unicode.fold_char(if chars[1..].all(is_accent) { chars[0] } else { c })
}
