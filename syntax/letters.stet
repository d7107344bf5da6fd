// The kinds of character that the notation tells apart.

import unicode

// Whether `c` is one of the combining accents that Latin, Greek and Cyrillic letters take. The
// marks of other scripts are often vowels, so they don't count.
pub fn is_accent(c: Char) -> Bool { c is '\u{300}'..='\u{36f}' }

// Whether `c` has to stay with the letter before it. Unicode sorts such marks when a letter has
// several, so a form that got them from two parts might not equal itself once it was typed.
pub fn needs_a_letter(c: Char) -> Bool {
  if Int(c) < 0x300 { return false }

  // U+0345 is sorted last, so any other mark that takes part in the sorting moves ahead of it.
  is_accent(c) or not unicode.nfd("\u{345}{c}").starts_with("\u{345}")
}

// Punctuation that goes straight before a word. Languages differ in which way their quotation marks
// face, so each of those counts as both opening and closing.
pub fn is_opening_mark(c: Char) -> Bool { c is '¿' | '¡' or is_quotation_mark(c) }

// Punctuation that goes straight after a word.
pub fn is_closing_mark(c: Char) -> Bool {
  c is '.' | ',' | ';' | ':' | '!' | '?' | '…' | '،' | '؟' | '।' or is_quotation_mark(c)
}

// Single quotes are left out, since they may be a word's apostrophe.
fn is_quotation_mark(c: Char) -> Bool { c is '"' | '“' | '”' | '„' | '«' | '»' }
