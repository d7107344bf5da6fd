// Tries the rules about answers and forms on whole ranges of Unicode, and on letters in pieces.

import phrasings { Comparison, Notation, parse }
import unicode
import ./helpers { short_texts }
import ./rules { comparable, expect_sound_forms, expect_still_accepted }

test "each Latin, Greek or Cyrillic letter is still accepted when more is ignored" {
  set_time_limit(120s)
  (start, end) = each((0xc0, 0x530), (0x1e00, 0x2000))
  for code in start..end {
    letter = Char.of(u32(code)) else continue
    if not unicode.is_letter(letter) { continue }
    text = "{letter}"
    entry = parse(text)
    for (answer, comparison) in [
      (unicode.nfd(text), Comparison {}),
      (unicode.fold_full(text), Comparison { ignore_case: true }),
      ("{unicode.nfd(text).first_chars(1)}", Comparison { ignore_accents: true }),
    ] {
      expect (text, entry.accepts(answer, comparison)) == (text, true)
      expect_still_accepted(entry, answer, comparison)
    }
  }
}

// Unicode sorts each of these into a different place, apart from the last two.
const diacritics = "\u{334}|\u{e38}|\u{327}|\u{323}|\u{345}|\u{301}|\u{342}"

test "with any more diacritics on a letter, ignoring case agrees with Unicode's caseless match" {
  set_time_limit(120s)
  caseless = Comparison { ignore_case: true }
  (start, end) = each((0x41, 0x530), (0x1e00, 0x2000))
  for code in start..end {
    letter = Char.of(u32(code)) else continue
    if not unicode.is_letter(letter) { continue }
    pieces_of_letter = unicode.nfd("{letter}")
    base = pieces_of_letter.first_chars(1)
    own = pieces_of_letter[base.size..]
    for diacritic in diacritics.split('|') {
      spellings = ["{base}", unicode.upper(base), unicode.lower(base)].flat_map(cased => [
        "{cased}{own}{diacritic}",
        "{cased}{diacritic}{own}",
        "{cased}{own}",
      ])
      for text in ["{letter}{diacritic}", unicode.upper("{letter}{diacritic}")] {
        entry = parse("(x){text}(x)")
        for answer in spellings {
          is_same = comparable(text, caseless) == comparable(answer, caseless)
          expect (text, answer, entry.accepts(answer, caseless)) == (text, answer, is_same)
          expect_still_accepted(entry, answer, caseless)
        }
      }
    }
  }
}

test "ignoring accents takes nothing from a character that isn't a letter or an accent" {
  set_time_limit(120s)
  for code in 0x80..0x20000 {
    char = Char.of(u32(code)) else continue
    if unicode.is_letter(char) or unicode.category(char) is :nonspacing_mark | :modifier_symbol {
      continue
    }

    text = "{char}"
    whole = unicode.nfd(text)
    if whole.char_count() == 1 { continue }
    is_accepted =
      parse("x{text}").accepts("x{whole.first_chars(1)}", Comparison { ignore_accents: true })
    expect (text, is_accepted) == (text, false)
  }
}

// Hangul and Tamil letters, whole and in pieces.
const syllables = "\u{1100}|\u{1161}|\u{11a8}|\u{ac00}|\u{ac01}|\u{bc6}|\u{bbe}|\u{bca}"

test "forms are distinct and counted when parts make up a letter" {
  set_time_limit(120s)
  letters = syllables.split('|').list()
  parts = letters.flat_map(letter => ["{letter}", "({letter})"])
  for first in parts {
    for second in parts {
      for third in parts { expect_sound_forms(parse("{first}{second}{third}")) }
      for other in letters { expect_sound_forms(parse("{first}{second}/{other}")) }
    }
  }
}

test "every letter that Unicode puts together is accepted and listed once, wherever it's cut" {
  set_time_limit(120s)
  var parsed = 0
  for code in 0xc0..0x20000 {
    letter = Char.of(u32(code)) else continue
    pieces_of_letter = unicode.nfd("{letter}").char_list()

    // Hangul has 11,172 syllables, which are all put together in the same way.
    if 0xac40 <= code < 0xd780 { continue }
    for cut in 1..pieces_of_letter.size {
      head = Text.from_chars(pieces_of_letter[..cut])
      next = pieces_of_letter[cut]
      rest = Text.from_chars(pieces_of_letter[cut + 1..])

      // U+0334 is an overlay, which Unicode sorts before every other diacritic.
      for overlay in ["", "\u{334}"] {
        text = "{head}({next}{overlay}{rest})/{head}{next}{overlay}{rest}"
        entry = parse(text) catch error {
          expect (text, error.problem) == (text, :detached_accent)
          continue
        }

        expect (text, entry.count()) == (text, 2)
        expect_sound_forms(entry)
        expect_sound_forms(parse("{head}({next}{overlay}{rest})"))
        parsed += 1
      }
    }
  }

  expect parsed > 500
}

test "no entry has a letter's diacritics in two parts, whatever is declared" {
  set_time_limit(120s)
  var notation = Notation.new()
  notation.add_exception("\u{e38}/a")
  notation.add_abbreviation("x", ["ǰ", "b"])
  caseless = Comparison { ignore_case: true }
  some_pieces: List<Text> = ["ǰ", "\u{323}", "\u{e38}", "/a", "/-ab", "x", `"`, "(", ")", " ", ","]
  for text in short_texts(some_pieces, 5) {
    entry = parse(text, notation) catch _ { continue }
    for form in entry.forms() {
      expect (text, entry.accepts(unicode.upper(unicode.nfd(form)), caseless)) == (text, true)
    }
  }
}
