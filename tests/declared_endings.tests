import phrasings { BadEnding, Notation, ParseError, parse }
import random
import ./helpers { forms, glossary, short_texts, usual_endings }

test "the declaration with the most last letters wins, in whatever order they were made" {
  notation = glossary(each(usual_endings, usual_endings.reversed()))
  (word, ending, expected) = each(
    ("Journalist", "/-in", "Journalistin"),
    ("Kollege", "/-in", "Kollegin"),
    ("Zahnarzt", "/-in", "Zahnärztin"),
    ("Arzt", "/-in", "Ärztin"),
    ("profesor", "/-a", "profesora"),
    ("alemán", "/-a", "alemana"),
    ("city", "/-ies", "cities"),
    ("Haus", "/-¨er", "Häuser"),
    ("Haus", "/¨-er", "Häuser"),
    ("Rathaus", " / -¨er", "Rathäuser"),
    ("Rathaus", " / ¨-er", "Rathäuser"),
    ("LEHRER", "/-IN", "LEHRERIN"),
    ("CD", "/-s", "CDs"),
  )

  expect forms(word + ending, notation) == [word, expected]
}

test "what follows a written ending follows the new letters" {
  expect forms("Lehrer/-in(nen)", glossary()) == ["Lehrer", "Lehrerin", "Lehrerinnen"]
  expect forms("¡bienvenido/-a!", glossary()) == ["¡bienvenido!", "¡bienvenida!"]
  expect forms("Arzt/-in!/Mensch!", glossary()) == ["Arzt", "Ärztin!", "Mensch!"]
  expect forms("-o/-a", glossary()) == ["-o", "-a"]
}

test "only required letters are compared, and optional ones after the place are replaced" {
  expect forms("amigo(s)/-a(s)", glossary()) == ["amigo", "amigos", "amiga", "amigas"]
  expect forms("colo(u)r/-s", glossary()) == ["color", "colour", "colors", "colours"]
  expect forms("colo(u)r/-a", glossary()) == ["color", "colour", "colora"]
  expect forms("(Zahn)arzt/-in", glossary()) == ["arzt", "Zahnarzt", "ärztin", "Zahnärztin"]
}

test "a declared ending is reported if no declaration fits, whatever letters it shares" {
  (entry, at, ending) = each(
    ("aleman/-a", 6, "a"),
    ("Buch/-¨er", 4, "¨er"),
    ("Buch/¨-er", 4, "¨er"),
    ("program(me)/-s", 11, "s"),
    ("sb/-s", 2, "s"),
    ("Lehrer/(-in)", 6, "in"),
    ("Haus/(-¨er)", 4, "¨er"),
    ("Haus/(¨-er)", 4, "¨er"),
    ("movie/-ies", 5, "ies"),
    ("MP3/-s", 3, "s"),
    ("etc./-s", 4, "s"),
    ("amigo!/-a!", 6, "a"),
    ("amigo/-a/-ies", 8, "ies"),
  )

  expect forms(entry, glossary()) fails ParseError(error)
    and error == ParseError { at, problem: :unattached_ending(ending) }
}

test "an unattached ending has the same message, whether or not it's declared" {
  expect forms("aleman/-a", glossary()) fails ParseError(declared)
    and "{declared}" == "the ending -a has no clear place to attach (at byte 6)"
  expect parse("knife/-ves") fails ParseError(undeclared)
    and "{undeclared}" == "the ending -ves has no clear place to attach (at byte 5)"
}

test "no declaration reaches back over an exception's slash, an abbreviation or alternatives" {
  notation = glossary([("x", "h", "hr"), ("x", "mh", "y"), ("z", "mh", "y"), ("z", "b's", "y")])
  expect forms("km/h/-x", notation) == ["km/h", "km/hr"]
  expect forms("m(a/b)h/-x", notation) == ["mh", "mhr", "mah", "mahr", "mbh", "mbhr"]
  expect forms(each("km/h/-z", "m(a/b)h/-z", "mh(a/b)/-z", "sb's/-z"), notation) fails ParseError {
    problem: :unattached_ending("z"),
    ..,
  }
}

test "accents count however they're typed, and case doesn't" {
  notation = glossary([each(("É", "ÁN", "é"), ("e\u{301}", "a\u{301}n", "e\u{301}"))])
  expect forms(each("xán/-é", "xa\u{301}n/-e\u{301}"), notation) == ["xán", "xé"]
  expect forms(each("xan/-é", "xán/-e"), notation) fails ParseError { .. }
}

test "the new letters take their capitals from the written ending, or else the replaced letters" {
  notation = glossary(
    usual_endings + [("e", "s", "ße"), ("j", "a", "ǆa"), ("k", "ǆ", "ǰo"), ("m", "", "Mc")]
  )
  (entry, expected) = each(
    ("Arzt/-IN", "ÄRZTIN"),
    ("ARZT/-in", "Ärztin"),
    ("arzt/-In", "ärztin"),
    ("zahnArzt/-In", "zahnÄrztin"),
    ("Lehrer/-IN(nen)", "LehrerIN"),
    ("Fus/-E", "FuSSE"),
    ("A/-j", "ǅa"),
    ("ǅ/-k", "J̌o"),
    ("x/-m", "xMc"),
  )

  expect forms(entry, notation)[1] == expected
}

test "a declared ending needn't start with a letter, and is still reported in parentheses" {
  (ending, expected) = each(("*in", "x*in"), ("'s", "x's"), ("2", "x2"), ("¨", "x¨"))
  notation = glossary([(ending, "", ending)])
  slash = each("/", " / ")
  expect forms("a x{slash}-{ending}!", notation) == ["a x!", "a {expected}!"]
  expect forms("x{slash}(-{ending})", notation) fails ParseError(error)
    and error.problem == :unattached_ending(ending)
}

test "an ending with an umlaut goes with other endings, and is just text after a suffix" {
  expect forms("Haus/¨-er(n) / -s", glossary()) == ["Haus", "Häuser", "Häusern", "Hauss"]
  expect forms("Haus/-s/-¨er/Heim/-s", glossary()) == ["Haus", "Hauss", "Häuser", "Heim", "Heims"]
  expect forms("-e/-¨er", glossary()) == ["-e", "-¨er"]
  expect forms("-e nouns / -¨er nouns", glossary()) == ["-e nouns", "-¨er nouns"]
  expect forms("Baum/-¨e", glossary()) fails ParseError { at: 4, problem: :unattached_ending("¨e") }
}

test "an undeclared ending attaches by shared letters, whatever else is declared" {
  expect forms("actor/-tress", glossary()) == ["actor", "actress"]
  expect forms("Journalist/-innen", glossary()) == ["Journalist", "Journalinnen"]
}

test "with shared letters off, only declared endings attach" {
  var notation = glossary()
  notation.use_shared_letters(false)
  expect forms("cat/-s", notation) == ["cat", "cats"]
  expect forms("-ise/-ize", notation) == ["-ise", "-ize"]
  (entry, at, ending) = each(
    ("actor/-tress", 5, "tress"),
    ("Journalist/-innen", 10, "innen"),
    ("analysis/-ses", 8, "ses"),
  )
  expect forms(entry, notation) fails ParseError(error)
    and error == ParseError { at, problem: :unattached_ending(ending) }

  notation.use_shared_letters(true)
  expect forms("actor/-tress", notation) == ["actor", "actress"]
}

test "a declaration may be repeated, but not contradicted" {
  var notation = glossary()
  notation.add_ending("a", "o", "a")
  notation.add_ending("A", "A\u{301}N", "ana")
  notation.add_ending("in", "arzt", "a\u{308}rztin")
  expect notation.add_ending("A", "O", each("e", "A")) fails BadEnding { ending: "A" }
  expect forms("amigo/-a", notation) == ["amigo", "amiga"]
}

test "a bad declaration fails, and changes nothing" {
  var notation = glossary()
  bad = each("e a", " e", "e\u{a0}", "e/a", "e(a", "a)", "-in", "–in", "\u{301}a", "\u{e38}")
  expect notation.add_ending(bad, "", "in") fails BadEnding { .. }
  expect notation.add_ending("e", bad, "e") fails BadEnding { .. }
  expect notation.add_ending("e", "o", bad) fails BadEnding { .. }
  expect notation.add_ending("", "o", "e") fails BadEnding { .. }
  expect notation.add_ending("e", "o", "") fails BadEnding { .. }

  // Shared letters would play no part if -e had been declared.
  expect forms("tea/-e(n)x", notation) == ["tea", "tex", "tenx"]
}

test "a vowel sign isn't an accent, so it can be declared" {
  expect forms("लड़का/-ी", glossary([("ी", "ा", "ी")])) == ["लड़का", "लड़की"]
}

// The word that an ending makes, by the words of README.md and NOTES.md. Each of the word's pieces
// is a required letter or an optional one, and `rules` has what some last letters become.
fn model_word(word: [Text], written: Str, rules: [(Text, Text)]) -> Text? {
  for place in 0..=word.size {
    // The place is at a required letter, or just after one that ends the word.
    if word[min(place, word.size - 1)].starts_with("(") { continue }
    replaced = word[place..].filter(piece => not piece.starts_with("(")).join("")
    (_, new) = rules.first_where(((last, _)) => last.equals_no_case_ascii(replaced)) else continue
    stem = word[..place].join("")
    if written == written.upper_ascii() { return stem + new.upper_ascii() }
    if replaced.starts_with("A") { return stem + new[..1].upper_ascii() + new[1..] }
    return stem + new
  }

  none
}

test "every short word agrees with a slow model, whatever is declared in whatever order" {
  set_time_limit(120s)
  var rules: List<(Text, Text)> = [
    ("", "pq"),
    ("a", "qR"),
    ("b", "Rs"),
    ("aA", "st"),
    ("Ab", "tu"),
    ("ba", "uv"),
    ("bab", "vw"),
  ]
  slash = each("/-", "/")
  words =
    short_texts(["a ", "A ", "b ", "(a) "], 4).map(spaced => spaced.words().map(piece => "{piece}"))
  var rng = random.new(5)
  for round in 0..60 {
    rng.shuffle(edit rules)
    chosen = rules[..1 + round % rules.size]
    var notation = glossary(chosen.map(((last, new)) => ("ab", last, new)))
    notation.use_bare_endings(slash == "/")
    for word in words {
      for written in ["ab", "Ab", "AB"] {
        whole = word.join("")
        text = "{whole}{slash}{written}(z)"
        if model_word(word, written, chosen) is some(made) {
          expect (text, forms(text, notation)) == (text, forms("{whole}/{made}(z)", glossary()))
        } else {
          expect forms(text, notation) fails ParseError(error)
            and error == ParseError { at: whole.size, problem: :unattached_ending(written) }
        }
      }
    }
  }
}
