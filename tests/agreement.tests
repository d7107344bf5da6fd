import phrasings { BadAgreement, Comparison, Notation, ParseError, parse }
import ./helpers { glossary, joined_forms }

test "sets and words with an ending choose together" {
  (entry, expected) = each(
    ("el/la amigo/-a simpático/-a", "el amigo simpático | la amiga simpática"),
    ("(der/die) Lehrer/-in", "Lehrer | der Lehrer | Lehrerin | die Lehrerin"),
    ("un/une acteur/-trice", "un acteur | une actrice"),
    ("¿El/La profesor/-a?", "¿El profesor? | ¿La profesora?"),
    ("der/die Lehrer / -in", "der Lehrer | die Lehrerin"),
    ("amigo/-a ((un/une)) el/la", "amigo el | amigo un el | amiga la | amiga une la"),
    (
      "el/la (ex/co)amigo/-a",
      "el amigo | el examigo | el coamigo | la amiga | la examiga | la coamiga",
    ),
  )

  expect joined_forms(entry, glossary()) == expected
}

test "the parts, the count and the answers follow" (comparison: Comparison) {
  entry = parse("el/la amigo/-a simpático/-a", glossary())
  expect entry.parts
    == [:alternatives([[:required("el amigo simpático")], [:required("la amiga simpática")]])]
  expect entry.count() == 2
  expect entry.accepts("la amiga simpática", comparison)
  expect not entry.accepts("el amiga simpática", comparison)
}

test "other slashes and optional parts stay free, and the agreed choice changes slowest" {
  (entry, expected) = each(
    (
      "el/la amigo/-a de Ana/Eva",
      "el amigo de Ana | el amigo de Eva | la amiga de Ana | la amiga de Eva",
    ),
    ("con/sin el/la", "con el | sin el | con la | sin la"),
    ("el/la amigo/-a a 1/2 km/h", "el amigo a 1/2 km/h | la amiga a 1/2 km/h"),
    ("el/la -o/-a", "el -o | el -a | la -o | la -a"),
  )

  expect joined_forms(entry, glossary()) == expected
}

test "only a slash outside all parentheses ends a set's phrase" {
  expect joined_forms("el/la amigo/-a / cat/-s", glossary()) == "el amigo | la amiga | cat | cats"
  expect joined_forms("el/la / amigo/-a cat/-s", glossary())
    == "el | la | amigo cat | amigo cats | amiga cat | amiga cats"
  expect joined_forms("(el/la amigo/-a / cat/-s)", glossary()) == "el amigo | cat | la amiga | cats"
}

test "a set is just its words, in order, joined by tight slashes" {
  (entry, count) = each(
    ("la/el amigo/-a", 4),
    ("amigo/-a simpático/-a", 4),
    ("el/la/lo amigo/-a", 6),
    ("del/la amigo/-a", 4),
    ("él/la amigo/-a", 4),
    ("el/la(s) amigo/-a", 6),
    ("(el / la) amigo/-a", 6),
  )

  expect parse(entry, glossary()).forms().size == count
}

test "a set isn't found in an exception, but its words may be exceptions or abbreviations" {
  var notation = glossary()
  notation.add_exception("el/la")
  expect joined_forms("el/la amigo/-a", notation) == "el/la amigo | el/la amiga"

  notation.add_exception("un")
  notation.add_abbreviation("Fr.", ["Frau"])
  notation.add_agreement(["Herr", "Fr."])
  notation.add_agreement(["E\u{301}L", "ella"])
  expect joined_forms("un/une Herr/Fr. él/ella", notation) == "un Herr él | une Frau ella"
}

test "a word's choices are all that its tight slashes join" {
  var notation = glossary()
  notation.add_agreement(["der", "die", "das"])
  expect joined_forms("der/die/das Lehrer/-in/Kind", notation)
    == "der Lehrer | die Lehrerin | das Kind"
  expect joined_forms("der/die/das Kind/(a/b)x/-s", notation)
    == "der Kind | die x | die ax | die bx | das xs | das axs | das bxs"
}

test "a word inside one choice of another agrees too, so its other choices are in no form" {
  expect joined_forms("el/la amigo/-a( un/une)", glossary()) == "el amigo | la amiga | la amiga une"
  expect joined_forms("el/la amigo/-a( km/h/-s)", glossary())
    == "el amigo | la amiga | la amiga km/hs"
}

test "exceptions and fractions outside such nested words are in the forms" {
  (entry, expected) = each(
    ("1/2 el/la amigo/-a( un/une)", "1/2 el amigo | 1/2 la amiga | 1/2 la amiga une"),
    ("amigo/-a( un/une) km/h/-s", "amigo km/h | amiga km/hs | amiga une km/hs"),
    ("(km/h amigo/-a( un/une))", "km/h amigo | km/h amiga | km/h amiga une"),
    ("amigo/-a( un/une) / 1/2", "amigo | amiga | amiga une | 1/2"),
    ("km/h el/la amigo/-a( km/h/-s)", "km/h el amigo | km/h la amiga | km/h la amiga km/hs"),
  )

  expect joined_forms(entry, glossary()) == expected
}

test "the leftmost word with another number of choices than the first set is reported" {
  var notation = glossary()
  notation.add_agreement(["der", "die", "das"])
  (entry, at, found, wanted) = each(
    ("der/die Lehrer/-in/-s", 14, 3, 2),
    ("der/die/das Lehrer / -in", 19, 2, 3),
    ("x/-s/-s el/la y/-s/-s", 1, 3, 2),
    ("(el/la) der/die/das", 11, 3, 2),
    ("(der/die/das) el/la", 16, 2, 3),
    ("el/la amigo/-a/colega", 11, 3, 2),
    ("el/la (x/-s/-s)y/-s/-s", 8, 3, 2),
    ("x/-s/-s / el/la (a (y/-s/-s))", 21, 3, 2),
  )

  expect joined_forms(entry, notation) fails ParseError(error)
    and error == ParseError { at, problem: :unequal_choices(found, wanted) }
}

test "long entries that agree are counted and checked without being listed" {
  expect joined_forms("el/la" + " amigo/-a".repeat(1000), glossary())
    == "el{" amigo".repeat(1000)} | la{" amiga".repeat(1000)}"

  entry = parse("el/la amigo/-a" + " x/y".repeat(40), glossary())
  expect entry.count() == 2_199_023_255_552
  expect entry.accepts("la amiga" + " x y".repeat(20))
  expect not entry.accepts("la amigo" + " x y".repeat(20))
}

test "nested words that agree don't multiply an entry's size" {
  var entry = "el/la"
  for _ in 0..99 { entry = "x({entry})o/-a" }
  expect parse(entry, glossary()).count() == 200
}

test "a bad set fails, and changes nothing" {
  var notation = Notation.new()
  bad = each("", "la otra", "l/a", "(la", "la)", "-la", "\u{301}a")
  words: List<Text> = each([], ["el"], ["el", bad], [bad, "la"], ["el", "la", bad])
  expect notation.add_agreement(words) fails BadAgreement(error) and error.words == words
  expect parse("el/la el/la", notation).count() == 4
}

test "the failures say what's wrong" {
  expect "{ParseError { at: 14, problem: :unequal_choices(3, 2) }}"
    == "a word has 3 choices, but agrees with a set of 2 (at byte 14)"
  expect "{BadAgreement { words: ["el", "la otra"] }}".starts_with(`the set "el, la otra" has`)
}
