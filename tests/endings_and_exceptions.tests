// How an ending is read where an exception or an abbreviation overlaps it.

import phrasings { Notation, ParseError, parse }
import ./helpers { declare, forms, glossary, joined_forms }

test "a hyphen in an exception or a wording doesn't start an ending" {
  var notation = Notation.new()
  notation.add_exception("-tress")
  notation.add_abbreviation("pl", ["-s"])
  expect parse(each("actor/-tress", "actor/(-tress)"), notation).forms() == ["actor", "-tress"]
  expect parse(each("cat/pl", "cat/(pl)"), notation).forms() == ["cat", "-s"]
}

test "an ending is still the declared one if it's an exception or an abbreviation too" {
  var notation = glossary()
  notation.add_exception("in")
  notation.add_abbreviation("a", ["year"])
  notation.add_abbreviation("er", ["he"])
  expect forms("Arzt/-in amigo/-a Haus/-¨er", notation)[7] == "Ärztin amiga Häuser"
}

test "an exception takes a declared ending's hyphen or letters only if it has a slash" {
  var notation = glossary()
  notation.add_exception("-s")
  notation.add_exception("-er")
  expect forms("cat/-s", notation) == ["cat", "cats"]
  expect forms("Haus/¨-er", notation) == ["Haus", "Häuser"]
  expect forms("Baum/¨-er", notation) fails ParseError { at: 4, problem: :unattached_ending("¨er") }

  notation.add_exception("-s/-es")
  notation.add_exception("w/")
  notation.add_exception("-in(nen)")
  expect forms("cat/-s/-es", notation) == ["cat", "-s/-es"]
  expect forms("w/ -in(nen)", notation) == ["w/ -in(nen)"]
}

test "an abbreviation or an exception with a dot doesn't spoil a declared ending" {
  var notation = glossary()
  notation.add_abbreviation("a.", ["adjective"])
  notation.add_exception("in.")
  notation.use_shared_letters(each(true, false))
  notation.use_bare_endings(each(false, true))
  expect forms("Es mi hermano/-a.", notation) == ["Es mi hermano.", "Es mi hermana."]
  expect parse("Es mi hermano/-a.", notation).accepts("Es mi hermana.")
  expect forms("a. bueno/-a.", notation) == ["adjective bueno.", "adjective buena."]
  expect forms("Sie ist Journalist/-in.", notation)
    == ["Sie ist Journalist.", "Sie ist Journalistin."]

  expect forms("2 cm/in.", notation) == ["2 cm", "2 in."]
}

test "an exception with a dot doesn't spoil a declared ending with a non-breaking hyphen" {
  notation = declare(exceptions: ["s."], endings: [("s", "", "s")])
  expect forms("cat/\u{2011}s.", notation) == ["cat.", "cats."]
}

test "the message names all of an ending that has an abbreviation in it, declared or not" {
  var notation = each(glossary(), Notation.new())
  notation.add_abbreviation("er", ["he"])
  expect forms(each("Buch/-¨er", "Buch/(-¨er)"), notation) fails ParseError(error)
    and "{error}" == "the ending -¨er has no clear place to attach (at byte 4)"
}

test "an ending's name stops at an exception's punctuation or space, but not at its slash" {
  (exception, name) = each(("z.z", "z"), ("z z", "z"), ("z/z", "z/z"))
  expect forms("cat/-{exception}", declare([exception])) fails ParseError(error)
    and error.problem == :unattached_ending(name)
}

test "an ending that's declared with punctuation in it attaches if it's an exception too" {
  var notation = glossary([(":in", "", ":in")])
  notation.add_exception(":in")
  expect forms("Lehrer/-:in", notation) == ["Lehrer", "Lehrer:in"]
}

fn forms_or_error(entry: Str, notation: Notation) -> Text {
  joined_forms(entry, notation) catch error { "{error}" }
}

test "no abbreviation or exception without a slash changes how a declared ending is read" {
  set_time_limit(120s)
  (word, ending) = each(
    ("hermano", "-a"),
    ("aleman", "-a"),
    ("Journalist", "–IN"),
    ("Haus", "-¨er"),
    ("Haus", "¨-er"),
    ("Buch", "¨-er"),
    ("Lehrer", "(-in"),
  )

  close = if ending.starts_with("(") { ")" } else { "" }
  for slash in ["/", " / "] {
    for after in ["", ".", "...", "!", "(s)", "(s).", " lo x", ", x", "./x."] {
      rest = close + after
      text = "x {word}{slash}{ending}{rest}"
      expected = forms_or_error(text, glossary())

      // Each stretch of the entry that starts in the ending, or straight after it.
      chars = "{ending}{rest.cut('/').0}".char_list()
      for start in 0..=ending.char_count() {
        for end in start + 1..=chars.size {
          short = Text.from_chars(chars[start..end])

          // One that's found further on as well rightly counts there.
          if rest.size > 0 and rest[1..].contains(short.trim()) { continue }
          var with_exception = glossary(), with_abbreviation = glossary()
          with_exception.add_exception(short)
          with_abbreviation.add_abbreviation(short, ["W"])
          expect (text, short, forms_or_error(text, with_exception)) == (text, short, expected)
          expect (text, short, forms_or_error(text, with_abbreviation)) == (text, short, expected)
        }
      }
    }
  }
}
