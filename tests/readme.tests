import phrasings { Notation, ParseError, parse }

test "the README's table of shorthand is right" {
  var notation = Notation.new()
  notation.add_abbreviation("sb", ["somebody", "someone"])
  notation.add_exception("km/h")
  (entry, forms) = each(
    ("colo(u)r", "color, colour"),
    ("give up/in", "give up, give in"),
    ("give up / quit", "give up, quit"),
    ("(a/the) cat", "cat, a cat, the cat"),
    ("Is it him/her?", "Is it him?, Is it her?"),
    ("1/2/half a cup", "1/2 a cup, half a cup"),
    ("50 km/h/mph", "50 km/h, 50 mph"),
    ("ask sb", "ask somebody, ask someone"),
    ("actor/-tress", "actor, actress"),
    ("-er verbs / -ir verbs", "-er verbs, -ir verbs"),
  )

  expect parse(entry, notation).forms().join(", ") == forms
}

test "the README's limits are real, and its ways around them work" {
  (entry, forms) = each(
    ("hero/-es", "hero | hes"),
    ("hero(es)", "hero | heroes"),
    ("Journalist/-in", "Journalist | Journalin"),
    ("Journalist(in)", "Journalist | Journalistin"),
    ("USA/U.S.", "USA. | U.S."),
    ("USA / U.S.", "USA | U.S."),
    ("Go./Stop!", "Go.! | Stop!"),
    ("Go. / Stop!", "Go. | Stop!"),
    ("'yes/no'", "'yes | no'"),
    ("'yes'/'no'", "'yes' | 'no'"),
    ("'(to) go'", "' go' | 'to go'"),
    ("'(to )go'", "'go' | 'to go'"),
    ("pre-/post-war", "pre- | post-war"),
    ("pre-war/post-war", "pre-war | post-war"),
  )

  expect parse(entry).forms().join(" | ") == forms
}

test "so do the ways that declare an exception" {
  var notation = Notation.new()
  notation.add_exception("U.S.")
  notation.add_exception("S/N")
  expect parse("USA/U.S.", notation).forms() == ["USA", "U.S."]
  expect parse("l'S/N", notation).forms() == ["l'S", "N"]
  notation.add_exception("l'S/N")
  expect parse("l'S/N", notation).forms() == ["l'S/N"]
}

test "the README's declarations do what it says" {
  var notation = Notation.new()
  notation.add_ending("a", "o", "a")
  notation.add_ending("in", "", "in")
  notation.add_ending("in", "arzt", "ärztin")
  notation.add_ending("¨er", "aus", "äuser")
  notation.use_shared_letters(false)
  notation.add_agreement(["el", "la"])
  (entry, forms) = each(
    ("Lehrer/-in", "Lehrer, Lehrerin"),
    ("Arzt/-in", "Arzt, Ärztin"),
    ("Haus/-¨er", "Haus, Häuser"),
    ("Haus/¨-er", "Haus, Häuser"),
    (
      "el/la amigo/-a de Ana/Eva",
      "el amigo de Ana, el amigo de Eva, la amiga de Ana, la amiga de Eva",
    ),
  )

  expect parse(entry, notation).forms().join(", ") == forms
  expect parse("hero/-es", notation) fails ParseError { problem: :unattached_ending(_), .. }
  expect parse("el/la amigo/-a/colega", notation) fails ParseError {
    problem: :unequal_choices(3, 2),
    ..,
  }

  notation.use_bare_endings(true)
  expect parse("amigo/a", notation).forms() == ["amigo", "amiga"]
  expect parse("Lehrer/in(nen)", notation).forms() == ["Lehrer", "Lehrerin", "Lehrerinnen"]
  expect parse("give up/in", notation).forms() == ["give up", "give upin"]
  expect parse("give up / give in", notation).forms() == ["give up", "give in"]
}
