import phrasings { Notation, ParseError, parse }
import ./helpers { declare, joined_forms }

test "the README's table of shorthand is right" {
  var notation = Notation.new()
  notation.add_abbreviation("sb", ["somebody", "someone"])
  notation.add_exception("km/h")
  (entry, forms) = each(
    ("colo(u)r", "color, colour"),
    ("give up/in", "give up, give in"),
    ("give up / quit", "give up, quit"),
    ("(a/the) cat", "cat, a cat, the cat"),
    ("Is it him/her?", "Is it him?, Is it her?"),
    ("¿sí/no?/¡ya!", "¿sí?, ¿no?, ¡ya!"),
    ("Thank you, (sir).", "Thank you., Thank you, sir."),
    ("1/2/half a cup", "1/2 a cup, half a cup"),
    ("50 km/h/mph", "50 km/h, 50 mph"),
    ("ask sb", "ask somebody, ask someone"),
    ("actor/-tress", "actor, actress"),
    ("-er verbs / -ir verbs", "-er verbs, -ir verbs"),
  )

  expect parse(entry, notation).forms().join(", ") == forms
}

test "the README's declarations do what it says" {
  var notation = Notation.new()
  notation.add_ending("a", "o", "a")
  notation.add_ending("in", "", "in")
  notation.add_ending("in", "arzt", "ärztin")
  notation.add_ending("¨er", "aus", "äuser")
  notation.use_shared_letters(false)
  notation.add_agreement(["el", "la"])
  (entry, forms) = each(
    ("Lehrer/-in", "Lehrer, Lehrerin"),
    ("Arzt/-in", "Arzt, Ärztin"),
    ("Haus/-¨er", "Haus, Häuser"),
    ("Haus/¨-er", "Haus, Häuser"),
    (
      "el/la amigo/-a de Ana/Eva",
      "el amigo de Ana, el amigo de Eva, la amiga de Ana, la amiga de Eva",
    ),
  )

  expect parse(entry, notation).forms().join(", ") == forms
  expect parse("hero/-es", notation) fails ParseError { problem: :unattached_ending(_), .. }
  expect parse("el/la amigo/-a/colega", notation) fails ParseError {
    problem: :unequal_choices(3, 2),
    ..,
  }

  notation.use_bare_endings(true)
  expect parse("amigo/a", notation).forms() == ["amigo", "amiga"]
  expect parse("Lehrer/in(nen)", notation).forms() == ["Lehrer", "Lehrerin", "Lehrerinnen"]
}

// In these tables, each entry that meets a limit is followed by what to write instead.
test "the README's limits are real, and its ways around them work, with nothing declared" {
  (entry, forms) = each(
    ("hero/-es", "hero | hes"),
    ("hero(es)", "hero | heroes"),
    ("Journalist/-in", "Journalist | Journalin"),
    ("Journalist(in)", "Journalist | Journalistin"),
    ("USA/U.S.", "USA. | U.S."),
    ("USA / U.S.", "USA | U.S."),
    ("Go./Stop!", "Go.! | Stop!"),
    ("Go. / Stop!", "Go. | Stop!"),
    ("'yes/no'", "'yes | no'"),
    ("'yes'/'no'", "'yes' | 'no'"),
    ("'(to) go'", "' go' | 'to go'"),
    ("'(to )go'", "'go' | 'to go'"),
    ("pre-/post-war", "pre- | post-war"),
    ("pre-war/post-war", "pre-war | post-war"),
    ("left/right-handed", "left | right-handed"),
    ("left-handed/right-handed", "left-handed | right-handed"),
    ("はい、(どうぞ)。", "はい、。 | はい、どうぞ。"),
    ("はい(、どうぞ)。", "はい。 | はい、どうぞ。"),
  )

  expect joined_forms(entry) == forms
}

test "so it is with the exceptions that they name" {
  (entry, exceptions, forms): (Text, List<Text>, Text) = each(
    ("USA/U.S.", ["U.S.", "S/N"], "USA | U.S."),
    ("l'S/N", ["U.S.", "S/N"], "l'S | N"),
    ("l'S/N", ["U.S.", "S/N", "l'S/N"], "l'S/N"),
  )

  expect joined_forms(entry, declare(exceptions)) == forms
}

test "so it is with all else that they declare" {
  var notation = declare(
    exceptions: ["in.", "m/s"],
    abbreviations: [
      ("sb", ["somebody"]),
      ("sth.", ["something"]),
      ("m", ["metres"]),
      ("M.", ["Mr"]),
    ],
    endings: [
      ("in", "", "in"),
      (":in", "", ":in"),
      ("e", "", "e"),
      ("es", "", "es"),
      ("a", "o", "a"),
    ],
    sets: [["el", "la"], ["ein", "eine"], ["Herr", "Fr."]],
  )
  notation.use_bare_endings(true)
  (entry, forms) = each(
    ("give up/in", "give up | give upin"),
    ("give up / give in", "give up | give in"),
    ("Yes, (my) (friend).", "Yes,. | Yes, friend. | Yes, my. | Yes, my friend."),
    ("Yes(, (my) friend).", "Yes. | Yes, friend. | Yes, my friend."),
    ("Hi. (Oh), no", "Hi., no | Hi. Oh, no"),
    ("Hi. (Oh,) no", "Hi. no | Hi. Oh, no"),
    ("Merci, (Ana) !", "Merci, ! | Merci, Ana !"),
    ("Merci(, Ana) !", "Merci ! | Merci, Ana !"),
    ("—¿(Tú) vienes?", "—¿ vienes? | —¿Tú vienes?"),
    ("—¿(Tú )vienes?", "—¿vienes? | —¿Tú vienes?"),
    ("John (Smith)'s", "John 's | John Smith's"),
    ("John( Smith)'s", "John's | John Smith's"),
    ("about (0).5", "about.5 | about 0.5"),
    ("about .5 / about 0.5", "about .5 | about 0.5"),
    ("« ami »(e) fidèle", "« ami »fidèle | « ami »e fidèle"),
    ("« ami(e) » fidèle", "« ami » fidèle | « amie » fidèle"),
    ("他/她是学生。", "他。 | 她是学生。"),
    ("他是学生。 / 她是学生。", "他是学生。 | 她是学生。"),
    (`"thank you"/"thanks"`, `"thank you" | "thank "thanks"`),
    (`"thank you" / "thanks"`, `"thank you" | "thanks"`),
    ("Oui !/Non !", "Oui ! ! | Oui Non !"),
    ("Oui ! / Non !", "Oui ! | Non !"),
    (`12-inch/12"`, `12-inch" | 12"`),
    (`12-inch / 12"`, `12-inch | 12"`),
    ("Journalist/-in—sie", "Journalist | Journalin—sie"),
    ("Journalist(in)—sie", "Journalist—sie | Journalistin—sie"),
    ("Lehrer/-:in", "Lehrer | -:in"),
    ("Lehrer(:in)", "Lehrer | Lehrer:in"),
    ("¡Listo!/¡-ta!", "¡Listo! | ¡-ta!"),
    ("¡Listo/-ta!", "¡Listo! | ¡Lista!"),
    (`"actor"/-tress`, `"actor" | "actress`),
    (`"actor/-tress"`, `"actor" | "actress"`),
    ("ко́локол/-олокола́", "ко́локол | ко́локолокола́"),
    ("ко́локол/колокола́", "ко́локол | колокола́"),
    (
      "-(e)r ending / -ir ending",
      "-r ending ending | -r endir ending | -er ending ending | -er endir ending",
    ),
    ("-r/-er ending / -ir ending", "-r ending | -er ending | -ir ending"),
    ("grand(e/es)", "grand | grande | grandees"),
    ("grand(e / es)", "grand | grande | grandes"),
    ("-e/er/es", "-e | er | eres"),
    ("-e/-er/-es", "-e | -er | -es"),
    ("Journalist/in.", "Journalist | in."),
    ("Journalist/-in.", "Journalist. | Journalistin."),
    ("ein/e Lehrer/in", "ein Lehrer | ein Lehrerin | eine Lehrer | eine Lehrerin"),
    ("ein/eine Lehrer/in", "ein Lehrer | eine Lehrerin"),
    ("el/la(s) amigo/-a", "el amigo | el amiga | la amigo | la amiga | las amigo | las amiga"),
    ("el amigo / la amiga", "el amigo | la amiga"),
    ("el/la amigo/amiga", "el amigo | el amiga | la amigo | la amiga"),
    ("el/la amigo/-a", "el amigo | la amiga"),
    ("—El/La amigo/-a", "—El amigo | —El amiga | La amigo | La amiga"),
    ("—El amigo / —La amiga", "—El amigo | —La amiga"),
    ("Herr/Fr.", "Herr. | Fr."),
    ("Herr / Fr.", "Herr | Fr."),
    ("sb...from", "sb...from"),
    ("somebody...from", "somebody...from"),
    ("sth...", "something.."),
    ("something...", "something..."),
    ("2 m.", "2 m."),
    ("2 metres.", "2 metres."),
    ("de(m/s)", "de | dem/s"),
    ("dem/des", "dem | des"),
  )

  expect joined_forms(entry, notation) == forms
}
