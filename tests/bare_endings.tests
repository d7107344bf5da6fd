import phrasings { Notation, ParseError, parse }
import ./helpers { declare, joined_forms, short_texts, usual_endings }

fn switched_on(take notation: Notation = declare(endings: usual_endings)) -> Notation {
  notation.use_bare_endings(true)
  notation
}

test "a declared ending attaches without its hyphen, whenever the switch was set" {
  var switched_first = switched_on(Notation.new())
  for (ending, last, new) in usual_endings { switched_first.add_ending(ending, last, new) }
  var notation = each(switched_on(), switched_first)
  notation.use_shared_letters(each(true, false))
  (word, ending, expected) = each(
    ("Lehrer", "in", "Lehrerin"),
    ("Arzt", "in", "Ärztin"),
    ("LEHRER", "IN", "LEHRERIN"),
    ("amigo", "a", "amiga"),
    ("profesor", "a", "profesora"),
    ("Haus", "¨er", "Häuser"),
  )

  expect joined_forms("{word}/{ending}", notation) == "{word} | {expected}"
}

test "the count and the answers follow" {
  entry = parse("amigo/a", switched_on())
  expect entry.count() == 2 and entry.accepts("amiga") and not entry.accepts("a")
}

test "a bare ending goes with parentheses, punctuation and other choices" {
  (entry, expected) = each(
    ("Lehrer/in(nen)", "Lehrer | Lehrerin | Lehrerinnen"),
    ("amigo(s)/a(s)", "amigo | amigos | amiga | amigas"),
    ("¡Bienvenido/a!", "¡Bienvenido! | ¡Bienvenida!"),
    ("Estimado/a cliente:", "Estimado cliente: | Estimada cliente:"),
    ("amigo/a/os/as", "amigo | amiga | amigos | amigas"),
    ("amigo/-a/os", "amigo | amiga | amigos"),
    ("amigo/a/colega", "amigo | amiga | colega"),
    ("amigo / -a/os", "amigo | amiga | amigos"),
    ("amigo/a / -os", "amigo | amiga | amigos"),
    ("mi (amigo/a)", "mi | mi amigo | mi amiga"),
    ("-o/amigo/a", "-o | amigo | amiga"),
  )

  expect joined_forms(entry, switched_on()) == expected
}

test "a bare ending that no declaration fits is reported at its slash" {
  (entry, at, ending) = each(
    ("aleman/a", 6, "a"),
    ("aleman/-a", 6, "a"),
    ("ir de/a Madrid", 5, "a"),
    ("amigo/a/¨er", 7, "¨er"),
    ("casa/as", 4, "as"),
    ("MP3/in", 3, "in"),
    ("-o/a/os", 4, "os"),
  )

  expect joined_forms(entry, switched_on()) fails ParseError(error)
    and error == ParseError { at, problem: :unattached_ending(ending) }
    and "{error}" == "the ending -{ending} has no clear place to attach (at byte {at})"
}

test "what's undeclared, in parentheses, or after a spaced slash or a suffix is a whole word" {
  (entry, expected) = each(
    ("Lehrer/innen", "Lehrer | innen"),
    ("actor/tress", "actor | tress"),
    ("Lehrer / in", "Lehrer | in"),
    ("Lehrer/ in", "Lehrer | in"),
    ("Lehrer /in", "Lehrer | in"),
    ("Lehrer/(in)", "Lehrer | in"),
    ("-o/a", "-o | a"),
    (`"-o/a"`, `"-o" | "a"`),
    ("amigo/a / os", "amigo | amiga | os"),
    ("out/in-law", "out | in-law"),
  )

  expect joined_forms(entry, switched_on()) == expected
}

test "a real word that's spelled like an ending is taken for one, unless the switch is off" {
  expect joined_forms("give up/in", switched_on()) == "give up | give upin"
  expect joined_forms("give up / give in", switched_on()) == "give up | give in"

  var switched_off = switched_on()
  switched_off.use_bare_endings(false)
  notation = each(declare(endings: usual_endings), switched_off)
  expect joined_forms("give up/in", notation) == "give up | give in"
  expect joined_forms("amigo/a", notation) == "amigo | a"
}

test "a bare ending may be an exception or an abbreviation, but not just a piece of one" {
  var notation = switched_on()
  for exception in ["in", "in.", "a/c", "km/in"] { notation.add_exception(exception) }
  notation.add_abbreviation("a", ["year"])
  notation.add_abbreviation("f", ["in"])
  (entry, expected) = each(
    ("Arzt/in", "Arzt | Ärztin"),
    ("amigo/a", "amigo | amiga"),
    ("cm/in.", "cm | in."),
    ("radio/a/c", "radio | a/c"),
    ("km/in", "km/in"),
    ("Lehrer/f", "Lehrer | in"),
  )

  expect joined_forms(entry, notation) == expected
  expect joined_forms("aleman/a", notation) fails ParseError {
    at: 6,
    problem: :unattached_ending("a"),
  }
}

test "the hyphen after an umlaut is never a bare ending's own" {
  var notation = switched_on(Notation.new())
  notation.add_ending("¨-er", "aus", "äuser")
  if each(false, true) { notation.add_exception("-er") }
  expect joined_forms(each("Haus/¨-er", "Haus / ¨-er"), notation) fails ParseError {
    problem: :unattached_ending("¨er"),
    ..,
  }
}

test "a word with a bare ending agrees with a set" {
  var notation = switched_on()
  notation.add_agreement(["el", "la"])
  expect joined_forms("el/la amigo/a simpático/-a", notation)
    == "el amigo simpático | la amiga simpática"
  expect joined_forms("el/la amigo/a/colega", notation) fails ParseError {
    at: 11,
    problem: :unequal_choices(3, 2),
  }
}

test "a bare ending goes with pairs of marks, commas and a set in quotes" {
  notation = switched_on(declare(endings: [("a", "o", "a")], sets: [["el", "la"]]))
  (entry, expected) = each(
    ("¿Listo/a?/¿Preparado/a?", "¿Listo? | ¿Lista? | ¿Preparado? | ¿Preparada?"),
    ("(Querido/a), ven", "ven | Querido, ven | Querida, ven"),
    (`"el/la" amigo/a`, `"el" amigo | "la" amiga`),
  )

  expect joined_forms(entry, notation) == expected
}

test "a set's words stay whole and still agree, even if they're spelled like endings" {
  var notation = switched_on()
  notation.add_ending("es", "", "es")
  notation.add_ending("as", "gos", "gas")
  notation.add_agreement(["o", "a"])
  notation.add_agreement(["os", "as"])
  notation.add_agreement(["er", "sie", "es"])
  (entry, expected) = each(
    ("o/a amigo/a", "o amigo | a amiga"),
    ("¿O/A amigo/-a?", "¿O amigo? | ¿A amiga?"),
    ("os/as amigos/-as", "os amigos | as amigas"),
    ("er/sie/es", "er | sie | es"),
    ("sie/es", "sie | siees"),
    ("o/a/os", "o | a | os"),
  )

  expect joined_forms(entry, notation) == expected
}

// Puts in each hyphen that the switch lets an entry leave out. These entries have no suffixes.
fn with_hyphens(entry: Str) -> Text {
  var out = ""
  for at in 0..entry.size {
    out.add(entry[at..at + 1])
    if entry[at] != '/' or entry.get(at - 1) == ' ' { continue }
    rest = entry[at + 1..]
    written = rest[..rest.find_in(word_ends) else rest.size].lower_ascii()
    if usual_endings.any(((ending, _, _)) => ending == written) { out.add("-") }
  }

  out
}

const word_ends = ascii_set(" /()!")

// Hyphens move the offsets, so an error's is given without them.
fn parts_or_error(entry: Str, notation: Notation) -> Text {
  parsed = parse(entry, notation) catch error {
    return "{error.problem} at {entry[..error.at].replace("-", "").size}"
  }

  "{parsed.parts}"
}

test "every short entry is read as it would be with its hyphens put in and the switch off" {
  set_time_limit(120s)
  var off = declare(endings: usual_endings)
  off.add_agreement(["el", "la"])
  on = switched_on(off)
  pieces: List<Text> = ["bo", "s", "/a", "/IN", "/-a", "/", " ", "(", ")", "!", "el/la "]
  var attached = 0
  for text in short_texts(pieces, 5).flat_map(rest => ["bo{rest}", "(bO{rest}"]) {
    hyphenated = with_hyphens(text)
    expected = parts_or_error(hyphenated, off)
    expect (text, parts_or_error(text, on)) == (text, expected)
    if hyphenated != text and expected.starts_with("[") { attached += 1 }
  }

  expect attached > 5000
}
