import phrasings { Notation, ParseError, Problem, parse }
import ./helpers { forms, short_texts }

test "an ending replaces the word from the letters that they share" {
  (word, ending, expected) = each(
    ("actor", "tress", "actress"),
    ("waiter", "tress", "waitress"),
    ("emperor", "press", "empress"),
    ("city", "ties", "cities"),
    ("cactus", "ti", "cacti"),
    ("criterion", "ia", "criteria"),
    ("woman", "men", "women"),
    ("big", "gger", "bigger"),
    ("decision", "cide", "decide"),
    ("sportif", "ive", "sportive"),
    ("beau", "elle", "belle"),
    ("léger", "ère", "légère"),
    ("alemán", "ana", "alemana"),
    ("amigo", "ga", "amiga"),
    ("новый", "вая", "новая"),
    ("लड़का", "की", "लड़की"),
  )

  expect forms("{word}/-{ending}") == [word, expected]
}

test "a place near the end wins, unless one further back shares much more" {
  expect forms("heureux/-euse")[1] == "heureuse"
  expect forms("instituteur/-trice")[1] == "institutrice"
  expect forms("illustrator/-trix")[1] == "illustratrix"
  expect forms("introduction/-troduce")[1] == "introduce"
}

test "an ending with nowhere to attach is reported" {
  expect parse("Lehrer/-in") fails ParseError { at: 6, problem: :unattached_ending("in") }
  expect parse("dog/-’s") fails ParseError { at: 3, problem: :unattached_ending("’s") }
  entry = each(
    "knife/-ves",
    "blanco/-as",
    "amigo/-a",
    "horse/-s",
    "fatigué/-e",
    "man/-men",
    "boy/-'s",
    "actor/-(t)ress",
    "(actor)/-tress",
  )

  expect parse(entry) fails ParseError { problem: :unattached_ending(_), .. }
}

test "an ending with an umlaut of its own, or in parentheses, is reported" {
  (entry, at, ending) = each(
    ("Haus/-¨er", 4, "¨er"),
    ("Haus/¨-er", 4, "¨er"),
    ("Vater/–¨", 5, "¨"),
    ("actor/(-tress)", 5, "tress"),
    ("actor / (-tress)", 6, "tress"),
    ("actor/(-tress/-trix)", 5, "tress"),
    ("Haus/(-¨er)", 4, "¨er"),
    ("Haus/(¨-er)", 4, "¨er"),
  )

  expect parse(entry) fails ParseError(error)
    and error == ParseError { at, problem: :unattached_ending(ending) }
}

test "in parentheses, an undeclared ending needs a letter or an umlaut after its hyphen" {
  expect forms("boy/(-'s)") == ["boy", "-'s"]
  expect forms("actor/(-(t)ress)") == ["actor", "-ress", "-tress"]
}

test "an ending that would only shorten the word isn't moved to a worse place" {
  entry = each("achète/-eté", "hablara/-ará", "houses/-se", "hablar/-abla")
  expect parse(entry) fails ParseError { problem: :unattached_ending(_), .. }

  // Here the ending's letters are further back only by chance.
  expect forms("cuidado/-da") == ["cuidado", "cuidada"]
}

test "an ending that fits two places equally well is reported" {
  expect parse("analysis/-ses") fails ParseError {
    at: 8,
    problem: :ambiguous_ending("analyses", "analysises"),
  }

  expect parse("phenomenon/-na") fails ParseError { problem: :ambiguous_ending(_, _), .. }
  expect parse("happy/-pier") fails ParseError { problem: :ambiguous_ending(_, _), .. }
  expect parse("distributor/-trix") fails ParseError { problem: :ambiguous_ending(_, _), .. }
  expect forms("analysis/-yses")[1] == "analyses"
}

test "an ending belongs to its word however the slash is spaced" {
  slash = each("/-", " / -", " /-", "/ -", "/–")
  expect forms("an actor{slash}tress sings") == ["an actor sings", "an actress sings"]
  expect forms("actor{slash}tress / film star") == ["actor", "actress", "film star"]
}

test "an ending's hyphen may be one of Unicode's own" {
  expect forms("actor/{each("\u{2010}", "\u{2011}")}tress") == ["actor", "actress"]
}

test "each ending goes on the nearest whole word" {
  expect forms("big/-gger/-ggest") == ["big", "bigger", "biggest"]
  expect forms("actor/-tress/waiter/-tress!") == ["actor!", "actress!", "waiter!", "waitress!"]
}

test "endings and optional parts go together" {
  expect forms("colo(u)r/-red") == ["color", "colour", "colored", "coloured"]
  expect forms("actor(s)/-tress(es)") == ["actor", "actors", "actress", "actresses"]
  expect forms("(air)man/-men") == ["man", "airman", "men", "airmen"]
  expect forms("(ex-/co-)actor/-tress").size == 6
  expect forms("an (actor/-tress)") == ["an", "an actor", "an actress"]
}

test "an ending doesn't cut into an exception's slash or an abbreviation" {
  var notation = Notation.new()
  notation.add_exception("km/h")
  notation.add_abbreviation("sth", ["something"])
  expect parse("km/h/-hr", notation).forms() == ["km/h", "km/hr"]
  notation.add_exception("m/hour")
  expect parse("m/hour/-heure", notation).forms() == ["m/hour", "m/heure"]
  expect parse(each("km/h/-miles", "sth/-things"), notation) fails ParseError {
    problem: :unattached_ending(_),
    ..,
  }
}

test "an ending doesn't reach back over a fraction's slash, or an exception's space" {
  var notation = Notation.new()
  notation.add_exception("in situ")
  expect parse("in situ/-tus", notation).forms() == ["in situ", "in situs"]
  expect parse(each("in situ/-nside", "ab1/2/-b1x"), notation) fails ParseError {
    problem: :unattached_ending(_),
    ..,
  }
}

test "other hyphens are just text" {
  expect forms("-ise/-ize/-yze") == ["-ise", "-ize", "-yze"]
  expect forms("-ise/(-ize)") == ["-ise", "-ize"]
  expect forms(`"-ise/(-ize)"`) == [`"-ise"`, `""`, `"-ize"`]
  expect forms("5/(-5)") == ["5", "-5"]
  expect forms("5/-5") == ["5", "-5"]
  expect forms("+/-") == ["+", "-"]
  expect forms("words in -ing") == ["words in -ing"]
  expect forms("mother(-in-law)") == ["mother", "mother-in-law"]
}

test "a hyphen starts an ending only straight after a slash" {
  expect forms("actor, -tress") == ["actor, -tress"]
  expect forms("actor (-tress)") == ["actor", "actor -tress"]
  expect forms("left/right-handed") == ["left", "right-handed"]
}

test "nested endings don't multiply an entry's size" {
  var entry = "a"
  for _ in 0..99 { entry = "x({entry})yz/-zw/-zv" }
  expect parse(entry).parts.size == 1
}

test "an ending with no clear place is reported wherever it stands" {
  (word, ending) = each(("knife", "ves"), ("analysis", "ses"))
  slash = each("/-", " / -", " /-", "/ -", "/–")
  (before, after) = each(
    ("a ", " cuts"),
    ("(a ", ")"),
    ("¿", "?"),
    ("fork/", "/spoon"),
    ("actor/-tress/", ""),
    ("one thing / ", " / another"),
    ("(pen)", "(s)"),
    ("1/2", "."),
  )

  expect parse("{before}{word}{slash}{ending}{after}") fails ParseError(error)
    and error.problem is :unattached_ending(_) | :ambiguous_ending(_, _)
    and error.at == before.size + word.size + Int(slash.starts_with(" "))
}

test "a later ending is reported too" {
  expect parse("actor/-tress/-ves") fails ParseError { at: 12, problem: :unattached_ending("ves") }
}

test "an ending with no clear place is reported even if it has punctuation of its own" {
  (entry, at, ending) = each(
    ("Is it a horse? / -s?", 15, "s"),
    ("Is it a horse? / -s", 15, "s"),
    ("horse/-s!/pony!", 5, "s"),
    ("blanco/-as.../negro", 6, "as"),
  )

  expect parse(entry) fails ParseError(error)
    and "{error}" == "the ending -{ending} has no clear place to attach (at byte {at})"
}

test "an ending with a clear place keeps its punctuation" {
  expect forms("Is he an actor? / -tress?") == ["Is he an actor?", "Is he an actress?"]

  // This dot is part of the word, so the letters after it are compared too.
  expect forms("instal·lat/-al·lada") == ["instal·lat", "instal·lada"]
}

// Where the ending -z is reported, if it is. It shares no letter with the words of these tests.
fn reported_at(text: Str) -> Size? {
  _ = parse(text) catch error {
    return if error.problem is :unattached_ending("z" | "¨z") { error.at } else { none }
  }

  none
}

test "however an ending is written, it's reported just where a plain one would be" {
  set_time_limit(120s)
  (ending, word) =
    each(("-¨z", "y"), ("¨-z", "y"), ("(-z)", "(y)"), ("(-¨z)", "(y)"), ("(¨-z)", "(y)"))
  slash = each("/", " / ")
  for before in short_texts(["ab", "-bc", "-5", " ", "/", " / ", "(", ")"], 5) {
    after = " w" + ")".repeat(max(before.count("(") - before.count(")"), 0))
    text = before + slash + ending + after
    expect (text, reported_at(text)) == (text, reported_at(before + slash + "-z" + after))
    if reported_at(text) is not none { continue }

    // Anywhere else it's a word like any other.
    as_a_word = forms(before + slash + word + after) catch _ { continue }
    spelled = ending.trim_prefix("(").trim_suffix(")")
    expect (text, forms(text)) == (text, as_a_word.map(form => form.replace("y", spelled)))
  }
}

// The words that an ending could make, from the places that README.md says score best.
fn best_words(word: Str, ending: Str) -> List<Text> {
  var best = List<Text>(), best_score = 0
  for place in 1..word.size {
    replaced = word[place..]
    shared = replaced.common_prefix(ending).size
    if shared == 0 { continue }
    score = if replaced.size > 3 and replaced.size > ending.size { shared - 2 } else { shared }
    if score > best_score { best.clear() }
    if score >= best_score { best.push(word[..place] + ending) }
    best_score = max(best_score, score)
  }

  if best is [only] and word.starts_with(only) { [] } else { best }
}

test "every short word and ending agree with a slow model" {
  set_time_limit(120s)
  for word in short_texts(["a", "b"], 7) {
    for ending in short_texts(["a", "b", "c"], 4) {
      text = "{word}/-{ending}"
      best = best_words(word, ending)
      listed = forms(text) catch error {
        expected = match best {
          [] => Problem.unattached_ending(ending)
          [one, other, ..] => :ambiguous_ending(one, other)
          [only] => panic("{text} should give {only}")
        }

        expect (text, error) == (text, ParseError { at: word.size, problem: expected })
        continue
      }

      expect (text, listed) == (text, [word] + best) and best.size == 1
    }
  }
}

// The word that the first ending makes, up to `after`, or the kind of report.
fn word_made(entry: Str, after: Str, notation: Notation) -> Text {
  listed = parse(entry, notation).forms() catch error {
    return if error.problem is :unattached_ending(ending) {
      "no place for {ending}"
    } else {
      "tied"
    }
  }

  listed[1].trim_suffix(after)
}

test "whatever punctuation follows an ending, it goes just where it would without" {
  set_time_limit(120s)
  after = each("!", "?!", "...", ".", "»", ",a", "。b", "[a]")
  for ending in short_texts(["a", "b", "c"], 3) {
    // An exception makes one item of the ending and its punctuation.
    var with_exception = Notation.new()
    with_exception.add_exception(ending + after)
    for notation in [Notation.new(), with_exception] {
      for letters in short_texts(["a", "b"], 6) {
        for word in [letters, letters + after] {
          // The last choice keeps the punctuation from being shared.
          text = "{word}/-{ending}{after}/z"
          expected = word_made("{word}/-{ending}/z", "", Notation.new())
          expect (text, word_made(text, after, notation)) == (text, expected)
        }
      }
    }
  }
}
