import phrasings { Notation, ParseError, parse }
import ./helpers { forms }

test "a slash makes alternatives" {
  expect parse("a big/small dog").parts == [
    :required("a "),
    :alternatives([[:required("big")], [:required("small")]]),
    :required(" dog"),
  ]
}

test "a tight slash reaches one word each way" {
  expect forms("give up/in now") == ["give up now", "give in now"]
  expect forms("he/she is/was") == ["he is", "he was", "she is", "she was"]
  expect forms("a well-known/famous/noted man").size == 3
  expect forms("colo(u)r/hue") == ["color", "colour", "hue"]
  expect forms("(to) go/walk") == ["go", "walk", "to go", "to walk"]
}

test "a slash with a space beside it reaches whole phrases" {
  slash = each(" / ", "/ ", " /", "\u{a0}/\n")
  expect forms("give up{slash}back down") == ["give up", "back down"]
  expect forms("give up/in{slash}(to) quit") == ["give up", "give in", "quit", "to quit"]
  expect forms("Stop{slash}Go on!") == ["Stop", "Go on!"]
}

test "after a phrase with a suffix, a spaced slash separates phrases whatever follows it" {
  slash = each(" / ", "/ ", " /")
  (first, second) = each(
    ("-er ending", "-ir ending"),
    ("-er verbs", "-ir verbs"),
    ("the -er ending", "-ir ending"),
    ("ends in -er", "-est"),
    ("–er verbs", "-¨er nouns"),
  )

  expect forms(first + slash + second) == [first, second]
}

test "a suffix reaches no further than its phrase, and doesn't change a tight slash" {
  expect forms("ends in -er/-est") == ["ends in -er", "ends in -est"]
  expect forms("-er actor/-tress") == ["-er actor", "-er actress"]
  expect forms("-er verbs / actor / -tress") == ["-er verbs", "actor", "actress"]
  expect forms("-er (actor / -tress)") == ["-er", "-er actor", "-er actress"]
  expect forms("big / -gger / -ggest") == ["big", "bigger", "biggest"]
}

test "a suffix counts in parentheses and as an exception, but a word's other hyphens don't" {
  expect forms("verbs (in -er) / -ir verbs") == ["verbs", "verbs in -er", "-ir verbs"]
  expect forms("verbs ((in -er)) / -ir verbs") == ["verbs", "verbs in -er", "-ir verbs"]
  expect forms("(-er verbs / -ir verbs)") == ["-er verbs", "-ir verbs"]
  expect forms(`"-er/-ir" verbs / -re verbs`) == [`"-er" verbs`, `"-ir" verbs`, "-re verbs"]
  expect forms("ex-actor / -tress") == ["ex-actor", "ex-actress"]
  expect forms("a(-ha) actor / -tress") == ["a actor", "a actress", "a-ha actor", "a-ha actress"]

  var notation = Notation.new()
  notation.add_exception("-er")
  expect parse("-er verbs / -ir verbs", notation).forms() == ["-er verbs", "-ir verbs"]
}

test "a slash stays inside its parentheses" {
  expect forms("(a/the) cat") == ["cat", "a cat", "the cat"]
  expect forms("wait (for me / a bit) here") == ["wait here", "wait for me here", "wait a bit here"]
  expect forms("go( up / far down)") == ["go", "go up", "go far down"]
  expect forms("read(s/ing)") == ["read", "reads", "reading"]
}

test "words share the punctuation around them" {
  expect forms("Is it him/her?") == ["Is it him?", "Is it her?"]
  expect forms("¿él/ella?") == ["¿él?", "¿ella?"]
  expect forms(`"yes/no", I said`) == [`"yes", I said`, `"no", I said`]
  expect forms("at 12 p.m./noon?") == ["at 12 p.m.?", "at 12 noon?"]
}

test "brackets and other scripts' marks are shared too" {
  expect forms("give [him/her] up") == ["give [him] up", "give [her] up"]
  expect forms("他/她？") == ["他？", "她？"]
  expect forms("「はい/いいえ」。") == ["「はい」。", "「いいえ」。"]
}

test "words keep punctuation that's their own" {
  expect forms("yes!/no?") == ["yes!", "no?"]
  expect forms("¡sí!/¿no?") == ["¡sí!", "¿no?"]
  expect forms("Dear Mr./Mrs.,") == ["Dear Mr.,", "Dear Mrs.,"]
  expect forms("use and/;") == ["use and", "use ;"]
}

test "one word's own stop keeps the last word's from being shared" {
  expect forms("yes!/maybe/no?") == ["yes!", "maybe", "no?"]
  expect forms("maybe/yes!/no?") == ["maybe", "yes!", "no?"]
  expect forms("Mr./Miss/Mrs.") == ["Mr.", "Miss", "Mrs."]
  expect forms("Miss/Mr./Mrs.") == ["Miss", "Mr.", "Mrs."]
}

test "a closing mark isn't shared if another word has one to spare" {
  expect forms(`a 5"/6" nail`) == [`a 5" nail`, `a 6" nail`]
  expect forms(`5"/long/6"`) == [`5"`, "long", `6"`]
  expect forms(`long/5"/6"`) == ["long", `5"`, `6"`]
  expect forms("a]/b]") == ["a]", "b]"]
}

test "words keep their own ellipses and pairs of marks" {
  expect forms("if.../when...") == ["if...", "when..."]
  expect forms(`say "hi"/hello`) == [`say "hi"`, "say hello"]
  expect forms(`say hello/"hi"`) == ["say hello", `say "hi"`]
  expect forms("hola/¡adiós!") == ["hola", "¡adiós!"]
}

test "words that have marks of their own still share those around them" {
  expect forms(`"yes!/no!"`) == [`"yes!"`, `"no!"`]
  expect forms(`Say "yes"/"no".`) == [`Say "yes".`, `Say "no".`]
}

test "alternatives that say the same give one form" {
  expect forms("color/colo(u)r / colour") == ["color", "colour"]
  expect forms("café/cafe\u{301}") == ["café"]
  expect forms("(a)/(b)") == ["a", "b"]
}

test "a slash needs something on each side" {
  (entry, at) = each(("/a", 0), ("a/", 1), ("a /", 2), ("a//b", 1), ("a / / b", 2), ("(a/ )b", 2))
  expect parse(entry) fails ParseError(error)
    and error == ParseError { at, problem: :missing_alternative }
}
