// Words that start with a hyphen but aren't endings, as in -er verbs / -ir verbs.

import phrasings { Notation, parse }
import ./helpers { forms, short_texts }

test "after a phrase with a suffix, a spaced slash separates phrases whatever follows it" {
  slash = each(" / ", "/ ", " /")
  (first, second) = each(
    ("-er ending", "-ir ending"),
    ("-er verbs", "-ir verbs"),
    ("the -er ending", "-ir ending"),
    ("ends in -er", "-est"),
    ("–er verbs", "-¨er nouns"),
  )

  expect forms(first + slash + second) == [first, second]
}

test "a suffix reaches no further than its phrase, and doesn't change a tight slash" {
  expect forms("ends in -er/-est") == ["ends in -er", "ends in -est"]
  expect forms("-er actor/-tress") == ["-er actor", "-er actress"]
  expect forms("-er verbs / actor / -tress") == ["-er verbs", "actor", "actress"]
  expect forms("-er (actor / -tress)") == ["-er", "-er actor", "-er actress"]
  expect forms("big / -gger / -ggest") == ["big", "bigger", "biggest"]
}

test "a suffix counts in parentheses and as an exception, but a word's other hyphens don't" {
  expect forms("verbs (in -er) / -ir verbs") == ["verbs", "verbs in -er", "-ir verbs"]
  expect forms("verbs ((in -er)) / -ir verbs") == ["verbs", "verbs in -er", "-ir verbs"]
  expect forms("(-er verbs / -ir verbs)") == ["-er verbs", "-ir verbs"]
  expect forms(`"-er/-ir" verbs / -re verbs`) == [`"-er" verbs`, `"-ir" verbs`, "-re verbs"]
  expect forms("ex-actor / -tress") == ["ex-actor", "ex-actress"]
  expect forms("a(-ha) actor / -tress") == ["a actor", "a actress", "a-ha actor", "a-ha actress"]

  var notation = Notation.new()
  notation.add_exception("-er")
  expect parse("-er verbs / -ir verbs", notation).forms() == ["-er verbs", "-ir verbs"]
}

// What follows the last spaced slash that no ending could follow.
fn last_phrase(text: Str) -> Str {
  for at in reverse 0..text.size {
    if text[at] != '/' { continue }
    rest = text[at + 1..].trim()
    if (text.get(at - 1) == ' ' or text.get(at + 1) == ' ') and not rest.starts_with("-b") {
      return rest
    }
  }

  text
}

fn forms_if_parsed(entry: Str) -> Set<Text>? {
  Set.of(forms(entry) catch _ { return none })
}

test "in every short entry, a spaced slash separates phrases after a suffix, or else joins an ending" {
  set_time_limit(120s)
  next = each("-bd ab", "-z", "-¨z", "(-z) ab")
  pieces: List<Text> = ["ab", "-bc", "-5", " ", "/", " / -bc", "ab(-bc)", " (ab -bc)"]
  for phrase in short_texts(pieces, 5) {
    if phrase.ends_with(" ") { continue }
    listed = forms(phrase) catch _ { continue }

    // An ending loses its hyphen, so a word that still starts with one is a suffix.
    text = "{phrase} / {next}"
    if forms(last_phrase(phrase)).any(form => " {form}".contains(" -b")) {
      expect (text, forms_if_parsed(text)) == (text, Set.of(listed + forms(next)))
    } else if next is "-bd ab" | "-z" {
      expect (text, forms_if_parsed(text)) == (text, forms_if_parsed("{phrase}/{next}"))
    }
  }
}
