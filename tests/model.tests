// Compares the package with a slow model that expands the text directly.

import phrasings { Notation, ParseError, parse }
import random
import ./helpers { glossary, short_texts }

// The model knows ASCII letters, spaces, slashes and parentheses. It's none for a malformed entry.
fn model_forms(entry: Str) -> List<Text>? {
  var forms = List<Text>()
  for raw in try expand(entry) {
    form = raw.words().list().join(" ")
    if not form.is_empty() { forms.push_unique(form) }
  }

  if forms.is_empty() { none } else { forms }
}

// From the loosest to the tightest: a spaced slash, a space, a tight slash, and parentheses.
fn expand(text: Str) -> List<Text>? {
  core = text.trim()
  phrases = cut_outside_parentheses(core, at => {
    core[at] == '/' and (core.get(at - 1) == ' ' or core.get(at + 1) == ' ')
  })

  if phrases.size > 1 {
    before = if text.starts_with(" ") { " " } else { "" }
    after = if text.ends_with(" ") { " " } else { "" }
    return (try any_of(phrases)).map(form => "{before}{form}{after}")
  }

  words = cut_outside_parentheses(text, at => text[at] == ' ')
  if words.size > 1 {
    return joined(try expand(words[0]), " ", try expand(words[1..].join(" ")))
  }

  choices = cut_outside_parentheses(text, at => text[at] == '/')
  if choices.size > 1 { return any_of(choices) }

  if text.is_empty() { return [""] }
  if text[0] == ')' { return none }
  if text[0] != '(' { return joined([text[..1]], "", try expand(text[1..])) }

  close = try List.filled_by(text.size, at => depth_after(text[..at + 1])).find(0)
  if close == 1 { return none }
  var inside = try expand(text[1..close])
  inside.insert(0, "")
  joined(inside, "", try expand(text[close + 1..]))
}

fn any_of(choices: [Str]) -> List<Text>? {
  var forms = List<Text>()
  for choice in choices {
    if choice.is_blank() { return none }
    forms.append(try expand(choice.trim()))
  }

  forms
}

fn joined(firsts: [Text], between: Str, seconds: [Text]) -> List<Text> {
  firsts.flat_map(first => seconds.map(second => "{first}{between}{second}"))
}

fn depth_after(text: Str) -> Int { text.count("(") - text.count(")") }

fn cut_outside_parentheses(text: Str, is_cut: fn(Int) -> Bool) -> List<Str> {
  var pieces = List<Str>(), start = 0
  for at in 0..text.size {
    if is_cut(at) and depth_after(text[..at]) == 0 {
      pieces.push(text[start..at])
      start = at + 1
    }
  }

  pieces.push(text[start..])
  pieces
}

fn expect_forms(text: Str, notation: Notation, expected: List<Text>?) {
  entry = parse(text, notation) catch _ {
    expect (text, expected) == (text, none)
    return
  }

  expect (text, some(entry.forms())) == (text, expected)
  expect (text, some(entry.count())) == (text, expected?.size)
}

test "every entry of up to 7 characters agrees with the model" {
  set_time_limit(120s)
  for text in short_texts(["a", "b", " ", "/", "(", ")"], 7) {
    expect_forms(text, Notation.new(), model_forms(text))
  }
}

// A well-formed entry of `size` words. A capital stands for a word that the model doesn't know.
fn make_entry(edit rng: random.Rng, size: Int, words: [Text], separators: [Text]) -> Text {
  text = if size == 1 {
    words[rng.below(words.size)]
  } else {
    left = 1 + rng.below(size - 1)
    first = make_entry(edit rng, left, words, separators)
    second = make_entry(edit rng, size - left, words, separators)
    first + separators[rng.below(separators.size)] + second
  }

  if rng.below(4) == 0 { "({text})" } else { text }
}

fn with_unsplit_words(text: Str) -> Text { text.replace("K", "km/h").replace("F", "1/2c") }

test "longer entries with every kind of shorthand agree with the model" {
  set_time_limit(120s)
  var notation = Notation.new()
  notation.add_exception("km/h")
  notation.add_abbreviation("sb", ["somebody", "someone"])

  words: List<Text> = ["a", "b", "ab", "a(b)", "(a)b", "K", "F", "S", "E"]
  separators: List<Text> = [" ", " ", " ", "/", "/", " / ", "/ "]
  var rng = random.new(1)
  for round in 0..2000 {
    outline = make_entry(edit rng, 1 + round % 8, words, separators)
    text = with_unsplit_words(outline).replace("S", "sb").replace("E", "actor/-tress")
    written_out = outline.replace("S", "somebody/someone").replace("E", "actor/actress")
    expected = model_forms(written_out) else panic("{outline} is well formed")
    expect_forms(text, notation, expected.map(form => with_unsplit_words(form)))
  }
}

// The model of agreement rewrites the text. There, amiga and actress were written as endings.
fn agrees(choices: [Str]) -> Bool {
  is_set(choices) or choices.any(choice => choice.starts_with("amiga") or choice == "actress")
}

fn is_set(choices: [Str]) -> Bool { choices is ["el", "la"] | ["el", "la", "lo"] }

// The choices of each word, leaving aside what's in parentheses.
fn words_in(text: Str) -> List<List<Str>> {
  cut_outside_parentheses(text, at => text[at] == ' ')
    .map(word => cut_outside_parentheses(word, at => word[at] == '/'))
}

// These words have at most one pair of parentheses, at their end.
fn cut_at_parentheses(choice: Str) -> (Str, Str?) {
  (before, rest) = choice.cut('(')
  (before, rest.map(inside => inside.trim_suffix(")")))
}

// The words that agree, at any depth, in the order of their first slashes.
fn members_in(text: Str) -> List<List<Str>> {
  var members = List<List<Str>>()
  for choices in words_in(text) {
    for index, choice in choices {
      if index == 1 and agrees(choices) { members.push(choices) }
      if cut_at_parentheses(choice).1 is some(inside) { members.append(members_in(inside)) }
    }
  }

  members
}

fn with_choice(text: Str, index: Size) -> Text {
  words = words_in(text).map(choices => {
    kept = if agrees(choices) { choices[index..index + 1] } else { choices[..] }
    kept
      .map(choice => match cut_at_parentheses(choice) {
        (before, some(inside)) => "{before}({with_choice(inside, index)})"
        (before, none) => "{before}"
      })
      .join("/")
  })

  words.join(" ")
}

// Writes each phrase that has a set once for each of its choices. It's none if they don't match.
fn without_agreement(text: Str) -> Text? {
  var phrases = List<Text>()
  for phrase in cut_outside_parentheses(text, at => text[at..].starts_with("/ ")) {
    members = members_in(phrase)
    if members.first_where(choices => is_set(choices)) is some(set) {
      if members.any(choices => choices.size != set.size) { return none }
      phrases.append(List.filled_by(set.size, index => with_choice(phrase, index)))
    } else {
      phrases.push(phrase)
    }
  }

  phrases.join(" / ")
}

test "entries with sets and endings agree with the model" {
  set_time_limit(120s)
  var notation = glossary()
  notation.add_agreement(["el", "la", "lo"])
  words: List<Text> = [
    "el/la", "el/la", "el", "la", "lo", "a(b)", "K", "S", "A", "A", "A(el/la)", "E",
  ]
  separators: List<Text> = [" ", " ", " ", " ", "/", " / "]
  var rng = random.new(4), agreed = 0, refused = 0
  for round in 0..4000 {
    outline = make_entry(edit rng, 1 + round % 8, words, separators)
    text = with_unsplit_words(outline)
      .replace("S", "sb")
      .replace("A", "amigo/-a")
      .replace("E", "actor/-tress")
    written_out =
      outline.replace("S", "somebody").replace("A", "amigo/amiga").replace("E", "actor/actress")
    free = without_agreement(written_out) else {
      expect parse(text, notation) fails ParseError { problem: :unequal_choices(_, _), .. }
      refused += 1
      continue
    }

    expected = model_forms(free) else panic("{outline} is well formed")
    expect_forms(text, notation, expected.map(form => with_unsplit_words(form)))

    // Each mixture that agreement rules out is refused as an answer.
    entry = parse(text, notation)
    for answer in parse(written_out).forms().first_items(100) {
      expect (text, answer, entry.accepts(with_unsplit_words(answer)))
        == (text, answer, expected.has(answer))
    }

    if members_in(written_out).size > 1 and free != written_out { agreed += 1 }
  }

  expect agreed > 500 and refused > 500
}
