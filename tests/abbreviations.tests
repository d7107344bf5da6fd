import phrasings { BadAbbreviation, Notation, parse }
import unicode
import ./helpers { declare, forms, joined_forms, short_texts }

fn with_abbreviations() -> Notation {
  declare(exceptions: ["km/h"], abbreviations: [
    ("sb", ["somebody", "someone"]),
    ("sth", ["something"]),
    ("s", ["seconds"]),
    ("re", ["about"]),
    ("km", ["km", "kilometers"]),
    ("w/o", ["without"]),
    ("e.g.", ["for example"]),
  ])
}

test "an abbreviation stands for its wordings" {
  expect forms("sb/sth", with_abbreviations()) == ["somebody", "someone", "something"]
  expect forms("ask (sb) for sth.", with_abbreviations())
    == ["ask for something.", "ask somebody for something.", "ask someone for something."]

  expect forms("sb's", with_abbreviations()) == ["somebody's", "someone's"]
  expect forms("'sth'", with_abbreviations()) == ["'something'"]
  expect forms("5 km", with_abbreviations()) == ["5 km", "5 kilometers"]
}

test "an abbreviation keeps its own slash and dots" {
  expect forms("with/w/o milk", with_abbreviations()) == ["with milk", "without milk"]
  expect forms("like/e.g., tea", with_abbreviations()) == ["like, tea", "for example, tea"]
  expect forms("W/O", with_abbreviations()) == ["W/O"]
}

test "an exception's slash and parentheses are plain text to an abbreviation beside it" {
  var notation = with_abbreviations()
  notation.add_exception("w/")
  notation.add_exception("401(k)")
  expect parse("go(es w/ sth)", notation).forms() == ["go", "goes w/ something"]
  expect parse("401(k)s", notation).forms() == ["401(k)s"]
}

test "only a whole word in the same case is an abbreviation" {
  entry = each("husband", "Sb", "it's", "re-enter", "1990s", "u.s.", "km/h")
  expect forms(entry, with_abbreviations()) == [entry]
  expect forms("cat(s)", with_abbreviations()) == ["cat", "cats"]
  expect forms("read(ing/s)", with_abbreviations()) == ["read", "reading", "reads"]
  expect forms("(re/un)do", with_abbreviations()) == ["do", "redo", "undo"]
}

test "a piece of a word isn't an abbreviation, however it's joined to the rest" {
  expect forms("(re / un)do", with_abbreviations()) == ["do", "redo", "undo"]
  expect forms("read(ing / s)", with_abbreviations()) == ["read", "reading", "reads"]
  expect forms("re( )do", with_abbreviations()) == ["redo", "re do"]
  expect forms("s'asseoir", with_abbreviations()) == ["s'asseoir"]
}

test "a curly apostrophe joins an abbreviation to a word, or gives it a possessive" {
  expect forms("sb’d go", with_abbreviations()) == ["sb’d go"]
  expect forms("sb’s hat", with_abbreviations()) == ["somebody’s hat", "someone’s hat"]
  entry = each("s’asseoir", "it’s")
  expect forms(entry, with_abbreviations()) == [entry]
}

test "an abbreviation's possessive may be a capital" {
  var notation = Notation.new()
  notation.add_abbreviation("sb", ["somebody"])
  expect parse("sb'S hat", notation).forms() == ["somebody'S hat"]
}

// Whether a word goes on into `rest`, other than by a possessive.
fn goes_on(rest: Str) -> Bool {
  if rest.strip_prefix("'s") is some(after) { return goes_on(after) }
  if rest.strip_prefix("'") is some(after) { return goes_on(after) }
  rest.size > 0 and rest[0] != ' '
}

fn is_only_a_whole_word(letter: u8, form: Str) -> Bool {
  for at in 0..form.size {
    if form[at] != letter { continue }
    if form[..at].replace("'", "").bytes.last() is some(before) and before != ' ' { return false }
    if goes_on(form[at + 1..]) { return false }
  }

  true
}

test "in every short entry, an abbreviation is expanded just when it's a whole word in each form" {
  set_time_limit(120s)
  var notation = Notation.new()
  notation.add_abbreviation("x", ["W"])
  pieces: List<Text> = ["a", "x", " ", "/", " / ", "(", ")", "'", "'s"]
  for text in short_texts(pieces, 6) {
    if not text.has('x') { continue }
    as_written = parse(text).forms() catch _ { continue }
    expanded = parse(text, notation).forms()
    expect expanded.filter(form => not is_only_a_whole_word('W', form)).map(_ => text) == []
    if as_written.all(form => is_only_a_whole_word('x', form)) {
      expect (text, expanded) == (text, as_written.map(form => form.replace("x", "W")))
    }
  }
}

test "a word with a diacritic on its last letter isn't an abbreviation, whatever its script" {
  var notation = Notation.new()
  notation.add_abbreviation("x", ["q\u{301}"])
  text = each("x\u{301}", "x\u{e38}")
  entry = parse(text, notation)
  expect entry.accepts(entry.forms()[0])
  expect entry.forms() == [text]
}

test "the longest abbreviation wins, and one that's declared again gains wordings" {
  var notation = with_abbreviations()
  notation.add_abbreviation("sth else", ["another thing"])
  notation.add_abbreviation("sth else", ["more"])
  expect parse("sth else/sth", notation).forms() == ["another thing", "more", "something"]
}

test "a wording is plain text, and not more shorthand" {
  var notation = with_abbreviations()
  notation.add_abbreviation("x", [" sb  (a/b) "])
  expect parse("x", notation).forms() == ["sb (a/b)"]
}

test "an abbreviation has to stand for something" {
  var notation = Notation.new()
  expect notation.add_abbreviation(" ", ["a"]) fails BadAbbreviation { abbreviation: " " }
  expect notation.add_abbreviation("x", []) fails BadAbbreviation { .. }
  expect notation.add_abbreviation("x", [
    "a",
    each("", " ", "\u{301}", "\u{dcf}\u{334}\u{dca}"),
  ]) fails BadAbbreviation { .. }

  expect parse("x", notation).forms() == ["x"]
}

test "an abbreviation in a script such as Korean isn't expanded where a letter touches it" {
  var notation = Notation.new()
  notation.add_abbreviation("동", ["동사"])
  notation.add_abbreviation("名", ["名詞"])
  notation.add_abbreviation("น", ["นาม"])
  notation.add_abbreviation("スーパー", ["スーパーマーケット"])
  (entry, expected) = each(
    ("(동) 운동하다", "운동하다 | 동사 운동하다"),
    ("(名) 名前", "名前 | 名詞 名前"),
    ("名の", "名の"),
    ("น นอน", "นาม นอน"),
    ("名(前)", "名 | 名前"),
    ("名・形", "名詞・形"),
    ("スーパー/スーパーマン", "スーパーマーケット | スーパーマン"),
  )

  expect joined_forms(entry, notation) == expected
  expect parse("(동) 운동하다", notation).accepts("운동하다")
}

test "a middle dot or the like between two letters makes them one word" {
  var notation = with_abbreviations()
  notation.add_abbreviation("col", ["columna"])
  notation.add_abbreviation("A", ["Akkusativ"])
  notation.add_exception("円/個")
  entry = each("col·legi", "Q&A", "col\u{ad}umn", "col\u{200c}s", "円/個です")
  expect parse(entry, notation).forms() == [entry]
  expect parse("Q & A", notation).forms() == ["Q & Akkusativ"]
  expect parse("给sb打电话", notation).forms() == ["给somebody打电话", "给someone打电话"]
}

// Whether each `short` in a form is a word of its own. The form's letters are a, s, 前 and `short`.
fn stands_alone(short: Char, is_latin: Bool, form: Str) -> Bool {
  chars = form.char_list()
  letters = ['a', 's', '前', short]
  for at, char in chars {
    if char != short { continue }
    for side in [chars[..at].reversed(), copy chars[at + 1..]] {
      if side is ['&', beyond, ..] and letters.has(beyond) { return false }
      if side is [next, ..] and letters.has(next) and not (is_latin and next == '前') {
        return false
      }
    }
  }

  true
}

test "in any mix of scripts, an abbreviation is expanded just when it's a word in each form" {
  set_time_limit(120s)
  (short, is_latin) = each(('x', true), ('名', false))
  var notation = Notation.new()
  notation.add_abbreviation("{short}", ["W"])
  pieces: List<Text> = ["a", "前", "{short}", "&", " ", "/", "(", ")"]
  for text in short_texts(pieces, 6) {
    if not text.contains("{short}") { continue }
    as_written = parse(text).forms() catch _ { continue }
    expanded = parse(text, notation).forms()
    expect expanded.filter(form => not stands_alone('W', is_latin, form)).map(_ => text) == []
    if as_written.all(form => stands_alone(short, is_latin, form)) {
      expect (text, expanded) == (text, as_written.map(form => form.replace("{short}", "W")))
    }
  }
}

test "whatever letter of those scripts an abbreviation is, any letter joins it to a word" {
  set_time_limit(120s)
  script = each("Hangul", "Han", "Hiragana", "Katakana", "Thai", "Lao", "Khmer", "Myanmar")
  ranges = unicode.property_ranges("scx={script}") else panic("Unicode has {script}")
  for range in ranges.chunks(2) {
    for code in [range[0], range[1]] {
      letter = Char.of(u32(code)) else continue

      // U+02BC is an apostrophe that Thai shares with Latin.
      if not unicode.is_letter(letter) or letter == '\u{2bc}' { continue }
      short = unicode.nfc("{letter}")
      var notation = Notation.new()
      notation.add_abbreviation(short, ["W"])
      expect parse("前 {short} a", notation).forms() == ["前 W a"]
      for other in ["a", "前", "น"] {
        for between in ["", "·", "&", "\u{ad}", "\u{200c}"] {
          for text in ["{short}{between}{other}", "{other}{between}{short}"] {
            expect parse(text, notation).forms() == [text]
          }
        }
      }
    }
  }
}
