// Which punctuation a word's choices share, and which choices a pair of marks goes around.

import phrasings { ParseError, parse }
import random
import unicode
import ./helpers { forms }

test "words share the punctuation around them" {
  expect forms("Is it him/her?") == ["Is it him?", "Is it her?"]
  expect forms("¿él/ella?") == ["¿él?", "¿ella?"]
  expect forms(`"yes/no", I said`) == [`"yes", I said`, `"no", I said`]
  expect forms("at 12 p.m./noon?") == ["at 12 p.m.?", "at 12 noon?"]
}

test "brackets and other scripts' marks are shared too" {
  expect forms("give [him/her] up") == ["give [him] up", "give [her] up"]
  expect forms("他/她？") == ["他？", "她？"]
  expect forms("「はい/いいえ」。") == ["「はい」。", "「いいえ」。"]
}

test "words keep punctuation that's their own" {
  expect forms("yes!/no?") == ["yes!", "no?"]
  expect forms("¡sí!/¿no?") == ["¡sí!", "¿no?"]
  expect forms("Dear Mr./Mrs.,") == ["Dear Mr.,", "Dear Mrs.,"]
  expect forms("use and/;") == ["use and", "use ;"]
}

test "one word's own stop keeps the last word's from being shared" {
  expect forms("yes!/maybe/no?") == ["yes!", "maybe", "no?"]
  expect forms("maybe/yes!/no?") == ["maybe", "yes!", "no?"]
  expect forms("Mr./Miss/Mrs.") == ["Mr.", "Miss", "Mrs."]
  expect forms("Miss/Mr./Mrs.") == ["Miss", "Mr.", "Mrs."]
}

test "a closing mark isn't shared if another word has one to spare" {
  expect forms(`a 5"/6" nail`) == [`a 5" nail`, `a 6" nail`]
  expect forms(`5"/long/6"`) == [`5"`, "long", `6"`]
  expect forms(`long/5"/6"`) == ["long", `5"`, `6"`]
  expect forms("a]/b]") == ["a]", "b]"]
}

test "words keep their own ellipses and pairs of marks" {
  expect forms("if.../when...") == ["if...", "when..."]
  expect forms(`say "hi"/hello`) == [`say "hi"`, "say hello"]
  expect forms(`say hello/"hi"`) == ["say hello", `say "hi"`]
  expect forms("hola/¡adiós!") == ["hola", "¡adiós!"]
}

test "words that have marks of their own still share those around them" {
  expect forms(`"yes!/no!"`) == [`"yes!"`, `"no!"`]
  expect forms(`Say "yes"/"no".`) == [`Say "yes".`, `Say "no".`]
}

// In each of these, _ stands for what the marks go around.
const enclosed: List<Text> = ["_", `"_"`, "“_”", "„_“", "«_»", "»_«", "‹_›", "[_]", "「_」"]
pub const pairs: List<Text> = enclosed + ["¿_?", "¡_!"]
pub const stops: List<Text> = ["_!", "_?", "_,", "_?!", "_...", "_…", "¿_?", "¡_!"]

fn expect_each_word_inside(outer: Str, marked: [Text]) {
  words = List.filled_by(marked.size, index => marked[index].replace("_", "w{index}x"))
  text = outer.replace("_", words.join("/"))
  expect (text, parse(text).forms()) == (text, words.map(word => outer.replace("_", word)))
}

test "a pair of marks stays on its word, and a pair around all the words goes on each" {
  set_time_limit(120s)
  outer = each(pairs)
  for first in pairs {
    for last in pairs {
      for middle in enclosed { expect_each_word_inside(outer, [first, middle, last]) }
      expect_each_word_inside(outer, [first, last])
    }
  }
}

test "words in quotes or brackets share what ends their sentence" {
  expect_each_word_inside(each(stops + ["_."]), [each(enclosed), each(enclosed)])
}

test "words that each end in their own way keep that, and share their quotes" {
  expect_each_word_inside(each(enclosed), [each(stops), each(stops + ["_."])])
}

fn chars_with(property: Str) -> List<Char> {
  ranges = unicode.property_ranges(property) else panic("Unicode has {property}")
  var chars = List<Char>()
  for range in ranges.chunks(2) {
    for code in range[0]..=range[1] { chars.push(Char.of(u32(code)) else continue) }
  }

  chars
}

fn expect_marks_close_up(around: Str) {
  marks = unicode.nfc(around)
  expect_each_word_inside(marks, ["_", "_"])
  expect parse(marks.replace("_", "(a) b (c)")).forms()[0] == marks.replace("_", "b")
}

test "every bracket and stop in Unicode is shared, and closes up over a part that's left out" {
  for stop in chars_with("Terminal_Punctuation") { expect_marks_close_up("_{stop}") }
  for close in chars_with("Close_Punctuation") {
    if close != ')' { expect_marks_close_up("_{close}") }
  }

  // Unicode counts a low single quote as a bracket, but what closes it may be an apostrophe.
  for open in chars_with("Open_Punctuation") {
    if open is not '(' | '‚' { expect_marks_close_up("{open}_") }
  }
}

test "a pair that opens on one choice and closes on a later one goes around each of those" {
  (entry, expected) = each(
    ("¡Bienvenido/-da!/¡Hola!", "¡Bienvenido! ¡Bienvenida! ¡Hola!"),
    ("¿Listo/-ta?/¿Preparado/-da?", "¿Listo? ¿Lista? ¿Preparado? ¿Preparada?"),
    ("¿sí/no?/¿quizás?", "¿sí? ¿no? ¿quizás?"),
    (`"actor/-tress"/"star"`, `"actor" "actress" "star"`),
    (`c/"a/b"`, `c "a" "b"`),
    (`"./b"`, `"." "b"`),
  )

  expect parse(entry).forms().join(" ") == expected
}

test "such a pair goes with the marks, letters and endings that are beside it" {
  (entry, expected) = each(
    (`"yes/no?"/maybe`, `"yes?" "no?" maybe`),
    (`"a/b"/c.`, `"a". "b". c.`),
    (`"./b",`, `".", "b",`),
    (`¿x/"a/b" y?`, `¿x y? ¿"a" y? ¿"b" y?`),
    ("—¿Listo/-ta?", "—¿Listo? —¿Lista?"),
    ("「はい/いいえ」と", "「はい」 「いいえ」と"),
    (`"actor/-tress"/-trix`, `"actor" "actress" actrix`),
    (`"1/2to/-ta"/-tos`, `"1/2to" "1/2ta" 1/2tos`),
    (`"-o/-a"/x`, `"-o" "-a" x`),
    (`actor/"-tress/x"`, `actor "-tress" "x"`),
    (`5"x/6"x`, `5"x 6"x`),
    ("[/]", "[ ]"),
    ("«\u{e38}to/-ta»/-tos", "«\u{e38}to» «\u{e38}ta» «\u{e38}tos"),
  )

  expect parse(entry).forms().join(" ") == expected
}

test "an ending after its word's pair is reported if that would copy the word's alternatives" {
  expect parse(`"(a/b)to/-ta"/-tos`) fails ParseError { at: 13, problem: :unattached_ending("tos") }
}

// Some choices as an entry writes them, and the form that each should give.
data Choices { text: Text, forms: List<Text> }

// Joins `count` words with slashes, and puts pairs of marks around some runs of them, at any depth.
fn draw_choices(edit rng: random.Rng, first: Int, count: Int) -> Choices {
  marks = if rng.below(2) == 0 { "_" } else { pairs[rng.below(pairs.size)] }
  inner = if count == 1 {
    word = "w{first}"
    [
      Choices { text: word, forms: [word] },
      Choices { text: "{word}to/-ta", forms: ["{word}to", "{word}ta"] },
      Choices { text: "(x/y){word}to/-ta", forms: with_prefixes(["{word}to", "{word}ta"]) },
    ][rng.below(3)]
  } else {
    size = 1 + rng.below(count - 1)
    left = draw_choices(edit rng, first, size)
    right = draw_choices(edit rng, first + size, count - size)
    Choices { text: "{left.text}/{right.text}", forms: left.forms + right.forms }
  }

  Choices {
    text: marks.replace("_", inner.text),
    forms: inner.forms.map(form => marks.replace("_", form)),
  }
}

fn with_prefixes(words: [Text]) -> List<Text> {
  ["", "x", "y"].flat_map(prefix => words.map(word => prefix + word))
}

test "however pairs are put around runs of choices, each choice gets just those that it's in" {
  set_time_limit(120s)
  var rng = random.new(6)
  for round in 0..20_000 {
    choices = draw_choices(edit rng, 0, 2 + round % 4)
    expect (choices.text, parse(choices.text).forms()) == (choices.text, choices.forms)
  }
}

test "a pair goes around choices that are only punctuation, too" {
  marks = each(enclosed[1..])
  (first, last) = (each("a", ".", "!", "..."), each("b", ",", "?"))
  expect parse(marks.replace("_", "{first}/{last}")).forms()
    == [marks.replace("_", first), marks.replace("_", last)]
}
