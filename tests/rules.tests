// Tries the rules of NOTES.md on jumbles of awkward text.

import phrasings { Comparison, Entry, Notation, parse }
import random
import unicode
import ./helpers { declare }

const characters = "a|A|é|e\u{301}|\u{323}|ß|ss|ς|ł|l|ǰ|한|’|'|1|-|.|!|\"|¿|,|, "
const shorthand = "tor|/-tress|/-ssa|km/h|sb|w/o|3/4|(a)|(s)|( )| | |\t|/|/| / |(|)"
const pieces: List<Text> = "{characters}|{shorthand}".split('|').map(piece => "{piece}")

fn jumble(edit rng: random.Rng, from: [Text] = pieces) -> Text {
  size = 1 + rng.below(8)
  List.filled_by(size, _ => from[rng.below(from.size)]).join("")
}

// One of sb's wordings is itself, and w/o has a slash that its wording doesn't.
fn jumble_notation() -> Notation {
  declare(exceptions: ["km/h"], abbreviations: [("sb", ["someone", "sb"]), ("w/o", ["with no"])])
}

// Compares whole texts, where the package goes a character at a time.
pub fn comparable(text: Str, comparison: Comparison) -> Text {
  var out = unicode.nfd(text)
  if comparison.ignore_extra_spaces { out = unicode.words(out).join(" ") }
  if comparison.ignore_case { out = unicode.fold_full(out) }
  if comparison.ignore_accents {
    out = out.replace("\u{301}", "").replace("\u{30c}", "").replace("\u{323}", "")
    out = out.replace("ł", "l").replace("Ł", "L")
  }

  if comparison.ignore_quote_style { out = out.replace("’", "'") }
  out
}

fn near_misses(form: Str) -> List<Text> {
  shorter = form.first_chars(form.char_count() - 1)
  [
    form,
    shorter,
    unicode.upper(form),
    unicode.nfd(form),
    " {form}",
    "{form}a",
    form.replace("é", "e"),
    form.replace("ł", "l"),
    form.replace("'", "’"),
  ]
}

pub fn expect_sound_forms(entry: Entry) {
  forms = entry.forms()
  expect not forms.is_empty() and entry.count(limit: forms.size) == forms.size
  expect entry.count(limit: forms.size - 1) fails _
  expect Set.of(forms.map(form => unicode.nfc(form))).size == forms.size
  for form in forms {
    expect not form.is_empty() and form == unicode.words(form).join(" ")
    expect entry.accepts(form)
  }
}

test "an answer is accepted exactly when it's a listed form" (comparison: Comparison, seed: u32) {
  var rng = random.new(Int(seed))
  notation = jumble_notation()
  for _ in 0..20 {
    entry = parse(jumble(edit rng), notation) catch _ { continue }
    forms = entry.forms()
    listed = forms.map(form => comparable(form, comparison))
    for answer in forms.flat_map(form => near_misses(form)) + [jumble(edit rng)] {
      expect entry.accepts(answer, comparison) == listed.has(comparable(answer, comparison))
    }
  }
}

// The comparisons that ignore one more thing, or the same things.
fn more_forgiving(comparison: Comparison) -> List<Comparison> {
  [
    Comparison { ..comparison, ignore_case: true },
    Comparison { ..comparison, ignore_accents: true },
    Comparison { ..comparison, ignore_extra_spaces: true },
    Comparison { ..comparison, ignore_quote_style: true },
  ]
}

pub fn expect_still_accepted(entry: Entry, answer: Str, comparison: Comparison) {
  if not entry.accepts(answer, comparison) { return }
  for looser in more_forgiving(comparison) {
    expect (answer, looser, entry.accepts(answer, looser)) == (answer, looser, true)
  }
}

test "ignoring more never refuses more" (comparison: Comparison, seed: u32) {
  var rng = random.new(Int(seed))
  notation = jumble_notation()
  for _ in 0..20 {
    entry = parse(jumble(edit rng), notation) catch _ { continue }
    for answer in entry.forms().flat_map(form => near_misses(form)) {
      expect_still_accepted(entry, answer, comparison)
    }
  }
}

test "forms are tidy, distinct and counted, and errors point into the text" {
  set_time_limit(120s)
  var rng = random.new(2), parsed = 0
  notation = jumble_notation()
  for _ in 0..20_000 {
    text = jumble(edit rng)
    entry = parse(text, notation) catch error {
      expect error.at < text.size and text.is_boundary(error.at)
      continue
    }

    expect_sound_forms(entry)
    parsed += 1
  }

  expect parsed > 5000
}

test "whatever is around an exception or a fraction, it's never split" {
  set_time_limit(120s)
  var rng = random.new(3), notation = jumble_notation()
  notation.add_exception("x/y")
  for _ in 0..10_000 {
    for (left, right) in [("7", "8"), ("x", "y")] {
      before = jumble(edit rng)
      after = jumble(edit rng)

      // The digits keep the exception from being part of a longer word.
      whole = "{left}/{right}"
      forms = parse("{before}0{whole}0{after}", notation).forms() catch _ { continue }
      expect forms.any(form => form.contains(whole))
      for form in forms {
        expect form.count(left) == form.count(whole) and form.count(right) == form.count(whole)
      }
    }
  }
}

test "any text is either refused or has sound forms" (text: Text) {
  entry = parse(text, jumble_notation()) catch _ { return }
  _ = entry.count(limit: 1000) catch _ { return }
  expect_sound_forms(entry)
}

test "whatever is declared as an exception is its own only form, however it's typed" (seed: u32) {
  var rng = random.new(Int(seed))
  for _ in 0..50 {
    text = "x{jumble(edit rng)}/{jumble(edit rng)}x"
    var notation = Notation.new()
    notation.add_exception(text)
    for typed in [text, unicode.nfd(text), text.replace(" ", "\u{a0} "), text.replace("x", "X")] {
      entry = parse(typed, notation) catch error {
        expect (typed, error.problem) == (typed, :detached_accent)
        continue
      }

      whole = unicode.nfc(unicode.words(typed).join(" "))
      expect entry.parts == [:required(whole)] and entry.forms() == [whole]
    }
  }
}

const declared_shorthand = "el/la |(el/la)|el/la |o/-a|/-a|/-A|/-s|/-s|/¨-a|/-가|/-a(|km/h|7/8"

// These endings replace the last letters of exceptions, and make letters that join or take
// diacritics.
fn with_declarations() -> Notation {
  var notation = jumble_notation()
  notation.add_agreement(["el", "la"])
  for last in ["", "o", "h", "é", "ß", "ǰ", "ss", "한"] {
    notation.add_ending("a", last, "ǰ\u{323}")
  }

  notation.add_ending("s", "", "\u{11a8}")
  notation.add_ending("¨a", "a", "ä!")
  notation.add_ending("가", "mh", "z")
  notation.add_ending("가", "78", "z")
  notation
}

const bare_shorthand = "o/a|/a|/A|/s|/¨a|/가|/a("

test "the rules hold with endings and sets declared" (comparison: Comparison, seed: u32) {
  var rng = random.new(Int(seed)), notation = with_declarations()
  declared = declared_shorthand.split('|').map(piece => "{piece}")
  var from = pieces + declared + declared
  if each(false, true) {
    notation.use_bare_endings(true)
    from.append(bare_shorthand.split('|').map(piece => "{piece}"))
  }

  for _ in 0..50 {
    text = jumble(edit rng, from)
    entry = parse(text, notation) catch error {
      expect error.at < text.size and text.is_boundary(error.at)
      continue
    }

    expect_sound_forms(entry)
    forms = entry.forms()
    for form in forms {
      expect form.count("7") == form.count("7/8") and form.count("8") == form.count("7/8")
    }

    for answer in near_misses(forms[rng.below(forms.size)]) {
      if entry.accepts(answer) {
        expect forms.any(form => unicode.nfd(form) == unicode.nfd(answer))
      }

      expect_still_accepted(entry, answer, comparison)
    }
  }
}
