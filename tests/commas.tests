import phrasings { parse }
import ./helpers { glossary, joined_forms, short_texts }

test "a comma is left out with the optional word that it sets off" {
  (entry, expected) = each(
    ("Thank you, (sir).", "Thank you. | Thank you, sir."),
    ("Yes, (of course), sir", "Yes, sir | Yes, of course, sir"),
    ("Yes, (sir/madam)!", "Yes! | Yes, sir! | Yes, madam!"),
    ("Yes, (please) / (Well), no", "Yes | Yes, please | no | Well, no"),
    ("(Well), yes", "yes | Well, yes"),
    ("¡(Bueno), sí!", "¡sí! | ¡Bueno, sí!"),
  )

  expect joined_forms(entry, glossary()) == expected
}

test "the count and the answers follow" {
  entry = parse("Thank you, (sir).")
  expect entry.count() == 2 and entry.accepts("Thank you.") and not entry.accepts("Thank you,.")
}

test "every other comma stays" {
  (entry, expected) = each(
    ("Yes, (please) sit", "Yes, sit | Yes, please sit"),
    ("Thank you(, sir).", "Thank you. | Thank you, sir."),
    ("thanks (a lot), Ann", "thanks, Ann | thanks a lot, Ann"),
    ("thanks ((a lot), Ann)", "thanks | thanks, Ann | thanks a lot, Ann"),
    ("Dear sir,", "Dear sir,"),
    ("(0),5 Liter", ",5 Liter | 0,5 Liter"),
    ("(x),\u{e38}", ",\u{e38} | x,\u{e38}"),
    ("yes, (un)do.", "yes, do. | yes, undo."),
  )

  expect joined_forms(entry, glossary()) == expected
}

test "so it is in parentheses, among choices and in other scripts" {
  (entry, expected) = each(
    ("Oh (yes, (sir)).", "Oh. | Oh yes. | Oh yes, sir."),
    ("((Well), yes) I do", "I do | yes I do | Well, yes I do"),
    ("a (b, (c) / (d), e) f", "a f | a b f | a b, c f | a e f | a d, e f"),
    ("a (b, (c)) d", "a d | a b, d | a b, c d"),
    ("walk((s), runs / ed)", "walk | walk, runs | walks, runs | walked"),
    ("(a, (un) / re)do", "do | a, do | a, undo | redo"),
    ("Yes, (sir)/madam.", "Yes. | Yes, sir. | Yes, madam."),
    ("Hi,/Hello (sb)!", "Hi! | Hi, somebody! | Hello! | Hello somebody!"),
    ("el/la, (amigo/-a).", "el. | el, amigo. | la. | la, amiga."),
    ("Yes, (a), (b).", "Yes. | Yes, b. | Yes, a. | Yes, a, b."),
    ("(Oh), (well), no", "no | well, no | Oh, no | Oh, well, no"),
    ("« (Bon), oui »", "« oui » | « Bon, oui »"),
    ("شكرا، (سيدي).", "شكرا. | شكرا، سيدي."),
    ("(はい)、そうです", "そうです | はい、そうです"),
  )

  expect joined_forms(entry, glossary()) == expected
}

test "a comma before an optional word goes with it only if a space is between them" {
  (entry, expected) = each(
    ("(好)，走吧", "走吧 | 好，走吧"),
    ("አዎ፣ (ጌታዬ)።", "አዎ። | አዎ፣ ጌታዬ።"),
    ("はい、(どうぞ)。", "はい、。 | はい、どうぞ。"),
    ("はい(、どうぞ)。", "はい。 | はい、どうぞ。"),
  )

  expect joined_forms(entry) == expected
}

test "an exception keeps its comma" {
  var notation = glossary()
  notation.add_exception("e.g.,")
  expect parse("e.g., (tea)", notation).forms() == ["e.g.,", "e.g., tea"]
}

test "nested choices with commas of their own don't multiply an entry's size" {
  var entry = "x"
  for _ in 0..99 { entry = "a,/b, ({entry})" }
  expect parse(entry).accepts("a, b, a,")
}

// A form that has an X, with the X and its comma left out as NOTES.md says. Its only marks are ¡, !
// and commas.
fn without_x(form: Str) -> Text {
  (left, rest) = form.cut('X')
  var before: Text = left, after: Text = rest else panic("{form} has an X")
  ends_word = not after[after.skip(0, closing_marks)..].starts_with("a")
  if ends_word and before.ends_with(", ") and after.bytes is [] | [',' | '!', ..] {
    before.truncate(before.size - 2)
  } else if ends_word and before.replace("¡", "").is_blank() and after.starts_with(",") {
    after = after[1..]
  }

  // The spaces close up as they do around a semicolon, which is never left out.
  listed = parse("{before}(X){after}".replace(",", ";")).forms()
  if listed.size == 1 { "" } else { listed[0].replace(";", ",") }
}

fn has_a_mark_as_choice(word: Str) -> Bool {
  word.has('/') and word.split('/').any(choice => choice.size > 0 and choice.replace("¡", "") == "")
}

const closing_marks = ascii_set(",!")

test "in every short entry, an optional word takes just the comma that it should" {
  set_time_limit(120s)
  (optional, wordings) = each(("(b)", "b"), ("(b c/d)", "b c|b d"), ("(b / (c))", "b|c"))
  pieces: List<Text> = ["a", "X", ",", ", ", " ", "/", " / ", "¡", "!"]
  var dropped = 0
  for outline in short_texts(pieces, 6) {
    if outline.count("X") != 1 { continue }

    // A mark that's all of a choice is a word, as in ¡/!, which the model can't see in a form.
    if outline.split(' ').any(word => has_a_mark_as_choice(word)) { continue }

    var expected = Set<Text>()
    for form in (parse(outline).forms() catch _ { continue }) {
      for wording in wordings.split('|') { expected.add(form.replace("X", wording)) }
      if not form.has('X') { continue }
      shorter = without_x(form)
      if not shorter.is_empty() { expected.add(shorter) }
      if shorter.count(",") < form.count(",") { dropped += 1 }
    }

    text = outline.replace("X", optional)
    expect (text, Set.of(parse(text).forms())) == (text, expected)
  }

  expect dropped > 1000
}
