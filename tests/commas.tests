import phrasings { parse }

fn forms(entry: Str) -> Text { parse(entry).forms().join(" | ") }

test "a comma is left out with the optional word that it sets off" {
  (entry, expected) = each(
    ("Thank you, (sir).", "Thank you. | Thank you, sir."),
    ("Yes, (of course), sir", "Yes, sir | Yes, of course, sir"),
    ("Yes, (sir/madam)!", "Yes! | Yes, sir! | Yes, madam!"),
    ("Yes, (please) / (Well), no", "Yes | Yes, please | no | Well, no"),
    ("(Well), yes", "yes | Well, yes"),
    ("¡(Bueno), sí!", "¡sí! | ¡Bueno, sí!"),
  )

  expect forms(entry) == expected
}

test "the count and the answers follow" {
  entry = parse("Thank you, (sir).")
  expect entry.count() == 2 and entry.accepts("Thank you.") and not entry.accepts("Thank you,.")
}

test "every other comma stays" {
  (entry, expected) = each(
    ("Yes, (please) sit", "Yes, sit | Yes, please sit"),
    ("Thank you(, sir).", "Thank you. | Thank you, sir."),
    ("thanks (a lot), Ann", "thanks, Ann | thanks a lot, Ann"),
    ("thanks ((a lot), Ann)", "thanks | thanks, Ann | thanks a lot, Ann"),
    ("Dear sir,", "Dear sir,"),
    ("(0),5 Liter", ",5 Liter | 0,5 Liter"),
    ("yes, (un)do.", "yes, do. | yes, undo."),
  )

  expect forms(entry) == expected
}

// A form that has an X, with the X left out as the ticket says. Its only marks are ¡ ! and commas.
fn without_x(form: Str) -> Text {
  (left, rest) = form.cut('X')
  var before: Text = left, after: Text = rest else panic("{form} has an X")
  ends_word = not after[after.skip(0, closing_marks)..].starts_with("a")
  if ends_word and before.ends_with(", ") and after.bytes is [] | [',' | '!', ..] {
    before.truncate(before.size - 2)
  } else if ends_word and before.replace("¡", "").is_blank() and after.starts_with(",") {
    after = after[1..]
  }

  // The spaces close up as they do around a semicolon, which is never left out.
  listed = parse("{before}(X){after}".replace(",", ";")).forms()
  if listed.size == 1 { "" } else { listed[0].replace(";", ",") }
}

const closing_marks = ascii_set(",!")

test "in every short entry, an optional word takes just the comma that it should" {
  set_time_limit(120s)
  (optional, wordings) = each(("(b)", "b"), ("(b c/d)", "b c|b d"), ("(b / (c))", "b|c"))
  pieces: List<Text> = ["a", "X", ",", ", ", " ", "/", " / ", "¡", "!"]
  var entries: List<Text> = [""], dropped = 0
  for _ in 0..6 {
    entries = entries
      .flat_map(entry => pieces.map(piece => entry + piece))
      .filter(entry => entry.count("X") <= 1)
    for outline in entries {
      // With the X required, there's nothing to leave out.
      if not outline.has('X') { continue }
      var expected = Set<Text>()
      for form in (parse(outline).forms() catch _ { continue }) {
        for wording in wordings.split('|') { expected.add(form.replace("X", wording)) }
        if not form.has('X') { continue }
        shorter = without_x(form)
        if not shorter.is_empty() { expected.add(shorter) }
        if shorter.count(",") < form.count(",") { dropped += 1 }
      }

      text = outline.replace("X", optional)
      expect (text, Set.of(parse(text).forms())) == (text, expected)
    }
  }

  expect dropped > 1000
}
