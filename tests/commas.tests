import phrasings { parse }

fn forms(entry: Str) -> Text { parse(entry).forms().join(" | ") }

test "a comma is left out with the optional word that it sets off" {
  (entry, expected) = each(
    ("Thank you, (sir).", "Thank you. | Thank you, sir."),
    ("Yes, (of course), sir", "Yes, sir | Yes, of course, sir"),
    ("Yes, (sir/madam)!", "Yes! | Yes, sir! | Yes, madam!"),
    ("Yes, (please) / (Well), no", "Yes | Yes, please | no | Well, no"),
    ("(Well), yes", "yes | Well, yes"),
    ("¡(Bueno), sí!", "¡sí! | ¡Bueno, sí!"),
  )

  expect forms(entry) == expected
}

test "the count and the answers follow" {
  entry = parse("Thank you, (sir).")
  expect entry.count() == 2 and entry.accepts("Thank you.") and not entry.accepts("Thank you,.")
}

test "every other comma stays" {
  (entry, expected) = each(
    ("Yes, (please) sit", "Yes, sit | Yes, please sit"),
    ("Thank you(, sir).", "Thank you. | Thank you, sir."),
    ("thanks (a lot), Ann", "thanks, Ann | thanks a lot, Ann"),
    ("thanks ((a lot), Ann)", "thanks | thanks, Ann | thanks a lot, Ann"),
    ("Dear sir,", "Dear sir,"),
    ("(0),5 Liter", ",5 Liter | 0,5 Liter"),
    ("yes, (un)do.", "yes, do. | yes, undo."),
  )

  expect forms(entry) == expected
}
