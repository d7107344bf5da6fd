import phrasings { Notation, parse }

test "the README's table of shorthand is right" {
  var notation = Notation.new()
  notation.add_abbreviation("sb", ["somebody", "someone"])
  notation.add_exception("km/h")
  (entry, forms) = each(
    ("colo(u)r", "color, colour"),
    ("give up/in", "give up, give in"),
    ("give up / quit", "give up, quit"),
    ("(a/the) cat", "cat, a cat, the cat"),
    ("Is it him/her?", "Is it him?, Is it her?"),
    ("1/2/half a cup", "1/2 a cup, half a cup"),
    ("50 km/h/mph", "50 km/h, 50 mph"),
    ("ask sb", "ask somebody, ask someone"),
    ("actor/-tress", "actor, actress"),
    ("-er verbs / -ir verbs", "-er verbs, -ir verbs"),
  )

  expect parse(entry, notation).forms().join(", ") == forms
}
