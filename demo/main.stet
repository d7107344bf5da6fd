// A program that uses the package. It shows what some flash cards stand for, and marks an answer to
// each.

import phrasings { Comparison, Notation }

const cards: List<(Text, Text)> = [
  ("colo(u)r", "Colour"),
  ("(to) give sb/sth up", "give someone up"),
  ("an actor/-tress / a film star", "a film actress"),
  ("1/2 km/h/mph", "1/2 km/h"),
  ("knife/-ves", "knives"),
]

fn main() {
  var notation = Notation.new()
  notation.add_abbreviation("sb", ["somebody", "someone"])
  notation.add_abbreviation("sth", ["something"])
  notation.add_exception("km/h")

  for (card, answer) in cards {
    Console.print(card)
    show(card, answer, notation) catch error { Console.print("  can't be used: {error}") }
  }
}

fn show(card: Str, answer: Str, notation: Notation) {
  entry = phrasings.parse(card, notation)

  // Counting first refuses a card that stands for more forms than anyone would want listed.
  count = entry.count(limit: 100)
  Console.print("  {count.with_noun("form", "forms")}: {entry.forms().join(" | ")}")

  is_right = entry.accepts(answer, Comparison { ignore_case: true, ignore_extra_spaces: true })
  Console.print("  \"{answer}\" is {if is_right { "right" } else { "wrong" }}")
}
