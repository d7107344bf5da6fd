import phrasings { Comparison, ParseError, parse }

const forgiving = Comparison {
  ignore_case: true,
  ignore_accents: true,
  ignore_extra_spaces: true,
  ignore_quote_style: true,
}

test "an answer has to be one whole form" {
  entry = parse("(to) give up/in")
  expect entry.accepts(each("give up", "to give in"))
  wrong = each("give", "to", "give up in", "giveup", "to give ups", "(to) give up/in")
  expect not entry.accepts(wrong, each(Comparison {}, forgiving))
}

test "an empty answer is never right, even if every part is optional" {
  expect not parse("(a) (b)").accepts(each("", " ", "\u{301}"), each(Comparison {}, forgiving))
}

test "each option forgives just its own kind of difference" (comparison: Comparison) {
  entry = parse("l'été (dernier)")
  expect entry.accepts("l'été dernier", comparison)
  expect entry.accepts("L'ÉTÉ", comparison) == comparison.ignore_case
  expect entry.accepts("l'ete", comparison) == comparison.ignore_accents
  expect entry.accepts(" l'été \u{a0}dernier\n", comparison) == comparison.ignore_extra_spaces
  expect entry.accepts("l’été", comparison) == comparison.ignore_quote_style
}

test "a letter's stroke counts as an accent" (comparison: Comparison) {
  for (entry, answer) in [
    ("mały", "maly"),
    ("maly", "mały"),
    ("smørrebrød", "smorrebrod"),
    ("Đà Nẵng", "Da Nang"),
    ("ǿ", "o"),
    ("ılık", "ilik"),
  ] {
    expect (entry, parse(entry).accepts(answer, comparison)) == (entry, comparison.ignore_accents)
  }

  ignores_both = comparison.ignore_accents and comparison.ignore_case
  expect parse("Łódź").accepts("lodz", comparison) == ignores_both
  expect parse("ılık").accepts("ILIK", comparison) == ignores_both
  expect parse("İstanbul").accepts("istanbul", comparison) == ignores_both
  expect not parse("cœur").accepts("coeur", comparison)
}

test "a stroke still tells forms apart, and the letters that an ending shares" {
  expect parse("łaska/laska").forms() == ["łaska", "laska"] and parse("łaska/laska").count() == 2
  expect parse("mały/-ła").forms() == ["mały", "mała"]
  expect parse("mały/-la") fails ParseError { at: 5, problem: :unattached_ending("la") }
}

test "it doesn't matter how an accent was typed" {
  expect parse("café(s)").accepts("cafe\u{301}s")
  expect parse("Việt (Nam)").accepts(each("Viê\u{323}t", "Vie\u{323}\u{302}t"))
  expect parse("ب\u{651}\u{64e}").accepts(each("ب\u{651}\u{64e}", "ب\u{64e}\u{651}"))
}

test "ignoring case follows Unicode, across parts" {
  expect parse("Stras(s)e").accepts("STRAßE", forgiving)
  expect parse("Maß").accepts("MASS", forgiving)
  expect not parse("Maß").accepts("MAS", forgiving)
  expect parse("οδό(ς)").accepts("ΟΔΟΣ", forgiving)
}

test "a letter's capital is accepted, though its diacritics come in another order" (
  comparison: Comparison,
) {
  for (one, other) in [
    ("\u{1f0}\u{323}", "J\u{323}\u{30c}"),
    ("\u{1f0}\u{323}", "J\u{30c}\u{323}"),
    ("\u{1ff6}\u{323}", "\u{3a9}\u{323}\u{342}"),
    ("\u{1fb7}", "\u{391}\u{342}\u{345}"),
  ] {
    expect parse(one).accepts(other, comparison) == comparison.ignore_case
    expect parse(other).accepts(one, comparison) == comparison.ignore_case
  }

  expect parse("\u{1f0}\u{323}").accepts("J\u{30c}", comparison)
    == (comparison.ignore_case and comparison.ignore_accents)
}

test "an iota under a letter can be left out as an accent, or written beside it as in capitals" (
  comparison: Comparison,
) {
  entry = parse("τῷ")
  expect entry.accepts("τω", comparison) == comparison.ignore_accents
  expect entry.accepts("ΤΩ\u{342}Ι", comparison) == comparison.ignore_case
  expect entry.accepts(each("ΤΩ", "ΤΩΙ"), comparison)
    == (comparison.ignore_case and comparison.ignore_accents)

  expect parse("τω").accepts("τῷ", comparison) == comparison.ignore_accents
  expect not parse("τω").accepts("τωι", comparison)
}

test "each curly quote stands for the straight one of its kind" {
  (curly, straight, other) = each(("‘’‚", "'''", `"""`), ("“”„", `"""`, "'''"))
  expect parse(curly).accepts(straight, Comparison { ignore_quote_style: true })
  expect not parse(curly).accepts(other, forgiving)
}

test "vowel signs and voicing marks aren't accents" {
  expect not parse("लड़की").accepts("लड़के", forgiving)
  expect not parse("がき").accepts("かき", forgiving)
}

test "the stroke that negates a sign isn't an accent" {
  expect not parse("a ≠ b").accepts("a = b", forgiving)
  expect not parse("x ∈ A").accepts("x ∉ A", forgiving)
  expect parse("a ≠ b").accepts("a =\u{338} b", forgiving)
}

test "an answer is checked without listing the forms" {
  entry = parse("yes/no ".repeat(200))
  expect entry.accepts("no yes ".repeat(100).trim())
  expect not entry.accepts("no yes ".repeat(100) + "no")
  expect not parse("(a)".repeat(200)).accepts("a".repeat(100) + "b")
}
