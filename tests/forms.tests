import phrasings { Notation, parse }
import unicode
import ./helpers { forms }

test "each optional part is left out and then put in" {
  expect forms("cat") == ["cat"]
  expect forms("colo(u)r") == ["color", "colour"]
  expect forms("colo(u)r(s)") == ["color", "colors", "colour", "colours"]
  expect forms("(a(n)) egg") == ["egg", "a egg", "an egg"]
}

test "no form is empty or listed twice" {
  expect forms("(a)") == ["a"]
  expect forms("(a) (b)") == ["b", "a", "a b"]
  expect forms("(very) (very) good") == ["good", "very good", "very very good"]
}

test "a letter that's put together from two parts is the same as the whole letter" {
  (text, expected) = each(
    ("\u{ac00}(\u{11a8})/\u{ac01}", "\u{ac00} \u{ac01}"),
    ("\u{ac01}/\u{ac00}(\u{11a8})", "\u{ac01} \u{ac00}"),
    ("\u{b95}\u{bc6}(\u{bbe})/\u{b95}\u{bca}", "\u{b95}\u{bc6} \u{b95}\u{bca}"),
    ("\u{1100}(\u{1161})\u{11a8}/\u{ac01}", "\u{1100}\u{11a8} \u{ac01}"),
    (
      "(\u{ac00})(\u{11a8})(\u{ac01})",
      "\u{ac01} \u{11a8} \u{11a8}\u{ac01} \u{ac00} \u{ac00}\u{ac01} \u{ac01}\u{ac01}",
    ),
  )

  entry = parse(text)
  expect unicode.nfc(entry.forms().join(" ")) == expected
  expect entry.count() == expected.words().count()
  for form in expected.words() {
    expect entry.accepts(form) and entry.accepts(unicode.nfd(form))
  }
}

test "so is one that's put together from an abbreviation's wording" {
  var notation = Notation.new()
  notation.add_abbreviation("x", ["\u{ac00}"])
  entry = parse("x\u{11a8}/\u{ac01}", notation)
  expect entry.forms().map(form => unicode.nfc(form)) == ["\u{ac01}"] and entry.count() == 1
}

test "many ways to spell the same form cost little" {
  expect forms("(a)".repeat(100)) == List.filled_by(100, n => "a".repeat(n + 1))
}

test "so do many ways to put the same letters together" {
  entry = parse("(\u{1161}\u{1100})(\u{1161}\u{ac00}\u{1100})".repeat(20))
  expect entry.count(limit: 1000) == 60
  expect entry.forms().size == 60
}
