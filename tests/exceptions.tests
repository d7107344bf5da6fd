import phrasings { Notation, parse }
import ./helpers { declare, forms }

test "a fraction is never split" {
  entry = each("1/2", "1 3/4 cups", "1/100th", "0.5/2", "9/1/2027", "¹/₂", "١/٢")
  expect forms(entry) == [entry]
}

test "other slashes around numbers still split" {
  expect forms("1/2/half a cup") == ["1/2 a cup", "half a cup"]
  expect forms("1/2 / 0.5") == ["1/2", "0.5"]
  expect forms("1 / 2") == ["1", "2"]
  expect forms("1st/2nd") == ["1st", "2nd"]
}

test "an exception is never split" {
  expect forms("km/h") == ["km", "h"]
  entry = each("km/h", "90km/h!", "KM/H", "時速90km/hで")
  expect forms(entry, declare(exceptions: ["km/h"])) == [entry]
}

test "an exception can be an alternative or optional" {
  expect forms("50 km/h/mph", declare(exceptions: ["km/h"])) == ["50 km/h", "50 mph"]
  expect forms("m/s/km/h", declare(exceptions: ["km/h", "m/s"])) == ["m/s", "km/h"]
  expect forms("50 (km/h)", declare(exceptions: ["km/h"])) == ["50", "50 km/h"]
}

test "an exception is in one part, even if an ending follows it" {
  var notation = Notation.new()
  notation.add_exception("km/h")
  expect parse("km/h/-hr", notation).parts
    == [:alternatives([[:required("km/h")], [:required("km/hr")]])]
  expect forms("(5)km/h/-hr", declare(exceptions: ["km/h"])) == ["km/h", "km/hr", "5km/h", "5km/hr"]
  expect forms("1/2nd/-ndes") == ["1/2nd", "1/2ndes"]
}

test "an exception isn't found inside other words" {
  expect forms("him/she", declare(exceptions: ["m/s"])) == ["him", "she"]
  expect forms("km/hour", declare(exceptions: ["km/h"])) == ["km", "hour"]
}

test "no exception starts at the s of a word's 's" {
  expect forms("she's/he's here", declare(exceptions: ["s/he", "A/R"]))
    == ["she's here", "he's here"]
  expect forms("IT’S/HE’S", declare(exceptions: ["s/he", "A/R"])) == ["IT’S", "HE’S"]
  entry = each("s/he's here", "l'A/R", "say 's/he' twice")
  expect forms(entry, declare(exceptions: ["s/he", "A/R"])) == [entry]
}

test "whatever word an 's closes, an exception that would start at its s changes nothing" {
  word = each("it", "É", "кот", "1990", "Jr.", "dog(s)", "(etc.)", "a/b", "o'clock", "'tis")
  possessive = each("'s", "’s", "'S", "’S")
  rest = each("/he", "/he's", " / he", " w/o", "!/he", "./he")
  text = word + possessive + rest
  expect forms(text, declare(exceptions: ["s{rest}"])) == forms(text) and forms(text).size > 1
}

test "any other apostrophe leaves an exception whole" {
  apostrophe = each("'", "’")
  (before, exception) = each(
    ("_", "s/he"),
    ("say _", "s/he"),
    (`"_`, "s/he"),
    ("say –_", "s/he"),
    ("..._", "s/he"),
    ("彼は_", "s/he"),
    ("l_", "a/r"),
    ("d_", "sec/min"),
    ("l_", "S.A./N.V."),
    ("l_", "s-t/u"),
    ("l_", "s1/s2"),
    ("", "men_s/women_s"),
    ("men", "_s/he"),
  )

  text = (before + exception).replace("_", apostrophe)
  expect forms(text, declare(exceptions: [exception.replace("_", apostrophe)])) == [text]
}

test "exceptions that overlap all hold" {
  expect forms("a/b/c", declare(exceptions: ["a/b", "b/c"])) == ["a/b/c"]
  expect forms("m/s/s", declare(exceptions: ["m/s", "m/s/s"])) == ["m/s/s"]
}

test "an exception can hold parentheses, spaces, dots and accents" {
  expect forms("(a) 401(k)", declare(exceptions: ["401(k)"])) == ["401(k)", "a 401(k)"]
  expect forms("tea w/ milk", declare(exceptions: ["w/"])) == ["tea w/ milk"]
  expect forms("AC /  DC", declare(exceptions: [" AC\t/ DC"])) == ["AC / DC"]
  expect forms("Miss/Mrs.", declare(exceptions: ["Mrs."])) == ["Miss", "Mrs."]
  expect forms("Mr./Mrs.", declare(exceptions: ["Mr."])) == ["Mr.", "Mrs."]
  expect forms("é/a", declare(exceptions: ["e\u{301}/a"])) == ["é/a"]
}

test "a blank exception protects nothing" {
  expect forms("a/b", declare(exceptions: ["", " "])) == ["a", "b"]
}
