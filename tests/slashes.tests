import phrasings { ParseError, parse }
import ./helpers { forms }

test "a slash makes alternatives" {
  expect parse("a big/small dog").parts == [
    :required("a "),
    :alternatives([[:required("big")], [:required("small")]]),
    :required(" dog"),
  ]
}

test "a tight slash reaches one word each way" {
  expect forms("give up/in now") == ["give up now", "give in now"]
  expect forms("he/she is/was") == ["he is", "he was", "she is", "she was"]
  expect forms("a well-known/famous/noted man").size == 3
  expect forms("colo(u)r/hue") == ["color", "colour", "hue"]
  expect forms("(to) go/walk") == ["go", "walk", "to go", "to walk"]
}

test "a slash with a space beside it reaches whole phrases" {
  slash = each(" / ", "/ ", " /", "\u{a0}/\n")
  expect forms("give up{slash}back down") == ["give up", "back down"]
  expect forms("give up/in{slash}(to) quit") == ["give up", "give in", "quit", "to quit"]
  expect forms("Stop{slash}Go on!") == ["Stop", "Go on!"]
}

test "a slash stays inside its parentheses" {
  expect forms("(a/the) cat") == ["cat", "a cat", "the cat"]
  expect forms("wait (for me / a bit) here") == ["wait here", "wait for me here", "wait a bit here"]
  expect forms("go( up / far down)") == ["go", "go up", "go far down"]
  expect forms("read(s/ing)") == ["read", "reads", "reading"]
}

test "alternatives that say the same give one form" {
  expect forms("color/colo(u)r / colour") == ["color", "colour"]
  expect forms("café/cafe\u{301}") == ["café"]
  expect forms("(a)/(b)") == ["a", "b"]
}

test "a slash needs something on each side" {
  (entry, at) = each(("/a", 0), ("a/", 1), ("a /", 2), ("a//b", 1), ("a / / b", 2), ("(a/ )b", 2))
  expect parse(entry) fails ParseError(error)
    and error == ParseError { at, problem: :missing_alternative }
}
