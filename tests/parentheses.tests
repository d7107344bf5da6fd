import phrasings { ParseError, Problem, parse }

test "parentheses make letters or words optional" {
  expect parse("colo(u)r").parts == [:required("colo"), :optional([:required("u")]), :required("r")]
  expect parse("(to) give up").parts == [:optional([:required("to")]), :required(" give up")]
  expect parse("(a(n))").parts == [:optional([:required("a"), :optional([:required("n")])])]
}

test "fullwidth parentheses and slashes aren't shorthand" {
  expect parse("（a）\u{ff0f}b").forms() == ["（a）\u{ff0f}b"]
}

test "whitespace and accents are normalized" {
  expect parse(" \tun\u{a0}\n cafe\u{301} ").parts == [:required("un café")]
}

test "a malformed entry is reported where it goes wrong" {
  expect parse(each("", " \n", "( )", "( )/( )")) fails ParseError { at: 0, problem: :blank_entry }
  expect parse("colo(ur") fails ParseError { at: 4, problem: :unclosed_parenthesis }
  expect parse("colou)r") fails ParseError { at: 5, problem: :unopened_parenthesis }
  expect parse("f()") fails ParseError { at: 1, problem: :empty_parentheses }
}

test "an offset counts the bytes that were given, and not the normalized ones" {
  expect parse("  cafe\u{301}  (") fails ParseError { at: 10, problem: :unclosed_parenthesis }
}

test "an accent can't be parted from its letter, but a vowel sign can" {
  expect parse("cafe(\u{301})") fails ParseError { at: 5, problem: :detached_accent }
  expect parse("ب\u{651}(\u{64e})") fails ParseError { at: 5, problem: :detached_accent }
  expect parse("\u{dd9}(\u{dcf}\u{334}\u{dca})") fails ParseError {
    at: 4,
    problem: :detached_accent,
  }

  expect parse("ක\u{dd9}(\u{dcf}\u{dca})").accepts("ක\u{ddd}")
  expect parse("लड़क(ी)").parts.size == 2
}

fn nested(depth: Size) -> Text { "(".repeat(depth) + "a" + ")".repeat(depth) }

test "nesting has a limit that the caller can change" {
  expect parse(nested(100)).parts.size == 1
  expect parse(nested(101)) fails ParseError { at: 100, problem: :nested_too_deeply(100) }
  expect parse(nested(101), max_nesting: 101).parts.size == 1
}

test "an error says what's wrong and where" {
  error = ParseError { at: 4, problem: :unclosed_parenthesis }
  expect "{error}" == "a parenthesis is never closed (at byte 4)"
}

test "each problem has a message of its own" {
  (problem, message) = each(
    (Problem.blank_entry, "the entry is blank"),
    (:unopened_parenthesis, "a parenthesis was never opened"),
    (:empty_parentheses, "there's nothing between the parentheses"),
    (:nested_too_deeply(3), "parentheses are nested deeper than max_nesting, which is 3"),
    (:missing_alternative, "a slash has nothing on one side"),
    (:ambiguous_ending("ab", "abb"), "an ending could make either ab or abb"),
    (:detached_accent, "an accent is cut off from its letter"),
  )

  error = ParseError { at: 2, problem }
  expect "{error}" == "{message} (at byte 2)"
}
