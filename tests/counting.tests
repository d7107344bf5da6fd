import phrasings { TooManyForms, parse }

test "forms are counted once each, and empty text isn't one" {
  expect parse("cat").count() == 1
  expect parse("(to) give up/in / quit").count() == 5
  expect parse("(a) (b)").count() == 3
  expect parse("color/colo(u)r / colour").count() == 2
  expect parse("é/è/e").count() == 3
  expect parse("(a)".repeat(100)).count() == 100
}

test "forms are counted without being listed, up to what an Int holds" {
  expect parse("yes/no ".repeat(62)).count() == 1 << 62
  expect parse("yes/no ".repeat(63)).count() fails TooManyForms { .. }
}

test "a limit is the most that may be counted" {
  entry = parse("a/b (c)")
  expect entry.count(limit: 4) == 4
  expect entry.count(limit: 3) fails TooManyForms { limit: 3 }
  expect entry.count(limit: each(0, -1, Int.min_value())) fails TooManyForms { .. }
}

test "the failure names the limit" {
  error = TooManyForms { limit: 3 }
  expect "{error}" == "the entry has more forms than the limit, which is 3"
}

test "a limit stops an entry whose prefixes can't be counted together" {
  hostile = "(a/b) ".repeat(30) + "a " + "a/b ".repeat(30)
  expect parse(hostile).count(limit: 1000) fails TooManyForms { limit: 1000 }
}
