import phrasings { parse }

fn forms(entry: Str) -> List<Text> { parse(entry).forms() }

test "each optional part is left out and then put in" {
  expect forms("cat") == ["cat"]
  expect forms("colo(u)r") == ["color", "colour"]
  expect forms("colo(u)r(s)") == ["color", "colors", "colour", "colours"]
  expect forms("(a(n)) egg") == ["egg", "a egg", "an egg"]
}

test "a part that's left out leaves no stray space" {
  expect forms(each("(to) give up", "(to )give up", "( to ) give up")) == ["give up", "to give up"]
  expect forms(each("give (it) up", "give( it) up")) == ["give up", "give it up"]
  expect forms("give up (on)") == ["give up", "give up on"]
  expect forms("ice( )cream") == ["icecream", "ice cream"]
}

test "punctuation closes up to the word that's left" {
  expect forms("thanks (a lot)!") == ["thanks!", "thanks a lot!"]
  expect forms("a (b) (c).") == ["a.", "a c.", "a b.", "a b c."]
  expect forms("¿(tú) vienes?") == ["¿vienes?", "¿tú vienes?"]
  expect forms(`say "(to) go"`) == [`say "go"`, `say "to go"`]
  expect forms(`say "go"(,) then`) == [`say "go" then`, `say "go", then`]
}

test "a space that was written beside punctuation stays" {
  expect forms("merci (bien) !") == ["merci !", "merci bien !"]
  expect forms("« (le) chat »") == ["« chat »", "« le chat »"]
  expect forms("the (old) .com") == ["the .com", "the old .com"]
}

test "no form is empty or listed twice" {
  expect forms("(a)") == ["a"]
  expect forms("(a) (b)") == ["b", "a", "a b"]
  expect forms("(very) (very) good") == ["good", "very good", "very very good"]
}

test "many ways to spell the same form cost little" {
  expect forms("(a)".repeat(100)) == List.filled_by(100, n => "a".repeat(n + 1))
}
