// The spaces around an optional part that's left out.

import phrasings { parse }
import ./helpers { forms }
import ./punctuation { pairs, stops }

test "a part that's left out leaves no stray space" {
  expect forms(each("(to) give up", "(to )give up", "( to ) give up")) == ["give up", "to give up"]
  expect forms(each("give (it) up", "give( it) up")) == ["give up", "give it up"]
  expect forms("give up (on)") == ["give up", "give up on"]
  expect forms("ice( )cream") == ["icecream", "ice cream"]
}

test "punctuation closes up to the word that's left" {
  expect forms("thanks (a lot)!") == ["thanks!", "thanks a lot!"]
  expect forms("a (b) (c).") == ["a.", "a c.", "a b.", "a b c."]
  expect forms("¿(tú) vienes?") == ["¿vienes?", "¿tú vienes?"]
  expect forms(`say "(to) go"`) == [`say "go"`, `say "to go"`]
  expect forms(`say "go"(,) then`) == [`say "go" then`, `say "go", then`]
}

test "so do brackets" {
  expect forms("[(to) go (on)]") == ["[go]", "[go on]", "[to go]", "[to go on]"]
}

test "a space that was written beside punctuation stays" {
  expect forms("merci (bien) !") == ["merci !", "merci bien !"]
  expect forms("« (le) chat »") == ["« chat »", "« le chat »"]
  expect forms("the (old) .com") == ["the .com", "the old .com"]
}

test "a part that's left out doesn't take the space between two other words" {
  expect forms("« oui »(,) merci") == ["« oui » merci", "« oui », merci"]
  expect forms(`"yes (please)"(,) he said`)[0] == `"yes" he said`
  expect forms(`say (the word )"go"`) == [`say "go"`, `say the word "go"`]
  expect forms("the (old ).com") == ["the .com", "the old .com"]
}

test "a quote closes up over a part if just some of its choices start with a stop" {
  expect forms(`"(.NET/Java) developer"`) == [`"developer"`, `".NET developer"`, `"Java developer"`]
}

// Each way to write an optional part that goes before a word, or after one.
const leading: List<Text> = ["", "(x) ", "(x )", "(x/y )", "((x) y )", "(x (y ))", "(...) ", "(…) "]
const trailing: List<Text> = ["", " (x)", "( x)", "(,)", "(, x)", "(,/;)", "((,) x)"]

test "leaving out every optional part gives the sentence as it would be written without them" {
  set_time_limit(120s)
  marks = each(pairs + stops + ["« _ »", "_ !"])
  for inner_before in leading {
    for inner_after in trailing {
      word = marks.replace("_", "{inner_before}b{inner_after}")
      for before in leading {
        for after in trailing {
          text = "a {before}{word}{after} c"
          expect (text, parse(text).forms()[0]) == (text, "a {marks.replace("_", "b")} c")
        }
      }
    }
  }
}
