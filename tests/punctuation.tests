// Builds entries from words whose punctuation is known, and checks that each form gets just its
// own.

import phrasings { parse }

// In each of these, _ stands for what the marks go around.
const quotes: List<Text> = ["_", `"_"`, "“_”", "„_“", "«_»", "»_«"]
const pairs: List<Text> = quotes + ["¿_?", "¡_!"]
const stops: List<Text> = ["_!", "_?", "_,", "_?!", "_...", "_…", "¿_?", "¡_!"]

fn expect_each_word_inside(outer: Str, marked: [Text]) {
  words = List.filled_by(marked.size, index => marked[index].replace("_", "w{index}x"))
  text = outer.replace("_", words.join("/"))
  expect (text, parse(text).forms()) == (text, words.map(word => outer.replace("_", word)))
}

test "a pair of marks stays on its word, and a pair around all the words goes on each" {
  set_time_limit(120s)
  outer = each(pairs)
  for first in pairs {
    for last in pairs {
      for middle in quotes { expect_each_word_inside(outer, [first, middle, last]) }
      expect_each_word_inside(outer, [first, last])
    }
  }
}

test "words in quotes share what ends their sentence" {
  expect_each_word_inside(each(stops + ["_."]), [each(quotes), each(quotes)])
}

test "words that each end in their own way keep that, and share their quotes" {
  expect_each_word_inside(each(quotes), [each(stops), each(stops + ["_."])])
}
