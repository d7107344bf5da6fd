// Turns items into parts, once their slashes have all been dealt with.

import ./chars { chars_of }
import ./scanner { Item, Word, any_has_whole }
import ./tree { Part, add_part, has_whole }

pub fn to_parts(items: [Item]) -> List<Part> {
  claim keeps_whole(result, items)

  var parts = List<Part>()
  for item in items {
    prove if item is :protected(chars) and Text.from_chars(chars) returns text {
      chars_of(text) == chars
    }

    add_part(edit parts, match item {
      :plain(char) => :required("{char}")
      :protected(chars) => :required(Text.from_chars(chars))
      :space => :required(" ")
      :abbreviation(_, [only]) => :required(only)
      :abbreviation(_, wordings) => :alternatives(wordings.map(wording => [Part.required(wording)]))
      :group(group) => :optional(to_parts(group.items))
      :phrases(phrases) => :alternatives(each_to_parts(phrases))
      :word(word) => :alternatives(choices_of(word))
      :slash(_) => panic("a slash was left in a word")
    })
  }

  parts
}

fn each_to_parts(choices: [List<Item>]) -> List<List<Part>> {
  choices.map(choice => to_parts(choice))
}

fn choices_of(word: Word) -> List<List<Part>> {
  var choices = List<List<Part>>()
  for stem in word.stems {
    tails = each_to_parts(stem.tails)
    if stem.head.is_empty() {
      choices.append(tails)
    } else {
      var joined = to_parts(stem.head)
      joined.push(:alternatives(tails))
      choices.push(joined)
    }
  }

  choices
}

// Whether the parts have whole all that the items do.
pub spec fn keeps_whole(parts: [Part], items: [Item]) -> Bool {
  every piece: List<Char> {
    if any_has_whole(items, piece) { has_whole(parts, piece) }
  }
}
