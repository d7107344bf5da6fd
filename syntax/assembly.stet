// Turns items into parts, once their slashes have all been dealt with.

import ./chars { chars_of }
import ./scanner { Item, Word, any_has_whole }
import ./tree { Part, add_char, add_part, add_parts, has_whole }

// If `agreed` is given, each word that isn't free is only its choice with that index.
// allow(may-not-terminate): each call is given items from inside one of its caller's items.
pub fn to_parts(items: [Item], agreed: Size?) -> List<Part> {
  claim if agreed is none { keeps_whole(result, items) }

  var parts = List<Part>()
  for item in items {
    prove if item is :protected(chars) and Text.from_chars(chars) returns text {
      chars_of(text) == chars
    }

    match item {
      :plain(char) => add_char(edit parts, char)
      :protected(chars) => add_part(edit parts, :required(Text.from_chars(chars)))
      :space => add_char(edit parts, ' ')
      :abbreviation(_, [only]) => add_part(edit parts, :required(only))
      :abbreviation(_, wordings) =>
        parts.push(:alternatives(wordings.map(wording => [Part.required(wording)])))
      :group(group) => parts.push(:optional(to_parts(group.items, agreed)))
      :phrases(phrases) => parts.push(:alternatives(each_to_parts(phrases, agreed)))
      :word(word) if word.role != :free and agreed is some(index) =>
        add_parts(edit parts, to_parts(word.choice(index), agreed))
      :word(word) => parts.push(:alternatives(choices_of(word, agreed)))
      :slash(_) => panic("a slash was left in a word")
    }
  }

  parts
}

fn each_to_parts(choices: [List<Item>], agreed: Size?) -> List<List<Part>> {
  choices.map(choice => to_parts(choice, agreed))
}

fn choices_of(word: Word, agreed: Size?) -> List<List<Part>> {
  var choices = List<List<Part>>()
  for stem in word.stems {
    tails = each_to_parts(stem.tails, agreed)
    if stem.head.is_empty() {
      choices.append(tails)
    } else {
      var joined = to_parts(stem.head, agreed)
      joined.push(:alternatives(tails))
      choices.push(joined)
    }
  }

  choices
}

// Whether the parts have whole all that the items do.
pub spec fn keeps_whole(parts: [Part], items: [Item]) -> Bool {
  every piece: List<Char> {
    if any_has_whole(items, piece) { has_whole(parts, piece) }
  }
}
