// Makes the words of a phrase choose together, as in el/la amigo/-a. Such a phrase is written out
// once for each choice, so its parts have no way to mix them.

import ./assembly
import ./errors { ParseError }
import ./scanner { Item, Word }
import ./tree { Part }

// A set, or a word with an ending.
data Member { slash_at: Size, choices: Int, is_set: Bool }

// Converts a whole entry's items. Only the slashes outside all parentheses cut it into phrases.
pub fn to_parts(items: [Item]) -> List<Part> fails ParseError {
  [:phrases(phrases)] = items else return phrase_to_parts(items)
  [:alternatives(phrases.map(phrase => phrase_to_parts(phrase)))]
}

fn phrase_to_parts(items: [Item]) -> List<Part> fails ParseError {
  var members = List<Member>()
  add_members(edit members, items)
  members.sort_by(member => member.slash_at)
  set = members.first_where(member => member.is_set) else return assembly.to_parts(items, none)
  if members.first_where(member => member.choices != set.choices) is some(odd) {
    fail ParseError { at: odd.slash_at, problem: :unequal_choices(odd.choices, set.choices) }
  }

  [:alternatives(List.filled_by(set.choices, index => assembly.to_parts(items, index)))]
}

// Finds the words that aren't free, at any depth.
fn add_members(edit members: List<Member>, items: [Item]) {
  for item in items {
    match item {
      :group(group) => add_members(edit members, group.items)
      :phrases(phrases) => {
        for phrase in phrases { add_members(edit members, phrase) }
      }
      :word(word) => add_word(edit members, word)
      :plain(_) | :protected(_) | :space | :slash(_) | :abbreviation(_, _) => {}
    }
  }
}

fn add_word(edit members: List<Member>, word: Word) {
  if word.role != :free {
    members.push(Member {
      slash_at: word.slash_at,
      choices: word.choice_count(),
      is_set: word.role == :set,
    })
  }

  for stem in word.stems {
    add_members(edit members, stem.head)
    for tail in stem.tails { add_members(edit members, tail) }
  }
}
