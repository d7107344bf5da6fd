// Makes the words of a phrase choose together, as in el/la amigo/-a. Such a phrase is written out
// once for each choice, so its parts have no way to mix them.

part proofs/agreement

import ./assembly { any_keeps, are_free, is_free_stem, keeps, stem_keeps }
import ./errors { ParseError }
import ./items { Item, Stem, Word, any_has_whole, choice_of }
import ./tree { Part, has_whole }

// A set, or a word with an ending.
data Member { slash_at: Size, choices: Size, is_set: Bool } where choices > 0

// Converts a whole entry's items. Only the slashes outside all parentheses cut it into phrases.
pub fn to_parts(items: [Item]) -> List<Part> fails ParseError {
  claim if succeeds {
    every piece: List<Char> {
      if has_outside_nests(items, piece) { has_whole(result, piece) }
    }
  }

  [:phrases(phrases)] = items else return phrase_to_parts(items)
  [:alternatives(phrases.map(phrase => phrase_to_parts(phrase)))]
}

fn phrase_to_parts(items: [Item]) -> List<Part> fails ParseError {
  claim if succeeds {
    every piece: List<Char> {
      if has_outside_nests(items, piece) { has_whole(result, piece) }
    }
  }

  var members = List<Member>()
  add_members(edit members, items)
  members.sort_by(member => member.slash_at)
  set = members.first_where(member => member.is_set) else return assembly.to_free_parts(items)
  if members.first_where(member => member.choices != set.choices) is some(odd) {
    fail ParseError { at: odd.slash_at, problem: :unequal_choices(odd.choices, set.choices) }
  }

  prove every piece: List<Char> {
    if has_outside_nests(items, piece) {
      any index in 0..set.choices { any_keeps(items, piece, index) }
    }
  } by {
    some_choice_keeps(items, piece, set.choices)
  }

  [:alternatives(List.filled_by(set.choices, index => assembly.to_parts(items, index)))]
}

// Finds the words that aren't free, at any depth.
fn add_members(edit members: List<Member>, items: [Item]) {
  claim every size: Size {
    if all_have(members, size) { all_have(old members, size) and all_match(items, size) }
  }

  for item in items {
    match item {
      :group(group) => add_members(edit members, group.items)
      :phrases(phrases) => {
        for phrase in phrases { add_members(edit members, phrase) }
      }
      :word(word) => add_word(edit members, word)
      :plain(_) | :protected(_) | :space | :slash(_) | :abbreviation(_, _) => {}
    }
  }
}

fn add_word(edit members: List<Member>, word: Word) {
  claim every size: Size {
    if all_have(members, size) { all_have(old members, size) and matches(:word(word), size) }
  }

  if word.role != :free {
    members.push(Member {
      slash_at: word.slash_at,
      choices: word.choice_count(),
      is_set: word.role == :set,
    })
  }

  for stem in word.stems {
    add_members(edit members, stem.head)
    for tail in stem.tails { add_members(edit members, tail) }
  }
}
