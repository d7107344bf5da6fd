// Reads the hanging endings that can follow a word, as in actor/-tress.

import unicode
import ./attachment
import ./errors { ParseError }
import ./letters
import ./scanner { Item, to_parts }
import ./tree { Part }

// What follows an ending's hyphen, and the offset of the slash before it.
pub data Ending { items: [Item], slash_at: Size }

// Whether the items after a slash are an ending. A minus sign or a lone dash doesn't start one.
pub fn is_ending(items: [Item]) -> Bool {
  [:plain(hyphen), next, ..] = items else return false
  is_word = next.char() is some(char) and (letters.is_letter(char) or letters.is_apostrophe(char))
  letters.is_hyphen(hyphen) and (is_word or next is :group(_))
}

// A word that starts with a hyphen is a suffix, and the ones after it are too, as in -ise/-ize.
pub fn takes_endings(word: [Item]) -> Bool {
  not (word[0].char() is some(first) and letters.is_hyphen(first))
}

// Returns the alternatives that a word and its endings make.
pub fn attach(word: [Item], endings: [Ending]) -> List<List<Part>> fails ParseError {
  tail_start = word.find_last_where(is_barrier).map(last => last + 1) else 0
  tail = word[tail_start..]

  var choices: List<List<Part>> = [to_parts(tail)]
  for ending in endings {
    choices.push(to_parts(tail[..cut_for(tail, tail_start > 0, ending)] + ending.items))
  }

  if tail_start == 0 {
    choices
  } else {
    [to_parts(word[..tail_start]) + [Part.alternatives(choices)]]
  }
}

// What an ending can't reach back over. Replacing a slash would split an exception. Alternatives
// aren't copied for each ending, since nesting those would double the entry's size at every level.
fn is_barrier(item: Item) -> Bool {
  item is :protected('/' | ' ') | :abbreviation(_)
    or (item is :group(parts) and has_alternatives(parts))
}

fn has_alternatives(parts: [Part]) -> Bool {
  parts.any(
    part => part is :alternatives(_) or (part is :optional(inner) and has_alternatives(inner))
  )
}

// Returns how many of the tail's items stay in front of the ending. Only required letters are
// compared, and something of the word has to stay, or the ending would be a word of its own.
fn cut_for(tail: [Item], has_head: Bool, ending: Ending) -> Size fails ParseError {
  var indexes = List<Size>()
  for index, item in tail {
    if item.char() is not none { indexes.push(index) }
  }

  first = if has_head or indexes.first() != 0 { 0 } else { 1 }
  starts_with_letter = ending.items[0].char() is some(char) and unicode.is_letter(char)
  found = if starts_with_letter {
    attachment.find(base_letters(tail), first, base_letters(ending.items))
  } else {
    :nowhere
  }

  match found {
    :at(place) => indexes[place]
    :nowhere => fail ParseError {
      at: ending.slash_at,
      problem: :unattached_ending(spell(ending.items)),
    }
    :tied(one, other) => {
      readings = [one, other].map(place => spell(tail[..indexes[place]] + ending.items))
      fail ParseError { at: ending.slash_at, problem: :ambiguous_ending(readings[0], readings[1]) }
    }
  }
}

// Case and accents are ignored, since an ending often changes an accent, as in léger/-ère.
fn base_letters(items: [Item]) -> List<Char> {
  items.filter_map(item => item.char().map(letters.base_letter))
}

// The required letters, for an error message.
fn spell(items: [Item]) -> Text {
  items.filter_map(item => item.char().map(char => "{char}")).join("")
}
