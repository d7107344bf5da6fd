// Makes one word of the choices that tight slashes join, with each ending attached.

import ./choices { Choice, Tail, framed_stem }
import ./endings { Ending, is_plain_ending }
import ./errors { ParseError }
import ./inflection { Base, is_unclear_pair, keeps_whole, must_stay }
import ./items { Item, Role, Stem, Word, any_has_whole, holds_all, written_chars }
import ./notation { Notation, has_sets, is_set }

pub fn read(choices: [Choice], notation: Notation) -> Word fails ParseError {
  claim if succeeds {
    every choice in choices { stems_keep_whole(result.stems, choice.items, notation) }
  }

  claim if succeeds { not begin_unclear(choices, notation) }

  stems = stems_of(choices, notation)
  role: Role = if stems.size < choices.size {
    :has_ending
  } else if are_a_set(choices, notation) {
    :set
  } else {
    :free
  }

  Word { stems, slash_at: choices[0].slash_at, role }
}

fn are_a_set(choices: [Choice], notation: Notation) -> Bool {
  claim if result and begin_unclear(choices, notation) { is_plain_ending(choices[1].items) }

  has_sets(notation)  // This is for speed.
    and not choices.any(choice => choice.items.any(item => item is :group(_)))
    and is_set(notation, choices.map(choice => written_chars(choice.items)))
}

// Each ending goes on the nearest whole word before it.
fn stems_of(choices: [Choice], notation: Notation) -> List<Stem> fails ParseError {
  claim if succeeds {
    every choice in choices { stems_keep_whole(result, choice.items, notation) }
  }

  claim if succeeds { not begin_unclear(choices, notation) }

  // A set's words stay whole, or it would be no set, and o/a amigo/a would mix its choices.
  allows_bare = notation.uses_bare_endings and not are_a_set(choices, notation)

  var stems = List<Stem>(), index = 0
  while index < choices.size {
    invariant 0 <= index <= choices.size
    invariant every earlier in choices[..index] { stems_keep_whole(stems, earlier.items, notation) }
    invariant index == 0 or not begin_unclear(choices, notation)

    word = choices[index]
    others = if endings.takes_endings(word.inside_frame()) { choices[index + 1..] } else { [] }
    count = others.find_where(
      other => not endings.kind_of(other.items, notation, allows_bare).attaches()
    ) else others.size
    stems.push(stem_of(word, others[..count], notation))
    if others.get(count) is some(next)
        and endings.kind_of(next.items, notation, allows_bare: false) is :unattachable(name) {
      fail ParseError { at: next.slash_at, problem: :unattached_ending(name) }
    }

    index += 1 + count
  }

  stems
}

// Attaches the endings that hang on a word, and puts each choice's marks around it.
fn stem_of(word: Choice, hanging: [Choice], notation: Notation) -> Stem fails ParseError {
  claim if succeeds {
    keeps_whole(result, word.items, notation)
      and every choice in hanging { keeps_whole(result, choice.items, notation) }
  }

  claim if succeeds and hanging.size > 0 {
    not is_unclear_pair(word.items, hanging[0].items, notation)
  }

  items = word.inside_frame()
  if hanging.is_empty() { return Stem { head: [], tails: [word.frame.around(items)] } }

  base = Base.new(items)
  var tails: List<Tail> = [Tail { items: base.tail(), frame: word.frame }]
  for done, choice in hanging {
    invariant tails.size > 0 and tails[0].items == base.tail()
    invariant every earlier in hanging[..done] { tails_keep_whole(tails, earlier.items, notation) }
    invariant done == 0 or not is_unclear_pair(word.items, hanging[0].items, notation)

    tails.push(Tail { items: base.tail_with(ending_of(choice), notation), frame: choice.frame })
  }

  // The head is copied for an ending that's outside its word's pair. Alternatives can't be, since
  // nesting those would double the entry's size at each level.
  if hanging.first_where(choice => choice.frame.is_outside(word.frame)) is some(outside)
      and inflection.has_alternatives(base.head()) {
    fail inflection.unattached(ending_of(outside))
  }

  framed_stem(base.head(), tails)
}

fn ending_of(choice: Choice) -> Ending {
  Ending { items: endings.items_of(choice.items), slash_at: choice.slash_at }
}

pub spec fn stems_keep_whole(stems: [Stem], items: [Item], notation: Notation) -> Bool {
  every piece: List<Char> {
    if must_stay(items, piece, notation) {
      any stem in stems { stem.has_whole(piece) }
    }
  }
}

spec fn tails_keep_whole(tails: [Tail], items: [Item], notation: Notation) -> Bool {
  every piece: List<Char> {
    if must_stay(items, piece, notation) {
      any tail in tails { any_has_whole(tail.items, piece) }
    }
  }
}

pub spec fn begin_unclear(choices: [Choice], notation: Notation) -> Bool {
  choices.size > 1 and is_unclear_pair(choices[0].items, choices[1].items, notation)
}
