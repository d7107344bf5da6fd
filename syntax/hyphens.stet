// Tells the words that hang on the one before, as in actor / -tress, from suffixes, as in
// -er verbs / -ir verbs. Like the slashes, it reads one level of parentheses at a time.

import ./endings
import ./items { Item, first_word }
import ./notation { Notation }
import ./punctuation { unclosed_opening }

// `hanging` has the index of the first item of each word that a spaced slash joins to the one
// before. `has_later_suffix` leaves out a suffix that comes first, since in parentheses that's the
// rest of a word, as in mother(-in-law).
pub data Hyphens { hanging: Set<Size>, has_later_suffix: Bool }

pub fn read(items: [Item], notation: Notation) -> Hyphens {
  claim every index in result.hanging { index < items.size and endings.may_hang(items[index..]) }

  var hanging = Set<Size>(), has_later_suffix = false
  var takes_endings = false, phrase_has_suffix = false
  for index, item in items {
    before = items[..index]
    if item.is_separator() or before is not [] | [.., :space | :slash(_)] { continue }

    word = first_word(items[index..])
    is_spaced = before is [.., :space, :slash(_)] | [.., :slash(_), :space]
    follows_slash = is_spaced or before is [.., :slash(_)]

    // An ending without its hyphen can't hang on a spaced slash, so here it counts as a whole word.
    looks_like_ending =
      follows_slash and endings.kind_of(word, notation, allows_bare: false).can_hang(takes_endings)
    hangs = is_spaced and looks_like_ending and not phrase_has_suffix
    if hangs { hanging.add(index) } else if is_spaced { phrase_has_suffix = false }

    is_joined = if is_spaced { hangs } else { follows_slash }
    is_ending = is_joined and takes_endings and looks_like_ending
    if not is_ending {
      // The marks that the word will share, as in "-ise/-ize", aren't part of it.
      shared = if is_joined { 0 } else { unclosed_opening(word) }
      takes_endings = endings.takes_endings(word[shared..])
    }

    is_suffix = not is_ending and endings.starts_with_hyphen_and_letter(word)
    holds_suffix = word.any(each => each is :group(group) and group.has_suffix)
    if is_suffix or holds_suffix { phrase_has_suffix = true }
    if (is_suffix and index > 0) or holds_suffix { has_later_suffix = true }
  }

  Hyphens { hanging, has_later_suffix }
}
