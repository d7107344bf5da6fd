// Tells which of the words after a spaced slash hang on the word before it, as in actor / -tress.
// Like the slashes, it reads one level of parentheses at a time.

import ./endings
import ./punctuation { shared_opening }
import ./scanner { Item, first_word }

// Returns the index of the first item of each such word.
pub fn find_hanging(items: [Item]) -> Set<Size> {
  claim every index in result { index < items.size and endings.may_hang(items[index..]) }

  var hanging = Set<Size>(), takes_endings = false
  for index, item in items {
    before = items[..index]
    if item.is_separator() or before is not [] | [.., :space | :slash(_)] { continue }

    word = first_word(items[index..])
    looks_like_ending =
      endings.is_ending(word) or (takes_endings and endings.unattachable(word) is not none)
    is_spaced = before is [.., :space, :slash(_)] | [.., :slash(_), :space]
    is_joined = if is_spaced { looks_like_ending } else { before is [.., :slash(_)] }
    if is_spaced and is_joined { hanging.add(index) }
    if is_joined and takes_endings and looks_like_ending { continue }

    // It's a whole word. The marks that it will share, as in "-ise/-ize", aren't part of it.
    shared = if is_joined { 0 } else { shared_opening(word, []) }
    takes_endings = endings.takes_endings(word[shared..])
  }

  hanging
}
