// Follows what the items have whole into the parts.

part of assembly

// Whether a protected item that `to_parts` comes to has all of `piece`. It leaves out one that's in
// a word that agrees, if another such word is inside it.
pub spec fn any_keeps(items: [Item], piece: [Char], agreed: Size?) -> Bool {
  any item in items { keeps(item, piece, agreed) }
}

pub spec fn keeps(item: Item, piece: [Char], agreed: Size?) -> Bool {
  match item {
    :protected(chars) => includes(chars, piece)
    :group(group) => any_keeps(group.items, piece, agreed)
    :phrases(phrases) => any phrase in phrases { any_keeps(phrase, piece, agreed) }
    :word(word) if word.role != :free and agreed is some(index) =>
      are_free(choice_of(word.stems, index)) and any_has_whole(choice_of(word.stems, index), piece)
    :word(word) => any stem in word.stems { stem_keeps(stem, piece, agreed) }
    else => false
  }
}

pub spec fn stem_keeps(stem: Stem, piece: [Char], agreed: Size?) -> Bool {
  any_keeps(stem.head, piece, agreed) or any tail in stem.tails { any_keeps(tail, piece, agreed) }
}

// Whether there's no set or word with an ending, at any depth.
pub spec fn are_free(items: [Item]) -> Bool {
  every item in items { is_free(item) }
}

spec fn is_free(item: Item) -> Bool {
  match item {
    :group(group) => are_free(group.items)
    :phrases(phrases) => every phrase in phrases { are_free(phrase) }
    :word(word) => word.role == :free and every stem in word.stems { is_free_stem(stem) }
    else => true
  }
}

pub spec fn is_free_stem(stem: Stem) -> Bool {
  are_free(stem.head) and every tail in stem.tails { are_free(tail) }
}

// Where there's nothing to agree on, all is kept.
pub proof fn all_is_kept(items: [Item], piece: [Char], agreed: Size?) {
  claim if any_has_whole(items, piece) and (agreed is none or are_free(items)) {
    any_keeps(items, piece, agreed)
  }

  prove every item in items {
    if item.has_whole(piece) and (agreed is none or is_free(item)) { keeps(item, piece, agreed) }
  } by {
    item_is_kept(item, piece, agreed)
  }
}

proof fn item_is_kept(item: Item, piece: [Char], agreed: Size?) {
  claim if item.has_whole(piece) and (agreed is none or is_free(item)) {
    keeps(item, piece, agreed)
  }

  if item is :group(group) { all_is_kept(group.items, piece, agreed) }
}
