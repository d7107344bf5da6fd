// Shows that what a phrase has whole is kept by one of the choices that it's written out for.

part of agreement

// Whether the items have a piece whole outside every nest. A nest is a set or a word with an ending
// that has another in its parentheses. Some of its choices may be in no form, like the un of
// el/la amigo/-a(un/une).
pub spec fn has_outside_nests(items: [Item], piece: [Char]) -> Bool {
  claim if result { any_has_whole(items, piece) }

  any item in items { is_outside_nests(item, piece) }
}

spec fn is_outside_nests(item: Item, piece: [Char]) -> Bool {
  claim if result { item.has_whole(piece) }

  match item {
    :group(group) => has_outside_nests(group.items, piece)
    :phrases(phrases) => any phrase in phrases { has_outside_nests(phrase, piece) }
    :word(word) if word.role != :free => item.has_whole(piece)
      and every stem in word.stems { is_free_stem(stem) }
    :word(word) => any stem in word.stems { stem_has_outside_nests(stem, piece) }
    else => item.has_whole(piece)
  }
}

spec fn stem_has_outside_nests(stem: Stem, piece: [Char]) -> Bool {
  claim if result { stem.has_whole(piece) }

  has_outside_nests(stem.head, piece) or any tail in stem.tails { has_outside_nests(tail, piece) }
}

// Whether each set and each word with an ending, at any depth, has `size` choices.
spec fn all_match(items: [Item], size: Int) -> Bool {
  every item in items { matches(item, size) }
}

spec fn matches(item: Item, size: Int) -> Bool {
  match item {
    :group(group) => all_match(group.items, size)
    :phrases(phrases) => every phrase in phrases { all_match(phrase, size) }
    :word(word) => (word.role == :free or count_of(word.stems) == size)
      and every stem in word.stems { stem_matches(stem, size) }
    else => true
  }
}

spec fn stem_matches(stem: Stem, size: Int) -> Bool {
  all_match(stem.head, size) and every tail in stem.tails { all_match(tail, size) }
}

spec fn count_of(stems: [Stem]) -> Int { stems.sum(stem => stem.tails.size) }

spec fn all_have(members: [Member], size: Int) -> Bool {
  every member in members { member.choices == size }
}

proof fn some_choice_keeps(items: [Item], piece: [Char], size: Size) {
  require has_outside_nests(items, piece), size > 0
  require all_match(items, size)

  claim any index in 0..size { any_keeps(items, piece, index) }

  item = items.first_where(each => is_outside_nests(each, piece)) else return
  match item {
    :group(group) => some_choice_keeps(group.items, piece, size)
    :phrases(phrases) => {
      if phrases.first_where(each => has_outside_nests(each, piece)) is some(phrase) {
        some_choice_keeps(phrase, piece, size)
      }
    }
    :word(word) if word.role != :free => {
      index = index_of_choice(word.stems, piece)
      one_choice_is_enough(item, piece, index, size)
    }
    :word(word) => {
      stem = word.stems.first_where(each => stem_has_outside_nests(each, piece)) else return
      if stem.tails.first_where(each => has_outside_nests(each, piece)) is some(tail) {
        some_choice_keeps(tail, piece, size)
      } else {
        some_choice_keeps(stem.head, piece, size)
      }

      prove any index in 0..size { stem_keeps(stem, piece, index) }
    }
    else => prove keeps(item, piece, 0)
  }

  prove any index in 0..size { keeps(item, piece, index) }
}

proof fn one_choice_is_enough(item: Item, piece: [Char], index: Size, size: Size) {
  require index < size, keeps(item, piece, index)
  claim any each in 0..size { keeps(item, piece, each) }
}

spec fn index_of_choice(stems: [Stem], piece: [Char]) -> Int {
  require any stem in stems { stem.has_whole(piece) }
  require every stem in stems { is_free_stem(stem) }
  claim 0 <= result < count_of(stems)
  claim any_has_whole(choice_of(stems, result), piece) and are_free(choice_of(stems, result))

  first = stems[0]
  if not first.has_whole(piece) { return first.tails.size + index_of_choice(stems[1..], piece) }
  first.tails.find_where(tail => any_has_whole(tail, piece)) else 0
}
