// Decides where a replacement ending goes on a word, by the letters that they share.

// A place is the index of the first of the word's letters that the ending replaces.
pub type Attachment = at(Size) | nowhere | tied(Size, Size)

// Picks the place that fits best, out of those from `first` on.
pub fn find(word: [Char], first: Size, ending: [Char]) -> Attachment {
  // An ending is attached exactly when one place fits better than all the others, and it would do
  // more there than cut the word short.
  claim every place in first..word.size {
    (result == :at(place)) == is_best_place(word, first, ending, place)
  }

  // It never goes where its first letter isn't shared, and never just cuts the word short.
  claim if result is :at(place) {
    first <= place < word.size
      and ending.size > 0
      and word[place] == ending[0]
      and not ending.is_prefix_of(word[place..])
  }

  // Whatever the scores are, no other place near the end shares as many letters.
  claim if result is :at(place) {
    every other in max(first, word.size - max(ending.size, 3))..word.size {
      other == place or common_size(word[other..], ending) < common_size(word[place..], ending)
    }
  }

  var attachment = Attachment.nowhere, best = -1
  for place in first..word.size {
    invariant every earlier in first..place { score_at(word, ending, earlier) <= best }
    invariant match attachment {
      :nowhere => best == -1
      :at(one) => first <= one < place
        and score_at(word, ending, one) == best >= 0
        and every other in first..place { other == one or score_at(word, ending, other) < best }
      :tied(one, other) => first <= one < other < place
        and score_at(word, ending, one) == best
        and score_at(word, ending, other) == best
    }

    score = fit(word[place..], ending) else continue
    if score > best {
      attachment = :at(place)
      best = score
    } else if score == best and attachment is :at(other) {
      attachment = :tied(other, place)
    }
  }

  // An ending that's shared in full would only cut the word short, as in horse/-s. The next best
  // place would be a guess.
  if attachment is :at(place) and shared_letters(word[place..], ending) == ending.size {
    return :nowhere
  }

  attachment
}

// How well an ending fits in place of the word's last letters, or none if it doesn't.
fn fit(replaced: [Char], ending: [Char]) -> Size? {
  claim score_of(replaced, ending) == if result is some(score) { Int(score) } else { -1 }

  shared = shared_letters(replaced, ending)
  if shared == 0 { return none }

  // An ending seldom replaces more letters than it has, unless it's as short as in cactus/-ti.
  // Further back, a letter or two in common is often chance, like the a of blanco/-as or the tr of
  // illustrator/-trix, so two are discounted there.
  is_near_the_end = replaced.size <= max(ending.size, 3)
  if is_near_the_end { shared } else { Size.of(shared - 2) }
}

fn shared_letters(a: [Char], b: [Char]) -> Size {
  claim result <= min(a.size, b.size) and a[..result] == b[..result]
  claim result == min(a.size, b.size) or a[result] != b[result]

  var count = 0
  while count < a.size and count < b.size and a[count] == b[count] { count += 1 }
  count
}

pub spec fn is_best_place(word: [Char], first: Int, ending: [Char], place: Int) -> Bool {
  score_at(word, ending, place) >= 0
    and not ending.is_prefix_of(word[place..])
    and every other in first..word.size {
      other == place or score_at(word, ending, other) < score_at(word, ending, place)
    }
}

// This is -1 where the ending doesn't fit.
spec fn score_at(word: [Char], ending: [Char], place: Int) -> Int {
  if 0 <= place < word.size { score_of(word[place..], ending) } else { -1 }
}

// The score as README.md gives it.
spec fn score_of(replaced: [Char], ending: [Char]) -> Int {
  shared = common_size(replaced, ending)
  if shared == 0 { return -1 }
  if replaced.size > 3 and replaced.size > ending.size { max(shared - 2, -1) } else { shared }
}

spec fn common_size(a: [Char], b: [Char]) -> Int {
  claim 0 <= result <= min(a.size, b.size) and a[..result] == b[..result]
  claim result == min(a.size, b.size) or a[result] != b[result]

  if a.size > 0 and b.size > 0 and a[0] == b[0] { 1 + common_size(a[1..], b[1..]) } else { 0 }
}
