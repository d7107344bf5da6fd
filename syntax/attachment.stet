// Decides where a replacement ending goes on a word, by the letters that they share.

// A place is the index of the first of the word's letters that the ending replaces.
pub type Attachment = at(Size) | nowhere | tied(Size, Size)

// Picks the place that fits best, out of those from `first` on.
pub fn find(word: [Char], first: Size, ending: [Char]) -> Attachment {
  var attachment = Attachment.nowhere, best = -1
  for place in first..word.size {
    score = fit(word[place..], ending) else continue
    if score > best {
      attachment = :at(place)
      best = score
    } else if score == best and attachment is :at(other) {
      attachment = :tied(other, place)
    }
  }

  attachment
}

// How well an ending fits in place of the word's last letters, or none if it doesn't.
fn fit(replaced: [Char], ending: [Char]) -> Size? {
  shared = shared_letters(replaced, ending)

  // An ending that's shared in full would only cut the word short, as in horse/-s.
  if shared == 0 or shared == ending.size { return none }

  // An ending seldom replaces more letters than it has, unless it's as short as in cactus/-ti.
  // Further back, a letter or two in common is often chance, like the a of blanco/-as or the tr of
  // illustrator/-trix, so two are discounted there.
  is_near_the_end = replaced.size <= max(ending.size, 3)
  if is_near_the_end { shared } else { Size.of(shared - 2) }
}

fn shared_letters(a: [Char], b: [Char]) -> Size {
  var count = 0
  while count < a.size and count < b.size and a[count] == b[count] { count += 1 }
  count
}
