// The sides of a slash, and the marks that go around each.

import ./items { Item, Stem, any_has_whole, holds_all }

// One side of a slash. `slash_at` is the offset of the slash before it, or after it for the first.
pub data Choice { items: [Item], slash_at: Size, frame: Frame = Frame {} }

// The marks that go around a choice because it's inside pairs that span several choices, like the
// ¿? of ¿sí/no?/ya. `lifted` is how many of the opening ones the choice's items start with. Any
// other mark that was written on the choice stays among its items, and isn't here.
pub data Frame { opening: List<Item> = [], closing: List<Item> = [], lifted: Size = 0 }

// A choice's items, without the marks that were lifted into its frame.
pub fn Choice.inside_frame(self) -> [Item] {
  require @items[..@frame.lifted].all(item => item.is_opening_mark())
  claim holds_all(result, @items)
  claim if @items is [first, ..] and not first.is_opening_mark() { result == @items }

  @items[@frame.lifted..]
}

pub fn Frame.around(self, items: [Item]) -> List<Item> {
  claim holds_all(result, items)

  // Deeply nested pairs make long frames, and a list that grew would waste as much again.
  var framed = List<Item>()
  framed.reserve(@opening.size + items.size + @closing.size)
  framed.extend(@opening)
  framed.extend(items)
  framed.extend(@closing)
  framed
}

// Whether an ending comes after a pair that its word is in has closed, as in "actor/-tress"/-trix.
pub fn Frame.is_outside(self, word: Frame) -> Bool { @opening.size < word.opening.size }

// One of a stem's tails, and the frame of the choice that it was made from.
pub data Tail { items: List<Item>, frame: read Frame }

// Makes a stem whose choices each have their marks around them. The first tail is the word's own.
pub fn framed_stem(head: [Item], take tails: List<Tail>) -> Stem {
  claim every piece: List<Char> {
    if any_has_whole(head, piece) or any tail in old tails { any_has_whole(tail.items, piece) } {
      result.has_whole(piece)
    }
  }

  word = tails[0].frame

  // The opening marks go before the head, so choices that have different ones can't share it.
  if tails.any(tail => tail.frame.is_outside(word)) {
    return Stem {
      head: [],
      tails: tails.map(tail => {
        tail.frame.opening.first_items(word.opening.size)
          + head
          + tail.items[..]
          + tail.frame.closing[..]
      }),
    }
  }

  var closed = List<List<Item>>()
  for tail in take tails { closed.push(tail.items + tail.frame.closing) }
  stem = Stem { head, tails: closed }
  if word.opening.is_empty() { stem } else { stem.between(word.opening, []) }
}
