part of slashes

// Whether `kept` has whole all that `items` do.
spec fn holds_all(kept: [Item], items: [Item]) -> Bool {
  every piece: List<Char> {
    if any_has_whole(items, piece) { any_has_whole(kept, piece) }
  }
}

// Whether all that the items have whole is in one of the choices.
spec fn share_out(choices: [Choice], items: [Item]) -> Bool {
  every piece: List<Char> {
    if any_has_whole(items, piece) {
      any choice in choices { any_has_whole(choice.items, piece) }
    }
  }
}
