part of spacing

pub proof fn drafts_join(spacing: Spacing, first: [Symbol], second: [Symbol]) {
  spec before = spacing.draft(first)
  spec after = before.spacing.draft(second)
  claim spacing.draft(first + second)
    == Draft { text: before.text + after.text, spacing: after.spacing }

  if second.size > 0 { drafts_join(spacing, first, second[..second.size - 1]) }
}

proof fn draft_is_tidy(reading: [Symbol]) {
  spec draft = Spacing.no_space_wanted.draft(reading)
  claim has_no_stray_space(draft.text)
    and (draft.text.size > 0 or draft.spacing == :no_space_wanted)

  if reading.last() is some(last) { draft_is_tidy(reading[..reading.size - 1]) }
}

proof fn draft_keeps_letters(reading: [Symbol]) {
  claim without_spaces(form_of(reading)) == without_spaces(as_written(reading))

  if reading.last() is some(last) {
    before = reading[..reading.size - 1]
    draft_keeps_letters(before)
  }
}

// Spacing changes nothing between words that are written together.
pub proof fn keeps_words(reading: [Symbol], piece: [Char]) {
  require includes(reading, symbols_of(piece)), are_words(piece)
  claim includes(form_of(reading), bytes_of(piece))

  at = start_of(reading, symbols_of(piece))
  before = reading[..at]
  after = reading[at + piece.size..]
  drafts_join(:no_space_wanted, before + symbols_of(piece), after)
  draft_includes(Spacing.no_space_wanted.draft(before).spacing, piece)
}

proof fn draft_includes(spacing: Spacing, piece: [Char]) {
  require are_words(piece)
  claim includes(spacing.draft(symbols_of(piece)).text, bytes_of(piece))

  draft_follows_words(spacing, piece, piece.size)
}

proof fn draft_follows_words(spacing: Spacing, piece: [Char], count: Int) {
  require are_words(piece), 0 < count <= piece.size

  spec draft = spacing.draft(symbols_of(piece[..count]))
  spec lead = repeated_byte(' ', Int(spacing.puts_space_before(piece[0])))
  claim if piece[count - 1] == ' ' {
    draft.spacing == :space_held and draft.text + [' '] == lead + bytes_of(piece[..count])
  } else {
    draft.spacing is :in_word | :after_opening_mark
      and draft.text == lead + bytes_of(piece[..count])
  }

  if count > 1 { draft_follows_words(spacing, piece, count - 1) }
}
