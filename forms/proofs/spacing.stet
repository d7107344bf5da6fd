part of spacing

pub proof fn drafts_join(spacing: Spacing, first: [Symbol], second: [Symbol]) {
  spec before = spacing.draft(first)
  spec after = before.spacing.draft(second)
  claim spacing.draft(first + second)
    == Draft { text: before.text + after.text, spacing: after.spacing }

  if second.size > 0 { drafts_join(spacing, first, second[..second.size - 1]) }
}

proof fn draft_is_tidy(reading: [Symbol]) {
  spec draft = Spacing.no_space_wanted.draft(reading)
  claim has_no_stray_space(draft.text)
    and (draft.text.size > 0 or draft.spacing == :no_space_wanted)

  if reading.last() is some(last) {
    draft_is_tidy(reading[..reading.size - 1])
    if last is :char(char) and char != ' ' {
      prove utf8_of(Int(char)).size > 0 and not utf8_of(Int(char)).has(' ')
    }
  }
}

proof fn draft_keeps_letters(reading: [Symbol]) {
  claim without_spaces(form_of(reading)) == without_spaces(as_written(reading))

  if reading.last() is some(last) {
    before = reading[..reading.size - 1]
    draft_keeps_letters(before)
    step = Spacing.no_space_wanted.draft(before).spacing.step(last)
    prove without_spaces(step.text) == without_spaces(as_written([last]))
    prove as_written(reading) == as_written(before) + as_written([last])
  }
}
