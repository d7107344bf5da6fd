part of spacing

pub proof fn drafts_join(spacing: Spacing, first: [Symbol], second: [Symbol]) {
  spec before = spacing.draft(first)
  spec after = before.spacing.draft(second)
  claim spacing.draft(first + second)
    == Draft { text: before.text + after.text, spacing: after.spacing }

  if second.size > 0 { drafts_join(spacing, first, second[..second.size - 1]) }
}
