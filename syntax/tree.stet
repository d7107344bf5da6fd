// What an entry is parsed into.

// An entry is a list of parts, which are read one after another. Spaces stay where they were
// written, so "(to) go" is an optional "to" and then a required " go".
pub type Part = required(Text) | optional(List<Part>) | alternatives(List<List<Part>>)

// Adds a part, joining it to the one before if both are required.
pub fn add_part(edit parts: List<Part>, take part: Part) {
  if part is :required(text) and edit parts.last() is some(:required(before)) {
    before.add(text)
  } else {
    parts.push(part)
  }
}

pub fn add_parts(edit parts: List<Part>, take more: List<Part>) {
  for part in take more { add_part(edit parts, part) }
}
