part of readings

pub proof fn some_reading_includes(parts: [Part], piece: [Char]) {
  require has_whole(parts, piece)
  claim any_includes(readings(parts), piece)

  parts_include([[]], parts, parts.size, piece)
}

proof fn parts_include(starts: [List<Symbol>], parts: [Part], count: Int, piece: [Char]) {
  require starts.size > 0, 0 <= count <= parts.size
  claim after_parts(starts, parts, count).size > 0
  claim if any_includes(starts, piece) or has_whole(parts[..count], piece) {
    any_includes(after_parts(starts, parts, count), piece)
  }

  if count > 0 {
    parts_include(starts, parts, count - 1, piece)
    part_includes(after_parts(starts, parts, count - 1), parts[count - 1], piece)
  }
}

proof fn part_includes(starts: [List<Symbol>], part: Part, piece: [Char]) {
  require starts.size > 0
  claim after_part(starts, part).size > 0
  claim if any_includes(starts, piece) or part_has_whole(part, piece) {
    any_includes(after_part(starts, part), piece)
  }

  match part {
    :required(text) => text_includes(starts, chars_of(text), piece)
    :optional(inner) => parts_include(starts, inner, inner.size, piece)
    :alternatives(choices) => {
      prove every choice in choices {
        after_parts(starts, choice, choice.size).size > 0
          and if any_includes(starts, piece) or has_whole(choice, piece) {
            any_includes(after_parts(starts, choice, choice.size), piece)
          }
      } by {
        parts_include(starts, choice, choice.size, piece)
      }
    }
  }
}

proof fn text_includes(starts: [List<Symbol>], chars: [Char], piece: [Char]) {
  require starts.size > 0
  claim if any_includes(starts, piece) or includes(chars, piece) {
    any_includes(followed_by(starts, symbols_of(chars)), piece)
  }

  if includes(chars, piece) {
    still_includes(starts[0], symbols_of(chars), [], symbols_of(piece))
  }
}
