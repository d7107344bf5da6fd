// What an entry's parts stand for. This is the definition that the graph is proved against, and
// none of it is ever run.

part proofs/readings

import ../syntax/chars { chars_of, includes, start_of, still_includes }
import ../syntax/tree { Part, has_whole, part_has_whole }
import ./gaps { Gap, gap_of }

// A gap is where an optional part was left out.
pub type Symbol = char(Char) | gap(Gap)

// Each way to read the parts, with its spaces still as they were written.
pub spec fn readings(parts: [Part]) -> List<List<Symbol>> { after_parts([[]], parts, parts.size) }

// Each way to go on from one of `starts` through the first `count` parts.
pub spec fn after_parts(starts: [List<Symbol>], parts: [Part], count: Int) -> List<List<Symbol>> {
  if not 0 < count <= parts.size { return starts }
  after_part(after_parts(starts, parts, count - 1), parts[count - 1])
}

pub spec fn after_part(starts: [List<Symbol>], part: Part) -> List<List<Symbol>> {
  match part {
    :required(text) => followed_by(starts, symbols_of(chars_of(text)))
    :optional(inner) =>
      followed_by(starts, [:gap(gap_of(inner))]) + after_parts(starts, inner, inner.size)
    :alternatives([]) => starts  // No entry has this.
    :alternatives(choices) => choices.flat_map(choice => after_parts(starts, choice, choice.size))
  }
}

pub spec fn followed_by(starts: [List<Symbol>], more: [Symbol]) -> List<List<Symbol>> {
  starts.map(start => start + more)
}

pub spec fn symbols_of(chars: [Char]) -> List<Symbol> { chars.map(char => Symbol.char(char)) }

// Whether one of the readings has all of `piece`, with no gap in it.
pub spec fn any_includes(read: [List<Symbol>], piece: [Char]) -> Bool {
  any reading in read { includes(reading, symbols_of(piece)) }
}
