part of matching

spec fn has_at(wanted: [Char], start: Int, piece: [Char]) -> Bool {
  0 <= start and start + piece.size <= wanted.size and wanted[start..start + piece.size] == piece
}

// Whether some path from the node `id` matches the rest of `wanted`, from one of the starts.
spec fn can_finish(
  graph: Graph,
  id: Int,
  starts: Set<Size>,
  wanted: [Char],
  comparison: Comparison,
) -> Bool {
  any start in starts {
    start <= wanted.size and spells_key(graph, id, wanted[start..], comparison)
  }
}

// Matching a node's text loses no way to finish, and adds none.
proof fn finishes_through(
  graph: Graph,
  id: Size,
  starts: Set<Size>,
  ends: Set<Size>,
  wanted: [Char],
  comparison: Comparison,
) {
  require id < graph.nodes.size, wanted.size <= 1 << 56

  spec node = graph.nodes[id]
  spec piece = comparison.key_of(node.text)

  require every end in ends {
    end >= piece.size and starts.has(end - piece.size) and has_at(wanted, end - piece.size, piece)
  }

  require every start in starts {
    if has_at(wanted, start, piece) { ends.has(start + piece.size) }
  }

  claim can_finish(graph, id, starts, wanted, comparison)
    == if node.next.is_empty() {
      ends.has(wanted.size)
    } else {
      any next in node.next { can_finish(graph, next, ends, wanted, comparison) }
    }
}

// This lemma and key_has_text show that comparing a node at a time is the same as comparing forms.
pub proof fn text_has_key(graph: Graph, id: Int, text: [u8], comparison: Comparison) {
  require graph.spells(id, text)
  claim spells_key(graph, id, comparison.key_of(text), comparison)
  decreases graph.nodes.size - id

  node = graph.nodes[id]
  rest = text[node.text.size..]
  if node.next.first_where(next => next > id and graph.spells(next, rest)) is some(next) {
    text_has_key(graph, next, rest, comparison)
    keys_join(comparison, node.text, rest)
  }
}

// A text that a path from `id` spells, and whose key is `wanted`, if there's such a path.
pub spec fn text_with_key(
  graph: Graph,
  id: Int,
  wanted: [Char],
  comparison: Comparison,
) -> List<u8> {
  decreases graph.nodes.size - id

  if not 0 <= id < graph.nodes.size { return [] }
  node = graph.nodes[id]
  size = comparison.key_of(node.text).size
  if size > wanted.size { return [] }
  next = node.next.first_where(next => spells_key(graph, next, wanted[size..], comparison))
    else return node.text.bytes
  if not id < next < graph.nodes.size { return [] }
  node.text.bytes + text_with_key(graph, next, wanted[size..], comparison)
}

pub proof fn key_has_text(graph: Graph, id: Int, wanted: [Char], comparison: Comparison) {
  require spells_key(graph, id, wanted, comparison)
  claim graph.spells(id, text_with_key(graph, id, wanted, comparison))
  claim comparison.key_of(text_with_key(graph, id, wanted, comparison)) == wanted
  decreases graph.nodes.size - id

  node = graph.nodes[id]
  rest = wanted[comparison.key_of(node.text).size..]
  if node.next.first_where(next => spells_key(graph, next, rest, comparison)) is some(next) {
    key_has_text(graph, next, rest, comparison)
    keys_join(comparison, node.text, text_with_key(graph, next, rest, comparison))
  }
}
