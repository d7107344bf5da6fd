part of matching

spec fn has_at(wanted: [Char], start: Int, piece: [Char]) -> Bool {
  0 <= start and start + piece.size <= wanted.size and wanted[start..start + piece.size] == piece
}

// Whether some path from the node `id` matches the rest of `wanted`, from one of the starts.
spec fn can_finish(
  graph: Graph,
  id: Int,
  starts: Set<Size>,
  wanted: [Char],
  folding: Folding,
) -> Bool {
  any start in starts {
    start <= wanted.size and spells_key(graph, id, wanted[start..], folding)
  }
}

// Matching a node's text loses no way to finish, and adds none.
proof fn finishes_through(
  graph: Graph,
  id: Size,
  starts: Set<Size>,
  ends: Set<Size>,
  wanted: [Char],
  folding: Folding,
) {
  require id < graph.nodes.size, wanted.size <= 1 << 56

  spec node = graph.nodes[id]
  spec piece = folding.key_of(node.text)

  require every end in ends {
    end >= piece.size and starts.has(end - piece.size) and has_at(wanted, end - piece.size, piece)
  }

  require every start in starts {
    if has_at(wanted, start, piece) { ends.has(start + piece.size) }
  }

  claim can_finish(graph, id, starts, wanted, folding)
    == if node.next.is_empty() {
      ends.has(wanted.size)
    } else {
      any next in node.next { can_finish(graph, next, ends, wanted, folding) }
    }
}

// This lemma and key_has_text show that comparing a node at a time is the same as comparing forms.
proof fn text_has_key(graph: Graph, id: Int, text: [u8], folding: Folding) {
  require graph.spells(id, text)
  claim spells_key(graph, id, folding.key_of(text), folding)
  decreases graph.nodes.size - id

  node = graph.nodes[id]
  rest = text[node.text.size..]
  if node.next.first_where(next => next > id and graph.spells(next, rest)) is some(next) {
    text_has_key(graph, next, rest, folding)
    keys_join_at_link(graph, id, next, rest, folding)
  }
}

proof fn keys_join_at_link(graph: Graph, id: Int, next: Int, rest: [u8], folding: Folding) {
  require 0 <= id < graph.nodes.size, graph.nodes[id].next.has(next), graph.spells(next, rest)

  spec text = graph.nodes[id].text
  claim folding.key_of(text.bytes + rest) == folding.key_of(text) + folding.key_of(rest)

  if not starts_with_diacritic(graph.nodes[next].text) { no_diacritic_follows(graph, next, rest) }
  keys_join(folding, text, rest)
}

proof fn no_diacritic_follows(graph: Graph, id: Int, text: [u8]) {
  require graph.spells(id, text), not starts_with_diacritic(graph.nodes[id].text)
  claim not starts_with_diacritic(text)
  decreases graph.nodes.size - id

  node = graph.nodes[id]
  rest = text[node.text.size..]
  pieces_join(node.text, rest)
  if node.next.first_where(next => next > id and graph.spells(next, rest)) is some(next)
      and not starts_with_diacritic(graph.nodes[next].text) {
    no_diacritic_follows(graph, next, rest)
  }
}

// A text that a path from `id` spells, and whose key is `wanted`, if there's such a path.
spec fn text_with_key(graph: Graph, id: Int, wanted: [Char], folding: Folding) -> List<u8> {
  decreases graph.nodes.size - id

  if not 0 <= id < graph.nodes.size { return [] }
  node = graph.nodes[id]
  size = folding.key_of(node.text).size
  if size > wanted.size { return [] }
  next = node.next.first_where(next => spells_key(graph, next, wanted[size..], folding))
    else return node.text.bytes
  if not id < next < graph.nodes.size { return [] }
  node.text.bytes + text_with_key(graph, next, wanted[size..], folding)
}

proof fn key_has_text(graph: Graph, id: Int, wanted: [Char], folding: Folding) {
  require spells_key(graph, id, wanted, folding)
  claim graph.spells(id, text_with_key(graph, id, wanted, folding))
  claim folding.key_of(text_with_key(graph, id, wanted, folding)) == wanted
  decreases graph.nodes.size - id

  node = graph.nodes[id]
  rest = wanted[folding.key_of(node.text).size..]
  if node.next.first_where(next => spells_key(graph, next, rest, folding)) is some(next) {
    key_has_text(graph, next, rest, folding)
    keys_join_at_link(graph, id, next, text_with_key(graph, next, rest, folding), folding)
  }
}

pub proof fn keys_of_listed(graph: Graph, forms: [Text], key: [Char], folding: Folding) {
  require are_forms_of(graph, forms)
  claim if key.size > 0 {
    spells_key(graph, 0, key, folding) == any form in forms { folding.key_of(form) == key }
  }

  prove every form in forms { spells_key(graph, 0, folding.key_of(form), folding) } by {
    text_has_key(graph, 0, form, folding)
  }

  if spells_key(graph, 0, key, folding) {
    text = text_with_key(graph, 0, key, folding)
    key_has_text(graph, 0, key, folding)
    if forms.first_where(form => exact.key_of(form) == exact.key_of(text)) is some(form) {
      keys_stay_equal(exact, folding, form, text)
    }
  }
}

pub proof fn still_matches(graph: Graph, typed: [u8], strict: Folding, loose: Folding) {
  require matches(graph, typed, strict), loose.goes_beyond(strict), loose.key_of(typed).size > 0
  claim matches(graph, typed, loose)

  form = text_with_key(graph, 0, strict.key_of(typed), strict)
  key_has_text(graph, 0, strict.key_of(typed), strict)
  keys_stay_equal(strict, loose, form, typed)
  text_has_key(graph, 0, form, loose)
}
