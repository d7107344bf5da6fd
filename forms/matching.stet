// Checks an answer against a graph, without listing its forms.

part proofs/matching

import ./folding { Folding, exact, keys_join, keys_stay_equal, pieces_join, starts_with_diacritic }
import ./graph { Graph }
import ./listing { are_forms_of }

// Whether some form has the same key as `typed`.
pub fn has_text(graph: Graph, typed: Str, folding: Folding) -> Bool {
  claim result == matches(graph, typed, folding)

  key = folding.key(typed)

  // A path that leaves out every part spells nothing, and isn't a form.
  not key.is_empty() and has_key(graph, key, folding)
}

pub spec fn matches(graph: Graph, typed: [u8], folding: Folding) -> Bool {
  folding.key_of(typed).size > 0 and spells_key(graph, 0, folding.key_of(typed), folding)
}

// Whether some path spells a text whose key is `wanted`.
fn has_key(graph: Graph, wanted: [Char], folding: Folding) -> Bool {
  claim result == spells_key(graph, 0, wanted, folding)

  // For each node, how much of `wanted` the paths that lead to it can have matched.
  var arrivals = List.filled(graph.nodes.size, Set<Size>())
  arrivals[0].add(0)

  for id, node in graph.nodes {
    invariant arrivals.size == graph.nodes.size
    invariant spells_key(graph, 0, wanted, folding) == any later in id..graph.nodes.size {
      can_finish(graph, later, arrivals[later], wanted, folding)
    }

    spec before = arrivals
    starts = replace(edit arrivals[id], Set())
    if starts.is_empty() { continue }
    ends = match_piece(wanted, starts, folding.key(node.text))
    proof finishes_through(graph, id, starts, ends, wanted, folding)
    if node.next.is_empty() and ends.has(wanted.size) { return true }
    pass_on(edit arrivals, node.next, ends)

    prove every later in id + 1..graph.nodes.size {
      can_finish(graph, later, arrivals[later], wanted, folding)
        == (can_finish(graph, later, before[later], wanted, folding)
          or (node.next.has(later) and can_finish(graph, later, ends, wanted, folding)))
    }
  }

  false
}

// Returns where `piece` ends, for each of the starts at which `wanted` has it.
fn match_piece(wanted: [Char], starts: Set<Size>, piece: [Char]) -> Set<Size> {
  claim every end in result {
    end >= piece.size and starts.has(end - piece.size) and has_at(wanted, end - piece.size, piece)
  }

  claim every start in starts {
    if has_at(wanted, start, piece) { result.has(start + piece.size) }
  }

  var ends = Set<Size>()
  for start in starts {
    end = start + piece.size
    if end <= wanted.size and wanted[start..end] == piece { ends.add(end) }
  }

  ends
}

fn pass_on(edit arrivals: List<Set<Size>>, nodes: [Size], ends: Set<Size>) {
  claim arrivals.size == old arrivals.size
  claim every id in 0..arrivals.size {
    every at: Size {
      arrivals[id].has(at) == ((old arrivals)[id].has(at) or (nodes.has(id) and ends.has(at)))
    }
  }

  for id in nodes { arrivals[id].add_all(ends) }
}

// Whether the keys of the nodes on some path from `id` make up `wanted`.
pub spec fn spells_key(graph: Graph, id: Int, wanted: [Char], folding: Folding) -> Bool {
  decreases graph.nodes.size - id

  if not 0 <= id < graph.nodes.size { return false }
  node = graph.nodes[id]
  key = folding.key_of(node.text)
  if node.next.is_empty() { return wanted == key }
  key.is_prefix_of(wanted) and any next in node.next {
    id < next < graph.nodes.size and spells_key(graph, next, wanted[key.size..], folding)
  }
}
