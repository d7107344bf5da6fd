// Checks an answer against a graph, without listing its forms.

import ./comparison { Comparison }
import ./graph { Graph }

// Whether some path spells a text whose key is `wanted`.
pub fn has_key(graph: Graph, wanted: [Char], comparison: Comparison) -> Bool {
  // For each node, how much of `wanted` the paths that lead to it can have matched.
  var arrivals = List.filled(graph.nodes.size, Set<Size>())
  arrivals[0].add(0)

  for id, node in graph.nodes {
    starts = replace(edit arrivals[id], Set())
    if starts.is_empty() { continue }
    key = comparison.key(node.text)
    for start in starts {
      end = start + key.size
      if end > wanted.size or wanted[start..end] != key { continue }
      if node.next.is_empty() and end == wanted.size { return true }
      for next in node.next { arrivals[next].add(end) }
    }
  }

  false
}
