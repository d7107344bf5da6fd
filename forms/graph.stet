// An entry's forms, as the paths through a graph. The graph is about as large as the entry, though
// the number of forms can double with each part.

import ./folding { can_be_keyed_apart, parts_no_diacritics }

// A path starts at node 0, and ends at a node that has no `next`. It spells its nodes' texts.
pub data Node { text: Text, next: List<Size> }

// Links only lead forward, so one pass over the nodes visits every path in order.
// No link comes between two of a letter's diacritics, so each node's diacritics can be put in order
// alone.
pub type Graph { pub readonly nodes: List<Node> }
  where links_forward(nodes) and keeps_diacritics_together(nodes)

fn links_forward(nodes: [Node]) -> Bool {
  nodes.size > 0 and every id, node in nodes { node.next.all(next => id < next < nodes.size) }
}

fn keeps_diacritics_together(nodes: [Node]) -> Bool {
  claim if result {
    every node in nodes {
      every next in node.next {
        next < nodes.size and parts_no_diacritics(node.text, nodes[next].text)
      }
    }
  }

  nodes.all(node => node.next.all(next => can_be_keyed_apart(node.text, nodes[next].text)))
}

pub fn Graph.new(take nodes: List<Node>) -> Graph { Graph { nodes } }

// For each node but the first, returns the earliest node that links to it.
pub fn Graph.first_links(self) -> List<Int> {
  var earliest = List.filled(@nodes.size, 0)
  for id, node in reverse @nodes {
    for next in node.next { earliest[next] = id }
  }

  earliest
}

// Unlike a Text, this has no limit on its size, and nor has what a path spells.
pub spec data AnyText { bytes: List<u8> }

// Whether some path from the node `id` spells `text`.
pub spec fn Graph.spells(self, id: Int, text: [u8]) -> Bool {
  decreases @nodes.size - id

  if not 0 <= id < @nodes.size { return false }
  node = @nodes[id]
  if node.next.is_empty() { return text == node.text }
  node.text.bytes.is_prefix_of(text) and any next in node.next {
    next > id and next < @nodes.size and @spells(next, text[node.text.size..])
  }
}

pub spec fn Graph.spells_through(self, id: Int, next: Int, text: [u8]) -> Bool {
  0 <= id < @nodes.size
    and @nodes[id].text.bytes.is_prefix_of(text)
    and @spells(next, text[@nodes[id].text.size..])
}
