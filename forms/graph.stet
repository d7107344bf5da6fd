// An entry's forms, as the paths through a graph. The graph is about as large as the entry, though
// the number of forms can double with each part.

// A path starts at node 0, and ends at a node that has no `next`. It spells its nodes' texts.
pub data Node { text: Text, next: List<Size> }

// Links only lead forward, so one pass over the nodes visits every path in order.
pub type Graph { pub readonly nodes: List<Node> } where links_forward(nodes)

fn links_forward(nodes: [Node]) -> Bool {
  nodes.size > 0 and every id, node in nodes { node.next.all(next => id < next < nodes.size) }
}

pub fn Graph.new(take nodes: List<Node>) -> Graph { Graph { nodes } }

// Lists what the paths spell, in the order of their links, without duplicates or empty text.
pub fn Graph.forms(self) -> List<Text> {
  // Duplicates are dropped at every node, since there can be far more paths than forms.
  var spelled_from = List.filled(@nodes.size, List<Text>())
  for id, node in reverse @nodes {
    var texts = Set<Text>()
    if node.next.is_empty() { texts.add(node.text) }
    for next in node.next {
      for rest in spelled_from[next] { texts.put(node.text + rest) }
    }

    spelled_from[id] = texts.into_list()
  }

  spelled_from[0].filter(form => not form.is_empty())
}
