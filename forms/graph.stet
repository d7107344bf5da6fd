// An entry's forms, as the paths through a graph. The graph is about as large as the entry, though
// the number of forms can double with each part.

// A path starts at node 0, and ends at a node that has no `next`. It spells its nodes' texts.
pub data Node { text: Text, next: List<Size> }

// Links only lead forward, so one pass over the nodes visits every path in order.
pub type Graph { pub readonly nodes: List<Node> } where links_forward(nodes)

fn links_forward(nodes: [Node]) -> Bool {
  nodes.size > 0 and every id, node in nodes { node.next.all(next => id < next < nodes.size) }
}

pub fn Graph.new(take nodes: List<Node>) -> Graph { Graph { nodes } }

// Lists what the paths spell, in the order of their links, without duplicates or empty text.
pub fn Graph.forms(self) -> List<Text> {
  last_readers = @first_links()

  // Duplicates are dropped at every node, since there can be far more paths than forms.
  var spelled_from = Map<Int, List<Text>>()
  for id, node in reverse @nodes {
    var texts = Set<Text>()
    if node.next.is_empty() { texts.add(node.text) }
    for next in node.next {
      rests = spelled_from.get(next) else panic("a list is kept until its last reader")
      for rest in rests { texts.put(node.text + rest) }
    }

    for next in node.next {
      if last_readers[next] == id { _ = spelled_from.swap_remove(next) }
    }

    spelled_from[id] = texts.into_list()
  }

  var forms = spelled_from.swap_remove(0) else panic("no node reads the first")
  forms.retain(form => not form.is_empty())
  forms
}

// For each node but the first, returns the earliest node that links to it.
fn Graph.first_links(self) -> List<Int> {
  var earliest = List.filled(@nodes.size, 0)
  for id, node in reverse @nodes {
    for next in node.next { earliest[next] = id }
  }

  earliest
}
