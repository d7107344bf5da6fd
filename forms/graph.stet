// An entry's forms, as the paths through a graph. The graph is about as large as the entry, though
// the number of forms can double with each part.

import ./folding { exact }

// A path starts at node 0, and ends at a node that has no `next`. It spells its nodes' texts.
pub data Node { text: Text, next: List<Size> }

// Links only lead forward, so one pass over the nodes visits every path in order.
pub type Graph { pub readonly nodes: List<Node> } where links_forward(nodes)

fn links_forward(nodes: [Node]) -> Bool {
  nodes.size > 0 and every id, node in nodes { node.next.all(next => id < next < nodes.size) }
}

pub fn Graph.new(take nodes: List<Node>) -> Graph { Graph { nodes } }

// Lists what the paths spell, in the order of their links, without duplicates or empty text.
pub fn Graph.spellings(self) -> List<Text> {
  claim @is_listed_by(result)
  claim result.all_distinct(form => form)

  last_readers = @first_links()

  // Duplicates are dropped at every node, since there can be far more paths than forms.
  var spelled_from = Map<Int, List<Text>>()
  for id, node in reverse @nodes {
    invariant every from, texts in spelled_from { @is_spelled_from(from, texts) }

    texts = @spell_from(id, spelled_from)
    for next in node.next {
      if last_readers[next] == id { _ = spelled_from.swap_remove(next) }
    }

    spelled_from[id] = texts
  }

  var spellings = spelled_from.swap_remove(0) else panic("no node reads the first")
  spellings.retain(text => not text.is_empty())
  spellings
}

// Lists what the paths from a node spell, given that for the nodes that it links to.
fn Graph.spell_from(self, id: Size, spelled_from: Map<Int, List<Text>>) -> List<Text> {
  proved require id < @nodes.size
  proved require every from, texts in spelled_from { @is_spelled_from(from, texts) }
  claim @is_spelled_from(id, result)

  // No node's list has a form twice, so none is longer than the entry's own.
  claim result.all_distinct(text => exact.key_of(text))

  node = @nodes[id]
  if node.next.is_empty() { return [node.text] }

  var texts = Set<Text>()
  for done, next in node.next {
    invariant every text in texts { @spells(id, text) }
    invariant every earlier in node.next[..done] {
      every text: AnyText {
        if @spells_through(id, earlier, text.bytes) {
          any listed in texts { listed.bytes == text.bytes }
        }
      }
    }

    rests = spelled_from.get(next) else panic("a list is kept until its last reader")
    add_prefixed(edit texts, node.text, rests)
  }

  texts.into_list()
}

fn add_prefixed(edit texts: Set<Text>, prefix: Str, rests: [Text]) {
  claim every text in texts {
    (old texts).has(text) or any rest in rests { text == prefix + rest }
  }

  claim every text in old texts { texts.has(text) }
  claim every rest in rests {
    any text in texts { text == prefix + rest }
  }

  for rest in rests { texts.put(prefix + rest) }
}

// For each node but the first, returns the earliest node that links to it.
fn Graph.first_links(self) -> List<Int> {
  var earliest = List.filled(@nodes.size, 0)
  for id, node in reverse @nodes {
    for next in node.next { earliest[next] = id }
  }

  earliest
}

// Unlike a Text, this has no limit on its size, and nor has what a path spells.
pub spec data AnyText { bytes: List<u8> }

// Whether `texts` has just what the paths spell, apart from empty text.
pub spec fn Graph.is_listed_by(self, texts: [Text]) -> Bool {
  (every text in texts { not text.is_empty() and @spells(0, text) }) and every text: AnyText {
    if text.bytes.size > 0 and @spells(0, text.bytes) { is_listed(text.bytes, texts) }
  }
}

spec fn is_listed(text: [u8], texts: [Text]) -> Bool {
  any listed in texts { listed.bytes == text }
}

// Whether some path from the node `id` spells `text`.
pub spec fn Graph.spells(self, id: Int, text: [u8]) -> Bool {
  decreases @nodes.size - id

  if not 0 <= id < @nodes.size { return false }
  node = @nodes[id]
  if node.next.is_empty() { return text == node.text }
  node.text.bytes.is_prefix_of(text) and any next in node.next {
    next > id and next < @nodes.size and @spells(next, text[node.text.size..])
  }
}

spec fn Graph.spells_through(self, id: Int, next: Int, text: [u8]) -> Bool {
  0 <= id < @nodes.size
    and @nodes[id].text.bytes.is_prefix_of(text)
    and @spells(next, text[@nodes[id].text.size..])
}

spec fn Graph.is_spelled_from(self, id: Int, texts: [Text]) -> Bool {
  texts.all_distinct(text => text)
    and (every text in texts { @spells(id, text) })
    and every text: AnyText {
      if @spells(id, text.bytes) { is_listed(text.bytes, texts) }
    }
}
