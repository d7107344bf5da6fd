// Counts a graph's forms without listing them. Several paths can spell the same form, so this
// counts prefixes instead, a character of their exact keys at a time. Prefixes that can go on in
// the same ways are counted together.

import ./folding { exact }
import ./graph { Graph }

pub data TooManyForms { limit: Int }

TooManyForms is Shown {
  fn text(self) -> Text { "the entry has more forms than the limit, which is {@limit}" }
}

data KeyedNode { key: List<Char>, next: [Size] }

// A node's id, and the index of the character of its key that a path spells next.
type Position = (Size, Size)

// Where the paths that spell a prefix have got to. `positions` is sorted, so it can be a key.
data Progress { positions: List<Position>, is_form: Bool }

pub fn count(graph: Graph, limit: Int) -> Int fails TooManyForms {
  nodes = graph.nodes.map(node => KeyedNode { key: exact.key(node.text), next: node.next })
  var forms = 0, prefixes = Map<List<Position>, Int>()
  prefixes[settle(nodes, [(0, 0)]).positions] = 1

  while not prefixes.is_empty() {
    // Each prefix leads to a form of its own, so the work can stop once there are too many of them.
    var longer = Map<List<Position>, Int>(), at_least = forms
    for positions, ways in prefixes {
      for _, same_char in positions.group_by(((id, at)) => nodes[id].key[at]) {
        progress = settle(nodes, same_char.map(((id, at)) => (id, Size(at + 1))))
        if progress.is_form {
          at_least = add_within(limit, at_least, ways)
          forms += ways
        }

        if not progress.positions.is_empty() {
          at_least = add_within(limit, at_least, ways)
          longer.get_or_insert(progress.positions, 0) += ways
        }
      }
    }

    prefixes = longer
  }

  forms
}

fn add_within(limit: Int, a: Int, b: Int) -> Int fails TooManyForms {
  if a.checked_add(b) is some(sum) and sum <= limit { return sum }
  fail TooManyForms { limit }
}

// Follows the links from each position that's at the end of its node's key.
fn settle(nodes: [KeyedNode], take pending: List<Position>) -> Progress {
  var progress = Progress { positions: [], is_form: false }, entered = Set<Size>()
  while pending.pop() is some((id, at)) {
    node = nodes[id]
    if at < node.key.size {
      progress.positions.push((id, at))
      continue
    }

    if node.next.is_empty() { progress.is_form = true }
    for next in node.next {
      if entered.add(next) { pending.push((next, 0)) }
    }
  }

  progress.positions.sort()
  progress
}
