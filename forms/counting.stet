// Counts a graph's forms without listing them. Several paths can spell the same form, so this
// counts prefixes instead, a byte at a time. Prefixes that can go on in the same ways are counted
// together.

import ./graph { Graph, Node }

pub data TooManyForms { limit: Int }

TooManyForms is Shown {
  fn text(self) -> Text { "the entry has more forms than the limit, which is {@limit}" }
}

// A node's id, and the index of the byte of its text that a path spells next.
type Position = (Size, Size)

// Where the paths that spell a prefix have got to. `positions` is sorted, so it can be a key.
data Progress { positions: List<Position>, is_form: Bool }

pub fn count(graph: Graph, limit: Int) -> Int fails TooManyForms {
  var forms = 0, prefixes = Map<List<Position>, Int>()
  prefixes[settle(graph.nodes, [(0, 0)]).positions] = 1

  while not prefixes.is_empty() {
    // Each prefix leads to a form of its own, so the work can stop once there are too many of them.
    var longer = Map<List<Position>, Int>(), at_least = forms
    for positions, ways in prefixes {
      for _, same_byte in positions.group_by(((id, at)) => graph.nodes[id].text[at]) {
        progress = settle(graph.nodes, same_byte.map(((id, at)) => (id, Size(at + 1))))
        if progress.is_form {
          at_least = add_within(limit, at_least, ways)
          forms += ways
        }

        if not progress.positions.is_empty() {
          at_least = add_within(limit, at_least, ways)
          longer.get_or_insert(progress.positions, 0) += ways
        }
      }
    }

    prefixes = longer
  }

  forms
}

fn add_within(limit: Int, a: Int, b: Int) -> Int fails TooManyForms {
  if a.checked_add(b) is some(sum) and sum <= limit { return sum }
  fail TooManyForms { limit }
}

// Follows the links from each position that's at the end of its node's text.
fn settle(nodes: [Node], take pending: List<Position>) -> Progress {
  var progress = Progress { positions: [], is_form: false }, entered = Set<Size>()
  while pending.pop() is some((id, at)) {
    node = nodes[id]
    if at < node.text.size {
      progress.positions.push((id, at))
      continue
    }

    if node.next.is_empty() { progress.is_form = true }
    for next in node.next {
      if entered.add(next) { pending.push((next, 0)) }
    }
  }

  progress.positions.sort()
  progress
}
