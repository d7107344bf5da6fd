part of builder

spec fn Step.symbols(self) -> List<Symbol> {
  match self {
    :write(text) => symbols_of(chars_of(text))
    :omit(gap) => [:gap(gap)]
    :merge => []
  }
}

spec fn is_valid(nodes: [Node]) -> Bool {
  nodes.size > 0 and nodes[0].text.is_empty() and every id, node in nodes {
    every next in node.next { id < next < nodes.size }
  }
}

// Whether some path from the first node spells `text`, up to the end of the node `id`. Unlike what
// a node leads to, this doesn't change as the graph grows.
spec fn reaches(nodes: [Node], id: Int, text: [u8]) -> Bool {
  decreases id

  if not 0 <= id < nodes.size { return false }
  if id == 0 { return text.size == 0 }
  cut = text.size - nodes[id].text.size
  cut >= 0 and text[cut..] == nodes[id].text and any previous in 0..id {
    links(nodes, previous, id) and reaches(nodes, previous, text[..cut])
  }
}

spec fn links(nodes: [Node], from: Int, to: Int) -> Bool {
  0 <= from < nodes.size and any next in nodes[from].next { next == to }
}

spec fn is_at(nodes: [Node], tip: Tip, reading: [Symbol]) -> Bool {
  tip.spacing == Spacing.no_space_wanted.draft(reading).spacing
    and reaches(nodes, tip.id, form_of(reading))
}

spec fn has_reading(read: [List<Symbol>], text: [u8], spacing: Spacing) -> Bool {
  any reading in read {
    Spacing.no_space_wanted.draft(reading) == Draft { text, spacing }
  }
}

// Whether the paths to the tips spell just those readings, and end with the same spacing.
spec fn spell(nodes: [Node], tips: [Tip], read: [List<Symbol>]) -> Bool {
  (every tip in tips { tip.id < nodes.size })
    and (every reading in read {
      any tip in tips { is_at(nodes, tip, reading) }
    })
    and every tip in tips {
      every text: AnyText {
        if reaches(nodes, tip.id, text.bytes) { has_reading(read, text.bytes, tip.spacing) }
      }
    }
}

spec fn are_ends(nodes: [Node], tips: [Tip]) -> Bool {
  every tip in tips { tip.id < nodes.size and nodes[tip.id].next.is_empty() }
}

spec fn has_tip(tips: [Tip], id: Int) -> Bool {
  any tip in tips { tip.id == id }
}

// Whether `after` only adds nodes to `before`, and links to those nodes.
spec fn grows(before: [Node], after: [Node]) -> Bool {
  before.size <= after.size
    and (every id in 0..before.size { after[id].text == before[id].text })
    and every from in 0..before.size {
      every to in 0..before.size { links(after, from, to) == links(before, from, to) }
    }
}

// Whether the graph grew from some tips to others, and left no loose end on the way.
spec fn advances(before: [Node], from: [Tip], after: [Node], to: [Tip]) -> Bool {
  is_valid(after) and grows(before, after) and every id, node in after {
    if node.next.is_empty() {
      has_tip(to, id) or (id < before.size and before[id].next.is_empty() and not has_tip(from, id))
    }
  }
}

proof fn still_reaches(before: [Node], after: [Node], id: Int, text: [u8]) {
  require grows(before, after), 0 <= id < before.size
  claim reaches(after, id, text) == reaches(before, id, text)
  decreases id

  cut = text.size - before[id].text.size
  if cut >= 0 {
    prove every previous in 0..id {
      reaches(after, previous, text[..cut]) == reaches(before, previous, text[..cut])
    } by {
      still_reaches(before, after, previous, text[..cut])
    }
  }
}

proof fn still_spell(before: [Node], after: [Node], tips: [Tip], read: [List<Symbol>]) {
  require grows(before, after), spell(before, tips, read)
  claim spell(after, tips, read)

  prove every tip in tips {
    every reading in read { is_at(after, tip, reading) == is_at(before, tip, reading) }
  } by {
    still_reaches(before, after, tip.id, form_of(reading))
  }
}

// One step.

// Whether `next` has the text and the spacing that the symbols give after `tip`.
spec fn continues(nodes: [Node], tip: Tip, symbols: [Symbol], next: Tip) -> Bool {
  next.id < nodes.size
    and tip.spacing.draft(symbols)
      == Draft { text: nodes[next.id].text.bytes, spacing: next.spacing }
}

// Whether `added` are the new nodes, and the new links take each tip to one that continues it.
spec fn are_linked(
  before: [Node],
  tips: [Tip],
  symbols: [Symbol],
  after: [Node],
  added: [Tip],
) -> Bool {
  is_valid(after)
    and grows(before, after)
    and after.size == before.size + added.size
    and (every index, next in added { next.id == before.size + index })
    and are_ends(after, added)
    and (every tip in tips {
      any next in added {
        links(after, tip.id, next.id) and continues(after, tip, symbols, next)
      }
    })
    and every next in added {
      every from in 0..after.size {
        if links(after, from, next.id) {
          any tip in tips { tip.id == from and continues(after, tip, symbols, next) }
        }
      }
    }
}

proof fn one_more_link(
  first: [Node],
  tips: [Tip],
  symbols: [Symbol],
  before: [Node],
  added_before: [Tip],
  tip: Tip,
  next: Tip,
  after: [Node],
  added: [Tip],
) {
  require are_linked(first, tips, symbols, before, added_before), tip.id < first.size
  require (added == added_before and after.size == before.size and added.has(next))
    or (added == added_before + [next]
      and after.size == before.size + 1
      and next.id == before.size
      and after[next.id].next.is_empty())
  require continues(after, tip, symbols, next)
  require every id, node in before {
    after[id].text == node.text
      and after[id].next == if id == tip.id { node.next + [next.id] } else { node.next }
  }

  claim are_linked(first, tips + [tip], symbols, after, added)
}

proof fn reading_goes_on(
  before: [Node],
  tips: [Tip],
  symbols: [Symbol],
  after: [Node],
  added: [Tip],
  tip: Tip,
  reading: [Symbol],
) {
  require are_linked(before, tips, symbols, after, added),
    tips.has(tip),
    tip.id < before.size,
    is_at(after, tip, reading)
  claim any next in added { is_at(after, next, reading + symbols) }

  drafts_join(:no_space_wanted, reading, symbols)
  if added.first_where(
    next => links(after, tip.id, next.id) and continues(after, tip, symbols, next)
  ) is some(next) {
    reaches_on(after, tip.id, next.id, form_of(reading))
  }
}

proof fn reaches_on(nodes: [Node], from: Int, to: Int, text: [u8]) {
  require reaches(nodes, from, text), links(nodes, from, to), from < to < nodes.size
  claim reaches(nodes, to, text + nodes[to].text.bytes)
}

// The node before `id` on a path that spells `text`.
spec fn previous_node(nodes: [Node], id: Int, text: [u8]) -> Int {
  require reaches(nodes, id, text), id > 0
  claim 0 <= result < id and links(nodes, result, id)
  claim reaches(nodes, result, text[..text.size - nodes[id].text.size])

  shorter = text[..text.size - nodes[id].text.size]
  range_list(0, id)
      .first_where(previous => links(nodes, previous, id) and reaches(nodes, previous, shorter))
    else 0
}

proof fn path_came_from_a_reading(
  before: [Node],
  tips: [Tip],
  symbols: [Symbol],
  after: [Node],
  added: [Tip],
  read: [List<Symbol>],
  next: Tip,
  text: [u8],
) {
  require are_linked(before, tips, symbols, after, added), spell(after, tips, read), before.size > 0
  require added.has(next), reaches(after, next.id, text)
  claim has_reading(followed_by(read, symbols), text, next.spacing)

  previous = previous_node(after, next.id, text)
  shorter = AnyText { bytes: text[..text.size - after[next.id].text.size] }
  if tips.first_where(tip => tip.id == previous and continues(after, tip, symbols, next))
      is some(tip) {
    if read.find_where(
      reading => Spacing.no_space_wanted.draft(reading)
        == Draft { text: shorter.bytes, spacing: tip.spacing }
    ) is some(index) {
      drafts_join(:no_space_wanted, read[index], symbols)
    }
  }
}

proof fn linked_tips_spell(
  before: [Node],
  tips: [Tip],
  symbols: [Symbol],
  after: [Node],
  added: [Tip],
  read: [List<Symbol>],
) {
  require are_linked(before, tips, symbols, after, added),
    is_valid(before),
    spell(before, tips, read)
  claim spell(after, added, followed_by(read, symbols))
  claim advances(before, tips, after, added) by {
    linked_tips_advance(before, tips, symbols, after, added)
  }

  still_spell(before, after, tips, read)
  prove every reading in read {
    any next in added { is_at(after, next, reading + symbols) }
  } by {
    if tips.first_where(tip => is_at(after, tip, reading)) is some(tip) {
      reading_goes_on(before, tips, symbols, after, added, tip, reading)
    }
  }

  prove every next in added {
    every text: AnyText {
      if reaches(after, next.id, text.bytes) {
        has_reading(followed_by(read, symbols), text.bytes, next.spacing)
      }
    }
  } by {
    path_came_from_a_reading(before, tips, symbols, after, added, read, next, text.bytes)
  }
}

proof fn linked_tips_advance(
  before: [Node],
  tips: [Tip],
  symbols: [Symbol],
  after: [Node],
  added: [Tip],
) {
  require are_linked(before, tips, symbols, after, added), is_valid(before)
  claim advances(before, tips, after, added)

  prove every id in before.size..after.size {
    added[id - before.size].id == id and has_tip(added, id)
  }

  prove every id, node in before {
    if not node.next.is_empty() {
      links(before, id, node.next[0]) and links(after, id, node.next[0])
    }
  }
}

// The finished graph.

proof fn reached_is_spelled(graph: Graph, id: Int, text: [u8], rest: [u8]) {
  require is_valid(graph.nodes),
    reaches(graph.nodes, id, text),
    graph.spells(id, graph.nodes[id].text.bytes + rest)
  claim graph.spells(0, text + rest)
  decreases id

  if id > 0 {
    own = graph.nodes[id].text.bytes
    previous = previous_node(graph.nodes, id, text)
    reached_is_spelled(graph, previous, text[..text.size - own.size], own + rest)
  }
}

proof fn spelled_is_reached(graph: Graph, id: Int, text: [u8], rest: [u8]) {
  require graph.spells(id, rest), reaches(graph.nodes, id, text + graph.nodes[id].text.bytes)
  claim any end in 0..graph.nodes.size {
    graph.nodes[end].next.is_empty() and reaches(graph.nodes, end, text + rest)
  }

  decreases graph.nodes.size - id

  node = graph.nodes[id]
  later = rest[node.text.size..]
  if node.next.first_where(next => next > id and graph.spells(next, later)) is some(next) {
    spelled_is_reached(graph, next, text + node.text.bytes, later)
  }
}

proof fn ends_are_forms(graph: Graph, ends: [Tip], parts: [Part]) {
  require is_valid(graph.nodes),
    spell(graph.nodes, ends, readings(parts)),
    are_ends(graph.nodes, ends)
  require every id, node in graph.nodes {
    if node.next.is_empty() { has_tip(ends, id) }
  }

  claim is_graph_of(graph, parts)

  prove every reading in readings(parts) { graph.spells(0, form_of(reading)) } by {
    if ends.first_where(end => is_at(graph.nodes, end, reading)) is some(end) {
      reached_is_spelled(graph, end.id, form_of(reading), [])
    }
  }

  prove every text: AnyText {
    if graph.spells(0, text.bytes) {
      any reading in readings(parts) { form_of(reading) == text.bytes }
    }
  } by {
    spelled_is_reached(graph, 0, [], text.bytes)
  }
}
