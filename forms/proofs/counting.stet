// A *rest* of some positions is a key that a path spells from one of them on. Each prefix leads to
// one form for each rest of its positions.

part of counting

spec data AnyKey { chars: List<Char> }

spec fn are_keyed(graph: Graph, nodes: [KeyedNode]) -> Bool {
  nodes.size == graph.nodes.size and every id, node in nodes {
    node.key == exact.key_of(graph.nodes[id].text) and node.next == graph.nodes[id].next
  }
}

spec fn links_forward(nodes: [KeyedNode]) -> Bool {
  every id, node in nodes {
    every next in node.next { id < next < nodes.size }
  }
}

spec fn are_in_range(nodes: [KeyedNode], positions: [Position]) -> Bool {
  every position in positions {
    position.0 < nodes.size and position.1 <= nodes[position.0].key.size
  }
}

// Whether each position has a character of its node's key still to come.
spec fn are_inside(nodes: [KeyedNode], positions: [Position]) -> Bool {
  every position in positions {
    position.0 < nodes.size and position.1 < nodes[position.0].key.size
  }
}

spec fn leads_to(nodes: [KeyedNode], id: Int, at: Int, rest: [Char]) -> Bool {
  decreases nodes.size - id

  if not (0 <= id < nodes.size and 0 <= at <= nodes[id].key.size) { return false }
  own = nodes[id].key[at..]
  if nodes[id].next.is_empty() { return rest == own }
  own.is_prefix_of(rest) and any next in nodes[id].next {
    id < next < nodes.size and leads_to(nodes, next, 0, rest[own.size..])
  }
}

spec fn any_leads_to(nodes: [KeyedNode], positions: [Position], rest: [Char]) -> Bool {
  any position in positions { leads_to(nodes, position.0, position.1, rest) }
}

// What `leads_to` accepts, as a list that has an item for each path.
spec fn each_rest(nodes: [KeyedNode], id: Int, at: Int) -> List<List<Char>> {
  decreases (nodes.size - id, 1, 0)

  if not (0 <= id < nodes.size and 0 <= at <= nodes[id].key.size) { return [] }
  own = nodes[id].key[at..]
  if nodes[id].next.is_empty() { return [own] }
  each_rest_after(nodes, id, nodes[id].next).map(later => own + later)
}

spec fn each_rest_after(nodes: [KeyedNode], id: Int, links: [Size]) -> List<List<Char>> {
  decreases (nodes.size - id, 0, links.size)

  if links.size == 0 or id >= nodes.size { return [] }
  others = each_rest_after(nodes, id, links[1..])
  if id < links[0] < nodes.size { each_rest(nodes, links[0], 0) + others } else { others }
}

proof fn each_link_is_taken(nodes: [KeyedNode], id: Int, links: [Size], rest: [Char]) {
  claim each_rest_after(nodes, id, links).has(rest) == any next in links {
    id < next < nodes.size and each_rest(nodes, next, 0).has(rest)
  }

  if links.size > 0 { each_link_is_taken(nodes, id, links[1..], rest) }
}

proof fn each_rest_is_listed(nodes: [KeyedNode], id: Int, at: Int, rest: [Char]) {
  claim each_rest(nodes, id, at).has(rest) == leads_to(nodes, id, at, rest)
  decreases nodes.size - id

  if 0 <= id < nodes.size and 0 <= at <= nodes[id].key.size and not nodes[id].next.is_empty() {
    own = nodes[id].key[at..]
    if own.is_prefix_of(rest) {
      later = rest[own.size..]
      each_link_is_taken(nodes, id, nodes[id].next, later)
      prove every next in nodes[id].next {
        if id < next < nodes.size {
          each_rest(nodes, next, 0).has(later) == leads_to(nodes, next, 0, later)
        }
      } by {
        each_rest_is_listed(nodes, next, 0, later)
      }
    }
  }
}

spec fn once_each(keys: [List<Char>]) -> List<List<Char>> {
  claim result.all_distinct(key => key)
  claim (every key in keys { result.has(key) }) and every key in result { keys.has(key) }

  last = keys.last() else return []
  before = once_each(keys[..keys.size - 1])
  if before.has(last) { before } else { before + [last] }
}

spec fn rests(nodes: [KeyedNode], positions: [Position]) -> List<List<Char>> {
  opaque

  claim result.all_distinct(rest => rest)

  once_each(positions.flat_map(position => each_rest(nodes, position.0, position.1)))
}

proof fn is_a_rest(nodes: [KeyedNode], positions: [Position], rest: [Char]) {
  claim rests(nodes, positions).has(rest) == any_leads_to(nodes, positions, rest)

  prove every position in positions {
    each_rest(nodes, position.0, position.1).has(rest)
      == leads_to(nodes, position.0, position.1, rest)
  } by {
    each_rest_is_listed(nodes, position.0, position.1, rest)
  }
}

proof fn has_a_rest(nodes: [KeyedNode], positions: [Position]) {
  require links_forward(nodes), are_inside(nodes, positions)
  claim (rests(nodes, positions).size > 0) == (positions.size > 0)

  if positions.first() is some((id, at)) {
    leads_somewhere(nodes, id, at)
    is_a_rest(nodes, positions, first_rest(nodes, id, at))
  }
}

spec fn first_rest(nodes: [KeyedNode], id: Int, at: Int) -> List<Char> {
  decreases nodes.size - id

  if not (0 <= id < nodes.size and 0 <= at <= nodes[id].key.size) { return [] }
  if nodes[id].next.first() is some(next) and id < next < nodes.size {
    return nodes[id].key[at..] + first_rest(nodes, next, 0)
  }

  nodes[id].key[at..]
}

proof fn leads_somewhere(nodes: [KeyedNode], id: Int, at: Int) {
  require links_forward(nodes), 0 <= id < nodes.size, 0 <= at <= nodes[id].key.size
  claim leads_to(nodes, id, at, first_rest(nodes, id, at))
  decreases nodes.size - id

  if nodes[id].next.first() is some(next) { leads_somewhere(nodes, next, 0) }
}

spec fn forms_from(nodes: [KeyedNode], progress: Progress) -> Int {
  claim result >= 0

  Int(progress.is_form) + rests(nodes, progress.positions).size
}

spec fn forms_ahead(nodes: [KeyedNode], prefixes: [MapEntry<List<Position>, Int>]) -> Int {
  prefixes.sum(entry => entry.value * rests(nodes, entry.key).size)
}

spec fn are_under_way(nodes: [KeyedNode], prefixes: Prefixes) -> Bool {
  every positions, ways in prefixes { ways > 0 and are_inside(nodes, positions) }
}

spec fn Tally.total(self, nodes: [KeyedNode]) -> Int {
  @forms + forms_ahead(nodes, @prefixes.entry_list())
}

spec fn Tally.is_sound(self, nodes: [KeyedNode], limit: Int) -> Bool {
  are_under_way(nodes, @prefixes)
    and 0 <= @forms <= @at_least <= max(limit, 0)
    and @at_least <= @total(nodes)
}

// Settling.

spec fn Progress.leads_to(self, nodes: [KeyedNode], rest: [Char]) -> Bool {
  (@is_form and rest.size == 0) or any_leads_to(nodes, @positions, rest)
}

spec fn is_settled(nodes: [KeyedNode], starts: [Position], progress: Progress) -> Bool {
  every rest: AnyKey {
    any_leads_to(nodes, starts, rest.chars) == progress.leads_to(nodes, rest.chars)
  }
}

// Whether each rest of `position` is one of `starts`.
spec fn is_within(nodes: [KeyedNode], position: Position, starts: [Position]) -> Bool {
  every rest: AnyKey {
    if leads_to(nodes, position.0, position.1, rest.chars) {
      any_leads_to(nodes, starts, rest.chars)
    }
  }
}

spec fn is_followed(
  nodes: [KeyedNode],
  position: Position,
  progress: Progress,
  entered: Set<Size>,
) -> Bool {
  (id, at) = position
  if id >= nodes.size { return false }
  if at < nodes[id].key.size { return progress.positions.has(position) }
  (progress.is_form or not nodes[id].next.is_empty())
    and every next in nodes[id].next { entered.has(next) }
}

proof fn links_stay_within(nodes: [KeyedNode], id: Size, at: Size, starts: [Position]) {
  require links_forward(nodes),
    id < nodes.size,
    at == nodes[id].key.size,
    is_within(nodes, (id, at), starts)
  claim every next in nodes[id].next { is_within(nodes, (next, 0), starts) }
  claim if nodes[id].next.is_empty() { any_leads_to(nodes, starts, []) }
}

proof fn followed_leads_to(
  nodes: [KeyedNode],
  position: Position,
  progress: Progress,
  entered: Set<Size>,
  rest: [Char],
) {
  require every next in entered { is_followed(nodes, (next, 0), progress, entered) }
  require is_followed(nodes, position, progress, entered),
    leads_to(nodes, position.0, position.1, rest)
  claim progress.leads_to(nodes, rest)
  decreases nodes.size - position.0

  (id, at) = position
  if at == nodes[id].key.size
      and nodes[id].next.first_where(next => id < next and leads_to(nodes, next, 0, rest))
        is some(next) {
    followed_leads_to(nodes, (next, 0), progress, entered, rest)
  }
}

proof fn followed_is_settled(
  nodes: [KeyedNode],
  starts: [Position],
  progress: Progress,
  entered: Set<Size>,
) {
  require every next in entered { is_followed(nodes, (next, 0), progress, entered) }
  require every start in starts { is_followed(nodes, start, progress, entered) }
  require every position in progress.positions { is_within(nodes, position, starts) }
  require if progress.is_form { any_leads_to(nodes, starts, []) }
  claim is_settled(nodes, starts, progress)

  prove every rest: AnyKey {
    any_leads_to(nodes, starts, rest.chars) == progress.leads_to(nodes, rest.chars)
  } by {
    if starts.first_where(start => leads_to(nodes, start.0, start.1, rest.chars)) is some(start) {
      followed_leads_to(nodes, start, progress, entered, rest.chars)
    }
  }
}

proof fn order_is_ignored(nodes: [KeyedNode], starts: [Position], a: Progress, b: Progress) {
  require is_settled(nodes, starts, a),
    a.is_form == b.is_form,
    is_permutation(a.positions, b.positions)
  claim is_settled(nodes, starts, b)
}

// Branching.

spec fn starts_with_any(key: [Char], chars: [Char]) -> Bool { key.size > 0 and chars.has(key[0]) }

spec fn starting_with(keys: [List<Char>], chars: [Char]) -> Int {
  keys.count(key => starts_with_any(key, chars))
}

proof fn one_more_start(keys: [List<Char>], chars: [Char], char: Char) {
  require not chars.has(char)
  claim starting_with(keys, chars + [char])
    == starting_with(keys, chars) + starting_with(keys, [char])

  if keys.size > 0 { one_more_start(keys[1..], chars, char) }
}

proof fn all_start_with(nodes: [KeyedNode], positions: [Position], chars: [Char]) {
  require are_inside(nodes, positions)
  require every position in positions { chars.has(nodes[position.0].key[position.1]) }
  claim starting_with(rests(nodes, positions), chars) == rests(nodes, positions).size

  prove every rest in rests(nodes, positions) { starts_with_any(rest, chars) } by {
    is_a_rest(nodes, positions, rest)
  }
}

// Whether `moved` is one character on from each of the positions that have `char` next.
spec fn moves_past(
  nodes: [KeyedNode],
  positions: [Position],
  char: Char,
  moved: [Position],
) -> Bool {
  are_inside(nodes, positions)
    and (every from in positions {
      if nodes[from.0].key[from.1] == char {
        any to in moved { to.0 == from.0 and to.1 == from.1 + 1 }
      }
    })
    and every to in moved {
      any from in positions {
        to.0 == from.0 and to.1 == from.1 + 1 and nodes[from.0].key[from.1] == char
      }
    }
}

proof fn rest_of_branch(
  nodes: [KeyedNode],
  positions: [Position],
  char: Char,
  moved: [Position],
  branch: Progress,
  rest: [Char],
) {
  require moves_past(nodes, positions, char, moved), is_settled(nodes, moved, branch)
  claim rests(nodes, positions).has([char] + rest) == with_ending(nodes, branch).has(rest)

  prove every from in positions {
    leads_to(nodes, from.0, from.1, [char] + rest)
      == (nodes[from.0].key[from.1] == char and leads_to(nodes, from.0, from.1 + 1, rest))
  }

  is_a_rest(nodes, positions, [char] + rest)
}

// A branch's rests, and the empty one if a form ends there.
spec fn with_ending(nodes: [KeyedNode], branch: Progress) -> List<List<Char>> {
  if branch.is_form {
    rests(nodes, branch.positions) + [[]]
  } else {
    rests(nodes, branch.positions)
  }
}

proof fn branch_has_its_rests(
  nodes: [KeyedNode],
  positions: [Position],
  char: Char,
  moved: [Position],
  branch: Progress,
) {
  require moves_past(nodes, positions, char, moved), is_settled(nodes, moved, branch)
  require are_inside(nodes, branch.positions)
  claim forms_from(nodes, branch) == starting_with(rests(nodes, positions), [char])

  longer = rests(nodes, positions)
  shorter = with_ending(nodes, branch)
  is_a_rest(nodes, branch.positions, [])
  prove every rest in shorter { longer.has([char] + rest) } by {
    rest_of_branch(nodes, positions, char, moved, branch, rest)
  }

  prove every rest in longer {
    if starts_with_any(rest, [char]) { shorter.has(rest[1..]) }
  } by {
    rest_of_branch(nodes, positions, char, moved, branch, rest[1..])
  }

  as_many_tails(longer, char, shorter)
}

proof fn as_many_tails(keys: [List<Char>], char: Char, tails: [List<Char>]) {
  require keys.all_distinct(key => key), tails.all_distinct(tail => tail)
  require every tail in tails { keys.has([char] + tail) }
  require every key in keys {
    if starts_with_any(key, [char]) { tails.has(key[1..]) }
  }

  claim starting_with(keys, [char]) == tails.size

  chosen = keys.filter(key => starts_with_any(key, [char]))
  whole = tails.map(tail => [char] + tail)
  as_many(chosen, whole)
}

proof fn as_many(a: [List<Char>], b: [List<Char>]) {
  require a.all_distinct(key => key), b.all_distinct(key => key)
  require every key in a { b.has(key) }, every key in b { a.has(key) }
  claim a.size == b.size

  pigeonhole(a, key => key, b)
  pigeonhole(b, key => key, a)
}

// The forms.

proof fn leads_as_graph_spells(graph: Graph, nodes: [KeyedNode], id: Int, key: [Char]) {
  require are_keyed(graph, nodes)
  claim leads_to(nodes, id, 0, key) == spells_key(graph, id, key, exact)
  decreases nodes.size - id

  if 0 <= id < nodes.size and nodes[id].key.size <= key.size {
    rest = key[nodes[id].key.size..]
    prove every next in nodes[id].next {
      if id < next < nodes.size {
        leads_to(nodes, next, 0, rest) == spells_key(graph, next, rest, exact)
      }
    } by {
      leads_as_graph_spells(graph, nodes, next, rest)
    }
  }
}

proof fn rest_is_a_form(
  graph: Graph,
  nodes: [KeyedNode],
  start: Progress,
  forms: [Text],
  key: [Char],
) {
  require are_keyed(graph, nodes), are_forms_of(graph, forms)
  require are_inside(nodes, start.positions), is_settled(nodes, [(0, 0)], start)
  claim rests(nodes, start.positions).has(key)
    == (key.size > 0 and any form in forms { exact.key_of(form) == key })

  is_a_rest(nodes, start.positions, key)
  leads_as_graph_spells(graph, nodes, 0, key)
  keys_of_listed(graph, forms, key, exact)
}

proof fn a_rest_for_each_form(graph: Graph, nodes: [KeyedNode], start: Progress, forms: [Text]) {
  require are_keyed(graph, nodes), are_forms_of(graph, forms)
  require are_inside(nodes, start.positions), is_settled(nodes, [(0, 0)], start)
  claim forms.size == rests(nodes, start.positions).size

  keys = forms.map(form => exact.key_of(form))
  prove every form in forms { rests(nodes, start.positions).has(exact.key_of(form)) } by {
    rest_is_a_form(graph, nodes, start, forms, exact.key_of(form))
  }

  prove every key in rests(nodes, start.positions) { keys.has(key) } by {
    rest_is_a_form(graph, nodes, start, forms, key)
  }

  as_many(keys, rests(nodes, start.positions))
}
