// Counts a graph's forms without listing them. Several paths can spell the same form, so this
// counts prefixes instead, a character of their exact keys at a time. Prefixes that can go on in
// the same ways are counted together.

part proofs/counting

import ./folding { exact }
import ./graph { Graph }
import ./listing { are_forms_of }
import ./matching { keys_of_listed, spells_key }

pub data TooManyForms { limit: Int }

TooManyForms is Shown {
  fn text(self) -> Text { "the entry has more forms than the limit, which is {@limit}" }
}

data KeyedNode { key: List<Char>, next: [Size] }

// A node's id, and the index of the character of its key that a path spells next.
type Position = (Size, Size)

// Where the paths that spell a prefix have got to. `positions` is sorted, so it can be a key.
data Progress { positions: List<Position>, is_form: Bool }

// How many prefixes of one size have got to each list of positions.
type Prefixes = Map<List<Position>, Int>

// What has been counted so far. Each prefix leads to a form of its own, so `at_least` has those
// too.
data Tally { forms: Int, at_least: Int, prefixes: Prefixes }

pub fn count(graph: Graph, limit: Int) -> Int fails TooManyForms {
  claim every listed: List<Text> {
    if are_forms_of(graph, listed) {
      if succeeds { result == listed.size and result <= max(limit, 0) } else { listed.size > limit }
    }
  }

  nodes = graph.nodes.map(node => KeyedNode { key: exact.key(node.text), next: node.next })
  start = settle(nodes, [(0, 0)])
  spec total = rests(nodes, start.positions).size
  prove every listed: List<Text> {
    if are_forms_of(graph, listed) { listed.size == total }
  } by {
    a_rest_for_each_form(graph, nodes, start, listed)
  }

  var forms = 0, prefixes = Prefixes()
  prefixes[start.positions] = 1
  while not prefixes.is_empty() {
    invariant forms + forms_ahead(nodes, prefixes.entry_list()) == total

    longer = lengthen(nodes, prefixes, forms, limit)
    forms = longer.forms
    prefixes = take longer.prefixes
  }

  forms
}

// Adds a character to each prefix in every way that it can, and counts the forms that this ends.
fn lengthen(nodes: [KeyedNode], prefixes: Prefixes, forms: Int, limit: Int) -> Tally
    fails TooManyForms {
  proved require links_forward(nodes), are_under_way(nodes, prefixes), 0 <= forms <= max(limit, 0)
  spec total = forms + forms_ahead(nodes, prefixes.entry_list())
  claim if succeeds {
    result.is_sound(nodes, limit) and result.total(nodes) == total
  }

  claim if fails { total > limit }

  var tally = Tally { forms, at_least: forms, prefixes: Prefixes() }
  for positions, ways in prefixes {
    invariant tally.total(nodes) + forms_ahead(nodes, _rest.entry_list()) == total

    tally.add_all(nodes, branches(nodes, positions), ways, limit)
  }

  tally
}

fn Tally.add_all(
  edit self,
  nodes: [KeyedNode],
  take branches: List<Progress>,
  ways: Int,
  limit: Int,
) fails TooManyForms {
  proved require @is_sound(nodes, limit), ways > 0, links_forward(nodes)
  proved require every branch in branches { are_inside(nodes, branch.positions) }
  spec total =
    (old self).total(nodes) + ways * (old branches).sum(branch => forms_from(nodes, branch))
  claim if succeeds { @is_sound(nodes, limit) and @total(nodes) == total }
  claim if fails { total > limit }

  for done, branch in branches {
    invariant @total(nodes) + ways * branches[done..].sum(each => forms_from(nodes, each)) == total

    @add(nodes, branch, ways, limit)
  }
}

fn Tally.add(edit self, nodes: [KeyedNode], branch: Progress, ways: Int, limit: Int)
    fails TooManyForms {
  proved require @is_sound(nodes, limit),
    ways > 0,
    links_forward(nodes),
    are_inside(nodes, branch.positions)
  spec total = (old self).total(nodes) + ways * forms_from(nodes, branch)
  claim if succeeds { @is_sound(nodes, limit) and @total(nodes) == total }
  claim if fails { total > limit }

  proof has_a_rest(nodes, branch.positions)
  if branch.is_form {
    @at_least = add_within(limit, @at_least, ways)
    @forms += ways
  }

  if not branch.positions.is_empty() {
    @at_least = add_within(limit, @at_least, ways)
    @prefixes.get_or_insert(branch.positions, 0) += ways
  }
}

fn add_within(limit: Int, a: Int, b: Int) -> Int fails TooManyForms {
  if a.checked_add(b) is some(sum) and sum <= limit { return sum }
  fail TooManyForms { limit }
}

// Returns where the paths get to, for each character that can come next.
fn branches(nodes: [KeyedNode], positions: [Position]) -> List<Progress> {
  proved require links_forward(nodes), are_inside(nodes, positions)
  claim every branch in result { are_inside(nodes, branch.positions) }
  claim result.sum(branch => forms_from(nodes, branch)) == rests(nodes, positions).size

  groups = positions.group_by(((id, at)) => nodes[id].key[at])
  var found = List<Progress>()
  spec var chars = List<Char>()
  for char, same_char in groups {
    invariant every branch in found { are_inside(nodes, branch.positions) }
    invariant every each: Char {
      chars.has(each) == (groups.has(each) and not _rest.has(each))
    }

    invariant found.sum(branch => forms_from(nodes, branch))
      == starting_with(rests(nodes, positions), chars)

    moved = same_char.map(((id, at)) => (id, Size(at + 1)))
    spec starts = moved
    prove moves_past(nodes, positions, char, starts)
    branch = settle(nodes, moved)
    proof branch_has_its_rests(nodes, positions, char, starts, branch)
    proof one_more_start(rests(nodes, positions), chars, char)
    found.push(branch)
    spec chars = chars + [char]
  }

  proof all_start_with(nodes, positions, chars)
  found
}

// Follows the links from each position that's at the end of its node's key.
fn settle(nodes: [KeyedNode], take pending: List<Position>) -> Progress {
  proved require links_forward(nodes), are_in_range(nodes, pending)
  claim are_inside(nodes, result.positions) and is_settled(nodes, old pending, result)

  spec starts = pending
  var progress = Progress { positions: [], is_form: false }, entered = Set<Size>()
  while pending.pop() is some((id, at)) {
    invariant are_in_range(nodes, pending) and are_inside(nodes, progress.positions)
    invariant every position in pending { is_within(nodes, position, starts) }
    invariant every position in progress.positions { is_within(nodes, position, starts) }
    invariant if progress.is_form { any_leads_to(nodes, starts, []) }
    invariant every start in starts {
      pending.has(start) or is_followed(nodes, start, progress, entered)
    }

    invariant every next in entered {
      pending.has((next, 0)) or is_followed(nodes, (next, 0), progress, entered)
    }

    node = nodes[id]
    if at < node.key.size {
      progress.positions.push((id, at))
      continue
    }

    proof links_stay_within(nodes, id, at, starts)
    if node.next.is_empty() { progress.is_form = true }
    enter(edit pending, edit entered, node.next)
  }

  spec unsorted = progress
  proof followed_is_settled(nodes, starts, progress, entered)
  progress.positions.sort()
  proof order_is_ignored(nodes, starts, unsorted, progress)
  progress
}

fn enter(edit pending: List<Position>, edit entered: Set<Size>, ids: [Size]) {
  claim every id: Size { entered.has(id) == ((old entered).has(id) or ids.has(id)) }
  claim every position in old pending { pending.has(position) }
  claim every id in ids { (old entered).has(id) or pending.has((id, 0)) }
  claim every position in pending {
    (old pending).has(position) or (position.1 == 0 and ids.has(position.0))
  }

  for id in ids {
    if entered.add(id) { pending.push((id, 0)) }
  }
}
