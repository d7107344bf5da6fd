// Builds the graph of an entry's forms from its parts.

part proofs/builder

import ../syntax/chars { chars_of }
import ../syntax/tree { Part }
import ./gaps { Gap, gap_for, gap_of }
import ./graph { AnyText, Graph, Node }
import ./readings { Symbol, after_part, after_parts, followed_by, readings, symbols_of }
import ./spacing { Draft, Spacing, drafts_join, form_of }

// The last node of some paths that are being built. Paths that differ in their spacing are kept
// apart, so that each node's text is just what its forms have, spaces included.
data Tip { id: Size, spacing: Spacing }

// Merging leaves one tip for each spacing, which keeps the graph from growing faster than the
// entry.
type Step = write(Str) | omit(Gap) | merge

type Builder { nodes: List<Node> }

// The readings that some tips' paths spell.
type Readings = ProofOnly<List<List<Symbol>>>

pub fn build(parts: [Part]) -> Graph {
  claim is_graph_of(result, parts)

  var builder = Builder { nodes: [Node { text: "", next: [] }] }
  start = [Tip { id: 0, spacing: :no_space_wanted }]
  ends = builder.add_parts(start, parts, proof_only([[]]))
  graph = Graph.new(builder.nodes)
  proof ends_are_forms(graph, ends, parts)
  graph
}

// Continues the paths that end at `from`, and returns their new tips.
fn Builder.add_parts(edit self, from: [Tip], parts: [Part], read: Readings) -> List<Tip> {
  proved require is_valid(@nodes), spell(@nodes, from, read)
  claim advances(old @nodes, from, @nodes, result)
  claim spell(@nodes, result, after_parts(read, parts, parts.size))
  claim if are_ends(old @nodes, from) { are_ends(@nodes, result) }

  var tips = copy from
  for done, part in parts {
    // The paths to the tips spell the readings of the parts so far.
    invariant spell(@nodes, tips, after_parts(read, parts, done))

    tips = @add_part(tips, part, proof_only(after_parts(read, parts, done)))
  }

  tips
}

fn Builder.add_part(edit self, from: [Tip], part: Part, read: Readings) -> List<Tip> {
  proved require is_valid(@nodes), spell(@nodes, from, read)
  claim advances(old @nodes, from, @nodes, result) and are_ends(@nodes, result)
  claim spell(@nodes, result, after_part(read, part))

  ends = match part {
    :required(text) => return @extend(from, :write(text), read)
    :optional(inner) => @add_optional(from, inner, read)
    :alternatives(choices) => @add_choices(from, choices, read)
  }

  @extend(ends, :merge, proof_only(after_part(read, part)))
}

fn Builder.add_optional(edit self, from: [Tip], inner: [Part], read: Readings) -> List<Tip> {
  proved require is_valid(@nodes), spell(@nodes, from, read)
  claim advances(old @nodes, from, @nodes, result)
  claim spell(
    @nodes,
    result,
    followed_by(read, [:gap(gap_of(inner))]) + after_parts(read, inner, inner.size),
  )

  omitted = @extend(from, :omit(gap_for(inner)), read)
  proof still_spell(old @nodes, @nodes, from, read)
  included = @add_parts(from, inner, read)
  omitted + included
}

fn Builder.add_choices(edit self, from: [Tip], choices: [List<Part>], read: Readings) -> List<Tip> {
  require not choices.is_empty()
  proved require is_valid(@nodes), spell(@nodes, from, read)
  claim advances(old @nodes, from, @nodes, result)
  claim spell(@nodes, result, choices.flat_map(choice => after_parts(read, choice, choice.size)))

  var ends = List<Tip>()
  for done, choice in choices {
    spec so_far = choices[..done].flat_map(each => after_parts(read, each, each.size))

    invariant if done == 0 {
      @nodes == old @nodes and ends.is_empty()
    } else {
      advances(old @nodes, from, @nodes, ends)
    }

    invariant spell(@nodes, ends, so_far)

    proof still_spell(old @nodes, @nodes, from, read)
    tips = @add_parts(from, choice, read)
    ends.append(tips)
  }

  ends
}

// Links each tip to a node with the text that `step` adds. Tips share a node where they can.
fn Builder.extend(edit self, tips: [Tip], step: Step, read: Readings) -> List<Tip> {
  proved require is_valid(@nodes), spell(@nodes, tips, read)
  claim advances(old @nodes, tips, @nodes, result) and are_ends(@nodes, result)
  claim spell(@nodes, result, followed_by(read, step.symbols()))

  var added = List<Tip>()
  for done, tip in tips {
    // Each tip so far has a link to a new node that continues it, and there are no other new links.
    invariant are_linked(old @nodes, tips[..done], step.symbols(), @nodes, added)

    spec before = @nodes
    spec added_before = added
    (text, spacing) = step.apply(tip.spacing)
    same = added.find_where(other => other.spacing == spacing and @nodes[other.id].text == text)
    if same is none {
      added.push(Tip { id: @nodes.size, spacing })
      @nodes.push(Node { text, next: [] })
    }

    next = added[same else { added.size - 1 }]
    @nodes[tip.id].next.push(next.id)
    proof one_more_link(
      old @nodes,
      tips[..done],
      step.symbols(),
      before,
      added_before,
      tip,
      next,
      @nodes,
      added,
    )
  }

  proof linked_tips_spell(old @nodes, tips, step.symbols(), @nodes, added, read)
  added
}

fn Step.apply(self, spacing: Spacing) -> (Text, Spacing) {
  claim spacing.draft(@symbols()) == Draft { text: result.0.bytes, spacing: result.1 }

  match self {
    :write(text) => spacing.write(text)
    :omit(gap) => ("", spacing.omit(gap))
    :merge => ("", spacing)
  }
}

// Whether the graph's paths spell just the forms that the parts' readings make.
pub spec fn is_graph_of(graph: Graph, parts: [Part]) -> Bool {
  (every reading in readings(parts) { graph.spells(0, form_of(reading)) }) and every text: AnyText {
    if graph.spells(0, text.bytes) {
      any reading in readings(parts) { form_of(reading) == text.bytes }
    }
  }
}
