// Builds the graph of an entry's forms from its parts.

import ../syntax/tree { Part }
import ./graph { Graph, Node }
import ./spacing { Spacing }

// The last node of some paths that are being built. Paths that differ in their spacing are kept
// apart, so that each node's text is just what its forms have, spaces included.
data Tip { id: Size, spacing: Spacing }

type Builder { nodes: List<Node> }

pub fn build(parts: [Part]) -> Graph {
  var builder = Builder { nodes: [Node { text: "", next: [] }] }
  _ = builder.add_parts([Tip { id: 0, spacing: :no_space_wanted }], parts)
  Graph.new(builder.nodes)
}

// Continues the paths that end at `from`, and returns their new tips.
fn Builder.add_parts(edit self, from: [Tip], parts: [Part]) -> List<Tip> {
  var tips = copy from
  for part in parts {
    tips = match part {
      :required(text) => @extend(tips, spacing => spacing.write(text))
      :optional(inner) => {
        omitted = @extend(tips, spacing => ("", spacing.omit()))
        included = @add_parts(tips, inner)
        @merge(omitted + included)
      }
      :alternatives(choices) => {
        ends = choices.flat_map(choice => @add_parts(tips, choice))
        @merge(ends)
      }
    }
  }

  tips
}

// Leaves one tip for each spacing, which keeps the graph from growing faster than the entry.
fn Builder.merge(edit self, tips: [Tip]) -> List<Tip> { @extend(tips, spacing => ("", spacing)) }

// Links each tip to a node with the text that `step` gives. Tips share a node where they can.
fn Builder.extend(edit self, tips: [Tip], step: fn(Spacing) -> (Text, Spacing)) -> List<Tip> {
  var added = List<Tip>()
  for tip in tips {
    (text, spacing) = step(tip.spacing)
    same = added.find_where(other => other.spacing == spacing and @nodes[other.id].text == text)
    if same is none {
      added.push(Tip { id: @nodes.size, spacing })
      @nodes.push(Node { text, next: [] })
    }

    @nodes[tip.id].next.push(added[same else { added.size - 1 }].id)
  }

  added
}
