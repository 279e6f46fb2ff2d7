// Looks at every node's disk at once, as no node can, to see who owns each key.
import ./node { Node, Summary, summarize }
import ./routes { NodeId }
import ./span { Span, is_before }

pub data Holding { range: Summary, node: NodeId }

// Returns the ranges in key order. A receiver's copy counts from the moment that it's released.
pub fn holdings(nodes: Map<NodeId, Node>) -> List<Holding> {
  var found = List<Holding>()
  for id, holder in nodes {
    for entry in holder.ranges.by_start.iter() {
      found.push(Holding { range: summarize(entry.value), node: id })
    }

    for move, sent in holder.receiver.copies {
      source = nodes.get(move.from) else panic("a copy comes from a node")
      if source.sender.verdict(move) == :released {
        found.push(Holding { range: summarize(sent), node: id })
      }
    }
  }

  found.sort_with((a, b) => a.range.span.start < b.range.span.start)
  found
}

pub fn every_key_has_one_range(nodes: Map<NodeId, Node>) -> Bool {
  tiles(holdings(nodes).map(holding => holding.range.span))
}

// Whether these spans, in this order, cover the key space with no gap or overlap.
fn tiles(spans: [Span]) -> Bool {
  claim if result {
    every key: Text { spans.count(span => span.has(key)) == 1 }
  }

  var reached: Text? = ""
  for index, next in spans {
    invariant every key: Text {
      spans[..index].count(span => span.has(key)) == if is_before(key, reached) { 1 } else { 0 }
    }

    if reached != next.start or next.is_empty() { return false }
    reached = next.end
  }

  reached is none
}

test "the audit notices a gap, an overlap and a missing end" {
  low = Span { end: "m" }
  high = Span { start: "m" }
  expect tiles([Span {}]) and tiles([low, high])
  expect not tiles([]) and not tiles([low]) and not tiles([high])
  expect not tiles([low, Span { start: "n" }]) and not tiles([low, Span { start: "l" }])
  expect not tiles([low, high, high])
}
