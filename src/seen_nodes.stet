// Counts the nodes that a search has reached by each segment of its pattern or an earlier one. A
// walk that's in that segment and has passed more nodes than that has repeated one.
//
// A single count would let a wide segment keep an earlier one going round a small cycle.

import ./graph { NodeNumber }

pub type SeenNodes { earliest: Map<NodeNumber, Size> = Map(), counts: List<Size> }
  claim every segment, count in @counts {
    count == @earliest.values().count(first => first <= segment)
  }

pub fn SeenNodes.new(segments: Size) -> SeenNodes { SeenNodes { counts: List.filled(segments, 0) } }

// The node was reached by this segment or an earlier one.
pub spec fn SeenNodes.has(self, node: NodeNumber, segment: Int) -> Bool {
  @earliest.get(node) is some(first) and first <= segment
}

pub spec fn SeenNodes.by(self, segment: Int) -> [NodeNumber] {
  claim every node: NodeNumber {
    if @has(node, segment) { result.has(node) }
  }

  @earliest.entry_list().filter(entry => entry.value <= segment).map(entry => entry.key)
}

pub fn SeenNodes.count(self, segment: Size) -> Size {
  claim result == @by(segment).size

  @counts[segment]
}

pub fn SeenNodes.add(edit self, node: NodeNumber, segment: Size) {
  claim @has(node, segment)
  claim every other: NodeNumber {
    every at: Size {
      if (old self).has(other, at) { @has(other, at) }
    }
  }

  first = @earliest.get(node)
  if first is some(known) and known <= segment { return }
  for later, edit count in @counts {
    if segment <= later and (first is none or first is some(known) and later < known) { count += 1 }
  }

  @earliest[node] = segment
}
