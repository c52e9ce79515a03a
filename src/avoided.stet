// The nodes that one query keeps out of its answer.

import ./graph { Graph, NodeNumber }
import ./link_path { LinkPath }

pub type Avoided { nodes: Set<NodeNumber> }

// The start is never avoided, so one list serves whoever is asking.
pub fn Avoided.new(nodes: [NodeNumber], start: NodeNumber) -> Avoided {
  Avoided { nodes: Set.of(nodes.filter(node => node != start)) }
}

pub fn Avoided.nothing() -> Avoided { Avoided { nodes: Set() } }

pub fn Avoided.is_empty(self) -> Bool { @nodes.is_empty() }

pub fn Avoided.has(self, node: NodeNumber) -> Bool { @nodes.has(node) }

// Whether a path stays clear of these nodes.
pub fn Avoided.permits(self, graph: Graph, path: LinkPath) -> Bool {
  @is_empty() or not path.nodes.any(id => graph.number_of(id) is some(node) and @has(node))
}
