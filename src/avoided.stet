// The nodes that one query keeps out of its answer.

import ./graph { Graph, NodeNumber }
import ./link_path { LinkPath }

pub type Avoided { nodes: Set<NodeNumber> }

// The start is never avoided, so one list serves whoever is asking.
pub fn Avoided.new(nodes: [NodeNumber], start: NodeNumber) -> Avoided {
  claim every node: NodeNumber { result.has(node) == (nodes.has(node) and node != start) }

  Avoided { nodes: Set.of(nodes.filter(node => node != start)) }
}

pub fn Avoided.nothing() -> Avoided {
  claim every graph: Graph {
    every path: LinkPath { result.misses(graph, path) }
  }

  Avoided { nodes: Set() }
}

pub fn Avoided.is_empty(self) -> Bool { @nodes.is_empty() }

pub fn Avoided.has(self, node: NodeNumber) -> Bool { @nodes.has(node) }

// What it means for a path to stay clear of these nodes.
pub spec fn Avoided.misses(self, graph: Graph, path: LinkPath) -> Bool {
  opaque

  every id in path.nodes { not (graph.number_of(id) is some(node) and @has(node)) }
}

pub fn Avoided.permits(self, graph: Graph, path: LinkPath) -> Bool {
  claim result == @misses(graph, path)

  @is_empty() or not path.nodes.any(id => graph.number_of(id) is some(node) and @has(node))
}
