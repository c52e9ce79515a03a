// A path through a graph.

import ./graph { Graph, Move }

// moves[i] leads from nodes[i] to nodes[i + 1].
pub data LinkPath { nodes: List<Text>, moves: List<Move> } where nodes.size == moves.size + 1

// Each arrow points the way that its link does, as in "ann -parent-> bob <-parent- cat".
LinkPath is Shown {
  fn text(self) -> Text {
    var text = @nodes[0]
    for at, move in @moves {
      text.add(if move.is_backward { " <-{move.kind}- " } else { " -{move.kind}-> " })
      text.add(@nodes[at + 1])
    }

    text
  }
}

pub fn LinkPath.start(self) -> Str {
  claim @nodes.first() == result

  @nodes[0]
}

pub fn LinkPath.end(self) -> Str {
  claim @nodes.last() == result

  @nodes[@moves.size]
}

// Each move follows one of the graph's links, and no node is visited twice.
internal spec fn LinkPath.is_in(self, graph: Graph) -> Bool {
  @is_simple() and every at, move in @moves { graph.joins(@nodes[at], move, @nodes[at + 1]) }
}

internal spec fn LinkPath.is_simple(self) -> Bool {
  every later in 0..@nodes.size {
    every earlier in 0..later { @nodes[earlier] != @nodes[later] }
  }
}

internal fn LinkPath.is_real(self, graph: Graph) -> Bool {
  claim result == @is_in(graph)

  var visited = Set<Text>()
  for at, node in @nodes {
    invariant every id: Text { visited.has(id) == @nodes[..at].has(id) }

    if visited.has(node) { return false }
    if at > 0 and not graph.leads(@nodes[at - 1], @moves[at - 1], node) { return false }
    visited.add(node)
  }

  true
}

// Orders the paths to one node. A shorter path comes first, and otherwise they're compared from
// their ends, which is the order that a search finds them in.
internal fn LinkPath.comes_before(self, other: LinkPath) -> Bool {
  claim if @moves.size != other.moves.size { result == (@moves.size < other.moves.size) }

  if @moves.size != other.moves.size { return @moves.size < other.moves.size }
  for at, move in reverse @moves {
    if @nodes[at] != other.nodes[at] { return @nodes[at] < other.nodes[at] }
    if move != other.moves[at] { return move < other.moves[at] }
  }

  false
}
