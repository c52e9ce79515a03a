// Why no path leaves its region.

part of region

spec fn has_moves(moves: [Move], graph: Graph, pattern: Pattern) -> Bool {
  every segment in pattern.segments {
    every step in segment.steps {
      every move in step.moves { moves.has(graph.canonical(move)) }
    }
  }
}

// Each node that the moves lead to from this one is in the set, or is avoided.
spec fn has_left(
  nodes: Set<NodeNumber>,
  graph: Graph,
  avoided: Avoided,
  moves: [Move],
  from: NodeNumber,
) -> Bool {
  every move in moves {
    every to in graph.neighbors_of(from, move) { nodes.has(to) or avoided.has(to) }
  }
}

// The path's nodes are in the set, as far as node `last`.
spec fn are_among(nodes: Set<NodeNumber>, graph: Graph, path: LinkPath, last: Int) -> Bool {
  last < path.nodes.size and every at in 0..=last {
    graph.number_of(path.nodes[at]) is some(node) and nodes.has(node)
  }
}

// The path's first so many links are each one of the moves.
spec fn takes_only(moves: [Move], graph: Graph, path: LinkPath, links: Int) -> Bool {
  every at in 0..links {
    path.moves.get(at) is some(move) and moves.has(move) and graph.canonical(move) == move
  }
}

proof fn moves_are_known(
  graph: Graph,
  pattern: Pattern,
  moves: [Move],
  path: LinkPath,
  repeats: [Size],
  count: Int,
) {
  decreases count
  require has_moves(moves, graph, pattern), pattern.describes(graph, path, repeats)
  require 0 <= count <= pattern.segments.size

  claim takes_only(moves, graph, path, links_before(pattern.segments, repeats, count))

  if count > 0 {
    moves_are_known(graph, pattern, moves, path, repeats, count - 1)
    rounds_are_known(
      graph,
      pattern,
      moves,
      path,
      count - 1,
      links_before(pattern.segments, repeats, count - 1),
      repeats[count - 1],
    )
  }
}

proof fn rounds_are_known(
  graph: Graph,
  pattern: Pattern,
  moves: [Move],
  path: LinkPath,
  index: Int,
  at: Int,
  rounds: Int,
) {
  decreases rounds
  require has_moves(moves, graph, pattern), 0 <= index < pattern.segments.size, at >= 0, rounds >= 0

  spec segment = pattern.segments[index]

  require takes_only(moves, graph, path, at), segment.goes_round(graph, path, at, rounds)

  claim takes_only(moves, graph, path, at + segment.links(rounds))

  if rounds > 0 {
    rounds_are_known(graph, pattern, moves, path, index, at, rounds - 1)
  }
}

proof fn path_stays(
  nodes: Set<NodeNumber>,
  graph: Graph,
  avoided: Avoided,
  moves: [Move],
  path: LinkPath,
  last: Int,
) {
  decreases last
  require path.is_in(graph), avoided.misses(graph, path), 0 <= last <= path.moves.size
  require takes_only(moves, graph, path, last), are_among(nodes, graph, path, 0)
  require every node in nodes { has_left(nodes, graph, avoided, moves, node) }

  claim are_among(nodes, graph, path, last)

  if last > 0 {
    path_stays(nodes, graph, avoided, moves, path, last - 1)
    if graph.number_of(path.nodes[last - 1]) is some(from)
        and graph.number_of(path.nodes[last]) is some(to) {
      prove graph.neighbors_of(from, path.moves[last - 1]).has(to)
    }
  }
}
