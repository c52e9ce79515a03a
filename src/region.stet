// The part of a graph that a search could get to, going by just the moves in its pattern.

import ./avoided { Avoided }
import ./graph { Graph, Move, NodeNumber }
import ./link_path { LinkPath }
import ./pattern { Pattern }

pub type Region = just(Set<NodeNumber>) | all_but(Avoided)

// Returns none as soon as it has seen more than so many links, into its nodes and out of them.
pub fn Region.within(
  graph: Graph,
  pattern: Pattern,
  avoided: Avoided,
  start: NodeNumber,
  most_links: Size,
) -> Region? {
  moves = moves_of(graph, pattern)
  both_ways = Set.of(moves + moves.map(move => graph.reversed(move))).keys()
  var nodes = Set.of([start]), waiting: List<NodeNumber> = [start], links: Size = 0
  while waiting.pop() is some(node) {
    links += both_ways.sum(move => graph.neighbors_of(node, move).size)
    if links > most_links { return none }

    for move in moves {
      for to in graph.neighbors_of(node, move) {
        if nodes.has(to) or avoided.has(to) { continue }
        nodes.add(to)
        waiting.push(to)
      }
    }
  }

  :just(nodes)
}

pub fn Region.has(self, node: NodeNumber) -> Bool {
  match self {
    :just(nodes) => nodes.has(node)
    :all_but(avoided) => not avoided.has(node)
  }
}

// What it means for a path to stay in the region.
pub spec fn Region.has_path(self, graph: Graph, path: LinkPath) -> Bool {
  every id in path.nodes {
    if graph.number_of(id) is some(node) { @has(node) }
  }
}

fn moves_of(graph: Graph, pattern: Pattern) -> List<Move> {
  written = pattern.segments.flat_map(segment => segment.steps.flat_map(step => step.moves))
  Set.of(written.map(move => graph.canonical(move))).keys()
}
