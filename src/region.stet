// The part of a graph that a search could get to, going by just the moves in its pattern.
//
// It's the first step in noticing a cut-off end, which search_dead_ends.stet describes.

part region_proofs

import ./avoided { Avoided }
import ./graph { Graph, Move, NodeNumber }
import ./link_path { LinkPath }
import ./pattern { Pattern, is_match, links_before, takes_steps }

pub type Region = just(Set<NodeNumber>) | all_but(Avoided)

// Returns none as soon as it has seen more than so many links, into its nodes and out of them.
pub fn Region.within(
  graph: Graph,
  pattern: Pattern,
  avoided: Avoided,
  start: NodeNumber,
  most_links: Size,
) -> Region? {
  claim if result is some(region) { region.has_matches(graph, pattern, avoided, start) }

  moves = moves_of(graph, pattern)
  both_ways = Set.of(moves + moves.map(move => graph.reversed(move))).keys()
  var nodes = Set.of([start]), waiting: List<NodeNumber> = [start], links: Size = 0
  while waiting.pop() is some(node) {
    invariant nodes.has(start) and every known in nodes {
      waiting.has(known) or has_left(nodes, graph, avoided, moves, known)
    }

    links += both_ways.sum(move => graph.neighbors_of(node, move).size)
    if links > most_links { return none }

    for at, move in moves {
      invariant nodes.has(start) and has_left(nodes, graph, avoided, moves[..at], node)
      invariant every known in nodes {
        known == node or waiting.has(known) or has_left(nodes, graph, avoided, moves, known)
      }

      add_new(edit nodes, edit waiting, graph.neighbors_of(node, move), avoided)
    }
  }

  prove every path: LinkPath {
    every repeats: List<Size> {
      if is_match(graph, pattern, start, path, repeats) and avoided.misses(graph, path) {
        are_among(nodes, graph, path, path.moves.size)
      }
    }
  } by {
    moves_are_known(graph, pattern, moves, path, repeats, pattern.segments.size)
    path_stays(nodes, graph, avoided, moves, path, path.moves.size)
  }

  :just(nodes)
}

fn add_new(
  edit nodes: Set<NodeNumber>,
  edit waiting: List<NodeNumber>,
  found: [NodeNumber],
  avoided: Avoided,
) {
  claim every node: NodeNumber {
    nodes.has(node) == ((old nodes).has(node) or (found.has(node) and not avoided.has(node)))
      and if (old waiting).has(node) or (nodes.has(node) and not (old nodes).has(node)) {
        waiting.has(node)
      }
  }

  for node in found {
    if nodes.has(node) or avoided.has(node) { continue }
    nodes.add(node)
    waiting.push(node)
  }
}

pub fn Region.has(self, node: NodeNumber) -> Bool {
  match self {
    :just(nodes) => nodes.has(node)
    :all_but(avoided) => not avoided.has(node)
  }
}

// What it means for a path to stay in the region.
pub spec fn Region.has_path(self, graph: Graph, path: LinkPath) -> Bool {
  every id in path.nodes {
    if graph.number_of(id) is some(node) { @has(node) }
  }
}

// Each path from `start` that fits the pattern and isn't avoided stays in the region.
pub spec fn Region.has_matches(
  self,
  graph: Graph,
  pattern: Pattern,
  avoided: Avoided,
  start: NodeNumber,
) -> Bool {
  every path: LinkPath {
    every repeats: List<Size> {
      if is_match(graph, pattern, start, path, repeats) and avoided.misses(graph, path) {
        @has_path(graph, path)
      }
    }
  }
}

fn moves_of(graph: Graph, pattern: Pattern) -> List<Move> {
  claim has_moves(result, graph, pattern)

  written = pattern.segments.flat_map(segment => segment.steps.flat_map(step => step.moves))
  Set.of(written.map(move => graph.canonical(move))).keys()
}
