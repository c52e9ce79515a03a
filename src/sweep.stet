// Finds the first path to each node in one pass, for a pattern that's a single step, repeated from
// 0 or 1 times up.
//
// A shortest walk by that step repeats no node, and fits the pattern if any path to its end does.
// So a breadth-first search only has to reach each node once, whatever the upper bound is.
//
// The claims say that no end is missed, or reached by more links than it needs. That the paths are
// real is checked where they're used, and that each is the first is only tested.

part sweep_proofs

import ./avoided { Avoided }
import ./condition { all_hold, passes_all }
import ./graph { Graph, Move, NodeNumber }
import ./link_path { LinkPath }
import ./pattern { Pattern, Step, is_match, links_before, takes_steps }
import ./search { canonical_moves }

// `move` is a position in a Sweep's moves, and `length` is the number of links from the start.
data Arrival { from: NodeNumber, move: Size, length: Size }

// How each node was first reached, which is none for the start.
type Arrivals = Map<NodeNumber, Arrival?>

pub type Sweep { moves: List<Move>, arrivals: Arrivals }

pub fn can_sweep(pattern: Pattern) -> Bool {
  pattern.segments is [segment] and segment.steps.size == 1 and segment.least <= 1
}

// With a goal, it goes no further than that node.
pub fn Sweep.new(
  graph: Graph,
  pattern: Pattern,
  avoided: Avoided,
  start: NodeNumber,
  goal: NodeNumber?,
) -> Sweep {
  proved require can_sweep(pattern)

  claim every end: NodeNumber {
    if goal is none or goal == end { result.covers(graph, pattern, avoided, start, end) }
  }

  segment = pattern.segments[0]
  step = segment.steps[0]
  moves = canonical_moves(graph, step)
  var arrivals: Arrivals = Map()
  start_id = graph.id_of(start)
  if not all_hold(pattern.start_conditions, graph, start_id, start_id) {
    return Sweep { moves, arrivals }
  }

  arrivals[start] = none
  var newest: List<NodeNumber> = [start], length: Size = 0
  while length < segment.most and not newest.is_empty() {
    invariant every node, _ in arrivals {
      newest.has(node) or has_left(arrivals, graph, avoided, start_id, step, node)
    }

    invariant has_walks(arrivals, graph, avoided, start_id, step, length)
      and are_within(arrivals, length)

    if goal is some(node) and arrivals.has(node) { break }

    // A node keeps its first arrival, so this order gives that of `LinkPath.comes_before`.
    newest.sort()
    spec before = arrivals
    newest = step_from(edit arrivals, graph, avoided, start_id, step, moves, newest, length + 1)
    proof walks_go_on(before, arrivals, graph, avoided, start_id, step, length)
    length += 1
  }

  prove if newest.is_empty() {
    has_walks(arrivals, graph, avoided, start_id, step, segment.most)
  } by {
    no_walk_escapes(arrivals, graph, avoided, start_id, step, length, segment.most)
  }

  proof matches_are_walks(graph, pattern, start, start_id)
  Sweep { moves, arrivals }
}

// Takes the step from each of the nodes, and returns those that it's the first to reach.
fn step_from(
  edit arrivals: Arrivals,
  graph: Graph,
  avoided: Avoided,
  start: Str,
  step: Step,
  moves: [Move],
  nodes: [NodeNumber],
  length: Size,
) -> List<NodeNumber> {
  proved require every move in step.moves { moves.has(graph.canonical(move)) }

  claim has_added(old arrivals, arrivals, result, length)
  claim every from in nodes { has_left(arrivals, graph, avoided, start, step, from) }

  var reached = List<NodeNumber>()
  for at, from in nodes {
    invariant has_added(old arrivals, arrivals, reached, length)
    invariant every done in nodes[..at] { has_left(arrivals, graph, avoided, start, step, done) }

    spec before = arrivals
    for position, move in moves {
      invariant has_added(old arrivals, arrivals, reached, length)
      invariant every node, _ in before { arrivals.has(node) }
      invariant every done in moves[..position] {
        has_reached(arrivals, graph, avoided, start, step, graph.neighbors_of(from, done))
      }

      spec earlier = arrivals
      neighbors = graph.neighbors_of(from, move)
      for index, to in neighbors {
        invariant has_added(old arrivals, arrivals, reached, length)
        invariant every node, _ in earlier { arrivals.has(node) }
        invariant has_reached(arrivals, graph, avoided, start, step, neighbors[..index])

        if arrivals.has(to) or avoided.has(to) { continue }
        if all_hold(step.conditions, graph, start, graph.id_of(to)) {
          arrivals[to] = Arrival { from, move: position, length }
          reached.push(to)
        }
      }
    }
  }

  reached
}

// Returns the nodes that a path may end at.
pub fn Sweep.ends(self) -> List<NodeNumber> { @arrivals.keys() }

// Returns the number of links by which a node was first reached, or none if it wasn't.
pub fn Sweep.length_to(self, end: NodeNumber) -> Size? { (try @arrivals.get(end))?.length else 0 }

// Returns the first path to a node that fits the sweep's pattern.
pub fn Sweep.path_to(
  self,
  graph: Graph,
  pattern: Pattern,
  start: NodeNumber,
  end: NodeNumber,
) -> LinkPath? {
  proved require can_sweep(pattern)

  claim every avoided: Avoided {
    if @covers(graph, pattern, avoided, start, end) {
      result is not none or not has_match(graph, pattern, avoided, start, end)
    }
  }

  segment = pattern.segments[0]
  if not @arrivals.has(end) or (end == start and segment.least > 0) { return none }
  if not all_hold(segment.end_conditions, graph, graph.id_of(start), graph.id_of(end)) {
    return none
  }

  var nodes: List<Text> = [graph.id_of(end)], moves = List<Move>(), node = end
  while @arrivals[node] is some(arrival) {
    node = arrival.from
    nodes.push(graph.id_of(node))
    moves.push(@moves[arrival.move])
  }

  nodes.reverse()
  moves.reverse()
  LinkPath { nodes, moves }
}

// If a path that fits the pattern and isn't avoided ends at this node, the sweep has reached it by
// no more links.
pub spec fn Sweep.covers(
  self,
  graph: Graph,
  pattern: Pattern,
  avoided: Avoided,
  start: NodeNumber,
  end: NodeNumber,
) -> Bool {
  every path: LinkPath {
    every repeats: List<Size> {
      if is_match(graph, pattern, start, path, repeats)
          and avoided.misses(graph, path)
          and graph.number_of(path.nodes[path.moves.size]) == end {
        @length_to(end) is some(length) and length <= path.moves.size
      }
    }
  }
}

pub spec fn has_match(
  graph: Graph,
  pattern: Pattern,
  avoided: Avoided,
  start: NodeNumber,
  end: NodeNumber,
) -> Bool {
  any path: LinkPath {
    graph.number_of(path.nodes[path.moves.size]) == end
      and avoided.misses(graph, path)
      and any repeats: List<Size> { is_match(graph, pattern, start, path, repeats) }
  }
}
