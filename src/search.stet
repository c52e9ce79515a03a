// Finds the paths from one node that fit a pattern.
//
// There can be exponentially many, so the search has two passes. The first takes each step from all
// of the nodes so far at once, and records how each node was reached. Some of the walks that it
// records repeat a node. The second follows those records back from one end, and never repeats a
// node. It can stop at the first path that it finds.

import ./condition { Condition, all_hold }
import ./graph { Graph, Move, NodeNumber }
import ./link_path { LinkPath }
import ./pattern { Pattern, Step }

// A position in a Reach's stops. A stop comes after those that lead to it.
type StopNumber = Size

const origin: StopNumber = 0

// `move` is a position in a Reach's moves.
data Arrival { from: StopNumber, move: Size }

// A node, as it's reached at one place in the pattern. Its gate is the last stop that every walk to
// it passes (its immediate dominator). Gates change no answer. They keep the search from trying
// each of the walks that would have to come back through a bottleneck.
data Stop { node: NodeNumber, gate: StopNumber, arrivals: List<Arrival> }

// One choice of how often to repeat each segment, and the stops that it leads to, in order of their
// nodes.
data Front { repeats: List<Size>, length: Size, stops: List<StopNumber> }

// The walks to one node that have the same repeats, and so the same number of links.
pub type Shape { pub readonly repeats: List<Size>, pub readonly length: Size, end: StopNumber }

// What the first pass found.
pub type Reach {
  stops: List<Stop>,
  seen: Set<NodeNumber>,
  moves: List<Move> = [],
  shapes_by_end: Map<NodeNumber, List<Shape>> = Map(),
}

pub fn Reach.new(graph: Graph, pattern: Pattern, start: NodeNumber) -> Reach {
  var reach = Reach {
    stops: [Stop { node: start, gate: origin, arrivals: [] }],
    seen: Set.of([start]),
  }

  if not reach.meets(graph, pattern.start_conditions, start) { return reach }

  var fronts: List<Front> = [Front { repeats: [], length: 0, stops: [origin] }]
  for index in 0..pattern.segments.size {
    fronts = fronts.flat_map(front => reach.after_segment(graph, pattern, index, front))
  }

  fronts.sort_by(front => (front.length, front.repeats.map(count => -count)))
  for front in fronts {
    for end in front.stops {
      shape = Shape { repeats: copy front.repeats, length: front.length, end }
      reach.shapes_by_end.get_or_insert(reach.stops[end].node, []).push(shape)
    }
  }

  reach
}

// Returns a front for each number of repeats that leads anywhere.
fn Reach.after_segment(
  edit self,
  graph: Graph,
  pattern: Pattern,
  index: Size,
  front: Front,
) -> List<Front> {
  segment = pattern.segments[index]
  tied_count = pattern.tied_to(index).map(earlier => front.repeats[earlier])
  least = tied_count else segment.least
  most = tied_count else segment.most

  var fronts = List<Front>(), reached = front.stops
  for count in 0..=most {
    if count > 0 {
      for step in segment.steps { reached = @after_step(graph, step, reached) }
    }

    // A walk with more links than there are nodes to go to has to repeat one.
    length = front.length + count * segment.steps.size
    if reached.is_empty() or length >= @seen.size { break }
    if count < least { continue }

    stops = reached.filter(stop => @meets(graph, segment.end_conditions, @stops[stop].node))
    if not stops.is_empty() {
      fronts.push(Front { repeats: front.repeats + [count], length, stops })
    }
  }

  fronts
}

// Adds a stop for each node that a step leads to, and returns them in order of their nodes.
fn Reach.after_step(edit self, graph: Graph, step: Step, stops: [StopNumber]) -> List<StopNumber> {
  var moves = step.moves.map(move => graph.canonical(move)).sorted()
  moves.dedup()

  var arrivals_at = Map<NodeNumber, List<Arrival>>()
  for from in stops {
    for position, move in moves {
      for to in graph.neighbors_of(@stops[from].node, move) {
        if @seen.has(to) and @always_passes(from, node => node == to) { continue }
        arrivals_at.get_or_insert(to, []).push(Arrival { from, move: @moves.size + position })
      }
    }
  }

  @moves.append(moves)
  var added = List<StopNumber>()
  for node in arrivals_at.keys().sorted() {
    if not @meets(graph, step.conditions, node) { continue }
    arrivals = replace(edit arrivals_at[node], [])
    added.push(@stops.size)
    @stops.push(Stop { node, gate: @gate_for(arrivals), arrivals })
    @seen.add(node)
  }

  added
}

fn Reach.meets(self, graph: Graph, conditions: [Condition], node: NodeNumber) -> Bool {
  all_hold(conditions, graph, graph.id_of(@stops[origin].node), graph.id_of(node))
}

fn Reach.gate_for(self, arrivals: [Arrival]) -> StopNumber {
  var gate = arrivals[0].from
  for arrival in arrivals {
    var other = arrival.from
    while gate != other {
      if gate > other { gate = @stops[gate].gate } else { other = @stops[other].gate }
    }
  }

  gate
}

// Whether a stop, or one that every walk to it passes, has a node that's sought.
fn Reach.always_passes(self, take stop: StopNumber, is_sought: fn(NodeNumber) -> Bool) -> Bool {
  while not is_sought(@stops[stop].node) {
    if stop == origin { return false }
    stop = @stops[stop].gate
  }

  true
}

// Returns the nodes that a path may end at. Some may have only walks that repeat a node.
pub fn Reach.ends(self) -> List<NodeNumber> { @shapes_by_end.keys() }

// Returns the shapes that a path to this node may have. The shortest come first, and of those, the
// ones that repeat their earlier segments most.
pub fn Reach.shapes_to(self, end: NodeNumber) -> [Shape] {
  shapes = @shapes_by_end.get(end) else return []
  shapes
}

// A stop of the path that's being traced, and how many of its arrivals have been tried.
data Visit { stop: StopNumber, tried: Size = 0 }

// Returns the paths that have a shape, in the order of `LinkPath.comes_before`. With a limit, it
// returns only the first so many.
pub fn Reach.paths(self, graph: Graph, shape: Shape, limit: Size?) -> List<LinkPath> {
  var trail: List<Visit> = [Visit { stop: shape.end }]
  var on_trail = Set.of([@stops[shape.end].node]), found = List<LinkPath>()
  while limit != found.size and edit trail.last() is some(visit) {
    stop = @stops[visit.stop]
    arrival = stop.arrivals.get(visit.tried) else {
      is_whole = visit.stop == origin
      _ = on_trail.swap_remove(stop.node)
      _ = trail.pop()
      if is_whole { found.push(@path_along(graph, trail)) }
      continue
    }

    visit.tried += 1

    // The only way to a stop is from its gate, which is already known to be clear of the trail.
    if stop.arrivals.size > 1 and @always_passes(arrival.from, node => on_trail.has(node)) {
      continue
    }

    on_trail.add(@stops[arrival.from].node)
    trail.push(Visit { stop: arrival.from })
  }

  found
}

fn Reach.path_along(self, graph: Graph, trail: [Visit]) -> LinkPath {
  var nodes: List<Text> = [graph.id_of(@stops[origin].node)], moves = List<Move>()
  for visit in reverse trail {
    stop = @stops[visit.stop]
    moves.push(@moves[stop.arrivals[visit.tried - 1].move])
    nodes.push(graph.id_of(stop.node))
  }

  LinkPath { nodes, moves }
}
