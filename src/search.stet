// Finds the paths from one node that fit a pattern.
//
// There can be exponentially many, so the search has two passes. The first goes forward a whole
// layer of nodes at a time, and records how each node was reached, without asking whether a walk
// repeats a node. The second follows those records back from one end, and never repeats a node.
// It can stop at the first path that it finds.

import ./condition { all_hold }
import ./graph { Graph, Move, NodeNumber }
import ./link_path { LinkPath }
import ./pattern { Pattern, Step }

// `move` is a position in the layer's moves.
data Arrival { from: NodeNumber, move: Size }

// The nodes that one step leads to from the previous layer, or from the start if there's none.
data Layer { previous: Size?, moves: List<Move>, arrivals: Map<NodeNumber, List<Arrival>> }

// One choice of how often to repeat each segment, with the number of links that it takes and the
// layer that it ends in.
pub type Shape { pub readonly repeats: List<Size>, pub readonly length: Size, layer: Size? }

// The nodes that the segments so far lead to, in order.
data Front { shape: Shape, nodes: List<NodeNumber> }

// What the first pass found.
pub type Reach {
  start: NodeNumber,
  seen: Set<NodeNumber> = Set(),
  layers: List<Layer> = [],
  shapes: List<Shape> = [],
  shapes_by_end: Map<NodeNumber, List<Size>> = Map(),
}

pub fn Reach.new(graph: Graph, pattern: Pattern, start: NodeNumber) -> Reach {
  var reach = Reach { start }
  start_id = graph.id_of(start)
  if not all_hold(pattern.start_conditions, graph, start_id, start_id) { return reach }

  var fronts: List<Front> = [
    Front { shape: Shape { repeats: [], length: 0, layer: none }, nodes: [start] },
  ]
  for index in 0..pattern.segments.size {
    fronts = fronts.flat_map(front => reach.after_segment(graph, pattern, index, front))
  }

  fronts.sort_by(front => (front.shape.length, front.shape.repeats.map(count => -count)))
  for front in take fronts {
    for node in front.nodes {
      reach.shapes_by_end.get_or_insert(node, []).push(reach.shapes.size)
    }

    reach.shapes.push(front.shape)
  }

  reach
}

// Returns a front for each number of repeats that leads anywhere.
fn Reach.after_segment(
  edit self,
  graph: Graph,
  pattern: Pattern,
  index: Size,
  take front: Front,
) -> List<Front> {
  segment = pattern.segments[index]
  tied_count = pattern.tied_to(index).map(earlier => front.shape.repeats[earlier])
  least = tied_count else segment.least
  most = tied_count else segment.most

  var fronts = List<Front>()
  for count in 0..=most {
    if count > 0 {
      for step in segment.steps { front = @after_step(graph, step, front) }
    }

    // A walk with more links than there are nodes to go to has to repeat one.
    if front.nodes.is_empty() or front.shape.length > @seen.size { break }
    if count < least { continue }

    nodes = front.nodes.filter(
      node => all_hold(segment.end_conditions, graph, graph.id_of(@start), graph.id_of(node))
    )
    if not nodes.is_empty() {
      fronts.push(Front {
        shape: Shape { ..front.shape, repeats: front.shape.repeats + [count] },
        nodes,
      })
    }
  }

  fronts
}

fn Reach.after_step(edit self, graph: Graph, step: Step, front: Front) -> Front {
  var moves = step.moves.map(move => graph.canonical(move)).sorted()
  moves.dedup()

  var arrivals = Map<NodeNumber, List<Arrival>>()
  for from in front.nodes {
    for position, move in moves {
      for to in graph.neighbors_of(from, move) {
        arrivals.get_or_insert(to, []).push(Arrival { from, move: position })
      }
    }
  }

  arrivals.retain(
    (node, _) => node != @start
      and all_hold(step.conditions, graph, graph.id_of(@start), graph.id_of(node))
  )

  nodes = arrivals.keys().sorted()
  shape = Shape { ..front.shape, length: front.shape.length + 1, layer: @layers.size }
  @seen.extend(nodes)
  @layers.push(Layer { previous: front.shape.layer, moves, arrivals })
  Front { shape, nodes }
}

// Returns the nodes that a path may end at. Some may have only walks that repeat a node.
pub fn Reach.ends(self) -> List<NodeNumber> { @shapes_by_end.keys() }

// Returns the shapes that a path to this node may have. The shortest come first, and of those, the
// ones that repeat their earlier segments most.
pub fn Reach.shapes_to(self, end: NodeNumber) -> List<Shape> {
  positions = @shapes_by_end.get(end) else return []
  positions.map(position => @shapes[position])
}

// A node of the path that's being traced, and how many of its arrivals have been tried.
data Visit { node: NodeNumber, layer: Size, tried: Size = 0 }

// Returns the paths that have one of the shapes from `shapes_to(end)`, in the order of
// `LinkPath.comes_before`. With a limit, it returns only the first so many.
pub fn Reach.paths(
  self,
  graph: Graph,
  shape: Shape,
  end: NodeNumber,
  limit: Size?,
) -> List<LinkPath> {
  last_layer = shape.layer else return [@path_along(graph, [])]
  var trail: List<Visit> = [Visit { node: end, layer: last_layer }]
  var on_trail = Set.of([end]), found = List<LinkPath>()
  while limit != found.size and edit trail.last() is some(visit) {
    layer = @layers[visit.layer]
    arrival = layer.arrivals[visit.node].get(visit.tried) else {
      _ = on_trail.swap_remove(visit.node)
      _ = trail.pop()
      continue
    }

    visit.tried += 1
    previous = layer.previous else {
      found.push(@path_along(graph, trail))
      continue
    }

    if on_trail.has(arrival.from) { continue }
    on_trail.add(arrival.from)
    trail.push(Visit { node: arrival.from, layer: previous })
  }

  found
}

fn Reach.path_along(self, graph: Graph, trail: [Visit]) -> LinkPath {
  var nodes: List<Text> = [graph.id_of(@start)], moves = List<Move>()
  for visit in reverse trail {
    layer = @layers[visit.layer]
    moves.push(layer.moves[layer.arrivals[visit.node][visit.tried - 1].move])
    nodes.push(graph.id_of(visit.node))
  }

  LinkPath { nodes, moves }
}
