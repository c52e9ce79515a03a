// Why the search misses no path.

part of search

spec fn is_gate_of_all(
  stops: [Stop],
  lists: NodeLists,
  arrivals: [Arrival],
  node: NodeNumber,
) -> Bool {
  every arrival in arrivals {
    arrival.from < stops.size and lists.holds(stops[arrival.from].gates, node)
  }
}

// Whether the stops record a path's first `at` links as a walk to this stop.
spec fn is_recorded(
  stops: [Stop],
  moves: [Move],
  graph: Graph,
  path: LinkPath,
  at: Int,
  stop: Int,
) -> Bool {
  decreases at

  0 <= at <= path.moves.size
    and 0 <= stop < stops.size
    and graph.number_of(path.nodes[0]) == stops[origin].node
    and graph.number_of(path.nodes[at]) == stops[stop].node
    and if at == 0 {
      stop == origin
    } else {
      any arrival in stops[stop].arrivals {
        moves.get(arrival.move) == path.moves[at - 1]
          and is_recorded(stops, moves, graph, path, at - 1, arrival.from)
      }
    }
}

spec fn Reach.records(self, graph: Graph, path: LinkPath, at: Int, stop: Int) -> Bool {
  is_recorded(@stops, @moves, graph, path, at, stop)
}

spec fn Reach.extends(self, earlier: Reach) -> Bool {
  earlier.stops.is_prefix_of(@stops) and earlier.moves.is_prefix_of(@moves)
}

proof fn records_stay(
  earlier: Reach,
  later: Reach,
  graph: Graph,
  path: LinkPath,
  at: Int,
  stop: Int,
) {
  decreases at
  require later.extends(earlier)
  claim if earlier.records(graph, path, at, stop) { later.records(graph, path, at, stop) }

  if at > 0 and 0 <= stop < earlier.stops.size {
    prove every arrival in earlier.stops[stop].arrivals {
      if earlier.records(graph, path, at - 1, arrival.from) {
        later.records(graph, path, at - 1, arrival.from)
      }
    } by {
      records_stay(earlier, later, graph, path, at - 1, arrival.from)
    }
  }
}

// Every walk to a stop passes each of its gates.
proof fn walks_pass_gates(
  reach: Reach,
  graph: Graph,
  path: LinkPath,
  at: Int,
  stop: Int,
  gate: NodeNumber,
) {
  decreases at
  require reach.records(graph, path, at, stop), reach.is_behind(stop, gate)
  claim any passed in 0..=at { graph.number_of(path.nodes[passed]) == gate }

  if gate != reach.stops[stop].node
      and reach.stops[stop].arrivals.first_where(
        arrival => reach.records(graph, path, at - 1, arrival.from)
      ) is some(arrival) {
    walks_pass_gates(reach, graph, path, at - 1, arrival.from, gate)
  }
}

// A path has no more nodes than the search has seen by its segment.
proof fn paths_fit_in_seen(
  reach: Reach,
  graph: Graph,
  path: LinkPath,
  at: Int,
  stop: Int,
  segment: Size,
) {
  require reach.records(graph, path, at, stop),
    reach.stops[stop].segment <= segment,
    path.is_simple()
  claim at < reach.seen.by(segment).size

  nodes_are_seen(reach, graph, path, at, stop)
  pigeonhole(path.nodes[..at + 1], id => graph.number_of(id) else 0, reach.seen.by(segment))
}

proof fn nodes_are_seen(reach: Reach, graph: Graph, path: LinkPath, at: Int, stop: Int) {
  decreases at
  require reach.records(graph, path, at, stop)
  claim every passed in 0..=at {
    graph.number_of(path.nodes[passed]) is some(node)
      and reach.seen.has(node, reach.stops[stop].segment)
  }

  if at > 0
      and reach.stops[stop].arrivals.first_where(
        arrival => reach.records(graph, path, at - 1, arrival.from)
      ) is some(arrival) {
    nodes_are_seen(reach, graph, path, at - 1, arrival.from)
  }
}

proof fn all_records_stay(earlier: Reach, later: Reach, graph: Graph) {
  require later.extends(earlier)
  claim every path: LinkPath {
    every at in 0..path.nodes.size {
      every stop in 0..earlier.stops.size {
        if earlier.records(graph, path, at, stop) { later.records(graph, path, at, stop) }
      }
    }
  } by {
    records_stay(earlier, later, graph, path, at, stop)
  }
}

proof fn all_paths_fit_in_seen(reach: Reach, graph: Graph, segment: Size) {
  claim every path: LinkPath {
    every at in 0..path.nodes.size {
      every stop in 0..reach.stops.size {
        if reach.records(graph, path, at, stop)
            and reach.stops[stop].segment <= segment
            and path.is_simple() {
          at < reach.seen.by(segment).size
        }
      }
    }
  } by {
    paths_fit_in_seen(reach, graph, path, at, stop, segment)
  }
}

spec fn Reach.is_behind(self, stop: Int, node: NodeNumber) -> Bool {
  0 <= stop < @stops.size and @lists.holds(@stops[stop].gates, node)
}

spec fn Reach.are_past(self, stops: Set<StopNumber>, node: NodeNumber) -> Bool {
  every stop in stops { @is_behind(stop, node) and @stops[stop].node != node }
}

// No later node of a path is one that every walk so far has passed.
proof fn paths_never_turn_back(reach: Reach, graph: Graph, path: LinkPath, at: Int) {
  claim every stop in 0..reach.stops.size {
    every gate: NodeNumber {
      if path.is_simple() and reach.records(graph, path, at, stop) and reach.is_behind(stop, gate) {
        every later in at + 1..path.nodes.size { graph.number_of(path.nodes[later]) != gate }
      }
    }
  } by {
    walks_pass_gates(reach, graph, path, at, stop, gate)
  }
}

// The stops are there, and none is from a later segment.
spec fn Reach.has_stops(self, stops: [StopNumber], segment: Int) -> Bool {
  every stop in stops { stop < @stops.size and @stops[stop].segment <= segment }
}

spec fn Reach.has_fronts(self, fronts: [Front]) -> Bool {
  every front in fronts { @has_stops(front.stops, front.repeats.size) }
}

spec fn Reach.can_arrive(self, arrivals: [Arrival], segment: Int) -> Bool {
  every arrival in arrivals {
    arrival.from < @stops.size
      and @stops[arrival.from].segment <= segment
      and arrival.move < @moves.size
  }
}

spec fn Reach.records_any(
  self,
  graph: Graph,
  path: LinkPath,
  at: Int,
  stops: [StopNumber],
) -> Bool {
  any stop in stops { @records(graph, path, at, stop) }
}

// The front has the path as far as its stops, and hasn't gone past the path's repeats.
spec fn Reach.is_on_course(
  self,
  graph: Graph,
  pattern: Pattern,
  path: LinkPath,
  repeats: [Size],
  front: Front,
) -> Bool {
  index = front.repeats.size
  path.is_in(graph)
    and pattern.describes(graph, path, repeats)
    and index <= repeats.size
    and front.repeats == repeats[..index]
    and front.length == links_before(pattern.segments, repeats, index)
    and if front.rounds == 0 {
      @records_any(graph, path, front.length, front.stops)
    } else {
      index < repeats.size
        and front.rounds <= repeats[index]
        and @records_any(
          graph,
          path,
          front.length + pattern.segments[index].links(front.rounds - 1),
          front.stops,
        )
    }
}

spec fn Reach.has_course(
  self,
  graph: Graph,
  pattern: Pattern,
  path: LinkPath,
  repeats: [Size],
  fronts: [Front],
) -> Bool {
  any front in fronts { @is_on_course(graph, pattern, path, repeats, front) }
}

// The search has yet to return a shape for this path with these repeats, and hasn't lost it.
pub spec fn Search.will_find(
  self,
  graph: Graph,
  pattern: Pattern,
  path: LinkPath,
  repeats: [Size],
) -> Bool {
  @reach.has_course(graph, pattern, path, repeats, @waiting)
    and if @approach is some(approach) { approach.has_path(graph, pattern, path, repeats) }
}

// Each path that was at one of the stops, and takes these steps, is then at one of the next.
spec fn Reach.has_stepped(
  self,
  earlier: Reach,
  graph: Graph,
  avoided: Avoided,
  steps: [Step],
  stops: [StopNumber],
  next_stops: [StopNumber],
) -> Bool {
  every path: LinkPath {
    every at in 0..path.nodes.size {
      if path.is_in(graph)
          and avoided.misses(graph, path)
          and earlier.records_any(graph, path, at, stops)
          and takes_steps(steps, graph, path, at) {
        @records_any(graph, path, at + steps.size, next_stops)
      }
    }
  }
}

spec fn items_at<T: Owned>(lists: Map<NodeNumber, List<T>>, node: NodeNumber) -> [T] {
  items = lists.get(node) else return []
  items
}

spec fn has_shape(
  shapes: Map<NodeNumber, List<Shape>>,
  node: NodeNumber,
  front: Front,
  end: StopNumber,
) -> Bool {
  any shape in items_at(shapes, node) { shape.is_of(front, end) }
}

spec fn Shape.is_of(self, front: Front, end: StopNumber) -> Bool {
  @repeats == front.repeats and @length == front.length and @end == end
}

spec fn are_from(arrivals_at: ArrivalsByNode, stops: [StopNumber], moves: Int) -> Bool {
  every node: NodeNumber {
    every arrival in items_at(arrivals_at, node) {
      stops.has(arrival.from) and arrival.move < moves
    }
  }
}

spec fn has_all_of(more: ArrivalsByNode, fewer: ArrivalsByNode) -> Bool {
  every node: NodeNumber {
    every arrival in items_at(fewer, node) { items_at(more, node).has(arrival) }
  }
}

// Each node that a move leads to has an arrival, unless it has to have been visited already.
spec fn Reach.has_followed(
  self,
  arrivals_at: ArrivalsByNode,
  graph: Graph,
  from: StopNumber,
  move: Move,
  position: Int,
) -> Bool {
  from < @stops.size and every to in graph.neighbors_of(@stops[from].node, move) {
    @is_behind(from, to) or any arrival in items_at(arrivals_at, to) {
      arrival.from == from and arrival.move == position
    }
  }
}

spec fn is_refused(
  graph: Graph,
  conditions: [Condition],
  start: NodeNumber,
  node: NodeNumber,
) -> Bool {
  every start_id: Text {
    every id: Text {
      if graph.number_of(start_id) == start and graph.number_of(id) == node {
        not passes_all(conditions, graph, start_id, id)
      }
    }
  }
}

pub spec fn Reach.has_walk(self, graph: Graph, shape: Shape, path: LinkPath) -> Bool {
  shape.length == path.moves.size and @records(graph, path, shape.length, shape.end)
}

// Each path that fits the pattern and isn't avoided is among the walks of a shape that has its
// repeats.
pub spec fn Reach.misses_nothing(
  self,
  graph: Graph,
  pattern: Pattern,
  avoided: Avoided,
  start: NodeNumber,
) -> Bool {
  every path: LinkPath {
    every repeats: List<Size> {
      if is_match(graph, pattern, start, path, repeats) and avoided.misses(graph, path) {
        graph.number_of(path.nodes[path.moves.size]) is some(end)
          and any shape in items_at(@shapes_by_end, end) {
            shape.repeats == repeats and @has_walk(graph, shape, path)
          }
      }
    }
  }
}

// A path's next link is among the arrivals, if its move was followed.
proof fn step_has_arrival(
  reach: Reach,
  graph: Graph,
  path: LinkPath,
  at: Int,
  from: StopNumber,
  moves: [Move],
  arrivals_at: ArrivalsByNode,
) {
  require path.is_in(graph), reach.records(graph, path, at, from), at < path.moves.size
  require moves.has(path.moves[at]), graph.canonical(path.moves[at]) == path.moves[at]
  require every position, move in moves {
    reach.has_followed(arrivals_at, graph, from, move, reach.moves.size + position)
  }

  claim graph.number_of(path.nodes[at + 1]) is some(to)
    and any arrival in items_at(arrivals_at, to) {
      arrival.from == from and moves.get(arrival.move - reach.moves.size) == path.moves[at]
    }

  if graph.number_of(path.nodes[at + 1]) is some(to)
      and moves.find(path.moves[at]) is some(position) {
    prove graph.neighbors_of(reach.stops[from].node, moves[position]).has(to)
    prove not reach.is_behind(from, to) by { paths_never_turn_back(reach, graph, path, at) }
  }
}

// Each visit but the last has gone on by one of its arrivals.
spec fn Reach.is_trail(self, trail: [Visit]) -> Bool {
  every depth, visit in trail {
    visit.stop < @stops.size
      and (depth == trail.size - 1 or 1 <= visit.tried <= @stops[visit.stop].arrivals.size)
  }
}

// The visit is at the path's node `at`, and has gone on by the link that leads to it.
spec fn Reach.has_taken(self, graph: Graph, path: LinkPath, at: Int, visit: Visit) -> Bool {
  0 < at <= path.moves.size
    and @stops.get(visit.stop) is some(stop)
    and graph.number_of(path.nodes[at]) == stop.node
    and stop.arrivals.get(visit.tried - 1) is some(arrival)
    and @moves.get(arrival.move) == path.moves[at - 1]
}

// The visit is at the path's node `at`, and hasn't yet tried the walk that the path came by.
spec fn Reach.has_yet_to_try(self, graph: Graph, path: LinkPath, at: Int, visit: Visit) -> Bool {
  @records(graph, path, at, visit.stop)
    and (at == 0 or any untried in visit.tried..@stops[visit.stop].arrivals.size {
      @came_by(graph, path, at, @stops[visit.stop].arrivals[untried])
    })
}

spec fn Reach.came_by(self, graph: Graph, path: LinkPath, at: Int, arrival: Arrival) -> Bool {
  0 < at <= path.moves.size
    and @moves.get(arrival.move) == path.moves[at - 1]
    and @records(graph, path, at - 1, arrival.from)
}

// The trail's first `depth` visits have followed the path back from its end, and the next has yet
// to.
spec fn Reach.is_pending_at(
  self,
  graph: Graph,
  path: LinkPath,
  trail: [Visit],
  depth: Int,
) -> Bool {
  0 <= depth < trail.size
    and (every done in 0..depth { @has_taken(graph, path, path.moves.size - done, trail[done]) })
    and @has_yet_to_try(graph, path, path.moves.size - depth, trail[depth])
}

spec fn Reach.is_pending(self, graph: Graph, path: LinkPath, trail: [Visit]) -> Bool {
  any depth in 0..trail.size { @is_pending_at(graph, path, trail, depth) }
}

spec fn Reach.is_whole_trail(self, graph: Graph, path: LinkPath, trail: [Visit]) -> Bool {
  path.moves.size == trail.size
    and graph.number_of(path.nodes[0]) == @stops[origin].node
    and every depth, visit in trail { @has_taken(graph, path, path.moves.size - depth, visit) }
}

// The last visit has no arrivals left, so it's dropped. If it's at the origin, a path is whole.
proof fn backing_up_loses_nothing(reach: Reach, graph: Graph, trail: [Visit]) {
  require reach.is_trail(trail), trail.size > 0
  require trail[trail.size - 1].tried >= reach.stops[trail[trail.size - 1].stop].arrivals.size

  claim every path: LinkPath {
    if reach.is_pending(graph, path, trail) {
      reach.is_pending(graph, path, trail[..trail.size - 1])
        or (trail[trail.size - 1].stop == origin
          and reach.is_whole_trail(graph, path, trail[..trail.size - 1]))
    }
  }
}

// `after` starts with the trail, except that its last visit has tried one more arrival.
spec fn has_tried_next(trail: [Visit], after: [Visit]) -> Bool {
  last = trail.size - 1
  0 < trail.size <= after.size
    and (every depth in 0..last { after[depth] == trail[depth] })
    and after[last].stop == trail[last].stop
    and after[last].tried == trail[last].tried + 1
}

spec fn Reach.next_arrival(self, trail: [Visit]) -> Arrival? {
  visit = try trail.last()
  (try @stops.get(visit.stop)).arrivals.get(visit.tried)
}

proof fn going_on_loses_nothing(reach: Reach, graph: Graph, trail: [Visit], after: [Visit]) {
  require has_tried_next(trail, after), after.size == trail.size + 1
  require reach.next_arrival(trail) is some(arrival)
    and after[trail.size] == Visit { stop: arrival.from }

  claim every path: LinkPath {
    if reach.is_pending(graph, path, trail) { reach.is_pending(graph, path, after) }
  }
}

// No path came by an arrival whose walks all pass a node of the trail.
proof fn skipping_loses_nothing(reach: Reach, graph: Graph, trail: [Visit], after: [Visit]) {
  require has_tried_next(trail, after), reach.is_trail(trail)
  require reach.next_arrival(trail) is some(arrival) and any depth in 0..trail.size {
    reach.is_behind(arrival.from, reach.stops[trail[depth].stop].node)
  }

  claim every path: LinkPath {
    if path.is_simple() and reach.is_pending(graph, path, trail) {
      reach.is_pending(graph, path, after)
    }
  } by {
    paths_never_turn_back(reach, graph, path, path.moves.size - trail.size)
  }
}
