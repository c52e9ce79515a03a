// Finds the paths from one node that fit a pattern.
//
// There can be exponentially many, so the search has two passes. The first takes each step from all
// of the nodes so far at once, and records how each node was reached. Some of the walks that it
// records repeat a node. The second follows those records back from one end, and never repeats a
// node. It can stop at the first path that it finds, and the first pass can stop at any length and
// go on later, so a search for one path needn't go as far as the bounds allow.
//
// Two other jobs have files of their own. search_dead_ends.stet cuts the first pass short when
// avoided nodes have cut off its end, and search_hiding.stet is the second pass for a summary.
//
// The claims say that neither pass loses a path. Their terms and lemmas are in search_proofs.stet.
// That the paths are real is checked where they're used, and their order is only tested.

part search_covers, search_dead_ends, search_hiding, search_proofs

import ./approach { Approach, round_is_kept }
import ./avoided { Avoided }
import ./condition { Condition, all_hold, passes_all }
import ./graph { Graph, Move, NodeNumber }
import ./link_path { LinkPath }
import ./node_lists { ListNumber, NodeLists, empty_list }
import ./pattern { Pattern, Segment, Step, is_match, links_before, takes_steps }
import ./region { Region }
import ./seen_nodes { SeenNodes }

// A position in a Reach's stops. A stop comes after those that lead to it.
type StopNumber = Size

const origin: StopNumber = 0

// `move` is a position in a Reach's moves.
data Arrival { from: StopNumber, move: Size }

type ArrivalsByNode = Map<NodeNumber, List<Arrival>>

// A node, as it's reached at one place in the pattern. Its gates are the nodes that every walk to
// it passes, however early or late, and its own is the first. Gates change no answer. They keep the
// search from trying each of the walks that would have to come back through a bottleneck.
data Stop { node: NodeNumber, segment: Size, gates: ListNumber, arrivals: List<Arrival> }

// One choice of how often to repeat the first segments, which take up `length` links. If there's
// another segment, `rounds` is the count that's to be tried next for it. The stops are where the
// rounds before that one lead, in order of their nodes.
data Front { repeats: List<Size>, length: Size, rounds: Size = 0, stops: List<StopNumber> }

// The walks to one node that have the same repeats, and so the same number of links.
pub type Shape { pub readonly repeats: List<Size>, pub readonly length: Size, end: StopNumber }

// What the first pass found.
pub type Reach {
  stops: List<Stop>,
  seen: SeenNodes,
  lists: NodeLists,
  moves: List<Move> = [],
  links_followed: Size = 0,
  shapes_by_end: Map<NodeNumber, List<Shape>> = Map(),
}
  claim @stops.size > 0 and @stops[origin].arrivals.is_empty()
  // Each arrival is from an earlier stop, and has passed the gates.
  claim every number, stop in @stops {
    @seen.has(stop.node, stop.segment)
      and @lists.has_list(stop.gates)
      and every arrival in stop.arrivals {
        arrival.from < number
          and @stops[arrival.from].segment <= stop.segment
          and arrival.move < @moves.size
      }
  }

  claim every number, stop in @stops {
    every node: NodeNumber {
      if @lists.holds(stop.gates, node) and node != stop.node {
        number != origin and is_gate_of_all(@stops, @lists, stop.arrivals, node)
      }
    }
  }

// A first pass that's under way. Each call has to be given the same graph, pattern, avoided nodes
// and end.
pub type Search {
  pub readonly reach: Reach,
  waiting: List<Front>,
  // These two are for search_dead_ends.stet.
  approach: Approach? = none,
  cost_at_last_measure: Size = 0,
}
  claim @reach.has_fronts(@waiting)

pub fn Search.new(graph: Graph, pattern: Pattern, start: NodeNumber) -> Search {
  claim every path: LinkPath {
    every repeats: List<Size> {
      if is_match(graph, pattern, start, path, repeats) {
        result.will_find(graph, pattern, path, repeats)
      }
    }
  }

  var lists = NodeLists(), seen = SeenNodes(pattern.segments.size)
  gates = lists.joined(start, empty_list)
  seen.add(start, 0)
  reach = Reach { stops: [Stop { node: start, segment: 0, gates, arrivals: [] }], seen, lists }
  if not reach.meets(graph, pattern.start_conditions, start) {
    return Search { reach, waiting: [] }
  }

  Search { reach, waiting: [Front { repeats: [], length: 0, stops: [origin] }] }
}

pub fn Search.is_over(self) -> Bool { @waiting.is_empty() }

// Goes on as far as `longest` links, and returns the shapes to a node that are new, in the order of
// `Reach.shapes_to`.
pub fn Search.shapes_within(
  edit self,
  graph: Graph,
  pattern: Pattern,
  avoided: Avoided,
  longest: Size,
  end: NodeNumber,
) -> List<Shape> {
  claim every path: LinkPath {
    every repeats: List<Size> {
      if (old self).will_find(graph, pattern, path, repeats)
          and avoided.misses(graph, path)
          and graph.number_of(path.nodes[path.moves.size]) == end {
        @will_find(graph, pattern, path, repeats) or any shape in result {
          shape.repeats == repeats and @reach.has_walk(graph, shape, path)
        }
      }
    }
  }

  if not avoided.is_empty() { @drop_dead_ends(graph, pattern, avoided, end) }
  fronts = @advance(graph, pattern, avoided, longest)
  @reach.shapes_at(fronts, end)
}

// Returns the fronts that get to the pattern's end. Those that would need more than `longest` links
// for their next round are left waiting.
fn Search.advance(
  edit self,
  graph: Graph,
  pattern: Pattern,
  avoided: Avoided,
  longest: Size?,
) -> List<Front> {
  claim @reach.has_fronts(result) and (longest is not none or @is_over())
  claim every front in result { front.repeats.size >= pattern.segments.size }
  claim every path: LinkPath {
    every repeats: List<Size> {
      if (old self).will_find(graph, pattern, path, repeats) and avoided.misses(graph, path) {
        @will_find(graph, pattern, path, repeats)
          or @reach.has_course(graph, pattern, path, repeats, result)
      }
    }
  }

  var fronts = replace(edit @waiting, []), finished = List<Front>()
  while fronts.pop() is some(front) {
    invariant @reach.has_fronts(fronts) and @reach.has_fronts(finished)
    invariant @reach.has_fronts(@waiting) and (longest is not none or @waiting.is_empty())
    invariant every done in finished { done.repeats.size >= pattern.segments.size }
    invariant every path: LinkPath {
      every repeats: List<Size> {
        if (old self).will_find(graph, pattern, path, repeats) and avoided.misses(graph, path) {
          @reach.has_course(graph, pattern, path, repeats, fronts)
            or @reach.has_course(graph, pattern, path, repeats, @waiting)
            or @reach.has_course(graph, pattern, path, repeats, finished)
        }
      }
    }

    segment = pattern.segments.get(front.repeats.size) else {
      finished.push(front)
      continue
    }

    if longest is some(limit) and front.length + front.rounds * segment.steps.size > limit {
      @waiting.push(front)
      continue
    }

    spec before = @reach
    @reach.try_round(graph, pattern, avoided, front, edit fronts)
    proof all_records_stay(before, @reach, graph)
  }

  finished.sort_by(front => (front.length, front.repeats.map(count => -count)))
  finished
}

// Makes the whole first pass, as far as the bounds allow.
pub fn Reach.new(graph: Graph, pattern: Pattern, avoided: Avoided, start: NodeNumber) -> Reach {
  claim result.misses_nothing(graph, pattern, avoided, start)

  var search = Search(graph, pattern, start)
  fronts = search.advance(graph, pattern, avoided, none)
  var reach = take search.reach
  reach.shapes_by_end = reach.shapes_of(fronts)
  reach
}

fn Reach.shapes_at(self, fronts: [Front], node: NodeNumber) -> List<Shape> {
  proved require @has_fronts(fronts)

  claim every front in fronts {
    every end in front.stops {
      if @stops[end].node == node {
        any shape in result { shape.is_of(front, end) }
      }
    }
  }

  fronts.flat_map(front => {
    front.stops.filter(end => @stops[end].node == node).map(end => front.shape(end))
  })
}

fn Front.shape(self, end: StopNumber) -> Shape { Shape { repeats: @repeats, length: @length, end } }

fn Reach.shapes_of(self, fronts: [Front]) -> Map<NodeNumber, List<Shape>> {
  proved require @has_fronts(fronts)

  claim every front in fronts {
    every end in front.stops { has_shape(result, @stops[end].node, front, end) }
  }

  var shapes = Map<NodeNumber, List<Shape>>()
  for at, front in fronts {
    for position, end in front.stops {
      invariant every done in fronts[..at] {
        every stop in done.stops { has_shape(shapes, @stops[stop].node, done, stop) }
      }

      invariant every stop in front.stops[..position] {
        has_shape(shapes, @stops[stop].node, front, stop)
      }

      add_to(edit shapes, @stops[end].node, front.shape(end))
    }
  }

  shapes
}

fn add_to<T: Owned>(edit lists: Map<NodeNumber, List<T>>, node: NodeNumber, take item: T) {
  claim every other: NodeNumber {
    identical(
      items_at(lists, other),
      items_at(old lists, other) + if other == node { [old item] } else { [] },
    )
  }

  lists.get_or_insert(node, []).push(item)
}

// Tries a front's next count. Adds the front that then leaves the segment and the one that goes
// round it again, where there are such.
fn Reach.try_round(
  edit self,
  graph: Graph,
  pattern: Pattern,
  avoided: Avoided,
  take front: Front,
  edit fronts: List<Front>,
) {
  proved require front.repeats.size < pattern.segments.size
  proved require @has_fronts([front]) and @has_fronts(fronts)

  claim @extends(old self) and @has_fronts(fronts) and (old fronts).is_prefix_of(fronts)
  claim every path: LinkPath {
    every repeats: List<Size> {
      if (old self).is_on_course(graph, pattern, path, repeats, old front)
          and avoided.misses(graph, path) {
        @has_course(graph, pattern, path, repeats, fronts)
      }
    }
  }

  index = front.repeats.size
  segment = pattern.segments[index]
  tied_count = pattern.tied_to(index).map(earlier => front.repeats[earlier])
  count = front.rounds
  if count > 0 {
    front.stops = @after_steps(graph, avoided, index, segment.steps, take front.stops)
  }

  // A walk with more links than there are nodes to go to has to repeat one.
  length = front.length + count * segment.steps.size
  prove every path: LinkPath {
    every repeats: List<Size> {
      if (old self).is_on_course(graph, pattern, path, repeats, old front)
          and avoided.misses(graph, path) {
        @records_any(graph, path, length, front.stops)
      }
    }
  }

  proof all_paths_fit_in_seen(self, graph, index)
  if front.stops.is_empty() or length >= @seen.count(index) { return }

  if count >= (tied_count else segment.least) {
    stops = @meeting(graph, segment.end_conditions, front.stops)
    if not stops.is_empty() {
      fronts.push(Front { repeats: front.repeats + [count], length, stops })
    }
  }

  if count < (tied_count else segment.most) {
    front.rounds += 1
    fronts.push(front)
  }
}

// Returns the stops whose nodes meet the conditions.
fn Reach.meeting(
  self,
  graph: Graph,
  conditions: [Condition],
  stops: [StopNumber],
) -> List<StopNumber> {
  claim every stop in result { stops.has(stop) }
  claim every path: LinkPath {
    every at in 0..path.nodes.size {
      if @records_any(graph, path, at, stops)
          and passes_all(conditions, graph, path.nodes[0], path.nodes[at]) {
        @records_any(graph, path, at, result)
      }
    }
  }

  stops.filter(stop => @meets(graph, conditions, @stops[stop].node))
}

fn Reach.after_steps(
  edit self,
  graph: Graph,
  avoided: Avoided,
  segment: Size,
  steps: [Step],
  take stops: List<StopNumber>,
) -> List<StopNumber> {
  proved require @has_stops(stops, segment)

  claim @extends(old self) and @has_stops(result, segment)
  claim @has_stepped(old self, graph, avoided, steps, old stops, result)

  for step in steps { stops = @after_step(graph, avoided, segment, step, stops) }
  stops
}

// Adds a stop for each node that a step leads to, and returns them in order of their nodes.
fn Reach.after_step(
  edit self,
  graph: Graph,
  avoided: Avoided,
  segment: Size,
  step: Step,
  stops: [StopNumber],
) -> List<StopNumber> {
  proved require @has_stops(stops, segment)

  claim @extends(old self) and @has_stops(result, segment)
  claim @has_stepped(old self, graph, avoided, [step], stops, result)

  moves = canonical_moves(graph, step)
  arrivals_at = @arrivals_from(graph, moves, stops)
  spec followed = arrivals_at
  @moves.extend(moves)
  added = @add_stops(graph, avoided, segment, step.conditions, arrivals_at)
  prove every path: LinkPath {
    every at in 0..path.nodes.size {
      every from in stops {
        if path.is_in(graph)
            and avoided.misses(graph, path)
            and (old self).records(graph, path, at, from)
            and step.describes(graph, path, at) {
          @records_any(graph, path, at + 1, added)
        }
      }
    }
  } by {
    step_has_arrival(old self, graph, path, at, from, moves, followed)
    records_stay(old self, self, graph, path, at, from)
  }

  added
}

pub fn canonical_moves(graph: Graph, step: Step) -> List<Move> {
  claim every move in step.moves { result.has(graph.canonical(move)) }

  var moves = step.moves.map(move => graph.canonical(move)).sorted()
  moves.dedup()
  moves
}

// The arrivals refer to the moves as if they'd been added to the end of the Reach's.
fn Reach.arrivals_from(
  edit self,
  graph: Graph,
  moves: [Move],
  stops: [StopNumber],
) -> ArrivalsByNode {
  proved require every stop in stops { stop < @stops.size }

  claim are_from(result, stops, @moves.size + moves.size)
  claim every from in stops {
    every position, move in moves {
      @has_followed(result, graph, from, move, @moves.size + position)
    }
  }

  var arrivals_at: ArrivalsByNode = Map()
  for at, from in stops {
    invariant are_from(arrivals_at, stops, @moves.size + moves.size)
    invariant every done in stops[..at] {
      every position, move in moves {
        @has_followed(arrivals_at, graph, done, move, @moves.size + position)
      }
    }

    spec before = arrivals_at
    for position, move in moves {
      invariant are_from(arrivals_at, stops, @moves.size + moves.size)
      invariant has_all_of(arrivals_at, before)
      invariant every done in 0..position {
        @has_followed(arrivals_at, graph, from, moves[done], @moves.size + done)
      }

      @follow(edit arrivals_at, graph, move, Arrival { from, move: @moves.size + position })
    }
  }

  arrivals_at
}

// Records an arrival at each node that a move leads to, unless every walk has already been there.
fn Reach.follow(
  edit self,
  edit arrivals_at: ArrivalsByNode,
  graph: Graph,
  move: Move,
  arrival: Arrival,
) {
  proved require arrival.from < @stops.size

  claim has_all_of(arrivals_at, old arrivals_at)
  claim every node: NodeNumber {
    every added in items_at(arrivals_at, node) {
      added == arrival or items_at(old arrivals_at, node).has(added)
    }
  }

  claim @has_followed(arrivals_at, graph, arrival.from, move, arrival.move)

  neighbors = graph.neighbors_of(@stops[arrival.from].node, move)
  @links_followed += neighbors.size
  for to in neighbors {
    if @lists.has(@stops[arrival.from].gates, to) { continue }
    add_to(edit arrivals_at, to, arrival)
  }
}

fn Reach.add_stops(
  edit self,
  graph: Graph,
  avoided: Avoided,
  segment: Size,
  conditions: [Condition],
  take arrivals_at: ArrivalsByNode,
) -> List<StopNumber> {
  proved require every node: NodeNumber { @can_arrive(items_at(arrivals_at, node), segment) }

  claim @extends(old self) and @has_stops(result, segment)
  claim every node, arrivals in old arrivals_at {
    avoided.has(node)
      or is_refused(graph, conditions, @stops[origin].node, node)
      or any stop in result {
        @stops[stop].node == node and @stops[stop].arrivals == arrivals
      }
  }

  var added = List<StopNumber>()
  nodes = arrivals_at.keys().sorted()
  for at, node in nodes {
    invariant @extends(old self) and @has_stops(added, segment)
    invariant every later in at..nodes.size {
      items_at(arrivals_at, nodes[later]) == items_at(old arrivals_at, nodes[later])
    }

    invariant every done in nodes[..at] {
      avoided.has(done)
        or is_refused(graph, conditions, @stops[origin].node, done)
        or any stop in added {
          @stops[stop].node == done and @stops[stop].arrivals == items_at(old arrivals_at, done)
        }
    }

    if avoided.has(node) or not @meets(graph, conditions, node) { continue }
    added.push(@stops.size)
    @add_stop(node, segment, replace(edit arrivals_at[node], []))
  }

  added
}

fn Reach.add_stop(edit self, node: NodeNumber, segment: Size, take arrivals: List<Arrival>) {
  proved require @can_arrive(arrivals, segment)

  claim @extends(old self) and @stops.size == old @stops.size + 1
  claim @stops[old @stops.size].node == node and @stops[old @stops.size].arrivals == old arrivals
  claim @stops[old @stops.size].segment == segment

  gates = gates_for(edit @lists, @stops, node, arrivals)
  @stops.push(Stop { node, segment, gates, arrivals })
  @seen.add(node, segment)
}

fn Reach.meets(self, graph: Graph, conditions: [Condition], node: NodeNumber) -> Bool {
  claim result or is_refused(graph, conditions, @stops[origin].node, node)

  all_hold(conditions, graph, graph.id_of(@stops[origin].node), graph.id_of(node))
}

fn gates_for(
  edit lists: NodeLists,
  stops: [Stop],
  node: NodeNumber,
  arrivals: [Arrival],
) -> ListNumber {
  proved require every stop in stops { lists.has_list(stop.gates) }
  proved require every arrival in arrivals { arrival.from < stops.size }

  claim lists.extends(old lists) and lists.has_list(result)
  claim every gate: NodeNumber {
    if lists.holds(result, gate) {
      gate == node or is_gate_of_all(stops, old lists, arrivals, gate)
    }
  }

  var gates = stops[arrivals[0].from].gates
  for arrival in arrivals { gates = lists.common(gates, stops[arrival.from].gates) }
  lists.joined(node, gates)
}

// Returns the nodes that a path may end at. Some may have only walks that repeat a node.
pub fn Reach.ends(self) -> List<NodeNumber> { @shapes_by_end.keys() }

// Returns the shapes that a path to this node may have. The shortest come first, and of those, the
// ones that repeat their earlier segments most.
pub fn Reach.shapes_to(self, end: NodeNumber) -> [Shape] {
  shapes = @shapes_by_end.get(end) else return []
  shapes
}

// A stop of the path that's being traced, and how many of its arrivals have been tried.
data Visit { stop: StopNumber, tried: Size = 0 }

// Returns the paths that have a shape, in the order of `LinkPath.comes_before`. With a limit, it
// returns only the first so many.
pub fn Reach.paths(self, graph: Graph, shape: Shape, limit: Size?) -> List<LinkPath> {
  claim every path: LinkPath {
    if path.is_simple() and @has_walk(graph, shape, path) {
      result.has(path) or limit == result.size
    }
  }

  var trail: List<Visit> = [Visit { stop: shape.end }]
  var on_trail = Set.of([@stops[shape.end].node]), found = List<LinkPath>()
  while limit != found.size and edit trail.last() is some(visit) {
    invariant @is_trail(trail)
    invariant every node in on_trail {
      any passed in trail { @stops[passed.stop].node == node }
    }

    invariant every path: LinkPath {
      if path.is_simple() and @has_walk(graph, shape, path) {
        found.has(path) or @is_pending(graph, path, trail)
      }
    }

    spec before = trail
    stop = @stops[visit.stop]
    arrival = stop.arrivals.get(visit.tried) else {
      is_whole = visit.stop == origin
      _ = on_trail.swap_remove(stop.node)
      _ = trail.pop()
      if is_whole { found.push(@path_along(graph, trail)) }
      proof backing_up_loses_nothing(self, graph, before)
      continue
    }

    visit.tried += 1

    // The gates that it shares with this stop are already known to be clear of the trail.
    (new_gates, _) = @lists.split(@stops[arrival.from].gates, stop.gates)
    if new_gates.any(node => on_trail.has(node)) {
      proof skipping_loses_nothing(self, graph, before, trail)
      continue
    }

    on_trail.add(@stops[arrival.from].node)
    trail.push(Visit { stop: arrival.from })
    proof going_on_loses_nothing(self, graph, before, trail)
  }

  found
}

fn Reach.path_along(self, graph: Graph, trail: [Visit]) -> LinkPath {
  claim every path: LinkPath {
    if @is_whole_trail(graph, path, trail) { result == path }
  }

  var nodes: List<Text> = [graph.id_of(@stops[origin].node)], moves = List<Move>()
  for depth, visit in reverse trail {
    invariant moves.size == trail.size - depth and nodes.size == moves.size + 1
    invariant every path: LinkPath {
      if @is_whole_trail(graph, path, trail) {
        nodes == path.nodes[..nodes.size] and moves == path.moves[..moves.size]
      }
    }

    stop = @stops[visit.stop]
    moves.push(@moves[stop.arrivals[visit.tried - 1].move])
    nodes.push(graph.id_of(stop.node))
  }

  LinkPath { nodes, moves }
}
