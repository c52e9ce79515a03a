// Why a sweep misses no end.

part of sweep

spec fn has_added(earlier: Arrivals, later: Arrivals, added: [NodeNumber], length: Int) -> Bool {
  (every node: NodeNumber { later.has(node) == (earlier.has(node) or added.has(node)) })
    and every node, arrival in later {
      if earlier.has(node) { arrival == earlier[node] } else { links_to(arrival) == length }
    }
}

spec fn links_to(arrival: Arrival?) -> Int { arrival?.length else 0 }

spec fn are_within(arrivals: Arrivals, length: Int) -> Bool {
  every _, arrival in arrivals { links_to(arrival) <= length }
}

// Each of the nodes has been reached, unless it's avoided or fails the step's tests.
spec fn has_reached(
  arrivals: Arrivals,
  graph: Graph,
  avoided: Avoided,
  start: Str,
  step: Step,
  nodes: [NodeNumber],
) -> Bool {
  every node in nodes {
    arrivals.has(node) or avoided.has(node) or fails_step(graph, start, step, node)
  }
}

spec fn fails_step(graph: Graph, start: Str, step: Step, node: NodeNumber) -> Bool {
  every id: Text {
    if graph.number_of(id) == node { not passes_all(step.conditions, graph, start, id) }
  }
}

// The step has been taken from this node in every way.
spec fn has_left(
  arrivals: Arrivals,
  graph: Graph,
  avoided: Avoided,
  start: Str,
  step: Step,
  from: NodeNumber,
) -> Bool {
  every move in step.moves {
    has_reached(
      arrivals,
      graph,
      avoided,
      start,
      step,
      graph.neighbors_of(from, graph.canonical(move)),
    )
  }
}

// A path of the graph from `start`, each of whose links fits the step.
spec fn is_walk(graph: Graph, start: Str, step: Step, path: LinkPath) -> Bool {
  path.is_in(graph)
    and path.nodes[0] == start
    and every at in 0..path.moves.size { step.describes(graph, path, at) }
}

spec fn has_node(arrivals: Arrivals, graph: Graph, id: Str, length: Int) -> Bool {
  graph.number_of(id) is some(node)
    and arrivals.get(node) is some(arrival)
    and links_to(arrival) <= length
}

// Each walk that isn't avoided has been followed for so many links.
spec fn has_walks(
  arrivals: Arrivals,
  graph: Graph,
  avoided: Avoided,
  start: Str,
  step: Step,
  length: Int,
) -> Bool {
  every path: LinkPath {
    every at in 0..path.nodes.size {
      if is_walk(graph, start, step, path) and avoided.misses(graph, path) and at <= length {
        has_node(arrivals, graph, path.nodes[at], at)
      }
    }
  }
}

proof fn walks_go_on(
  earlier: Arrivals,
  later: Arrivals,
  graph: Graph,
  avoided: Avoided,
  start: Str,
  step: Step,
  length: Int,
) {
  require length >= 0, has_walks(earlier, graph, avoided, start, step, length)
  require are_within(later, length + 1)
  require every node, arrival in earlier {
    later.has(node)
      and later[node] == arrival
      and has_left(later, graph, avoided, start, step, node)
  }

  claim has_walks(later, graph, avoided, start, step, length + 1)

  prove every path: LinkPath {
    if is_walk(graph, start, step, path)
        and avoided.misses(graph, path)
        and length < path.moves.size {
      has_node(later, graph, path.nodes[length + 1], length + 1)
    }
  } by {
    link_is_followed(later, graph, avoided, start, step, path, length)
  }
}

proof fn link_is_followed(
  arrivals: Arrivals,
  graph: Graph,
  avoided: Avoided,
  start: Str,
  step: Step,
  path: LinkPath,
  at: Int,
) {
  require path.is_in(graph), path.nodes[0] == start, step.describes(graph, path, at)
  require avoided.misses(graph, path)
  require graph.number_of(path.nodes[at]) is some(from)
    and has_left(arrivals, graph, avoided, start, step, from)
  require are_within(arrivals, at + 1)

  claim has_node(arrivals, graph, path.nodes[at + 1], at + 1)

  if graph.number_of(path.nodes[at]) is some(from)
      and graph.number_of(path.nodes[at + 1]) is some(to) {
    prove graph.neighbors_of(from, path.moves[at]).has(to)
  }
}

// Once the step leads nowhere new, longer walks can't either.
proof fn no_walk_escapes(
  arrivals: Arrivals,
  graph: Graph,
  avoided: Avoided,
  start: Str,
  step: Step,
  length: Int,
  longer: Int,
) {
  decreases longer - length
  require length >= 0,
    has_walks(arrivals, graph, avoided, start, step, length),
    are_within(arrivals, length)
  require every node, _ in arrivals { has_left(arrivals, graph, avoided, start, step, node) }

  claim has_walks(arrivals, graph, avoided, start, step, longer)

  if length < longer {
    walks_go_on(arrivals, arrivals, graph, avoided, start, step, length)
    no_walk_escapes(arrivals, graph, avoided, start, step, length + 1, longer)
  }
}

proof fn matches_are_walks(graph: Graph, pattern: Pattern, start: NodeNumber, start_id: Str) {
  require can_sweep(pattern), graph.number_of(start_id) == start

  claim every path: LinkPath {
    every repeats: List<Size> {
      if is_match(graph, pattern, start, path, repeats) {
        is_walk(graph, start_id, pattern.segments[0].steps[0], path)
          and path.moves.size <= pattern.segments[0].most
      }
    }
  } by {
    prove links_before(pattern.segments, repeats, 1) == repeats[0]
    prove every at in 0..path.moves.size { takes_steps(pattern.segments[0].steps, graph, path, at) }
  }
}
