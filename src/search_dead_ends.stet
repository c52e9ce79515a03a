// Notices when avoided nodes have cut a search off from its end.
//
// A search for one end stops early when it finds a path. Avoided nodes may have cut off all such
// paths, and it mustn't then go round the graph's cycles as far as a huge bound allows. So:
// 1. It finds its region, which has every node that it could get to (region.stet).
// 2. It works back from the end through that region, to find the nodes from which the pattern may
//    still get there (approach.stet).
// 3. From then on, each time that it goes on, it drops the stops at any other node, and those whose
//    every walk has already been through the end. The search is over when none is left.
//
// The first two steps each take a pass over the region, which would be most of the cost of a query
// that soon finds its path. So they wait until the search has cost about as much. None of this
// changes an answer, as the claims say.

part of search

// Takes the stops that can't lead to the end out of the waiting fronts, once that's affordable.
fn Search.drop_dead_ends(
  edit self,
  graph: Graph,
  pattern: Pattern,
  avoided: Avoided,
  end: NodeNumber,
) {
  claim every path: LinkPath {
    every repeats: List<Size> {
      if (old self).will_find(graph, pattern, path, repeats)
          and avoided.misses(graph, path)
          and graph.number_of(path.nodes[path.moves.size]) == end {
        @will_find(graph, pattern, path, repeats)
      }
    }
  }

  if @approach is none and @affordable_region(graph, pattern, avoided) is some(region) {
    @approach = Approach(graph, pattern, region, @reach.stops[origin].node, end)
  }

  approach = @approach else return
  past = @reach.stops_past(@waiting, end)
  @waiting = @waiting.map(front => @reach.without_dead_ends(front, approach, past, end))
}

// Returns a region once the search has cost about as much as a pass over it.
//
// The whole graph needs no measuring, and in a sparse graph it's the first to be affordable. The
// part that can be reached comes far sooner if it's dense, or if most nodes are outside it.
fn Search.affordable_region(
  edit self,
  graph: Graph,
  pattern: Pattern,
  avoided: Avoided,
) -> Region? {
  claim if result is some(region) {
    region.has_matches(graph, pattern, avoided, @reach.stops[origin].node)
  }

  @whole_graph(graph, avoided) else @reachable_part(graph, pattern, avoided)
}

// The whole graph is affordable once the search has more stops than the graph has nodes.
fn Search.whole_graph(self, graph: Graph, avoided: Avoided) -> Region? {
  if @reach.stops.size > graph.node_count() { :all_but(avoided) } else { none }
}

// The only way to tell if this is affordable is to measure it, and give up if it's too large.
fn Search.reachable_part(edit self, graph: Graph, pattern: Pattern, avoided: Avoided) -> Region? {
  // It tries each time that the search's cost has doubled, and may see half that many links. Since
  // 1/2 + 1/4 + ... is less than 1, all of the tries together see fewer than the search has.
  cost = @reach.links_followed
  if cost <= 2 * @cost_at_last_measure { return none }

  @cost_at_last_measure = cost
  Region.within(graph, pattern, avoided, @reach.stops[origin].node, cost / 2)
}

// Keeps the stops that are on the approach, have rounds to spare, and aren't past the end.
fn Reach.without_dead_ends(
  self,
  front: Front,
  approach: Approach,
  past: Set<StopNumber>,
  end: NodeNumber,
) -> Front {
  proved require @has_fronts([front]) and @are_past(past, end)

  claim @has_fronts([result])
  claim every graph: Graph {
    every pattern: Pattern {
      every path: LinkPath {
        every repeats: List<Size> {
          if @is_on_course(graph, pattern, path, repeats, front)
              and approach.has_path(graph, pattern, path, repeats)
              and graph.number_of(path.nodes[path.moves.size]) == end {
            @is_on_course(graph, pattern, path, repeats, result)
          }
        }
      }
    }
  } by {
    round_is_kept(
      approach,
      graph,
      pattern,
      path,
      repeats,
      front.repeats.size,
      max(front.rounds - 1, 0),
    )
    paths_never_turn_back(
      self,
      graph,
      path,
      front.length + pattern.segments[front.repeats.size].links(max(front.rounds - 1, 0)),
    )
  }

  index = front.repeats.size
  stops = front.stops.filter(stop => {
    front.rounds < approach.count(index)
      and approach.has(index, @stops[stop].node)
      and not past.has(stop)
  })

  Front { repeats: front.repeats, length: front.length, rounds: front.rounds, stops }
}

// Returns the stops whose every walk has been to a node and left it.
fn Reach.stops_past(edit self, fronts: [Front], node: NodeNumber) -> Set<StopNumber> {
  proved require @has_fronts(fronts)

  claim @are_past(result, node)

  var past = Set<StopNumber>()
  for stop in fronts.flat_map(front => front.stops) {
    if @stops[stop].node != node and @lists.has(@stops[stop].gates, node) { past.add(stop) }
  }

  past
}
