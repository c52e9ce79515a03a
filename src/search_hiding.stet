// Finds the paths of one shape that no better shape has, so those that nothing hides.
//
// The better shapes may be from other searches. They're followed back from the end along with the
// path, and each drops out at the first link that it doesn't have. One that's left at the start
// hides the path.

part of search

// A stop in one of several searches, which all have the same start.
pub type Place { search: Size, stop: StopNumber }

Place is Ordered

// Some paths to one node, all of one length: those that have a shape, or just one.
pub type Bundle = shape(Place) | single(LinkPath)

// `search` is the position of the search that found the shape.
pub fn Shape.bundle(self, search: Size) -> Bundle { :shape(Place { search, stop: @end }) }

// Returns the first of a bundle's paths that none of the better bundles has, up to a limit, in the
// order of `LinkPath.comes_before`. The bundles all have the same end and length.
pub fn Bundle.unhidden(
  self,
  graph: Graph,
  searches: [Search],
  better: [Bundle],
  limit: Size,
) -> List<LinkPath> {
  require limit > 0

  var hiders = List<Place>(), taken = Set<LinkPath>()
  for bundle in better {
    match bundle {
      :shape(place) => hiders.push(place)
      :single(path) => taken.add(path)
    }
  }

  match self {
    :shape(place) => Walks { place, hiders: hiders.sorted() }.paths(graph, searches, taken, limit)
    :single(path) if taken.has(path) => []
    :single(path) if hiders.any(hider => hider.has_path(graph, searches, path)) => []
    :single(path) => [path]
  }
}

// The last link of a walk.
data LastLink { from: NodeNumber, move: read Move }

fn Reach.link_of(self, arrival: Arrival) -> LastLink {
  LastLink { from: @stops[arrival.from].node, move: @moves[arrival.move] }
}

// Returns where the walks that end with this link were before it, or none if there are no such.
fn Place.before(self, searches: [Search], link: LastLink) -> Place? {
  reach = searches[@search].reach
  arrivals = reach.stops[@stop].arrivals

  // A stop's arrivals are in order of the nodes that they're from.
  first = arrivals.partition_point(arrival => reach.link_of(arrival).from < link.from)
  for arrival in arrivals[first..] {
    own = reach.link_of(arrival)
    if own.from != link.from { break }
    if own.move == link.move { return Place { search: @search, stop: arrival.from } }
  }

  none
}

fn Place.has_path(self, graph: Graph, searches: [Search], path: LinkPath) -> Bool {
  var place = self
  for at, move in reverse path.moves {
    from = graph.number_of(path.nodes[at]) else panic("the path is one of the graph's")
    place = place.before(searches, LastLink { from, move }) else return false
  }

  true
}

// The walks to a place, and the places of the same node and length whose walks hide them. Those are
// in order, without repeats.
data Walks { place: Place, hiders: List<Place> }

// Returns the walks that end with one of the place's arrivals, as they were before it.
fn Walks.before(self, searches: [Search], arrival: Arrival) -> Walks {
  link = searches[@place.search].reach.link_of(arrival)
  var hiders = @hiders.filter_map(hider => hider.before(searches, link))
  hiders.sort()
  hiders.dedup()
  Walks { place: Place { ..@place, stop: arrival.from }, hiders }
}

// This is the second pass, as in `Reach.paths`, with the hiders at each stop of the trail. It never
// goes to a stop whose walks are all hidden, so it only turns back where a walk repeats a node.
fn Walks.paths(
  self,
  graph: Graph,
  searches: [Search],
  taken: Set<LinkPath>,
  limit: Size,
) -> List<LinkPath> {
  var covers = Covers {}
  if covers.hides_all(searches, self) { return [] }

  reach = searches[@place.search].reach
  var trail: List<Visit> = [Visit { stop: @place.stop }], walks: List<Walks> = [self]
  var on_trail = Set.of([reach.stops[@place.stop].node]), found = List<LinkPath>()
  while found.size < limit and edit trail.last() is some(visit) {
    stop = reach.stops[visit.stop]
    arrival = stop.arrivals.get(visit.tried) else {
      is_whole = visit.stop == origin
      _ = on_trail.swap_remove(stop.node)
      _ = trail.pop()
      _ = walks.pop()
      if is_whole {
        path = reach.path_along(graph, trail)
        if not taken.has(path) { found.push(path) }
      }

      continue
    }

    visit.tried += 1
    (new_gates, _) = reach.lists.split(reach.stops[arrival.from].gates, stop.gates)
    if new_gates.any(node => on_trail.has(node)) { continue }

    earlier = walks[walks.size - 1].before(searches, arrival)
    if covers.hides_all(searches, earlier) { continue }

    on_trail.add(reach.stops[arrival.from].node)
    trail.push(Visit { stop: arrival.from })
    walks.push(earlier)
  }

  found
}
