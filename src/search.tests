import random
import ../test/support/graphs { lineage }
import ./graph { Link, Node }
import ./helpers { links, parsed }

fn number(graph: Graph, id: Str) -> NodeNumber {
  graph.number_of(id) else panic("the test names its own nodes")
}

// Returns each path's nodes, and its repeats.
fn found(graph: Graph, text: Str, from: Str, to: Str, limit: Size? = none) -> List<Text> {
  reach = Reach(graph, parsed(text), Avoided.nothing(), number(graph, from))
  reach.shapes_to(number(graph, to)).flat_map(shape => {
    reach.paths(graph, shape, limit).map(path => "{path.nodes.join(" ")} {shape.repeats}")
  })
}

test "every path within the bounds is found, shortest first" {
  graph = Graph(links("a x c, c x d, a x b, b x d, a x d, b x c"))
  expect found(graph, `x{1..3}`, "a", "d") == ["a d [1]", "a b d [2]", "a c d [2]", "a b c d [3]"]
  expect found(graph, `x{2}`, "a", "d") == ["a b d [2]", "a c d [2]"]
}

test "a path never comes back to its start, its end or a node between them" {
  graph = Graph(links("a x m, b x m, m x top"))
  expect found(graph, `x{1..2} ^x{1..2}`, "a", each("a", "m")) == []
  expect found(graph, `x{1..2} ^x{1..2}`, "a", "b") == ["a m b [1, 1]"]
}

test "a path of no links fits a pattern that allows no repeats" {
  expect found(Graph(links("a x a")), `x{0..3}`, "a", "a") == ["a [0]"]
}

test "earlier segments repeat most, unless the counts are tied" {
  graph = Graph(links("a x b, b x c"))
  expect found(graph, `x{1..2} x{0..2}`, "a", "c") == ["a b c [2, 0]", "a b c [1, 1]"]
  expect found(graph, `x{n: 0..2} x{n}`, "a", "c") == ["a b c [1, 1]"]
}

test "a group is repeated whole" {
  graph = Graph(links("a x b, b y c, c x d, d y e"))
  expect found(graph, `(x y){1..5}`, "a", "e") == ["a b c d e [2]"]
  expect found(graph, `(x y){1..5}`, "a", "d") == []
}

test "the largest bound doesn't keep a search going round a cycle" {
  graph = Graph(links("a x b, b x c, c x d, d x b"))
  expect found(graph, `x{1..72057594037927936}`, "a", "d") == ["a b c d [3]"]
}

test "a search can stop at the first of 2^60 paths" {
  expect found(Graph(lineage()), `from{1..99}`, "s", "t", limit: 1).size == 1
}

test "walks that would have to come back through a bottleneck aren't tried one by one" {
  // Only "side" leads round the bottleneck at s, and it has no way into the lineage.
  around = "report from s, chart from s, report from side, side from top, s from top"
  graph = Graph(lineage() + links(around))
  expect found(graph, `from{1..99} ^from{1..99}`, "report", "chart")
    == ["report s chart [1, 1]", "report side top s chart [2, 2]"]
}

test "a wide segment doesn't keep an earlier one going round a small cycle" {
  things = List.filled_by(500, at => Link("b", "owns", "thing{at}"))
  graph = Graph(links("a x b, b x c, c x a, a x d, d x b, d x c") + things, mutual: ["x"])
  pattern = parsed(`x{1..1000000} owns`)
  var search = Search(graph, pattern, 0)
  for longest in 0..=4 {
    _ = search.shapes_within(graph, pattern, Avoided.nothing(), longest, 0)
  }

  expect search.is_over()
}

test "a search doesn't go back and forth along mutual links" {
  graph = Graph(List.filled_by(500, at => Link("{at}", "x", "{at + 1}")), mutual: ["x"])
  expect Reach(graph, parsed(`x{1..9999}`), Avoided.nothing(), 0).stops.size == 501
}

// Searches from "a" to "d" by each pattern, and returns the nodes of the first paths of this length
// by the last shape that no other shape or single path has.
fn unhidden(
  graph: Graph,
  patterns: [Text],
  length: Size,
  singles: [LinkPath] = [],
  limit: Size = 9,
) -> List<Text> {
  (start, end) = (number(graph, "a"), number(graph, "d"))
  var searches = List<Search>(), bundles = singles.map(path => Bundle.single(path))
  for at, text in patterns {
    pattern = parsed(text)
    searches.push(Search(graph, pattern, start))
    shapes = searches[at].shapes_within(graph, pattern, Avoided.nothing(), length, end)
    bundles += shapes.filter(shape => shape.length == length).map(shape => shape.bundle(at))
  }

  last = bundles.pop() else panic("a pattern has a shape")
  last.unhidden(graph, searches, bundles, limit).map(path => path.nodes.join(" "))
}

fn three_ways() -> Graph {
  Graph(links("a x b, b x d, a x c, c x d, a x e, e x d, b y b, c z c"))
}

test "a shape's paths are those that no better shape has, in order" {
  (patterns, limit, paths) = each(
    (`x x`, 9, "a b d, a c d, a e d"),
    (`x x`, 2, "a b d, a c d"),
    (`x[has link y] x; x x`, 1, "a c d"),
    (`x[has link y] x; x[has link z] x; x x`, 9, "a e d"),
    (`x{2}; x x`, 9, ""),
    (`x{0..2} x{0..2}`, 9, ""),
  )
  rules = patterns.split(';').map(text => "{text}")
  expect unhidden(three_ways(), rules, 2, limit: limit).join(", ") == paths
}

test "a link doesn't hide one of another kind between the same nodes" {
  expect unhidden(Graph(links("a x d, a y d, d x a")), ["x", "x|y|^x"], 1) == ["a d", "a d"]
}

test "a single path hides only itself, and can be hidden" {
  path = LinkPath { nodes: ["a", "b", "d"], moves: [Move { kind: "x" }, Move { kind: "x" }] }
  expect unhidden(three_ways(), ["x x"], 2, [path], 2) == ["a c d", "a e d"]

  graph = three_ways()
  (text, is_hidden) = each((`x[has link y] x`, true), (`x[has link z] x`, false))
  pattern = parsed(text)
  var search = Search(graph, pattern, 0)
  better =
    search.shapes_within(graph, pattern, Avoided.nothing(), 2, 3).map(shape => shape.bundle(0))
  expect Bundle.single(path).unhidden(graph, [search], better, 1).is_empty() == is_hidden
  expect Bundle.single(path).unhidden(graph, [], [:single(path)], 1) == []
}

// Returns how many arrivals a search from "0" records before it sees that "gate" has cut off "t".
fn work_to_give_up(graph: Graph, text: Str) -> Size {
  (start, gate, end) = (number(graph, "0"), number(graph, "gate"), number(graph, "t"))
  pattern = parsed(text)
  var search = Search(graph, pattern, start), longest: Size = 0
  while not search.is_over() {
    expect search.shapes_within(graph, pattern, Avoided([gate], start), longest, end).is_empty()
    longest += 1
  }

  search.reach.stops.sum(stop => stop.arrivals.size)
}

test "finding that the end is cut off takes a few passes over just what the search can reach" {
  text = each(`x{1..1000000}`, `(x x){1..1000000}`, `x{1..1000000} x|y`)
  for seed in 0..12 {
    var rng = random.new(u64(seed))
    (size, friends) = (30 + rng.below(100), 2 + rng.below(30))
    group = links("0 x 1, 1 x gate, gate x t")
      + List.filled_by(size * friends, at => Link("{at % size}", "x", "{rng.below(size)}"))
    mutual: List<Text> = if seed % 2 == 0 { ["x"] } else { [] }
    expect work_to_give_up(Graph(group, mutual: mutual), text) < 20 * group.size

    // These are beyond the end, or by a kind that isn't followed, or have no links at all.
    (from, kind) = [("t", "x"), ("0", "z"), ("p", "x")][rng.below(3)]
    chain = [Link(from, kind, "p0")] + List.filled_by(3000, at => Link("p{at}", kind, "p{at + 1}"))
    loners = List.filled_by(3000, at => Node("loner{at}"))
    work = work_to_give_up(Graph(group, loners, mutual), text)
    expect work < 20 * group.size
    expect work_to_give_up(Graph(group + chain, loners, mutual), text) == work
  }
}
