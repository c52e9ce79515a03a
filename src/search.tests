import scan
import ./graph { Link }
import ./helpers { lattice, links }
import ./syntax { parse_pattern }

// Returns each path's nodes, and its repeats.
fn found(graph: Graph, text: Str, from: Str, to: Str, limit: Size? = none) -> List<Text> {
  var input = scan.new(text)
  start = graph.number_of(from) else panic("the test names its own nodes")
  end = graph.number_of(to) else panic("the test names its own nodes")
  reach = Reach(graph, parse_pattern(edit input), start)
  reach.shapes_to(end).flat_map(shape => {
    reach.paths(graph, shape, limit).map(path => "{path.nodes.join(" ")} {shape.repeats}")
  })
}

test "every path within the bounds is found, shortest first" {
  graph = Graph(links("a x c, c x d, a x b, b x d, a x d, b x c"))
  expect found(graph, `x{1..3}`, "a", "d") == ["a d [1]", "a b d [2]", "a c d [2]", "a b c d [3]"]
  expect found(graph, `x{2}`, "a", "d") == ["a b d [2]", "a c d [2]"]
}

test "a path never comes back to its start, its end or a node between them" {
  graph = Graph(links("a x m, b x m, m x top"))
  expect found(graph, `x{1..2} ^x{1..2}`, "a", each("a", "m")) == []
  expect found(graph, `x{1..2} ^x{1..2}`, "a", "b") == ["a m b [1, 1]"]
}

test "a path of no links fits a pattern that allows no repeats" {
  expect found(Graph(links("a x a")), `x{0..3}`, "a", "a") == ["a [0]"]
}

test "earlier segments repeat most, unless the counts are tied" {
  graph = Graph(links("a x b, b x c"))
  expect found(graph, `x{1..2} x{0..2}`, "a", "c") == ["a b c [2, 0]", "a b c [1, 1]"]
  expect found(graph, `x{n: 0..2} x{n}`, "a", "c") == ["a b c [1, 1]"]
}

test "a group is repeated whole" {
  graph = Graph(links("a x b, b y c, c x d, d y e"))
  expect found(graph, `(x y){1..5}`, "a", "e") == ["a b c d e [2]"]
  expect found(graph, `(x y){1..5}`, "a", "d") == []
}

test "the largest bound doesn't keep a search going round a cycle" {
  graph = Graph(links("a x b, b x c, c x d, d x b"))
  expect found(graph, `x{1..72057594037927936}`, "a", "d") == ["a b c d [3]"]
}

test "a search can stop at the first of 2^59 paths" {
  expect found(Graph(lattice(60)), `from{1..99}`, "a0", "b60", limit: 1).size == 1
}

test "walks that would have to come back through a bottleneck aren't tried one by one" {
  // Only "side" leads round the bottleneck at a0, and it has no way into the lattice.
  around = "report from a0, chart from a0, report from side, side from top, a0 from top"
  graph = Graph(lattice(60) + links(around))
  expect found(graph, `from{1..99} ^from{1..99}`, "report", "chart")
    == ["report a0 chart [1, 1]", "report side top a0 chart [2, 2]"]
}

test "a wide segment doesn't keep an earlier one going round a small cycle" {
  things = List.filled_by(500, at => Link("b", "owns", "thing{at}"))
  graph = Graph(links("a x b, b x c, c x a, a x d, d x b, d x c") + things, mutual: ["x"])
  var input = scan.new(`x{1..1000000} owns`)
  pattern = parse_pattern(edit input)
  var search = Search(graph, pattern, 0)
  for longest in 0..=4 { _ = search.shapes_within(graph, pattern, longest, 0) }
  expect search.is_over()
}

test "a search doesn't go back and forth along mutual links" {
  graph = Graph(List.filled_by(500, at => Link("{at}", "x", "{at + 1}")), mutual: ["x"])
  var input = scan.new(`x{1..9999}`)
  expect Reach(graph, parse_pattern(edit input), 0).stops.size == 501
}
