// Keeping chosen nodes out of an answer, as a user sees it.

import relations { Graph, Link, QueryError, Relation, Table }
import ../src/helpers { links, ring }

const family_rules: Str = embed "../demo/family.rules"
const supplier = `supplier "tier {n}" = buys{n: 1..5}`

// A graph with its table.
data Case { terms: Table, graph: Graph }

fn Case.new(rules: Str, take graph: Graph) -> Case { Case { terms: Table.parse(rules), graph } }

fn line(relation: Relation) -> Text { "{relation.term}: {relation.path.nodes.join(" ")}" }

fn Case.best(self, from: Str, to: Str, avoid: [Text]) -> Text? {
  @terms.best(@graph, from, to, avoid: avoid).map(line)
}

fn Case.between(self, from: Str, to: Str, avoid: [Text]) -> List<Text> {
  found = @terms.between(@graph, from, to, avoid: avoid).map(line)
  expect @best(from, to, avoid) == found.first()
  found
}

fn suppliers(rules: Str = supplier) -> Case {
  Case(rules, Graph(links("a buys b, b buys d, a buys c, c buys e, e buys d")))
}

// Ann and Bob have the same two parents, and Hal shares only their father.
fn household(rules: Str = family_rules) -> Case {
  parents = links("ann parent mom, ann parent dad, bob parent mom, bob parent dad, hal parent dad")
  Case(rules, Graph(parents + links("dad spouse mom"), mutual: ["spouse"]))
}

test "a pair's answer is from the paths that remain, for just that query" {
  trade = suppliers()
  expect trade.between("a", "d", ["b"]) == ["tier 3: a c e d"]
  expect trade.between("a", "d", ["b", "e"]) == []
  expect trade.best("a", "d", []) == "tier 2: a b d"
}

test "a query to an avoided node finds nothing" {
  expect suppliers().between("a", "d", ["d"]) == []
}

test "the node that's asked from is never avoided, and the list's order and repeats don't matter" {
  expect suppliers().between("a", "d", ["b", "a", "b"]) == ["tier 3: a c e d"]
  expect suppliers("{supplier}\nself = buys\{0}").between("a", "a", ["a"]) == ["self: a"]
}

test "the first unknown node in the list is refused, after a pair's own" {
  trade = suppliers()
  avoid: List<Text> = ["b", "z", "y"]
  to = each("d", "b")
  expect trade.best("a", to, avoid) fails QueryError.unknown_node("z")
  expect trade.between("a", to, avoid) fails QueryError.unknown_node("z")
  expect trade.best("a", "x", avoid) fails QueryError.unknown_node("x")
  expect trade.between("a", "x", avoid) fails QueryError.unknown_node("x")
  expect trade.best("w", "x", avoid) fails QueryError.unknown_node("w")
  expect trade.between("w", "x", avoid) fails QueryError.unknown_node("w")
}

test "a path through an avoided node still rules a term out" {
  expect household().between("ann", "bob", ["dad"]) == ["sibling: ann mom bob"]
}

test "the one path that an `unless another` lets off can be avoided" {
  expect household().between("ann", "hal", ["mom"]) == ["half sibling: ann dad hal"]
  expect household().between("ann", "hal", ["dad"]) == []
}

test "a test on links still sees a link to an avoided node" {
  family = household("single = parent[no link spouse]\nmarried = parent[has link spouse]")
  expect family.between("ann", "mom", ["dad"]) == ["married: ann mom"]
}

// The node s, 60 layers of two nodes and then t, each with a link to every node of the next layer.
fn lineage() -> Case {
  var found = links("s from 1a, s from 1b, 60a from t, 60b from t")
  for layer in 1..60 {
    for own in ["a", "b"] {
      found += ["a", "b"].map(next => Link("{layer}{own}", "from", "{layer + 1}{next}"))
    }
  }

  Case(`source = from{hops: 1..100}`, Graph(found))
}

fn by_30b() -> Text {
  layers = List.filled_by(60, at => if at == 29 { "30b" } else { "{at + 1}a" })
  "source: s {layers.join(" ")} t"
}

test "the paths through an avoided node aren't listed" {
  expect lineage().best("s", "t", ["30a"]) == by_30b()
  expect lineage().between("s", "t", ["30a", "30b"]) == []
}

fn friends(rules: Str) -> Case { Case(rules, Graph(ring("knows", 4000), mutual: ["knows"])) }

fn odd_nodes() -> List<Text> { List.filled_by(2000, at => "{2 * at + 1}") }

test "a huge bound stays cheap with thousands of nodes avoided" {
  expect friends(`contact = knows{n: 1..1000000}`).best("0", "2", odd_nodes()) is none
}

test "a query to an avoided node doesn't search to a huge bound" {
  expect friends(`contact = knows{n: 2..1000000}`).between("0", "1", ["1"]) == []
}
