// Keeping chosen nodes out of an answer, as a user sees it.

import relations { Graph, Link, QueryError }
import ../src/helpers { links }
import ../test/support/graphs { lineage, ring }
import ./cases { Case, family_rules }

const supplier = `supplier "tier {n}" = buys{n: 1..5}`

fn suppliers(rules: Str = supplier) -> Case {
  Case(rules, Graph(links("a buys b, b buys d, a buys c, c buys e, e buys d")))
}

// Ann and Bob have the same two parents, and Hal shares only their father.
fn household(rules: Str = family_rules) -> Case {
  parents = links("ann parent mom, ann parent dad, bob parent mom, bob parent dad, hal parent dad")
  Case(rules, Graph(parents + links("dad spouse mom"), mutual: ["spouse"]))
}

test "a pair's answer is from the paths that remain, for just that query" {
  trade = suppliers()
  expect trade.between("a", "d", ["b"]) == ["tier 3: a c e d"]
  expect trade.between("a", "d", ["b", "e"]) == []
  expect trade.best("a", "d", []) == "tier 2: a b d"
}

test "a list has those who can be reached another way" {
  trade = suppliers()
  avoid: List<Text> = each(["b"], ["b", "a", "b"])
  expect trade.related("a", avoid) == ["tier 1: a c", "tier 3: a c e d", "tier 2: a c e"]
  expect trade.bearers("a", "supplier", avoid: avoid) == trade.related("a", avoid)
  expect trade.bearers("a", "supplier", [("n", 2)], avoid: avoid) == ["tier 2: a c e"]
}

test "an avoided node is never listed, and a query to one finds nothing" {
  expect suppliers().between("a", "d", ["d"]) == []
  expect suppliers().summary("a", "d", avoid: ["d"]) == []
  expect suppliers().related("a", ["d"]) == ["tier 1: a b", "tier 1: a c", "tier 2: a c e"]
}

test "the node that's asked from is never avoided, and the list's order and repeats don't matter" {
  expect suppliers().between("a", "d", ["b", "a", "b"]) == ["tier 3: a c e d"]
  expect suppliers().summary("a", "d", avoid: ["b", "a", "b"]) == ["tier 3: a c e d"]
  expect suppliers("{supplier}\nself = buys\{0}").between("a", "a", ["a"]) == ["self: a"]
}

test "the first unknown node in the list is refused, after a pair's own" {
  trade = suppliers()
  avoid: List<Text> = ["b", "z", "y"]
  to = each("d", "b")
  expect trade.best("a", to, avoid) fails QueryError.unknown_node("z")
  expect trade.between("a", to, avoid) fails QueryError.unknown_node("z")
  expect trade.best("a", "x", avoid) fails QueryError.unknown_node("x")
  expect trade.between("a", "x", avoid) fails QueryError.unknown_node("x")
  expect trade.best("w", "x", avoid) fails QueryError.unknown_node("w")
  expect trade.between("w", "x", avoid) fails QueryError.unknown_node("w")
}

test "an unknown node in the list is refused before a summary's options or a relation's name" {
  trade = suppliers()
  avoid: List<Text> = ["b", "z", "y"]
  (paths, limit) = each((1, 9), (1, 0), (0, 9))
  expect trade.summary("a", "d", paths, limit, avoid: avoid) fails QueryError.unknown_node("z")
  expect trade.summary("a", "x", paths, limit, avoid: avoid) fails QueryError.unknown_node("x")
  expect trade.related("a", avoid) fails QueryError.unknown_node("z")
  expect trade.related("w", avoid) fails QueryError.unknown_node("w")
  name = each("supplier", "aunt")
  expect trade.bearers("a", name, avoid: avoid) fails QueryError.unknown_node("z")
  expect trade.bearers("a", "supplier", [("m", 1)], avoid: avoid) fails QueryError.unknown_node("z")
  expect trade.bearers("w", "supplier", avoid: avoid) fails QueryError.unknown_node("w")
}

test "0 paths are refused even in a summary to an avoided node" {
  expect suppliers().summary("a", "d", paths: 0, avoid: ["d"]) fails QueryError.no_paths
}

test "a summary's options count only what remains" {
  sales = ["m", "n", "o"].flat_map(via => links("a sells {via}, {via} ships b"))
  graph = Graph(sales + links("a owns p, p owns q, q owns b"))
  trade = Case("partner = sells ships\nowner = owns\{3}", graph)
  expect trade.summary("a", "b", paths: 2, avoid: ["m"])
    == ["partner: a n b, a o b", "owner: a p q b"]
  expect trade.summary("a", "b", limit: 1, avoid: ["m", "n", "o"]) == ["owner: a p q b"]
}

test "a path through an avoided node still rules a term out" {
  expect household().between("ann", "bob", ["dad"]) == ["sibling: ann mom bob"]
  expect household().summary("ann", "bob", avoid: ["dad"]) == ["sibling: ann mom bob"]
  expect household().bearers("ann", "half sibling", avoid: ["dad"]) == []
}

test "the one path that an `unless another` lets off can be avoided" {
  expect household().between("ann", "hal", ["mom"]) == ["half sibling: ann dad hal"]
  expect household().between("ann", "hal", ["dad"]) == []
  expect household().summary("ann", "hal", avoid: ["dad"]) == []
  expect household().related("ann", ["dad"]) == ["sibling: ann mom bob", "parent: ann mom"]
}

test "a test on links still sees a link to an avoided node" {
  family = household("single = parent[no link spouse]\nmarried = parent[has link spouse]")
  expect family.between("ann", "mom", ["dad"]) == ["married: ann mom"]
}

fn layered() -> Case { Case(`source = from{hops: 1..100}`, Graph(lineage())) }

fn by_30b() -> Text {
  layers = List.filled_by(60, at => if at == 29 { "30b" } else { "{at + 1}a" })
  "source: s {layers.join(" ")} t"
}

test "the paths through an avoided node aren't listed" {
  expect layered().best("s", "t", ["30a"]) == by_30b()
  expect layered().summary("s", "t", avoid: ["30a"]) == [by_30b()]
  expect layered().between("s", "t", ["30a", "30b"]) == []
  expect layered().summary("s", "t", avoid: ["30a", "30b"]) == []
  expect layered().related("s", ["30a", "30b"]).size == 58
}

fn friends(rules: Str) -> Case { Case(rules, Graph(ring("knows", 4000), mutual: ["knows"])) }

fn odd_nodes() -> List<Text> { List.filled_by(2000, at => "{2 * at + 1}") }

test "a huge bound stays cheap with thousands of nodes avoided" {
  known = friends(`contact = knows{n: 1..1000000}`)
  expect known.best("0", "2", odd_nodes()) is none

  found = known.terms.related(known.graph, "0", avoid: odd_nodes())
  expect found.map(relation => "{relation.path.end()}")
    == List.filled_by(39, at => "{100 * (at + 1)}").sorted()
  expect found.first_where(relation => relation.path.end() == "2000")?.counts.get("n") == 20
}

test "a query to an avoided node doesn't search to a huge bound" {
  known = friends(`contact = knows{n: 2..1000000}`)
  expect known.between("0", "1", ["1"]) == []
  expect known.summary("0", "1", limit: 1, avoid: ["1"]) == []
}

// The neighbors of a node in the ring, but for one.
fn neighbors(node: Int, kept: Int? = none) -> List<Text> {
  around = [1, 7, 100, -1, -7, -100].map(ahead => (node + ahead).floor_mod(4000))
  around.filter(other => other != kept).map(other => "{other}")
}

test "a query to a node that's cut off doesn't search to a huge bound" {
  pattern = each(`knows{n: 2..1000000}`, `(knows knows){1..1000000}`, `knows{1..1000000} knows`)
  known = friends("contact = {pattern}")
  expect known.best("0", "2", []) == "contact: 0 1 2"

  // The second list leaves the ring in two halves, and the third leaves out all the odd nodes.
  walls = List.filled_by(200, at => "{if at < 100 { 500 + at } else { 2400 + at }}")
  (to, avoid) = each(("2", neighbors(2)), ("1500", walls), ("2", odd_nodes()))
  expect known.best("0", to, avoid) is none
  expect known.summary("0", to, limit: 1, avoid: avoid) == []
}

test "a node is cut off if the rule can't get to it, though other paths can" {
  bosses = links("2 boss 50, 3 boss 2, 2 owns 60, 3 owns 60")
  graph = Graph(ring("knows", 4000) + bosses, mutual: ["knows"])
  (last, to) =
    each(("boss", "50"), ("knows[has link ^boss] knows", "3"), ("[has link ^boss] owns", "60"))
  known = Case("far = knows\{1..1000000} {last}", graph)
  expect known.best("0", to, []) is not none
  expect known.best("0", to, ["2"]) is none
  expect known.summary("0", to, limit: 1, avoid: ["2"]) == []
}

test "a summary that's left with room doesn't search beyond either of its nodes" {
  known = friends(`contact = knows{n: 1..1000000}`)
  avoid = each(neighbors(1, kept: 0), neighbors(0, kept: 1))
  expect known.summary("0", "1", limit: 2, avoid: avoid) == ["contact: 0 1"]
}

test "a search that's left with a few nodes doesn't keep going round them" {
  members = ["0", "a", "b", "c", "d", "e"]
  club = members.flat_map(one => members.map(other => Link(one, "knows", other)))
  graph = Graph(ring("knows", 4000) + club + links("d knows 9"), mutual: ["knows"])
  known = Case(`far = knows{1..1000000} knows{1..1000000} knows{4..1000000}`, graph)
  expect known.best("0", "d", []) is not none
  expect known.best("0", "d", ["9"]) is none
}
