// The closest relations, for a pair and for everyone, as a user sees them.

import relations { Graph, Link, Node, QueryError, Table }
import ../src/helpers { links, ring }

const family_rules: Str = embed "../demo/family.rules"

// A graph with its table.
data Case { terms: Table, graph: Graph }

fn Case.new(rules: Str, take graph: Graph) -> Case { Case { terms: Table.parse(rules), graph } }

fn Case.related(self, from: Str) -> List<Text> {
  found = @terms.related(@graph, from)
  found.map(relation => "{relation.term}: {relation.path.nodes.join(" ")}")
}

fn Case.summary(self, from: Str, to: Str, paths: Size = 1, limit: Size? = none) -> List<Text> {
  found = @terms.summary(@graph, from, to, paths, limit)
  found.map(entry => "{entry.term}: {entry.paths.map(path => path.nodes.join(" ")).join(", ")}")
}

fn siblings() -> Case {
  parents = links("ann parent mia, ann parent tom, bob parent mia, bob parent tom")
  Case(family_rules, Graph(parents, [Node("bob", [("sex", :text("male"))])]))
}

fn double_cousins() -> Case {
  chains = ["a p g", "b r q g", "a a1 a2 a3 a4 a5 top", "b b1 b2 b3 b4 b5 top"]
  parents = chains.flat_map(chain => {
    ids = chain.words().list()
    List.filled_by(ids.size - 1, at => Link(ids[at], "parent", ids[at + 1]))
  })

  Case(family_rules, Graph(parents))
}

fn traders() -> Case {
  rules = "partner = sells ships\nowner = owns\npartner = funds\ncustomer = sells"
  Case(rules, Graph(links("a sells m, m ships b, a funds b, a sells b, a owns b")))
}

fn line() -> Case {
  Case(`line "{u}/{d}" = x{u: 0..2} x{d: 0..2}`, Graph(links("a x b, b x c")))
}

fn suppliers() -> Case {
  rules = `supplier "tier {n}" = buys{n: 1..3} unless owns{n}`
  Case(rules, Graph(links("a buys b, a owns b, a buys c, c buys b")))
}

test "a summary gives a relation once, and leaves out a term that's hidden on every path" {
  expect siblings().summary("ann", "bob") == ["brother: ann mia bob"]
  expect siblings().summary("ann", "bob", paths: 5) == ["brother: ann mia bob, ann tom bob"]
}

test "the closest relation comes first whatever its rank, and is the one that a limit keeps" {
  both: List<Text> = [
    "first cousin once removed: a p g q r b",
    "fifth cousin: a a1 a2 a3 a4 a5 top b5 b4 b3 b2 b1 b",
  ]
  expect double_cousins().summary("a", "b") == both
  limit = each(0, 1, 2, 3)
  expect double_cousins().summary("a", "b", limit: limit) == both.first_items(limit)
}

test "an entry has its relation's name and counts" {
  family = double_cousins()
  entry = family.terms.summary(family.graph, "a", "b")[0]
  expect entry.name == "cousin" and entry.counts == Map.of_pairs([("degree", 1), ("removed", 1)])
}

test "an entry has the paths of each rule that gives its relation, closest first" {
  expect traders().summary("a", "b", paths: 5)
    == ["owner: a b", "partner: a b, a m b", "customer: a b"]
  expect traders().summary("a", "b", paths: 5, limit: 2) == ["owner: a b", "partner: a b, a m b"]
}

test "relations are the same only if their names, terms and counts all are" {
  rules = `
    kin = a{u: 1} a{d: 0}
    kin = b{d: 0} b{u: 1}
    kin = c{u: 0} c{d: 1}
    kin = d{u: 1}
    kin "folk" = e{u: 1} e{d: 0}
    folk "kin" = f{u: 1} f{d: 0}
    `
  kin = Case(rules, Graph(["a", "b", "c", "d", "e", "f"].map(kind => Link("p", kind, "q"))))
  expect kin.summary("p", "q", paths: 5)
    == ["kin: p q, p q", "kin: p q", "kin: p q", "folk: p q", "kin: p q"]
}

test "unrelated nodes have an empty summary" {
  expect traders().summary("b", "a") == []
  expect Case("", Graph(links("a x b"))).summary("a", "b") == []
}

test "a summary is refused for 0 paths or an unknown node, whatever its limit" {
  limit: Size? = each(none, some(0), some(1))
  expect traders().summary("a", "b", 0, limit) fails QueryError.no_paths
  expect traders().summary("a", "z", each(0, 1), limit) fails QueryError.unknown_node("z")
  expect traders().summary("z", "b", 1, limit) fails QueryError.unknown_node("z")
  expect "{QueryError.no_paths}" == "every term comes with a path, so a summary can't have 0 paths"
}

test "counts that no path is given have no entry" {
  expect line().summary("a", "c", paths: each(1, 5)) == ["2/0: a b c"]
}

test "a term whose every path is ruled out has no entry" {
  expect suppliers().summary("a", "b") == ["tier 2: a c b"]
}

test "a summary that's full doesn't search further by any rule" {
  rules = "boss of contact = knows\{1..1000000} boss\ncontact = knows\{n: 1..1000000}"
  friends = Case(rules, Graph(ring("knows", 4000), mutual: ["knows"]))
  expect friends.summary("0", "1", limit: 2) == ["contact: 0 1", "contact: 0 100 101 1"]
  found = friends.terms.summary(friends.graph, "0", "1", limit: 2)
  expect found.map(entry => entry.counts["n"]) == [1, 3]
}

test "everyone who is related is listed once, with the most specific term" {
  expect siblings().related("ann") == ["brother: ann mia bob", "parent: ann mia", "parent: ann tom"]
}

test "a relative is listed by their closest path, though the best term is for a longer one" {
  family = double_cousins()
  found = family.terms.related(family.graph, "a")
  expect found.map(relation => relation.path.end())
    == ["a1", "a2", "a3", "a4", "a5", "b", "b1", "b2", "b3", "g", "p", "r", "top"]
  expect found[5].term == "first cousin once removed"
  expect family.terms.best(family.graph, "a", "b")?.term == "fifth cousin"
}

test "rank decides among a relative's shortest paths" {
  expect traders().related("a") == ["owner: a b", "customer: a m"]
}

test "a node with no relations has an empty list, and an unknown one is refused" {
  expect traders().related("b") == []
  expect traders().related("z") fails QueryError.unknown_node("z")
}

test "a node is related to itself by a rule that fits a path of no links" {
  expect line().related("a") == ["0/0: a", "1/0: a b", "2/0: a b c"]
}

test "a relative whose shortest path is ruled out is listed by a longer one" {
  expect suppliers().related("a") == ["tier 2: a c b", "tier 1: a c"]
}

test "everyone at any distance is related without searching to the bound" {
  terms = Table.parse(`contact = knows{n: 1..1000000}`)
  friends = Graph(ring("knows", 4000), mutual: ["knows"])
  expect terms.related(friends, "0") == terms.bearers(friends, "0", "contact")
}

test "everyone in a large organization is labeled" {
  set_time_limit(120s)
  terms = Table.parse(`
    boss = boss{n: 1..20}
    colleague = boss{u: 1..20} ^boss{d: 1..20}
    `)
  staff = Graph(List.filled_by(49_999, at => Link("{at + 1}", "boss", "{at / 8}")))
  found = terms.related(staff, "49999")
  expect found.count(relation => relation.term == "boss") == 6
  expect found.count(relation => relation.term == "colleague") == 49_993
  expect found[0].path.end() == "0" and found[0].term == "boss" and found[0].counts["n"] == 6
}
