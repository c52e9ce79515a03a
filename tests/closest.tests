// The closest relations, for a pair and for everyone, as a user sees them.

import relations { Graph, Link, Node, QueryError, Table }
import ../src/helpers { links, ring }

const family_rules: Str = embed "../demo/family.rules"

// A graph with its table.
data Case { terms: Table, graph: Graph }

fn Case.new(rules: Str, take graph: Graph) -> Case { Case { terms: Table.parse(rules), graph } }

fn Case.related(self, from: Str) -> List<Text> {
  found = @terms.related(@graph, from)
  found.map(relation => "{relation.term}: {relation.path.nodes.join(" ")}")
}

fn siblings() -> Case {
  parents = links("ann parent mia, ann parent tom, bob parent mia, bob parent tom")
  Case(family_rules, Graph(parents, [Node("bob", [("sex", :text("male"))])]))
}

fn double_cousins() -> Case {
  chains = ["a p g", "b r q g", "a a1 a2 a3 a4 a5 top", "b b1 b2 b3 b4 b5 top"]
  parents = chains.flat_map(chain => {
    ids = chain.words().list()
    List.filled_by(ids.size - 1, at => Link(ids[at], "parent", ids[at + 1]))
  })

  Case(family_rules, Graph(parents))
}

fn traders() -> Case {
  rules = "partner = sells ships\nowner = owns\npartner = funds\ncustomer = sells"
  Case(rules, Graph(links("a sells m, m ships b, a funds b, a sells b, a owns b")))
}

fn line() -> Case {
  Case(`line "{u}/{d}" = x{u: 0..2} x{d: 0..2}`, Graph(links("a x b, b x c")))
}

fn suppliers() -> Case {
  rules = `supplier "tier {n}" = buys{n: 1..3} unless owns{n}`
  Case(rules, Graph(links("a buys b, a owns b, a buys c, c buys b")))
}

test "everyone who is related is listed once, with the most specific term" {
  expect siblings().related("ann") == ["brother: ann mia bob", "parent: ann mia", "parent: ann tom"]
}

test "a relative is listed by their closest path, though the best term is for a longer one" {
  family = double_cousins()
  found = family.terms.related(family.graph, "a")
  expect found.map(relation => relation.path.end())
    == ["a1", "a2", "a3", "a4", "a5", "b", "b1", "b2", "b3", "g", "p", "r", "top"]
  expect found[5].term == "first cousin once removed"
  expect family.terms.best(family.graph, "a", "b")?.term == "fifth cousin"
}

test "rank decides among a relative's shortest paths" {
  expect traders().related("a") == ["owner: a b", "customer: a m"]
}

test "a node with no relations has an empty list, and an unknown one is refused" {
  expect traders().related("b") == []
  expect traders().related("z") fails QueryError.unknown_node("z")
}

test "a node is related to itself by a rule that fits a path of no links" {
  expect line().related("a") == ["0/0: a", "1/0: a b", "2/0: a b c"]
}

test "a relative whose shortest path is ruled out is listed by a longer one" {
  expect suppliers().related("a") == ["tier 2: a c b", "tier 1: a c"]
}

test "everyone at any distance is related without searching to the bound" {
  terms = Table.parse(`contact = knows{n: 1..1000000}`)
  friends = Graph(ring("knows", 4000), mutual: ["knows"])
  expect terms.related(friends, "0") == terms.bearers(friends, "0", "contact")
}

test "everyone in a large organization is labeled" {
  set_time_limit(120s)
  terms = Table.parse(`
    boss = boss{n: 1..20}
    colleague = boss{u: 1..20} ^boss{d: 1..20}
    `)
  staff = Graph(List.filled_by(49_999, at => Link("{at + 1}", "boss", "{at / 8}")))
  found = terms.related(staff, "49999")
  expect found.count(relation => relation.term == "boss") == 6
  expect found.count(relation => relation.term == "colleague") == 49_993
  expect found[0].path.end() == "0" and found[0].term == "boss" and found[0].counts["n"] == 6
}
