// The closest relations, for a pair and for everyone, as a user sees them.

import relations { Graph, Link, Node, QueryError, Table, Value }
import ../src/helpers { links }
import ../test/support/graphs { lineage, ring }
import ./cases { Case, family_rules }

fn siblings() -> Case {
  parents = links("ann parent mia, ann parent tom, bob parent mia, bob parent tom")
  Case(family_rules, Graph(parents, [Node("bob", [("sex", :text("male"))])]))
}

fn double_cousins() -> Case {
  chains = ["a p g", "b r q g", "a a1 a2 a3 a4 a5 top", "b b1 b2 b3 b4 b5 top"]
  parents = chains.flat_map(chain => {
    ids = chain.words().list()
    List.filled_by(ids.size - 1, at => Link(ids[at], "parent", ids[at + 1]))
  })

  Case(family_rules, Graph(parents))
}

fn traders() -> Case {
  rules = "partner = sells ships\nowner = owns\npartner = funds\ncustomer = sells"
  Case(rules, Graph(links("a sells m, m ships b, a funds b, a sells b, a owns b")))
}

fn two_steps() -> Case {
  Case(`line "{u}/{d}" = x{u: 0..2} x{d: 0..2}`, Graph(links("a x b, b x c")))
}

fn suppliers() -> Case {
  rules = `supplier "tier {n}" = buys{n: 1..3} unless owns{n}`
  Case(rules, Graph(links("a buys b, a owns b, a buys c, c buys b")))
}

test "a summary gives a relation once, and leaves out a term that's hidden on every path" {
  expect siblings().summary("ann", "bob") == ["brother: ann mia bob"]
  expect siblings().summary("ann", "bob", paths: 5) == ["brother: ann mia bob, ann tom bob"]
}

test "the closest relation comes first whatever its rank, and is the one that a limit keeps" {
  both: List<Text> = [
    "first cousin once removed: a p g q r b",
    "fifth cousin: a a1 a2 a3 a4 a5 top b5 b4 b3 b2 b1 b",
  ]
  expect double_cousins().summary("a", "b") == both
  limit = each(0, 1, 2, 3)
  expect double_cousins().summary("a", "b", limit: limit) == both.first_items(limit)
}

test "an entry has its relation's name and counts" {
  family = double_cousins()
  entry = family.terms.summary(family.graph, "a", "b")[0]
  expect entry.name == "cousin" and entry.counts == Map.of_pairs([("degree", 1), ("removed", 1)])
}

test "an entry has the paths of each rule that gives its relation, closest first" {
  expect traders().summary("a", "b", paths: 5)
    == ["owner: a b", "partner: a b, a m b", "customer: a b"]
  expect traders().summary("a", "b", paths: 5, limit: 2) == ["owner: a b", "partner: a b, a m b"]
}

test "relations are the same only if their names, terms and counts all are" {
  rules = `
    kin = a{u: 1} a{d: 0}
    kin = b{d: 0} b{u: 1}
    kin = c{u: 0} c{d: 1}
    kin = d{u: 1}
    kin "folk" = e{u: 1} e{d: 0}
    folk "kin" = f{u: 1} f{d: 0}
    `
  kin = Case(rules, Graph(["a", "b", "c", "d", "e", "f"].map(kind => Link("p", kind, "q"))))
  expect kin.summary("p", "q", paths: 5)
    == ["kin: p q, p q", "kin: p q", "kin: p q", "folk: p q", "kin: p q"]
}

test "unrelated nodes have an empty summary" {
  expect traders().summary("b", "a") == []
  expect Case("", Graph(links("a x b"))).summary("a", "b") == []
}

test "a summary is refused for 0 paths or an unknown node, whatever its limit" {
  limit: Size? = each(none, some(0), some(1))
  expect traders().summary("a", "b", 0, limit) fails QueryError.no_paths
  expect traders().summary("a", "z", each(0, 1), limit) fails QueryError.unknown_node("z")
  expect traders().summary("z", "b", 1, limit) fails QueryError.unknown_node("z")
  expect "{QueryError.no_paths}" == "every term comes with a path, so a summary can't have 0 paths"
}

test "counts that no path is given have no entry" {
  expect two_steps().summary("a", "c", paths: each(1, 5)) == ["2/0: a b c"]
}

test "a term whose every path is ruled out has no entry" {
  expect suppliers().summary("a", "b") == ["tier 2: a c b"]
}

test "a summary that's full doesn't search further by any rule" {
  rules = "boss of contact = knows\{1..1000000} boss\ncontact = knows\{n: 1..1000000}"
  friends = Case(rules, Graph(ring("knows", 4000), mutual: ["knows"]))
  expect friends.summary("0", "1", limit: 2) == ["contact: 0 1", "contact: 0 100 101 1"]
  found = friends.terms.summary(friends.graph, "0", "1", limit: 2)
  expect found.map(entry => entry.counts["n"]) == [1, 3]
}

test "a summary at its limit doesn't search for paths that its entries' counts rule out" {
  rules = "boss of contact = knows\{1..1000000} boss\ncontact = knows\{n: 1..1000000}"
  friends = Case(rules, Graph(ring("knows", 4000), mutual: ["knows"]))
  expect friends.summary("0", "1", paths: 3, limit: 1) == ["contact: 0 1"]
}

test "a rule without counts stops searching once its relation has all its paths" {
  friends = Case(`contact = knows{1..1000000}`, Graph(ring("knows", 4000), mutual: ["knows"]))
  expect friends.summary("0", "1", paths: 2) == ["contact: 0 1, 0 100 101 1"]
}

test "a rule whose relation has all its paths still hides longer ones" {
  rules = "near = x\{1..9}\nfar = x|y\{1..9}"
  known = Case(rules, Graph(links("a x b, a x c, c x b, a y d, d x c")))
  expect known.summary("a", "b") == ["near: a b", "far: a d c b"]
}

// The lineage of 2^60 paths. A node is given its attributes by its layer and its letter.
fn layered(rules: Str, attributes: fn(Int, Str) -> List<(Text, Value)>) -> Case {
  var nodes = ["s", "t"].map(id => Node(id, checked(true)))
  for layer in 1..=60 {
    for own in ["a", "b"] { nodes.push(Node("{layer}{own}", attributes(layer, own))) }
  }

  Case(rules, Graph(lineage(), nodes))
}

fn checked(is_checked: Bool) -> List<(Text, Value)> {
  if is_checked { [("checked", :number(1))] } else { [] }
}

// Each entry's term, and for each of its paths, the nodes where it doesn't take "a".
fn Case.sources(self, paths: Size = 1, limit: Size? = none) -> List<Text> {
  @terms.summary(@graph, "s", "t", paths, limit).map(entry => {
    expect entry.paths.all(path => path.moves.size == 61)
    expect (entry.counts.get("hops") else 61) == 61
    turns = entry.paths.map(path => path.nodes.filter(id => id.ends_with("b")).join(" "))
    "{entry.term}: {turns.map(ids => "[{ids}]").join(" ")}"
  })
}

const source = `source = from{hops: 1..100}`
const checked_source = `checked source = from[has checked]{hops: 1..100}`

test "paths that repeat a relation aren't listed" {
  found = layered(source, (_, _) => [])
  expect found.sources(paths: 3) == ["source: [] [1b] [2b]"]
  expect found.terms.summary(found.graph, "s", "t")[0].counts["hops"] == 61
}

test "paths that a better rule hides aren't listed" {
  rules = "{checked_source}\n{source}"
  expect layered(rules, (_, _) => checked(true)).sources() == ["checked source: []"]
  expect layered(rules, (layer, own) => checked("{layer}{own}" != "30b")).sources()
    == ["checked source: []", "source: [30b]"]
  expect layered(rules, (layer, own) => checked("{layer}{own}" != "60b")).sources(paths: 2)
    == ["checked source: [] [1b]", "source: [60b] [1b 60b]"]
}

test "paths that are hidden by several rules between them aren't listed" {
  rules = `
    by a = from{29} from[has checked] from{31}
    by b = from{29} from[no checked] from{31}
    source = from{61}
    `
  expect layered(rules, (_, own) => checked(own == "a")).sources() == ["by a: []", "by b: [30b]"]
}

test "paths that are given other counts by their own rule aren't listed" {
  rules = `source "{a}/{b}/{c}" = from{a: 0..50} from{b: 0..100} from{c: 0..100}`
  expect layered(rules, (_, _) => []).sources(paths: 2) == ["50/11/0: [] [1b]"]
}

test "the one path that a rule with many shapes doesn't hide is found" {
  rules = "via = from\{0..100} from[has checked] from\{1..100}\n{source}"
  all_b = List.filled_by(60, at => "{at + 1}b").join(" ")
  expect layered(rules, (_, own) => checked(own == "a")).sources(paths: 2)
    == ["via: [] [1b]", "source: [{all_b}]"]
}

// A rule for each of the tags 1 to 25, ahead of "source". The nodes 1a to 24a have their layer's.
fn tagged(pattern: Str) -> Case {
  rules = List.filled_by(25, at => "other = {pattern.replace("N", "{at + 1}")}") + [source]
  layered(rules.join("\n"), (layer, own) => {
    [("tag", :number(if own == "a" and layer < 25 { layer } else { 0 }))]
  })
}

test "rules that each hide a different half of the paths don't double the work" {
  untagged = List.filled_by(24, at => "{at + 1}b").join(" ")
  expect tagged(`from{0..100} from[tag = N] from{0..100}`).sources()
    == ["other: []", "source: [{untagged}]"]
  expect tagged(`from[tag != N]{60} from`).sources().size == 1
}

test "a rule's `unless` decides whether it hides 2^60 paths" {
  (absence, term) = each(("from", "first"), (`from{61}`, "source"), (`another from{61}`, "source"))
  rules = "first = from\{1..100} unless {absence}\n{source}"
  expect layered(rules, (_, _) => []).sources() == ["{term}: []"]
}

test "the paths of a relation that's past the limit aren't listed" {
  // The next entry would be "0", with the 2^59 paths by 1b.
  rules = `source "{n}" = from[has checked]{n: 0..60} from{1..61}`
  expect layered(rules, (_, own) => checked(own == "a")).sources(1_000_000_000, 1) == ["60: []"]
}

test "hidden paths that go up a lineage and down again aren't listed" {
  rules = `
    checked kin = from[has checked]{61} ^from[has checked]{60}
    kin = from{61} ^from{60}
    `
  expect layered(rules, (_, _) => checked(true)).summary("s", "1a").size == 1
}

test "everyone who is related is listed once, with the most specific term" {
  expect siblings().related("ann") == ["brother: ann mia bob", "parent: ann mia", "parent: ann tom"]
}

test "a relative is listed by their closest path, though the best term is for a longer one" {
  family = double_cousins()
  found = family.terms.related(family.graph, "a")
  expect found.map(relation => relation.path.end())
    == ["a1", "a2", "a3", "a4", "a5", "b", "b1", "b2", "b3", "g", "p", "r", "top"]
  expect found[5].term == "first cousin once removed"
  expect family.terms.best(family.graph, "a", "b")?.term == "fifth cousin"
}

test "rank decides among a relative's shortest paths" {
  expect traders().related("a") == ["owner: a b", "customer: a m"]
}

test "a node with no relations has an empty list, and an unknown one is refused" {
  expect traders().related("b") == []
  expect traders().related("z") fails QueryError.unknown_node("z")
}

test "a node is related to itself by a rule that fits a path of no links" {
  expect two_steps().related("a") == ["0/0: a", "1/0: a b", "2/0: a b c"]
}

test "a relative whose shortest path is ruled out is listed by a longer one" {
  expect suppliers().related("a") == ["tier 2: a c b", "tier 1: a c"]
}

test "everyone at any distance is related without searching to the bound" {
  terms = Table.parse(`contact = knows{n: 1..1000000}`)
  friends = Graph(ring("knows", 4000), mutual: ["knows"])
  expect terms.related(friends, "0") == terms.bearers(friends, "0", "contact")
}

test "everyone in a large organization is labeled" {
  set_time_limit(120s)
  terms = Table.parse(`
    boss = boss{n: 1..20}
    colleague = boss{u: 1..20} ^boss{d: 1..20}
    `)
  staff = Graph(List.filled_by(49_999, at => Link("{at + 1}", "boss", "{at / 8}")))
  found = terms.related(staff, "49999")
  expect found.count(relation => relation.term == "boss") == 6
  expect found.count(relation => relation.term == "colleague") == 49_993
  expect found[0].path.end() == "0" and found[0].term == "boss" and found[0].counts["n"] == 6
}
