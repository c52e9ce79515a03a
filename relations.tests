// Patterns, `best`, `between` and `bearers`, as a user sees them. The other topics are in tests/.

import ./src/helpers { household, links, pipeline }
import ./test/support/graphs { lineage }
import ./tests/cases { Case, line }

test "the best term comes with its counts and its path" {
  terms = Table.parse(`colleague = boss{up: 1..3} ^boss{down: 1..3}`)
  found = terms.best(Graph(links("a boss b, b boss c, d boss c")), "a", "d") else panic("related")
  expect found.name == "colleague"
  expect found.counts == Map.of_pairs([("up", 2), ("down", 1)])
  expect "{found.path}" == "a -boss-> b -boss-> c <-boss- d"
}

test "a node has to pass every test in a bracket" {
  (sex, born, term) =
    each(("male", 1980, "elder brother"), ("male", 2000, "sibling"), ("female", 1980, "sibling"))
  rules = `
    elder brother = parent ^parent[sex = "male", born < start.born]
    sibling = parent ^parent
    `
  people = [
    Node("ann", [("born", :number(1990))]),
    Node("kim", [("sex", :text(sex)), ("born", :number(born))]),
  ]
  known = Graph(links("ann parent mom, kim parent mom"), people)
  expect Case(rules, known).between("ann", "kim") == ["{term}: ann mom kim"]
}

test "of an attribute that's given twice, the last value counts" {
  (first, last, term) = each((70, 10, "minor"), (10, 70, "senior"))
  bob = Node("bob", [("age", :number(first)), ("age", :number(last))])
  rules = "senior = knows[age > 60]\nminor = knows[age < 18]"
  expect Case(rules, Graph(links("ann knows bob"), [bob])).best("ann", "bob") == "{term}: ann bob"
}

test "a minus in a test is part of an attribute's name" {
  rules = "elder = parent[born < start.born-20]"
  var people = [Node("ann", [("born", :number(2000))]), Node("tom", [("born", :number(1950))])]
  expect Case(rules, Graph(links("ann parent tom"), people)).best("ann", "tom") is none

  people[0].attributes["born-20"] = :number(1980)
  expect Case(rules, Graph(links("ann parent tom"), people)).best("ann", "tom") == "elder: ann tom"
}

test "a test for a mutual link sees it from both ends, whichever way it's written" {
  move = each("spouse", "^spouse")
  rules = "unmarried = knows[no link {move}]\nmarried = knows[has link {move}]"
  known = Graph(links("a knows b, a knows c, a knows d, b spouse c"), mutual: ["spouse"])
  expect ["b", "c", "d"].flat_map(to => Case(rules, known).between("a", to))
    == ["married: a b", "married: a c", "unmarried: a d"]
}

test "a mutual link is always written as followed forward" {
  terms = Table.parse("spouse = ^spouse")
  mutual = Graph(links("ann spouse bob"), mutual: ["spouse"])
  expect terms.best(mutual, "bob", "ann").map(found => "{found.path}") == "bob -spouse-> ann"
  expect terms.best(mutual, "ann", "bob").map(found => "{found.path}") == "ann -spouse-> bob"

  directed = Graph(links("ann spouse bob"))
  expect terms.best(directed, "bob", "ann").map(found => "{found.path}") == "bob <-spouse- ann"
  expect terms.best(directed, "ann", "bob") is none
}

test "two links between the same nodes are different paths" {
  known = Graph(links("a boss b, b spouse a"), mutual: ["spouse"])
  expect Case("spouse = spouse\npartner = ^spouse\nboss = boss", known).between("a", "b")
    == ["spouse: a b", "boss: a b"]
}

test "paths of one rank and length are ordered from the far end, by id, kind and direction" {
  terms = Table.parse(`kin = x y|^y|z`)
  known = Graph(links("a x 9, a x 10, 9 y b, 10 z b, b y 10, 10 y b"))
  found = terms.between(known, "a", "b")
  expect found.map(relation => "{relation.path}")
    == ["a -x-> 10 -y-> b", "a -x-> 10 <-y- b", "a -x-> 10 -z-> b", "a -x-> 9 -y-> b"]
  expect terms.best(known, "a", "b") == found[0]
  expect terms.bearers(known, "a", "kin") == [found[0]]
}

test "paths with different counts are ordered from the far end too" {
  terms = Table.parse(`kin = x{up: 0..3} y{down: 0..3}`)
  known = Graph(links("a x b, b x e, e y f, a x c, c y d, d y f"))
  found = terms.between(known, "a", "f")
  expect found.map(line) == ["kin: a c d f", "kin: a b e f"]
  expect terms.best(known, "a", "f") == found[0]
  expect terms.bearers(known, "a", "kin").last() == found[0]
}

test "a path that fits a pattern in two ways is given once" {
  terms = Table.parse(`line = x{first: 0..2} x{second: 0..2}`)
  found = terms.between(Graph(links("a x b, b x c")), "a", "c")
  expect found.map(relation => relation.counts.values()) == [[2, 0]]
}

test "nobody is their own sibling, but a table can have a term for oneself" {
  expect Case("sibling = parent ^parent", household()).between("ann", "ann") == []
  expect Case(`self = parent{0}`, household()).between("ann", "ann") == ["self: ann"]
}

test "a rule with no steps fits just the path of no links" {
  ann = Node("ann", [("title", :text("dame"))])
  known = Case("titled = [has title]", Graph(links("ann knows bob"), [ann]))
  expect known.related("ann") == ["titled: ann"]
  expect known.related("bob") == []
  expect known.best("ann", "bob") is none
}

test "a node that isn't in the graph is refused" {
  terms = Table.parse("")
  expect terms.best(household(), "ann", "bob") is none
  expect terms.best(household(), "ann", "zed") fails QueryError.unknown_node("zed")
  expect terms.between(household(), "zed", "ann") fails QueryError.unknown_node("zed")
}

test "the best of 2^60 paths is found without listing them" {
  found = Table.parse(`source = from{hops: 1..99}`).best(Graph(lineage()), "s", "t")
  expect found?.counts.get("hops") == 61
}

test "a source that's read both directly and through a view doesn't make a query hang" {
  readers = links("report from t0, report from view, view from t0, chart from t0")
  known = Graph(pipeline(40) + readers)
  rules = "kin = from\{1..20} ^from\{1..20}"
  expect Case(rules, known).between("report", "chart")
    == ["kin: report t0 chart", "kin: report view t0 chart"]
  expect Case("kin = from\{3..20} ^from\{1..20}", known).between("report", "chart") == []

  // These are the chart, the view, and t1 to t39.
  expect Table.parse(rules).bearers(known, "report", "kin").size == 41
}

test "a term isn't given if a pattern that must be absent is there" {
  rules = "step-parent = parent spouse unless parent"
  known = Graph(links("ann parent mom, ann parent dad, hal parent dad, dad spouse mom"))
  expect Case(rules, known).between("hal", "mom") == ["step-parent: hal dad mom"]
  expect Case(rules, known).between("ann", "mom") == []
}

test "only unless another lets off the supporting path" {
  half = "half sibling = parent ^parent unless another parent ^parent"
  expect Case(half, household()).between("ann", "hal") == ["half sibling: ann dad hal"]
  expect Case(half, household()).between("ann", "bob") == []
  expect Case(half.replace("another", ""), household()).between("ann", "hal") == []
}

test "a walk that repeats a node doesn't rule a term out" {
  expect Case("parent = parent unless parent ^parent parent", household()).between("hal", "dad")
    == ["parent: hal dad"]
}

test "a pattern that must be absent can use the term's counts" {
  rules = `only = x{n: 1..3} unless y{n}`
  expect Case(rules, Graph(links("a x b, b x c, a y c"))).between("a", "c") == ["only: a b c"]
  expect Case(rules, Graph(links("a x b, b x c, a y d, d y c"))).between("a", "c") == []
}

test "a path gets other counts if an `unless` rules out its first ones" {
  rules = `line "{u}/{d}" = x{u: 0..2} x{d: 0..2} unless y{u}`
  known = Case(rules, Graph(links("a x b, b x c, a y m, m y c")))
  expect known.between("a", "c") == ["1/1: a b c"]
  expect known.summary("a", "c") == ["1/1: a b c"]

  // The path of no links fits `y{0}`, so a isn't listed.
  expect known.related("a") == ["1/0: a b", "1/1: a b c"]
  expect known.bearers("a", "line") == ["1/0: a b", "1/1: a b c"]
}

test "2^60 paths are ruled out without listing them" {
  rules = `only source = from{1..99} unless another from{1..99}`
  expect Case(rules, Graph(lineage())).between("s", "t") == []
}

test "a term is worded with its counts" {
  rules = `supplier "{level:ordinal}-level supplier" = buys{level: 1..3}`
  expect Case(rules, Graph(links("a buys b, b buys c, a buys c"))).between("a", "c")
    == ["first-level supplier: a c", "second-level supplier: a b c"]
}

test "everyone who bears a relation is listed once, under the term for their path" {
  terms = Table.parse(`
    half sibling = parent ^parent unless another parent ^parent
    sibling = parent ^parent
    `)
  expect terms.bearers(household(), "ann", "sibling").map(line)
    == ["sibling: ann dad bob", "half sibling: ann dad hal"]
  expect terms.bearers(household(), "ann", "half sibling").map(line)
    == ["half sibling: ann dad hal"]
  expect terms.bearers(household(), "dad", "sibling") == []
}

test "a relation can have several rules" {
  terms = Table.parse("contact = y\ncontact = x")
  found = terms.bearers(Graph(links("a x b, a x c, a y c")), "a", "contact")
  expect found.map(relation => "{relation.path}") == ["a -x-> b", "a -y-> c"]
}

test "a list can be limited to given counts" {
  terms = Table.parse(`supplier "tier {level}" = buys{level: 1..2}`)
  known = Graph(links("a buys b, b buys c, a buys c, c buys d"))
  expect terms.bearers(known, "a", "supplier").map(line)
    == ["tier 1: a b", "tier 1: a c", "tier 2: a c d"]
  expect terms.bearers(known, "a", "supplier", [("level", 2)]).map(line)
    == ["tier 2: a b c", "tier 2: a c d"]
  expect terms.bearers(known, "a", "supplier", [("level", 3)]) == []
}

test "a node that's listed for some counts has the term that `between` gives its path" {
  known = Case(`line "{u}/{d}" = x{u: 0..2} x{d: 0..2}`, Graph(links("a x b, b x c")))
  expect known.bearers("a", "line", [("u", 1)]) == ["1/0: a b", "2/0: a b c"]
}

test "a list is in order of its ids' bytes" {
  contacts = ["émile", "ann", "Zoe", "9", "10"].map(id => Link("me", "knows", id))
  known = Case("contact = knows", Graph(contacts))
  in_order = ["10", "9", "Zoe", "ann", "émile"].map(id => "contact: me {id}")
  expect known.related("me") == in_order
  expect known.bearers("me", "contact") == in_order
}

test "a list with several counts leaves out a rule that lacks one of them" {
  terms = Table.parse(`
    kin = x{up: 1..2}
    kin = x{up: 1..2} y{down: 1..2}
    kin = z{aside: 1..2}
    `)
  known = Graph(links("a x b, b y c, c y d"))
  expect terms.bearers(known, "a", "kin", [("up", 1), ("down", 2)]).map(line) == ["kin: a b c d"]

  apart: List<(Text, Size)> = [("up", 1), ("aside", 1)]
  expect terms.bearers(known, "a", "kin", apart) fails QueryError.unknown_counts(["up", "aside"])
}

test "a list of a relation or a count that the table doesn't have is refused" {
  terms = Table.parse(`ancestor = parent{up: 1..9}`)
  expect terms.bearers(household(), "zed", "ancestor") fails QueryError.unknown_node("zed")
  expect terms.bearers(household(), "ann", "aunt") fails QueryError.unknown_relation("aunt")
  expect terms.bearers(household(), "ann", "ancestor", [
    ("down", 1),
  ]) fails QueryError.unknown_counts(["down"])
}

test "a refusal says what it's about" {
  expect "{QueryError.unknown_node("zed")}" == `the graph has no node "zed"`
  expect "{QueryError.unknown_relation("aunt")}" == `the table has no relation "aunt"`
  expect "{QueryError.unknown_counts(["up", "down"])}"
    == "none of the relation's rules counts up and down"
  expect "{DuplicateNode { id: "ann" }}" == `the node "ann" is given twice`
}

test "of a count that's asked for twice, the last is used" {
  terms = Table.parse(`kin = x{n: 1..2}`)
  expect terms.bearers(Graph(links("a x b, b x c")), "a", "kin", [("n", 1), ("n", 2)]).map(line)
    == ["kin: a b c"]
}

const every_feature =
  `a "{n:repeat é} {n}" = [no link ^x] (parent|"é"[sex = "male"]){n: 0..2} ^parent{n}`
    + ` unless another parent{1..72057594037927936}[born <= start.born, born > -3] # Why.`

test "a table with any part cut out is refused, or else answers" {
  set_time_limit(120s)
  chars = every_feature.char_list()
  _ = Table.parse(every_feature)
  for start in 0..chars.size {
    for end in start..=chars.size {
      var text = every_feature + "\n"
      for at, char in chars {
        if not start <= at < end { text.push_char(char) }
      }

      terms = Table.parse(text) catch error {
        expect error.line == 2
        continue
      }

      expect terms.best(household(), "ann", "hal")
        == terms.between(household(), "ann", "hal").first()
    }
  }
}
