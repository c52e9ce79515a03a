import ./test/support/graphs { lineage, links, pipeline, ring }
import ./tests/cases { Case, line }

// Ann and Bob have the same two parents, and Hal shares only their father.
fn household() -> Graph {
  Graph(
    links("ann parent mom, ann parent dad, bob parent mom, bob parent dad, hal parent dad"),
    ["dad", "bob"].map(id => Node(id, [("sex", :text("male"))])),
  )
}

test "the best term comes with its counts and its path" {
  terms = Table.parse(`colleague = boss{up: 1..3} ^boss{down: 1..3}`)
  found = terms.best(Graph(links("a boss b, b boss c, d boss c")), "a", "d") else panic("related")
  expect found.name == "colleague"
  expect found.counts == Map.of_pairs([("up", 2), ("down", 1)])
  expect "{found.path}" == "a -boss-> b -boss-> c <-boss- d"
}

test "a specific term hides a general one for the same path, and only for that path" {
  rules = `
    paternal sibling = parent[sex = "male"] ^parent
    sibling = parent ^parent
    `
  expect Case(rules, household()).between("ann", "bob")
    == ["paternal sibling: ann dad bob", "sibling: ann mom bob"]
}

test "a node has to pass every test in a bracket" {
  (sex, born, term) =
    each(("male", 1980, "elder brother"), ("male", 2000, "sibling"), ("female", 1980, "sibling"))
  rules = `
    elder brother = parent ^parent[sex = "male", born < start.born]
    sibling = parent ^parent
    `
  people = [
    Node("ann", [("born", :number(1990))]),
    Node("kim", [("sex", :text(sex)), ("born", :number(born))]),
  ]
  known = Graph(links("ann parent mom, kim parent mom"), people)
  expect Case(rules, known).between("ann", "kim") == ["{term}: ann mom kim"]
}

test "a test for a mutual link sees it from both ends, whichever way it's written" {
  move = each("spouse", "^spouse")
  rules = "unmarried = knows[no link {move}]\nmarried = knows[has link {move}]"
  known = Graph(links("a knows b, a knows c, a knows d, b spouse c"), mutual: ["spouse"])
  expect ["b", "c", "d"].flat_map(to => Case(rules, known).between("a", to))
    == ["married: a b", "married: a c", "unmarried: a d"]
}

test "two links between the same nodes are different paths" {
  known = Graph(links("a boss b, b spouse a"), mutual: ["spouse"])
  expect Case("spouse = spouse\npartner = ^spouse\nboss = boss", known).between("a", "b")
    == ["spouse: a b", "boss: a b"]
}

test "rank counts for more than length" {
  expect Case("far = x x\nnear = x", Graph(links("a x b, b x c, a x c"))).between("a", "c")
    == ["far: a b c", "near: a c"]
}

test "paths of one rank and length are ordered from the far end, by id, kind and direction" {
  terms = Table.parse(`kin = x y|^y|z`)
  known = Graph(links("a x 9, a x 10, 9 y b, 10 z b, b y 10, 10 y b"))
  found = terms.between(known, "a", "b")
  expect found.map(relation => "{relation.path}")
    == ["a -x-> 10 -y-> b", "a -x-> 10 <-y- b", "a -x-> 10 -z-> b", "a -x-> 9 -y-> b"]
  expect terms.best(known, "a", "b") == found[0]
  expect terms.bearers(known, "a", "kin") == [found[0]]
}

test "paths with different counts are ordered from the far end too" {
  terms = Table.parse(`kin = x{up: 0..3} y{down: 0..3}`)
  known = Graph(links("a x b, b x e, e y f, a x c, c y d, d y f"))
  found = terms.between(known, "a", "f")
  expect found.map(line) == ["kin: a c d f", "kin: a b e f"]
  expect terms.best(known, "a", "f") == found[0]
  expect terms.bearers(known, "a", "kin").last() == found[0]
}

test "a path that fits a pattern in two ways is given once" {
  terms = Table.parse(`line = x{first: 0..2} x{second: 0..2}`)
  found = terms.between(Graph(links("a x b, b x c")), "a", "c")
  expect found.map(relation => relation.counts.values()) == [[2, 0]]
}

test "nobody is their own sibling, but a table can have a term for oneself" {
  expect Case("sibling = parent ^parent", household()).between("ann", "ann") == []
  expect Case(`self = parent{0}`, household()).between("ann", "ann") == ["self: ann"]
}

test "a node that isn't in the graph is refused" {
  terms = Table.parse("")
  expect terms.best(household(), "ann", "bob") is none
  expect terms.best(household(), "ann", "zed") fails QueryError.unknown_node("zed")
  expect terms.between(household(), "zed", "ann") fails QueryError.unknown_node("zed")
}

test "the best of 2^60 paths is found without listing them" {
  found = Table.parse(`source = from{hops: 1..99}`).best(Graph(lineage()), "s", "t")
  expect found?.counts.get("hops") == 61
}

test "a source that's read both directly and through a view doesn't make a query hang" {
  readers = links("report from t0, report from view, view from t0, chart from t0")
  known = Graph(pipeline(40) + readers)
  rules = "kin = from\{1..20} ^from\{1..20}"
  expect Case(rules, known).between("report", "chart")
    == ["kin: report t0 chart", "kin: report view t0 chart"]
  expect Case("kin = from\{3..20} ^from\{1..20}", known).between("report", "chart") == []

  // These are the chart, the view, and t1 to t39.
  expect Table.parse(rules).bearers(known, "report", "kin").size == 41
}

test "a term isn't given if a pattern that must be absent is there" {
  rules = "step-parent = parent spouse unless parent"
  known = Graph(links("ann parent mom, ann parent dad, hal parent dad, dad spouse mom"))
  expect Case(rules, known).between("hal", "mom") == ["step-parent: hal dad mom"]
  expect Case(rules, known).between("ann", "mom") == []
}

test "only unless another lets off the supporting path" {
  half = "half sibling = parent ^parent unless another parent ^parent"
  expect Case(half, household()).between("ann", "hal") == ["half sibling: ann dad hal"]
  expect Case(half, household()).between("ann", "bob") == []
  expect Case(half.replace("another", ""), household()).between("ann", "hal") == []
}

test "a walk that repeats a node doesn't rule a term out" {
  expect Case("parent = parent unless parent ^parent parent", household()).between("hal", "dad")
    == ["parent: hal dad"]
}

test "a pattern that must be absent can use the term's counts" {
  rules = `only = x{n: 1..3} unless y{n}`
  expect Case(rules, Graph(links("a x b, b x c, a y c"))).between("a", "c") == ["only: a b c"]
  expect Case(rules, Graph(links("a x b, b x c, a y d, d y c"))).between("a", "c") == []
}

test "2^60 paths are ruled out without listing them" {
  rules = `only source = from{1..99} unless another from{1..99}`
  expect Case(rules, Graph(lineage())).between("s", "t") == []
}

test "a term is worded with its counts" {
  rules = `supplier "{level:ordinal}-level supplier" = buys{level: 1..3}`
  expect Case(rules, Graph(links("a buys b, b buys c, a buys c"))).between("a", "c")
    == ["first-level supplier: a c", "second-level supplier: a b c"]
}

test "everyone who bears a relation is listed once, under the term for their path" {
  terms = Table.parse(`
    half sibling = parent ^parent unless another parent ^parent
    sibling = parent ^parent
    `)
  expect terms.bearers(household(), "ann", "sibling").map(line)
    == ["sibling: ann dad bob", "half sibling: ann dad hal"]
  expect terms.bearers(household(), "ann", "half sibling").map(line)
    == ["half sibling: ann dad hal"]
  expect terms.bearers(household(), "dad", "sibling") == []
}

test "a relation can have several rules" {
  terms = Table.parse("contact = y\ncontact = x")
  found = terms.bearers(Graph(links("a x b, a x c, a y c")), "a", "contact")
  expect found.map(relation => "{relation.path}") == ["a -x-> b", "a -y-> c"]
}

test "a list can be limited to given counts" {
  terms = Table.parse(`supplier "tier {level}" = buys{level: 1..2}`)
  known = Graph(links("a buys b, b buys c, a buys c, c buys d"))
  expect terms.bearers(known, "a", "supplier").map(line)
    == ["tier 1: a b", "tier 1: a c", "tier 2: a c d"]
  expect terms.bearers(known, "a", "supplier", [("level", 2)]).map(line)
    == ["tier 2: a b c", "tier 2: a c d"]
  expect terms.bearers(known, "a", "supplier", [("level", 3)]) == []
}

test "a list with several counts leaves out a rule that lacks one of them" {
  terms = Table.parse(`
    kin = x{up: 1..2}
    kin = x{up: 1..2} y{down: 1..2}
    kin = z{aside: 1..2}
    `)
  known = Graph(links("a x b, b y c, c y d"))
  expect terms.bearers(known, "a", "kin", [("up", 1), ("down", 2)]).map(line) == ["kin: a b c d"]

  apart: List<(Text, Size)> = [("up", 1), ("aside", 1)]
  expect terms.bearers(known, "a", "kin", apart) fails QueryError.unknown_counts(["up", "aside"])
}

test "a list of a relation or a count that the table doesn't have is refused" {
  terms = Table.parse(`ancestor = parent{up: 1..9}`)
  expect terms.bearers(household(), "zed", "ancestor") fails QueryError.unknown_node("zed")
  expect terms.bearers(household(), "ann", "aunt") fails QueryError.unknown_relation("aunt")
  expect terms.bearers(household(), "ann", "ancestor", [
    ("down", 1),
  ]) fails QueryError.unknown_counts(["down"])
}

test "a refusal says what it's about" {
  expect "{QueryError.unknown_node("zed")}" == `the graph has no node "zed"`
  expect "{QueryError.unknown_relation("aunt")}" == `the table has no relation "aunt"`
  expect "{QueryError.unknown_counts(["up", "down"])}"
    == "none of the relation's rules counts up and down"
  expect "{DuplicateNode { id: "ann" }}" == `the node "ann" is given twice`
}

test "of a count that's asked for twice, the last is used" {
  terms = Table.parse(`kin = x{n: 1..2}`)
  expect terms.bearers(Graph(links("a x b, b x c")), "a", "kin", [("n", 1), ("n", 2)]).map(line)
    == ["kin: a b c"]
}

test "a specific term hides a general one that's above it in the table" {
  rules = "parent = parent\nfather = parent[sex = \"male\"]"
  expect Case(rules, household()).between("ann", "dad") == ["father: ann dad"]
  expect Case(rules, household()).between("ann", "mom") == ["parent: ann mom"]
}

test "a specific term hides a general one that's written another way" {
  (rules, term) = each(
    ("grandparent = knows knows\ngrandfather = knows\{2}[sex = \"male\"]", "grandfather: a b c"),
    ("adult = knows[age > 18]\nsenior = knows[age > 60]", "senior: a c"),
    ("titled = knows[has title]\nduke = knows[title = \"duke\"]", "duke: a c"),
  )
  duke = Node("c", [("sex", :text("male")), ("age", :number(70)), ("title", :text("duke"))])
  known = Graph(links("a knows b, b knows c, a knows c"), [duke])
  expect Case(rules, known).between("a", "c") == [term]
}

test "a specific term hides a general one when the bounds are generous" {
  (general, specific) = each(
    (`boss{1..20} ^boss{1..20} unless peer{1..5}`, `boss{1..20} ^boss{1..20} unless peer{1..9}`),
    (`boss|^boss{1..999} unless peer`, `boss|^boss{1..999} unless peer|friend`),
    (`boss ^boss unless peer{1..999}`, `boss ^boss[has title] unless peer{1..9999}`),
    (
      `boss{1..20} ^boss{0..19} ^boss[has title]`,
      `boss[has title]{1..20} ^boss[has title]{1..20}[title = "cook"]`,
    ),
  )
  staff = ["b", "c"].map(id => Node(id, [("title", :text("cook"))]))
  known = Graph(links("a boss b, c boss b"), staff)
  expect Case("general = {general}\nspecific = {specific}", known).between("a", "c")
    == ["specific: a b c"]
}

test "a specific term hides a general one, though it follows a mutual link backward" {
  rules = "spouse = spouse\nhusband = ^spouse[sex = \"male\"]"
  known = Graph(links("ann spouse bob"), [Node("bob", [("sex", :text("male"))])], ["spouse"])
  expect Case(rules, known).between("ann", "bob") == ["husband: ann bob"]
  expect Table.parse(rules).bearers(known, "ann", "spouse").map(line) == ["husband: ann bob"]
}

test "a specific term hides a general one, though it tests for a mutual link backward" {
  rules = `
    child = ^parent[has link spouse]
    son = ^parent[has link ^spouse, sex = "male"]
    `
  bob = Node("bob", [("sex", :text("male"))])
  known = Graph(links("bob parent ann, bob spouse cat"), [bob], ["spouse"])
  expect Case(rules, known).between("ann", "bob") == ["son: ann bob"]
}

test "a specific term hides a general one, though its absence has a mutual link backward" {
  rules = `
    friend = knows unless spouse
    old friend = knows[age > 60] unless ^spouse
    `
  bob = Node("bob", [("age", :number(70))])
  known = Graph(links("ann knows bob, bob spouse cat"), [bob], ["spouse"])
  expect Case(rules, known).between("ann", "bob") == ["old friend: ann bob"]
}

test "one table ranks its rules for each graph, by the kinds that are mutual there" {
  terms = Table.parse("partner = spouse|^spouse\nspouse = spouse")
  mutual = Graph(links("ann spouse bob"), mutual: ["spouse"])
  directed = Graph(links("ann spouse bob"))
  for _ in 0..2 {
    expect terms.best(mutual, "ann", "bob")?.term == "partner"
    expect terms.best(mutual, "bob", "ann")?.term == "partner"
    expect terms.best(directed, "ann", "bob")?.term == "spouse"
    expect terms.best(directed, "bob", "ann")?.term == "partner"
  }
}

test "a path can be far longer than the stack is deep" {
  chain = Graph(List.filled_by(100_000, at => Link("{at}", "next", "{at + 1}")))
  found = Table.parse(`later "{n} on" = next{n: 1..1000000}`).best(chain, "0", "100000")
  expect found?.term == "100000 on"
}

fn acquaintances(mutual: [Text]) -> Graph {
  Graph(ring("knows", 4000) + links("0 boss x"), mutual: mutual)
}

test "the best term by a huge bound is found without searching to the bound" {
  terms = Table.parse(`contact "{n}" = knows{n: 1..1000000}`)
  known = acquaintances(["knows"])
  expect terms.best(known, "0", "1")?.term == "1"
  expect terms.best(known, "0", "2000")?.term == "20"
}

test "everyone at any distance is listed without searching to the bound" {
  known = acquaintances(["knows"])
  terms = Table.parse(`contact = knows{n: 1..1000000}`)
  for from in 1..3 {
    expect terms.bearers(known, "{from}", "contact").size == 3999
  }

  found = terms.bearers(known, "0", "contact")
  distances = found.map(relation => relation.counts["n"])
  expect found.size == 3999 and distances.max() == 29 and distances.sum() == 60_900
  expect found == Table.parse(`contact = knows{n: 1..100}`).bearers(known, "0", "contact")

  // With an `unless`, the search goes by every count.
  expect found
    == Table.parse(`contact = knows{n: 1..30} unless boss boss`).bearers(known, "0", "contact")
}

test "a repeated step with a huge bound is cheap when it finds nothing" {
  contact = `contact = knows{n: 1..1000000}`
  known = acquaintances(["knows"])
  expect Table.parse("{contact}\nboss = boss").best(known, "0", "x")?.term == "boss"
  for from in 0..10 {
    expect Table.parse(contact).best(known, "{from}", "x") is none
  }
}

test "a huge bound is cheap when the nearest path is too short to fit" {
  terms = Table.parse(`contact "{n}" = knows{n: 2..1000000}`)
  known = acquaintances(["knows"])
  expect terms.best(known, "0", "1").map(line) == "3: 0 100 101 1"
  for from in 1..20 {
    expect terms.best(known, "{from}", "{from + 1}")?.term == "3"
  }
}

test "two huge bounds in one rule are cheap" {
  terms = Table.parse(`peer "{u} {d}" = knows{u: 1..1000000} ^knows{d: 1..1000000}`)
  expect terms.best(acquaintances([]), "0", "6").map(line) == "1 1: 0 7 6"
}

test "a query stays cheap when it has to rank rules with huge bounds" {
  jobs = List.filled_by(5, job => "job {job} = ^knows\{1..1000000}[job = {job}]")
  terms = Table.parse("contact = knows\{1..1000000}\n{jobs.join("\n")}")
  known = Graph(links("a knows b"), [Node("b", [("job", :number(3))])], ["knows"])
  for _ in 0..200 { expect terms.best(known, "a", "b")?.term == "job 3" }
}

const every_feature =
  `a "{n:repeat é} {n}" = [no link ^x] (parent|"é"[sex = "male"]){n: 0..2} ^parent{n}`
    + ` unless another parent{1..72057594037927936}[born <= start.born, born > -3] # Why.`

test "a table with any part cut out is refused, or else answers" {
  set_time_limit(120s)
  chars = every_feature.char_list()
  _ = Table.parse(every_feature)
  for start in 0..chars.size {
    for end in start..=chars.size {
      var text = every_feature + "\n"
      for at, char in chars {
        if not start <= at < end { text.push_char(char) }
      }

      terms = Table.parse(text) catch error {
        expect error.line == 2
        continue
      }

      expect terms.best(household(), "ann", "hal")
        == terms.between(household(), "ann", "hal").first()
    }
  }
}
