// Which term a path gets when several rules fit it, as a user sees it.

import relations { Graph, Link, Node, Table, Value }
import ../src/helpers { household, links }
import ./cases { Case, line }

fn numbered(id: Str, attributes: [(Text, Int)]) -> Node {
  Node(id, attributes.map(((name, number)) => (name, Value.number(number))))
}

fn best(rules: Str, graph: Graph, from: Str, to: Str) -> Text? {
  Table.parse(rules).best(graph, from, to)?.term
}

test "a specific term hides a general one for the same path, and only for that path" {
  rules = `
    paternal sibling = parent[sex = "male"] ^parent
    sibling = parent ^parent
    `
  expect Case(rules, household()).between("ann", "bob")
    == ["paternal sibling: ann dad bob", "sibling: ann mom bob"]
}

test "rank counts for more than length" {
  expect Case("far = x x\nnear = x", Graph(links("a x b, b x c, a x c"))).between("a", "c")
    == ["far: a b c", "near: a c"]
}

test "a specific term hides a general one that's above it in the table" {
  rules = "parent = parent\nfather = parent[sex = \"male\"]"
  expect Case(rules, household()).between("ann", "dad") == ["father: ann dad"]
  expect Case(rules, household()).between("ann", "mom") == ["parent: ann mom"]
}

test "a specific term hides a general one that's written another way" {
  (rules, term) = each(
    ("grandparent = knows knows\ngrandfather = knows\{2}[sex = \"male\"]", "grandfather: a b c"),
    ("adult = knows[age > 18]\nsenior = knows[age > 60]", "senior: a c"),
    ("titled = knows[has title]\nduke = knows[title = \"duke\"]", "duke: a c"),
  )
  duke = Node("c", [("sex", :text("male")), ("age", :number(70)), ("title", :text("duke"))])
  known = Graph(links("a knows b, b knows c, a knows c"), [duke])
  expect Case(rules, known).between("a", "c") == [term]
}

test "a specific term hides a general one when the bounds are generous" {
  (general, specific) = each(
    (`boss{1..20} ^boss{1..20} unless peer{1..5}`, `boss{1..20} ^boss{1..20} unless peer{1..9}`),
    (`boss|^boss{1..999} unless peer`, `boss|^boss{1..999} unless peer|friend`),
    (`boss ^boss unless peer{1..999}`, `boss ^boss[has title] unless peer{1..9999}`),
    (
      `boss{1..20} ^boss{0..19} ^boss[has title]`,
      `boss[has title]{1..20} ^boss[has title]{1..20}[title = "cook"]`,
    ),
  )
  staff = ["b", "c"].map(id => Node(id, [("title", :text("cook"))]))
  known = Graph(links("a boss b, c boss b"), staff)
  expect Case("general = {general}\nspecific = {specific}", known).between("a", "c")
    == ["specific: a b c"]
}

test "a specific term hides a general one, though it follows a mutual link backward" {
  rules = "spouse = spouse\nhusband = ^spouse[sex = \"male\"]"
  known = Graph(links("ann spouse bob"), [Node("bob", [("sex", :text("male"))])], ["spouse"])
  expect Case(rules, known).between("ann", "bob") == ["husband: ann bob"]
  expect Table.parse(rules).bearers(known, "ann", "spouse").map(line) == ["husband: ann bob"]
}

test "a specific term hides a general one, though it tests for a mutual link backward" {
  rules = `
    child = ^parent[has link spouse]
    son = ^parent[has link ^spouse, sex = "male"]
    `
  bob = Node("bob", [("sex", :text("male"))])
  known = Graph(links("bob parent ann, bob spouse cat"), [bob], ["spouse"])
  expect Case(rules, known).between("ann", "bob") == ["son: ann bob"]
}

test "a specific term hides a general one, though its absence has a mutual link backward" {
  rules = `
    friend = knows unless spouse
    old friend = knows[age > 60] unless ^spouse
    `
  bob = Node("bob", [("age", :number(70))])
  known = Graph(links("ann knows bob, bob spouse cat"), [bob], ["spouse"])
  expect Case(rules, known).between("ann", "bob") == ["old friend: ann bob"]
}

test "one table ranks its rules for each graph, by the kinds that are mutual there" {
  terms = Table.parse("partner = spouse|^spouse\nspouse = spouse")
  mutual = Graph(links("ann spouse bob"), mutual: ["spouse"])
  directed = Graph(links("ann spouse bob"))
  for _ in 0..2 {
    expect terms.best(mutual, "ann", "bob")?.term == "partner"
    expect terms.best(mutual, "bob", "ann")?.term == "partner"
    expect terms.best(directed, "ann", "bob")?.term == "spouse"
    expect terms.best(directed, "bob", "ann")?.term == "partner"
  }
}

test "a query stays cheap when it has to rank rules with huge bounds" {
  jobs = List.filled_by(5, job => "job {job} = ^knows\{1..1000000}[job = {job}]")
  terms = Table.parse("contact = knows\{1..1000000}\n{jobs.join("\n")}")
  known = Graph(links("a knows b"), [Node("b", [("job", :number(3))])], ["knows"])
  for _ in 0..200 { expect terms.best(known, "a", "b")?.term == "job 3" }
}

const prices = `
  mid-price = buys[price > 100, price < 900]
  good fit = buys[price > 200, price < 800, price >= start.floor, price <= start.budget]
  `

fn market(budget: Int) -> Graph {
  shop = numbered("shop", [("floor", 10), ("budget", budget)])
  Graph(links("shop buys mill"), [shop, numbered("mill", [("price", 500)])])
}

test "a specific term with several tests on the start is given by every query" {
  (terms, graph) = (Table.parse(prices), market(1000))
  found = terms.best(graph, "shop", "mill") else panic("the shop buys from the mill")
  expect found.term == "good fit"
  expect terms.between(graph, "shop", "mill") == [found]
  expect terms.summary(graph, "shop", "mill").map(entry => entry.term) == ["good fit"]
  expect terms.related(graph, "shop") == [found]
  expect terms.bearers(graph, "shop", each("good fit", "mid-price")) == [found]
}

test "the general term is given if the other doesn't fit, or is no narrower" {
  expect best(prices, market(400), "shop", "mill") == "mid-price"
  expect best(prices.replace("800", "950"), market(1000), "shop", "mill") == "mid-price"
}

test "a specific term may compare dates with the start's" {
  rules = `
    general = knows[born >= 1800, born < 1900]
    specific = knows[born < start.died, died > start.born, born >= 1850, born < 1870]
    `
  ann = numbered("ann", [("born", 1840), ("died", 1910)])
  bob = numbered("bob", [("born", 1860), ("died", 1930)])
  expect best(rules, Graph(links("ann knows bob"), [ann, bob]), "ann", "bob") == "specific"
}

test "a general term may have a long list of countries" {
  others = "FR DE IT ES PT NL BE LU AT IE DK SE FI PL CZ".words().map(id => "country != \"{id}\"")
  rules = "general = buys[country != start.country, {others.join(", ")}]\n"
    + `specific = buys[country != start.country, country = "JP"]`
  nodes = [Node("shop", [("country", :text("UK"))]), Node("mill", [("country", :text("JP"))])]
  expect best(rules, Graph(links("shop buys mill"), nodes), "shop", "mill") == "specific"
}

fn term_for_bob(adult: Str, senior: Str, known: Str = "ann knows bob") -> Text? {
  rules = "adult = knows[age > 18] unless {adult}\nsenior = knows[age > 60] unless {senior}"
  best(rules, Graph(links(known), [numbered("bob", [("age", 70)])]), "ann", "bob")
}

test "a specific term's `unless` may be spelled differently" {
  (adult, senior) = each(
    (`owns|leases{1..1000}`, `leases|owns{1..1000}`),
    (`owns{1..1000}`, `owns owns{0..999}`),
    (`owns{1..30} ^owns{1..30}`, `owns{up: 1..30} ^owns{1..30}`),
    (`owns|leases{1..1000}`, `leases|owns owns|leases{0..999}`),
    (`(owns leases){1..1000}`, `owns leases (owns leases){0..999}`),
  )
  expect term_for_bob(adult, senior) == "senior"
}

test "that `unless` still rules both terms out, and still has to be as wide" {
  adult = `owns|leases{1..1000}`
  expect term_for_bob(adult, `leases|owns{1..1000}`, "ann knows bob, ann leases bob") is none
  expect term_for_bob(adult, `leases|owns{1..999}`) == "adult"
}

test "a specific term's repeat may have a large lower bound" {
  chain = List.filled_by(400, at => Link("{at}", "x", "{at + 1}"))
  graph = Graph(chain, List.filled_by(401, at => numbered("{at}", [("age", 70)])))
  rules = `
    adults = x[age > 18]{400..1000}
    seniors = x[age > 60]{400..1000}
    `
  expect best(rules, graph, "0", "400") == "seniors"
}

test "one repeat narrows several unlike parts if its bounds are small, or else can be put first" {
  rules = each(
    `
      paternal ancestor = parent[sex = "male"] parent{0..199}
      male-line ancestor = parent[sex = "male"]{1..200}
      `,
    `
      male-line ancestor = parent[sex = "male"]{1..1000}
      paternal ancestor = parent[sex = "male"] parent{0..999}
      `,
  )
  people = [Node("tom", [("sex", :text("male"))]), Node("eve", [("sex", :text("female"))])]
  family = Graph(links("ann parent tom, tom parent eve"), people)
  expect best(rules, family, "ann", "tom") == "male-line ancestor"
  expect best(rules, family, "ann", "eve") == "paternal ancestor"
}
