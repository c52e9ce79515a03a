// A specific term hides a general one, as a user sees it.

import relations { Graph, Link, Node, Table, Value }
import ../test/support/graphs { links }

fn numbered(id: Str, attributes: [(Text, Int)]) -> Node {
  Node(id, attributes.map(((name, number)) => (name, Value.number(number))))
}

fn best(rules: Str, graph: Graph, from: Str, to: Str) -> Text? {
  Table.parse(rules).best(graph, from, to)?.term
}

const prices = `
  mid-price = buys[price > 100, price < 900]
  good fit = buys[price > 200, price < 800, price >= start.floor, price <= start.budget]
  `

fn market(budget: Int) -> Graph {
  shop = numbered("shop", [("floor", 10), ("budget", budget)])
  Graph(links("shop buys mill"), [shop, numbered("mill", [("price", 500)])])
}

test "a specific term with several tests on the start is given by every query" {
  (terms, graph) = (Table.parse(prices), market(1000))
  found = terms.best(graph, "shop", "mill") else panic("the shop buys from the mill")
  expect found.term == "good fit"
  expect terms.between(graph, "shop", "mill") == [found]
  expect terms.summary(graph, "shop", "mill").map(entry => entry.term) == ["good fit"]
  expect terms.related(graph, "shop") == [found]
  expect terms.bearers(graph, "shop", each("good fit", "mid-price")) == [found]
}

test "the general term is given if the other doesn't fit, or is no narrower" {
  expect best(prices, market(400), "shop", "mill") == "mid-price"
  expect best(prices.replace("800", "950"), market(1000), "shop", "mill") == "mid-price"
}

test "a specific term may compare dates with the start's" {
  rules = `
    general = knows[born >= 1800, born < 1900]
    specific = knows[born < start.died, died > start.born, born >= 1850, born < 1870]
    `
  ann = numbered("ann", [("born", 1840), ("died", 1910)])
  bob = numbered("bob", [("born", 1860), ("died", 1930)])
  expect best(rules, Graph(links("ann knows bob"), [ann, bob]), "ann", "bob") == "specific"
}

test "a general term may have a long list of countries" {
  others = "FR DE IT ES PT NL BE LU AT IE DK SE FI PL CZ".words().map(id => "country != \"{id}\"")
  rules = "general = buys[country != start.country, {others.join(", ")}]\n"
    + `specific = buys[country != start.country, country = "JP"]`
  nodes = [Node("shop", [("country", :text("UK"))]), Node("mill", [("country", :text("JP"))])]
  expect best(rules, Graph(links("shop buys mill"), nodes), "shop", "mill") == "specific"
}

fn term_for_bob(adult: Str, senior: Str, known: Str = "ann knows bob") -> Text? {
  rules = "adult = knows[age > 18] unless {adult}\nsenior = knows[age > 60] unless {senior}"
  best(rules, Graph(links(known), [numbered("bob", [("age", 70)])]), "ann", "bob")
}

test "a specific term's `unless` may be spelled differently" {
  (adult, senior) = each(
    (`owns|leases{1..1000}`, `leases|owns{1..1000}`),
    (`owns{1..1000}`, `owns owns{0..999}`),
    (`owns{1..30} ^owns{1..30}`, `owns{up: 1..30} ^owns{1..30}`),
    (`owns|leases{1..1000}`, `leases|owns owns|leases{0..999}`),
    (`(owns leases){1..1000}`, `owns leases (owns leases){0..999}`),
  )
  expect term_for_bob(adult, senior) == "senior"
}

test "that `unless` still rules both terms out, and still has to be as wide" {
  adult = `owns|leases{1..1000}`
  expect term_for_bob(adult, `leases|owns{1..1000}`, "ann knows bob, ann leases bob") is none
  expect term_for_bob(adult, `leases|owns{1..999}`) == "adult"
}

test "a specific term's repeat may have a large lower bound" {
  chain = List.filled_by(400, at => Link("{at}", "x", "{at + 1}"))
  graph = Graph(chain, List.filled_by(401, at => numbered("{at}", [("age", 70)])))
  rules = `
    adults = x[age > 18]{400..1000}
    seniors = x[age > 60]{400..1000}
    `
  expect best(rules, graph, "0", "400") == "seniors"
}
