// A specific term hides a general one, as a user sees it.

import relations { Graph, Link, Node, Table, Value }
import ../src/helpers { links }

fn numbered(id: Str, attributes: [(Text, Int)]) -> Node {
  Node(id, attributes.map(((name, number)) => (name, Value.number(number))))
}

fn best(rules: Str, graph: Graph, from: Str, to: Str) -> Text? {
  Table.parse(rules).best(graph, from, to)?.term
}

const prices = `
  mid-price = buys[price > 100, price < 900]
  good fit = buys[price > 200, price < 800, price >= start.floor, price <= start.budget]
  `

fn market(budget: Int) -> Graph {
  shop = numbered("shop", [("floor", 10), ("budget", budget)])
  Graph(links("shop buys mill"), [shop, numbered("mill", [("price", 500)])])
}

test "a specific term with several tests on the start is given by every query" {
  (terms, graph) = (Table.parse(prices), market(1000))
  found = terms.best(graph, "shop", "mill") else panic("the shop buys from the mill")
  expect found.term == "good fit"
  expect terms.between(graph, "shop", "mill") == [found]
  expect terms.summary(graph, "shop", "mill").map(entry => entry.term) == ["good fit"]
  expect terms.related(graph, "shop") == [found]
  expect terms.bearers(graph, "shop", each("good fit", "mid-price")) == [found]
}

test "the general term is given if the other doesn't fit, or is no narrower" {
  expect best(prices, market(400), "shop", "mill") == "mid-price"
  expect best(prices.replace("800", "950"), market(1000), "shop", "mill") == "mid-price"
}

test "a specific term may compare dates with the start's" {
  rules = `
    general = knows[born >= 1800, born < 1900]
    specific = knows[born < start.died, died > start.born, born >= 1850, born < 1870]
    `
  ann = numbered("ann", [("born", 1840), ("died", 1910)])
  bob = numbered("bob", [("born", 1860), ("died", 1930)])
  expect best(rules, Graph(links("ann knows bob"), [ann, bob]), "ann", "bob") == "specific"
}

test "a general term may have a long list of countries" {
  others = "FR DE IT ES PT NL BE LU AT IE DK SE FI PL CZ".words().map(id => "country != \"{id}\"")
  rules = "general = buys[country != start.country, {others.join(", ")}]\n"
    + `specific = buys[country != start.country, country = "JP"]`
  nodes = [Node("shop", [("country", :text("UK"))]), Node("mill", [("country", :text("JP"))])]
  expect best(rules, Graph(links("shop buys mill"), nodes), "shop", "mill") == "specific"
}
