import ./graph { Link, Node }

// Tests a node on a path that starts at Ann.
fn passes(node: Str, condition: Condition) -> Bool {
  graph = Graph(
    [Link("ann", "parent", "bob"), Link("bob", "parent", "cat")],
    [
      Node("ann", [("born", :number(1990))]),
      Node("bob", [("born", :number(1960)), ("town", :text("Leeds"))]),
    ],
  )

  condition.holds(graph, "ann", node)
}

fn symbols_that_hold(node: Str, name: Str, operand: Operand) -> Text {
  holding = Comparison.all.filter(comparison => passes(node, :compare(name, comparison, operand)))
  holding.map(comparison => comparison.symbol).join(" ")
}

test "numbers compare by size, and texts by their bytes" {
  expect symbols_that_hold("bob", "born", :constant(:number(1960))) == "= <= >="
  expect symbols_that_hold("bob", "born", :constant(:number(1961))) == "!= <= <"
  expect symbols_that_hold("bob", "born", :constant(:number(200))) == "!= >= >"
  expect symbols_that_hold("bob", "town", :constant(:text("Leeds"))) == "= <= >="
  expect symbols_that_hold("bob", "town", :constant(:text("York"))) == "!= <= <"
}

test "a text and a number are only unequal" {
  expect symbols_that_hold("bob", "born", :constant(:text("1960"))) == "!="
}

test "an attribute can be compared with one of the first node's" {
  expect symbols_that_hold("bob", "born", :of_start("born")) == "!= <= <"
}

test "no comparison holds if an attribute is missing" {
  expect symbols_that_hold("cat", "born", :constant(:number(1960))) == ""
  expect symbols_that_hold("bob", "town", :of_start("town")) == ""
}

test "a node can be asked to have or lack an attribute or a link" {
  expect passes("bob", :has(:attribute("town"))) and not passes("ann", :has(:attribute("town")))
  expect passes("cat", :lacks(:link(Move { kind: "parent" })))
  expect not passes("cat", :lacks(:link(Move { kind: "parent", is_backward: true })))
}
