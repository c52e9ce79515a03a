const parent = Move { kind: "parent" }
const child = Move { kind: "parent", is_backward: true }

fn Graph.neighbor_ids(self, id: Str, move: Move) -> List<Text> {
  node = @number_of(id) else panic("the test names its own nodes")
  @neighbors_of(node, @canonical(move)).map(other => "{@id_of(other)}")
}

test "a link can be followed in either direction" {
  graph = Graph([Link("cat", "parent", "bob"), Link("ann", "parent", "bob")])
  expect graph.neighbor_ids("ann", parent) == ["bob"]
  expect graph.neighbor_ids("bob", child) == ["ann", "cat"]
  expect graph.neighbor_ids("bob", parent) == []
  expect graph.leads("ann", parent, "bob") and graph.leads("bob", child, "ann")
  expect not graph.leads("bob", parent, "ann") and not graph.leads("ann", child, "bob")
}

test "a link that's given twice counts once" {
  graph = Graph([Link("ann", "parent", "bob"), Link("ann", "parent", "bob")])
  expect graph.neighbor_ids("ann", parent) == ["bob"]
}

test "a mutual link holds both ways, and counts once however it's given" {
  var links: List<Link> = [Link("ann", "spouse", "bob")]
  if each(false, true) { links.push(Link("bob", "spouse", "ann")) }
  graph = Graph(links, mutual: ["spouse"])
  move = Move { kind: "spouse", is_backward: each(false, true) }
  expect graph.neighbor_ids("ann", move) == ["bob"] and graph.neighbor_ids("bob", move) == ["ann"]
  expect graph.leads("ann", move, "bob") and graph.leads("bob", move, "ann")
}

test "a node comes from a link or from the list of nodes" {
  graph = Graph([Link("ann", "parent", "bob")], [Node("eve", [("born", :number(1990))])])
  expect graph.number_of("bob") == 1 and graph.number_of("eve") == 2
  expect graph.number_of("zed") is none
  expect graph.attribute("eve", "born") == :number(1990)
  expect graph.attribute("eve", "sex") is none and graph.attribute("ann", "born") is none
}

test "a node that's given twice is refused" {
  expect Graph([], [Node("ann"), Node("bob"), Node("ann")]) fails DuplicateNode { id: "ann" }
}
