import ./graph { Link }

const up = Move { kind: "parent" }
const down = Move { kind: "parent", is_backward: true }

fn siblings() -> Graph {
  Graph([Link("ann", "parent", "bob"), Link("cat", "parent", "bob")])
}

test "a path is written with its links' own directions" {
  path = LinkPath { nodes: ["ann", "bob", "cat"], moves: [up, down] }
  expect "{path}" == "ann -parent-> bob <-parent- cat"
  expect path.start() == "ann" and path.end() == "cat" and path.is_real(siblings())
}

test "a path isn't real if a link is missing, or it comes back to a node" {
  expect not LinkPath { nodes: ["ann", "cat"], moves: [up] }.is_real(siblings())
  expect not LinkPath { nodes: ["ann", "bob", "cat"], moves: [up, up] }.is_real(siblings())
  expect not LinkPath { nodes: ["ann", "bob", "ann"], moves: [up, down] }.is_real(siblings())
}
