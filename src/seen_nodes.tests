test "a node counts once for the earliest segment that reaches it, and for each later one" {
  var seen = SeenNodes(3)
  for (node, segment) in [(7, 2), (8, 1), (7, 2), (8, 2), (9, 2), (9, 0)] {
    seen.add(node, segment)
  }

  expect [0, 1, 2].map(segment => seen.count(segment)) == [1, 2, 3]
}
