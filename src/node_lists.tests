fn NodeLists.of(edit self, nodes: [NodeNumber]) -> ListNumber {
  var list = empty_list
  for node in reverse nodes { list = @joined(node, list) }
  list
}

test "a list has just its own nodes, and two have just the nodes of both in common" (
  pairs: List<(List<u8>, List<u8>)>,
) {
  var lists = NodeLists()
  for pair in pairs {
    [one, other] = [pair.0, pair.1].map(bytes => Set.of(bytes.map(byte => Size(byte % 6))).keys())
      else panic("there are two")
    list = lists.of(one)
    for node in 0..6 { expect lists.has(list, node) == one.has(node) }

    other_list = lists.of(other)
    expect lists.common(list, other_list) == lists.of(one.filter(node => other.has(node)))
  }
}
