import random

fn NodeLists.of(edit self, nodes: [NodeNumber]) -> ListNumber {
  var list = empty_list
  for node in reverse nodes { list = @joined(node, list) }
  list
}

test "a list has just its own nodes, and two have just the nodes of both in common" (
  pairs: List<(List<u8>, List<u8>)>,
) {
  var lists = NodeLists()
  for pair in pairs {
    [one, other] = [pair.0, pair.1].map(bytes => Set.of(bytes.map(byte => Size(byte % 6))).keys())
      else panic("there are two")
    list = lists.of(one)
    for node in 0..6 { expect lists.has(list, node) == one.has(node) }

    other_list = lists.of(other)
    expect lists.common(list, other_list) == lists.of(one.filter(node => other.has(node)))
  }
}

test "long lists that share their tails have just their own nodes, and the right ones in common" {
  set_time_limit(120s)
  var rng = random.new(u64(each(0..6))), lists = NodeLists()

  // Each of these grows at its head, and now and then starts again from a tail of another.
  var models = List.filled(4, List<NodeNumber>()), numbers = List.filled(4, empty_list)
  for turn in 0..4000 {
    (at, other) = (rng.below(4), rng.below(4))
    if rng.below(400) == 0 {
      models[at] = copy models[other][rng.below(models[other].size + 1)..]
      numbers[at] = lists.of(models[at])
    }

    node = rng.below(2000)
    expect lists.has(numbers[at], node) == models[at].has(node)
    if not models[at].has(node) {
      models[at].insert(0, node)
      numbers[at] = lists.joined(node, numbers[at])
    }

    if turn % 5 == 0 {
      others = Set.of(models[other])
      expect lists.common(numbers[at], numbers[other])
        == lists.of(models[at].filter(own => others.has(own)))
    }
  }

  expect lists.sets.size > 20 and lists.answers.size > 20
}
