// Why `common` returns only nodes that are in both lists.

part of node_lists

spec fn NodeLists.is_within_both(self, both: Int, one: Int, other: Int) -> Bool {
  @has_list(both) and @has_list(one) and @has_list(other) and every node: NodeNumber {
    if @holds(both, node) { @holds(one, node) and @holds(other, node) }
  }
}

// Each turn keeps only a node of both its tails, and they have no nodes that the pair before lacks.
spec fn NodeLists.are_turns(self, turns: [Turn], one: Int, other: Int) -> Bool {
  every at, turn in turns {
    @follows(turn.left, turn.right, turns, at, one, other)
      and if turn.kept is some(node) { @holds(turn.left, node) and @holds(turn.right, node) }
  }
}

spec fn NodeLists.follows(
  self,
  left: Int,
  right: Int,
  turns: [Turn],
  count: Int,
  one: Int,
  other: Int,
) -> Bool {
  @has_list(left) and @has_list(right) and every node: NodeNumber {
    if @holds(left, node) and @holds(right, node) { @is_in_pair(node, turns, count, one, other) }
  }
}

// The node is in both of the last pair, after so many turns that began with `one` and `other`.
spec fn NodeLists.is_in_pair(
  self,
  node: NodeNumber,
  turns: [Turn],
  count: Int,
  one: Int,
  other: Int,
) -> Bool {
  if turns.get(count - 1) is some(turn) {
    @holds(turn.left, node) and @holds(turn.right, node)
  } else {
    @holds(one, node) and @holds(other, node)
  }
}

// The turns lead on from one another, and the rest has only nodes of the last pair.
spec fn NodeLists.is_walk(self, walk: Walk) -> Bool {
  @are_turns(walk.turns, walk.one, walk.other)
    and @follows(walk.rest, walk.rest, walk.turns, walk.turns.size, walk.one, walk.other)
}
