// Stores very many lists of nodes that have their tails in common. Equal lists have one number, so
// two lists can be compared in the time that it takes to reach the tail that they share.

import ./graph { NodeNumber }

// A list's number is greater than its tail's.
pub type ListNumber = Size

pub const empty_list: ListNumber = 0

data Cell { head: NodeNumber, tail: ListNumber }

// List n is in cells[n - 1]. Most nodes head just one list, so `numbers` leaves out each one's
// first.
pub type NodeLists {
  cells: List<Cell> = [],
  first_with: Map<NodeNumber, ListNumber> = Map(),
  numbers: Map<Cell, ListNumber> = Map(),
}
  claim every at, cell in @cells { cell.tail <= at }
  claim every cell, list in @numbers { 0 < list <= @cells.size and @cells[list - 1] == cell }

pub fn NodeLists.new() -> NodeLists { NodeLists {} }

pub spec fn NodeLists.has_list(self, list: Int) -> Bool { 0 <= list <= @cells.size }

// What it means for a node to be in a list.
pub spec fn NodeLists.holds(self, list: Int, node: NodeNumber) -> Bool { is_in(@cells, list, node) }

spec fn is_in(cells: [Cell], list: Int, node: NodeNumber) -> Bool {
  decreases list

  0 < list <= cells.size
    and (cells[list - 1].head == node
      or (cells[list - 1].tail < list and is_in(cells, cells[list - 1].tail, node)))
}

// Each of the earlier lists is still there, with the same nodes.
pub spec fn NodeLists.extends(self, earlier: NodeLists) -> Bool {
  earlier.cells.size <= @cells.size and every list in 0..=earlier.cells.size {
    every node: NodeNumber { @holds(list, node) == earlier.holds(list, node) }
  }
}

// Returns the list that has this head and this tail.
pub fn NodeLists.joined(edit self, head: NodeNumber, tail: ListNumber) -> ListNumber {
  proved require @has_list(tail)

  claim @extends(old self) and @has_list(result)
  claim every node: NodeNumber {
    @holds(result, node) == (node == head or (old self).holds(tail, node))
  }

  cell = Cell { head, tail }
  next: ListNumber = @cells.size + 1
  first = copy @first_with.get_or_insert(head, next)
  if first != next {
    if @cells[first - 1] == cell { return first }
    if @numbers.get(cell) is some(list) { return list }
    @numbers[cell] = next
  }

  @cells.push(cell)
  next
}

pub fn NodeLists.has(self, take list: ListNumber, node: NodeNumber) -> Bool {
  claim if result { @holds(old list, node) }

  // No older list has the node, so a long list is seldom read to its end.
  first = @first_with.get(node) else return false
  while list >= first {
    if @cells[list - 1].head == node { return true }
    list = @cells[list - 1].tail
  }

  false
}

// Returns the nodes that a list has ahead of the tail that it shares with another, and that tail.
pub fn NodeLists.split(
  self,
  list: ListNumber,
  other: ListNumber,
) -> (List<NodeNumber>, ListNumber) {
  proved require @has_list(list) and @has_list(other)

  claim @has_list(result.1)
  claim every node in result.0 { @holds(list, node) }
  claim every node: NodeNumber {
    if @holds(result.1, node) { @holds(list, node) and @holds(other, node) }
  }

  var ahead = List<NodeNumber>(), left = list, right = other
  while left != right {
    invariant every node: NodeNumber {
      (if @holds(left, node) { @holds(list, node) })
        and if @holds(right, node) { @holds(other, node) }
    }

    if left > right {
      ahead.push(@cells[left - 1].head)
      left = @cells[left - 1].tail
    } else {
      right = @cells[right - 1].tail
    }
  }

  (ahead, left)
}

// Returns a list of the nodes that are in both, in the order that the first has them.
pub fn NodeLists.common(edit self, one: ListNumber, other: ListNumber) -> ListNumber {
  proved require @has_list(one) and @has_list(other)

  claim @extends(old self) and @has_list(result)
  claim every node: NodeNumber {
    if @holds(result, node) {
      (old self).holds(one, node) and (old self).holds(other, node)
    }
  }

  (ahead, tail) = @split(one, other)
  if ahead.is_empty() { return tail }

  others = Set.of(@split(other, tail).0)
  var both = tail
  for node in reverse ahead {
    if others.has(node) { both = @joined(node, both) }
  }

  both
}
