// Stores very many lists of nodes that have their tails in common. Equal lists have one number, so
// two lists can be compared in the time that it takes to reach the tail that they share.
//
// A list can be as long as a path, and is asked about at each link. So two kinds of shortcut are
// saved, about one for each stride of cells, and a later call only reads as far as the first:
// - `has` saves a *set* of all the nodes in a tail.
// - `common` saves its *answer* for a pair of tails.

part node_lists_proofs

import ./graph { NodeNumber }
import ./node_set { NodeSet }

// A list's number is greater than its tail's.
pub type ListNumber = Size

pub const empty_list: ListNumber = 0

// How many cells there are between one shortcut and the next.
const stride = 32

// Making sets costs far more than reading cells. They leave up to a stride ahead of the first set,
// so waiting for a second one means that a list has grown by a stride before it gets any more, and
// that short lists get none.
const reads_before_sets = 2 * stride

// Trimming saves no shortcut, so each call pays for it again. This keeps it small beside the stride
// that a call may read anyway.
const most_trimmed = stride / 4

// `first` is the first list that had the same head. No older list has that node.
data Cell { head: NodeNumber, tail: ListNumber, first: ListNumber }

// List n is in cells[n - 1]. Most nodes head just one list, so `numbers` leaves out each one's
// first.
pub type NodeLists {
  cells: List<Cell> = [],
  first_with: Map<NodeNumber, ListNumber> = Map(),
  numbers: Map<Cell, ListNumber> = Map(),
  // Some lists' nodes, each filed under the first list that it heads.
  sets: Map<ListNumber, NodeSet> = Map(),
  // What some pairs of lists have in common.
  answers: Map<(ListNumber, ListNumber), ListNumber> = Map(),
}
  claim every at, cell in @cells { cell.tail <= at }
  claim every cell, list in @numbers { 0 < list <= @cells.size and @cells[list - 1] == cell }
  claim every list, set in @sets {
    @has_list(list) and every node: NodeNumber {
      if set.holds(node) { @holds(list, node) }
    }
  }

  claim every pair, both in @answers { @is_within_both(both, pair.0, pair.1) }

pub fn NodeLists.new() -> NodeLists { NodeLists {} }

pub spec fn NodeLists.has_list(self, list: Int) -> Bool { 0 <= list <= @cells.size }

// What it means for a node to be in a list.
pub spec fn NodeLists.holds(self, list: Int, node: NodeNumber) -> Bool { is_in(@cells, list, node) }

spec fn is_in(cells: [Cell], list: Int, node: NodeNumber) -> Bool {
  decreases list

  0 < list <= cells.size
    and (cells[list - 1].head == node
      or (cells[list - 1].tail < list and is_in(cells, cells[list - 1].tail, node)))
}

// Each of the earlier lists is still there, with the same nodes.
pub spec fn NodeLists.extends(self, earlier: NodeLists) -> Bool {
  earlier.cells.size <= @cells.size and every list in 0..=earlier.cells.size {
    every node: NodeNumber { @holds(list, node) == earlier.holds(list, node) }
  }
}

// Returns the list that has this head and this tail.
pub fn NodeLists.joined(edit self, head: NodeNumber, tail: ListNumber) -> ListNumber {
  proved require @has_list(tail)

  claim @extends(old self) and @has_list(result)
  claim every node: NodeNumber {
    @holds(result, node) == (node == head or (old self).holds(tail, node))
  }

  next: ListNumber = @cells.size + 1
  first = copy @first_with.get_or_insert(head, next)
  cell = Cell { head, tail, first }
  if first != next {
    if @cells[first - 1] == cell { return first }
    if @numbers.get(cell) is some(list) { return list }
    @numbers[cell] = next
  }

  @cells.push(cell)
  prove @extends(old self)
  next
}

pub fn NodeLists.has(edit self, list: ListNumber, node: NodeNumber) -> Bool {
  proved require @has_list(list)

  claim identical(@cells, old @cells)
  claim if result { @holds(list, node) }

  // A long list is seldom read far, since most nodes are newer than most of it.
  first = copy @first_with.get(node) else return false
  var rest = list, passed: Size = 0
  while rest >= first {
    if @cells[rest - 1].head == node { return true }
    if @sets.get(rest) is some(set) { return set.has(first, node) }
    rest = @cells[rest - 1].tail
    passed += 1
    if passed == reads_before_sets { @add_sets(list) }
  }

  false
}

fn NodeLists.has_head_of(edit self, list: ListNumber, other: ListNumber) -> Bool {
  proved require @has_list(list)

  claim identical(@cells, old @cells)
  claim if result { @holds(list, @cells[other - 1].head) }

  list >= @cells[other - 1].first and @has(list, @cells[other - 1].head)
}

// Gives a set to one in each stride of a list's tails, from the longest that has one already.
fn NodeLists.add_sets(edit self, list: ListNumber) {
  proved require @has_list(list)

  claim identical(@cells, old @cells)

  var tails = List<ListNumber>(), rest = list
  while rest != empty_list and not @sets.has(rest) {
    invariant @has_list(rest) and every at, tail in tails {
      0 < tail <= @cells.size and @cells[tail - 1].tail == (tails.get(at + 1) else rest)
    }

    tails.push(rest)
    rest = @cells[rest - 1].tail
  }

  var set = copy @sets.get(rest) else NodeSet()
  for at, tail in reverse tails {
    invariant identical(@cells, old @cells) and every node: NodeNumber {
      if set.holds(node) { @holds(tails.get(at) else rest, node) }
    }

    set.add(@cells[tail - 1].first, @cells[tail - 1].head)
    if (tails.size - at) % stride == 0 { @sets[tail] = set }
  }
}

// Returns the nodes that a list has ahead of the tail that it shares with another, and that tail.
pub fn NodeLists.split(
  self,
  list: ListNumber,
  other: ListNumber,
) -> (List<NodeNumber>, ListNumber) {
  proved require @has_list(list) and @has_list(other)

  claim @has_list(result.1)
  claim every node in result.0 { @holds(list, node) }
  claim every node: NodeNumber {
    if @holds(result.1, node) { @holds(list, node) and @holds(other, node) }
  }

  var ahead = List<NodeNumber>(), left = list, right = other
  while left != right {
    invariant every node: NodeNumber {
      (if @holds(left, node) { @holds(list, node) })
        and if @holds(right, node) { @holds(other, node) }
    }

    if left > right {
      ahead.push(@cells[left - 1].head)
      left = @cells[left - 1].tail
    } else {
      right = @cells[right - 1].tail
    }
  }

  (ahead, left)
}

// Returns a list of the nodes that are in both, in the order that the first has them.
pub fn NodeLists.common(edit self, one: ListNumber, other: ListNumber) -> ListNumber {
  proved require @has_list(one) and @has_list(other)

  claim @extends(old self) and @has_list(result)
  claim every node: NodeNumber {
    if @holds(result, node) {
      (old self).holds(one, node) and (old self).holds(other, node)
    }
  }

  if one == other or (other != empty_list and @cells[other - 1].tail == one) { return one }

  left = @trimmed(one, other)
  right = @trimmed(other, left)

  // For short lists, that's usually all there is to do.
  if left == right { return left }

  walk = @walk(left, right)
  @rebuilt(walk)
}

// Returns a list without those of its first few nodes that come before any of another's. Lists that
// only differ in those then meet the other as one.
fn NodeLists.trimmed(edit self, take list: ListNumber, other: ListNumber) -> ListNumber {
  proved require @has_list(list) and @has_list(other)

  claim identical(@cells, old @cells) and @has_list(result)
  claim every node: NodeNumber {
    if @holds(result, node) { @holds(old list, node) }
  }

  for _ in 0..most_trimmed {
    if list == empty_list or @has_head_of(other, list) { break }
    list = @cells[list - 1].tail
  }

  list
}

// The pairs of tails that two lists were taken down through. `rest` is what the tails after the
// last turn have in common.
data Walk { one: ListNumber, other: ListNumber, turns: List<Turn>, rest: ListNumber }

// Two tails that were compared, and the first one's head if it's in both.
data Turn { left: ListNumber, right: ListNumber, kept: NodeNumber? }

// Takes a head off one list or the other, until they meet or come to a pair with a saved answer.
fn NodeLists.walk(edit self, one: ListNumber, other: ListNumber) -> Walk {
  proved require @has_list(one) and @has_list(other)

  claim identical(@cells, old @cells)
  claim result.one == one and result.other == other and @is_walk(result)

  var left = one, right = other, turns = List<Turn>()
  while left != right and left != empty_list {
    invariant identical(@cells, old @cells) and @are_turns(turns, one, other)
    invariant @follows(left, right, turns, turns.size, one, other)

    if is_worth_saving(left, right) and @answers.has((left, right)) { break }

    // Taking the newer cell first means that two lists which have grown since they last met come
    // to the same pairs of tails as they did then.
    if right > left and not @has_head_of(left, right) {
      turns.push(Turn { left, right, kept: none })
      right = @cells[right - 1].tail
    } else {
      cell = @cells[left - 1]
      kept: NodeNumber? = if @has_head_of(right, left) { cell.head } else { none }
      turns.push(Turn { left, right, kept })
      left = cell.tail
    }
  }

  Walk { one, other, turns, rest: @answers.get((left, right)) else left }
}

// Puts the nodes that a walk kept back on its rest. Each list on the way is the answer for that
// turn's pair, and some of those are saved.
fn NodeLists.rebuilt(edit self, walk: Walk) -> ListNumber {
  proved require @is_walk(walk)

  claim @extends(old self) and @has_list(result)
  claim every node: NodeNumber {
    if @holds(result, node) {
      (old self).holds(walk.one, node) and (old self).holds(walk.other, node)
    }
  }

  var both = walk.rest
  for at, turn in reverse walk.turns {
    invariant @extends(old self) and @has_list(both)
    invariant every node: NodeNumber {
      if @holds(both, node) {
        (old self).is_in_pair(node, walk.turns, at, walk.one, walk.other)
      }
    }

    if turn.kept is some(node) { both = @joined(node, both) }
    if is_worth_saving(turn.left, turn.right) { @answers[(turn.left, turn.right)] = both }
  }

  both
}

// It's true of one pair in each stride, on average, however regularly the lists are numbered.
fn is_worth_saving(left: ListNumber, right: ListNumber) -> Bool {
  ((u64(max(left, right)) *% 0x9e37_79b9_7f4a_7c15) >> 32) % stride == 0
}
