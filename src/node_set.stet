// A set of nodes that's cheap to copy and then add to, since copies share what they have in common.
//
// A node is filed under a number, which has to be the same each time. Adding nodes whose numbers
// are close changes just a few parts of the set.

import ./graph { NodeNumber }

const fanout = 16

// A branch divides its numbers equally among its parts.
type Tree = leaf(Frozen<List<NodeNumber>>) | branch(Frozen<List<Tree>>)

// The tree is for the numbers below `span`.
pub type NodeSet { tree: Tree, span: Size }

fn empty_tree() -> Tree { :leaf(Frozen.of([])) }

pub fn NodeSet.new() -> NodeSet {
  claim every node: NodeNumber { not result.holds(node) }

  NodeSet { tree: empty_tree(), span: fanout }
}

// What it means for a node to be in the set.
pub spec fn NodeSet.holds(self, node: NodeNumber) -> Bool { is_in(@tree, node) }

spec fn is_in(tree: Tree, node: NodeNumber) -> Bool {
  match tree {
    :leaf(nodes) => nodes.has(node)
    :branch(parts) => any part in parts.value { is_in(part, node) }
  }
}

pub fn NodeSet.has(self, number: Size, node: NodeNumber) -> Bool {
  claim if result { @holds(node) }

  @tree.has(@span, number, node)
}

fn Tree.has(self, span: Size, number: Size, node: NodeNumber) -> Bool {
  claim if result { is_in(self, node) }

  match self {
    :leaf(nodes) => nodes.has(node)
    :branch(parts) => parts[number / (span / fanout) % fanout].has(span / fanout, number, node)
  }
}

pub fn NodeSet.add(edit self, number: Size, node: NodeNumber) {
  claim every other: NodeNumber {
    if @holds(other) { other == node or (old self).holds(other) }
  }

  while number >= @span {
    @tree = :branch(Frozen.of([@tree] + List.filled(fanout - 1, empty_tree())))
    @span *= fanout
  }

  @tree.add(@span, number, node)
}

// allow(may-not-terminate): Each level divides the span by 16, so there are at most 14.
fn Tree.add(edit self, span: Size, number: Size, node: NodeNumber) {
  claim every other: NodeNumber {
    if is_in(self, other) { other == node or is_in(old self, other) }
  }

  // A leaf with a wider span than this is still empty.
  if span > fanout and self is :leaf(_) { self = :branch(Frozen.of(List.filled(fanout, self))) }
  match edit self {
    :leaf(nodes) => nodes.edit_value(list => list.push(node))
    :branch(parts) => parts.edit_value(list => {
      list[number / (span / fanout) % fanout].add(span / fanout, number, node)
    })
  }
}
