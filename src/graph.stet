// The user's nodes and links, with an index for following links in either direction.

// Reads as "from's kind is to", so Link("ann", "parent", "bob") says that Ann's parent is Bob.
pub data Link { from: Text, kind: Text, to: Text }

Link is Ordered

pub fn Link.new(from: Str, kind: Str, to: Str) -> Link { Link { from, kind, to } }

pub type Value = text(Text) | number(Int)

pub data Node { id: Text, attributes: Map<Text, Value> }

pub fn Node.new(id: Str, attributes: [(Text, Value)] = []) -> Node {
  Node { id, attributes: Map.of_pairs(attributes) }
}

// A way to leave a node: along a link of this kind, or against one.
pub data Move { kind: Text, is_backward: Bool = false }

Move is Ordered

// If either of the two were kept, the order of the input would decide the node's attributes.
pub data DuplicateNode { id: Text }

DuplicateNode is Shown {
  fn text(self) -> Text { "the node \"{@id}\" is given twice" }
}

// A node's position among the sorted ids, so numbers compare as ids do.
pub type NodeNumber = Size

pub type Graph {
  links: Set<Link>,
  mutual_kinds: Set<Text>,
  ids: List<Text>,
  numbers: Map<Text, NodeNumber>,
  attributes: Map<Text, Map<Text, Value>>,
  neighbors: Map<Move, Map<NodeNumber, List<NodeNumber>>>,
}

// A node only has to be in `nodes` if it has attributes, or no links. A link whose kind is in
// `mutual`, as "spouse" might be, holds both ways.
pub fn Graph.new(links: [Link], nodes: [Node] = [], mutual: [Text] = []) -> Graph
    fails DuplicateNode {
  // No link is lost, and none is made up.
  claim if succeeds {
    every link: Link { result.links.has(link) == links.has(link) }
  }

  indexed(in_order(links), attributes_by_id(nodes), Set.of(mutual))
}

fn attributes_by_id(nodes: [Node]) -> Map<Text, Map<Text, Value>> {
  var attributes = Map<Text, Map<Text, Value>>()
  for node in nodes {
    if attributes.has(node.id) { fail DuplicateNode { id: node.id } }
    attributes[node.id] = node.attributes
  }

  attributes
}

// Queries depend on nothing but their arguments, so the same graph means the same answers.
pub proof fn link_order_is_ignored(links: [Link], shuffled: [Link], nodes: [Node], mutual: [Text]) {
  require every link in links { shuffled.has(link) }
  require every link in shuffled { links.has(link) }

  claim if Graph.new(links, nodes, mutual) returns one
      and Graph.new(shuffled, nodes, mutual) returns other {
    identical(one, other)
  }

  same_members_sorted(in_order(links), in_order(shuffled), (a, b) => a < b)
}

// Nothing after this sees the order that the links came in, or how often each was given.
fn in_order(links: [Link]) -> List<Link> {
  var ordered = links.sorted()
  ordered.dedup()
  ordered
}

fn indexed(
  links: [Link],
  take attributes: Map<Text, Map<Text, Value>>,
  take mutual_kinds: Set<Text>,
) -> Graph {
  var mentioned = Set.of(attributes.keys())
  for link in links {
    mentioned.add(link.from)
    mentioned.add(link.to)
  }

  ids = mentioned.keys().sorted()
  var numbers = Map<Text, NodeNumber>()
  for number, id in ids { numbers[id] = number }

  neighbors = neighbors_by_move(links, numbers, mutual_kinds)
  Graph { links: Set.of(links), mutual_kinds, ids, numbers, attributes, neighbors }
}

fn neighbors_by_move(
  links: [Link],
  numbers: Map<Text, NodeNumber>,
  mutual_kinds: Set<Text>,
) -> Map<Move, Map<NodeNumber, List<NodeNumber>>> {
  var neighbors = Map<Move, Map<NodeNumber, List<NodeNumber>>>()
  for link in links {
    from = numbers[link.from]
    to = numbers[link.to]
    along = Move { kind: link.kind }
    against = Move { ..along, is_backward: not mutual_kinds.has(link.kind) }
    neighbors.get_or_insert(along, Map()).get_or_insert(from, []).push(to)
    neighbors.get_or_insert(against, Map()).get_or_insert(to, []).push(from)
  }

  // A mutual link that was given both ways is still one link.
  for kind in mutual_kinds {
    edit by_node = neighbors.get(Move { kind }) else continue
    for _, edit others in by_node {
      others.sort()
      others.dedup()
    }
  }

  neighbors
}

internal fn Graph.number_of(self, id: Str) -> NodeNumber? { @numbers.get(id) }

internal fn Graph.id_of(self, node: NodeNumber) -> Str { @ids[node] }

internal fn Graph.attribute(self, id: Str, name: Str) -> read Value? {
  (try @attributes.get(id)).get(name)
}

// A mutual link has no direction, so it's always said to be followed forward. That leaves each
// path with only one spelling.
internal fn Graph.canonical(self, move: Move) -> Move {
  if @mutual_kinds.has(move.kind) { Move { kind: move.kind } } else { move }
}

// Returns the nodes that a canonical move leads to, each of them once.
internal fn Graph.neighbors_of(self, node: NodeNumber, move: Move) -> [NodeNumber] {
  by_node = @neighbors.get(move) else return []
  found = by_node.get(node) else return []
  found
}

// Whether a move leads from one node to the other. It reads the links and not the index, so it can
// check what a search of the index finds.
internal fn Graph.leads(self, from: Str, move: Move, to: Str) -> Bool {
  is_mutual = @mutual_kinds.has(move.kind)
  ((is_mutual or not move.is_backward) and @links.has(Link(from, move.kind, to)))
    or ((is_mutual or move.is_backward) and @links.has(Link(to, move.kind, from)))
}
