// The user's nodes and links, with an index for following links in either direction.

// Reads as "from's kind is to", so Link("ann", "parent", "bob") says that Ann's parent is Bob.
pub data Link { from: Text, kind: Text, to: Text }

Link is Ordered

pub fn Link.new(from: Str, kind: Str, to: Str) -> Link { Link { from, kind, to } }

pub type Value = text(Text) | number(Int)

pub data Node { id: Text, attributes: Map<Text, Value> }

pub fn Node.new(id: Str, attributes: [(Text, Value)] = []) -> Node {
  Node { id, attributes: Map.of_pairs(attributes) }
}

// A way to leave a node: along a link of this kind, or against one.
pub data Move { kind: Text, is_backward: Bool = false }

Move is Ordered

// If either of the two were kept, the order of the input would decide the node's attributes.
pub data DuplicateNode { id: Text }

DuplicateNode is Shown {
  fn text(self) -> Text { "the node \"{@id}\" is given twice" }
}

// A node's position among the sorted ids, so numbers compare as ids do.
pub type NodeNumber = Size

pub type Graph {
  links: Set<Link>,
  internal readonly mutual_kinds: Set<Text>,
  ids: List<Text>,
  numbers: Map<Text, NodeNumber>,
  attributes: Map<Text, Map<Text, Value>>,
  neighbors: Index,
}
  // Each node has one number, and both ends of each link are nodes.
  claim every id, number in @numbers { number < @ids.size and @ids[number] == id }
  claim every number, id in @ids { @numbers.get(id) == number }
  claim every link in @links { @numbers.has(link.from) and @numbers.has(link.to) }
  // The index has each link from both of its ends, and nothing else.
  claim every from: NodeNumber {
    every move: Move {
      every to: NodeNumber {
        is_listed(@neighbors, from, move, to)
          == any link in @links { is_crossed(link, @numbers, @mutual_kinds, from, move, to) }
      }
    }
  }

type Index = Map<Move, Map<NodeNumber, List<NodeNumber>>>

spec fn is_listed(index: Index, from: NodeNumber, move: Move, to: NodeNumber) -> Bool {
  index.get(move) is some(by_node) and by_node.get(from) is some(others) and others.has(to)
}

// Whether a canonical move along this link leads from one node to the other.
spec fn is_crossed(
  link: Link,
  numbers: Map<Text, NodeNumber>,
  mutual_kinds: Set<Text>,
  from: NodeNumber,
  move: Move,
  to: NodeNumber,
) -> Bool {
  move.kind == link.kind
    and ((not move.is_backward and numbers.get(link.from) == from and numbers.get(link.to) == to)
      or (move.is_backward != mutual_kinds.has(link.kind)
        and numbers.get(link.to) == from
        and numbers.get(link.from) == to))
}

// A node only has to be in `nodes` if it has attributes, or no links. A link whose kind is in
// `mutual`, as "spouse" might be, holds both ways.
pub fn Graph.new(links: [Link], nodes: [Node] = [], mutual: [Text] = []) -> Graph
    fails DuplicateNode {
  // No link is lost, and none is made up.
  claim if succeeds {
    every link: Link { result.links.has(link) == links.has(link) }
  }

  claim if succeeds {
    every kind: Text { result.mutual_kinds.has(kind) == mutual.has(kind) }
  }

  // Each node has the attributes that it was given, and only a node that's given twice is refused.
  claim if succeeds {
    (every node in nodes {
      identical(result.attributes.get(node.id), some(node.attributes))
    })
      and every id, _ in result.attributes {
        any node in nodes { node.id == id }
      }
  }

  claim succeeds == nodes.all_distinct(node => node.id)

  // A node exists just if a link or the list of nodes names it.
  claim if succeeds {
    every id: Text {
      result.numbers.has(id) == (result.attributes.has(id) or is_linked(links, id))
    }
  }

  indexed(in_order(links), attributes_by_id(nodes), Set.of(mutual))
}

spec fn is_linked(links: [Link], id: Str) -> Bool {
  any link in links { link.from == id or link.to == id }
}

fn attributes_by_id(nodes: [Node]) -> Map<Text, Map<Text, Value>> {
  claim if succeeds {
    (every node in nodes { identical(result.get(node.id), some(node.attributes)) })
      and every id, _ in result {
        any node in nodes { node.id == id }
      }
  }

  claim succeeds == nodes.all_distinct(node => node.id)

  var attributes = Map<Text, Map<Text, Value>>()
  for at, node in nodes {
    invariant every id, _ in attributes {
      any done in nodes[..at] { done.id == id }
    }

    if attributes.has(node.id) { fail DuplicateNode { id: node.id } }
    attributes[node.id] = node.attributes
  }

  attributes
}

// Queries depend on nothing but their arguments, so the same graph means the same answers.
pub proof fn link_order_is_ignored(links: [Link], shuffled: [Link], nodes: [Node], mutual: [Text]) {
  require every link in links { shuffled.has(link) }
  require every link in shuffled { links.has(link) }

  claim if Graph.new(links, nodes, mutual) returns one
      and Graph.new(shuffled, nodes, mutual) returns other {
    identical(one, other)
  }

  same_members_sorted(in_order(links), in_order(shuffled), (a, b) => a < b)
}

// Nothing after this sees the order that the links came in, or how often each was given.
fn in_order(links: [Link]) -> List<Link> {
  claim every link: Link { result.has(link) == links.has(link) }

  var ordered = links.sorted()
  ordered.dedup()
  ordered
}

fn indexed(
  links: [Link],
  take attributes: Map<Text, Map<Text, Value>>,
  take mutual_kinds: Set<Text>,
) -> Graph {
  claim every link: Link { result.links.has(link) == links.has(link) }
  claim every id: Text {
    result.numbers.has(id) == (result.attributes.has(id) or is_linked(links, id))
  }

  claim identical(result.attributes, old attributes)
  claim identical(result.mutual_kinds, old mutual_kinds)

  var mentioned = Set.of(attributes.keys())
  for at, link in links {
    invariant every id: Text {
      mentioned.has(id) == (attributes.has(id) or is_linked(links[..at], id))
    }

    mentioned.add(link.from)
    mentioned.add(link.to)
  }

  ids = mentioned.keys().sorted()
  var numbers = Map<Text, NodeNumber>()
  for number, id in ids {
    invariant every done in 0..number { numbers.get(ids[done]) == done }
    invariant every known, done in numbers { done < number and ids[done] == known }

    numbers[id] = number
  }

  neighbors = neighbors_by_move(links, numbers, mutual_kinds)
  Graph { links: Set.of(links), mutual_kinds, ids, numbers, attributes, neighbors }
}

fn neighbors_by_move(
  links: [Link],
  numbers: Map<Text, NodeNumber>,
  mutual_kinds: Set<Text>,
) -> Index {
  claim every from: NodeNumber {
    every move: Move {
      every to: NodeNumber {
        is_listed(result, from, move, to)
          == any link in links { is_crossed(link, numbers, mutual_kinds, from, move, to) }
      }
    }
  }

  var neighbors: Index = Map()
  for at, link in links {
    invariant every from: NodeNumber {
      every move: Move {
        every to: NodeNumber {
          is_listed(neighbors, from, move, to)
            == any done in links[..at] { is_crossed(done, numbers, mutual_kinds, from, move, to) }
        }
      }
    }

    from = numbers[link.from]
    to = numbers[link.to]
    along = Move { kind: link.kind }
    against = Move { ..along, is_backward: not mutual_kinds.has(link.kind) }
    add_neighbor(edit neighbors, from, along, to)
    add_neighbor(edit neighbors, to, against, from)
  }

  // A mutual link that was given both ways is still one link.
  spec with_repeats = neighbors
  for kind in mutual_kinds {
    invariant every from: NodeNumber {
      every move: Move {
        every to: NodeNumber {
          is_listed(neighbors, from, move, to) == is_listed(with_repeats, from, move, to)
        }
      }
    }

    edit by_node = neighbors.get(Move { kind }) else continue
    drop_repeats(edit by_node)
  }

  neighbors
}

fn add_neighbor(edit index: Index, node: NodeNumber, way: Move, neighbor: NodeNumber) {
  claim every from: NodeNumber {
    every move: Move {
      every to: NodeNumber {
        is_listed(index, from, move, to)
          == (is_listed(old index, from, move, to)
            or (from == node and move == way and to == neighbor))
      }
    }
  }

  index.get_or_insert(way, Map()).get_or_insert(node, []).push(neighbor)
}

fn drop_repeats(edit by_node: Map<NodeNumber, List<NodeNumber>>) {
  claim every from: NodeNumber {
    every to: NodeNumber {
      (by_node.get(from) is some(after) and after.has(to))
        == ((old by_node).get(from) is some(before) and before.has(to))
    }
  }

  for _, edit others in by_node {
    others.sort()
    others.dedup()
  }
}

internal fn Graph.number_of(self, id: Str) -> NodeNumber? {
  claim result == @ids.find_where(other => other == id)

  @numbers.get(id)
}

internal fn Graph.node_count(self) -> Size { @ids.size }

internal fn Graph.id_of(self, node: NodeNumber) -> Str { @ids[node] }

internal fn Graph.attribute(self, id: Str, name: Str) -> read Value? {
  claim if @attributes.get(id) is some(own) { result == own.get(name) } else { result is none }

  (try @attributes.get(id)).get(name)
}

// A mutual link has no direction, so it's always said to be followed forward. That leaves each
// path with only one spelling.
internal fn Graph.canonical(self, move: Move) -> Move {
  claim result.kind == move.kind
  claim result.is_backward == (move.is_backward and not @mutual_kinds.has(move.kind))

  if @mutual_kinds.has(move.kind) { Move { kind: move.kind } } else { move }
}

// Returns the canonical move that goes back along the same link.
internal fn Graph.reversed(self, move: Move) -> Move {
  @canonical(Move { ..move, is_backward: not move.is_backward })
}

// Returns the nodes that a canonical move leads to, each of them once.
internal fn Graph.neighbors_of(self, node: NodeNumber, move: Move) -> [NodeNumber] {
  claim every to in result { to < @ids.size }
  claim if node < @ids.size and move == @canonical(move) {
    every to: Text {
      @joins(@ids[node], move, to) == (@numbers.get(to) is some(number) and result.has(number))
    }
  }

  by_node = @neighbors.get(move) else return []
  found = by_node.get(node) else return []
  found
}

// Whether a move leads anywhere from a node.
internal fn Graph.has_link(self, from: Str, move: Move) -> Bool {
  claim result == any to: Text { @joins(from, move, to) }

  @number_of(from) is some(number) and not @neighbors_of(number, @canonical(move)).is_empty()
}

// What it means for a move to lead from one node to another. A link is followed the way that the
// move says, or either way if it's mutual.
internal spec fn Graph.joins(self, from: Str, move: Move, to: Str) -> Bool {
  any link in @links {
    link.kind == move.kind
      and ((link.from == from
          and link.to == to
          and (not move.is_backward or @mutual_kinds.has(link.kind)))
        or (link.from == to
          and link.to == from
          and (move.is_backward or @mutual_kinds.has(link.kind))))
  }
}

// Whether a move leads from one node to the other. It reads the links and not the index, so it can
// check what a search of the index finds.
internal fn Graph.leads(self, from: Str, move: Move, to: Str) -> Bool {
  claim result == @joins(from, move, to)

  is_mutual = @mutual_kinds.has(move.kind)
  ((is_mutual or not move.is_backward) and @links.has(Link(from, move.kind, to)))
    or ((is_mutual or move.is_backward) and @links.has(Link(to, move.kind, from)))
}
