// The graphs that the tests and the scripts share.

import relations { Graph, Link, Node }

// Reads links such as "ann parent bob, bob parent cat".
pub fn links(text: Str) -> List<Link> {
  text.split(',').map(part => {
    [from, kind, to] = part.words().list() else panic("a link has three words")
    Link(from, kind, to)
  })
}

// Ann and Bob have the same two parents, and Hal shares only their father.
pub fn household() -> Graph {
  Graph(
    links("ann parent mom, ann parent dad, bob parent mom, bob parent dad, hal parent dad"),
    ["dad", "bob"].map(id => Node(id, [("sex", :text("male"))])),
  )
}

// The node s, 60 layers and then t. Layer 1 has the nodes 1a and 1b, unless it's given other
// endings, and so on.
pub fn layers(endings: [Text] = ["a", "b"]) -> List<List<Text>> {
  [["s"]] + List.filled_by(60, at => endings.map(ending => "{at + 1}{ending}")) + [["t"]]
}

// Each node of `layers` has a "from" link to every node of the next layer. With two to a layer,
// there are 2^60 paths from s to t.
pub fn lineage(endings: [Text] = ["a", "b"]) -> List<Link> {
  nodes = layers(endings)
  var found = List<Link>()
  for at in 1..nodes.size {
    for from in nodes[at - 1] { found += nodes[at].map(to => Link(from, "from", to)) }
  }

  found
}

// The tables t0, t1 and so on each have a "from" link to the next three. So there are exponentially
// many paths from "t0", and they reach each table by many different numbers of links.
pub fn pipeline(tables: Size) -> List<Link> {
  var found = List<Link>()
  for at in 0..tables {
    for ahead in 1..=3 { found.push(Link("t{at}", "from", "t{at + ahead}")) }
  }

  found
}

// Each node has a link to those that are 1, 7 and 100 further round, so there are cycles of nearly
// every length. The ids are numbers, from `first` up.
pub fn ring(kind: Str, size: Size, first: Size = 0) -> List<Link> {
  var found = List<Link>()
  for at in 0..size {
    for ahead in [1, 7, 100] {
      found.push(Link("{first + at}", kind, "{first + (at + ahead) % size}"))
    }
  }

  found
}
