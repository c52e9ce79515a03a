// The graphs that the tests and the scripts share.

import relations { Link }

// The node s, 60 layers and then t. Layer 1 has the nodes 1a and 1b, unless it's given other
// endings, and so on.
pub fn layers(endings: [Text] = ["a", "b"]) -> List<List<Text>> {
  [["s"]] + List.filled_by(60, at => endings.map(ending => "{at + 1}{ending}")) + [["t"]]
}

// Each node of `layers` has a "from" link to every node of the next layer. With two to a layer,
// there are 2^60 paths from s to t.
pub fn lineage(endings: [Text] = ["a", "b"]) -> List<Link> {
  nodes = layers(endings)
  var found = List<Link>()
  for at in 1..nodes.size {
    for from in nodes[at - 1] { found += nodes[at].map(to => Link(from, "from", to)) }
  }

  found
}

// Each node has a link to those that are 1, 7 and 100 further round, so there are cycles of nearly
// every length. The ids are numbers, from `first` up.
pub fn ring(kind: Text, size: Size, first: Size = 0) -> List<Link> {
  var found = List<Link>()
  for at in 0..size {
    for ahead in [1, 7, 100] {
      found.push(Link("{first + at}", kind, "{first + (at + ahead) % size}"))
    }
  }

  found
}
