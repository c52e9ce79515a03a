// Patterns and graphs for the tests. Those that the scripts need too are in test/support/.

import scan
import ./graph { Graph, Link, Node }
import ./pattern { Pattern }
import ./syntax { parse_pattern }

pub fn parsed(text: Str) -> Pattern {
  var input = scan.new(text)
  parse_pattern(edit input)
}

// Reads links such as "ann parent bob, bob parent cat".
pub fn links(text: Str) -> List<Link> {
  text.split(',').map(part => {
    [from, kind, to] = part.words().list() else panic("a link has three words")
    Link(from, kind, to)
  })
}

// Ann and Bob have the same two parents, and Hal shares only their father.
pub fn household() -> Graph {
  Graph(
    links("ann parent mom, ann parent dad, bob parent mom, bob parent dad, hal parent dad"),
    ["dad", "bob"].map(id => Node(id, [("sex", :text("male"))])),
  )
}

// The tables t0, t1 and so on each have a "from" link to the next three. So there are exponentially
// many paths from "t0", and they reach each table by many different numbers of links.
pub fn pipeline(tables: Size) -> List<Link> {
  var found = List<Link>()
  for at in 0..tables {
    for ahead in 1..=3 { found.push(Link("t{at}", "from", "t{at + ahead}")) }
  }

  found
}
