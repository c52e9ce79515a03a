import ./graph { Link }

// Reads links such as "ann parent bob, bob parent cat".
pub fn links(text: Str) -> List<Link> {
  text.split(',').map(part => {
    [from, kind, to] = part.words().list() else panic("a link has three words")
    Link(from, kind, to)
  })
}

// Each level has the nodes a and b, and both have a "from" link to both on the next level. So the
// paths from "a0" double with each level.
pub fn lattice(levels: Size) -> List<Link> {
  var found = List<Link>()
  for level in 0..levels {
    for from in ["a", "b"] {
      for to in ["a", "b"] { found.push(Link("{from}{level}", "from", "{to}{level + 1}")) }
    }
  }

  found
}
