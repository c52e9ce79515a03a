import ./graph { Link }

// Reads links such as "ann parent bob, bob parent cat".
pub fn links(text: Str) -> List<Link> {
  text.split(',').map(part => {
    [from, kind, to] = part.words().list() else panic("a link has three words")
    Link(from, kind, to)
  })
}

// Each level has the nodes a and b, and both have a "from" link to both on the next level. So the
// paths from "a0" double with each level.
pub fn lattice(levels: Size) -> List<Link> {
  var found = List<Link>()
  for level in 0..levels {
    for from in ["a", "b"] {
      for to in ["a", "b"] { found.push(Link("{from}{level}", "from", "{to}{level + 1}")) }
    }
  }

  found
}

// The tables t0, t1 and so on each have a "from" link to the next three. So there are exponentially
// many paths from "t0", and they reach each table by many different numbers of links.
pub fn pipeline(tables: Size) -> List<Link> {
  var found = List<Link>()
  for at in 0..tables {
    for ahead in 1..=3 { found.push(Link("t{at}", "from", "t{at + ahead}")) }
  }

  found
}

// Each node has a link to those that are 1, 7 and 100 further round, so there are cycles of nearly
// every length. The ids are numbers, from `first` up.
pub fn ring(kind: Str, size: Size, first: Size = 0) -> List<Link> {
  var found = List<Link>()
  for at in 0..size {
    for ahead in [1, 7, 100] {
      found.push(Link("{first + at}", kind, "{first + (at + ahead) % size}"))
    }
  }

  found
}
