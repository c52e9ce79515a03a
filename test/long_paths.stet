// Checks that queries about long paths finish in time in the built package.
import relations { Graph, Link, Node, Table }
import ./support/timing { check }

// Each commit has the next as its parent, and each of the marked ones has an attribute.
fn history(commits: Size, marked: [(Size, Text)]) -> Graph {
  Graph(
    List.filled_by(commits, at => Link("{at}", "parent", "{at + 1}")),
    marked.map(((at, name)) => Node("{at}", [(name, :number(1))])),
  )
}

// Everyone as far as the tag is an ancestor, and the rest are released.
fn has_ancestors(terms: Table, graph: Graph, commits: Size, tag: Size) -> Bool {
  found = terms.bearers(graph, "0", "ancestor")
  found.size == commits and found.all(relation => {
    relation.term == if relation.path.moves.size <= tag { "ancestor" } else { "released" }
  })
}

fn check_one_tag() {
  graph = history(2000, [(1000, "tag")])
  terms = Table.parse(`
    released = parent{1..1000000}[has tag] parent{1..1000000}
    ancestor = parent{1..1000000}
    `)
  check("the ancestors in a history", 3s, () => has_ancestors(terms, graph, 2000, 1000))

  related = terms.related(graph, "0")
  check("the same as everyone related", 3s, () => terms.bearers(graph, "0", "ancestor") == related)
  check("those that are released", 3s, () => {
    terms.bearers(graph, "0", "released") == related.filter(one => one.path.moves.size > 1000)
  })
}

fn check_two_tags() {
  graph = history(1000, [(333, "bug"), (500, "tag")])
  terms = Table.parse(`
    released = parent{1..1000000}[has bug] parent{1..1000000}[has tag] parent{1..1000000}
    ancestor = parent{1..1000000}
    `)
  check("a summary by three repeats", 3s, () => {
    [entry] = terms.summary(graph, "0", "1000", limit: 1) else return false
    entry.term == "released" and entry.paths[0].moves.size == 1000
  })

  check("the ancestors by three repeats", 3s, () => has_ancestors(terms, graph, 1000, 500))
}

fn main() {
  check_one_tag()
  check_two_tags()
}
