// Checks that queries about long paths finish in time in the built package.
import relations { Graph, Link, Node, Table }

data TooSlow { label: Text, took: Duration }

fn check<E>(label: Str, allowed: Duration, is_right: fn() -> Bool fails E) {
  started = Clock.monotonic()
  if not is_right() { panic("each query has the answer that's expected") }
  took = Clock.monotonic() - started
  Log.line("{label}: {took}")
  if took > allowed { fail TooSlow { label, took } }
}

// Each commit has the next as its parent, and each of the marked ones has an attribute.
fn history(commits: Size, marked: [(Size, Text)]) -> Graph {
  Graph(
    List.filled_by(commits, at => Link("{at}", "parent", "{at + 1}")),
    marked.map(((at, name)) => Node("{at}", [(name, :number(1))])),
  )
}

// Everyone as far as the tag is an ancestor, and the rest are released.
fn has_ancestors(terms: Table, graph: Graph, commits: Size, tag: Size) -> Bool {
  found = terms.bearers(graph, "0", "ancestor")
  found.size == commits and found.all(relation => {
    relation.term == if relation.path.moves.size <= tag { "ancestor" } else { "released" }
  })
}

fn check_one_tag() {
  graph = history(2000, [(1000, "tag")])
  terms = Table.parse(`
    released = parent{1..1000000}[has tag] parent{1..1000000}
    ancestor = parent{1..1000000}
    `)
  check("the ancestors in a history", 3s, () => has_ancestors(terms, graph, 2000, 1000))

  related = terms.related(graph, "0")
  check("the same as everyone related", 3s, () => terms.bearers(graph, "0", "ancestor") == related)
  check("those that are released", 3s, () => {
    terms.bearers(graph, "0", "released") == related.filter(one => one.path.moves.size > 1000)
  })
}

fn check_two_tags() {
  graph = history(1000, [(333, "bug"), (500, "tag")])
  terms = Table.parse(`
    released = parent{1..1000000}[has bug] parent{1..1000000}[has tag] parent{1..1000000}
    ancestor = parent{1..1000000}
    `)
  check("a summary by three repeats", 3s, () => {
    [entry] = terms.summary(graph, "0", "1000", limit: 1) else return false
    entry.term == "released" and entry.paths[0].moves.size == 1000
  })

  check("the ancestors by three repeats", 3s, () => has_ancestors(terms, graph, 1000, 500))
}

fn check_shared_config() {
  steps = List.filled_by(500_000, at => Link("{at}", "from", "{at + 1}"))
  graph = Graph(steps + steps.map(step => Link(step.from, "from", "config")))
  terms = Table.parse(`source = from{n: 1..1000000}`)
  check("a summary where each step shares a source", 5s, () => {
    [entry] = terms.summary(graph, "0", "500000", limit: 1) else return false
    entry.term == "source" and entry.counts["n"] == 500_000
  })

  check("every path there", 5s, () => {
    [relation] = terms.between(graph, "0", "500000") else return false
    relation.term == "source" and relation.counts["n"] == 500_000
  })
}

fn check_two_chains() {
  var links = List<Link>()
  for chain in ["a", "b"] {
    links.push(Link("s", "from", "{chain}0"))
    for at in 0..100_000 {
      links += ["{chain}{at + 1}", "r{at}"].map(to => Link("{chain}{at}", "from", to))
    }
  }

  graph = Graph(links)
  check("a summary where two chains share sources", 5s, () => {
    terms = Table.parse(`source = from{n: 1..1000000}`)
    [entry] = terms.summary(graph, "s", "a100000", limit: 1) else return false
    entry.term == "source" and entry.counts["n"] == 100_001
  })

  check("the best term there", 5s, () => {
    found = Table.parse(`source = from{n: 2..1000000}`).best(graph, "s", "a100000")
    found?.term == "source" and found?.counts.get("n") == 100_001
  })
}

fn main() {
  check_one_tag()
  check_two_tags()
  check_shared_config()
  check_two_chains()
}
