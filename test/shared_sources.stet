// Checks in the built package that sharing sources makes a lineage little slower, however its steps
// share them.
import random
import relations { Graph, Link, Table }
import ./support/timing { check, time }

// Which source a step comes from. With `back_to_start`, each is also on a long cycle.
type Sharing = one | by_level | in_turn | at_random | in_reverse | back_to_start

// Chains lead from "s", and each of their steps has a source, with `depth` more behind that.
data Lineage { chains: Size, sharing: Sharing, depth: Size }

const steps = 120_000

fn Lineage.levels(self) -> Size { steps / @chains }

fn Lineage.source(self, edit rng: random.Rng, chain: Size, level: Size) -> Text {
  match @sharing {
    :one => "r"
    :by_level => "r{level}"
    :in_turn => "r{level % 5000}"
    :at_random => "r{rng.below(20_000)}"
    :in_reverse => "r{if chain == 0 { level } else { @levels() - level }}"
    :back_to_start => "s"
  }
}

fn Lineage.graph(self, is_shared: Bool) -> Graph {
  var rng = random.new(1), links = List<Link>()
  for chain in 0..@chains {
    links.push(Link("s", "from", "{chain}.0"))
    for level in 0..@levels() {
      step = "{chain}.{level}"
      var source = if is_shared { @source(edit rng, chain, level) } else { "r{step}" }
      links += [Link(step, "from", "{chain}.{level + 1}"), Link(step, "from", source)]
      for _ in 0..@depth {
        links.push(Link(source, "from", "{source}'"))
        source.add("'")
      }
    }
  }

  Graph(links)
}

// The only path to the end of the first chain is along it.
fn Lineage.is_found(self, terms: Table, graph: Graph) -> Bool {
  terms.summary(graph, "s", "0.{@levels()}", limit: 1)[0].counts["n"] == @levels() + 1
}

// Each lineage is timed against one of the same size whose steps share nothing.
fn check_each_sharing(chains: Size, depth: Size) {
  terms = Table.parse(`source = from{n: 2..1000000}`)
  plain = Lineage { chains, sharing: :one, depth }
  unshared = plain.graph(false)
  apart = time(() => plain.is_found(terms, unshared))
  for sharing in Sharing.all {
    lineage = Lineage { chains, sharing, depth }
    graph = lineage.graph(true)
    check("{lineage}, against {apart}", 1s + apart * 4, () => lineage.is_found(terms, graph))
  }
}

fn check_shared_config() {
  chain = List.filled_by(500_000, at => Link("{at}", "from", "{at + 1}"))
  graph = Graph(chain + chain.map(step => Link(step.from, "from", "config")))
  terms = Table.parse(`source = from{n: 1..1000000}`)
  check("a summary where each step shares a source", 5s, () => {
    [entry] = terms.summary(graph, "0", "500000", limit: 1) else return false
    entry.term == "source" and entry.counts["n"] == 500_000
  })

  check("every path there", 5s, () => {
    [relation] = terms.between(graph, "0", "500000") else return false
    relation.term == "source" and relation.counts["n"] == 500_000
  })
}

fn check_two_chains() {
  var links = List<Link>()
  for chain in ["a", "b"] {
    links.push(Link("s", "from", "{chain}0"))
    for at in 0..100_000 {
      links += ["{chain}{at + 1}", "r{at}"].map(to => Link("{chain}{at}", "from", to))
    }
  }

  graph = Graph(links)
  check("a summary where two chains share sources", 5s, () => {
    terms = Table.parse(`source = from{n: 1..1000000}`)
    [entry] = terms.summary(graph, "s", "a100000", limit: 1) else return false
    entry.term == "source" and entry.counts["n"] == 100_001
  })

  check("the best term there", 5s, () => {
    found = Table.parse(`source = from{n: 2..1000000}`).best(graph, "s", "a100000")
    found?.term == "source" and found?.counts.get("n") == 100_001
  })
}

fn main() {
  for (chains, depth) in [(1, 0), (2, 2), (5, 0)] { check_each_sharing(chains, depth) }
  check_shared_config()
  check_two_chains()
}
