// Checks in the built package that sharing sources makes a lineage little slower, however its steps
// share them. Each lineage is timed against one of the same size whose steps share nothing.
import random
import relations { Graph, Link, Table }

data TooSlow { lineage: Lineage, shared: Duration, apart: Duration }

// Which source a step comes from. With `back_to_start`, each is also on a long cycle.
type Sharing = one | by_level | in_turn | at_random | in_reverse | back_to_start

// Chains lead from "s", and each of their steps has a source, with `depth` more behind that.
data Lineage { chains: Size, sharing: Sharing, depth: Size }

const steps = 120_000

fn Lineage.source(self, edit rng: random.Rng, chain: Size, level: Size) -> Text {
  match @sharing {
    :one => "r"
    :by_level => "r{level}"
    :in_turn => "r{level % 5000}"
    :at_random => "r{rng.below(20_000)}"
    :in_reverse => "r{if chain == 0 { level } else { steps / @chains - level }}"
    :back_to_start => "s"
  }
}

fn Lineage.time(self, is_shared: Bool) -> Duration {
  var rng = random.new(1), links = List<Link>()
  levels = steps / @chains
  for chain in 0..@chains {
    links.push(Link("s", "from", "{chain}.0"))
    for level in 0..levels {
      step = "{chain}.{level}"
      var source = if is_shared { @source(edit rng, chain, level) } else { "r{step}" }
      links += [Link(step, "from", "{chain}.{level + 1}"), Link(step, "from", source)]
      for _ in 0..@depth {
        links.push(Link(source, "from", "{source}'"))
        source.add("'")
      }
    }
  }

  graph = Graph(links)
  terms = Table.parse(`source = from{n: 2..1000000}`)
  started = Clock.monotonic()
  found = terms.summary(graph, "s", "0.{levels}", limit: 1)
  if found[0].counts["n"] != levels + 1 { panic("the only path is along the chain") }
  Clock.monotonic() - started
}

fn main() {
  for (chains, depth) in [(1, 0), (2, 2), (5, 0)] {
    apart = Lineage { chains, sharing: :one, depth }.time(false)
    for sharing in Sharing.all {
      lineage = Lineage { chains, sharing, depth }
      shared = lineage.time(true)
      Log.line("{lineage}: {shared}, against {apart}")
      if shared > 1s + apart * 4 { fail TooSlow { lineage, shared, apart } }
    }
  }
}
