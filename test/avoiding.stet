// Checks that queries which are cheap stay so in the built package when they avoid nodes.
import relations { Graph, Link, Node, Table }
import ./support/graphs { lineage, ring }
import ./support/timing { check }

fn check_lineage() {
  graph = Graph(lineage())
  terms = Table.parse(`source = from{hops: 1..100}`)
  check("a lineage with a way round", 1s, () => {
    path = terms.best(graph, "s", "t", avoid: ["30a"])?.path else return false
    path.nodes.has("30b") and terms.summary(graph, "s", "t", avoid: ["30a"])[0].paths == [path]
  })

  layer: List<Text> = ["30a", "30b"]
  check("a lineage with none", 1s, () => {
    terms.best(graph, "s", "t", avoid: layer) is none
      and terms.between(graph, "s", "t", avoid: layer).is_empty()
      and terms.summary(graph, "s", "t", avoid: layer).is_empty()
      and terms.related(graph, "s", avoid: layer).size == 58
  })
}

fn check_ring() {
  friends = Graph(ring("knows", 4000), mutual: ["knows"])
  check_cut_off(friends, 4000, 1s)
  terms = Table.parse(`contact = knows{n: 1..1000000}`)
  odd = List.filled_by(2000, at => "{2 * at + 1}")
  check("everyone in half a ring", 1s, () => terms.related(friends, "0", avoid: odd).size == 39)
  check("nothing in half a ring", 1s, () => terms.best(friends, "0", "2", avoid: odd) is none)
}

// Without the option, each of these has its answer within three links. With it, there's none to
// find.
fn check_cut_off(friends: Graph, size: Size, allowed: Duration) {
  terms = Table.parse(`contact = knows{n: 2..1000000}`)
  others = [2, 8, 101, size - 6, size - 99].map(node => "{node}")
  check("a node that's cut off from a ring of {size}", allowed, () => {
    terms.best(friends, "0", "1", avoid: others) is none
  })

  check("a summary for that node", allowed, () => {
    terms.summary(friends, "0", "1", limit: 1, avoid: others).is_empty()
  })
}

fn check_million_links() {
  friends = Graph(ring("knows", 333_333), mutual: ["knows"])
  check_cut_off(friends, 333_333, 3s)
  terms = Table.parse(`contact = knows{n: 2..1000000}`)
  far = List.filled_by(5000, at => "{100_000 + at}")
  check("100 near pairs among a million links", 1s, () => {
    List.filled_by(100, at => at).all(from => {
      terms.best(friends, "{from}", "{from + 1}", avoid: far)?.path.moves.size == 3
    })
  })
}

// The only way from the dense group to t is by the gate.
fn check_gate(label: Str, links: [Link], nodes: [Node], distance: Size) {
  gate = [Link("999", "knows", "gate"), Link("gate", "knows", "t")]
  graph = Graph(links + gate, nodes, mutual: ["knows"])
  terms = Table.parse(`contact = knows{n: 1..1000000}`)
  check("{label}, with nothing avoided", 1s, () => {
    terms.summary(graph, "0", "t", limit: 1)[0].counts["n"] == distance
  })

  check("{label}, a summary without the gate", 1s, () => {
    terms.summary(graph, "0", "t", limit: 1, avoid: ["gate"]).is_empty()
  })

  check("{label}, the best term without it", 1s, () => {
    Table.parse(`contact = knows{n: 2..1000000}`).best(graph, "0", "t", avoid: ["gate"]) is none
  })
}

fn check_dense_groups() {
  var links = List.filled_by(500_000, at => Link("p{at}", "knows", "p{at + 1}"))
  links.push(Link("t", "knows", "p0"))
  for one in 0..1000 {
    links += List.filled_by(one, other => Link("{one}", "knows", "{other}"))
  }

  check_gate("a clique and a chain", links, [], 3)

  links =
    List.filled_by(200_000, at => Link("{at / 50}", "knows", "{(at / 50 + at % 50 + 1) % 4000}"))
  check_gate("a band among loners", links, List.filled_by(1_000_000, at => Node("loner{at}")), 22)
}

fn main() {
  check_lineage()
  check_ring()
  check_million_links()
  check_dense_groups()
}
