// Checks that summaries and lists of everyone related finish in time in the built package.
import random
import relations { Graph, Link, Node, Table }
import ./support/graphs { layers, lineage, ring }
import ./support/timing { check }

const family_rules: Str = embed "../demo/family.rules"

// Each layer has `width` nodes. Every node is checked but one.
fn check_lineage(width: Size, unchecked: Str, terms_found: [Text]) {
  endings = List.filled_by(width, own => ".{own}")
  links = lineage(endings)
  checked = layers(endings).flatten().filter(id => id != unchecked)
  graph = Graph(links, checked.map(id => Node(id, [("checked", :number(1))])))
  terms = Table.parse(`
    checked source = from[has checked]{hops: 1..100}
    source = from{hops: 1..100}
    `)
  check("a lineage of {links.size} links", 1s, () => {
    terms.summary(graph, "s", "t", paths: 3).map(entry => entry.term) == terms_found
  })
}

fn check_ring() {
  friends = Graph(ring("knows", 4000), mutual: ["knows"])
  contact = `contact = knows{n: 1..1000000}`
  terms = Table.parse("boss of contact = knows\{1..1000000} boss\n{contact}")
  check("a summary in a ring", 1s, () => {
    terms.summary(friends, "0", "1", limit: 2).map(entry => entry.counts["n"]) == [1, 3]
  })

  check("everyone in a ring", 1s, () => Table.parse(contact).related(friends, "0").size == 3999)
}

fn check_organization() {
  staff = Graph(List.filled_by(49_999, at => Link("{at + 1}", "boss", "{at / 8}")))
  terms = Table.parse(`
    boss = boss{n: 1..20}
    colleague = boss{u: 1..20} ^boss{d: 1..20}
    `)
  check("everyone in an organization", 3s, () => terms.related(staff, "49999").size == 49_999)
}

// Nine generations of 3,000, each of whom is the child of a couple from one of the next two.
fn check_village() {
  var rng = random.new(1), links = List<Link>()
  for generation in 0..8 {
    for person in 0..3000 {
      older = min(generation + 1 + rng.below(4) / 3, 8)
      couple = rng.below(1500)
      for parent in [2 * couple, 2 * couple + 1] {
        links.push(Link("{generation}.{person}", "parent", "{older}.{parent}"))
      }
    }
  }

  village = Graph(links)
  terms = Table.parse(family_rules)
  check("everyone in a village", 5s, () => {
    found = terms.related(village, "1.0")
    last = found.last() else return false
    found.size > 5000 and terms.summary(village, "1.0", last.path.end())[0].paths == [last.path]
  })
}

fn main() {
  check_lineage(2, "", ["checked source"])
  check_lineage(2, "30.1", ["checked source", "source"])
  check_lineage(60, "", ["checked source"])
  check_lineage(60, "30.1", ["checked source", "source"])
  check_ring()
  check_organization()
  check_village()
}
