// A huge bound, which says "at any distance", as a user sees it.

import relations { Graph, Table }
import ../src/helpers { links }
import ../test/support/graphs { ring }
import ./cases { line }

fn acquaintances(mutual: [Text]) -> Graph {
  Graph(ring("knows", 4000) + links("0 boss x"), mutual: mutual)
}

test "the best term by a huge bound is found without searching to the bound" {
  terms = Table.parse(`contact "{n}" = knows{n: 1..1000000}`)
  known = acquaintances(["knows"])
  expect terms.best(known, "0", "1")?.term == "1"
  expect terms.best(known, "0", "2000")?.term == "20"
}

test "everyone at any distance is listed without searching to the bound" {
  known = acquaintances(["knows"])
  terms = Table.parse(`contact = knows{n: 1..1000000}`)
  for from in 1..3 {
    expect terms.bearers(known, "{from}", "contact").size == 3999
  }

  found = terms.bearers(known, "0", "contact")
  distances = found.map(relation => relation.counts["n"])
  expect found.size == 3999 and distances.max() == 29 and distances.sum() == 60_900
  expect found == Table.parse(`contact = knows{n: 1..100}`).bearers(known, "0", "contact")

  // With an `unless`, the search goes by every count.
  expect found
    == Table.parse(`contact = knows{n: 1..30} unless boss boss`).bearers(known, "0", "contact")
}

test "a repeated step with a huge bound is cheap when it finds nothing" {
  contact = `contact = knows{n: 1..1000000}`
  known = acquaintances(["knows"])
  expect Table.parse("{contact}\nboss = boss").best(known, "0", "x")?.term == "boss"
  for from in 0..10 {
    expect Table.parse(contact).best(known, "{from}", "x") is none
  }
}

test "a huge bound is cheap when the nearest path is too short to fit" {
  terms = Table.parse(`contact "{n}" = knows{n: 2..1000000}`)
  known = acquaintances(["knows"])
  expect terms.best(known, "0", "1").map(line) == "3: 0 100 101 1"
  for from in 1..20 {
    expect terms.best(known, "{from}", "{from + 1}")?.term == "3"
  }
}

test "two huge bounds in one rule are cheap" {
  terms = Table.parse(`peer "{u} {d}" = knows{u: 1..1000000} ^knows{d: 1..1000000}`)
  expect terms.best(acquaintances([]), "0", "6").map(line) == "1 1: 0 7 6"
}
