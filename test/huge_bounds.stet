// Checks that the queries which README.md calls cheap take under a second in the built package.
import relations { Graph, Link, Table }
import ./support/graphs { ring }
import ./support/timing { check }

// No link of the kind "knows" leads to x.
fn acquaintances(size: Size, mutual: [Text]) -> Graph {
  Graph(ring("knows", size) + [Link("0", "boss", "x")], mutual: mutual)
}

fn check_rule<E>(rule: Str, is_right: fn(Table) -> Bool fails E) {
  terms = Table.parse(rule)
  check(rule, 1s, () => is_right(terms))
}

fn main() {
  contact = `contact "{n}" = knows{n: 1..1000000}`
  friends = acquaintances(4000, ["knows"])
  check_rule(contact, terms => terms.best(friends, "0", "1")?.term == "1")
  check_rule(contact, terms => terms.best(friends, "0", "2000")?.term == "20")
  check_rule(contact, terms => terms.best(friends, "0", "x") is none)
  check_rule(contact, terms => terms.bearers(friends, "0", "contact").size == 3999)
  check_rule(contact.replace("1..", "2.."), terms => terms.best(friends, "0", "1")?.term == "3")

  // These have a million links, and the largest bound that a table can have.
  largest = "1..72057594037927936"
  followers = acquaintances(333_333, [])
  check_rule("far = knows\{{largest}}", terms => terms.best(followers, "0", "x") is none)
  check_rule("peer = knows\{{largest}} ^knows\{{largest}}", terms => {
    terms.best(followers, "0", "6")?.path.moves.size == 2
  })
}
