// Queries about long paths, as a user sees them.

import random
import relations { Graph, Link, Node, Table, Value }
import ../src/helpers { links }
import ./cases { Case }

// Each node has the next as its parent, and those in each list have an attribute: t0, t1 and so on.
fn history(size: Size, tagged: [List<Size>]) -> Graph {
  var attributes = List.filled(size + 1, List<(Text, Value)>())
  attributes[size].push(("last", :number(1)))
  for tag, nodes in tagged {
    for node in nodes { attributes[node].push(("t{tag}", :number(1))) }
  }

  Graph(
    List.filled_by(size, at => Link("{at}", "parent", "{at + 1}")),
    List.filled_by(size + 1, at => Node("{at}", attributes[at])),
  )
}

// Returns the counts with which each repeat but the last ends at its tag, as late as it can.
fn latest_counts(size: Size, tagged: [List<Size>]) -> List<Size>? {
  var counts = List<Size>(), end = size
  for nodes in reverse tagged {
    start = try nodes.filter(node => 0 < node < end).max()
    counts.push(end - start)
    end = start
  }

  (counts + [end]).reversed()
}

test "naming a long path takes about one pass for each repeat, however many ways they could fit" {
  size = 5000
  var fitted = 0
  for seed in 0..40 {
    var rng = random.new(u64(seed))
    tagged = List.filled_by(1 + seed % 4, _ => {
      List.filled_by([0, 1, 3, 500, 3 * size][rng.below(5)], _ => Size(rng.below(size)))
    })

    // An `unless` that rules the term out does so for each of those ways.
    absence = ["", "unless child", "unless parent\{1..1000000}"][rng.below(3)]
    repeats = List.filled_by(tagged.size, at => "parent\{n{at}: 1..1000000}[has t{at}]").join(" ")
    rules = "released = {repeats} parent\{rest: 1..1000000} {absence}\n"
      + `oldest = parent{1..1000000}[has last]`
    [found] = Table.parse(rules).bearers(history(size, tagged), "0", "oldest")
      else panic("one node is the last")
    if latest_counts(size, tagged) is some(counts) and not absence.contains("parent") {
      expect found.term == "released" and found.counts.values() == counts
      fitted += 1
    } else {
      expect found.term == "oldest"
    }
  }

  expect fitted > 8
}

test "a count that's used twice only adds a pass for each of its values that could fit" {
  size = 20_000
  (pattern, term) = each(
    (`parent{n: 1..99999} parent{n}`, "10000"),
    (`parent{n: 1..99999} parent{1..99999}[has t0] parent{n}`, "5000"),
    (`parent{n: 1..99999} parent{1..99999}[has t0] unless child{n}`, "oldest"),
    (`parent{n: 1..99999}[has t0] parent{1..99999} unless child{n}`, "15000"),
    (`parent{1..99999} (parent parent){1..99999} parent{n: 400..99999}`, "400"),
  )
  rules = "released \"\{n}\" = {pattern}\noldest = parent\{1..1000000}[has last]"
  expect Table.parse(rules).bearers(history(size, [[15_000]]), "0", "oldest")[0].term == term
}

test "a path can be far longer than the stack is deep" {
  chain = Graph(List.filled_by(100_000, at => Link("{at}", "next", "{at + 1}")))
  found = Table.parse(`later "{n} on" = next{n: 1..1000000}`).best(chain, "0", "100000")
  expect found?.term == "100000 on"
}

test "a path can be far longer than the stack is deep, with a better rule that nearly has it" {
  set_time_limit(120s)
  chain = List.filled_by(50_000, at => Link("{at}", "x", "{at + 1}")) + links("0 y 1")
  found = Case("plain = x\{1..1000000}\nmixed = x|y\{1..1000000}", Graph(chain))
  expect found.terms.summary(found.graph, "0", "50000", paths: 2).map(entry => entry.term)
    == ["plain", "mixed"]
}
