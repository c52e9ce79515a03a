// A table of ranked rules, and the questions that it answers about a graph.

import ./graph { Graph, NodeNumber }
import ./link_path { LinkPath }
import ./matcher { Matcher, Relation }
import ./rule { Rule, TableError, parse_rules }

// The rules are in order of rank, best first.
pub type Table { rules: List<Rule> }

// A misspelled name is refused, since an empty answer would look like "not related".
pub type QueryError = unknown_node(Text)

QueryError is Shown {
  fn text(self) -> Text {
    match self {
      :unknown_node(id) => "the graph has no node \"{id}\""
    }
  }
}

// Reads a table, in the form that README.md describes.
pub fn Table.parse(text: Str) -> Table fails TableError { Table { rules: parse_rules(text) } }

// Says what `to` is to `from`, or returns none if no rule fits. It's the first of `between`, but
// is found without listing the other paths.
pub fn Table.best(self, graph: Graph, from: Str, to: Str) -> Relation? fails QueryError {
  start = find_node(graph, from)
  end = find_node(graph, to)
  for rule in @rules {
    var matcher = Matcher(graph, rule, start)
    if matcher.first(end) is some(relation) { return relation }
  }

  none
}

// Returns all that `to` is to `from`, with one relation for each path that has a term. They're in
// order of rank, and then shortest first.
pub fn Table.between(self, graph: Graph, from: Str, to: Str) -> List<Relation> fails QueryError {
  start = find_node(graph, from)
  end = find_node(graph, to)
  var ranked = List<Relation>()
  for rule in @rules {
    var matcher = Matcher(graph, rule, start)
    ranked.append(matcher.all(end))
  }

  unhidden(ranked)
}

// A relation hides the later ones that have the same path.
fn unhidden(ranked: [Relation]) -> List<Relation> {
  var named = Set<LinkPath>(), kept = List<Relation>()
  for relation in ranked {
    if named.has(relation.path) { continue }
    named.add(relation.path)
    kept.push(relation)
  }

  kept
}

fn find_node(graph: Graph, id: Str) -> NodeNumber {
  graph.number_of(id) else fail QueryError.unknown_node(id)
}
