// A table of ranked rules, and the questions that it answers about a graph.

import ./graph { Graph, NodeNumber }
import ./link_path { LinkPath }
import ./matcher { Matcher, Relation }
import ./rule { Rule, TableError, parse_rules }
import ./specificity { ranked }

// The rules are in order of rank, best first.
pub type Table { rules: List<Rule> }

// A misspelled name is refused, since an empty answer would look like "not related".
pub type QueryError = unknown_node(Text) | unknown_relation(Text) | unknown_counts(List<Text>)

QueryError is Shown {
  fn text(self) -> Text {
    match self {
      :unknown_node(id) => "the graph has no node \"{id}\""
      :unknown_relation(name) => "the table has no relation \"{name}\""
      :unknown_counts(names) => "none of the relation's rules counts {names.join(" and ")}"
    }
  }
}

// Reads a table, in the form that README.md describes.
pub fn Table.parse(text: Str) -> Table fails TableError {
  Table { rules: ranked(parse_rules(text)) }
}

// Says what `to` is to `from`, or returns none if no rule fits. It's the first of `between`, but
// is found without listing the other paths.
pub fn Table.best(self, graph: Graph, from: Str, to: Str) -> Relation? fails QueryError {
  var matcher = Matcher(graph, find_node(graph, from))
  end = find_node(graph, to)
  for rule in @rules {
    if matcher.first(rule, end) is some(relation) { return relation }
  }

  none
}

// Returns all that `to` is to `from`, with one relation for each path that has a term. They're in
// order of rank, and then shortest first.
pub fn Table.between(self, graph: Graph, from: Str, to: Str) -> List<Relation> fails QueryError {
  var matcher = Matcher(graph, find_node(graph, from))
  end = find_node(graph, to)
  unhidden(@rules.flat_map(rule => matcher.all(rule, end)))
}

// A relation hides the later ones that have the same path.
fn unhidden(found: [Relation]) -> List<Relation> {
  // No path has two terms, and no path is lost.
  claim every later in 0..result.size {
    every earlier in 0..later { result[earlier].path != result[later].path }
  }

  claim every relation in found {
    any kept in result { kept.path == relation.path }
  }

  // The term that a path keeps is the first that it had, and nothing is made up.
  claim every at, relation in found {
    if every earlier in 0..at { found[earlier].path != relation.path } {
      any kept in result { identical(kept, relation) }
    }
  }

  claim every kept in result {
    any relation in found { identical(kept, relation) }
  }

  var named = Set<LinkPath>(), kept = List<Relation>()
  for relation in found {
    if named.has(relation.path) { continue }
    named.add(relation.path)
    kept.push(relation)
  }

  kept
}

// Lists everyone who is `from`'s `name`, once each, in order of their ids. With `counts`, such as
// `[("level", 2)]`, it lists only those who are so with those counts.
//
// Each comes with their best path for that relation, and with the term that `between` gives that
// path. So a list of siblings can have a "brother" in it.
pub fn Table.bearers(
  self,
  graph: Graph,
  from: Str,
  name: Str,
  counts: [(Text, Size)] = [],
) -> List<Relation> fails QueryError {
  var matcher = Matcher(graph, find_node(graph, from)), found = Map<Text, Relation>()
  for rule in @rules_for(name, Map.of_pairs(counts)) {
    for path in matcher.first_paths(rule) {
      if not found.has(path.end()) { found[path.end()] = @name_path(edit matcher, path) }
    }
  }

  found.values().sorted_by(relation => relation.path.end())
}

// Returns the rules that have this name and these counts, with the counts fixed.
fn Table.rules_for(self, name: Str, counts: Map<Text, Size>) -> List<Rule> {
  var rules = @rules.filter(rule => rule.name == name)
  if rules.is_empty() { fail QueryError.unknown_relation(name) }

  rules.retain(rule => counts.all((count_name, _) => rule.pattern.has_count(count_name)))
  if rules.is_empty() { fail QueryError.unknown_counts(counts.keys()) }

  rules.filter_map(rule => rule.pattern.with_counts(counts)
    .map(pattern => Rule { ..rule, pattern }))
}

fn Table.name_path(self, edit matcher: Matcher, path: LinkPath) -> Relation {
  proved require path.is_in(matcher.graph)
    and matcher.graph.number_of(path.start()) == matcher.start

  for rule in @rules {
    if matcher.along(rule, path) is some(relation) { return relation }
  }

  panic("the path was found by one of the table's rules")
}

fn find_node(graph: Graph, id: Str) -> NodeNumber {
  graph.number_of(id) else fail QueryError.unknown_node(id)
}
