// A table of ranked rules, and the questions that it answers about a graph.
//
// The claims on the five queries are what the package promises. The words that they use come first,
// and then the queries. Their helpers are in naming_steps.stet, and lemmas in naming_proofs.stet.

part naming_proofs, naming_steps

import ./avoided { Avoided }
import ./closest { Closest }
import ./graph { Graph, NodeNumber }
import ./link_path { LinkPath }
import ./matcher { Matcher, Relation }
import ./pattern { fixing_keeps_paths }
import ./ranking { Ranking }
import ./rule { Rule, TableError, parse_rules }
import ./summary { Entry, Summary, are_distinct, are_within }

pub type Table { ranking: Ranking }

// A table's rules in their order of rank for one graph, best first.
type Ranked { rules: Frozen<List<Rule>> }

// A misspelled name is refused, since an empty answer would look like "not related".
pub type QueryError =
  | unknown_node(Text)
  | unknown_relation(Text)
  | unknown_counts(List<Text>)
  | no_paths

QueryError is Shown {
  fn text(self) -> Text {
    match self {
      :unknown_node(id) => "the graph has no node \"{id}\""
      :unknown_relation(name) => "the table has no relation \"{name}\""
      :unknown_counts(names) => "none of the relation's rules counts {names.join(" and ")}"
      :no_paths => "every term comes with a path, so a summary can't have 0 paths"
    }
  }
}

// Reads a table, in the form that README.md describes.
pub fn Table.parse(text: Str) -> Table fails TableError {
  Table { ranking: Ranking(parse_rules(text)) }
}

fn Table.ranked_for(self, graph: Graph) -> Ranked {
  claim is_permutation(result.rules.value, @ranking.written)

  Ranked { rules: @ranking.rules(graph.mutual_kinds) }
}

// The position of the first rule that applies to a path, or the number of rules if none does.
spec fn Ranked.rank(self, graph: Graph, path: LinkPath) -> Int {
  opaque

  claim 0 <= result <= @rules.size
  claim result == @rules.size or @rules[result].applies(graph, path)
  claim every better in 0..result { not @rules[better].applies(graph, path) }

  @rules.find_where(rule => rule.applies(graph, path)) else @rules.size
}

spec fn Ranked.has_term(self, graph: Graph, path: LinkPath) -> Bool {
  @rank(graph, path) < @rules.size
}

// The relation is by the first rule that applies to its path, so no better term is hidden.
spec fn Ranked.gives(self, graph: Graph, relation: Relation) -> Bool {
  @has_term(graph, relation.path) and relation.is_by(@rules[@rank(graph, relation.path)], graph)
}

// The path is shorter than the other, or is as long and has a term of a better rank.
spec fn Ranked.is_closer(self, graph: Graph, path: LinkPath, other: LinkPath) -> Bool {
  path.moves.size < other.moves.size
    or (path.moves.size == other.moves.size and @rank(graph, path) < @rank(graph, other))
}

// Each of the entry's paths joins the two nodes, isn't avoided, and is given the entry's relation.
spec fn Ranked.supports(
  self,
  graph: Graph,
  from: Str,
  to: Str,
  avoid: [Text],
  entry: Entry,
) -> Bool {
  every path in entry.paths {
    has_ends(path, from, to) and stays_clear(path, avoid) and any relation: Relation {
      @gives(graph, relation)
        and relation.path == path
        and entry.is_for(relation.name, relation.term, relation.counts)
    }
  }
}

// The path shows that its end is its start's `name`, with these counts, whatever term it's given.
spec fn Ranked.shows(
  self,
  graph: Graph,
  path: LinkPath,
  name: Str,
  counts: Map<Text, Size>,
) -> Bool {
  any rule in @rules {
    is_asked_for(rule, name, counts) and applies_with_counts(rule, graph, path, counts)
  }
}

spec fn applies_with_counts(
  rule: Rule,
  graph: Graph,
  path: LinkPath,
  counts: Map<Text, Size>,
) -> Bool {
  any repeats: List<Size> {
    rule.applies_with(graph, path, repeats) and rule.pattern.keeps_counts(repeats, counts)
  }
}

spec fn is_asked_for(rule: Rule, name: Str, counts: Map<Text, Size>) -> Bool {
  rule.name == name and every count_name, _ in counts {
    any segment in rule.pattern.segments { segment.name == count_name }
  }
}

spec fn has_ends(path: LinkPath, from: Str, to: Str) -> Bool {
  path.start() == from and path.end() == to
}

// The path neither goes through nor ends at one of these nodes, other than the one that it's from.
spec fn stays_clear(path: LinkPath, avoid: [Text]) -> Bool {
  opaque

  every id in path.nodes { id == path.start() or not avoid.has(id) }
}

spec fn are_nodes(graph: Graph, ids: [Text]) -> Bool {
  every id in ids { graph.number_of(id) is not none }
}

// Says what `to` is to `from`, or returns none if no rule fits. It's the first of `between`, but
// is found without listing the other paths.
//
// Like each of the queries, it leaves out the paths that go through or end at a node in `avoid`,
// other than `from`. The paths that remain keep their terms.
pub fn Table.best(self, graph: Graph, from: Str, to: Str, avoid: [Text] = []) -> Relation?
    fails QueryError {
  spec terms = @ranked_for(graph)

  claim succeeds
    == (graph.number_of(from) is not none
      and graph.number_of(to) is not none
      and are_nodes(graph, avoid))
  claim if succeeds and result is some(relation) {
    terms.gives(graph, relation)
      and has_ends(relation.path, from, to)
      and stays_clear(relation.path, avoid)
  }

  // Of the paths that remain, it's only none if none has a term, and none has a better rank.
  claim if succeeds {
    every path: LinkPath {
      if has_ends(path, from, to) and stays_clear(path, avoid) and terms.has_term(graph, path) {
        result is some(relation) and terms.rank(graph, relation.path) <= terms.rank(graph, path)
      }
    }
  }

  ranked = @ranked_for(graph)
  (start, end) = (find_node(graph, from), find_node(graph, to))
  var matcher = Matcher(graph, start, find_avoided(graph, start, avoid))
  if matcher.avoided.has(end) { return none }

  for at, rule in ranked.rules {
    invariant every path: LinkPath {
      if has_ends(path, from, to) and stays_clear(path, avoid) { ranked.rank(graph, path) >= at }
    }

    if matcher.first(rule, end) is some(relation) { return relation }
  }

  none
}

// Returns all that `to` is to `from`, with one relation for each path that has a term. They're in
// order of rank, and then shortest first.
pub fn Table.between(self, graph: Graph, from: Str, to: Str, avoid: [Text] = []) -> List<Relation>
    fails QueryError {
  spec terms = @ranked_for(graph)

  claim succeeds
    == (graph.number_of(from) is not none
      and graph.number_of(to) is not none
      and are_nodes(graph, avoid))
  claim if succeeds {
    every relation in result {
      terms.gives(graph, relation)
        and has_ends(relation.path, from, to)
        and stays_clear(relation.path, avoid)
    }
  }

  // No path that has a term is lost, unless it's avoided.
  claim if succeeds {
    every path: LinkPath {
      if has_ends(path, from, to) and stays_clear(path, avoid) and terms.has_term(graph, path) {
        any relation in result { relation.path == path }
      }
    }
  }

  // No path has two terms, and the better ranks come first.
  claim if succeeds {
    every later in 0..result.size {
      every earlier in 0..later {
        result[earlier].path != result[later].path
          and terms.rank(graph, result[earlier].path) <= terms.rank(graph, result[later].path)
      }
    }
  }

  ranked = @ranked_for(graph)
  (start, end) = (find_node(graph, from), find_node(graph, to))
  var matcher = Matcher(graph, start, find_avoided(graph, start, avoid)), found = List<Relation>()
  if matcher.avoided.has(end) { return [] }

  spec var ranks: [Int] = []
  for at, rule in ranked.rules {
    invariant ranked.are_all_ranked(graph, from, to, avoid, found, ranks, at)

    more = matcher.all(rule, end)
    proof one_more_rank(ranked, graph, from, to, avoid, found, ranks, at, more)
    spec ranks += more.map(_ => Int(at))
    found.append(more)
  }

  proof first_terms_are_best(ranked, graph, from, to, avoid, found, ranks)
  unhidden(found)
}

// Returns one entry for each distinct relation that `between` gives, in the order of their closest
// paths. A path is closer if it's shorter, and otherwise if it's earlier in `between`. Only the
// closest `limit` entries are kept, and only the closest `paths` paths of each.
pub fn Table.summary(
  self,
  graph: Graph,
  from: Str,
  to: Str,
  paths: Size = 1,
  limit: Size? = none,
  avoid: [Text] = [],
) -> List<Entry> fails QueryError {
  spec terms = @ranked_for(graph)

  claim succeeds
    == (graph.number_of(from) is not none
      and graph.number_of(to) is not none
      and are_nodes(graph, avoid)
      and paths > 0)
  claim if succeeds {
    every entry in result { terms.supports(graph, from, to, avoid, entry) }
  }

  claim if succeeds { are_distinct(result) and are_within(result, paths, limit) }

  ranked = @ranked_for(graph)
  (start, end) = (find_node(graph, from), find_node(graph, to))
  var matcher = Matcher(graph, start, find_avoided(graph, start, avoid))
  if paths == 0 { fail QueryError.no_paths }
  if matcher.avoided.has(end) { return [] }

  var closest = Closest(graph, ranked.rules, start, end), summary = Summary(paths, limit)
  while closest.next(edit matcher, summary) is some(relations) {
    invariant every entry in summary.entries { ranked.supports(graph, from, to, avoid, entry) }

    for label, leads in relations {
      for path in closest.paths(leads, summary.room(label)) {
        matcher.check_path(path, end)
        summary.add(ranked.name_path(edit matcher, path))
      }
    }
  }

  summary.entries
}

// Lists everyone who is `from`'s `name`, once each, in order of their ids. With `counts`, such as
// `[("level", 2)]`, it lists only those who are so with those counts.
//
// Each comes with their best path for that relation, and with the term that `between` gives that
// path. So a list of siblings can have a "brother" in it.
pub fn Table.bearers(
  self,
  graph: Graph,
  from: Str,
  name: Str,
  counts: [(Text, Size)] = [],
  avoid: [Text] = [],
) -> List<Relation> fails QueryError {
  spec terms = @ranked_for(graph)
  spec asked = Map.of_pairs(counts)

  claim succeeds
    == (graph.number_of(from) is not none
      and are_nodes(graph, avoid)
      and any rule in terms.rules { is_asked_for(rule, name, asked) })
  claim if succeeds {
    every relation in result {
      terms.gives(graph, relation)
        and relation.path.start() == from
        and stays_clear(relation.path, avoid)
        and terms.shows(graph, relation.path, name, asked)
    }
  }

  // Nobody is left out, and nobody is listed twice.
  claim if succeeds {
    every path: LinkPath {
      if path.start() == from
          and stays_clear(path, avoid)
          and terms.shows(graph, path, name, asked) {
        any relation in result { relation.path.end() == path.end() }
      }
    }
  }

  claim if succeeds {
    every later in 0..result.size {
      every earlier in 0..later { result[earlier].path.end() < result[later].path.end() }
    }
  }

  ranked = @ranked_for(graph)
  start = find_node(graph, from)
  var matcher = Matcher(graph, start, find_avoided(graph, start, avoid))
  var found = Map<Text, Relation>()
  rules = ranked.rules_for(name, Map.of_pairs(counts))
  for at, rule in rules {
    invariant every id, relation in found {
      relation.path.end() == id
        and ranked.gives(graph, relation)
        and relation.path.start() == from
        and stays_clear(relation.path, avoid)
        and ranked.shows(graph, relation.path, name, asked)
    }

    invariant every done in rules[..at] {
      every path: LinkPath {
        if path.start() == from and stays_clear(path, avoid) and done.applies(graph, path) {
          found.has(path.end())
        }
      }
    }

    ranked.add_bearers(edit found, edit matcher, rule)
  }

  in_order_of_ends(found)
}

// Lists everyone who has any term from `from`, once each, in order of their ids. Each comes with
// the relation for their closest path: the shortest, and of those the first in `between`.
pub fn Table.related(self, graph: Graph, from: Str, avoid: [Text] = []) -> List<Relation>
    fails QueryError {
  spec terms = @ranked_for(graph)

  claim succeeds == (graph.number_of(from) is not none and are_nodes(graph, avoid))
  claim if succeeds {
    every relation in result {
      terms.gives(graph, relation)
        and relation.path.start() == from
        and stays_clear(relation.path, avoid)
    }
  }

  // Nobody is left out or has a closer path than the one that's given, and nobody is listed twice.
  claim if succeeds {
    every path: LinkPath {
      if path.start() == from and stays_clear(path, avoid) and terms.has_term(graph, path) {
        any relation in result {
          relation.path.end() == path.end() and not terms.is_closer(graph, path, relation.path)
        }
      }
    }
  }

  claim if succeeds {
    every later in 0..result.size {
      every earlier in 0..later { result[earlier].path.end() < result[later].path.end() }
    }
  }

  ranked = @ranked_for(graph)
  start = find_node(graph, from)
  var matcher = Matcher(graph, start, find_avoided(graph, start, avoid))
  var found = Map<Text, Relation>()

  // A path that's shorter than any by the better rules is hidden by none of them.
  for at, rule in ranked.rules {
    invariant ranked.are_closest(graph, matcher.avoided, from, found, at)

    spec before = found
    closer = matcher.gains(rule, :related, found)
    spec gains = closer
    put_all(edit found, closer)
    proof one_more_rule(ranked, matcher, from, before, gains, found, at)
  }

  in_order_of_ends(found)
}
