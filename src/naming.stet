// A table of ranked rules, and the questions that it answers about a graph.

part naming_proofs

import ./avoided { Avoided }
import ./closest { Closest }
import ./graph { Graph, NodeNumber }
import ./link_path { LinkPath }
import ./matcher { Matcher, Relation }
import ./pattern { fixing_keeps_paths }
import ./ranking { Ranking }
import ./rule { Rule, TableError, parse_rules }
import ./summary { Entry, Summary, are_distinct, are_within }

pub type Table { ranking: Ranking }

// A table's rules in their order of rank for one graph, best first.
type Ranked { rules: Frozen<List<Rule>> }

// A misspelled name is refused, since an empty answer would look like "not related".
pub type QueryError =
  | unknown_node(Text)
  | unknown_relation(Text)
  | unknown_counts(List<Text>)
  | no_paths

QueryError is Shown {
  fn text(self) -> Text {
    match self {
      :unknown_node(id) => "the graph has no node \"{id}\""
      :unknown_relation(name) => "the table has no relation \"{name}\""
      :unknown_counts(names) => "none of the relation's rules counts {names.join(" and ")}"
      :no_paths => "every term comes with a path, so a summary can't have 0 paths"
    }
  }
}

// Reads a table, in the form that README.md describes.
pub fn Table.parse(text: Str) -> Table fails TableError {
  Table { ranking: Ranking(parse_rules(text)) }
}

fn Table.ranked_for(self, graph: Graph) -> Ranked {
  claim is_permutation(result.rules.value, @ranking.written)

  Ranked { rules: @ranking.rules(graph.mutual_kinds) }
}

// The position of the first rule that applies to a path, or the number of rules if none does.
spec fn Ranked.rank(self, graph: Graph, path: LinkPath) -> Int {
  opaque

  claim 0 <= result <= @rules.size
  claim result == @rules.size or @rules[result].applies(graph, path)
  claim every better in 0..result { not @rules[better].applies(graph, path) }

  @rules.find_where(rule => rule.applies(graph, path)) else @rules.size
}

spec fn Ranked.has_term(self, graph: Graph, path: LinkPath) -> Bool {
  @rank(graph, path) < @rules.size
}

// The relation is by the first rule that applies to its path, so no better term is hidden.
spec fn Ranked.gives(self, graph: Graph, relation: Relation) -> Bool {
  @has_term(graph, relation.path) and relation.is_by(@rules[@rank(graph, relation.path)], graph)
}

// The path is shorter than the other, or is as long and has a term of a better rank.
spec fn Ranked.is_closer(self, graph: Graph, path: LinkPath, other: LinkPath) -> Bool {
  path.moves.size < other.moves.size
    or (path.moves.size == other.moves.size and @rank(graph, path) < @rank(graph, other))
}

// Each of the entry's paths joins the two nodes, isn't avoided, and is given the entry's relation.
spec fn Ranked.supports(
  self,
  graph: Graph,
  from: Str,
  to: Str,
  avoid: [Text],
  entry: Entry,
) -> Bool {
  every path in entry.paths {
    has_ends(path, from, to) and stays_clear(path, avoid) and any relation: Relation {
      @gives(graph, relation)
        and relation.path == path
        and entry.is_for(relation.name, relation.term, relation.counts)
    }
  }
}

spec fn has_ends(path: LinkPath, from: Str, to: Str) -> Bool {
  path.start() == from and path.end() == to
}

// The path neither goes through nor ends at one of these nodes, other than the one that it's from.
spec fn stays_clear(path: LinkPath, avoid: [Text]) -> Bool {
  opaque

  every id in path.nodes { id == path.start() or not avoid.has(id) }
}

spec fn are_nodes(graph: Graph, ids: [Text]) -> Bool {
  every id in ids { graph.number_of(id) is not none }
}

// Says what `to` is to `from`, or returns none if no rule fits. It's the first of `between`, but
// is found without listing the other paths.
//
// Like each of the queries, it leaves out the paths that go through or end at a node in `avoid`,
// other than `from`. The paths that remain keep their terms.
pub fn Table.best(self, graph: Graph, from: Str, to: Str, avoid: [Text] = []) -> Relation?
    fails QueryError {
  spec terms = @ranked_for(graph)

  claim succeeds
    == (graph.number_of(from) is not none
      and graph.number_of(to) is not none
      and are_nodes(graph, avoid))
  claim if succeeds and result is some(relation) {
    terms.gives(graph, relation)
      and has_ends(relation.path, from, to)
      and stays_clear(relation.path, avoid)
  }

  // Of the paths that remain, it's only none if none has a term, and none has a better rank.
  claim if succeeds {
    every path: LinkPath {
      if has_ends(path, from, to) and stays_clear(path, avoid) and terms.has_term(graph, path) {
        result is some(relation) and terms.rank(graph, relation.path) <= terms.rank(graph, path)
      }
    }
  }

  ranked = @ranked_for(graph)
  (start, end) = (find_node(graph, from), find_node(graph, to))
  var matcher = Matcher(graph, start, find_avoided(graph, start, avoid))
  if matcher.avoided.has(end) { return none }

  for at, rule in ranked.rules {
    invariant every path: LinkPath {
      if has_ends(path, from, to) and stays_clear(path, avoid) { ranked.rank(graph, path) >= at }
    }

    if matcher.first(rule, end) is some(relation) { return relation }
  }

  none
}

// Returns all that `to` is to `from`, with one relation for each path that has a term. They're in
// order of rank, and then shortest first.
pub fn Table.between(self, graph: Graph, from: Str, to: Str, avoid: [Text] = []) -> List<Relation>
    fails QueryError {
  spec terms = @ranked_for(graph)

  claim succeeds
    == (graph.number_of(from) is not none
      and graph.number_of(to) is not none
      and are_nodes(graph, avoid))
  claim if succeeds {
    every relation in result {
      terms.gives(graph, relation)
        and has_ends(relation.path, from, to)
        and stays_clear(relation.path, avoid)
    }
  }

  // No path that has a term is lost, unless it's avoided.
  claim if succeeds {
    every path: LinkPath {
      if has_ends(path, from, to) and stays_clear(path, avoid) and terms.has_term(graph, path) {
        any relation in result { relation.path == path }
      }
    }
  }

  // No path has two terms, and the better ranks come first.
  claim if succeeds {
    every later in 0..result.size {
      every earlier in 0..later {
        result[earlier].path != result[later].path
          and terms.rank(graph, result[earlier].path) <= terms.rank(graph, result[later].path)
      }
    }
  }

  ranked = @ranked_for(graph)
  (start, end) = (find_node(graph, from), find_node(graph, to))
  var matcher = Matcher(graph, start, find_avoided(graph, start, avoid)), found = List<Relation>()
  if matcher.avoided.has(end) { return [] }

  spec var ranks: [Int] = []
  for at, rule in ranked.rules {
    invariant ranked.are_all_ranked(graph, from, to, avoid, found, ranks, at)

    more = matcher.all(rule, end)
    proof one_more_rank(ranked, graph, from, to, avoid, found, ranks, at, more)
    spec ranks += more.map(_ => Int(at))
    found.append(more)
  }

  proof first_terms_are_best(ranked, graph, from, to, avoid, found, ranks)
  unhidden(found)
}

// Where a path first comes among the relations.
spec fn first_at(found: [Relation], path: LinkPath) -> Int {
  found.find_where(relation => relation.path == path) else found.size
}

// A relation hides the later ones that have the same path.
fn unhidden(found: [Relation]) -> List<Relation> {
  // No path is lost.
  claim every relation in found {
    any kept in result { kept.path == relation.path }
  }

  // Each path keeps the first term that it had. They stay in order, so none is there twice.
  claim every kept in result { identical(found.get(first_at(found, kept.path)), some(kept)) }
  claim every later in 0..result.size {
    every earlier in 0..later {
      first_at(found, result[earlier].path) < first_at(found, result[later].path)
    }
  }

  var named = Set<LinkPath>(), kept = List<Relation>()
  for at, relation in found {
    invariant every path: LinkPath { named.has(path) == (first_at(found, path) < at) }
    invariant every done in kept {
      first_at(found, done.path) < at and identical(found[first_at(found, done.path)], done)
    }

    if named.has(relation.path) { continue }
    named.add(relation.path)
    kept.push(relation)
  }

  kept
}

// Returns one entry for each distinct relation that `between` gives, in the order of their closest
// paths. A path is closer if it's shorter, and otherwise if it's earlier in `between`. Only the
// closest `limit` entries are kept, and only the closest `paths` paths of each.
pub fn Table.summary(
  self,
  graph: Graph,
  from: Str,
  to: Str,
  paths: Size = 1,
  limit: Size? = none,
  avoid: [Text] = [],
) -> List<Entry> fails QueryError {
  spec terms = @ranked_for(graph)

  claim succeeds
    == (graph.number_of(from) is not none
      and graph.number_of(to) is not none
      and are_nodes(graph, avoid)
      and paths > 0)
  claim if succeeds {
    every entry in result { terms.supports(graph, from, to, avoid, entry) }
  }

  claim if succeeds { are_distinct(result) and are_within(result, paths, limit) }

  ranked = @ranked_for(graph)
  (start, end) = (find_node(graph, from), find_node(graph, to))
  var matcher = Matcher(graph, start, find_avoided(graph, start, avoid))
  if paths == 0 { fail QueryError.no_paths }
  if matcher.avoided.has(end) { return [] }

  var closest = Closest(graph, ranked.rules, start, end), summary = Summary(paths, limit)
  while closest.next(edit matcher, summary) is some(relations) {
    invariant every entry in summary.entries { ranked.supports(graph, from, to, avoid, entry) }

    for label, leads in relations {
      for path in closest.paths(leads, summary.room(label)) {
        matcher.check_path(path, end)
        summary.add(ranked.name_path(edit matcher, path))
      }
    }
  }

  summary.entries
}

// Lists everyone who is `from`'s `name`, once each, in order of their ids. With `counts`, such as
// `[("level", 2)]`, it lists only those who are so with those counts.
//
// Each comes with their best path for that relation, and with the term that `between` gives that
// path. So a list of siblings can have a "brother" in it.
pub fn Table.bearers(
  self,
  graph: Graph,
  from: Str,
  name: Str,
  counts: [(Text, Size)] = [],
  avoid: [Text] = [],
) -> List<Relation> fails QueryError {
  spec terms = @ranked_for(graph)
  spec asked = Map.of_pairs(counts)

  claim succeeds
    == (graph.number_of(from) is not none
      and are_nodes(graph, avoid)
      and any rule in terms.rules { is_asked_for(rule, name, asked) })
  claim if succeeds {
    every relation in result {
      terms.gives(graph, relation)
        and relation.path.start() == from
        and stays_clear(relation.path, avoid)
        and terms.shows(graph, relation.path, name, asked)
    }
  }

  // Nobody is left out, and nobody is listed twice.
  claim if succeeds {
    every path: LinkPath {
      if path.start() == from
          and stays_clear(path, avoid)
          and terms.shows(graph, path, name, asked) {
        any relation in result { relation.path.end() == path.end() }
      }
    }
  }

  claim if succeeds {
    every later in 0..result.size {
      every earlier in 0..later { result[earlier].path.end() < result[later].path.end() }
    }
  }

  ranked = @ranked_for(graph)
  start = find_node(graph, from)
  var matcher = Matcher(graph, start, find_avoided(graph, start, avoid))
  var found = Map<Text, Relation>()
  rules = ranked.rules_for(name, Map.of_pairs(counts))
  for at, rule in rules {
    invariant every id, relation in found {
      relation.path.end() == id
        and ranked.gives(graph, relation)
        and relation.path.start() == from
        and stays_clear(relation.path, avoid)
        and ranked.shows(graph, relation.path, name, asked)
    }

    invariant every done in rules[..at] {
      every path: LinkPath {
        if path.start() == from and stays_clear(path, avoid) and done.applies(graph, path) {
          found.has(path.end())
        }
      }
    }

    ranked.add_bearers(edit found, edit matcher, rule)
  }

  in_order_of_ends(found)
}

// Lists everyone who has any term from `from`, once each, in order of their ids. Each comes with
// the relation for their closest path: the shortest, and of those the first in `between`.
pub fn Table.related(self, graph: Graph, from: Str, avoid: [Text] = []) -> List<Relation>
    fails QueryError {
  spec terms = @ranked_for(graph)

  claim succeeds == (graph.number_of(from) is not none and are_nodes(graph, avoid))
  claim if succeeds {
    every relation in result {
      terms.gives(graph, relation)
        and relation.path.start() == from
        and stays_clear(relation.path, avoid)
    }
  }

  // Nobody is left out or has a closer path than the one that's given, and nobody is listed twice.
  claim if succeeds {
    every path: LinkPath {
      if path.start() == from and stays_clear(path, avoid) and terms.has_term(graph, path) {
        any relation in result {
          relation.path.end() == path.end() and not terms.is_closer(graph, path, relation.path)
        }
      }
    }
  }

  claim if succeeds {
    every later in 0..result.size {
      every earlier in 0..later { result[earlier].path.end() < result[later].path.end() }
    }
  }

  ranked = @ranked_for(graph)
  start = find_node(graph, from)
  var matcher = Matcher(graph, start, find_avoided(graph, start, avoid))
  var found = Map<Text, Relation>()

  // A path that's shorter than any by the better rules is hidden by none of them.
  for at, rule in ranked.rules {
    invariant ranked.are_closest(graph, matcher.avoided, from, found, at)

    spec before = found
    closer = matcher.gains(rule, :related, found)
    spec gains = closer
    put_all(edit found, closer)
    proof one_more_rule(ranked, matcher, from, before, gains, found, at)
  }

  in_order_of_ends(found)
}

fn put_all(edit found: Map<Text, Relation>, take relations: List<Relation>) {
  claim has_put(old found, old relations, found)

  for relation in take relations { found[relation.path.end()] = relation }
}

fn in_order_of_ends(found: Map<Text, Relation>) -> List<Relation> {
  proved require every id, relation in found { relation.path.end() == id }

  claim every relation in result { identical(found.get(relation.path.end()), some(relation)) }
  claim every id, _ in found {
    any relation in result { relation.path.end() == id }
  }

  claim every later in 0..result.size {
    every earlier in 0..later { result[earlier].path.end() < result[later].path.end() }
  }

  found.values().sorted_by(relation => relation.path.end())
}

// Adds those whom a rule reaches, unless they're there already.
fn Ranked.add_bearers(self, edit found: Map<Text, Relation>, edit matcher: Matcher, rule: Rule) {
  claim identical(matcher.graph, old matcher.graph) and matcher.start == old matcher.start
  claim identical(matcher.avoided, old matcher.avoided)
  claim every id, _ in old found { found.has(id) }
  claim every id, relation in found {
    identical((old found).get(id), some(relation))
      or (relation.path.end() == id
        and @gives(matcher.graph, relation)
        and matcher.admits(rule, relation.path)
        and matcher.graph.number_of(relation.path.start()) == matcher.start)
  }

  claim every path: LinkPath {
    if matcher.admits(rule, path) and matcher.graph.number_of(path.start()) == matcher.start {
      found.has(path.end())
    }
  }

  // A better rule of another name may hide this one, so each path is given its term afresh.
  gains = matcher.gains(rule, :bearers, found)
  for gain in take gains { found[gain.path.end()] = @name_path(edit matcher, gain.path) }
}

// The path shows that its end is its start's `name`, with these counts, whatever term it's given.
spec fn Ranked.shows(
  self,
  graph: Graph,
  path: LinkPath,
  name: Str,
  counts: Map<Text, Size>,
) -> Bool {
  any rule in @rules {
    is_asked_for(rule, name, counts) and applies_with_counts(rule, graph, path, counts)
  }
}

spec fn applies_with_counts(
  rule: Rule,
  graph: Graph,
  path: LinkPath,
  counts: Map<Text, Size>,
) -> Bool {
  any repeats: List<Size> {
    rule.applies_with(graph, path, repeats) and rule.pattern.keeps_counts(repeats, counts)
  }
}

spec fn is_asked_for(rule: Rule, name: Str, counts: Map<Text, Size>) -> Bool {
  rule.name == name and every count_name, _ in counts {
    any segment in rule.pattern.segments { segment.name == count_name }
  }
}

// Returns the rules that have this name and these counts, with the counts fixed.
fn Ranked.rules_for(self, name: Str, counts: Map<Text, Size>) -> List<Rule> {
  claim succeeds == any rule in @rules { is_asked_for(rule, name, counts) }
  claim if succeeds {
    every graph: Graph {
      every path: LinkPath {
        @shows(graph, path, name, counts) == any rule in result { rule.applies(graph, path) }
      }
    }
  }

  var rules = @rules.filter(rule => rule.name == name)
  if rules.is_empty() { fail QueryError.unknown_relation(name) }

  rules.retain(rule => counts.all((count_name, _) => rule.pattern.has_count(count_name)))
  if rules.is_empty() { fail QueryError.unknown_counts(counts.keys()) }

  rules.filter_map(rule => with_counts(rule, counts))
}

fn with_counts(rule: Rule, counts: Map<Text, Size>) -> Rule? {
  claim every graph: Graph {
    every path: LinkPath {
      (result is some(fixed) and fixed.applies(graph, path))
        == applies_with_counts(rule, graph, path, counts)
    }
  }

  fixed = Rule { ..rule, pattern: try rule.pattern.with_counts(counts) }
  prove every graph: Graph {
    every path: LinkPath {
      every repeats: List<Size> {
        fixed.applies_with(graph, path, repeats)
          == (rule.applies_with(graph, path, repeats)
            and rule.pattern.keeps_counts(repeats, counts))
      }
    }
  } by {
    fixing_keeps_paths(rule.pattern, fixed.pattern, counts, graph, path, repeats)
    fixing_keeps_absences(rule, fixed, counts, graph, path, repeats)
  }

  fixed
}

fn Ranked.name_path(self, edit matcher: Matcher, path: LinkPath) -> Relation {
  proved require path.is_in(matcher.graph)
    and matcher.graph.number_of(path.start()) == matcher.start

  claim identical(matcher.graph, old matcher.graph) and matcher.start == old matcher.start
  claim identical(matcher.avoided, old matcher.avoided)
  claim result.path == path and @gives(matcher.graph, result)
  claim matcher.avoided.misses(matcher.graph, path)

  for at, rule in @rules {
    invariant every done in @rules[..at] { not matcher.admits(done, path) }

    if matcher.along(rule, path) is some(relation) { return relation }
  }

  panic("the path was found by one of the table's rules")
}

fn find_node(graph: Graph, id: Str) -> NodeNumber {
  graph.number_of(id) else fail QueryError.unknown_node(id)
}

fn find_avoided(graph: Graph, start: NodeNumber, avoid: [Text]) -> Avoided {
  claim succeeds == are_nodes(graph, avoid)
  claim if succeeds {
    every path: LinkPath {
      if graph.number_of(path.start()) == start {
        result.misses(graph, path) == stays_clear(path, avoid)
      }
    }
  }

  Avoided(avoid.map(id => find_node(graph, id)), start)
}
