// The steps that a table's queries are made of.

part of naming

fn find_node(graph: Graph, id: Str) -> NodeNumber {
  graph.number_of(id) else fail QueryError.unknown_node(id)
}

fn find_avoided(graph: Graph, start: NodeNumber, avoid: [Text]) -> Avoided {
  claim succeeds == are_nodes(graph, avoid)
  claim if succeeds {
    every path: LinkPath {
      if graph.number_of(path.start()) == start {
        result.misses(graph, path) == stays_clear(path, avoid)
      }
    }
  }

  Avoided(avoid.map(id => find_node(graph, id)), start)
}

// A relation hides the later ones that have the same path.
fn unhidden(found: [Relation]) -> List<Relation> {
  // No path is lost.
  claim every relation in found {
    any kept in result { kept.path == relation.path }
  }

  // Each path keeps the first term that it had. They stay in order, so none is there twice.
  claim every kept in result { identical(found.get(first_at(found, kept.path)), some(kept)) }
  claim every later in 0..result.size {
    every earlier in 0..later {
      first_at(found, result[earlier].path) < first_at(found, result[later].path)
    }
  }

  var named = Set<LinkPath>(), kept = List<Relation>()
  for at, relation in found {
    invariant every path: LinkPath { named.has(path) == (first_at(found, path) < at) }
    invariant every done in kept {
      first_at(found, done.path) < at and identical(found[first_at(found, done.path)], done)
    }

    if named.has(relation.path) { continue }
    named.add(relation.path)
    kept.push(relation)
  }

  kept
}

// Gives a path the term of the best rule that applies to it.
fn Ranked.name_path(self, edit matcher: Matcher, path: LinkPath) -> Relation {
  proved require path.is_in(matcher.graph)
    and matcher.graph.number_of(path.start()) == matcher.start

  claim identical(matcher.graph, old matcher.graph) and matcher.start == old matcher.start
  claim identical(matcher.avoided, old matcher.avoided)
  claim result.path == path and @gives(matcher.graph, result)
  claim matcher.avoided.misses(matcher.graph, path)

  for at, rule in @rules {
    invariant every done in @rules[..at] { not matcher.admits(done, path) }

    if matcher.along(rule, path) is some(relation) { return relation }
  }

  panic("the path was found by one of the table's rules")
}

// Returns the rules that have this name and these counts, with the counts fixed.
fn Ranked.rules_for(self, name: Str, counts: Map<Text, Size>) -> List<Rule> {
  claim succeeds == any rule in @rules { is_asked_for(rule, name, counts) }
  claim if succeeds {
    every graph: Graph {
      every path: LinkPath {
        @shows(graph, path, name, counts) == any rule in result { rule.applies(graph, path) }
      }
    }
  }

  var rules = @rules.filter(rule => rule.name == name)
  if rules.is_empty() { fail QueryError.unknown_relation(name) }

  rules.retain(rule => counts.all((count_name, _) => rule.pattern.has_count(count_name)))
  if rules.is_empty() { fail QueryError.unknown_counts(counts.keys()) }

  rules.filter_map(rule => with_counts(rule, counts))
}

fn with_counts(rule: Rule, counts: Map<Text, Size>) -> Rule? {
  claim every graph: Graph {
    every path: LinkPath {
      (result is some(fixed) and fixed.applies(graph, path))
        == applies_with_counts(rule, graph, path, counts)
    }
  }

  fixed = Rule { ..rule, pattern: try rule.pattern.with_counts(counts) }
  prove every graph: Graph {
    every path: LinkPath {
      every repeats: List<Size> {
        fixed.applies_with(graph, path, repeats)
          == (rule.applies_with(graph, path, repeats)
            and rule.pattern.keeps_counts(repeats, counts))
      }
    }
  } by {
    fixing_keeps_paths(rule.pattern, fixed.pattern, counts, graph, path, repeats)
    fixing_keeps_absences(rule, fixed, counts, graph, path, repeats)
  }

  fixed
}

// Adds those whom a rule reaches, unless they're there already.
fn Ranked.add_bearers(self, edit found: Map<Text, Relation>, edit matcher: Matcher, rule: Rule) {
  claim identical(matcher.graph, old matcher.graph) and matcher.start == old matcher.start
  claim identical(matcher.avoided, old matcher.avoided)
  claim every id, _ in old found { found.has(id) }
  claim every id, relation in found {
    identical((old found).get(id), some(relation))
      or (relation.path.end() == id
        and @gives(matcher.graph, relation)
        and matcher.admits(rule, relation.path)
        and matcher.graph.number_of(relation.path.start()) == matcher.start)
  }

  claim every path: LinkPath {
    if matcher.admits(rule, path) and matcher.graph.number_of(path.start()) == matcher.start {
      found.has(path.end())
    }
  }

  // A better rule may hide this one, so each path is given its term afresh.
  gains = matcher.gains(rule, :bearers, found)
  for gain in take gains { found[gain.path.end()] = @name_path(edit matcher, gain.path) }
}

fn put_all(edit found: Map<Text, Relation>, take relations: List<Relation>) {
  claim has_put(old found, old relations, found)

  for relation in take relations { found[relation.path.end()] = relation }
}

fn in_order_of_ends(found: Map<Text, Relation>) -> List<Relation> {
  proved require every id, relation in found { relation.path.end() == id }

  claim every relation in result { identical(found.get(relation.path.end()), some(relation)) }
  claim every id, _ in found {
    any relation in result { relation.path.end() == id }
  }

  claim every later in 0..result.size {
    every earlier in 0..later { result[earlier].path.end() < result[later].path.end() }
  }

  found.values().sorted_by(relation => relation.path.end())
}
