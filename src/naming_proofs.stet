// The lemmas behind the claims on a table's queries.

part of naming

// These are the relations by the first `count` rules, in order, and `ranks` has each one's rule.
spec fn Ranked.are_all_ranked(
  self,
  graph: Graph,
  from: Str,
  to: Str,
  avoid: [Text],
  found: [Relation],
  ranks: [Int],
  count: Int,
) -> Bool {
  ranks.size == found.size
    and count <= @rules.size
    and (every at, relation in found {
      0 <= ranks[at] < count
        and relation.is_by(@rules[ranks[at]], graph)
        and has_ends(relation.path, from, to)
        and stays_clear(relation.path, avoid)
    })
    and (every later in 0..ranks.size {
      every earlier in 0..later { ranks[earlier] <= ranks[later] }
    })
    and every path: LinkPath {
      if has_ends(path, from, to) and stays_clear(path, avoid) and @rank(graph, path) < count {
        any at, relation in found { relation.path == path and ranks[at] == @rank(graph, path) }
      }
    }
}

proof fn one_more_rank(
  terms: Ranked,
  graph: Graph,
  from: Str,
  to: Str,
  avoid: [Text],
  found: [Relation],
  ranks: [Int],
  count: Int,
  more: [Relation],
) {
  require terms.are_all_ranked(graph, from, to, avoid, found, ranks, count),
    0 <= count < terms.rules.size
  require every relation in more {
    relation.is_by(terms.rules[count], graph)
      and has_ends(relation.path, from, to)
      and stays_clear(relation.path, avoid)
  }

  require every path: LinkPath {
    if has_ends(path, from, to)
        and stays_clear(path, avoid)
        and terms.rules[count].applies(graph, path) {
      any relation in more { relation.path == path }
    }
  }

  claim terms.are_all_ranked(
    graph,
    from,
    to,
    avoid,
    found + more,
    ranks + more.map(_ => count),
    count + 1,
  )
}

proof fn first_terms_are_best(
  terms: Ranked,
  graph: Graph,
  from: Str,
  to: Str,
  avoid: [Text],
  found: [Relation],
  ranks: [Int],
) {
  require terms.are_all_ranked(graph, from, to, avoid, found, ranks, terms.rules.size)

  claim every at, relation in found {
    if is_first_for_path(found, at) { ranks[at] == terms.rank(graph, relation.path) }
  }
}

// Where a path first comes among the relations.
spec fn first_at(found: [Relation], path: LinkPath) -> Int {
  found.find_where(relation => relation.path == path) else found.size
}

spec fn is_first_for_path(found: [Relation], at: Int) -> Bool {
  0 <= at < found.size and every earlier in 0..at { found[earlier].path != found[at].path }
}

// An absence only sees the names of a rule's counts, and not their bounds.
proof fn fixing_keeps_absences(
  rule: Rule,
  fixed: Rule,
  counts: Map<Text, Size>,
  graph: Graph,
  path: LinkPath,
  repeats: [Size],
) {
  require rule.pattern.is_fixed_as(fixed.pattern, counts)

  claim every absence in rule.absences {
    fixed.is_absent(absence, graph, path, repeats) == rule.is_absent(absence, graph, path, repeats)
  }

  // This step keeps the search for the proof short.
  prove every absence in rule.absences {
    every others: List<Size> {
      fixed.pattern.agrees(repeats, absence.pattern, others)
        == rule.pattern.agrees(repeats, absence.pattern, others)
    }
  }
}

// Each node has the closest of the paths that get their terms from the first `count` rules.
spec fn Ranked.are_closest(
  self,
  graph: Graph,
  avoided: Avoided,
  from: Str,
  found: Map<Text, Relation>,
  count: Int,
) -> Bool {
  (every id, relation in found {
    has_ends(relation.path, from, id)
      and avoided.misses(graph, relation.path)
      and @gives(graph, relation)
      and @rank(graph, relation.path) < count
  })
    and every path: LinkPath {
      if path.start() == from and avoided.misses(graph, path) and @rank(graph, path) < count {
        found.get(path.end()) is some(relation) and not @is_closer(graph, path, relation.path)
      }
    }
}

// Each end of a relation's path now has one of the relations, and the rest are as they were.
spec fn has_put(
  before: Map<Text, Relation>,
  relations: [Relation],
  after: Map<Text, Relation>,
) -> Bool {
  every id: Text {
    (any relation in relations {
      relation.path.end() == id and identical(after.get(id), some(relation))
    })
      or (identical(after.get(id), before.get(id))
        and every relation in relations { relation.path.end() != id })
  }
}

proof fn one_more_rule(
  terms: Ranked,
  matcher: Matcher,
  from: Str,
  before: Map<Text, Relation>,
  gains: [Relation],
  after: Map<Text, Relation>,
  count: Int,
) {
  require 0 <= count < terms.rules.size, matcher.graph.number_of(from) == matcher.start
  require terms.are_closest(matcher.graph, matcher.avoided, from, before, count),
    has_put(before, gains, after)
  require every relation in gains {
    matcher.is_gain(terms.rules[count], :related, before, relation)
  }

  require every path: LinkPath {
    if matcher.improves(terms.rules[count], :related, before, path) {
      any relation in gains { relation.path.end() == path.end() }
    }
  }

  claim terms.are_closest(matcher.graph, matcher.avoided, from, after, count + 1)

  prove every relation in gains {
    relation.path.start() == from and terms.rank(matcher.graph, relation.path) == count
  }
}
