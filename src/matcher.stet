// Finds the relations that rules give from one node, before any are hidden.

import ./graph { Graph, NodeNumber }
import ./link_path { LinkPath }
import ./pattern { Pattern }
import ./rule { Rule }
import ./search { Reach, Shape }

// What the end of the path is to its start. `name` is the rule's, such as "cousin", `term` is its
// wording, such as "second cousin", and `counts` has its pattern's named repeats.
pub data Relation { name: Text, term: Text, counts: Map<Text, Size>, path: LinkPath }

pub type Matcher {
  graph: read Graph,
  start: NodeNumber,
  // A pattern that must be absent is searched for when it's first needed, once for all ends.
  absent_reaches: Map<Pattern, Reach> = Map(),
}

// The paths to one node that a rule's absences leave open.
type Allowed = any_path | only(LinkPath) | no_path

pub fn Matcher.new(graph: Graph, start: NodeNumber) -> Matcher { Matcher { graph, start } }

// Returns the relations in the order of their paths. A path that fits in several ways is there once
// for each, in the order of their shapes.
pub fn Matcher.all(edit self, rule: Rule, end: NodeNumber) -> List<Relation> {
  reach = Reach(@graph, rule.pattern, @start)
  var found = reach.shapes_to(end).flat_map(shape => @with_shape(rule, reach, shape, end, none))
  found.sort_with((a, b) => a.path.comes_before(b.path))
  found
}

// Returns the first of `all(rule, end)`, without finding the others.
pub fn Matcher.first(edit self, rule: Rule, end: NodeNumber) -> Relation? {
  @first_in(rule, Reach(@graph, rule.pattern, @start), end)
}

// Returns the path of the first relation to each node that has one.
pub fn Matcher.first_paths(edit self, rule: Rule) -> List<LinkPath> {
  reach = Reach(@graph, rule.pattern, @start)
  reach.ends().filter_map(end => @first_in(rule, reach, end)?.path)
}

// Returns the first relation in `all` that has this path, which has to be from the start.
pub fn Matcher.along(edit self, rule: Rule, path: LinkPath) -> Relation? {
  for repeats in rule.pattern.repeats_along(@graph, path) {
    end = @graph.number_of(path.end()) else panic("the path is one of the graph's")
    allowed = @allowed(rule, repeats, end)
    if allowed is :any_path or (allowed is :only(spared) and spared == path) {
      return checked_relation(@graph, rule, path, repeats)
    }
  }

  none
}

fn Matcher.first_in(edit self, rule: Rule, reach: Reach, end: NodeNumber) -> Relation? {
  var first: Relation? = none
  for shape in reach.shapes_to(end) {
    if first is some(known) and known.path.moves.size < shape.length { break }
    for found in @with_shape(rule, reach, shape, end, 1) {
      if first is some(known) and not found.path.comes_before(known.path) { continue }
      first = found
    }
  }

  first
}

// What must be absent is settled first, so that paths are never listed just to be refused.
fn Matcher.with_shape(
  edit self,
  rule: Rule,
  reach: Reach,
  shape: Shape,
  end: NodeNumber,
  limit: Size?,
) -> List<Relation> {
  paths: List<LinkPath> = match @allowed(rule, shape.repeats, end) {
    :any_path => reach.paths(@graph, shape, limit)
    :only(path) if rule.pattern.fits(@graph, path, shape.repeats) => [path]
    :only(_) | :no_path => []
  }

  paths.map(path => checked_relation(@graph, rule, path, shape.repeats))
}

fn Matcher.allowed(edit self, rule: Rule, repeats: [Size], end: NodeNumber) -> Allowed {
  var allowed = Allowed.any_path
  for absence in rule.absences {
    // A path that fits an `unless another` rules out every path but itself.
    for path in @two_paths(rule.forbidden(absence, repeats), end) {
      if not absence.spares_own_path { return :no_path }
      if allowed is :only(other) and other != path { return :no_path }
      allowed = :only(path)
    }
  }

  allowed
}

// Returns two different paths that fit a pattern, or as many as there are.
fn Matcher.two_paths(edit self, pattern: Pattern, end: NodeNumber) -> List<LinkPath> {
  reach = @absent_reaches.get_or_insert_by(pattern, () => Reach(@graph, pattern, @start))
  var found = List<LinkPath>()
  for shape in reach.shapes_to(end) {
    for path in reach.paths(@graph, shape, 2) {
      found.push_unique(path)
      if found.size == 2 { return found }
    }
  }

  found
}

// Every relation is made here, so a bug in the search can't give a term a path that isn't there.
fn checked_relation(graph: Graph, rule: Rule, path: LinkPath, repeats: [Size]) -> Relation {
  claim result.path.is_real(graph) and rule.pattern.fits(graph, result.path, repeats)

  if not (path.is_real(graph) and rule.pattern.fits(graph, path, repeats)) {
    panic("the search only finds real paths that fit their pattern")
  }

  counts = rule.pattern.counts(repeats)
  Relation { name: rule.name, term: rule.wording.term(counts), counts, path }
}
