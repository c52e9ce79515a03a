// Finds the relations that rules give from one node, before any are hidden.

import ./avoided { Avoided }
import ./graph { Graph, NodeNumber }
import ./link_path { LinkPath }
import ./pattern { Pattern, have_same_ties }
import ./rule { Absence, Rule, only_ties_matter }
import ./search { Reach, Search, Shape }
import ./sweep { Sweep, can_sweep }

// What the end of the path is to its start. `name` is the rule's, such as "cousin", `term` is its
// wording, such as "second cousin", and `counts` has its pattern's named repeats.
pub data Relation { name: Text, term: Text, counts: Map<Text, Size>, path: LinkPath }

// The rule applies to the relation's path with its counts, and gives it its name and its term.
internal spec fn Relation.is_by(self, rule: Rule, graph: Graph) -> Bool {
  @name == rule.name
    and rule.wording.term(@counts) returns _
    and @term == rule.wording.term(@counts)
    and any repeats: List<Size> {
      rule.applies_with(graph, @path, repeats) and rule.pattern.has_just_counts(repeats, @counts)
    }
}

pub type Matcher {
  pub readonly graph: read Graph,
  pub readonly start: NodeNumber,
  pub readonly avoided: Avoided,
  // A pattern that must be absent is searched for when it's first needed, once for all ends. That
  // search avoids nothing, since a path rules a term out whether or not it may be shown.
  absent_reaches: Map<Pattern, Reach> = Map(),
}
  claim every pattern, reach in @absent_reaches {
    reach.misses_nothing(@graph, pattern, Avoided.nothing(), @start)
  }
  claim every method {
    identical(@graph, old @graph) and @start == old @start and identical(@avoided, old @avoided)
  }

pub spec fn runs(path: LinkPath, graph: Graph, start: NodeNumber, end: NodeNumber) -> Bool {
  graph.number_of(path.start()) == start and graph.number_of(path.end()) == end
}

// The rule applies to the path, and the path stays clear of the avoided nodes.
pub spec fn Matcher.admits(self, rule: Rule, path: LinkPath) -> Bool {
  rule.applies(@graph, path) and @avoided.misses(@graph, path)
}

// The paths to one node that a rule's absences leave open.
pub type Allowed = any_path | only(LinkPath) | no_path

fn Allowed.has(self, path: LinkPath) -> Bool {
  match self {
    :any_path => true
    :only(spared) => spared == path
    :no_path => false
  }
}

pub fn Matcher.new(graph: Graph, start: NodeNumber, take avoided: Avoided) -> Matcher {
  Matcher { graph, start, avoided }
}

// Returns the relations in the order of their paths. A path that fits in several ways is there once
// for each, in the order of their shapes.
pub fn Matcher.all(edit self, rule: Rule, end: NodeNumber) -> List<Relation> {
  claim every relation in result {
    relation.is_by(rule, @graph)
      and runs(relation.path, @graph, @start, end)
      and @avoided.misses(@graph, relation.path)
  }

  claim every path: LinkPath {
    if runs(path, @graph, @start, end) and @admits(rule, path) {
      any relation in result { relation.path == path }
    }
  }

  reach = Reach(@graph, rule.pattern, @avoided, @start)
  shapes = reach.shapes_to(end)
  var found = List<Relation>()
  for at, shape in shapes {
    invariant every relation in found {
      relation.is_by(rule, @graph)
        and runs(relation.path, @graph, @start, end)
        and @avoided.misses(@graph, relation.path)
    }

    invariant every done in shapes[..at] {
      every path: LinkPath {
        if @is_sought(rule, reach, done, end, path) {
          any relation in found { relation.path == path }
        }
      }
    }

    found.append(@with_shape(rule, reach, shape, end, none))
  }

  found.sort_with((a, b) => a.path.comes_before(b.path))
  found
}

// Returns the first of `all(rule, end)`, without finding the others, or searching beyond its
// length.
pub fn Matcher.first(edit self, rule: Rule, end: NodeNumber) -> Relation? {
  claim @is_found(rule, end, result)

  if is_swept(rule) {
    return @first_swept(rule, Sweep(@graph, rule.pattern, @avoided, @start, end), end)
  }

  var search = Search(@graph, rule.pattern, @start), longest: Size = 0
  while not search.is_over() {
    invariant every path: LinkPath {
      every repeats: List<Size> {
        if runs(path, @graph, @start, end)
            and rule.applies_with(@graph, path, repeats)
            and @avoided.misses(@graph, path) {
          search.will_find(@graph, rule.pattern, path, repeats)
        }
      }
    }

    shapes = search.shapes_within(@graph, rule.pattern, @avoided, longest, end)
    if @first_in(rule, search.reach, shapes, end, none) is some(relation) { return relation }
    longest += 1
  }

  none
}

// It's a relation to `end` by this rule, and is only none if there isn't one.
pub spec fn Matcher.is_found(self, rule: Rule, end: NodeNumber, found: Relation?) -> Bool {
  match found {
    some(relation) => relation.is_by(rule, @graph)
      and runs(relation.path, @graph, @start, end)
      and @avoided.misses(@graph, relation.path)
    none => every path: LinkPath {
      not (runs(path, @graph, @start, end) and @admits(rule, path))
    }
  }
}

// The query that a list of nodes is for. `bearers` keeps the first path that it's given to a node,
// and `related` changes it for any that's shorter.
pub type Listing = bearers | related

// Returns the length that a path has to be under to be listed, or none if any will do.
fn Listing.length_to_beat(self, known: Map<Text, Relation>, end: Str) -> Size? {
  listed = try known.get(end)
  match self {
    :bearers => 0
    :related => listed.path.moves.size
  }
}

// Returns what a rule adds to a list: its first relation to each node, unless the list would keep
// the one that it already has.
pub fn Matcher.gains(
  edit self,
  rule: Rule,
  listing: Listing,
  known: Map<Text, Relation>,
) -> List<Relation> {
  claim every relation in result { @is_gain(rule, listing, known, relation) }
  claim every path: LinkPath {
    if @improves(rule, listing, known, path) {
      any relation in result { relation.path.end() == path.end() }
    }
  }

  pass = @pass(rule)
  ends = pass.ends()
  prove every path: LinkPath {
    if @improves(rule, listing, known, path) {
      @graph.number_of(path.end()) is some(end) and ends.has(end)
    }
  }

  var found = List<Relation>()
  for at, end in ends {
    invariant every relation in found { @is_gain(rule, listing, known, relation) }
    invariant every done in ends[..at] {
      every path: LinkPath {
        if @improves(rule, listing, known, path) and @graph.number_of(path.end()) == done {
          any relation in found { relation.path.end() == path.end() }
        }
      }
    }

    to_beat = listing.length_to_beat(known, @graph.id_of(end))
    if to_beat == 0 { continue }
    relation = @first_by(rule, pass, end, to_beat) else continue
    if beats(relation.path.moves.size, to_beat) { found.push(relation) }
  }

  found
}

// The rule admits this path from the start. If its end is already known, the list is for `related`
// and the path is shorter.
pub spec fn Matcher.improves(
  self,
  rule: Rule,
  listing: Listing,
  known: Map<Text, Relation>,
  path: LinkPath,
) -> Bool {
  @admits(rule, path)
    and @graph.number_of(path.start()) == @start
    and if known.get(path.end()) is some(other) {
      listing is :related and path.moves.size < other.path.moves.size
    }
}

// The relation is by the rule, and its path is the shortest to its end that improves on the known.
pub spec fn Matcher.is_gain(
  self,
  rule: Rule,
  listing: Listing,
  known: Map<Text, Relation>,
  relation: Relation,
) -> Bool {
  relation.is_by(rule, @graph)
    and @improves(rule, listing, known, relation.path)
    and every path: LinkPath {
      if @improves(rule, listing, known, path) and path.end() == relation.path.end() {
        relation.path.moves.size <= path.moves.size
      }
    }
}

// A search for all of a rule's ends at once.
type Pass = sweep(Sweep) | reach(Reach)

fn Matcher.pass(self, rule: Rule) -> Pass {
  if is_swept(rule) {
    :sweep(Sweep(@graph, rule.pattern, @avoided, @start, none))
  } else {
    :reach(Reach(@graph, rule.pattern, @avoided, @start))
  }
}

fn Pass.ends(self) -> List<NodeNumber> {
  match self {
    :sweep(sweep) => sweep.ends()
    :reach(reach) => reach.ends()
  }
}

// With a length to beat, it doesn't trace a path that has that many links or more.
fn Matcher.first_by(
  edit self,
  rule: Rule,
  pass: Pass,
  end: NodeNumber,
  to_beat: Size?,
) -> Relation? {
  proved require match pass {
    :sweep(sweep) => is_swept(rule) and sweep.covers(@graph, rule.pattern, @avoided, @start, end)
    :reach(reach) => reach.misses_nothing(@graph, rule.pattern, @avoided, @start)
  }

  claim result is none or @is_found(rule, end, result)
  claim every path: LinkPath {
    if runs(path, @graph, @start, end) and @admits(rule, path) and beats(path.moves.size, to_beat) {
      is_as_short(result, path)
    }
  }

  match pass {
    :sweep(sweep) if beats(try sweep.length_to(end), to_beat) => @first_swept(rule, sweep, end)
    :sweep(_) => none
    :reach(reach) => @first_in(rule, reach, reach.shapes_to(end), end, to_beat)
  }
}

fn beats(length: Size, to_beat: Size?) -> Bool {
  to_beat is none or (to_beat is some(known) and length < known)
}

spec fn is_as_short(found: Relation?, path: LinkPath) -> Bool {
  found is some(relation) and relation.path.moves.size <= path.moves.size
}

// An absence could rule out the shortest path and leave a longer one, which a sweep doesn't find.
fn is_swept(rule: Rule) -> Bool { rule.absences.is_empty() and can_sweep(rule.pattern) }

fn Matcher.first_swept(self, rule: Rule, sweep: Sweep, end: NodeNumber) -> Relation? {
  proved require is_swept(rule) and sweep.covers(@graph, rule.pattern, @avoided, @start, end)

  claim @is_found(rule, end, result)
  claim if result is some(relation) { sweep.length_to(end) == relation.path.moves.size }

  path = try sweep.path_to(@graph, rule.pattern, @start, end)
  repeats: List<Size> = [try sweep.length_to(end)]
  @check([path], rule.pattern, repeats, end)
  @relation(rule, path, repeats)
}

// Returns the first relation in `all` that has this path.
pub fn Matcher.along(edit self, rule: Rule, path: LinkPath) -> Relation? {
  proved require path.is_in(@graph) and @graph.number_of(path.start()) == @start

  claim if result is some(relation) {
    relation.is_by(rule, @graph) and relation.path == path and @avoided.misses(@graph, path)
  }

  claim if result is none { not @admits(rule, path) }

  is_tied = rule.tied_segments()
  choices = rule.pattern.repeats_along(@graph, path, is_tied)
  for at, repeats in choices {
    invariant every done in choices[..at] {
      every others: List<Size> {
        not (have_same_ties(done, others, is_tied, is_tied.size)
          and rule.applies_with(@graph, path, others)
          and @avoided.misses(@graph, path))
      }
    }

    if not rule.pattern.fits(@graph, path, repeats) {
      panic("a path is only split so that it fits")
    }

    proof only_ties_matter(rule, is_tied, @graph, path, repeats)
    end = @graph.number_of(path.end()) else panic("the path is one of the graph's")
    if @left_open(rule, repeats, end).has(path) { return @relation(rule, path, repeats) }
  }

  none
}

fn Matcher.first_in(
  edit self,
  rule: Rule,
  reach: Reach,
  shapes: [Shape],
  end: NodeNumber,
  to_beat: Size?,
) -> Relation? {
  claim result is none or @is_found(rule, end, result)
  claim every shape in shapes {
    every path: LinkPath {
      if @is_sought(rule, reach, shape, end, path) and beats(path.moves.size, to_beat) {
        is_as_short(result, path)
      }
    }
  }

  var first: Relation? = none
  for at, shape in shapes {
    invariant every done in shapes[..at] {
      every path: LinkPath {
        if @is_sought(rule, reach, done, end, path) and beats(path.moves.size, to_beat) {
          is_as_short(first, path)
        }
      }
    }

    if not beats(shape.length, to_beat) { continue }
    if first is some(known) and known.path.moves.size < shape.length { continue }
    found = @with_shape(rule, reach, shape, end, 1).pop() else continue
    if first is some(known) and not found.path.comes_before(known.path) { continue }
    first = found
  }

  first
}

spec fn Matcher.is_sought(
  self,
  rule: Rule,
  reach: Reach,
  shape: Shape,
  end: NodeNumber,
  path: LinkPath,
) -> Bool {
  runs(path, @graph, @start, end)
    and rule.applies_with(@graph, path, shape.repeats)
    and @avoided.misses(@graph, path)
    and reach.has_walk(@graph, shape, path)
}

// What must be absent is settled first, so that paths are never listed just to be refused.
fn Matcher.with_shape(
  edit self,
  rule: Rule,
  reach: Reach,
  shape: Shape,
  end: NodeNumber,
  limit: Size?,
) -> List<Relation> {
  claim every relation in result {
    relation.is_by(rule, @graph)
      and runs(relation.path, @graph, @start, end)
      and @avoided.misses(@graph, relation.path)
      and rule.pattern.describes(@graph, relation.path, shape.repeats)
  }

  claim every path: LinkPath {
    if @is_sought(rule, reach, shape, end, path) {
      limit == result.size or any relation in result { relation.path == path }
    }
  }

  paths: List<LinkPath> = match @allowed(rule, shape.repeats, end) {
    :any_path => reach.paths(@graph, shape, limit)
    :only(path) => [path]
    :no_path => []
  }

  @check(paths, rule.pattern, shape.repeats, end)
  paths.map(path => @relation(rule, path, shape.repeats))
}

// Of the paths to a node that fit a rule with these repeats, returns those that it applies to.
pub fn Matcher.allowed(edit self, rule: Rule, repeats: [Size], end: NodeNumber) -> Allowed {
  claim if result is :only(path) { rule.pattern.describes(@graph, path, repeats) }
  claim every path: LinkPath {
    if rule.pattern.describes(@graph, path, repeats)
        and runs(path, @graph, @start, end)
        and @avoided.misses(@graph, path) {
      result.has(path)
        == every absence in rule.absences { rule.is_absent(absence, @graph, path, repeats) }
    }
  }

  // The one path that's spared was found by an absence's pattern, and may not fit the rule's.
  open = @left_open(rule, repeats, end)
  if open is :only(path) and not rule.pattern.fits(@graph, path, repeats) { return :no_path }
  open
}

// This only asks about the absences, which is enough for a path that's known to fit.
fn Matcher.left_open(edit self, rule: Rule, repeats: [Size], end: NodeNumber) -> Allowed {
  claim @is_left_open(result, rule, rule.absences, repeats, end)

  var allowed = Allowed.any_path
  for at, absence in rule.absences {
    invariant @is_left_open(allowed, rule, rule.absences[..at], repeats, end)

    // A path that fits an `unless another` rules out every path but itself.
    match @two_paths(rule.forbidden(absence, repeats), end) {
      [] => {}
      [path] if absence.spares_own_path and allowed.has(path) => allowed = :only(copy path)
      else => return :no_path
    }
  }

  // That path is from a search that avoids nothing.
  if allowed is :only(path) and not @avoided.permits(@graph, path) { return :no_path }
  allowed
}

spec fn Matcher.is_left_open(
  self,
  allowed: Allowed,
  rule: Rule,
  absences: [Absence],
  repeats: [Size],
  end: NodeNumber,
) -> Bool {
  every path: LinkPath {
    if rule.pattern.is_allowed(repeats)
        and runs(path, @graph, @start, end)
        and @avoided.misses(@graph, path) {
      allowed.has(path)
        == every absence in absences { rule.is_absent(absence, @graph, path, repeats) }
    }
  }
}

// Returns two different paths that fit a pattern, or as many as there are.
fn Matcher.two_paths(edit self, pattern: Pattern, end: NodeNumber) -> List<LinkPath> {
  claim every path in result { @is_fitting(pattern, end, path) }
  claim (result.size == 2 and result[0] != result[1])
    or (result.size < 2 and every path: LinkPath {
      if @is_fitting(pattern, end, path) { result.has(path) }
    })

  if not @absent_reaches.has(pattern) {
    @absent_reaches[pattern] = Reach(@graph, pattern, Avoided.nothing(), @start)
  }

  reach = @absent_reaches[pattern]
  shapes = reach.shapes_to(end)
  var found = List<LinkPath>()
  for at, shape in shapes {
    invariant found.size < 2 and every path in found { @is_fitting(pattern, end, path) }
    invariant every done in shapes[..at] {
      every path: LinkPath {
        if path.is_simple() and reach.has_walk(@graph, done, path) { found.has(path) }
      }
    }

    paths = reach.paths(@graph, shape, 2)
    @check(paths, pattern, shape.repeats, end)
    if paths is [one, other] and one == other { panic("the search finds each path once") }
    spec before = found
    for position, path in paths {
      invariant found.size < 2 and every known in found { @is_fitting(pattern, end, known) }
      invariant (every known in before { found.has(known) })
        and every known in paths[..position] { found.has(known) }

      found.push_unique(path)
      if found.size == 2 { return found }
    }
  }

  found
}

spec fn Matcher.is_fitting(self, pattern: Pattern, end: NodeNumber, path: LinkPath) -> Bool {
  path.is_in(@graph)
    and runs(path, @graph, @start, end)
    and any repeats: List<Size> { pattern.describes(@graph, path, repeats) }
}

// All that the search finds comes through here or `check_path`, so a bug in it can't give a term,
// or rule one out, by a path that isn't there.
fn Matcher.check(self, paths: [LinkPath], pattern: Pattern, repeats: [Size], end: NodeNumber) {
  claim every path in paths {
    path.is_in(@graph)
      and runs(path, @graph, @start, end)
      and pattern.describes(@graph, path, repeats)
  }

  for path in paths {
    @check_path(path, end)
    if not pattern.fits(@graph, path, repeats) {
      panic("the search only finds paths that fit their pattern")
    }
  }
}

pub fn Matcher.check_path(self, path: LinkPath, end: NodeNumber) {
  claim path.is_in(@graph) and runs(path, @graph, @start, end)

  has_ends = path.start() == @graph.id_of(@start) and path.end() == @graph.id_of(end)
  if not (has_ends and path.is_real(@graph)) {
    panic("the search only finds real paths that join the two nodes")
  }
}

// Every path in an answer comes through here, so a bug in a search can't show an avoided node.
fn Matcher.relation(self, rule: Rule, path: LinkPath, repeats: [Size]) -> Relation {
  claim result.path == path and @avoided.misses(@graph, path)
  claim if rule.applies_with(@graph, path, repeats) { result.is_by(rule, @graph) }

  if not @avoided.permits(@graph, path) { panic("the search stays clear of avoided nodes") }
  counts = rule.pattern.counts(repeats)
  Relation { name: rule.name, term: rule.wording.term(counts), counts, path }
}
