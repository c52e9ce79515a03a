// Patterns over paths, and what it means for a path to fit one.

part pattern_splits

import ./condition { Condition, all_hold, passes_all }
import ./graph { Graph, Move, NodeNumber }
import ./link_path { LinkPath }

// One link of a path: any of the moves, to a node that meets all of the conditions.
pub data Step { moves: List<Move>, conditions: List<Condition> = [] }

// Some steps that are repeated. Segments with the same name are repeated equally often.
pub data Segment {
  steps: List<Step>,
  least: Size = 1,
  most: Size = 1,
  name: Text? = none,
  end_conditions: List<Condition> = [],
} where not steps.is_empty()

pub data Pattern { start_conditions: List<Condition> = [], segments: List<Segment> }

// What it means for a path to fit the pattern, when each segment is repeated as `repeats` says.
pub spec fn Pattern.describes(self, graph: Graph, path: LinkPath, repeats: [Size]) -> Bool {
  @is_allowed(repeats)
    and passes_all(@start_conditions, graph, path.nodes[0], path.nodes[0])
    and links_before(@segments, repeats, @segments.size) == path.moves.size
    and every index, segment in @segments {
      segment.describes(graph, path, links_before(@segments, repeats, index), repeats[index])
    }
}

// A path of the graph that leaves `start`, and fits the pattern with these repeats.
pub spec fn is_match(
  graph: Graph,
  pattern: Pattern,
  start: NodeNumber,
  path: LinkPath,
  repeats: [Size],
) -> Bool {
  path.is_in(graph)
    and graph.number_of(path.nodes[0]) == start
    and pattern.describes(graph, path, repeats)
}

// Each repeat is in its bounds, and those with the same name are equal.
pub spec fn Pattern.is_allowed(self, repeats: [Size]) -> Bool {
  repeats.size == @segments.size
    and (every index, segment in @segments { segment.least <= repeats[index] <= segment.most })
    and @agrees(repeats, self, repeats)
}

// Each name that two patterns share has the same count in both.
pub spec fn Pattern.agrees(self, repeats: [Size], other: Pattern, others: [Size]) -> Bool {
  every index, segment in @segments {
    every other_index, other_segment in other.segments {
      if segment.name is not none and segment.name == other_segment.name {
        repeats.get(index) == others.get(other_index)
      }
    }
  }
}

// The links that the first `count` segments take up.
pub spec fn links_before(segments: [Segment], repeats: [Size], count: Int) -> Int {
  claim result >= 0

  if count <= 0 or count > segments.size or count > repeats.size { return 0 }
  links_before(segments, repeats, count - 1) + segments[count - 1].links(repeats[count - 1])
}

pub spec fn Segment.links(self, rounds: Int) -> Int { rounds * @steps.size }

// The path goes round the segment so many times from node `at`, and passes its tests after that.
pub spec fn Segment.describes(self, graph: Graph, path: LinkPath, at: Int, rounds: Int) -> Bool {
  end = at + @links(rounds)
  @goes_round(graph, path, at, rounds)
    and 0 <= end <= path.moves.size
    and passes_all(@end_conditions, graph, path.nodes[0], path.nodes[end])
}

pub spec fn Segment.goes_round(self, graph: Graph, path: LinkPath, at: Int, rounds: Int) -> Bool {
  every round in 0..rounds { takes_steps(@steps, graph, path, at + @links(round)) }
}

pub spec fn takes_steps(steps: [Step], graph: Graph, path: LinkPath, at: Int) -> Bool {
  every offset, step in steps { step.describes(graph, path, at + offset) }
}

pub spec fn Step.describes(self, graph: Graph, path: LinkPath, at: Int) -> Bool {
  0 <= at < path.moves.size
    and (any move in @moves { graph.canonical(move) == path.moves[at] })
    and passes_all(@conditions, graph, path.nodes[0], path.nodes[at + 1])
}

// What's left of some rounds after the first few is rounds too.
pub proof fn later_rounds(
  segment: Segment,
  graph: Graph,
  path: LinkPath,
  at: Int,
  rounds: Int,
  first: Int,
) {
  require segment.goes_round(graph, path, at, rounds), 0 <= first <= rounds

  claim segment.goes_round(graph, path, at + segment.links(first), rounds - first)

  prove every round in 0..rounds - first {
    takes_steps(segment.steps, graph, path, at + segment.links(first) + segment.links(round))
  } by {
    prove takes_steps(segment.steps, graph, path, at + segment.links(first + round))
  }
}

pub fn Pattern.fits(self, graph: Graph, path: LinkPath, repeats: [Size]) -> Bool {
  claim result == @describes(graph, path, repeats)

  if not @allows(repeats) { return false }
  if not all_hold(@start_conditions, graph, path.start(), path.start()) { return false }

  var at: Size = 0
  for index, segment in @segments {
    invariant at == links_before(@segments, repeats, index) and at <= path.moves.size
    invariant every done in 0..index {
      @segments[done].describes(graph, path, links_before(@segments, repeats, done), repeats[done])
    }

    if segment.rounds(graph, path, at, repeats[index]) < repeats[index] { return false }
    at += repeats[index] * segment.steps.size
    if not all_hold(segment.end_conditions, graph, path.start(), path.nodes[at]) { return false }
  }

  at == path.moves.size
}

// Returns how many times a path goes round the segment's steps from node `at`, up to a limit.
fn Segment.rounds(self, graph: Graph, path: LinkPath, at: Size, limit: Size) -> Size {
  claim result <= limit and @goes_round(graph, path, at, result)
  claim result == limit or not takes_steps(@steps, graph, path, at + @links(result))

  for round in 0..limit {
    if not fit_steps(@steps, graph, path, at + round * @steps.size) { return round }
  }

  limit
}

fn fit_steps(steps: [Step], graph: Graph, path: LinkPath, at: Size) -> Bool {
  claim result == takes_steps(steps, graph, path, at)

  for offset, step in steps {
    if at + offset >= path.moves.size or not step.fits(graph, path, at + offset) { return false }
  }

  true
}

fn Pattern.allows(self, repeats: [Size]) -> Bool {
  claim result == @is_allowed(repeats)

  if repeats.size != @segments.size { return false }
  for index, segment in @segments {
    if not segment.least <= repeats[index] <= segment.most { return false }
    if @tied_to(index) is some(earlier) and repeats[earlier] != repeats[index] { return false }
  }

  true
}

// Returns the first earlier segment that has the same name as this one.
pub fn Pattern.tied_to(self, index: Size) -> Size? {
  require index < @segments.size

  name = try @segments[index].name
  try @segments[..index].find_where(earlier => earlier.name == name)
}

fn Step.fits(self, graph: Graph, path: LinkPath, at: Size) -> Bool {
  require at < path.moves.size

  claim result == @describes(graph, path, at)

  @moves.any(move => graph.canonical(move) == path.moves[at])
    and all_hold(@conditions, graph, path.start(), path.nodes[at + 1])
}

pub fn Pattern.has_count(self, name: Str) -> Bool { @segments.any(segment => segment.name == name) }

// The repeats are as `counts` says, for those that it names.
pub spec fn Pattern.keeps_counts(self, repeats: [Size], counts: Map<Text, Size>) -> Bool {
  every index, segment in @segments {
    if segment.name is some(name) and counts.get(name) is some(count) {
      repeats.get(index) == count
    }
  }
}

// `counts` has each named repeat, and nothing else.
pub spec fn Pattern.has_just_counts(self, repeats: [Size], counts: Map<Text, Size>) -> Bool {
  @keeps_counts(repeats, counts) and every name: Text {
    counts.has(name) == any segment in @segments { segment.name == name }
  }
}

// Returns the repeats of the segments that have names.
pub fn Pattern.counts(self, repeats: [Size]) -> Map<Text, Size> {
  claim if @is_allowed(repeats) { @has_just_counts(repeats, result) }

  var counts = Map<Text, Size>()
  for index, segment in @segments {
    if segment.name is some(name) { counts[name] = repeats[index] }
  }

  counts
}

// Returns the pattern with some of its named repeats fixed, or none if one is out of its bounds.
pub fn Pattern.with_counts(take self, counts: Map<Text, Size>) -> Pattern? {
  claim if result is some(fixed) { (old self).is_fixed_as(fixed, counts) }
  claim if result is none {
    every repeats: List<Size> {
      not ((old self).is_allowed(repeats) and (old self).keeps_counts(repeats, counts))
    }
  }

  for edit segment in @segments {
    name = segment.name else continue
    count = counts.get(name) else continue
    if not segment.least <= count <= segment.most { return none }
    segment.least = count
    segment.most = count
  }

  self
}

// The patterns differ only in that `fixed` has one count for each repeat that `counts` names.
pub spec fn Pattern.is_fixed_as(self, fixed: Pattern, counts: Map<Text, Size>) -> Bool {
  fixed.start_conditions == @start_conditions
    and fixed.segments.size == @segments.size
    and every index, segment in @segments {
      if segment.name is some(name) and counts.get(name) is some(count) {
        segment.least <= count <= segment.most
          and fixed.segments[index] == Segment { ..segment, least: count, most: count }
      } else {
        fixed.segments[index] == segment
      }
    }
}

// Fixing some counts leaves just the paths that fitted with those counts.
pub proof fn fixing_keeps_paths(
  pattern: Pattern,
  fixed: Pattern,
  counts: Map<Text, Size>,
  graph: Graph,
  path: LinkPath,
  repeats: [Size],
) {
  require pattern.is_fixed_as(fixed, counts)

  claim fixed.describes(graph, path, repeats)
    == (pattern.describes(graph, path, repeats) and pattern.keeps_counts(repeats, counts))

  prove every count in 0..=pattern.segments.size {
    links_before(fixed.segments, repeats, count) == links_before(pattern.segments, repeats, count)
  }
}

pub fn fewest_links(run: [Segment]) -> i128 {
  run.sum(segment => i128(segment.least) * segment.steps.size)
}

pub fn most_links(run: [Segment]) -> i128 {
  run.sum(segment => i128(segment.most) * segment.steps.size)
}
