// Patterns over paths, and what it means for a path to fit one.

import ./condition { Condition, all_hold }
import ./graph { Graph, Move }
import ./link_path { LinkPath }

// One link of a path: any of the moves, to a node that meets all of the conditions.
pub data Step { moves: List<Move>, conditions: List<Condition> = [] }

// Some steps that are repeated. Segments with the same name are repeated equally often.
pub data Segment {
  steps: List<Step>,
  least: Size = 1,
  most: Size = 1,
  name: Text? = none,
  end_conditions: List<Condition> = [],
} where not steps.is_empty()

pub data Pattern { start_conditions: List<Condition> = [], segments: List<Segment> }

// Whether a path fits the pattern when each segment is repeated as often as `repeats` says.
pub fn Pattern.fits(self, graph: Graph, path: LinkPath, repeats: [Size]) -> Bool {
  if not @allows(repeats) { return false }
  if not all_hold(@start_conditions, graph, path.start(), path.start()) { return false }

  var at: Size = 0
  for index, segment in @segments {
    for _ in 0..repeats[index] {
      for step in segment.steps {
        if at >= path.moves.size or not step.fits(graph, path, at) { return false }
        at += 1
      }
    }

    if not all_hold(segment.end_conditions, graph, path.start(), path.nodes[at]) { return false }
  }

  at == path.moves.size
}

// Returns all the repeats with which a path fits, starting with those that repeat the earlier
// segments most.
pub fn Pattern.repeats_along(self, graph: Graph, path: LinkPath) -> List<List<Size>> {
  var splits: List<Split> = [Split { repeats: [], length: 0 }]
  for segment in @segments {
    splits = splits.flat_map(split => segment.extend(split, graph, path))
  }

  splits.retain(split => split.length == path.moves.size and @fits(graph, path, split.repeats))
  splits.map(split => split.repeats)
}

// The repeats of a pattern's first segments, and how many of a path's links they take up.
data Split { repeats: List<Size>, length: Size }

fn Segment.extend(self, split: Split, graph: Graph, path: LinkPath) -> List<Split> {
  var fitting: Size = 0
  for at in split.length..path.moves.size {
    if fitting / @steps.size == @most or not @steps[fitting % @steps.size].fits(graph, path, at) {
      break
    }

    fitting += 1
  }

  var longer = List<Split>()
  for count in reverse @least..fitting / @steps.size + 1 {
    longer.push(Split {
      repeats: split.repeats + [count],
      length: split.length + count * @steps.size,
    })
  }

  longer
}

fn Pattern.allows(self, repeats: [Size]) -> Bool {
  if repeats.size != @segments.size { return false }
  for index, segment in @segments {
    if not segment.least <= repeats[index] <= segment.most { return false }
    if @tied_to(index) is some(earlier) and repeats[earlier] != repeats[index] { return false }
  }

  true
}

// Returns the first earlier segment that has the same name as this one.
pub fn Pattern.tied_to(self, index: Size) -> Size? {
  require index < @segments.size

  name = try @segments[index].name
  try @segments[..index].find_where(earlier => earlier.name == name)
}

fn Step.fits(self, graph: Graph, path: LinkPath, at: Size) -> Bool {
  require at < path.moves.size

  @moves.any(move => graph.canonical(move) == path.moves[at])
    and all_hold(@conditions, graph, path.start(), path.nodes[at + 1])
}

pub fn Pattern.has_count(self, name: Str) -> Bool { @segments.any(segment => segment.name == name) }

// Returns the repeats of the segments that have names.
pub fn Pattern.counts(self, repeats: [Size]) -> Map<Text, Size> {
  var counts = Map<Text, Size>()
  for index, segment in @segments {
    if segment.name is some(name) { counts[name] = repeats[index] }
  }

  counts
}

// Returns the pattern with some of its named repeats fixed, or none if one is out of its bounds.
pub fn Pattern.with_counts(take self, counts: Map<Text, Size>) -> Pattern? {
  for edit segment in @segments {
    name = segment.name else continue
    count = counts.get(name) else continue
    if not segment.least <= count <= segment.most { return none }
    segment.least = count
    segment.most = count
  }

  self
}

pub fn fewest_links(run: [Segment]) -> i128 {
  run.sum(segment => i128(segment.least) * segment.steps.size)
}

pub fn most_links(run: [Segment]) -> i128 {
  run.sum(segment => i128(segment.most) * segment.steps.size)
}
