// Finds how often each of a pattern's segments is repeated along a given path.
//
// Several repeats can split a long path in very many ways. But what comes after a segment only
// depends on where it ends, and on the counts that are tied to others. So of the splits that agree
// on those, only the first has to be carried on.
//
// The claims say that no choice of tied counts is lost. That a split fits is checked where it's
// used, and that it's the first is only tested.

part of pattern

// The repeats of a pattern's first segments, and how many of a path's links they take up.
data Split { repeats: List<Size>, length: Size }

// Returns the repeats with which a path fits, starting with those that repeat the earlier segments
// most. Of those that have the same tied counts, it may return only the first.
pub fn Pattern.repeats_along(
  self,
  graph: Graph,
  path: LinkPath,
  is_tied: [Bool],
) -> List<List<Size>> {
  proved require @has_ties(is_tied)

  claim every repeats: List<Size> {
    if @describes(graph, path, repeats) {
      any found in result { have_same_ties(found, repeats, is_tied, @segments.size) }
    }
  }

  if not all_hold(@start_conditions, graph, path.start(), path.start()) { return [] }

  var splits: List<Split> = [Split { repeats: [], length: 0 }]
  for index, segment in @segments {
    invariant every split in splits { split.repeats.size == index }
    invariant every repeats: List<Size> {
      if @describes(graph, path, repeats) {
        any split in splits {
          have_same_ties(split.repeats, repeats, is_tied, index)
            and split.length == links_before(@segments, repeats, index)
        }
      }
    }

    rounds = segment.rounds_from(graph, path, splits.map(split => split.length).sorted())
    ends = segment.ends(graph, path, rounds, index == @segments.size - 1)
    if ends.is_empty() { return [] }

    splits = if is_tied[index] {
      segment.extend_tied(splits, @tied_to(index), rounds, ends)
    } else {
      segment.extend_untied(splits, is_tied, rounds, ends)
    }
  }

  splits.filter(split => split.length == path.moves.size).map(split => split.repeats)
}

// Each segment that has the same name as a later one, or an earlier, is marked as tied.
pub spec fn Pattern.has_ties(self, is_tied: [Bool]) -> Bool {
  is_tied.size == @segments.size and every later, segment in @segments {
    every earlier in 0..later {
      if segment.name is not none and segment.name == @segments[earlier].name {
        is_tied[earlier] and is_tied[later]
      }
    }
  }
}

// Of the first `count` repeats, those that are tied are the same in both.
pub spec fn have_same_ties(one: [Size], other: [Size], is_tied: [Bool], count: Int) -> Bool {
  every index in 0..count {
    if is_tied.get(index) == true { one.get(index) == other.get(index) }
  }
}

// Returns how many times the path goes round the segment from each of some nodes, which are in
// order. Each goes on from where the last one stopped, so it's one pass for all of them.
fn Segment.rounds_from(self, graph: Graph, path: LinkPath, starts: [Size]) -> Map<Size, Size> {
  var rounds = Map<Size, Size>(), reached = List<Size>.filled(@steps.size, 0)
  for start in starts {
    edit furthest = reached[start % @steps.size]
    known = max(furthest - start, 0) / @steps.size
    count = known + @rounds(graph, path, start + known * @steps.size, @most - known)
    rounds[start] = count
    furthest = start + count * @steps.size
  }

  rounds
}

// Returns the nodes that pass the segment's last tests, in order, as far as its rounds could get.
fn Segment.ends(
  self,
  graph: Graph,
  path: LinkPath,
  rounds: Map<Size, Size>,
  is_last: Bool,
) -> List<Size> {
  var first = path.moves.size, last = -1
  for start, count in rounds {
    if count < @least { continue }
    if not is_last { first = min(first, start + @least * @steps.size) }
    last = max(last, start + count * @steps.size)
  }

  var ends = List<Size>()
  for end in first..last + 1 {
    if all_hold(@end_conditions, graph, path.start(), path.nodes[end]) { ends.push(end) }
  }

  ends
}

// The segment either has an earlier one's count, or each of its own counts is needed.
fn Segment.extend_tied(
  self,
  splits: [Split],
  tied_to: Size?,
  rounds: Map<Size, Size>,
  ends: [Size],
) -> List<Split> {
  splits.flat_map(split => {
    count = tied_to.map(earlier => split.repeats[earlier])
    @extend(split, count else @least, min(count else @most, rounds[split.length]), ends)
  })
}

// If an earlier split is a whole number of rounds further on, and has the same tied counts, then it
// gets to every end beyond its own least count. So a split stops short of those.
fn Segment.extend_untied(
  self,
  splits: [Split],
  is_tied: [Bool],
  rounds: Map<Size, Size>,
  ends: [Size],
) -> List<Split> {
  var longer = List<Split>(), starts_by_ties = Map<(List<Size>, Size), List<Size>>()
  for split in splits {
    ties = List.filled_by(split.repeats.size, at => if is_tied[at] { split.repeats[at] } else { 0 })
    edit starts = starts_by_ties.get_or_insert((ties, split.length % @steps.size), [])
    while starts.last() is some(start) and start < split.length { _ = starts.pop() }

    var most = Int(rounds[split.length])
    if starts.last() is some(ahead) {
      most = min(most, @least + (ahead - split.length) / @steps.size - 1)
    }

    longer += @extend(split, @least, most, ends)
    starts.push(split.length)
  }

  longer
}

// Returns a longer split for each of the counts that gets to one of the ends, greatest first.
fn Segment.extend(self, split: Split, least: Size, most: Int, ends: [Size]) -> List<Split> {
  var longer = List<Split>()
  if most < least { return longer }

  first = ends.partition_point(end => end < split.length + least * @steps.size)
  after = ends.partition_point(end => end <= split.length + most * @steps.size)
  for end in reverse ends[first..after] {
    links = end - split.length
    if links % @steps.size == 0 {
      longer.push(Split { repeats: split.repeats + [links / @steps.size], length: end })
    }
  }

  longer
}
