// Finds how often each of a pattern's segments is repeated along a given path.
//
// Several repeats can split a long path in very many ways. But what comes after a segment only
// depends on where it ends, and on the counts that are tied to others. So of the splits that agree
// on those, only the first has to be carried on.
//
// The claims say that no choice of tied counts is lost. That a split fits is checked where it's
// used, and that it's the first is only tested.

part of pattern

// The repeats of a pattern's first segments, and how many of a path's links they take up.
data Split { repeats: List<Size>, length: Size }

// Returns the repeats with which a path fits, starting with those that repeat the earlier segments
// most. Of those that have the same tied counts, it may return only the first.
pub fn Pattern.repeats_along(
  self,
  graph: Graph,
  path: LinkPath,
  is_tied: [Bool],
) -> List<List<Size>> {
  proved require @has_ties(is_tied)

  claim every repeats: List<Size> {
    if @describes(graph, path, repeats) {
      any found in result { have_same_ties(found, repeats, is_tied, @segments.size) }
    }
  }

  if not all_hold(@start_conditions, graph, path.start(), path.start()) { return [] }

  var splits: List<Split> = [Split { repeats: [], length: 0 }]
  for index, segment in @segments {
    invariant every split in splits { split.repeats.size == index }
    invariant every repeats: List<Size> {
      if @describes(graph, path, repeats) {
        any split in splits {
          have_same_ties(split.repeats, repeats, is_tied, index)
            and split.length == links_before(@segments, repeats, index)
        }
      }
    }

    rounds = segment.rounds_from(graph, path, splits.map(split => split.length).sorted())
    ends = segment.ends(graph, path, rounds, index == @segments.size - 1)
    if ends.is_empty() { return [] }

    splits = if is_tied[index] {
      segment.extend_tied(splits, @tied_to(index), rounds, ends)
    } else {
      segment.extend_untied(splits, is_tied, rounds, ends)
    }
  }

  splits.filter(split => split.length == path.moves.size).map(split => split.repeats)
}

// Each segment that has the same name as a later one, or an earlier, is marked as tied.
pub spec fn Pattern.has_ties(self, is_tied: [Bool]) -> Bool {
  is_tied.size == @segments.size and every later, segment in @segments {
    every earlier in 0..later {
      if segment.name is not none and segment.name == @segments[earlier].name {
        is_tied[earlier] and is_tied[later]
      }
    }
  }
}

// Of the first `count` repeats, those that are tied are the same in both.
pub spec fn have_same_ties(one: [Size], other: [Size], is_tied: [Bool], count: Int) -> Bool {
  every index in 0..count {
    if is_tied.get(index) == true { one.get(index) == other.get(index) }
  }
}

// Returns how many times the path goes round the segment from each of some nodes, which are in
// order. Each goes on from where the last one stopped, so it's one pass for all of them.
fn Segment.rounds_from(self, graph: Graph, path: LinkPath, starts: [Size]) -> Map<Size, Size> {
  claim every start in starts { @has_rounds(result, graph, path, start) }

  var rounds = Map<Size, Size>(), reached = List<Size>.filled(@steps.size, 0)
  for start in starts {
    edit furthest = reached[start % @steps.size]
    known = max(furthest - start, 0) / @steps.size
    count = known + @rounds(graph, path, start + known * @steps.size, @most - known)
    prove every total in known..=@most {
      if @goes_round(graph, path, start, total) { total <= count }
    } by {
      later_rounds(self, graph, path, start, total, known)
    }

    rounds[start] = count
    furthest = start + count * @steps.size
  }

  rounds
}

// The path doesn't go round the segment from this node more often than `rounds` says, within
// bounds.
spec fn Segment.has_rounds(
  self,
  rounds: Map<Size, Size>,
  graph: Graph,
  path: LinkPath,
  start: Size,
) -> Bool {
  rounds.get(start) is some(most) and every count in 0..=@most {
    if @goes_round(graph, path, start, count) { count <= most }
  }
}

// Returns the nodes that pass the segment's last tests, in order, as far as its rounds could get.
fn Segment.ends(
  self,
  graph: Graph,
  path: LinkPath,
  rounds: Map<Size, Size>,
  is_last: Bool,
) -> List<Size> {
  claim result.is_sorted()
  claim every start, most in rounds {
    every count in @least..=most {
      if @describes(graph, path, start, count)
          and (not is_last or start + @links(count) == path.moves.size) {
        any end in result { end == start + @links(count) }
      }
    }
  }

  var first = path.moves.size, last = -1
  for start, count in rounds {
    invariant first <= path.moves.size and every done, most in rounds {
      if not _rest.has(done) and most >= @least {
        done + @links(most) <= last
          and first <= if is_last { path.moves.size } else { done + @links(@least) }
      }
    }

    if count < @least { continue }
    if not is_last { first = min(first, start + @least * @steps.size) }
    last = max(last, start + count * @steps.size)
  }

  var ends = List<Size>()
  for end in first..last + 1 {
    invariant ends.is_sorted() and every known in ends { known < end }
    invariant every done in first..end {
      if done <= path.moves.size
          and passes_all(@end_conditions, graph, path.nodes[0], path.nodes[done]) {
        any known in ends { known == done }
      }
    }

    if all_hold(@end_conditions, graph, path.start(), path.nodes[end]) { ends.push(end) }
  }

  proof links_grow(self)
  ends
}

// The segment either has an earlier one's count, or each of its own counts is needed.
fn Segment.extend_tied(
  self,
  splits: [Split],
  tied_to: Size?,
  rounds: Map<Size, Size>,
  ends: [Size],
) -> List<Split> {
  proved require ends.is_sorted()

  claim are_one_longer(result, splits)
  claim every split in splits {
    every count in @least..=@most {
      every end in ends {
        if @gets_to(end, split.length, count, rounds)
            and (if tied_to is some(earlier) { split.repeats.get(earlier) == count }) {
          any longer in result {
            longer.repeats == split.repeats + [count] and longer.length == end
          }
        }
      }
    }
  }

  splits.flat_map(split => {
    count = tied_to.map(earlier => split.repeats[earlier])
    @extend(split, count else @least, min(count else @most, rounds[split.length]), ends)
  })
}

spec fn are_one_longer(longer: [Split], splits: [Split]) -> Bool {
  every one in longer {
    any split in splits { one.repeats.size == split.repeats.size + 1 }
  }
}

// So many rounds lead from one node to the other, and `rounds` allows them.
spec fn Segment.gets_to(self, end: Int, start: Size, count: Int, rounds: Map<Size, Size>) -> Bool {
  rounds.get(start) is some(most) and @least <= count <= most and end == start + @links(count)
}

// Each end that the segment gets to from a node has a split with these tied counts.
spec fn Segment.has_covered(
  self,
  longer: [Split],
  start: Size,
  ties: [Size],
  is_tied: [Bool],
  rounds: Map<Size, Size>,
  ends: [Size],
) -> Bool {
  every end in ends {
    every count: Int {
      if @gets_to(end, start, count, rounds) {
        any one in longer {
          one.length == end and have_same_ties(one.repeats, ties, is_tied, ties.size)
        }
      }
    }
  }
}

// An earlier split may have the same tied counts, be a whole number of rounds further on, and get
// as far. Then it has every end beyond its own least count, so a split stops short of those.
fn Segment.extend_untied(
  self,
  splits: [Split],
  is_tied: [Bool],
  rounds: Map<Size, Size>,
  ends: [Size],
) -> List<Split> {
  proved require ends.is_sorted()

  claim are_one_longer(result, splits)
  claim every split in splits {
    @has_covered(result, split.length, split.repeats, is_tied, rounds, ends)
  }

  var longer = List<Split>(), starts_by_ties = Map<(List<Size>, Size), List<Size>>()
  for split in splits {
    invariant every key, starts in starts_by_ties {
      every start in starts {
        start % @steps.size == key.1 and @has_covered(longer, start, key.0, is_tied, rounds, ends)
      }
    }

    ties = tied_counts(split.repeats, is_tied)
    edit starts = starts_by_ties.get_or_insert((ties, split.length % @steps.size), [])
    while starts.last() is some(start) and start < split.length { _ = starts.pop() }

    var most = Int(rounds[split.length])
    if starts.last() is some(ahead) {
      gap = (ahead - split.length) / @steps.size
      if gap + rounds[ahead] >= most { most = min(most, @least + gap - 1) }
      prove ahead == split.length + @links(gap)
      prove every end in ends {
        every count: Int {
          if @gets_to(end, split.length, count, rounds) and count > most {
            @gets_to(end, ahead, count - gap, rounds)
          }
        }
      }
    }

    longer += @extend(split, @least, most, ends)
    prove @has_covered(longer, split.length, split.repeats, is_tied, rounds, ends)
    starts.push(split.length)
  }

  longer
}

// Returns the repeats with 0 in place of each that isn't tied.
fn tied_counts(repeats: [Size], is_tied: [Bool]) -> List<Size> {
  claim result.size == repeats.size and have_same_ties(result, repeats, is_tied, repeats.size)

  List.filled_by(repeats.size, at => if is_tied[at] { repeats[at] } else { 0 })
}

// Returns a longer split for each of the counts that gets to one of the ends, greatest first.
fn Segment.extend(self, split: Split, least: Size, most: Int, ends: [Size]) -> List<Split> {
  proved require ends.is_sorted()

  claim every longer in result { longer.repeats.size == split.repeats.size + 1 }
  claim every count in least..=most {
    every end in ends {
      if end == split.length + @links(count) {
        any longer in result {
          longer.repeats == split.repeats + [count] and longer.length == end
        }
      }
    }
  }

  if most < least { return [] }

  near = within(ends, split.length + least * @steps.size, split.length + most * @steps.size)
  reached = near.filter(end => (end - split.length) % @steps.size == 0)
  prove every count in least..=most {
    every end in ends {
      if end == split.length + @links(count) {
        reached.has(end) and (end - split.length) / @steps.size == count
      }
    }
  }

  reached.reversed().map(end => Split {
    repeats: split.repeats + [(end - split.length) / @steps.size],
    length: end,
  })
}

fn within(sorted: [Size], low: Int, high: Int) -> [Size] {
  proved require sorted.is_sorted()

  claim every number in sorted {
    if low <= number <= high { result.has(number) }
  }

  sorted[
    sorted.partition_point(number => number < low)..sorted.partition_point(number => number <= high)
  ]
}

proof fn links_grow(segment: Segment) {
  claim every fewer: Int {
    every more: Int {
      if fewer <= more { segment.links(fewer) <= segment.links(more) }
    }
  }
}
