// Why an approach leaves out no node that a path needs.

part of approach

// The path's node `at` is one of these.
spec fn is_among(nodes: Set<NodeNumber>, graph: Graph, path: LinkPath, at: Int) -> Bool {
  0 <= at < path.nodes.size and graph.number_of(path.nodes[at]) is some(node) and nodes.has(node)
}

// From its node `at`, the path is among the nodes before, between and after so many rounds.
spec fn has_rounds(
  nodes: Set<NodeNumber>,
  graph: Graph,
  path: LinkPath,
  segment: Segment,
  at: Int,
  rounds: Int,
) -> Bool {
  every round in 0..=rounds { is_among(nodes, graph, path, at + segment.links(round)) }
}

pub spec fn Approach.has_path(
  self,
  graph: Graph,
  pattern: Pattern,
  path: LinkPath,
  repeats: [Size],
) -> Bool {
  @by_segment.size == pattern.segments.size
    and repeats.size == pattern.segments.size
    and every index, segment in pattern.segments {
      has_rounds(
        @by_segment[index],
        graph,
        path,
        segment,
        links_before(pattern.segments, repeats, index),
        repeats[index],
      )
    }
}

spec fn Course.has_path(self, path: LinkPath) -> Bool {
  path.is_in(@graph)
    and @graph.number_of(path.nodes[0]) == @start
    and @region.has_path(@graph, path)
}

spec fn Course.is_sought(
  self,
  pattern: Pattern,
  end: NodeNumber,
  path: LinkPath,
  repeats: [Size],
) -> Bool {
  @has_path(path)
    and pattern.describes(@graph, path, repeats)
    and @graph.number_of(path.nodes[path.moves.size]) == end
}

spec fn Course.takes(self, steps: [Step], path: LinkPath, at: Int) -> Bool {
  @has_path(path) and takes_steps(steps, @graph, path, at)
}

// Each node has been reached that's from 1 to `most` rounds before an exit.
spec fn Course.has_gone_back(
  self,
  segment: Segment,
  exits: Set<NodeNumber>,
  reached: Set<NodeNumber>,
  most: Int,
) -> Bool {
  every path: LinkPath {
    every at in 0..path.nodes.size {
      every rounds in 1..=most {
        if @leads_to(segment, exits, path, at, rounds) { is_among(reached, @graph, path, at) }
      }
    }
  }
}

// From its node `at`, the path goes round the segment so many times and is then at an exit.
spec fn Course.leads_to(
  self,
  segment: Segment,
  exits: Set<NodeNumber>,
  path: LinkPath,
  at: Int,
  rounds: Int,
) -> Bool {
  @has_path(path)
    and segment.goes_round(@graph, path, at, rounds)
    and is_among(exits, @graph, path, at + segment.links(rounds))
}

// The steps have been taken back from each node that's known, apart from the newest.
spec fn Course.is_closed(
  self,
  steps: [Step],
  exits: Set<NodeNumber>,
  reached: Set<NodeNumber>,
  newest: Set<NodeNumber>,
) -> Bool {
  every path: LinkPath {
    every at in 0..path.nodes.size {
      if @takes(steps, path, at)
          and (is_among(exits, @graph, path, at + steps.size)
            or is_among(reached, @graph, path, at + steps.size)) {
        is_among(newest, @graph, path, at + steps.size) or is_among(reached, @graph, path, at)
      }
    }
  }
}

// The steps have been taken back from each exit and each of the earlier nodes.
spec fn Course.has_followed(
  self,
  steps: [Step],
  exits: Set<NodeNumber>,
  earlier: Set<NodeNumber>,
  later: Set<NodeNumber>,
) -> Bool {
  every path: LinkPath {
    every at in 0..path.nodes.size {
      if @takes(steps, path, at)
          and (is_among(exits, @graph, path, at + steps.size)
            or is_among(earlier, @graph, path, at + steps.size)) {
        is_among(later, @graph, path, at)
      }
    }
  }
}

proof fn one_more_round(
  course: Course,
  segment: Segment,
  exits: Set<NodeNumber>,
  earlier: Set<NodeNumber>,
  later: Set<NodeNumber>,
  most: Int,
) {
  require course.has_gone_back(segment, exits, earlier, most)
  require course.has_followed(segment.steps, exits, earlier, later)

  claim course.has_gone_back(segment, exits, later, most + 1)

  prove every path: LinkPath {
    every at in 0..path.nodes.size {
      every rounds in 1..=most + 1 {
        if course.leads_to(segment, exits, path, at, rounds) {
          is_among(later, course.graph, path, at)
        }
      }
    }
  } by {
    later_rounds(segment, course.graph, path, at, rounds, 1)
    prove takes_steps(segment.steps, course.graph, path, at + segment.links(0))
    prove course.leads_to(segment, exits, path, at + segment.steps.size, rounds - 1)
  }
}

// Once a round leads nowhere new, more rounds can't either.
proof fn no_round_escapes(
  course: Course,
  segment: Segment,
  exits: Set<NodeNumber>,
  reached: Set<NodeNumber>,
  rounds: Int,
) {
  decreases segment.most - rounds
  require course.has_gone_back(segment, exits, reached, rounds)
  require course.has_followed(segment.steps, exits, reached, reached)

  claim course.has_gone_back(segment, exits, reached, segment.most)

  if rounds < segment.most {
    one_more_round(course, segment, exits, reached, reached, rounds)
    no_round_escapes(course, segment, exits, reached, rounds + 1)
  }
}

spec fn has_neighbors(
  found: Set<NodeNumber>,
  graph: Graph,
  nodes: Set<NodeNumber>,
  move: Move,
) -> Bool {
  every node in nodes {
    every other in graph.neighbors_of(node, move) { found.has(other) }
  }
}

proof fn link_leads_back(
  graph: Graph,
  step: Step,
  nodes: Set<NodeNumber>,
  before: Set<NodeNumber>,
  path: LinkPath,
  at: Int,
) {
  require path.is_in(graph), step.describes(graph, path, at), is_among(nodes, graph, path, at + 1)
  require every move in step.moves { has_neighbors(before, graph, nodes, graph.reversed(move)) }

  claim is_among(before, graph, path, at)

  if step.moves.first_where(move => graph.canonical(move) == path.moves[at]) is some(taken)
      and graph.number_of(path.nodes[at]) is some(from)
      and graph.number_of(path.nodes[at + 1]) is some(to) {
    prove graph.joins(path.nodes[at + 1], graph.reversed(taken), path.nodes[at])
    prove graph.neighbors_of(to, graph.reversed(taken)).has(from)
  }
}

// A path that leaves a segment at one of its exits was among its entries before each round.
proof fn segment_is_covered(
  course: Course,
  pattern: Pattern,
  end: NodeNumber,
  index: Int,
  exits: Set<NodeNumber>,
  entries: Set<NodeNumber>,
  both: Set<NodeNumber>,
) {
  require 0 <= index < pattern.segments.size

  spec segment = pattern.segments[index]

  require course.has_gone_back(segment, exits, entries, segment.most)
  require every node: NodeNumber { both.has(node) == (exits.has(node) or entries.has(node)) }
  require every path: LinkPath {
    every repeats: List<Size> {
      if course.is_sought(pattern, end, path, repeats) {
        is_among(exits, course.graph, path, links_before(pattern.segments, repeats, index + 1))
      }
    }
  }

  claim every path: LinkPath {
    every repeats: List<Size> {
      if course.is_sought(pattern, end, path, repeats) {
        has_rounds(
          both,
          course.graph,
          path,
          segment,
          links_before(pattern.segments, repeats, index),
          repeats[index],
        )
          and is_among(
            if segment.least == 0 { both } else { entries },
            course.graph,
            path,
            links_before(pattern.segments, repeats, index),
          )
      }
    }
  } by {
    rounds_are_entries(
      course,
      segment,
      exits,
      entries,
      path,
      links_before(pattern.segments, repeats, index),
      repeats[index],
    )
  }
}

proof fn rounds_are_entries(
  course: Course,
  segment: Segment,
  exits: Set<NodeNumber>,
  entries: Set<NodeNumber>,
  path: LinkPath,
  at: Int,
  rounds: Int,
) {
  require course.has_gone_back(segment, exits, entries, segment.most)
  require course.leads_to(segment, exits, path, at, rounds), 0 <= at, 0 <= rounds <= segment.most

  claim rounds == 0 or is_among(entries, course.graph, path, at)
  claim every round in 0..rounds {
    is_among(entries, course.graph, path, at + segment.links(round))
  } by {
    later_rounds(segment, course.graph, path, at, rounds, round)
  }
}

// What an approach says of a path that it has, after so many rounds of one segment.
pub proof fn round_is_kept(
  approach: Approach,
  graph: Graph,
  pattern: Pattern,
  path: LinkPath,
  repeats: [Size],
  index: Size,
  round: Int,
) {
  require approach.has_path(graph, pattern, path, repeats), path.is_simple()
  require index < pattern.segments.size, 0 <= round <= repeats[index]

  spec segment = pattern.segments[index]
  spec first = links_before(pattern.segments, repeats, index)

  claim path.nodes.get(first + segment.links(round)) is some(id)
    and graph.number_of(id) is some(node)
    and approach.has(index, node)
  claim repeats[index] < approach.count(index)

  pigeonhole(
    range_list(0, repeats[index] + 1),
    done => graph.number_of(path.nodes.get(first + segment.links(done)) else "") else 0,
    approach.by_segment[index].keys(),
  )
}
