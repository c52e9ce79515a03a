// Works back from one end, to find the nodes from which a pattern may still get there.
//
// It only notes whether a node is reached, and not by how many links, so a huge bound costs it one
// pass. It may keep a node that's no use, but never leaves out one that a path needs.
//
// It's the second step in noticing a cut-off end, which search_dead_ends.stet describes.

part approach_proofs

import ./condition { Condition, all_hold, passes_all }
import ./graph { Graph, Move, NodeNumber }
import ./link_path { LinkPath }
import ./pattern { Pattern, Segment, Step, later_rounds, links_before, takes_steps }
import ./region { Region }

// For each segment, the nodes that a path may be at before, between or after its rounds.
pub type Approach { by_segment: List<Set<NodeNumber>> }

// What every path that's sought has in common, apart from its pattern and its end.
data Course { graph: read Graph, region: read Region, start: NodeNumber }

pub fn Approach.new(
  graph: Graph,
  pattern: Pattern,
  region: Region,
  start: NodeNumber,
  end: NodeNumber,
) -> Approach {
  claim every path: LinkPath {
    every repeats: List<Size> {
      if (Course { graph, region, start }).is_sought(pattern, end, path, repeats) {
        result.has_path(graph, pattern, path, repeats)
      }
    }
  }

  course = Course { graph, region, start }
  var by_segment = List.filled(pattern.segments.size, Set<NodeNumber>())

  // Where a path may be when it has left the segment.
  var next = Set.of([end])
  for index, segment in reverse pattern.segments {
    invariant every path: LinkPath {
      every repeats: List<Size> {
        if course.is_sought(pattern, end, path, repeats) {
          is_among(next, graph, path, links_before(pattern.segments, repeats, index))
            and every done in index..pattern.segments.size {
              has_rounds(
                by_segment[done],
                graph,
                path,
                pattern.segments[done],
                links_before(pattern.segments, repeats, done),
                repeats[done],
              )
            }
        }
      }
    }

    exits = course.meeting(segment.end_conditions, next)
    entries = course.before_rounds(segment, exits)
    by_segment[index] = entries.union(exits)
    proof segment_is_covered(course, pattern, end, index, exits, entries, by_segment[index])
    next = if segment.least == 0 { by_segment[index] } else { entries }
  }

  Approach { by_segment }
}

pub fn Approach.has(self, segment: Size, node: NodeNumber) -> Bool {
  @by_segment[segment].has(node)
}

// A path is at a different node after each round, so it makes fewer rounds than this.
pub fn Approach.count(self, segment: Size) -> Size { @by_segment[segment].size }

fn Course.meeting(self, conditions: [Condition], nodes: Set<NodeNumber>) -> Set<NodeNumber> {
  claim every path: LinkPath {
    every at in 0..path.nodes.size {
      if @has_path(path)
          and is_among(nodes, @graph, path, at)
          and passes_all(conditions, @graph, path.nodes[0], path.nodes[at]) {
        is_among(result, @graph, path, at)
      }
    }
  }

  nodes.filter(node => all_hold(conditions, @graph, @graph.id_of(@start), @graph.id_of(node)))
}

// Returns the nodes from which one or more rounds of a segment lead to any of these.
fn Course.before_rounds(self, segment: Segment, exits: Set<NodeNumber>) -> Set<NodeNumber> {
  claim @has_gone_back(segment, exits, result, segment.most)

  var reached = Set<NodeNumber>(), newest = copy exits, rounds: Size = 0
  while rounds < segment.most and not newest.is_empty() {
    invariant @has_gone_back(segment, exits, reached, rounds)
    invariant @is_closed(segment.steps, exits, reached, newest)

    spec earlier = reached
    newest = @before_steps(segment.steps, newest)
    spec found = newest
    newest = newest.difference(reached)
    reached.add_all(newest)
    prove every node: NodeNumber { reached.has(node) == (earlier.has(node) or found.has(node)) }
    proof one_more_round(self, segment, exits, earlier, reached, rounds)
    rounds += 1
  }

  prove if newest.is_empty() { @has_gone_back(segment, exits, reached, segment.most) } by {
    no_round_escapes(self, segment, exits, reached, rounds)
  }

  reached
}

fn Course.before_steps(self, steps: [Step], take nodes: Set<NodeNumber>) -> Set<NodeNumber> {
  claim every path: LinkPath {
    every at in 0..path.nodes.size {
      if @takes(steps, path, at) and is_among(old nodes, @graph, path, at + steps.size) {
        is_among(result, @graph, path, at)
      }
    }
  }

  for step in reverse steps { nodes = @before_step(step, nodes) }

  nodes
}

fn Course.before_step(self, step: Step, nodes: Set<NodeNumber>) -> Set<NodeNumber> {
  claim every path: LinkPath {
    every at in 0..path.moves.size {
      if @has_path(path)
          and step.describes(@graph, path, at)
          and is_among(nodes, @graph, path, at + 1) {
        is_among(result, @graph, path, at)
      }
    }
  }

  entered = @enterable(@meeting(step.conditions, nodes))
  var before = Set<NodeNumber>()
  for move in step.moves {
    add_neighbors(edit before, @graph, entered, @graph.reversed(move))
  }

  prove every path: LinkPath {
    every at in 0..path.moves.size {
      if @has_path(path)
          and step.describes(@graph, path, at)
          and is_among(nodes, @graph, path, at + 1) {
        is_among(before, @graph, path, at)
      }
    }
  } by {
    prove is_among(entered, @graph, path, at + 1)
    link_leads_back(@graph, step, entered, before, path, at)
  }

  before
}

// No path leaves the region, or goes back to its start.
fn Course.enterable(self, nodes: Set<NodeNumber>) -> Set<NodeNumber> {
  claim every path: LinkPath {
    every at in 1..path.nodes.size {
      if @has_path(path) and is_among(nodes, @graph, path, at) {
        is_among(result, @graph, path, at)
      }
    }
  }

  nodes.filter(node => node != @start and @region.has(node))
}

fn add_neighbors(edit found: Set<NodeNumber>, graph: Graph, nodes: Set<NodeNumber>, move: Move) {
  claim has_neighbors(found, graph, nodes, move) and every node in old found { found.has(node) }

  for node in nodes { found.extend(graph.neighbors_of(node, move)) }
}
