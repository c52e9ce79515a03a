// Works back from one end, to find the nodes from which a pattern may still get there.
//
// It only notes whether a node is reached, and not by how many links, so a huge bound costs it one
// pass. It may keep a node that's no use, but never leaves out one that a path needs.

import ./avoided { Avoided }
import ./condition { all_hold }
import ./graph { Graph, Move, NodeNumber }
import ./pattern { Pattern, Segment, Step }

// For each segment, the nodes that a path may be at before, between or after its rounds.
pub type Approach { by_segment: List<Set<NodeNumber>> }

// What every path that's sought has in common, apart from its pattern and its end.
data Course { graph: read Graph, avoided: read Avoided, start: NodeNumber }

pub fn Approach.new(
  graph: Graph,
  pattern: Pattern,
  avoided: Avoided,
  start: NodeNumber,
  end: NodeNumber,
) -> Approach {
  course = Course { graph, avoided, start }
  var by_segment = List.filled(pattern.segments.size, Set<NodeNumber>()), exits = Set.of([end])
  for index, segment in reverse pattern.segments {
    exits.retain(
      node => all_hold(segment.end_conditions, graph, graph.id_of(start), graph.id_of(node))
    )
    entries = course.before_rounds(segment, exits)
    by_segment[index] = exits.union(entries)
    exits = if segment.least == 0 { by_segment[index] } else { entries }
  }

  Approach { by_segment }
}

pub fn Approach.has(self, segment: Size, node: NodeNumber) -> Bool {
  @by_segment[segment].has(node)
}

// A path is at a different node after each round, so it makes fewer rounds than this.
pub fn Approach.count(self, segment: Size) -> Size { @by_segment[segment].size }

// Returns the nodes from which one or more rounds of a segment lead to any of these.
fn Course.before_rounds(self, segment: Segment, exits: Set<NodeNumber>) -> Set<NodeNumber> {
  var reached = Set<NodeNumber>(), newest = copy exits, rounds: Size = 0
  while rounds < segment.most and not newest.is_empty() {
    for step in reverse segment.steps { newest = @before_step(step, newest) }
    newest.retain(node => not reached.has(node))
    reached.add_all(newest)
    rounds += 1
  }

  reached
}

fn Course.before_step(self, step: Step, nodes: Set<NodeNumber>) -> Set<NodeNumber> {
  back =
    step.moves.map(move => @graph.canonical(Move { ..move, is_backward: not move.is_backward }))
  var before = Set<NodeNumber>()
  for node in nodes {
    if node == @start or @avoided.has(node) { continue }
    if not all_hold(step.conditions, @graph, @graph.id_of(@start), @graph.id_of(node)) { continue }
    for move in back { before.extend(@graph.neighbors_of(node, move)) }
  }

  before
}
