// Reasons about the paths that could exist in any graph, from what a pattern says of them.
//
// `mutual` has the kinds of link that hold both ways in those graphs. A sketch only has them
// forward, in its moves and in its facts.

import ./attributes { has_possible_attributes }
import ./budget { Budget }
import ./fact { Fact }
import ./graph { Move }

// The paths of one length that take one of `moves[i]` as link i, and of which the facts are true.
pub data Sketch { moves: List<List<Move>>, facts: List<Fact> }

// Whether any graph has such a path.
pub fn Sketch.is_possible(self, mutual: Set<Text>, edit budget: Budget) -> Bool {
  budget.spend(1 + @moves.size + @facts.size)
  @has_possible_links(mutual) and has_possible_attributes(@facts, edit budget)
}

// Whether each of its paths, in any graph, is also one of the covers'. They're borrowed, since the
// same ones are offered for many sketches.
pub fn Sketch.is_covered_by(
  self,
  covers: [read Sketch],
  mutual: Set<Text>,
  edit budget: Budget,
) -> Bool {
  // Each piece is a part of the sketch that's outside so many of the covers.
  var pieces: List<(Sketch, Size)> = [(self, 0)]
  while pieces.pop() is some((piece, done)) {
    if not piece.is_possible(mutual, edit budget) { continue }
    cover = covers.get(done) else return false
    for part in piece.outside(cover, edit budget) { pieces.push((part, done + 1)) }
  }

  true
}

pub fn borrowed(sketches: [Sketch]) -> List<read Sketch> { sketches.map(sketch => sketch) }

// Returns the paths that aren't the cover's, divided by the first way in which they aren't.
fn Sketch.outside(self, cover: Sketch, edit budget: Budget) -> List<Sketch> {
  if cover.moves.size != @moves.size { return [self] }

  var inside = copy self, parts = List<Sketch>()
  for at, allowed in cover.moves {
    if @moves[at].all(move => allowed.has(move)) { continue }
    if not @moves[at].any(move => allowed.has(move)) { return [self] }

    budget.spend(@moves.size + @facts.size)
    var part = copy inside
    part.moves[at].retain(move => not allowed.has(move))
    parts.push(part)
    inside.moves[at].retain(move => allowed.has(move))
  }

  for fact in cover.facts {
    budget.spend(@moves.size + inside.facts.size)
    if inside.facts.has(fact) { continue }
    parts.push(Sketch { ..inside, facts: inside.facts + [Fact { ..fact, holds: not fact.holds }] })
    inside.facts.push(fact)
  }

  parts
}

// A node can have any links, except that it has those of the path.
fn Sketch.has_possible_links(self, mutual: Set<Text>) -> Bool {
  var is_linked = Map<(Size, Move), Bool>()
  for fact in @facts {
    some((:link(move), is_there)) = fact.presence() else continue
    if is_linked.get_or_insert((fact.at, move), is_there) != is_there { return false }
  }

  for at, moves in @moves {
    has_way = moves.any(move => {
      back = Move { ..move, is_backward: not move.is_backward and not mutual.has(move.kind) }
      is_linked.get((at, move)) != false and is_linked.get((at + 1, back)) != false
    })

    if not has_way { return false }
  }

  true
}
