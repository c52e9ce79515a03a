// Reasons about the paths that could exist in any graph, from what a pattern says of them.
//
// `mutual` has the kinds of link that hold both ways in those graphs. A sketch only has them
// forward, in its moves and in its facts.

import ./condition { Condition, Feature }
import ./graph { Move, Value }

// The steps of work that are left. Some questions about sketches take exponentially many.
pub data Budget { left: Int }

pub data OverBudget {}

pub fn Budget.spend(edit self, steps: Int) {
  if steps > @left { fail OverBudget {} }
  @left -= steps
}

// Whether a condition holds of the node at a position in a path.
pub data Fact { at: Size, condition: Condition, holds: Bool = true }

// The paths of one length that take one of `moves[i]` as link i, and of which the facts are true.
pub data Sketch { moves: List<List<Move>>, facts: List<Fact> }

// Whether any graph has such a path.
pub fn Sketch.is_possible(self, mutual: Set<Text>, edit budget: Budget) -> Bool {
  budget.spend(1 + @moves.size + @facts.size)
  if not @has_possible_links(mutual) { return false }
  for facts in related_groups(@facts) {
    if not has_possible_attributes(facts, edit budget) { return false }
  }

  true
}

// Whether each of its paths, in any graph, is also one of the covers'. They're borrowed, since the
// same ones are offered for many sketches.
pub fn Sketch.is_covered_by(
  self,
  covers: [read Sketch],
  mutual: Set<Text>,
  edit budget: Budget,
) -> Bool {
  // Each piece is a part of the sketch that's outside so many of the covers.
  var pieces: List<(Sketch, Size)> = [(self, 0)]
  while pieces.pop() is some((piece, done)) {
    if not piece.is_possible(mutual, edit budget) { continue }
    cover = covers.get(done) else return false
    for part in piece.outside(cover, edit budget) { pieces.push((part, done + 1)) }
  }

  true
}

pub fn borrowed(sketches: [Sketch]) -> List<read Sketch> { sketches.map(sketch => sketch) }

// Returns the paths that aren't the cover's, divided by the first way in which they aren't.
fn Sketch.outside(self, cover: Sketch, edit budget: Budget) -> List<Sketch> {
  if cover.moves.size != @moves.size { return [self] }

  var inside = copy self, parts = List<Sketch>()
  for at, allowed in cover.moves {
    if @moves[at].all(move => allowed.has(move)) { continue }
    if not @moves[at].any(move => allowed.has(move)) { return [self] }

    budget.spend(@moves.size + @facts.size)
    var part = copy inside
    part.moves[at].retain(move => not allowed.has(move))
    parts.push(part)
    inside.moves[at].retain(move => allowed.has(move))
  }

  for fact in cover.facts {
    budget.spend(@moves.size + inside.facts.size)
    if inside.facts.has(fact) { continue }
    parts.push(Sketch { ..inside, facts: inside.facts + [Fact { ..fact, holds: not fact.holds }] })
    inside.facts.push(fact)
  }

  parts
}

// A node can have any links, except that it has those of the path.
fn Sketch.has_possible_links(self, mutual: Set<Text>) -> Bool {
  var is_linked = Map<(Size, Move), Bool>()
  for fact in @facts {
    some((:link(move), is_there)) = fact.presence() else continue
    if is_linked.get_or_insert((fact.at, move), is_there) != is_there { return false }
  }

  for at, moves in @moves {
    has_way = moves.any(move => {
      back = Move { ..move, is_backward: not move.is_backward and not mutual.has(move.kind) }
      is_linked.get((at, move)) != false and is_linked.get((at + 1, back)) != false
    })

    if not has_way { return false }
  }

  true
}

// Returns the feature that a fact is about, and whether it's there, unless it's a comparison.
fn Fact.presence(self) -> (Feature, Bool)? {
  match @condition {
    :has(feature) => (feature, @holds)
    :lacks(feature) => (feature, not @holds)
    :compare(_, _, _) => none
  }
}

fn Fact.attribute(self) -> Text? {
  match @condition {
    :has(:attribute(name)) | :lacks(:attribute(name)) | :compare(name, _, _) => name
    :has(:link(_)) | :lacks(:link(_)) => none
  }
}

fn Fact.start_attribute(self) -> Text? {
  if @condition is :compare(_, _, :of_start(name)) { name } else { none }
}

// Divides the facts about attributes into groups that have no bearing on each other.
fn related_groups(facts: [Fact]) -> List<List<Fact>> {
  var group_of = Map<Text, Text>()
  for fact in facts {
    name = fact.attribute() else continue
    own = copy group_of.get_or_insert(name, name)
    other_name = fact.start_attribute() else continue
    other = copy group_of.get_or_insert(other_name, other_name)
    for _, edit group in group_of {
      if group == other { group = own }
    }
  }

  about_attributes = facts.filter(fact => fact.attribute() is not none)
  about_attributes.group_by(fact => fact.attribute().map(name => group_of[name])).values()
}

// Once the start's attributes are chosen, each other attribute can be chosen by itself.
fn has_possible_attributes(facts: [Fact], edit budget: Budget) -> Bool {
  start_names = Set.of(facts.filter_map(fact => fact.start_attribute()))
  values = values_to_try(facts, start_names.size, edit budget)

  var starts: List<Map<Text, Value?>> = [Map()]
  for name in start_names {
    budget.spend(starts.size * values.size * start_names.size)
    starts = starts.flat_map(start => values.map(value => {
      var longer = copy start
      longer[name] = value
      longer
    }))
  }

  by_attribute = facts.group_by(fact => (fact.at, fact.attribute()))
  for start in starts {
    budget.spend(facts.size * values.size)
    is_possible = by_attribute.all(((at, name), own) => {
      if at == 0 and name is some(chosen) and start.has(chosen) {
        return are_true(own, start[chosen], start)
      }

      values.any(value => are_true(own, value, start))
    })

    if is_possible { return true }
  }

  false
}

// If any values make the facts true, then the least that are in the same order do. Each of those
// is a few steps above a constant or the least value of its type: a step for each of the start's
// attributes, one for the gap below each, and one to pass the last.
fn values_to_try(facts: [Fact], start_count: Size, edit budget: Budget) -> List<Value?> {
  var bases = Set.of([Value.number(Int.min_value()), :text("")])
  for fact in facts {
    if fact.condition is :compare(_, _, :constant(value)) { bases.add(value) }
  }

  steps = 2 * start_count + 1
  budget.spend(bases.size * (steps + 1))
  var values: List<Value?> = [none]
  for base in bases {
    for step in 0..=steps {
      match base {
        :number(number) => if number.checked_add(step) is some(next) { values.push(:number(next)) }
        :text(text) => values.push(:text(text + "\u{0}".repeat(step)))
      }
    }
  }

  values
}

// Whether the facts about an attribute are true when it has this value.
fn are_true(facts: [Fact], value: Value?, start: Map<Text, Value?>) -> Bool {
  facts.all(
    fact => fact.holds == match fact.condition {
      :has(_) => value is not none
      :lacks(_) => value is none
      :compare(_, comparison, :constant(other)) =>
        value is some(own) and comparison.holds(own, other)
      :compare(_, comparison, :of_start(name)) =>
        value is some(own) and start[name] is some(other) and comparison.holds(own, other)
    }
  )
}
