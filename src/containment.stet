// Says whether one rule fits every path that another does, however they're written, in any graph
// that has the given mutual kinds. The rules have no ^ on those.
//
// It writes each pattern out for every choice of its repeats. The shortest come first, so rules
// that differ are usually told apart at once.

import ./alignment { is_pattern_within }
import ./budget { Budget }
import ./fact { Fact }
import ./pattern { Pattern, fewest_links, most_links }
import ./rule { Absence, Rule }
import ./sketch { Sketch, borrowed }

// A rule with one choice of its repeats. The absences have its counts in them.
data Reading { sketch: Sketch, absences: List<Absence> }

// The answer is exact if `general` has no absences. Otherwise it may be a false no.
pub fn is_within(specific: Rule, general: Rule, mutual: Set<Text>, edit budget: Budget) -> Bool {
  (shortest, longest) = length_bounds(specific.pattern)
  for length in shortest..=longest {
    if not Paths(specific, length, edit budget).are_within(general, mutual, edit budget) {
      return false
    }
  }

  true
}

// The paths of one length that a rule fits.
pub type Paths { length: Size, readings: List<Reading> }

fn Paths.new(rule: Rule, length: Size, edit budget: Budget) -> Paths {
  Paths { length, readings: readings(rule, length, edit budget) }
}

pub fn shortest_paths(rule: Rule, edit budget: Budget) -> Paths {
  Paths(rule, length_bounds(rule.pattern).0, edit budget)
}

pub fn Paths.are_within(self, general: Rule, mutual: Set<Text>, edit budget: Budget) -> Bool {
  general_readings = readings(general, @length, edit budget)
  for reading in @readings {
    // A path that fits a plain `unless` rules itself out, so the general rule needn't fit it.
    ruled_out = reading.ruled_out(@length, false, edit budget)
    var covers = borrowed(ruled_out)
    budget.spend(general_readings.size)
    for other in general_readings {
      if other.absences.all(absence => reading.rules_out(absence, mutual, edit budget)) {
        covers.push(other.sketch)
      }
    }

    if not reading.sketch.is_covered_by(covers, mutual, edit budget) { return false }
  }

  true
}

// Whether a path that the absence forbids could never be there along with this reading.
fn Reading.rules_out(self, absence: Absence, mutual: Set<Text>, edit budget: Budget) -> Bool {
  budget.spend(1)
  has_it = @absences.any(own => {
    (absence.spares_own_path or not own.spares_own_path)
      and is_pattern_within(absence.pattern, own.pattern, edit budget)
  })

  if has_it { return true }

  (shortest, longest) = length_bounds(absence.pattern)
  for length in shortest..=longest {
    for rival in take sketches(absence.pattern, length, edit budget) {
      if not absence.spares_own_path
          and @as_own(rival) is some(own)
          and not @forbids(own, false, mutual, edit budget) {
        return false
      }

      if @as_another(rival) is some(another) and not @forbids(another, true, mutual, edit budget) {
        return false
      }
    }
  }

  true
}

// Whether the reading's own absences forbid each of a rival's paths.
fn Reading.forbids(
  self,
  rival: Sketch,
  is_another: Bool,
  mutual: Set<Text>,
  edit budget: Budget,
) -> Bool {
  ruled_out = @ruled_out(rival.moves.size, is_another, edit budget)
  rival.is_covered_by(borrowed(ruled_out), mutual, edit budget)
}

// Returns the paths of a length that can't be there. More can't if they aren't the supporting path.
fn Reading.ruled_out(self, length: Size, is_another: Bool, edit budget: Budget) -> List<Sketch> {
  @absences
    .filter(absence => is_another or not absence.spares_own_path)
    .flat_map(absence => sketches(absence.pattern, length, edit budget))
}

// Returns a rival's paths that may be the supporting one.
fn Reading.as_own(self, rival: Sketch) -> Sketch? {
  if rival.moves.size != @sketch.moves.size { return none }
  var both = Sketch { moves: rival.moves, facts: rival.facts + @sketch.facts }
  for at, edit moves in both.moves { moves.retain(move => @sketch.moves[at].has(move)) }

  both
}

// Returns a rival's paths that may be there beside the supporting one, between the same two nodes.
fn Reading.as_another(self, take rival: Sketch) -> Sketch? {
  // A node has only one path to itself, and no other path has no links.
  if rival.moves.is_empty() or @sketch.moves.is_empty() { return none }

  // Two nodes have only one link of a kind and direction.
  if @sketch.moves is [[own]] and rival.moves.size == 1 {
    rival.moves[0].retain(move => move != own)
  }

  for fact in @sketch.facts {
    if fact.at == 0 { rival.facts.push(fact) }
    if fact.at == @sketch.moves.size { rival.facts.push(Fact { ..fact, at: rival.moves.size }) }
  }

  rival
}

// Either is cut down to the largest Size, which is far more links than any budget allows.
fn length_bounds(pattern: Pattern) -> (Size, Size) {
  largest: i128 = 1 << 56
  (
    Size(min(fewest_links(pattern.segments), largest)),
    Size(min(most_links(pattern.segments), largest)),
  )
}

// A path of one link has a reading for each of its moves, so that `as_another` knows which it is.
fn readings(rule: Rule, length: Size, edit budget: Budget) -> List<Reading> {
  repeats_for(rule.pattern, length, edit budget).flat_map(repeats => {
    whole = Reading {
      sketch: written_out(rule.pattern, repeats, edit budget),
      absences: rule.absences.map(absence => Absence {
        ..absence,
        pattern: rule.forbidden(absence, repeats),
      }),
    }

    [moves] = whole.sketch.moves else return [whole]
    moves.map(move => Reading { ..whole, sketch: Sketch { ..whole.sketch, moves: [[move]] } })
  })
}

fn sketches(pattern: Pattern, length: Size, edit budget: Budget) -> List<Sketch> {
  repeats_for(pattern, length, edit budget)
    .map(repeats => written_out(pattern, repeats, edit budget))
}

// Returns each choice of repeats that makes a path of this many links.
fn repeats_for(pattern: Pattern, length: Size, edit budget: Budget) -> List<List<Size>> {
  budget.spend(1 + length)
  var partial: List<(List<Size>, Int)> = [([], length)]
  for index, segment in pattern.segments {
    later_links = Int(min(most_links(pattern.segments[index + 1..]), length))
    var longer = List<(List<Size>, Int)>()
    for (repeats, left) in partial {
      tied_count = pattern.tied_to(index).map(earlier => repeats[earlier])
      least = max(tied_count else segment.least, (left - later_links).ceil_div(segment.steps.size))
      most = min(tied_count else segment.most, left / segment.steps.size)
      for count in least..most + 1 {
        budget.spend(pattern.segments.size)
        longer.push((repeats + [Size(count)], left - count * segment.steps.size))
      }
    }

    partial = longer
  }

  partial.filter_map(((repeats, left)) => if left == 0 { repeats } else { none })
}

fn written_out(pattern: Pattern, repeats: [Size], edit budget: Budget) -> Sketch {
  var sketch = Sketch {
    moves: [],
    facts: pattern.start_conditions.map(condition => Fact { at: 0, condition }),
  }

  for index, segment in pattern.segments {
    for _ in 0..repeats[index] {
      for step in segment.steps {
        budget.spend(step.moves.size + step.conditions.size)
        sketch.moves.push(step.moves)
        sketch.facts += step.conditions.map(condition => Fact { at: sketch.moves.size, condition })
      }
    }

    sketch.facts += segment.end_conditions.map(condition => Fact {
      at: sketch.moves.size,
      condition,
    })
  }

  sketch
}
