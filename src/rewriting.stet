// Writes a pattern in other ways that fit the same paths.

import ./condition { Condition }
import ./pattern { Pattern, Segment, Step, most_links }
import ./rule { Rule }

// These go by the tests as they're written, and leave it to marks to reason about them.
pub fn has_tests(known: [Condition], wanted: [Condition]) -> Bool {
  wanted.all(condition => known.has(condition))
}

pub fn is_step_within(specific: Step, general: Step) -> Bool {
  specific.moves.all(move => general.moves.has(move))
    and has_tests(specific.conditions, general.conditions)
}

fn is_same_step(one: Step, other: Step) -> Bool {
  is_step_within(one, other) and is_step_within(other, one)
}

pub fn is_fixed(segment: Segment) -> Bool { segment.least == segment.most }

// Returns each step of a segment that's repeated a fixed number of times, and at least once.
fn steps_of(segment: Segment) -> List<Step> {
  var steps = List.filled(segment.most, segment.steps).flatten()
  steps[steps.size - 1].conditions += segment.end_conditions
  steps
}

// Leaves out each segment that's repeated 0 times, and keeps the tests that come after it.
fn without_empty_segments(pattern: Pattern) -> Pattern {
  var kept = Pattern { start_conditions: copy pattern.start_conditions, segments: [] }
  for segment in pattern.segments {
    if segment.most > 0 {
      kept.segments.push(segment)
    } else if edit kept.segments.last() is some(last) {
      last.end_conditions += segment.end_conditions
    } else {
      kept.start_conditions += segment.end_conditions
    }
  }

  kept
}

// Gives each step a segment of its own, in each fixed repeat of one round or up to so many links.
pub fn unrolled(written: Pattern, links: Size) -> Pattern {
  pattern = without_empty_segments(written)
  segments = pattern.segments.flat_map(segment => {
    if not is_fixed(segment) or most_links([segment]) > max(links, segment.steps.size) {
      return [segment]
    }

    steps_of(segment).map(step => Segment { steps: [step] })
  })

  Pattern { ..pattern, segments }
}

// Rewrites a pattern with as few segments as it can, as `x{1..9}` for `x x{0..8}`. It may share
// counts with the `outer` segments.
//
// In `x{1..9} x y (x y){0..8}`, the lone `x` could go with either repeat. So there may be two ways,
// of which the first gives such a step to the group.
pub fn joinings(written: Pattern, outer: [Segment]) -> List<Pattern> {
  // A name only limits the paths if it's used twice, for a count that can vary.
  all_segments = written.segments + outer
  var pattern = without_empty_segments(written)
  for edit segment in pattern.segments {
    uses = all_segments.count(other => other.name == segment.name)
    if uses == 1 or is_fixed(segment) { segment.name = none }
  }

  var groups_first = copy pattern, ways = List<Pattern>()
  while take_in_round(edit groups_first.segments, 2) {}
  for way in take [groups_first, pattern] {
    var segments = with_neighbors_joined(way.segments)
    while take_in_round(edit segments, 1) { segments = with_neighbors_joined(segments) }
    ways.push_unique(Pattern { ..way, segments })
  }

  ways
}

// Returns the rule with each of its patterns joined.
pub fn all_joined(take rule: Rule) -> Rule {
  for edit absence in rule.absences {
    absence.pattern = joinings(absence.pattern, rule.pattern.segments)[0]
  }

  counted = rule.absences.flat_map(absence => absence.pattern.segments)
  rule.pattern = joinings(rule.pattern, counted)[0]
  rule
}

fn with_neighbors_joined(written: [Segment]) -> List<Segment> {
  // Going backward keeps the `x[has a]` of `x{0..9} x[has a] x[has a]{0..9}` with those like it.
  var segments = List<Segment>()
  for segment in reverse written {
    if edit segments.last() is some(next) and as_one(segment, next) is some(both) {
      next = both
    } else {
      segments.push(segment)
    }
  }

  segments.reversed()
}

// Returns a segment that fits the same paths as one followed by the other, if they're alike enough.
fn as_one(first: Segment, take second: Segment) -> Segment? {
  if first.name is not none or second.name is not none { return none }
  if not first.end_conditions.is_empty() { return none }

  // The last step of a segment that isn't repeated may test more, since it's at the end.
  if second.least == 1 and second.most == 1 {
    shared = first.steps[first.steps.size - 1].conditions
    edit step = second.steps[second.steps.size - 1]
    second.end_conditions += step.conditions
    if not has_tests(second.end_conditions, shared) { return none }
    second.end_conditions.retain(condition => not shared.has(condition))
    step.conditions = shared
  }

  // One's round may be several of the other's, as in `(x x){1..9} x{0..1}`, if no count is skipped.
  (short, long) = if first.steps.size <= second.steps.size {
    (first, second)
  } else {
    (second, first)
  }

  times = long.steps.size / short.steps.size
  if long.steps.size % short.steps.size != 0 { return none }
  if not is_fixed(long) and short.most - short.least < times - 1 { return none }
  for at, step in long.steps {
    if not is_same_step(step, short.steps[at % short.steps.size]) { return none }
  }

  most = try Size.of(short.most + i128(times) * long.most)
  Segment { ..second, steps: short.steps, least: short.least + times * long.least, most }
}

// Joins a repeat to one more round that's written out beside it or around it, as in
// `x y (x y){0..8}` and `x (y x){0..8} y`. Returns false if there's no such round.
fn take_in_round(edit segments: List<Segment>, fewest_steps: Size) -> Bool {
  for at in reverse 0..segments.size {
    size = segments[at].steps.size
    if size < fewest_steps { continue }
    for first in max(at - size, 0)..=at {
      for last in at..min(at + size - (at - first) + 1, segments.size) {
        whole = around(segments[first..at], segments[at], segments[at + 1..last + 1]) else continue
        segments.remove_range(first + 1, last + 1)
        segments[first] = whole
        return true
      }
    }
  }

  false
}

// Returns the three as one segment, if those before and after the repeat make up one of its rounds.
fn around(before: [Segment], repeat: Segment, after: [Segment]) -> Segment? {
  if most_links(before) + most_links(after) != repeat.steps.size { return none }
  if not (before + after).all(is_fixed) { return none }

  round = Segment { steps: (before + after).flat_map(steps_of) }
  if after.is_empty() { return as_one(round, repeat) }
  cut = Size(most_links(after))
  as_one(Segment { ..repeat, steps: repeat.steps[cut..] + repeat.steps[..cut] }, round)
}
