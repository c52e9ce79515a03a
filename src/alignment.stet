// Compares two rules part by part, which takes no longer for large bounds.

import ./condition { Condition }
import ./pattern { Pattern, Segment, Step, fewest_links, most_links }
import ./rule { Absence, Rule }
import ./sketch { Budget }

// It's right when it says yes, but it often says no wrongly.
pub fn lines_up(specific: Rule, general: Rule, steps: Int) -> Bool {
  var budget = Budget { left: steps }
  {
    alignments(specific.pattern, joined(general.pattern, general), edit budget).any(alignment => {
      general.absences.all(absence => keeps_absence(specific, absence, alignment, edit budget))
    })
  } catch _ {
    false
  }
}

// Rewrites one of a rule's patterns with as few segments as it can, as `x{1..9}` for `x x{0..8}`,
// since a run of segments can line up with one, but one can't line up with a run.
fn joined(pattern: Pattern, rule: Rule) -> Pattern {
  all_segments = rule.pattern.segments + rule.absences.flat_map(absence => absence.pattern.segments)

  // Going backward keeps the `x[has a]` of `x{0..9} x[has a] x[has a]{0..9}` with those like it.
  var segments = List<Segment>()
  for written in reverse pattern.segments {
    // A name only limits the paths if it's used twice.
    is_tied = all_segments.count(other => other.name == written.name) > 1
    segment = Segment { ..written, name: if is_tied { written.name } else { none } }
    if edit segments.last() is some(next) and as_one(segment, next) is some(both) {
      next = both
    } else {
      segments.push(segment)
    }
  }

  Pattern { ..pattern, segments: segments.reversed() }
}

// Returns a segment that fits the same paths as one followed by the other, if they're alike enough.
fn as_one(first: Segment, take second: Segment) -> Segment? {
  if first.name is not none or second.name is not none { return none }
  if not first.end_conditions.is_empty() { return none }

  // The last step of a segment that isn't repeated may test more, since it's at the end.
  if second.least == 1 and second.most == 1 {
    shared = first.steps[first.steps.size - 1].conditions
    edit step = second.steps[second.steps.size - 1]
    if not shared.all(condition => step.conditions.has(condition)) { return none }
    second.end_conditions += step.conditions.filter(condition => not shared.has(condition))
    step.conditions = shared
  }

  if first.steps != second.steps { return none }
  most = try Size.of(first.most + second.most)
  Segment { ..second, least: first.least + second.least, most }
}

// How often a general segment is repeated, in terms of the specific pattern's counts.
type Amount = fixed(Size) | named(Text) | unknown

// A way for the general pattern's first segments to cover `covered` of the specific one's.
data Alignment { covered: Size, amounts: Map<Text, Amount> }

// Each general segment has to cover a run of the specific ones.
fn alignments(specific: Pattern, general: Pattern, edit budget: Budget) -> List<Alignment> {
  if not implies(specific.start_conditions, general.start_conditions) { return [] }

  var partial: List<Alignment> = [Alignment { covered: 0, amounts: Map() }]
  for segment in general.segments {
    var longer = List<Alignment>()
    for alignment in partial {
      for end in alignment.covered..=specific.segments.size {
        budget.spend(1)
        next = alignment.extended(segment, specific, end) else continue
        budget.spend(longer.size + next.amounts.size)
        longer.push_unique(next)
      }
    }

    partial = longer
  }

  partial.filter(alignment => alignment.covered == specific.segments.size)
}

fn Alignment.extended(self, general: Segment, specific: Pattern, end: Size) -> Alignment? {
  run = specific.segments[@covered..end]
  if not is_run_within(run, general) { return none }
  if not implies(conditions_after(specific, end), general.end_conditions) { return none }

  var amounts = @amounts
  if general.name is some(name) {
    amount = amount_of(run, general)
    if amounts.get(name) is some(tied) and (tied != amount or amount is :unknown) { return none }
    amounts[name] = amount
  }

  Alignment { covered: end, amounts }
}

fn is_run_within(run: [Segment], general: Segment) -> Bool {
  var at: Size = 0
  for segment in run {
    // However often it's repeated, a segment has to end at the same place in the general group.
    is_once = segment.least == 1 and segment.most == 1
    if not is_once and segment.steps.size % general.steps.size != 0 { return false }

    for step in segment.steps {
      if not is_step_within(step, general.steps[at]) { return false }
      at = (at + 1) % general.steps.size
    }
  }

  at == 0
    and fewest_links(run) >= fewest_links([general])
    and most_links(run) <= most_links([general])
}

fn is_step_within(specific: Step, general: Step) -> Bool {
  specific.moves.all(move => general.moves.has(move))
    and implies(specific.conditions, general.conditions)
}

// What's known of the node that a pattern's first `end` segments lead to.
fn conditions_after(pattern: Pattern, end: Size) -> List<Condition> {
  last = pattern.segments[..end].last() else return pattern.start_conditions
  if last.least == 0 { return last.end_conditions }
  last.end_conditions + last.steps[last.steps.size - 1].conditions
}

fn amount_of(run: [Segment], general: Segment) -> Amount {
  if run is [only] and only.steps.size == general.steps.size and only.name is some(name) {
    return :named(name)
  }

  if fewest_links(run) != most_links(run) { return :unknown }
  :fixed(Size(most_links(run) / general.steps.size))
}

// Whether one of the specific rule's absences forbids all that one of the general rule's does.
fn keeps_absence(
  specific: Rule,
  general: Absence,
  alignment: Alignment,
  edit budget: Budget,
) -> Bool {
  var wanted = general.pattern
  for edit segment in wanted.segments {
    name = segment.name else continue
    match alignment.amounts.get(name) {
      // This count is the absence's own, so it gets a name that none of the specific rule's can be.
      none => segment.name = "own {name}"
      some(:fixed(count)) => segment = Segment { ..segment, least: count, most: count, name: none }
      some(:named(own_name)) => {
        own = specific.pattern.segments.first_where(other => other.name == own_name)
          else panic("the name is from the specific pattern")
        segment = Segment { ..segment, least: own.least, most: own.most, name: own_name }
      }
      some(:unknown) => return false
    }
  }

  specific.absences.any(absence => {
    if absence.spares_own_path and not general.spares_own_path { return false }

    // Where the absence uses one of its rule's counts, the wanted pattern has to use it too.
    alignments(wanted, joined(absence.pattern, specific), edit budget).any(inner => {
      inner.amounts.all((name, amount) => {
        not specific.pattern.has_count(name) or amount == :named(name)
      })
    })
  })
}

// Marks have done the reasoning about tests.
fn implies(known: [Condition], wanted: [Condition]) -> Bool {
  wanted.all(condition => known.has(condition))
}
