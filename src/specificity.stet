// Says whether one rule narrows another.
//
// It only does if the other fits every path that it does, in any graph that has the given mutual
// kinds, so that it could never be given after the other. That's judged by what the patterns mean.
// If their bounds are too large for that, it's judged by lining up their segments, and where they
// don't line up, the answer is no.

import ./condition { Condition }
import ./containment { Paths, is_within, shortest_paths }
import ./direction { undirected }
import ./marks { marked }
import ./pattern { Pattern, Segment, Step, fewest_links, most_links }
import ./rule { Absence, Rule }
import ./sketch { Budget }

// The work that one question about two rules may take, so that no table is slow to read. It's
// about 10 ms.
const budget_steps = 400_000

// The work for a first look, which is enough to settle most questions.
const glance_steps = 20_000

// The rules have no ^ on a mutual kind.
pub fn narrows(specific: Rule, general: Rule, mutual: Set<Text>) -> Bool {
  if known_within(specific, general, mutual) != true { return false }

  // Of two rules that fit the same paths, the first stays first.
  if known_within(general, specific, mutual) is some(is_same) { return not is_same }
  (marked_specific, marked_general) = marked(specific, general)
  outlines(marked_specific) != outlines(marked_general)
}

// A rule as it is when every kind is mutual, which makes rules as alike as they can be. One thing
// works the other way: for a path `x`, `unless another ^x` rules out as much as `unless ^x` only if
// x isn't mutual. So `widened` lets off the supporting path in each absence.
pub type Likeness { shortest: Paths?, widened: Rule }

pub fn Likeness.new(written: Rule, all_kinds: Set<Text>) -> Likeness {
  var rule = undirected(written, all_kinds), budget = Budget { left: glance_steps }
  shortest: Paths? = shortest_paths(rule, edit budget) catch _ { none }
  for edit absence in rule.absences { absence.spares_own_path = true }
  Likeness { shortest, widened: rule }
}

// If this is false, so is `narrows`, whichever kinds are mutual.
pub fn Likeness.may_narrow(self, earlier: Likeness, all_kinds: Set<Text>) -> Bool {
  shortest = @shortest else return true
  var budget = Budget { left: glance_steps }
  shortest.are_within(earlier.widened, all_kinds, edit budget) catch _ { true }
}

// Returns none if it would take too long to tell. A query may have to ask, so rules with huge
// bounds are lined up before the whole budget is spent on them.
fn known_within(specific: Rule, general: Rule, mutual: Set<Text>) -> Bool? {
  // A look sets each test against each of the others.
  tests = test_count([specific, general])
  look = min(glance_steps + tests * tests, budget_steps)
  if try_within(specific, general, mutual, look) is some(answer) { return answer }

  (marked_specific, marked_general) = marked(specific, general)
  if lines_up(marked_specific, marked_general) { return true }
  if try_within(specific, general, mutual, budget_steps) is some(answer) { return answer }

  if test_count([marked_specific, marked_general]) >= tests { return none }
  if try_within(marked_specific, marked_general, mutual, budget_steps) == true {
    true
  } else {
    none
  }
}

fn test_count(take rules: List<Rule>) -> Size {
  var count: Size = 0
  for edit rule in rules { rule.edit_brackets((edit bracket) => count += bracket.size) }
  count
}

fn try_within(specific: Rule, general: Rule, mutual: Set<Text>, steps: Int) -> Bool? {
  var budget = Budget { left: steps }
  is_within(specific, general, mutual, edit budget) catch _ { none }
}

// This takes no longer for large bounds. It's right when it says yes, but it often says no wrongly.
fn lines_up(specific: Rule, general: Rule) -> Bool {
  var budget = Budget { left: budget_steps }
  {
    alignments(specific.pattern, joined(general.pattern, general), edit budget).any(alignment => {
      general.absences.all(absence => keeps_absence(specific, absence, alignment, edit budget))
    })
  } catch _ {
    false
  }
}

// Rewrites one of a rule's patterns with as few segments as it can, as `x{1..9}` for `x x{0..8}`,
// since a run of segments can line up with one, but one can't line up with a run.
fn joined(pattern: Pattern, rule: Rule) -> Pattern {
  all_segments = rule.pattern.segments + rule.absences.flat_map(absence => absence.pattern.segments)

  // Going backward keeps the `x[has a]` of `x{0..9} x[has a] x[has a]{0..9}` with those like it.
  var segments = List<Segment>()
  for written in reverse pattern.segments {
    // A name only limits the paths if it's used twice.
    is_tied = all_segments.count(other => other.name == written.name) > 1
    segment = Segment { ..written, name: if is_tied { written.name } else { none } }
    if edit segments.last() is some(next) and as_one(segment, next) is some(both) {
      next = both
    } else {
      segments.push(segment)
    }
  }

  Pattern { ..pattern, segments: segments.reversed() }
}

// Returns a segment that fits the same paths as one followed by the other, if they're alike enough.
fn as_one(first: Segment, take second: Segment) -> Segment? {
  if first.name is not none or second.name is not none { return none }
  if not first.end_conditions.is_empty() { return none }

  // The last step of a segment that isn't repeated may test more, since it's at the end.
  if second.least == 1 and second.most == 1 {
    shared = first.steps[first.steps.size - 1].conditions
    edit step = second.steps[second.steps.size - 1]
    if not shared.all(condition => step.conditions.has(condition)) { return none }
    second.end_conditions += step.conditions.filter(condition => not shared.has(condition))
    step.conditions = shared
  }

  if first.steps != second.steps { return none }
  most = try Size.of(first.most + second.most)
  Segment { ..second, least: first.least + second.least, most }
}

// How often a general segment is repeated, in terms of the specific pattern's counts.
type Amount = fixed(Size) | named(Text) | unknown

// A way for the general pattern's first segments to cover `covered` of the specific one's.
data Alignment { covered: Size, amounts: Map<Text, Amount> }

// Each general segment has to cover a run of the specific ones.
fn alignments(specific: Pattern, general: Pattern, edit budget: Budget) -> List<Alignment> {
  if not implies(specific.start_conditions, general.start_conditions) { return [] }

  var partial: List<Alignment> = [Alignment { covered: 0, amounts: Map() }]
  for segment in general.segments {
    var longer = List<Alignment>()
    for alignment in partial {
      for end in alignment.covered..=specific.segments.size {
        budget.spend(1)
        next = alignment.extended(segment, specific, end) else continue
        budget.spend(longer.size + next.amounts.size)
        longer.push_unique(next)
      }
    }

    partial = longer
  }

  partial.filter(alignment => alignment.covered == specific.segments.size)
}

fn Alignment.extended(self, general: Segment, specific: Pattern, end: Size) -> Alignment? {
  run = specific.segments[@covered..end]
  if not is_run_within(run, general) { return none }
  if not implies(conditions_after(specific, end), general.end_conditions) { return none }

  var amounts = @amounts
  if general.name is some(name) {
    amount = amount_of(run, general)
    if amounts.get(name) is some(tied) and (tied != amount or amount is :unknown) { return none }
    amounts[name] = amount
  }

  Alignment { covered: end, amounts }
}

fn is_run_within(run: [Segment], general: Segment) -> Bool {
  var at: Size = 0
  for segment in run {
    // However often it's repeated, a segment has to end at the same place in the general group.
    is_once = segment.least == 1 and segment.most == 1
    if not is_once and segment.steps.size % general.steps.size != 0 { return false }

    for step in segment.steps {
      if not is_step_within(step, general.steps[at]) { return false }
      at = (at + 1) % general.steps.size
    }
  }

  at == 0
    and fewest_links(run) >= fewest_links([general])
    and most_links(run) <= most_links([general])
}

fn is_step_within(specific: Step, general: Step) -> Bool {
  specific.moves.all(move => general.moves.has(move))
    and implies(specific.conditions, general.conditions)
}

// What's known of the node that a pattern's first `end` segments lead to.
fn conditions_after(pattern: Pattern, end: Size) -> List<Condition> {
  last = pattern.segments[..end].last() else return pattern.start_conditions
  if last.least == 0 { return last.end_conditions }
  last.end_conditions + last.steps[last.steps.size - 1].conditions
}

fn amount_of(run: [Segment], general: Segment) -> Amount {
  if run is [only] and only.steps.size == general.steps.size and only.name is some(name) {
    return :named(name)
  }

  if fewest_links(run) != most_links(run) { return :unknown }
  :fixed(Size(most_links(run) / general.steps.size))
}

// Whether one of the specific rule's absences forbids all that one of the general rule's does.
fn keeps_absence(
  specific: Rule,
  general: Absence,
  alignment: Alignment,
  edit budget: Budget,
) -> Bool {
  var wanted = general.pattern
  for edit segment in wanted.segments {
    name = segment.name else continue
    match alignment.amounts.get(name) {
      // This count is the absence's own, so it gets a name that none of the specific rule's can be.
      none => segment.name = "own {name}"
      some(:fixed(count)) => segment = Segment { ..segment, least: count, most: count, name: none }
      some(:named(own_name)) => {
        own = specific.pattern.segments.first_where(other => other.name == own_name)
          else panic("the name is from the specific pattern")
        segment = Segment { ..segment, least: own.least, most: own.most, name: own_name }
      }
      some(:unknown) => return false
    }
  }

  specific.absences.any(absence => {
    if absence.spares_own_path and not general.spares_own_path { return false }

    // Where the absence uses one of its rule's counts, the wanted pattern has to use it too.
    alignments(wanted, joined(absence.pattern, specific), edit budget).any(inner => {
      inner.amounts.all((name, amount) => {
        not specific.pattern.has_count(name) or amount == :named(name)
      })
    })
  })
}

// What two spellings of one pattern have in common, such as `a{2}` and `a a`. Neither of those
// narrows the other. The totals are for the longest path.
data Outline { fewest_links: i128, choices: i128, conditions: i128, ties: Size }

Outline is Ordered

fn outlines(rule: Rule) -> (Outline, List<(Bool, Outline)>) {
  absences = rule.absences.map(absence => (absence.spares_own_path, outline(absence.pattern)))
  (outline(rule.pattern), absences.sorted())
}

fn outline(pattern: Pattern) -> Outline {
  var choices: i128 = 0, conditions: i128 = pattern.start_conditions.size, ties: Size = 0
  for index, segment in pattern.segments {
    for step in segment.steps {
      choices += i128(segment.most) * step.moves.size
      conditions += i128(segment.most) * step.conditions.size
    }

    conditions += segment.end_conditions.size
    if segment.least < segment.most and pattern.tied_to(index) is not none { ties += 1 }
  }

  Outline { fewest_links: fewest_links(pattern.segments), choices, conditions, ties }
}

// Marks have done the reasoning about tests.
fn implies(known: [Condition], wanted: [Condition]) -> Bool {
  wanted.all(condition => known.has(condition))
}
