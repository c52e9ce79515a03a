// Says whether one rule narrows another.
//
// It only does if the other fits every path that it does, in any graph that has the given mutual
// kinds, so that it could never be given after the other. That's judged by what the patterns mean.
// If that's too much work, it's judged by lining up their segments, and where they don't line up,
// the answer is no.

import ./alignment { lines_up }
import ./budget { Budget }
import ./containment { Paths, is_within, shortest_paths }
import ./direction { undirected }
import ./marks { marked }
import ./rewriting { all_joined }
import ./rule { Rule }

// The work that one question about two rules may take, so that no table is slow to read. It's
// about 10 ms.
const budget_steps = 400_000

// The work for a first look, which is enough to settle most questions.
const glance_steps = 20_000

// The rules have no ^ on a mutual kind.
pub fn narrows(specific: Rule, general: Rule, mutual: Set<Text>) -> Bool {
  if known_within(specific, general, mutual) != true { return false }

  // Of two rules that fit the same paths, the first stays first.
  is_same =
    known_within(general, specific, mutual) else are_alike_in_small(specific, general, mutual)
  not is_same
}

// A rule as it is when every kind is mutual, which makes rules as alike as they can be. One thing
// works the other way: for a path `x`, `unless another ^x` rules out as much as `unless ^x` only if
// x isn't mutual. So `widened` lets off the supporting path in each absence.
pub type Likeness { shortest: Paths?, widened: Rule }

pub fn Likeness.new(written: Rule, all_kinds: Set<Text>) -> Likeness {
  var rule = undirected(written, all_kinds), budget = Budget { left: glance_steps }
  shortest: Paths? = shortest_paths(rule, edit budget) catch _ { none }
  for edit absence in rule.absences { absence.spares_own_path = true }
  Likeness { shortest, widened: rule }
}

// If this is false, so is `narrows`, whichever kinds are mutual.
pub fn Likeness.may_narrow(self, earlier: Likeness, all_kinds: Set<Text>) -> Bool {
  shortest = @shortest else return true
  var budget = Budget { left: glance_steps }
  shortest.are_within(earlier.widened, all_kinds, edit budget) catch _ { true }
}

// Returns none if it would take too long to tell. A query may have to ask, so rules with huge
// bounds are lined up before the whole budget is spent on them.
fn known_within(specific: Rule, general: Rule, mutual: Set<Text>) -> Bool? {
  // A look sets each test against each of the others.
  tests = test_count([specific, general])
  look = min(glance_steps + tests * tests, budget_steps)
  if try_within(specific, general, mutual, look) is some(answer) { return answer }

  (marked_specific, marked_general) = marked(specific, general)
  if lines_up(marked_specific, marked_general, budget_steps) { return true }
  if try_within(specific, general, mutual, budget_steps) is some(answer) { return answer }

  // Marks can make an `unless` line up, or leave fewer tests to go through.
  steps = if test_count([marked_specific, marked_general]) < tests { budget_steps } else { look }
  if try_within(marked_specific, marked_general, mutual, steps) == true { true } else { none }
}

fn test_count(take rules: List<Rule>) -> Size {
  var count: Size = 0
  for edit rule in rules { rule.edit_brackets((edit bracket) => count += bracket.size) }
  count
}

fn try_within(specific: Rule, general: Rule, mutual: Set<Text>, steps: Int) -> Bool? {
  var budget = Budget { left: steps }
  is_within(specific, general, mutual, edit budget) catch _ { none }
}

// Whether two rules fit the same paths once their bounds are small enough to try every count. That
// tells a part which only looks stricter, such as `m[has link m]`, from one that is.
fn are_alike_in_small(specific: Rule, general: Rule, mutual: Set<Text>) -> Bool {
  rules = [all_joined(specific), all_joined(general)]

  // The first keeps which bounds are even and which are next to each other, but may be too large.
  are_alike(shrunk(rules, gap => min(gap, 2 + gap % 2)), mutual)
    else are_alike(shrunk(rules, gap => min(gap, 1)), mutual)
    else false
}

fn are_alike(rules: [Rule], mutual: Set<Text>) -> Bool? {
  (try try_within(rules[1], rules[0], mutual, budget_steps))
    and (try try_within(rules[0], rules[1], mutual, budget_steps))
}

// Returns the rules with their bounds in the same order, and smaller gaps between them.
fn shrunk(take rules: List<Rule>, smaller_gap: fn(Size) -> Size) -> List<Rule> {
  var bounds = Set<Size>()
  for edit rule in rules { edit_bounds(edit rule, (edit bound) => bounds.add(bound)) }

  var smaller = Map<Size, Size>(), last: Size = 0, small: Size = 0
  for bound in bounds.keys().sorted() {
    small += smaller_gap(bound - last)
    smaller[bound] = small
    last = bound
  }

  for edit rule in rules {
    edit_bounds(edit rule, (edit bound) => bound = smaller[bound])
  }

  rules
}

fn edit_bounds(edit rule: Rule, change: fn(edit Size)) {
  rule.edit_patterns((edit pattern) => {
    for edit segment in pattern.segments {
      change(edit segment.least)
      change(edit segment.most)
    }
  })
}
