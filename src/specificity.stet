// Says whether one rule narrows another.
//
// It does if the other fits every path that it fits, and some more, in any graph that has the given
// mutual kinds. It could then never be given after the other. There are two ways to see that one
// rule is within another:
// - containment.stet writes both out for every count. It goes by what the patterns mean, but large
//   bounds or many tests are too much work for it.
// - alignment.stet lines them up part by part, whatever their bounds, but misses some pairs.
//
// marks.stet helps both, by putting a few marks in place of the rules' tests.
//
// If neither shows that the specific rule is within the general one, it doesn't narrow it. If it is
// within it, but it's too much work to tell whether they fit just the same paths,
// `are_alike_in_small` guesses that from copies with small bounds.

import ./alignment { lines_up }
import ./budget { Budget }
import ./containment { Paths, is_within, shortest_paths }
import ./direction { undirected }
import ./marks { Marked }
import ./rewriting { all_joined }
import ./rule { Rule }

// The work that one attempt to compare two rules may take, which is about 10 ms. A pair may need
// several attempts. Marking their tests is outside this limit, so that no number of tests can use
// it up, and that takes longer the more tests there are on one attribute.
const budget_steps = 400_000

// The work for a first look, which is enough to settle most questions.
const glance_steps = 20_000

// The rules have no ^ on a mutual kind.
pub fn narrows(specific: Rule, general: Rule, mutual: Set<Text>) -> Bool {
  if known_within(specific, general, mutual) != true { return false }

  // Of two rules that fit the same paths, the first stays first.
  is_same =
    known_within(general, specific, mutual) else are_alike_in_small(specific, general, mutual)
  not is_same
}

// A rule as it is when every kind is mutual, which makes rules as alike as they can be. One thing
// works the other way: for a path `x`, `unless another ^x` rules out as much as `unless ^x` only if
// x isn't mutual. So `widened` lets off the supporting path in each absence.
pub type Likeness { shortest: Paths?, widened: Rule }

pub fn Likeness.new(written: Rule, all_kinds: Set<Text>) -> Likeness {
  var rule = undirected(written, all_kinds), budget = Budget { left: glance_steps }
  shortest: Paths? = shortest_paths(rule, edit budget) catch _ { none }
  for edit absence in rule.absences { absence.spares_own_path = true }
  Likeness { shortest, widened: rule }
}

// If this is false, so is `narrows`, whichever kinds are mutual.
pub fn Likeness.may_narrow(self, earlier: Likeness, all_kinds: Set<Text>) -> Bool {
  shortest = @shortest else return true
  var budget = Budget { left: glance_steps }
  shortest.are_within(earlier.widened, all_kinds, edit budget) catch _ { true }
}

// Whether the general rule fits every path that the specific one does, or none if it would take too
// long to tell. A query may have to ask, so the attempts that are usually quick come first.
fn known_within(specific: Rule, general: Rule, mutual: Set<Text>) -> Bool? {
  // A glance settles small rules, and those that differ in their shortest paths.
  tests = test_count([specific, general])
  if try_within(specific, general, mutual, glance_at(tests)) is some(answer) { return answer }

  // Rules with huge bounds would use up the whole budget, and most of them line up.
  marked = Marked(specific, general)
  if is_shown_part_by_part(marked) { return true }

  // This is for rules that don't line up, and whose bounds are small enough to try every count.
  if try_within(specific, general, mutual, budget_steps) is some(answer) { return answer }

  // What's left may only be too hard because of its tests. Marks hide what follows from two
  // brackets together, so a no for the marked rules says nothing about the real ones.
  if is_shown_by_marks(marked, mutual, tests) { true } else { none }
}

// A glance has room to set each test against each of the others.
fn glance_at(tests: Size) -> Int { min(glance_steps + tests * tests, budget_steps) }

fn is_shown_part_by_part(marked: Marked) -> Bool {
  lines_up(marked.specific, marked.general, budget_steps)
}

// Writes out the marked rules, which had so many tests before they were marked.
fn is_shown_by_marks(marked: Marked, mutual: Set<Text>, tests: Size) -> Bool {
  // Unless there are fewer marks than tests, the whole budget would only run out again. A glance is
  // still worth taking, since marks can make two `unless` line up.
  has_fewer = test_count([marked.specific, marked.general]) < tests
  steps = if has_fewer { budget_steps } else { glance_at(tests) }
  try_within(marked.specific, marked.general, mutual, steps) == true
}

fn test_count(take rules: List<Rule>) -> Size {
  var count: Size = 0
  for edit rule in rules { rule.edit_brackets((edit bracket) => count += bracket.size) }
  count
}

// Writes the rules out for every count, or returns none if that takes more than so many steps.
fn try_within(specific: Rule, general: Rule, mutual: Set<Text>, steps: Int) -> Bool? {
  var budget = Budget { left: steps }
  is_within(specific, general, mutual, edit budget) catch _ { none }
}

// Guesses whether two large rules fit the same paths, by whether they do once their bounds are
// small enough to try every count. That tells a part which only looks stricter, such as
// `m[has link m]`, from one that is. If even that is too much work, they're taken to differ, as
// they nearly always do.
fn are_alike_in_small(specific: Rule, general: Rule, mutual: Set<Text>) -> Bool {
  rules = [all_joined(specific), all_joined(general)]

  // The first keeps which bounds are even and which are next to each other, but may be too large.
  are_alike(shrunk(rules, gap => min(gap, 2 + gap % 2)), mutual)
    else are_alike(shrunk(rules, gap => min(gap, 1)), mutual)
    else false
}

fn are_alike(rules: [Rule], mutual: Set<Text>) -> Bool? {
  (try try_within(rules[1], rules[0], mutual, budget_steps))
    and (try try_within(rules[0], rules[1], mutual, budget_steps))
}

// Returns the rules with their bounds in the same order, and smaller gaps between them.
fn shrunk(take rules: List<Rule>, smaller_gap: fn(Size) -> Size) -> List<Rule> {
  var bounds = Set<Size>()
  for edit rule in rules { edit_bounds(edit rule, (edit bound) => bounds.add(bound)) }

  var smaller = Map<Size, Size>(), last: Size = 0, small: Size = 0
  for bound in bounds.keys().sorted() {
    small += smaller_gap(bound - last)
    smaller[bound] = small
    last = bound
  }

  for edit rule in rules {
    edit_bounds(edit rule, (edit bound) => bound = smaller[bound])
  }

  rules
}

fn edit_bounds(edit rule: Rule, change: fn(edit Size)) {
  rule.edit_patterns((edit pattern) => {
    for edit segment in pattern.segments {
      change(edit segment.least)
      change(edit segment.most)
    }
  })
}
