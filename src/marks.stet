// Puts a few marks in place of two rules' tests, so that the work of comparing the rules doesn't
// depend on how many tests they have.
//
// Tests that follow from just the same brackets share a mark, which stands for passing them all. A
// bracket gets the mark of each test that follows from it, so it means what it did. If one marked
// rule is within the other, the rules are too. The reverse needn't hold, since the marks don't show
// what follows from two brackets together.

import ./budget { Budget }
import ./condition { Condition, Feature }
import ./fact { Fact }
import ./pattern { Pattern }
import ./rule { Rule }
import ./sketch { Sketch }

pub data Marked { specific: Rule, general: Rule }

// Each bracket's marks are in one order, so those that mean the same are then equal.
pub fn Marked.new(take specific: Rule, take general: Rule) -> Marked {
  var rules = [specific, general], brackets = Set<List<Condition>>()
  for edit rule in rules {
    rule.edit_patterns((edit pattern) => add_what_goes_without_saying(edit pattern))
    rule.edit_brackets((edit bracket) => brackets.add(bracket))
  }

  // For each mark, the brackets that have it.
  tests = Set.of(brackets.keys().flatten())
  grouped = brackets.map(bracket => bracket.group_by(test => test.feature()))
  marks = Set.of(tests.map(test => grouped.map(bracket => follows(test, bracket)))).keys()
  var marked_as = Map.of(brackets.keys(), bracket => (bracket, List<Condition>()))
  for number, holders in marks {
    for at, has_it in holders {
      if has_it { marked_as.value_at(at).push(:has(:attribute("{number}"))) }
    }
  }

  for edit rule in rules {
    rule.edit_brackets((edit bracket) => bracket = copy marked_as[bracket])
  }

  Marked { specific: rules[0], general: rules[1] }
}

// A bracket after a repeat is on a node that has passed the last step's tests, and a comparison
// with the start needs the start to have that attribute.
fn add_what_goes_without_saying(edit pattern: Pattern) {
  var passed = copy pattern.start_conditions
  for edit segment in pattern.segments {
    passed += segment.end_conditions
    if segment.least == 0 { continue }

    passed += segment.steps.flat_map(step => step.conditions)
    if not segment.end_conditions.is_empty() {
      segment.end_conditions += segment.steps[segment.steps.size - 1].conditions
    }
  }

  for test in passed {
    if test is :compare(_, _, :of_start(name)) {
      pattern.start_conditions.push_unique(:has(:attribute(name)))
    }
  }
}

// Whether any node that passes a bracket passes this test. If it's too much work to take the
// bracket's tests together, they're taken one at a time.
fn follows(test: Condition, bracket: Map<Feature, List<Condition>>) -> Bool {
  feature = test.feature()
  alike = bracket.get(feature) else return false
  if alike.has(test) { return true }

  // Long lists exclude values one by one, and excluding one says nothing of the rest but that the
  // attribute is there.
  own = [alike[0]] + alike[1..].filter(other => not (is_exclusion(test) and is_exclusion(other)))

  // The other attributes only bear on this one by way of the start's.
  var known = copy own
  if own.any(other => other is :compare(_, _, :of_start(_))) {
    for other_feature, others in bracket {
      if other_feature != feature { known += others }
    }
  }

  try_follows(test, known) else own.any(other => try_follows(test, [other]) == true)
}

fn is_exclusion(test: Condition) -> Bool { test is :compare(_, :unequal, :constant(_)) }

// The node isn't at 0, since that's the start, and no link is said to lead to it. So it doesn't
// matter which kinds are mutual.
fn try_follows(test: Condition, known: [Condition]) -> Bool? {
  var facts = known.map(condition => Fact { at: 1, condition })
  facts.push(Fact { at: 1, condition: test, holds: false })

  // That's enough to go through the facts many times over.
  var budget = Budget { left: 100 * facts.size }
  (not Sketch { moves: [], facts }.is_possible(Set(), edit budget)) catch _ { none }
}
