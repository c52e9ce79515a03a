import random { Rng }
import ./alignment { lines_up }
import ./budget { Budget }
import ./containment { is_within }
import ./rule { parse_rules }

// There are few words to choose from, so that neighbors are often alike.
fn draw_rule(edit rng: Rng, steps: [Text]) -> Rule {
  var is_named = false
  segments = List.filled_by(1 + rng.below(4), _ => {
    group = List.filled_by([1, 1, 1, 2, 2, 3][rng.below(6)], _ => steps[rng.below(steps.size)])
    var repeat = ["1", "1", "1", "0", "2", "0..1", "0..2", "1..2", "n"][rng.below(9)]
    if repeat == "n" and not replace(edit is_named, true) { repeat = "n: 0..2" }
    "({group.join(" ")})\{{repeat}}{if rng.below(6) == 0 { "[has a]" } else { "" }}"
  })

  parse_rules("kin = {segments.join(" ")}")[0]
}

fn fits_no_more(one: Rule, other: Rule) -> Bool {
  var budget = Budget { left: 100_000_000 }
  is_within(one, other, Set(), edit budget)
}

test "a pattern that's rewritten fits the same paths, and one that lines up fits no more" {
  set_time_limit(120s)
  steps: List<Text> = each(["x"], ["x", "y"], ["x", "x[has a]"], ["x|y", "y|x[has a]", "x"])
  var shortened = 0, lined_up = 0
  for seed in 0..3000 {
    var rng = random.new(u64(seed))
    rule = draw_rule(edit rng, steps)
    whole = all_joined(rule)
    for other in [whole, Rule { ..rule, pattern: unrolled(rule.pattern, 4) }] {
      expect fits_no_more(rule, other) and fits_no_more(other, rule)
      expect lines_up(rule, other, 100_000)
    }

    if whole.pattern.segments.size < rule.pattern.segments.count(segment => segment.most > 0) {
      shortened += 1
    }

    for _ in 0..10 {
      other = draw_rule(edit rng, steps)
      if not lines_up(other, rule, 100_000) { continue }
      expect fits_no_more(other, rule)
      lined_up += 1
    }
  }

  expect shortened > 200 and lined_up > 200
}
