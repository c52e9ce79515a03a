import ./budget { OverBudget }
import ./helpers { parsed }

// Reads a pattern that has no repeats.
fn sketch(text: Str) -> Sketch {
  pattern = parsed(text)
  steps = pattern.segments.flat_map(segment => segment.steps)
  var facts = pattern.start_conditions.map(condition => Fact { at: 0, condition })
  for at, step in steps {
    facts += step.conditions.map(condition => Fact { at: at + 1, condition })
  }

  Sketch { moves: steps.map(step => step.moves), facts }
}

fn is_covered(text: Str, covers: [Text]) -> Bool {
  var budget = Budget { left: 100_000 }
  sketches = covers.map(cover => sketch(cover))
  sketch(text).is_covered_by(borrowed(sketches), Set(), edit budget)
}

test "a test covers one that implies it, and not the other way round" {
  (narrow, wide) = each(
    (`x[age > 60]`, `x[age > 18]`),
    (`x[age > 60]`, `x[age != "old"]`),
    (`x[age < -9223372036854775806]`, `x[age < 0]`),
    (`x[title = "duke"]`, `x[has title]`),
    (`x[title < "b"]`, `x[title <= "b"]`),
    (`x[age >= 3, age <= 4, age != 3]`, `x[age >= 4]`),
    (`x[age > start.age]`, `[has age] x`),
    (`[age > 5] x[age > start.age]`, `x[age > 6]`),
    (`[born < start.wed] x[born > start.wed]`, `x[born > start.born]`),
    (`[no link x] x|y[has a]`, `y`),
    (`x[has a]`, `[has link x] x[has link ^x]`),
  )
  expect is_covered(narrow, [wide]) and not is_covered(wide, [narrow])
}

test "a test doesn't cover one that only nearly implies it" {
  (one, other) = each(
    (`x[age > 60]`, `x[height > 18]`),
    (`x[age > 60] x`, `x x[age > 18]`),
    (`x[age != 3]`, `x[age >= -9223372036854775808]`),
    (`x[age < -9223372036854775807]`, `x[has title]`),
    (`x[title > "a"]`, `x[title >= "aa"]`),
    (`[age > 5] x[age > start.age]`, `x[age > 7]`),
    (`x`, `x[has link x]`),
  )
  expect not is_covered(one, [other])
}

test "a sketch that no graph has is covered by nothing at all" {
  text = each(
    `x[age > 3, age < 4]`,
    `x[age > 9223372036854775807]`,
    `x[title < ""]`,
    `x[age < 3, age < "z"]`,
    `[age < start.age] x`,
    `[no age] x[age != start.age]`,
    `x[has link y, no link y]`,
    `x[no link ^x]`,
  )
  expect is_covered(text, [])
}

test "there's room for a value between each two of the start's" {
  expect not is_covered(
    `[a > 0] x[n > 0, n < start.a] x[n > start.a, n < start.b] x[n > start.b]`,
    [],
  )
  expect is_covered(`[a > 0, b < 3] x[n > start.a, n < start.b]`, [])
}

test "several sketches can cover what none does alone" {
  expect is_covered(`x|y`, [`x`, `y`]) and not is_covered(`x|y|z`, [`x`, `y`])
  expect is_covered(`x`, [`x[has a]`, `x[no a]`])
  expect is_covered(`x[age > 0]`, [`x[age > 5]`, `x[age < 6]`])
  expect not is_covered(`x[age > 0]`, [`x[age > 5]`, `x[age < 5]`])
  expect not is_covered(`x[has age]`, [`x[age > 5]`, `x[age < 6]`])
}

test "a sketch of another length covers nothing" {
  expect not is_covered(`[a > 1]`, [`x[a > 0]`]) and not is_covered(`x x`, [`x`])
}

test "a long chain of tests takes little work" {
  tests = List.filled_by(30, at => "a{at} < start.a{at + 1}").join(", ")
  expect not is_covered("[{tests}] x", []) and is_covered("[{tests}, a30 <= start.a0] x", [])
}

test "a question that would take too long is given up" {
  // Twelve attributes all differ, and have eleven values to choose from.
  tests = List.filled_by(12, at => {
    List.filled_by(at, other => "a{at} != start.a{other}") + ["a{at} > 0", "a{at} < 12"]
  })

  expect is_covered("[{tests.flatten().join(", ")}] x", []) fails OverBudget {}
}
