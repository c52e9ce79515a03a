fn refusal(text: Str) -> Text {
  _ = parse_rules(text) catch error { return "{error}" }
  "accepted"
}

test "each line is a rule, apart from blank lines and comments" {
  rules = parse_rules("\u{feff}grand-père = a a # Two.\r\n\n  # A comment.\nhalf sibling=a ^a")
  expect rules.map(rule => rule.name) == ["grand-père", "half sibling"]
}

test "a mistake is reported with its line" {
  expect refusal("a = x\n\nb = x ^") == "line 3, column 8: expected a kind of link"
  expect refusal("= x") == "line 1, column 1: expected a relation's name"
  expect refusal("a =") == "line 1, column 4: expected a pattern"
  expect parse_rules("father parent[age = 3]") fails TableError { line: 1, column: 14, .. }
}

test "an unless belongs to the rule before it, on the same line or a later one" {
  rules = parse_rules("a = x unless y unless another z\n  unless w\nb = x")
  expect rules[0].absences.map(absence => absence.spares_own_path) == [false, true, false]
  expect rules[1].absences == []
  expect refusal("unless x") == `line 1, column 1: "unless" has to follow a rule`
  expect refusal("a = x unless another") == "line 1, column 21: expected a pattern"
}

test "a keyword that's out of place is refused, and isn't taken for a kind of link" {
  expect refusal("half = parent ^parent unless (another parent ^parent)")
    == `line 1, column 31: "another" is a keyword, so a kind of link with that name needs quotes`
  expect refusal("step-parent = (parent spouse unless parent)")
    == `line 1, column 30: "unless" is a keyword, so a kind of link with that name needs quotes`
}

test "wherever a keyword is put, it's only a kind of link if it's in quotes" {
  keyword = each("unless", "another")
  words = `a = ( x | ^ y z ) {1..2} w [ has link v ] unless another ( x y ) unless z`.words().list()
  for at in 2..=words.size {
    for is_replaced in [false, at < words.size] {
      around = (words[..at].join(" "), words[if is_replaced { at + 1 } else { at }..].join(" "))
      rules = parse_rules("{around.0} {keyword} {around.1}") catch _ { continue }
      expect not rules.any(rule => uses_kind(rule, keyword))
    }
  }

  expect uses_kind(parse_rules("a = (x \"{keyword}\")")[0], keyword)
  expect uses_kind(parse_rules("a = x unless {keyword}-of")[0], "{keyword}-of")
}

fn uses_kind(rule: Rule, kind: Str) -> Bool {
  patterns = [rule.pattern] + rule.absences.map(absence => absence.pattern)
  steps = patterns.flat_map(pattern => pattern.segments).flat_map(segment => segment.steps)
  steps.any(step => step.moves.any(move => move.kind == kind))
}
