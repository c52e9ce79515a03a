fn refusal(text: Str) -> Text {
  _ = parse_rules(text) catch error { return "{error}" }
  "accepted"
}

test "each line is a rule, apart from blank lines and comments" {
  rules = parse_rules("\u{feff}grand-père = a a # Two.\r\n\n  # A comment.\nhalf sibling=a ^a")
  expect rules.map(rule => rule.name) == ["grand-père", "half sibling"]
}

test "a mistake is reported with its line" {
  expect refusal("a = x\n\nb = x ^") == "line 3, column 8: expected a kind of link"
  expect refusal("= x") == "line 1, column 1: expected a relation's name"
  expect refusal("a =") == "line 1, column 4: expected a pattern"
  expect parse_rules("father parent[age = 3]") fails TableError { line: 1, column: 14, .. }
}
