// The rows of a table, and reading them from text.

import scan { Scanner }
import ./pattern { Pattern }
import ./syntax { is_at_pattern_end, parse_pattern, parse_quoted, word_bytes }
import ./wording { Wording, parse_wording }

pub data Rule { name: Text, wording: Wording, pattern: Pattern, absences: List<Absence> = [] }

// A pattern that no path between the two nodes may fit. `unless another` lets off the path that
// supports the term.
pub data Absence { pattern: Pattern, spares_own_path: Bool }

// Returns an absence's pattern, for a path that fits the rule with these repeats.
pub fn Rule.forbidden(self, absence: Absence, repeats: [Size]) -> Pattern {
  absence.pattern.with_counts(@pattern.counts(repeats))
    else panic("a count has the same bounds wherever it's used")
}

// A mistake in a table's text. Lines and columns count from 1.
pub data TableError { line: Int, column: Int, message: Text }

TableError is Shown {
  fn text(self) -> Text { "line {@line}, column {@column}: {@message}" }
}

const name_ends = ascii_set("=\"#[\{")

// A rule is `name = pattern` or `name "wording" = pattern`, and then any number of `unless pattern`
// and `unless another pattern`, each of which may begin a new line. A # starts a comment.
pub fn parse_rules(text: Str) -> List<Rule> {
  var rules = List<Rule>()

  // Some editors begin a file with a byte order mark, which would become part of the first name.
  for index, line in text.trim_prefix("\u{feff}").lines() {
    var input = scan.new(line, scan.Comments { line: "#" })
    parse_line(edit input, edit rules) catch error {
      fail TableError { line: index + 1, column: error.column, message: error.message }
    }
  }

  rules
}

fn parse_line(edit input: Scanner, edit rules: List<Rule>) {
  if input.skip_to_token() is none { return }
  if not is_at_pattern_end(input) { rules.push(parse_rule(edit input)) }

  edit rule = rules.last() else fail input.error("\"unless\" has to follow a rule")
  while input.eat_keyword("unless", word_bytes) {
    spares_own_path = input.eat_keyword("another", word_bytes)
    pattern = parse_pattern(edit input, rule.pattern.segments)
    rule.absences.push(Absence { pattern, spares_own_path })
  }
}

fn parse_rule(edit input: Scanner) -> Rule {
  name = input.eat_until_one_of(name_ends).trim()
  if name.is_empty() { fail input.error("expected a relation's name") }

  // The wording is read last, since it refers to the pattern's counts.
  var at_wording = copy input
  _ = parse_quoted(edit input)
  input.expect_token("=")
  pattern = parse_pattern(edit input)
  wording = if at_wording.peek_byte() == '"' {
    parse_wording(edit at_wording, pattern)
  } else {
    Wording { pieces: [:literal(name)] }
  }

  Rule { name, wording, pattern }
}
