// The rows of a table, and reading them from text.

import scan { Scanner }
import ./condition { Condition }
import ./graph { Graph }
import ./link_path { LinkPath }
import ./pattern { Pattern, fixing_keeps_paths, have_same_ties }
import ./syntax { is_at_pattern_end, parse_pattern, parse_quoted, word_bytes }
import ./wording { Wording, parse_wording }

pub data Rule { name: Text, wording: Wording, pattern: Pattern, absences: List<Absence> = [] }

// A pattern that no path between the two nodes may fit. `unless another` lets off the path that
// supports the term.
pub data Absence { pattern: Pattern, spares_own_path: Bool }

// What it means for a rule to apply to a path, with some repeats or other.
pub spec fn Rule.applies(self, graph: Graph, path: LinkPath) -> Bool {
  any repeats: List<Size> { @applies_with(graph, path, repeats) }
}

// The path is one of the graph's, it fits the pattern, and what must be absent is.
pub spec fn Rule.applies_with(self, graph: Graph, path: LinkPath, repeats: [Size]) -> Bool {
  path.is_in(graph)
    and @pattern.describes(graph, path, repeats)
    and every absence in @absences { @is_absent(absence, graph, path, repeats) }
}

// No path of the graph between the same two nodes is forbidden, unless it's let off.
pub spec fn Rule.is_absent(
  self,
  absence: Absence,
  graph: Graph,
  path: LinkPath,
  repeats: [Size],
) -> Bool {
  every rival: LinkPath {
    if rival.is_in(graph)
        and rival.start() == path.start()
        and rival.end() == path.end()
        and @forbids(absence, repeats, graph, rival) {
      absence.spares_own_path and rival == path
    }
  }
}

// The rival fits the absence's pattern, with the rule's counts wherever it uses them.
pub spec fn Rule.forbids(
  self,
  absence: Absence,
  repeats: [Size],
  graph: Graph,
  rival: LinkPath,
) -> Bool {
  any others: List<Size> {
    absence.pattern.describes(graph, rival, others)
      and @pattern.agrees(repeats, absence.pattern, others)
  }
}

// Returns an absence's pattern, for a path that fits the rule with these repeats.
pub fn Rule.forbidden(self, absence: Absence, repeats: [Size]) -> Pattern {
  claim every graph: Graph {
    every rival: LinkPath {
      if @pattern.is_allowed(repeats) {
        @forbids(absence, repeats, graph, rival)
          == any others: List<Size> { result.describes(graph, rival, others) }
      }
    }
  }

  counts = @pattern.counts(repeats)
  fixed =
    absence.pattern.with_counts(counts) else panic("a count has the same bounds wherever it's used")
  prove every graph: Graph {
    every rival: LinkPath {
      every others: List<Size> {
        if @pattern.is_allowed(repeats) {
          fixed.describes(graph, rival, others)
            == (absence.pattern.describes(graph, rival, others)
              and @pattern.agrees(repeats, absence.pattern, others))
        }
      }
    }
  } by {
    fixing_keeps_paths(absence.pattern, fixed, counts, graph, rival, others)
  }

  fixed
}

// Says of each of the pattern's segments whether its count is used again, there or in an absence.
pub fn Rule.tied_segments(self) -> List<Bool> {
  claim @has_ties(result)

  @pattern.segments.map(segment => {
    name = segment.name else return false
    @pattern.segments.count(other => other.name == name) > 1
      or @absences.any(absence => absence.pattern.has_count(name))
  })
}

// Each segment whose count an absence uses is marked as tied too.
pub spec fn Rule.has_ties(self, is_tied: [Bool]) -> Bool {
  @pattern.has_ties(is_tied) and every index, segment in @pattern.segments {
    every absence in @absences {
      every other in absence.pattern.segments {
        if segment.name is not none and segment.name == other.name { is_tied[index] }
      }
    }
  }
}

// If a rule applies to a path, it does so with any repeats that fit and have the same tied counts.
pub proof fn only_ties_matter(
  rule: Rule,
  is_tied: [Bool],
  graph: Graph,
  path: LinkPath,
  repeats: [Size],
) {
  require rule.has_ties(is_tied), rule.pattern.describes(graph, path, repeats)

  claim every others: List<Size> {
    if have_same_ties(repeats, others, is_tied, is_tied.size)
        and rule.applies_with(graph, path, others) {
      rule.applies_with(graph, path, repeats)
    }
  }
}

// `change` is given the rule's own pattern, and then each absence's.
pub fn Rule.edit_patterns(edit self, change: fn(edit Pattern)) {
  change(edit @pattern)
  for edit absence in @absences { change(edit absence.pattern) }
}

// `change` is given each place that can have tests, whether or not it has any.
pub fn Rule.edit_brackets(edit self, change: fn(edit List<Condition>)) {
  @edit_patterns((edit pattern) => {
    change(edit pattern.start_conditions)
    for edit segment in pattern.segments {
      change(edit segment.end_conditions)
      for edit step in segment.steps { change(edit step.conditions) }
    }
  })
}

// A mistake in a table's text. Lines and columns count from 1.
pub data TableError { line: Int, column: Int, message: Text }

TableError is Shown {
  fn text(self) -> Text { "line {@line}, column {@column}: {@message}" }
}

const name_ends = ascii_set("=\"#[\{")

// A rule is `name = pattern` or `name "wording" = pattern`, and then any number of `unless pattern`
// and `unless another pattern`, each of which may begin a new line. A # starts a comment.
pub fn parse_rules(text: Str) -> List<Rule> {
  var rules = List<Rule>()

  // Some editors begin a file with a byte order mark, which would become part of the first name.
  for index, line in text.trim_prefix("\u{feff}").lines() {
    var input = scan.new(line, scan.Comments { line: "#" })
    parse_line(edit input, edit rules) catch error {
      fail TableError { line: index + 1, column: error.column, message: error.message }
    }
  }

  rules
}

fn parse_line(edit input: Scanner, edit rules: List<Rule>) {
  if input.skip_to_token() is none { return }
  if not is_at_pattern_end(input) { rules.push(parse_rule(edit input)) }

  edit rule = rules.last() else fail input.error("\"unless\" has to follow a rule")
  while input.eat_keyword("unless", word_bytes) {
    spares_own_path = input.eat_keyword("another", word_bytes)
    pattern = parse_pattern(edit input, rule.pattern.segments)
    rule.absences.push(Absence { pattern, spares_own_path })
  }
}

fn parse_rule(edit input: Scanner) -> Rule {
  name = input.eat_until_one_of(name_ends).trim()
  if name.is_empty() { fail input.error("expected a relation's name") }

  // The wording is read last, since it refers to the pattern's counts.
  var at_wording = copy input
  _ = parse_quoted(edit input)
  input.expect_token("=")
  pattern = parse_pattern(edit input)
  wording = if at_wording.peek_byte() == '"' {
    parse_wording(edit at_wording, pattern)
  } else {
    Wording { pieces: [:literal(name)] }
  }

  Rule { name, wording, pattern }
}
