// Reads a pattern from text.
//
//     pattern   = tests? segment*
//     segment   = (step | "(" step+ ")") repeat? tests?
//     step      = move ("|" move)* tests?
//     move      = "^"? name
//     repeat    = "{" (word ":")? count (".." count)? "}" | "{" word "}"
//     tests     = "[" condition ("," condition)* "]"
//     condition = name comparison operand | ("has" | "no") (name | "link" move)
//     operand   = integer | quoted | "start" "." name
//     name      = word | quoted

import scan { Scanner }
import ./condition { Comparison, Condition, Feature, Operand }
import ./graph { Move }
import ./pattern { Pattern, Segment, Step }

pub const word_bytes = ascii_set_where(c => c is 'a'..='z' | 'A'..='Z' | '0'..='9' | '_' | '-')

// Reads up to the end of the text, or the word "unless". The pattern may use the counts that are
// named in `outer`.
pub fn parse_pattern(edit input: Scanner, outer: [Segment] = []) -> Pattern {
  if is_at_pattern_end(input) { fail input.error("expected a pattern") }

  start_conditions = parse_tests(edit input)
  var segments = copy outer
  while not is_at_pattern_end(input) {
    var segment = Segment { steps: parse_steps(edit input) }
    if input.eat_token("\{") {
      parse_repeat(edit input, edit segment, segments)
      input.expect_token("}")
    }

    segment.end_conditions = parse_tests(edit input)
    segments.push(segment)
  }

  Pattern { start_conditions, segments: segments.split_off(outer.size) }
}

pub fn is_at_pattern_end(take ahead: Scanner) -> Bool {
  ahead.skip_to_token() is none or ahead.eat_keyword("unless", word_bytes)
}

fn parse_steps(edit input: Scanner) -> List<Step> {
  is_group = input.eat_token("(")
  var steps: List<Step> = [parse_step(edit input)]
  while is_group and not input.eat_token(")") {
    match input.skip_to_token() {
      none => fail input.error("expected \")\"")
      some('{' | '(') => fail input.error("a group can't hold a repeat or another group")
      else => steps.push(parse_step(edit input))
    }
  }

  steps
}

fn parse_step(edit input: Scanner) -> Step {
  var moves: List<Move> = [parse_move(edit input)]
  while input.eat_token("|") { moves.push(parse_move(edit input)) }
  Step { moves, conditions: parse_tests(edit input) }
}

fn parse_move(edit input: Scanner) -> Move {
  is_backward = input.eat_token("^")

  // As a kind of link, a misplaced keyword would quietly make its pattern fit nothing.
  start = token_start(edit input)
  for keyword in ["unless", "another"] {
    if input.eat_keyword(keyword, word_bytes) {
      message = "\"{keyword}\" is a keyword, so a kind of link with that name needs quotes"
      fail input.error_at(start, message)
    }
  }

  Move { kind: parse_name(edit input, "a kind of link"), is_backward }
}

// Reads what's between the braces into the segment.
fn parse_repeat(edit input: Scanner, edit segment: Segment, earlier: [Segment]) {
  is_named = input.skip_to_token() is some(next) and next.is_letter()
  start = input.offset()
  if is_named {
    name = input.eat_word(word_bytes)
    segment.name = name
    first_use = earlier.first_where(other => other.name == segment.name)
    if not input.eat_token(":") {
      bounds = first_use else fail input.error_at(start, "no earlier count is named \"{name}\"")
      segment.least = bounds.least
      segment.most = bounds.most
      return
    }

    if first_use is not none { fail input.error_at(start, "\"{name}\" already has bounds") }
  }

  segment.least = parse_bound(edit input)
  segment.most = if input.eat_token("..") { parse_bound(edit input) } else { segment.least }
  if segment.least > segment.most { fail input.error_at(start, "the bounds are out of order") }
}

fn parse_bound(edit input: Scanner) -> Size {
  start = token_start(edit input)
  if input.eat_word(word_bytes).to_int() is some(number) and Size.of(number) is some(bound) {
    return bound
  }

  fail input.error_at(start, "expected a number of repeats, from 0 to 2^56")
}

fn parse_tests(edit input: Scanner) -> List<Condition> {
  if not input.eat_token("[") { return [] }
  var conditions: List<Condition> = [parse_condition(edit input)]
  while input.eat_token(",") { conditions.push(parse_condition(edit input)) }
  input.expect_token("]")
  conditions
}

fn parse_condition(edit input: Scanner) -> Condition {
  if input.eat_keyword("has", word_bytes) { return :has(parse_feature(edit input)) }
  if input.eat_keyword("no", word_bytes) { return :lacks(parse_feature(edit input)) }

  name = parse_name(edit input, "an attribute")
  for comparison in Comparison.all {
    if input.eat_token(comparison.symbol) {
      return :compare(name, comparison, parse_operand(edit input))
    }
  }

  fail input.error("expected =, !=, <, <=, > or >=")
}

fn parse_feature(edit input: Scanner) -> Feature {
  if input.eat_keyword("link", word_bytes) { return :link(parse_move(edit input)) }
  :attribute(parse_name(edit input, "an attribute"))
}

// A bare word is refused, since `born < died` would be taken for a comparison with a text.
fn parse_operand(edit input: Scanner) -> Operand {
  start = token_start(edit input)
  if input.peek_byte() == '"' { return :constant(:text(parse_quoted(edit input))) }
  if input.eat_token("start.") { return :of_start(parse_name(edit input, "an attribute")) }
  if input.eat_word(word_bytes).to_int() is some(number) { return :constant(:number(number)) }
  fail input.error_at(start, "expected a whole number, a text in quotes or start.ATTRIBUTE")
}

fn parse_name(edit input: Scanner, wanted: Str) -> Text {
  if input.skip_to_token() == '"' { return parse_quoted(edit input) }
  word = input.eat_word(word_bytes)
  if word.is_empty() { fail input.error("expected {wanted}") }
  word
}

// A quote inside the text is written twice.
pub fn parse_quoted(edit input: Scanner) -> Text {
  var parts = List<Text>()
  while input.eat("\"") {
    parts.push(input.eat_until('"'))
    if not input.eat("\"") { fail input.error("expected a closing quote") }
  }

  parts.join("\"")
}

pub fn token_start(edit input: Scanner) -> Size {
  _ = input.skip_to_token()
  input.offset()
}
