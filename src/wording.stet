// Puts a relation's counts into its term, as in "second cousin once removed".

import scan { Scanner }
import ./pattern { Pattern }
import ./syntax { token_start, word_bytes }

pub type Style = digits | ordinal | times | repeat(Text)

pub type Piece = literal(Text) | count(Text, Style)

pub data Wording { pieces: List<Piece> }

const literal_ends = ascii_set("\"\{")

// Reads a wording in quotes, which may use the pattern's named counts. A quote or an opening brace
// is written twice to stand for itself.
pub fn parse_wording(edit input: Scanner, pattern: Pattern) -> Wording {
  input.expect_token("\"")
  var pieces = List<Piece>()
  loop {
    pieces.push(:literal(input.eat_until_one_of(literal_ends)))
    if input.eat("\"\"") {
      pieces.push(:literal("\""))
    } else if input.eat("\{\{") {
      pieces.push(:literal("\{"))
    } else if input.eat("\{") {
      pieces.push(parse_count(edit input, pattern))
    } else {
      input.expect_token("\"")
      return Wording { pieces }
    }
  }
}

fn parse_count(edit input: Scanner, pattern: Pattern) -> Piece {
  start = token_start(edit input)
  name = input.eat_word(word_bytes)
  if not pattern.has_count(name) { fail input.error_at(start, "no count is named \"{name}\"") }

  style = if input.eat_token(":") { parse_style(edit input) } else { Style.digits }
  input.expect_token("}")
  :count(name, style)
}

const repeated_text_ends = ascii_set("\"}")

fn parse_style(edit input: Scanner) -> Style {
  if input.eat_keyword("ordinal", word_bytes) { return :ordinal }
  if input.eat_keyword("times", word_bytes) { return :times }
  if input.eat_token("repeat ") { return :repeat(input.eat_until_one_of(repeated_text_ends)) }
  fail input.error("expected ordinal, times or repeat TEXT")
}

// The counts have to be those of the pattern that the wording was read for.
pub fn Wording.term(self, counts: Map<Text, Size>) -> Text {
  var term = ""
  for piece in @pieces {
    match piece {
      :literal(text) => term.add(text)
      :count(name, style) => term.add(style.spell(counts[name]))
    }
  }

  term
}

fn Style.spell(self, count: Size) -> Text {
  match self {
    :digits => "{count}"
    :ordinal => ordinal(count)
    :times if count == 1 => "once"
    :times if count == 2 => "twice"
    :times => "{count} times"
    :repeat(text) => text.repeat(count)
  }
}

const ordinal_words: List<Text> = [
  "zeroth", "first", "second", "third", "fourth", "fifth", "sixth", "seventh", "eighth", "ninth",
  "tenth",
]

fn ordinal(count: Size) -> Text {
  if ordinal_words.get(count) is some(word) { return word }
  "{count}{ordinal_suffix(count / 10 % 10, count % 10)}"
}

table ordinal_suffix(tens: Int, units: Int) -> Str {
  1 | _ => "th"
  _ | 1 => "st"
  _ | 2 => "nd"
  _ | 3 => "rd"
  _ | _ => "th"
}
