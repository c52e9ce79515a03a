// Reads a pattern for the tests of the modules that take one.

import scan
import ./pattern { Pattern }
import ./syntax { parse_pattern }

pub fn parsed(text: Str) -> Pattern {
  var input = scan.new(text)
  parse_pattern(edit input)
}
