// Draws rules with large bounds, stricter copies of them, and different ways to write each.

import random { Rng }

// A step by any of the kinds, to a node that's over an age if there is one.
data Stride { kinds: List<Text>, over: Int? }

data Part { strides: List<Stride>, least: Int, most: Int, is_tested_after: Bool = false }

// The first is the rule's own pattern, and each of the others is an `unless`.
pub type Plan { patterns: List<List<Part>> }

// No two parts have a kind in common, so a change to any of them changes what the rule fits.
pub fn draw_plan(edit rng: Rng) -> Plan {
  patterns = List.filled_by(1 + rng.below(3), pattern => {
    List.filled_by(1 + rng.below(3), part => draw_part(edit rng, "k{pattern}{part}"))
  })

  Plan { patterns }
}

fn draw_part(edit rng: Rng, prefix: Str) -> Part {
  strides = List.filled_by(1 + rng.below(5) / 2, at => Stride {
    kinds: List.filled_by(1 + rng.below(2), kind => "{prefix}{at}{kind}"),
    over: if rng.below(2) == 0 { 18 } else { none },
  })

  least = [1, 1, 2, 400, 1 << 40][rng.below(5)]
  most = least + [0, 30, 1000, 1 << 50][rng.below(4)]
  Part { strides, least, most, is_tested_after: rng.below(4) == 0 }
}

// Returns the plan, and one that narrows it by a change to a single part, with the wider first.
pub fn Plan.with_stricter(self, edit rng: Rng) -> (Plan, Plan) {
  var loose = copy self, strict = copy self
  at = rng.below(@patterns.size)
  index = rng.below(@patterns[at].size)
  edit wide = loose.patterns[at][index]
  edit narrow = strict.patterns[at][index]
  step = rng.below(wide.strides.size)
  match rng.below(6) {
    0 => wide.strides[step].kinds.push("other")
    1 => wide.most += 1
    2 => wide.least -= 1
    3 => {
      wide.is_tested_after = false
      narrow.is_tested_after = true
    }
    else => {
      wide.strides[step].over = 18
      narrow.strides[step].over = 60
    }
  }

  // A rule is the narrower for an `unless` that's wider.
  if at == 0 { (loose, strict) } else { (strict, loose) }
}

pub fn Plan.spelled(self, edit rng: Rng) -> Text {
  texts = @patterns.map(parts => parts.map(part => part.spelled(edit rng)).join(" "))
  var absences = copy texts[1..]
  rng.shuffle(edit absences)
  ([texts[0]] + absences).join(" unless ")
}

fn Part.spelled(self, edit rng: Rng) -> Text {
  after = if @is_tested_after { "[has title]" } else { "" }
  way = rng.below(4)
  if way == 0 { return @repeat(edit rng, 0, @least, @most) + after }
  if way == 1 or @least == 0 {
    (least, most) = (@least / 2, @most / 2)
    first = @repeat(edit rng, 0, least, most)
    return "{first} {@repeat(edit rng, 0, @least - least, @most - most)}{after}"
  }

  // One round is written out, with some of its steps before the repeat and the rest after it.
  cut = rng.below(@strides.size + 1)
  steps = @strides.map(stride => stride.spelled(edit rng))
  rest = @repeat(edit rng, cut, @least - 1, @most - 1)
  words = steps[..cut] + [rest] + steps[cut..]
  words.join(" ") + if cut < steps.size and @is_tested_after { "\{1}{after}" } else { after }
}

// The group begins with the part's step `first`. It may have a name, which nothing else uses.
fn Part.repeat(self, edit rng: Rng, first: Size, least: Int, most: Int) -> Text {
  steps = (@strides[first..] + @strides[..first]).map(stride => stride.spelled(edit rng))
  name = if rng.below(3) == 0 { "n{rng.below(1 << 40)}: " } else { "" }
  "({steps.join(" ")})\{{name}{least}..{most}}"
}

fn Stride.spelled(self, edit rng: Rng) -> Text {
  var kinds = @kinds + @kinds[..rng.below(2)]
  rng.shuffle(edit kinds)
  age = @over else return kinds.join("|")
  tests = ["age > {age}", "age >= {age + 1}", "has age, age > {age}"]
  "{kinds.join("|")}[{tests[rng.below(3)]}]"
}
