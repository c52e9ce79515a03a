import random
import ./model { Row }
import ./ranking { Ranking }
import ./rule { parse_rules }
import ./samples {
  altered, draw_row, draw_world, respelled, row_text, stretched, symbols, tightened,
}
import ./spellings { draw_plan }
import ./universe { Universe }

// As in the model's worlds, "m" is mutual.
const mutual: Set<Text> = Set.of(["m"])

fn order(text: Str) -> Text {
  Ranking(parse_rules(text)).rules(mutual).map(rule => rule.name).join(" ")
}

fn overtakes(later: Str, earlier: Str) -> Bool { order("a = {earlier}\nb = {later}") == "b a" }

test "a rule moves to just ahead of the first that it narrows" {
  expect order(`
    spouse = spouse
    ancestor = parent{1..9}
    boss = boss
    parent = parent
    father = parent[sex = "male"]
    `)
    == "spouse father parent ancestor boss"
}

test "more tests, fewer moves, tighter bounds, tied counts and more absences each narrow a rule" {
  (specific, general) = each(
    (`x[has a, has b]`, `x[has b]`),
    (`[has a] x`, `x`),
    (`x x[has a]`, `x{1..3}[has a]`),
    (`x`, `x|y`),
    (`x x{0..2}`, `x{1..4}`),
    (`x (y x){0..1} y`, `(x y){1..3}`),
    (`x{n: 1..3} y{n}`, `x{1..3} y{1..3}`),
    (`x x y y`, `x{n: 1..3} y{n}`),
    (`x unless y`, `x`),
    (`x|y unless y`, `x|y unless another y`),
    (`x{m: 1..2} unless y{m}`, `x{n: 1..3} unless y{n}`),
    (`x x unless y{2}`, `x{n: 1..3} unless y{n}`),
  )
  expect overtakes(specific, general) and not overtakes(general, specific)
}

test "a rule narrows another by what it means, however it's written" {
  (specific, general) = each(
    (`parent{2}[sex = "male"]`, `parent parent`),
    (`knows[age > 60]`, `knows[age > 18]`),
    (`knows[title = "duke"]`, `knows[has title]`),
    (`x{0..2} x[has a]`, `x x{0..2}`),
    (`(x y){2}[has a]`, `x (y x){0..5} y`),
    (`x|y`, `x{0..1} y{0..1}`),
    (`x{n: 1..2} x{n}`, `(x x){1..3}`),
    (`x{1..20} y{1..20}[age > 60]`, `x x{0..19} y{0..19} y[age > 18]`),
    (`x x[has a]`, `x[has link x] x`),
    (`x|y[has a] unless y`, `x`),
    (`x unless y{1..3}`, `x unless y y`),
    (`x unless y unless z[has a]`, `x unless y|z[a = 1]`),
    (`x[has a] unless another y`, `x unless y`),
    (`x[has a]`, `x unless y[no a]`),
    (`[no link y] x`, `x unless y z`),
    (`x[a = 1] y unless another x[no a] y`, `x y unless x[no a] y`),
    (`x{2}[has a] unless y{1..1000000}`, `x x unless y{1..1000000}`),
    (`x[has a] unless x{2..5}`, `x unless another x{1..5}`),
    (`x[has a] unless another ^x`, `x unless ^x`),
    (`m[has a]`, `m[has link m]`),
  )
  expect overtakes(specific, general) and not overtakes(general, specific)
}

test "rules whose bounds are too large to write out are ranked if they line up" {
  (specific, general) = each(
    (`x[age > 60]{1..72057594037927936}`, `x[age > 18]{1..72057594037927936}`),
    (`x{1..1000000}[title = "duke"]`, `x{1..1000000}[has title]`),
    (`x{1..100000}`, `x{1..1000000}`),
    (`^m{1..100000}`, `m{1..1000000}`),
    (`x{n: 1..1000000} ^x{n}`, `x{1..1000000} ^x{1..1000000}`),
    (`x{1..1000000} unless y{1..1000000}`, `x{1..1000000}`),
    (`x{n: 1..999}[a = 1]`, `x{m: 0..999} x[has a]`),
    (`x{0..999}[has b] x[has a]{1..999}`, `x{0..999} x[has a] x[has a]{0..998}`),
    (`x unless y{1..9999}`, `x unless y{1..999}`),
    (`x{1..999} unless y[age > 18]`, `x{1..999} unless y[age > 60]`),
    (`x{n: 1..999} unless y|z{n}`, `x{m: 1..999} unless y{m}`),
    (`(x x){200..500}`, `x{400..1000}`),
    (`x{n: 400..1000} y{n}`, `x{400..1000} y{400..1000}`),
    (`x{1..999} unless y{1..999}`, `x{n: 1..999} unless y{n}`),
    (`x x{0..99} unless y{1..100}`, `x{n: 1..999} unless y{n}`),
    (`x[has a]{1..5} x[has a]{0..994}`, `x{1..999}[has a]`),
    (`(x y){2} z[has a]{1..999}`, `x y x y z{1..999}`),
    (`x[a < start.b]{1..999}`, `[has b] x{1..999}`),
    (`x{1..999} (x y[has a]){1..999}`, `x{1..999} x y (x y){0..998}`),
    (`x{2..1000} y[has a] (x y){0..998}`, `x{1..999} x y (x y){0..998}`),
    (`x{n: 1..999}[has a] unless y{m: 1..3} z{m}`, `x{1..999} unless y{n: 1..3} z{n}`),
  )
  expect overtakes(specific, general) and not overtakes(general, specific)
}

test "a large `unless` is compared part by part, even where the rules' own patterns can't be" {
  (wide, narrow) = each(
    (`y|z{1..1000}`, `z|y{1..1000}`),
    (`y y{0..999}`, `y{1..1000}`),
    (`y{up: 1..300} ^y{1..300}`, `y{1..300} ^y{1..300}`),
    (`y{n} z|w{1..1000}`, `y{n} w|z{1..1000}`),
    (`y[age > 18]{1..1001}`, `y[age > 18]{1..1000}`),
    (`y[age > 18]{1..1000}`, `y[age > 60]{1..1000}`),
  )
  specific = "x[has a]\{1..3} w\{n: 1..2} unless {wide}"
  general = "x[has a] x\{0..2} w\{n: 1..2} unless {narrow}"
  expect overtakes(specific, general) and not overtakes(general, specific)
}

test "a rule stays where it is if it fits a path that the earlier one doesn't" {
  (later, earlier) = each(
    (`x[has a]`, `x[has b]`),
    (`x[has a]{1..3}`, `x`),
    (`x[has a]{0..1}`, `x{0..3}[has a]`),
    (`x{1..2} y`, `(x y){1..3}`),
    (`x x y`, `x{n: 1..3} y{n}`),
    (`x{1..2} y{1..2}`, `x{n: 1..3} y{n}`),
    (`x[has a]`, `x unless y`),
    (`x x{n: 1..2} unless y{n}`, `x{n: 1..3} unless y{n}`),
    (`x[age > 60]`, `x[age > 18, age < 99]`),
    (`x[has a]{1..1000001}`, `x{1..1000000}`),
    (`[has a] x`, `[has a]`),
    (`x[has a] x`, `x x unless y[no a]`),
    (`x[has a]`, `x unless y[no a] y`),
    (`x{n: 1..3} unless y{n}`, `x{1..3} unless y{n: 1..3}`),
    (`x x{0..2} z{n: 1..3} unless y{n}`, `x{n: 1..3} z{1..3} unless y{n}`),
    (`x{1..999} unless y{n: 1..3} z{n}`, `x{1..999} unless y{1..3} z{1..3}`),
    (`x{n: 1..999} z{m: 1..999} unless y{m}`, `x{n: 1..999} z{1..999} unless y{n}`),
    (`x{1..999}[has b] unless another x|y{1..999}`, `x{1..999} unless x{1..999}[has a]`),
    (`x{2..999}`, `x{n: 1..999} x{n}`),
    (`x{2..999}`, `x{1..999}[has a] x`),
    (`x{2..999}[has a]`, `x{0..999} x[has a]{2}`),
    (`x[has a]{1..999} x`, `x[has a]{1..999} x[has b]`),
    (`x[has a]{1..999}`, `x[has a]{0..999} x[has b]`),
    // Since m is mutual, the path is itself a ^m.
    (`m[has a] unless another ^m`, `m unless ^m`),
  )
  expect not overtakes(later, earlier)

  [general, specific] = parse_rules("a = {earlier}\nb = {later}") else panic("there are two rules")
  expect not is_shown_part_by_part(Marked(specific, general))
}

test "a narrower rule stays where it is if its tests would take too long to compare" {
  // So many attributes all differ, and each but the last is below their number. That leaves the
  // last just one value, which follows from no single test.
  (size, is_seen) = each((3, true), (12, false))
  tests = List.filled_by(size, at => {
    most = if at == size - 1 { size } else { size - 1 }
    List.filled_by(at, other => "a{at} != start.a{other}") + ["a{at} > 0", "a{at} <= {most}"]
  })

  expect overtakes("[{tests.flatten().join(", ")}] x", "[a{size - 1} = {size}] x") == is_seen
}

test "a rule with a long chain of tests stays where it is if it's no narrower" {
  tests = List.filled_by(30, at => "a{at} < start.a{at + 1}")
  expect not overtakes("x[{tests.join(", ")}]", `x|y[has b]`)
}

test "rules that can be matched up in very many ways don't make reading a table hang" {
  counted = List.filled_by(12, at => "x\{n{at}: 0..999}").join(" ")
  tied = List.filled_by(12, at => "y\{n{at}}").join(" ")
  longer = "{counted.replace("999", "99")} x\{0..99999} unless y\{0..99999}"
  expect not overtakes(longer, "{counted} unless {tied}")
}

test "rules with four repeats that overlap are ranked quickly" {
  narrower = List.filled_by(30, at => "b = x\{0..99} x\{0..99} x\{0..99}[job = {at}] x\{0..99}")
  text = "a = x|y\{0..99} x\{0..99} x|z\{0..99} x|w\{0..99}\n{narrower.join("\n")}"
  expect order(text) == "b ".repeat(30) + "a"
}

test "rules of a thousand parts are compared part by part" {
  parts = List.filled_by(1000, at => "k{at}\{1..999}").join(" ")
  expect overtakes("x[age > 60] {parts}", "x[age > 18] {parts}")
}

test "many rules that share an absence with a huge bound are ranked quickly" {
  jobs = List.filled_by(300, job => "a = x[job = {job}] unless y\{1..1000000}")
  expect order("b = x\n{jobs.join("\n")}") == "a ".repeat(300) + "b"
}

test "of two spellings of one rule, the first stays first" {
  (one, other) = each(
    (`x`, `x`),
    (`x[has a]{2}`, `x[has a] x[has a]`),
    (`x{1..3}`, `x x{0..2}`),
    (`x|y`, `y|x|x`),
    (`m`, `m[has link m]`),
    (`m{1..1000000}`, `m|^m{1..1000000}`),
    (`x unless y`, `x unless another y`),
    (`x[age > 2]`, `x[age >= 3, has age]`),
    (`x{1..1000000}`, `x x{0..999999}`),
    (`x|y{1..1000000}`, `y|x|x{1..1000000}`),
    (`x unless (y z){1..999}`, `x unless y (z y){0..998} z`),
    (`m{1..1000000}`, `m[has link m]{1..1000000}`),
    (`x{n: 1..999} x{n}`, `(x x){1..999}`),
    (`x{400..1000}`, `(x x){200..499} x{0..2}`),
    (`x unless y{1..1000000}`, `x unless another y{1..1000000}`),
    (`x unless y{1..1000}`, `x unless y{1..500} unless y{501..1000}`),
    (`[a > 5] x[a > start.a, a > 1]{400..999}`, `[a > 5] x[a > start.a, a > 2]{400..999}`),
    (
      `m{1..1001} x{1..1001} unless another (x m){0..1000} x|m{1..1001} y[has age]{1..1001}`,
      `m{1..1001} x{1..1001} unless (x m){0..1000} x|m{1..1001} y[has age]{1..1001}`,
    ),
    (`x{1..72057594037927936} x{0..9}`, `x{1..9} x{0..72057594037927935} x{0..1}`),
  )
  expect not overtakes(one, other) and not overtakes(other, one)
}

test "by the model, a rule only overtakes one that fits all of its paths" {
  set_time_limit(120s)
  var compared = 0
  for seed in 0..15_000 {
    var rng = random.new(u64(seed))
    var earlier = draw_row(edit rng, "term"), later = altered(edit rng, earlier)
    if seed >= 12_000 {
      earlier = respelled(edit rng, earlier)
      later = respelled(edit rng, tightened(edit rng, later))
    }

    if seed % 2 == 0 { swap(edit earlier, edit later) }
    earlier.name = "a"
    later.name = "b"
    text = "{row_text(earlier)}\n{row_text(later)}"
    [general, specific] = parse_rules(text) else panic("there are two rows")

    // These bounds are small, so ranking never lines them up. That's tried here too.
    if order(text) == "a b" and not is_shown_part_by_part(Marked(specific, general)) { continue }

    for _ in 0..10 {
      world = draw_world(edit rng)
      for _, rivals in world.walks(0).group_by(walk => walk.end()) {
        for walk in rivals.filter(walk => not world.row_readings(later, walk, rivals).is_empty()) {
          expect not world.row_readings(earlier, walk, rivals).is_empty()
          compared += 1
        }
      }
    }
  }

  expect compared > 3000
}

test "no pair of rules is slow to rank, however many of their repeats overlap" {
  for seed in 0..60 {
    var rng = random.new(u64(seed))
    size = 2 + rng.below(14)
    general = overlapping(edit rng, size, ["x", "x|y"], 999)
    specific = overlapping(edit rng, size, ["x"], 99)
    tied = List.filled_by(rng.below(size + 1), at => "z\{n{at}}").join(" ")

    // The later rule also fits paths that are too long for the earlier one.
    expect not overtakes(
      "{specific} x\{0..99999} unless z\{0..99999}",
      if tied.is_empty() { general } else { "{general} unless {tied}" },
    )
  }
}

fn overlapping(edit rng: random.Rng, size: Size, steps: [Text], most: Size) -> Text {
  List
    .filled_by(size, at => "{steps[rng.below(steps.size)]}\{n{at}: {rng.below(5) / 4}..{most}}")
    .join(" ")
}

test "raising the bounds doesn't let a rule hide a stricter copy of itself, however it's split up" {
  set_time_limit(120s)
  var compared = 0
  for seed in 0..400 {
    if not is_stricter_copy_first(seed, 0) { continue }
    expect is_stricter_copy_first(seed, 1000)
    compared += 1
  }

  expect compared > 80
}

fn is_stricter_copy_first(seed: Size, extra: Int) -> Bool {
  var rng = random.new(u64(seed))
  row = stretched(draw_row(edit rng, "term"), extra)
  general = respelled(edit rng, Row { ..row, name: "a" })
  specific = respelled(edit rng, tightened(edit rng, Row { ..row, name: "b" }))
  order("{row_text(general)}\n{row_text(specific)}") == "b a"
}

test "a rule overtakes another just when the model finds it more specific" {
  set_time_limit(120s)
  rows = each(Universe.all).measured_rows(250)
  rules = rows
    .flat_map(measured => parse_rules(row_text(measured.row)))
    .map(rule => undirected(rule, mutual))
  var narrower = 0
  for later, specific in rows {
    for earlier, general in rows {
      expect narrows(rules[later], rules[earlier], mutual) == specific.narrows(general)
      if specific.narrows(general) and not specific.fits.is_empty() { narrower += 1 }
    }
  }

  expect narrower > 2000
}

// Tests that one node passes, and for each of them, a test that follows from it.
data Brackets { strict: List<Text>, loose: List<Text> }

// The node's attribute a3 is 3, as is the start's, and so on.
fn draw_brackets(edit rng: random.Rng, size: Size) -> Brackets {
  var strict = List<Text>(), loose = List<Text>()
  attributes = 1 + rng.below(size)
  while strict.size < size {
    (own, other) = (rng.below(attributes), rng.below(attributes + 2))
    symbol = symbols[rng.below(symbols.size)]
    true_ones = if own < other { "< <= !=" } else if own > other { "> >= !=" } else { "= <= >=" }
    if not true_ones.words().has(symbol) { continue }

    is_constant = rng.below(2) == 0
    operand = if is_constant { "{other}" } else { "start.a{other}" }
    var looser: List<Text> = ["has a{own}", "a{own} {symbol} {operand}"]
    if symbol is "<" | ">" {
      looser += ["a{own} {symbol}= {operand}", "a{own} != {operand}"]
    }

    if is_constant and symbol is "<" | "<=" | "=" { looser.push("a{own} < {other + 9}") }
    if is_constant and symbol is ">" | ">=" | "=" { looser.push("a{own} != {other - 9}") }
    strict.push("a{own} {symbol} {operand}")
    loose.push(looser[rng.below(looser.size)])
  }

  rng.shuffle(edit loose)
  Brackets { strict, loose }
}

test "the number of tests makes no difference to which of two rules is the narrower" {
  set_time_limit(120s)
  (size, seeds) = each((3, 20), (10, 10), (40, 3), (400, 1))

  // The last two don't match part by part.
  (specific, general) = each(
    (`x[?]`, `x[?]`),
    (`[?] x`, `[?] x`),
    (`x[?]{1..1000}`, `x[?]{1..1000}`),
    (`x[?]{1..3}`, `x[?] x{0..2}`),
    (`x|y[?]`, `x[?]{0..1} y[?]{0..1}`),
  )
  for seed in 0..seeds {
    var rng = random.new(u64(seed))
    brackets = draw_brackets(edit rng, size)
    (strict, loose) = (brackets.strict.join(", "), brackets.loose.join(", "))
    narrow = specific.replace("?", "{strict}, age > 60")
    expect overtakes(narrow, general.replace("?", "{loose}, age > 18"))
    expect overtakes(narrow, general.replace("?", "{strict}, age > 18"))
    expect not overtakes(narrow, general.replace("?", "{loose}, age > 61"))

    // These fit the same paths.
    one = specific.replace("?", "{strict}, age = 61")
    other = specific.replace("?", "age > 60, {loose}, age < 62, {strict}")
    expect not overtakes(one, other) and not overtakes(other, one)
  }
}

test "bounds and spelling make no difference to which of two rules is the narrower" {
  set_time_limit(120s)
  for seed in 0..200 {
    var rng = random.new(u64(seed))
    (wide, narrow) = draw_plan(edit rng).with_stricter(edit rng)
    (general, specific) = (wide.spelled(edit rng), narrow.spelled(edit rng))
    expect overtakes(specific, general) and not overtakes(general, specific)
    expect not overtakes(wide.spelled(edit rng), general)
  }
}
