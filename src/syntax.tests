import ./helpers { parsed }

fn refusal(text: Str) -> Text {
  _ = parsed(text) catch error { return "{error.column}: {error.message}" }
  "accepted"
}

fn step(kind: Str) -> Step { Step { moves: [Move { kind }] } }

test "steps follow one another, and each may have a choice of moves" {
  choice = Step { moves: [Move { kind: "b", is_backward: true }, Move { kind: "père \"c\"" }] }
  expect parsed(`a ^b|"père ""c"""`).segments
    == [Segment { steps: [step("a")] }, Segment { steps: [choice] }]
}

test "a step or a group can be repeated, and a name used again has the same bounds" {
  expect parsed(`a{2} (b c){n: 0..3} d{n}`).segments == [
    Segment { steps: [step("a")], least: 2, most: 2 },
    Segment { steps: [step("b"), step("c")], least: 0, most: 3, name: "n" },
    Segment { steps: [step("d")], least: 0, most: 3, name: "n" },
  ]
}

test "tests belong to the start, a step or the end of a repeat" {
  pattern = parsed(`[has x] a[no link ^b]{1..2}[x <= -3, y != "hi", z > start.w]`)
  [segment] = pattern.segments else panic("there's one segment")
  expect pattern.start_conditions == [:has(:attribute("x"))]
  expect segment.steps[0].conditions == [:lacks(:link(Move { kind: "b", is_backward: true }))]
  expect segment.end_conditions == [
    :compare("x", :at_most, :constant(:number(-3))),
    :compare("y", :unequal, :constant(:text("hi"))),
    :compare("z", :greater, :of_start("w")),
  ]
}

test "a mistake is reported with its column" {
  expect refusal("") == "1: expected a pattern"
  expect refusal("a*") == "2: expected a kind of link"
  expect refusal(`a{1..}`) == "6: expected a number of repeats, from 0 to 2^56"
  expect refusal(`a{-1}`) == "3: expected a number of repeats, from 0 to 2^56"
  expect refusal(`a{3..2}`) == "3: the bounds are out of order"
  expect refusal(`a{n}`) == `3: no earlier count is named "n"`
  expect refusal(`a{n: 1} b{n: 2}`) == `11: "n" already has bounds`
  expect refusal(`(a{2} b)`) == "3: a group can't hold a repeat or another group"
  expect refusal("(a b") == `5: expected ")"`
  expect refusal("a[x]") == "4: expected =, !=, <, <=, > or >="
  expect refusal("a[x = y]") == "7: expected a whole number, a text in quotes or start.ATTRIBUTE"
  expect refusal(`a[x = "y]`) == "10: expected a closing quote"
}
