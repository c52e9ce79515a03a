import random
import ./condition { Condition, Operand }

const names: List<Text> = ["a", "b"]

// Some of these have no room between them, and some have none on one side.
const constants: List<Value> = [
  :number(Int.min_value()),
  :number(0),
  :number(1),
  :number(3),
  :number(Int.max_value() - 1),
  :text(""),
  :text("k"),
  :text("k\u{0}"),
  :text("k\u{0}k"),
]

fn draw_fact(edit rng: random.Rng, choices: [Value]) -> Fact {
  name = names[rng.below(2)]
  comparison = Comparison.all[rng.below(6)]
  condition: Condition = match rng.below(9) {
    0 => :has(:attribute(name))
    1 => :lacks(:attribute(name))
    2..=4 => :compare(name, comparison, :constant(choices[rng.below(choices.size)]))
    else => :compare(name, comparison, :of_start(names[rng.below(2)]))
  }

  Fact { at: rng.below(2), condition, holds: rng.below(4) > 0 }
}

// Four attributes need no more room than this above a constant, or the least value of a type.
fn values_near(choices: [Value]) -> List<Value?> {
  var values: List<Value?> = [none]
  for base in choices + [Value.number(Int.min_value()), :text("")] {
    for step in 0..=4 {
      match base {
        :number(number) => if number.checked_add(step) is some(next) { values.push(:number(next)) }
        :text(text) => values.push(:text(text + "\u{0}".repeat(step)))
      }
    }
  }

  values
}

fn is_true(fact: Fact, value: Value?, start: [Value?]) -> Bool {
  fact.holds == match fact.condition {
    :has(_) => value is not none
    :lacks(_) => value is none
    :compare(_, comparison, :constant(other)) => value is some(own) and comparison.holds(own, other)
    :compare(_, comparison, :of_start(name)) => value is some(own)
      and start[if name == "a" { 0 } else { 1 }] is some(other)
      and comparison.holds(own, other)
  }
}

// Tries every value for the start's two attributes, and then for each of the other node's.
fn is_possible_by_trial(facts: [Fact], values: [Value?]) -> Bool {
  [start_a, start_b, own_a, own_b] = List.filled_by(4, index => {
    facts.filter(fact => fact.at == index / 2 and demand_of(fact)?.0 == names[index % 2])
  }) else panic("there are four")

  values.any(a => values.any(b => {
    start = [a, b]
    start_a.all(fact => is_true(fact, a, start))
      and start_b.all(fact => is_true(fact, b, start))
      and values.any(value => own_a.all(fact => is_true(fact, value, start)))
      and values.any(value => own_b.all(fact => is_true(fact, value, start)))
  }))
}

test "facts are possible just when trying every value finds some that make them true" {
  set_time_limit(120s)
  var possible = 0
  for seed in 0..10_000 {
    var rng = random.new(u64(seed)), budget = Budget { left: 10_000 }
    choices = List.filled_by(2, _ => constants[rng.below(constants.size)])
    facts = List.filled_by(1 + rng.below(9), _ => draw_fact(edit rng, choices))
    is_possible = has_possible_attributes(facts, edit budget)
    expect is_possible == is_possible_by_trial(facts, values_near(choices))
    if is_possible { possible += 1 }
  }

  expect 2000 < possible < 8000
}

test "guesses about some nodes aren't all tried again when another has no way to differ" {
  compare = Condition.compare("a", :unequal, :of_start("a"))
  three = Operand.constant(:number(3))
  var facts = List.filled_by(40, at => Fact { at: at + 1, condition: compare })
  facts += List.filled_by(41, at => Fact { at, condition: :compare("a", :at_least, three) })
  facts += [0, 40].map(at => Fact { at, condition: :compare("a", :at_most, three) })

  var budget = Budget { left: 100_000 }
  expect not has_possible_attributes(facts, edit budget)
}
