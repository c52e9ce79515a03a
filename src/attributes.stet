// Says whether a path's nodes can have attributes that make some facts true.
//
// Each attribute starts with the least value there is, and is raised only as far as a fact forces
// it. So there's nothing to guess, unless two attributes can be put right by raising either, as
// with "!=".

import ./budget { Budget }
import ./condition { Comparison }
import ./fact { Fact }
import ./graph { Value }

// Every value has a place on one line, where adding 1 gives the next value.
type Point = i128

const missing: Point = least_number - 1
const least_number: Point = Int.min_value()
const least_text: Point = i128(Int.max_value()) + 1

// How one value stands to another. A number is neither less nor greater than a text.
type Order = one_missing | less | equal | greater | number_to_text | text_to_number

table orders_for(comparison: Comparison) -> List<Order> {
  :equal    => [:equal]
  :unequal  => [:less, :greater, :number_to_text, :text_to_number]
  :at_most  => [:less, :equal]
  :at_least => [:equal, :greater]
  :less     => [:less]
  :greater  => [:greater]
}

// An attribute has to stand to a constant in one of these orders.
data Limit { constant: Point, orders: List<Order> }

// The same for an attribute and one of the start's. They're given by their positions.
data Pair { own: Size, other: Size, orders: List<Order> }

// What's left to try. No attribute can be less than its value here.
data Attempt { values: List<Point>, pairs: List<Pair> }

pub fn has_possible_attributes(facts: [Fact], edit budget: Budget) -> Bool {
  budget.spend(3 * facts.size)
  (limits, pairs) = demands(facts)
  var values = List<Point>()
  for own in limits {
    values.push(least_within(own, missing, edit budget) else return false)
  }

  var attempts: List<Attempt> = [Attempt { values, pairs }], last_guess: Size = 0
  while attempts.pop() is some(next) {
    var attempt = next
    if not attempt.settle(limits, edit budget) { continue }

    // A pair that has just failed every way goes first, so that it isn't tried again under each of
    // the guesses that have no bearing on it.
    first_unmet = attempt.pairs.find_where(pair => not pair.is_met(attempt.values)) else return true
    if attempt.pairs[last_guess].is_met(attempt.values) { last_guess = first_unmet }

    for order in reverse attempt.pairs[last_guess].orders {
      budget.spend(attempt.pairs.size)
      var guess = copy attempt
      guess.pairs[last_guess].orders = [order]
      attempts.push(guess)
    }
  }

  false
}

// Returns the limits on each attribute that the facts name, and the pairs among those.
fn demands(facts: [Fact]) -> (List<List<Limit>>, List<Pair>) {
  stems = text_stems(facts)
  var positions = Map<(Size, Text), Size>(), pairs = Map<(Size, Size), Pair>()
  var limits = List<(Size, Limit)>()
  for fact in facts {
    (name, orders) = demand_of(fact) else continue
    own = copy positions.get_or_insert((fact.at, name), positions.size)
    match fact.condition {
      :compare(_, _, :of_start(other_name)) => {
        other = copy positions.get_or_insert((0, other_name), positions.size)
        edit pair = pairs.get_or_insert((own, other), Pair { own, other, orders })
        pair.orders.retain(order => orders.has(order))
      }
      :compare(_, _, :constant(value)) =>
        limits.push((own, Limit { constant: point_of(value, stems), orders }))
      :has(_) | :lacks(_) => limits.push((own, Limit { constant: least_number, orders }))
    }
  }

  var by_attribute = List.filled(positions.size, List<Limit>())
  for (own, limit) in take limits { by_attribute[own].push(limit) }
  (by_attribute, pairs.values())
}

// Returns the attribute that a fact is about, and the orders that it allows.
fn demand_of(fact: Fact) -> (Str, List<Order>)? {
  match fact.condition {
    :compare(name, comparison, _) => (name, those_or_others(orders_for(comparison), fact.holds))
    :lacks(:attribute(name)) => (name, those_or_others([:one_missing], fact.holds))
    :has(:attribute(name)) => (name, those_or_others([:one_missing], not fact.holds))
    :has(:link(_)) | :lacks(:link(_)) => none
  }
}

fn those_or_others(take orders: List<Order>, is_those: Bool) -> List<Order> {
  if is_those { orders } else { Order.all.filter(order => not orders.has(order)) }
}

// The next text after another is that one with a zero byte added. A stem is a text without those.
fn stem_of(text: Str) -> Str {
  text[..(text.bytes.find_last_where(byte => byte != 0) else -1) + 1]
}

fn text_stems(facts: [Fact]) -> List<Text> {
  var stems: List<Text> = [""]
  for fact in facts {
    if fact.condition is :compare(_, _, :constant(:text(text))) { stems.push(stem_of(text)) }
  }

  stems.sorted()
}

// Stems are set so far apart that raising a value never gets from one to the next.
fn point_of(value: Value, stems: [Text]) -> Point {
  match value {
    :number(number) => number
    :text(text) => {
      stem = stem_of(text)
      least_text
        + (i128(stems.partition_point(other => other < stem)) << 64)
        + text.size
        - stem.size
    }
  }
}

// Returns the least value of the same type.
fn floor_of(value: Point) -> Point {
  if value == missing { missing } else if value < least_text { least_number } else { least_text }
}

// Returns how far two values must at least be raised to be in this order, or none if they can't.
fn Order.raised(self, left: Point, right: Point) -> (Point, Point)? {
  floor = max(max(floor_of(left), floor_of(right)), least_number)
  match self {
    :one_missing if left == missing or right == missing => (left, right)
    :less => (max(left, floor), max(right, max(left, floor) + 1))
    :equal => (max(max(left, right), floor), max(max(left, right), floor))
    :greater => (max(left, max(right, floor) + 1), max(right, floor))
    :number_to_text if left < least_text => (max(left, least_number), max(right, least_text))
    :text_to_number if right < least_text => (max(left, least_text), max(right, least_number))
    :one_missing | :number_to_text | :text_to_number => none
  }
}

fn Pair.is_met(self, values: [Point]) -> Bool {
  (own, other) = (values[@own], values[@other])
  @orders.any(order => order.raised(own, other) == (own, other))
}

// Returns the least value, from this one up, that's within all of the limits.
fn least_within(limits: [Limit], take value: Point, edit budget: Budget) -> Point? {
  loop {
    budget.spend(limits.size)
    before = value
    for limit in limits {
      ways = limit.orders.filter_map(order => order.raised(value, limit.constant))
      value = try ways.filter(way => way.1 == limit.constant).map(way => way.0).min()
    }

    if value == before { return value }
  }
}

// Raises the values as far as the pairs force them, or returns false if there's no way to.
fn Attempt.settle(edit self, limits: [List<Limit>], edit budget: Budget) -> Bool {
  // Unless a value leaps to another type or over a limit, a rise is passed along each pair just
  // once. So one that goes on for longer is going round a cycle, such as a < b < a.
  var passes_since_leap = 0
  while passes_since_leap <= @pairs.size {
    budget.spend(@pairs.size)
    passes_since_leap += 1
    var is_settled = true
    for pair in @pairs {
      ways = pair.orders.filter_map(order => order.raised(@values[pair.own], @values[pair.other]))
      own = ways.map(way => way.0).min() else return false
      other = ways.map(way => way.1).min() else return false
      for (at, least) in [(pair.own, own), (pair.other, other)] {
        if least <= @values[at] { continue }
        value = least_within(limits[at], least, edit budget) else return false
        if value > least or floor_of(value) != floor_of(@values[at]) { passes_since_leap = 0 }
        @values[at] = value
        is_settled = false
      }
    }

    if is_settled { return true }
  }

  false
}
