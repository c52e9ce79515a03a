// Tests on the nodes that a path passes.

import ./graph { Graph, Move, Value }

// A longer symbol comes before one that it starts with, so a parser can try them in this order.
pub table Comparison | symbol: Str {
  equal              | "="
  unequal            | "!="
  at_most            | "<="
  at_least           | ">="
  less               | "<"
  greater            | ">"
}

// `of_start` is an attribute of the path's first node.
pub type Operand = constant(Value) | of_start(Text)

pub type Feature = attribute(Text) | link(Move)

pub type Condition = compare(Text, Comparison, Operand) | has(Feature) | lacks(Feature)

// Returns the attribute or the link of a node that a test is about.
pub fn Condition.feature(self) -> Feature {
  match self {
    :compare(name, _, _) => :attribute(name)
    :has(feature) | :lacks(feature) => feature
  }
}

// What it means for a node to pass a bracket's tests, on a path from `start`.
pub spec fn passes_all(conditions: [Condition], graph: Graph, start: Str, node: Str) -> Bool {
  opaque

  every condition in conditions { passes_one(condition, graph, start, node) }
}

spec fn passes_one(condition: Condition, graph: Graph, start: Str, node: Str) -> Bool {
  match condition {
    :has(:attribute(name)) => graph.attribute(node, name) is not none
    :lacks(:attribute(name)) => graph.attribute(node, name) is none
    :has(:link(move)) => any to: Text { graph.joins(node, move, to) }
    :lacks(:link(move)) => every to: Text { not graph.joins(node, move, to) }
    :compare(name, comparison, :constant(other)) =>
      graph.attribute(node, name) is some(value) and compares(value, comparison, other)
    :compare(name, comparison, :of_start(other_name)) => graph.attribute(node, name) is some(value)
      and graph.attribute(start, other_name) is some(other)
      and compares(value, comparison, other)
  }
}

spec fn compares(left: Value, comparison: Comparison, right: Value) -> Bool {
  if left == right { return comparison is :equal | :at_most | :at_least }
  is_below = match (left, right) {
    (:number(a), :number(b)) => a < b
    (:text(a), :text(b)) => a < b
    else => return comparison is :unequal
  }

  if is_below {
    comparison is :unequal | :at_most | :less
  } else {
    comparison is :unequal | :at_least | :greater
  }
}

pub fn all_hold(conditions: [Condition], graph: Graph, start: Str, node: Str) -> Bool {
  claim result == passes_all(conditions, graph, start, node)

  conditions.all(condition => condition.holds(graph, start, node))
}

fn Condition.holds(self, graph: Graph, start: Str, node: Str) -> Bool {
  claim result == passes_one(self, graph, start, node)

  match self {
    :has(feature) => feature.is_on(graph, node)
    :lacks(feature) => not feature.is_on(graph, node)
    :compare(name, comparison, operand) => {
      // Nothing is known of a missing attribute, so even "!=" doesn't hold of it.
      value = graph.attribute(node, name) else return false
      match operand {
        :constant(other) => comparison.holds(value, other)
        :of_start(other_name) =>
          graph.attribute(start, other_name) is some(other) and comparison.holds(value, other)
      }
    }
  }
}

fn Feature.is_on(self, graph: Graph, node: Str) -> Bool {
  match self {
    :attribute(name) => graph.attribute(node, name) is not none
    :link(move) => graph.has_link(node, move)
  }
}

pub fn Comparison.holds(self, left: Value, right: Value) -> Bool {
  claim result == compares(left, self, right)

  match self {
    :equal => left == right
    :unequal => left != right
    :at_most => left == right or is_less(left, right)
    :at_least => left == right or is_less(right, left)
    :less => is_less(left, right)
    :greater => is_less(right, left)
  }
}

// A text is neither less nor greater than a number.
fn is_less(left: Value, right: Value) -> Bool {
  match left {
    :number(a) => right is :number(b) and a < b
    :text(a) => right is :text(b) and a < b
  }
}
