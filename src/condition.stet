// Tests on the nodes that a path passes.

import ./graph { Graph, Move, Value }

// A longer symbol comes before one that it starts with, so a parser can try them in this order.
pub table Comparison | symbol: Str {
  equal              | "="
  unequal            | "!="
  at_most            | "<="
  at_least           | ">="
  less               | "<"
  greater            | ">"
}

// `of_start` is an attribute of the path's first node.
pub type Operand = constant(Value) | of_start(Text)

pub type Feature = attribute(Text) | link(Move)

pub type Condition = compare(Text, Comparison, Operand) | has(Feature) | lacks(Feature)

pub fn all_hold(conditions: [Condition], graph: Graph, start: Str, node: Str) -> Bool {
  conditions.all(condition => condition.holds(graph, start, node))
}

fn Condition.holds(self, graph: Graph, start: Str, node: Str) -> Bool {
  match self {
    :has(feature) => feature.is_on(graph, node)
    :lacks(feature) => not feature.is_on(graph, node)
    :compare(name, comparison, operand) => {
      // Nothing is known of a missing attribute, so even "!=" doesn't hold of it.
      value = graph.attribute(node, name) else return false
      match operand {
        :constant(other) => comparison.holds(value, other)
        :of_start(other_name) =>
          graph.attribute(start, other_name) is some(other) and comparison.holds(value, other)
      }
    }
  }
}

fn Feature.is_on(self, graph: Graph, node: Str) -> Bool {
  match self {
    :attribute(name) => graph.attribute(node, name) is not none
    :link(move) => graph.number_of(node) is some(number)
      and not graph.neighbors_of(number, graph.canonical(move)).is_empty()
  }
}

pub fn Comparison.holds(self, left: Value, right: Value) -> Bool {
  match self {
    :equal => left == right
    :unequal => left != right
    :at_most => left == right or is_less(left, right)
    :at_least => left == right or is_less(right, left)
    :less => is_less(left, right)
    :greater => is_less(right, left)
  }
}

// A text is neither less nor greater than a number.
fn is_less(left: Value, right: Value) -> Bool {
  match left {
    :number(a) => right is :number(b) and a < b
    :text(a) => right is :text(b) and a < b
  }
}
