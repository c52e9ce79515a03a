// The places where a rule depends on which way a link points.

import ./graph { Move }
import ./rule { Rule }

// Returns the rule with no ^ on a mutual kind, so that all of its spellings become one.
pub fn undirected(take rule: Rule, mutual: Set<Text>) -> Rule {
  edit_moves(edit rule, (edit move, _) => if mutual.has(move.kind) { move.is_backward = false })
  rule
}

// Returns the kinds that a rule follows backward or tests for. Whether any other kind is mutual has
// no bearing on how two rules compare, since both just follow it forward.
pub fn directed_kinds(take rule: Rule) -> Set<Text> {
  var kinds = Set<Text>()
  edit_moves(edit rule, (edit move, is_test) => {
    if move.is_backward or is_test { kinds.add(move.kind) }
  })

  kinds
}

// `change` is given each move, and whether it's in a test on links.
fn edit_moves(edit rule: Rule, change: fn(edit Move, Bool)) {
  rule.edit_patterns((edit pattern) => {
    for edit segment in pattern.segments {
      for edit step in segment.steps {
        for edit move in step.moves { change(edit move, false) }
      }
    }
  })

  rule.edit_brackets((edit conditions) => {
    for edit condition in conditions {
      if edit condition is :has(:link(move)) | :lacks(:link(move)) { change(edit move, true) }
    }
  })
}
