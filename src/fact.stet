// What's known of one node of a path that's being reasoned about.

import ./condition { Condition, Feature }

// Whether a condition holds of the node at a position in a path.
pub data Fact { at: Size, condition: Condition, holds: Bool = true }

// Returns the feature that a fact is about, and whether it's there, unless it's a comparison.
pub fn Fact.presence(self) -> (Feature, Bool)? {
  match @condition {
    :has(feature) => (feature, @holds)
    :lacks(feature) => (feature, not @holds)
    :compare(_, _, _) => none
  }
}
