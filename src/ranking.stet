// Ranks a table's rules for a graph, so that a general one doesn't hide one that narrows it.
//
// Whether one rule narrows another can depend on which kinds of link are mutual, and only a graph
// says that. So the rules are ranked once as if no kind were, and a query only compares again the
// pairs that its graph could change.

import ./direction { directed_kinds, undirected }
import ./rule { Rule }
import ./specificity { Likeness, narrows }

// What's known of whether a rule narrows an earlier one. `apart` is a no for every graph, and
// `directed` is the answer where none of their directed kinds is mutual.
type Verdict = not_compared | apart | directed(Bool)

pub type Ranking {
  pub readonly written: List<Rule>,
  kinds_by_rule: List<Set<Text>>,
  // For each rule, a verdict on each earlier one.
  verdicts: List<List<Verdict>>,
  // The order where none of the deciding kinds is mutual.
  usual: Frozen<List<Rule>>,
  deciding_kinds: Set<Text>,
}
  claim is_permutation(@usual.value, @written)

pub fn Ranking.new(take written: List<Rule>) -> Ranking {
  claim identical(result.written, old written)

  kinds_by_rule = written.map(rule => directed_kinds(rule))
  all_kinds = Set.of(kinds_by_rule.flat_map(kinds => kinds.keys()))
  likenesses = written.map(rule => Likeness(rule, all_kinds))

  var verdicts = List.filled_by(written.size, later => List.filled(later, Verdict.not_compared))
  var deciding_kinds = Set<Text>()
  usual = ranked(written, (later, earlier) => {
    if not likenesses[later].may_narrow(likenesses[earlier], all_kinds) {
      verdicts[later][earlier] = :apart
      return false
    }

    deciding_kinds.add_all(kinds_by_rule[later])
    deciding_kinds.add_all(kinds_by_rule[earlier])
    is_narrower = narrows(written[later], written[earlier], Set())
    verdicts[later][earlier] = :directed(is_narrower)
    is_narrower
  })

  Ranking { written, kinds_by_rule, verdicts, usual: Frozen.of(usual), deciding_kinds }
}

// Returns the rules in order of rank, best first, for a graph that has these mutual kinds.
pub fn Ranking.rules(self, mutual: Set<Text>) -> Frozen<List<Rule>> {
  // No rule is lost, repeated or changed.
  claim is_permutation(result.value, @written)

  if not @deciding_kinds.has_any(mutual) { return @usual }

  // Only these are compared, so it can't matter whether a mutual kind was written with ^.
  respelled = @written.map(rule => undirected(rule, mutual))
  is_affected = @kinds_by_rule.map(kinds => kinds.has_any(mutual))
  Frozen.of(ranked(@written, (later, earlier) => match @verdicts[later][earlier] {
    :apart => false
    :directed(is_narrower) if not is_affected[later] and not is_affected[earlier] => is_narrower
    :directed(_) | :not_compared => narrows(respelled[later], respelled[earlier], mutual)
  }))
}

// Each rule goes just ahead of the first that it narrows, or else last. `is_narrower` is given
// their positions in `rules`.
fn ranked(rules: [Rule], is_narrower: fn(Size, Size) -> Bool) -> List<Rule> {
  claim is_permutation(result, rules)

  var ordered = List<Rule>(), positions = List<Size>()
  for later, rule in rules {
    rank = positions.find_where(earlier => is_narrower(later, earlier)) else positions.size
    ordered.insert(rank, rule)
    positions.insert(rank, later)
  }

  ordered
}
