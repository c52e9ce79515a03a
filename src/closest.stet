// Finds the paths that a summary has room for, closest first.
//
// Each rule's search goes one link further at a time, in order of rank, so that none gets ahead of
// the paths that are needed. A path is found only by the first shape that has it, which is the one
// that gives it its term and its counts.

import ./graph { Graph, NodeNumber }
import ./link_path { LinkPath }
import ./matcher { Matcher }
import ./pattern { most_links }
import ./rule { Rule }
import ./search { Bundle, Search }
import ./summary { Label, Summary }

pub type Closest {
  graph: read Graph,
  rules: [Rule],
  end: NodeNumber,
  // One for each of the best rules, as far as the last that's still needed.
  searches: List<Search>,
  length: Size = 0,
  // The rank of the next rule to look for paths of this length.
  turn: Size = 0,
  // What the rules have found of this length so far, best first.
  bundles: List<Bundle> = [],
}

// A bundle, by its position, and the first of its paths that nothing hides.
pub type Lead { bundle: Size, label: Label, first: LinkPath }

// The rules are in order of rank.
pub fn Closest.new(graph: Graph, rules: [Rule], start: NodeNumber, end: NodeNumber) -> Closest {
  Closest { graph, rules, end, searches: rules.map(rule => Search(graph, rule.pattern, start)) }
}

// Gives the next rule its turn, and returns the relations that it gives to paths of the current
// length, in the order of their first paths. It leaves out those that the summary has no room for,
// and returns none once no rule can add to it.
pub fn Closest.next(edit self, edit matcher: Matcher, summary: Summary) -> Map<Label, List<Lead>>? {
  // A rule that can add nothing is still needed while it may hide the paths of a worse one.
  while not @may_add(try Size.of(@searches.size - 1), summary) { _ = @searches.pop() }

  if @turn >= @searches.size {
    @turn = 0
    @length += 1
    @bundles.clear()
  }

  @turn += 1
  @leads(edit matcher, @turn - 1, summary)
}

// Whether the summary could have room for a path that a rule has yet to find.
fn Closest.may_add(self, rank: Size, summary: Summary) -> Bool {
  rule = @rules[rank]
  if @searches[rank].is_over() { return false }
  if rule.pattern.segments.all(segment => segment.name is none) {
    return summary.room(label_by(rule, Map())) > 0
  }

  summary.limit != summary.entries.size or summary.entries.any(entry => {
    entry.paths.size < summary.most_paths
      and entry.name == rule.name
      and (copy rule.pattern).with_counts(entry.counts) is some(fixed)
      and most_links(fixed.segments) >= @length
  })
}

fn label_by(rule: Rule, counts: Map<Text, Size>) -> Label {
  Label(rule.name, rule.wording.term(counts), counts)
}

fn Closest.leads(
  edit self,
  edit matcher: Matcher,
  rank: Size,
  summary: Summary,
) -> Map<Label, List<Lead>> {
  rule = @rules[rank]
  shapes = @searches[rank].shapes_within(@graph, rule.pattern, matcher.avoided, @length, @end)
  var leads = List<Lead>()
  for shape in shapes {
    bundle: Bundle = match matcher.allowed(rule, shape.repeats, @end) {
      :any_path => shape.bundle(rank)
      :only(path) => :single(path)
      :no_path => continue
    }

    label = label_by(rule, rule.pattern.counts(shape.repeats))
    if summary.room(label) > 0 {
      // If the better bundles have all of its paths, it can hide none that they don't.
      first = bundle.unhidden(@graph, @searches, @bundles, 1).pop() else continue
      leads.push(Lead { bundle: @bundles.size, label, first })
    }

    @bundles.push(bundle)
  }

  leads.sort_with((a, b) => a.first.comes_before(b.first))
  leads.group_by(lead => lead.label)
}

// Returns the first so many paths of one relation's leads.
pub fn Closest.paths(self, leads: [Lead], count: Size) -> List<LinkPath> {
  if count <= 1 { return leads.first_items(count).map(lead => lead.first) }

  var paths = List<LinkPath>()
  for lead in leads {
    if paths.get(count - 1) is some(last) and last.comes_before(lead.first) { break }
    paths += @bundles[lead.bundle].unhidden(@graph, @searches, @bundles[..lead.bundle], count)
    paths.sort_with((a, b) => a.comes_before(b))
    paths.truncate(count)
  }

  paths
}
