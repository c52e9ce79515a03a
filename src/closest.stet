// Finds the paths that a summary has room for, closest first.
//
// Each rule's search goes one link further at a time, in order of rank, so that none gets ahead of
// the paths that are needed. A path is found only by the first shape that has it, which is the one
// that gives it its term and its counts.

import ./graph { Graph, NodeNumber }
import ./link_path { LinkPath }
import ./matcher { Matcher }
import ./rule { Rule }
import ./search { Bundle, Search }
import ./summary { Label, Summary }

pub type Closest {
  graph: read Graph,
  rules: [Rule],
  pub readonly end: NodeNumber,
  searches: List<Search>,
  length: Size = 0,
  // What the rules have found of this length so far, best first.
  bundles: List<Bundle> = [],
}

// A bundle, by its position, and the first of its paths that nothing hides.
pub type Lead { bundle: Size, label: Label, first: LinkPath }

// The rules are in order of rank.
pub fn Closest.new(graph: Graph, rules: [Rule], start: NodeNumber, end: NodeNumber) -> Closest {
  Closest { graph, rules, end, searches: rules.map(rule => Search(graph, rule.pattern, start)) }
}

pub fn Closest.is_over(self, summary: Summary) -> Bool {
  summary.is_full() or @searches.all(search => search.is_over())
}

pub fn Closest.go_further(edit self) {
  @length += 1
  @bundles.clear()
}

// Returns the relations that a rule gives to paths of the current length, in the order of their
// first paths, unless the summary has no room for them. The better rules have to be asked first.
pub fn Closest.leads(
  edit self,
  edit matcher: Matcher,
  rank: Size,
  summary: Summary,
) -> Map<Label, List<Lead>> {
  rule = @rules[rank]
  shapes = @searches[rank].shapes_within(@graph, rule.pattern, @length, @end)
  var leads = List<Lead>()
  for shape in shapes {
    bundle: Bundle = match matcher.allowed(rule, shape.repeats, @end) {
      :any_path => shape.bundle(rank)
      :only(path) if rule.pattern.fits(@graph, path, shape.repeats) => :single(path)
      :only(_) | :no_path => continue
    }

    counts = rule.pattern.counts(shape.repeats)
    label = Label(rule.name, rule.wording.term(counts), counts)
    if summary.room(label) > 0 {
      // If the better bundles have all of its paths, it can hide none that they don't.
      first = bundle.unhidden(@graph, @searches, @bundles, 1).pop() else continue
      leads.push(Lead { bundle: @bundles.size, label, first })
    }

    @bundles.push(bundle)
  }

  leads.sort_with((a, b) => a.first.comes_before(b.first))
  leads.group_by(lead => lead.label)
}

// Returns the first so many paths of one relation's leads.
pub fn Closest.paths(self, leads: [Lead], count: Size) -> List<LinkPath> {
  if count <= 1 { return leads.first_items(count).map(lead => lead.first) }

  var paths = leads.first_items(count).flat_map(lead => {
    @bundles[lead.bundle].unhidden(@graph, @searches, @bundles[..lead.bundle], count)
  })

  paths.sort_with((a, b) => a.comes_before(b))
  paths.truncate(count)
  paths
}
