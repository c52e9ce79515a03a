// Gathers relations into one entry for each that's distinct, within a summary's limits.

import ./link_path { LinkPath }
import ./matcher { Relation }

// One of the relations between two nodes, with the closest of the paths that are given it.
pub data Entry { name: Text, term: Text, counts: Map<Text, Size>, paths: List<LinkPath> }

// Two relations are the same if their labels are, whichever rules they came from.
pub type Label { name: Text, term: Text, counts: List<(Text, Size)> }

pub fn Label.new(name: Str, term: Str, counts: Map<Text, Size>) -> Label {
  Label { name, term, counts: counts.keys().sorted().map(key => (key, counts[key])) }
}

// `positions` says where each label is in `entries`.
pub type Summary {
  pub readonly most_paths: Size,
  pub readonly limit: Size?,
  pub readonly entries: List<Entry> = [],
  positions: Map<Label, Size> = Map(),
} where most_paths > 0

pub fn Summary.new(most_paths: Size, limit: Size?) -> Summary {
  require most_paths > 0

  Summary { most_paths, limit }
}

// Returns how many more paths would be kept for a relation.
pub fn Summary.room(self, label: Label) -> Size {
  if @positions.get(label) is some(at) { return @most_paths - @entries[at].paths.size }
  if @limit == @entries.size { 0 } else { @most_paths }
}

// The first to be added are the ones that are kept, so they have to come closest first.
pub fn Summary.add(edit self, take relation: Relation) {
  label = Label(relation.name, relation.term, relation.counts)
  if @room(label) == 0 { return }

  Relation { name, term, counts, path } = take relation
  if @positions.get(label) is some(at) {
    @entries[at].paths.push(path)
  } else {
    @positions[label] = @entries.size
    @entries.push(Entry { name, term, counts, paths: [path] })
  }
}
