// Gathers relations into one entry for each that's distinct, within a summary's limits.

import ./link_path { LinkPath }
import ./matcher { Relation }

// One of the relations between two nodes, with the closest of the paths that are given it.
pub data Entry { name: Text, term: Text, counts: Map<Text, Size>, paths: List<LinkPath> }

internal spec fn Entry.is_for(self, name: Str, term: Str, counts: Map<Text, Size>) -> Bool {
  @name == name and @term == term and @counts == counts
}

// No relation has two entries.
pub spec fn are_distinct(entries: [Entry]) -> Bool {
  every later, entry in entries {
    every earlier in 0..later {
      not entries[earlier].is_for(entry.name, entry.term, entry.counts)
    }
  }
}

pub spec fn are_within(entries: [Entry], most_paths: Size, limit: Size?) -> Bool {
  (if limit is some(most) { entries.size <= most })
    and every entry in entries { 1 <= entry.paths.size <= most_paths }
}

// Two relations are the same if their labels are, whichever rules they came from.
pub type Label { name: Text, term: Text, counts: List<(Text, Size)> }

pub fn Label.new(name: Str, term: Str, counts: Map<Text, Size>) -> Label {
  claim result.is_for(name, term, counts)

  Label { name, term, counts: counts.keys().sorted().map(key => (key, counts[key])) }
}

spec fn Label.is_for(self, name: Str, term: Str, counts: Map<Text, Size>) -> Bool {
  @name == name
    and @term == term
    and (every pair in @counts { counts.get(pair.0) == pair.1 })
    and (every key, count in counts { @counts.has((key, count)) })
    and every later in 0..@counts.size {
      every earlier in 0..later { @counts[earlier].0 < @counts[later].0 }
    }
}

proof fn same_relation_same_label(one: Label, other: Label, entry: Entry, relation: Relation) {
  require one.is_for(entry.name, entry.term, entry.counts)
  require other.is_for(relation.name, relation.term, relation.counts)

  claim (one == other) == entry.is_for(relation.name, relation.term, relation.counts)

  if entry.counts == relation.counts {
    same_members_sorted(one.counts, other.counts, (a, b) => a.0 < b.0)
  }
}

// `positions` says where each label is in `entries`.
pub type Summary {
  pub readonly most_paths: Size,
  pub readonly limit: Size?,
  pub readonly entries: List<Entry> = [],
  positions: Map<Label, Size> = Map(),
} where most_paths > 0
  claim are_distinct(@entries) and are_within(@entries, @most_paths, @limit)
  claim @positions.size == @entries.size and every at, entry in @entries {
    @positions.value_at(at) == at
      and @positions.key_at(at).is_for(entry.name, entry.term, entry.counts)
  }

pub fn Summary.new(most_paths: Size, limit: Size?) -> Summary {
  require most_paths > 0

  Summary { most_paths, limit }
}

// Returns how many more paths would be kept for a relation.
pub fn Summary.room(self, label: Label) -> Size {
  if @positions.get(label) is some(at) { return @most_paths - @entries[at].paths.size }
  if @limit == @entries.size { 0 } else { @most_paths }
}

// The first to be added are the ones that are kept, so they have to come closest first.
pub fn Summary.add(edit self, take relation: Relation) {
  claim @most_paths == old @most_paths and @limit == old @limit

  // The relation's path is the only one that's added, and only to the relation's entry.
  claim every at, entry in @entries {
    every path in entry.paths {
      (path == old relation.path
          and entry.is_for(old relation.name, old relation.term, old relation.counts))
        or ((old @entries).get(at) is some(before)
          and before.paths.has(path)
          and identical(entry, Entry { ..before, paths: entry.paths }))
    }
  }

  label = Label(relation.name, relation.term, relation.counts)
  prove every at, entry in @entries {
    (@positions.key_at(at) == label) == entry.is_for(relation.name, relation.term, relation.counts)
  } by {
    same_relation_same_label(@positions.key_at(at), label, entry, relation)
  }

  if @room(label) == 0 { return }

  Relation { name, term, counts, path } = take relation
  if @positions.get(label) is some(at) {
    @entries[at].paths.push(path)
  } else {
    @positions[label] = @entries.size
    @entries.push(Entry { name, term, counts, paths: [path] })
  }
}
