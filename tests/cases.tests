// Asks a table about a graph, and gives each answer as a line of text such as "uncle: a b c d".

import relations { Graph, LinkPath, Relation, Table }

pub const family_rules: Str = embed "../demo/family.rules"

pub fn line(relation: Relation) -> Text { line_of(relation.term, [relation.path]) }

fn line_of(term: Str, paths: [LinkPath]) -> Text {
  "{term}: {paths.map(path => path.nodes.join(" ")).join(", ")}"
}

pub data Case { terms: Table, graph: Graph }

pub fn Case.new(rules: Str, take graph: Graph) -> Case { Case { terms: Table.parse(rules), graph } }

pub fn Case.best(self, from: Str, to: Str, avoid: [Text] = []) -> Text? {
  @terms.best(@graph, from, to, avoid).map(line)
}

// It also expects `best` to give the first of them.
pub fn Case.between(self, from: Str, to: Str, avoid: [Text] = []) -> List<Text> {
  found = @terms.between(@graph, from, to, avoid)
  expect @terms.best(@graph, from, to, avoid) == found.first()
  found.map(line)
}

pub fn Case.summary(
  self,
  from: Str,
  to: Str,
  paths: Size = 1,
  limit: Size? = none,
  avoid: [Text] = [],
) -> List<Text> {
  found = @terms.summary(@graph, from, to, paths, limit, avoid)
  found.map(entry => line_of(entry.term, entry.paths))
}

pub fn Case.related(self, from: Str, avoid: [Text] = []) -> List<Text> {
  @terms.related(@graph, from, avoid).map(line)
}

pub fn Case.bearers(
  self,
  from: Str,
  name: Str,
  counts: [(Text, Size)] = [],
  avoid: [Text] = [],
) -> List<Text> {
  @terms.bearers(@graph, from, name, counts, avoid).map(line)
}
