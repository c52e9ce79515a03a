// Names the relatives in a small family, by the table in family.rules.
import relations { Graph, Link, Node, Table }

const family_rules: Str = embed "family.rules"

fn person(id: Str, sex: Str, born: Int) -> Node {
  Node(id, [("sex", :text(sex)), ("born", :number(born))])
}

fn household(parents: [Text], children: [Text]) -> List<Link> {
  children.flat_map(child => parents.map(parent => Link(child, "parent", parent)))
}

fn family() -> Graph {
  var links: List<Link> = [Link("Tom", "spouse", "Mia")]
  links += household(["Olga"], ["Rose"])
  links += household(["Rose"], ["Mia", "Ken"])
  links += household(["Mia", "Tom"], ["Ann", "Bob"])
  links += household(["Tom", "Sue"], ["Hal"])
  links += household(["Ken"], ["Liz"])
  links += household(["Liz"], ["Max"])
  people = [
    person("Ann", "female", 1992),
    person("Bob", "male", 1989),
    person("Mia", "female", 1963),
    person("Ken", "male", 1960),
  ]

  Graph(links, people, mutual: ["spouse"])
}

fn main() {
  terms = Table.parse(family_rules)
  graph = family()

  Console.print("The best term for each of Ann's relatives:")
  for relative in ["Mia", "Bob", "Hal", "Ken", "Olga", "Max", "Sue"] {
    Console.print("  {relative}: {terms.best(graph, "Ann", relative)?.term else "no relation"}")
  }

  Console.print("Every path from Ann to Bob:")
  for relation in terms.between(graph, "Ann", "Bob") {
    Console.print("  {relation.term}: {relation.path}")
  }

  Console.print("What Bob is to Ann, with each relation once:")
  for entry in terms.summary(graph, "Ann", "Bob", paths: 2) {
    Console.print("  {entry.term}")
    for path in entry.paths { Console.print("    {path}") }
  }

  Console.print("What everyone is to Ann:")
  for relation in terms.related(graph, "Ann") {
    Console.print("  {relation.path.end()}: {relation.term}")
  }

  Console.print("All of Ann's cousins:")
  for cousin in terms.bearers(graph, "Ann", "cousin") {
    counts = cousin.counts.map((name, count) => "{name} {count}")
    Console.print("  {cousin.path.end()}: {cousin.term} ({counts.join(", ")})")
  }
}
