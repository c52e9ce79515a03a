// Times the queries on graphs of a million links, and on ones with very many paths.
import random
import relations { Graph, Link, Table }

const family_rules: Str = embed "../demo/family.rules"

fn timed<T: Owned, E>(label: Str, work: fn() -> T fails E) -> T fails E {
  started = Clock.monotonic()
  outcome = work()
  Log.line("{label}: {(Clock.monotonic() - started).ms()} ms")
  outcome
}

// Each of a generation's people is the child of a random couple in the next.
fn pedigree(generations: Int, people: Int) -> List<Link> {
  var rng = random.new(1), links = List<Link>()
  for generation in 0..generations {
    for person in 0..people {
      couple = rng.below(people / 2)
      for parent in [2 * couple, 2 * couple + 1] {
        links.push(Link("{generation}.{person}", "parent", "{generation + 1}.{parent}"))
      }
    }
  }

  links
}

fn time_family() {
  links = pedigree(20, 25_000)
  graph = timed("family, building", () => Graph(links))
  terms = Table.parse(family_rules)
  timed("family, 100 best terms", () => {
    for person in 1..=100 { _ = terms.best(graph, "5.0", "4.{person}") }
  })

  timed("family, all terms for 100 pairs", () => {
    for person in 1..=100 { _ = terms.between(graph, "5.0", "4.{person}") }
  })

  cousins = timed("family, all cousins", () => terms.bearers(graph, "5.0", "cousin"))
  Log.line("  {cousins.size} found")
}

fn time_company(span: Int) {
  links = List.filled_by(1_000_000, person => Link("{person + 1}", "boss", "{person / span}"))
  graph = timed("teams of {span}, building", () => Graph(links))
  terms = Table.parse(`
    report = ^boss{level: 1..20}
    colleague = boss{up: 1..20} ^boss{down: 1..20}
    `)
  _ = timed("teams of {span}, a best term", () => terms.best(graph, "999999", "500000"))
  reports = timed("teams of {span}, all reports", () => terms.bearers(graph, "0", "report"))
  Log.line("  {reports.size} found")
}

fn time_chain() {
  graph = Graph(List.filled_by(10_000, at => Link("{at}", "next", "{at + 1}")), mutual: ["next"])
  terms = Table.parse(`connected = next{hops: 1..1000000}`)
  _ = timed("a path of 10,000 mutual links", () => terms.best(graph, "0", "10000"))
}

// The report and the chart come from one table, so every longer walk between them passes it twice.
fn time_lineage() {
  links = pedigree(20, 50) + [Link("report", "parent", "0.0"), Link("chart", "parent", "0.0")]
  terms = Table.parse(`shares a source = parent{1..20} ^parent{1..20}`)
  _ = timed("lineage with a bottleneck", () => terms.between(Graph(links), "report", "chart"))
}

// Each rule is compared with all of the earlier ones.
fn time_tables() {
  _ = timed("reading the family table", () => Table.parse(family_rules))
  jobs = List.filled_by(1000, job => "job {job} = boss\{1..5} ^boss[job = {job}]")
  _ = timed("reading 1,000 rules", () => Table.parse(jobs.join("\n")))
  endless = "chain = next\{1..1000000}\nshorter = next\{1..100000}"
  _ = timed("reading two rules with huge bounds", () => Table.parse(endless))
}

fn main() {
  time_tables()
  time_family()
  time_company(8)
  time_company(1_000_000)
  time_chain()
  time_lineage()
}
