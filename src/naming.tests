import random { Rng }
import ../test/support/graphs { ring }
import ./graph { Link }
import ./helpers { pipeline }
import ./model { Counts, Row, Walk, World }
import ./samples {
  altered, draw_busy_world, draw_rival_rows, draw_row, draw_world, graph_of, mirrored, row_text,
  stretched, tightened,
}
import ./universe { Universe, in_rank }

// A world and a table, for the model and for the package. The rows are in order of rank.
data Trial { world: World, rows: List<Row>, graph: Graph, terms: Table, avoid: List<Int> = [] }

data Answer { term: Text, counts: Counts, walk: Walk }

// These rows are too varied for the model to rank, so it takes the package's order. It ranks
// smaller ones itself, in a test below.
fn Trial.new(seed: Size, is_avoiding: Bool = false) -> Trial {
  var rng = random.new(u64(seed))
  world = draw_world(edit rng)
  written = List.filled_by(4, index => draw_row(edit rng, "term{index}"))
  terms = Table.parse(written.map(row_text).join("\n"))
  by_term = Map.of(written, row => (row.term, row))
  graph = graph_of(world)
  rows = terms.ranked_for(graph).rules.map(rule => by_term[rule.wording.term(Map())])
  avoid = if is_avoiding { draw_avoided(edit rng, world) } else { [] }
  Trial { world, rows, graph, terms, avoid }
}

// The list may have the start in it, or a node twice.
fn draw_avoided(edit rng: Rng, world: World) -> List<Int> {
  List.filled_by(1 + rng.below(2), _ => rng.below(world.ages.size))
}

fn ids(nodes: [Int]) -> List<Text> { nodes.map(node => "{node}") }

// The model's term for a walk is from the first row that fits it. A walk that's avoided gets
// none, but is still a rival.
fn Trial.answer(self, walk: Walk, rivals: [Walk]) -> Answer? {
  if not walk.is_clear_of(@avoid) { return none }
  for row in @rows {
    if @world.row_readings(row, walk, rivals).first() is some(counts) {
      return Answer { term: row.term, counts, walk }
    }
  }

  none
}

fn answer_of(relation: Relation) -> Answer {
  walk = Walk {
    nodes: relation.path.nodes.map(id => id.to_int() else panic("a world's ids are numbers")),
    ways: relation.path.moves.map(move => if move.is_backward {
      "^{move.kind}"
    } else {
      move.kind
    }),
  }

  counts = Map.of(relation.counts.entry_list(), entry => (entry.key, Int(entry.value)))
  Answer { term: relation.term, counts, walk }
}

test "the relations between two nodes are the model's, in order, and the best is the first" {
  set_time_limit(120s)
  (is_avoiding, enough) = each((false, 3000), (true, 1500))
  var compared = 0
  for seed in 0..1500 { compared += Trial(seed, is_avoiding).compare_between() }
  expect compared > enough
}

test "a path gets the most specific term that fits it, by the model's own order of rank" {
  set_time_limit(120s)
  pool = each(Universe.all).measured_rows(100)
  var rng = random.new(2), compared = 0
  for _ in 0..300 {
    var written = copy pool
    rng.shuffle(edit written)
    written.truncate(6)

    world = draw_world(edit rng)
    terms = Table.parse(written.map(measured => row_text(measured.row)).join("\n"))
    rows = in_rank(written).map(measured => measured.row)
    compared += Trial { world, rows, graph: graph_of(world), terms }.compare_between()

    // However the rows are ranked, no term is given where a narrower one fits.
    by_term = Map.of(written, measured => (measured.row.term, measured))
    for end, rivals in world.walks(0).group_by(walk => walk.end()) {
      for given in terms.between(graph_of(world), "0", "{end}").map(answer_of) {
        for narrower in written.filter(other => other.narrows(by_term[given.term])) {
          expect world.row_readings(narrower.row, given.walk, rivals).is_empty()
        }
      }
    }
  }

  expect compared > 300
}

// Returns how many relations were compared.
fn Trial.compare_between(self) -> Int {
  var compared = 0
  for end in 0..@world.ages.size {
    walks = @world.walks(0).filter(walk => walk.end() == end)
    expected = walks.filter_map(walk => @answer(walk, walks))
    found = @terms.between(@graph, "0", "{end}", ids(@avoid))
    expect found.map(answer_of) == expected.sorted_by(answer => @rank_of(answer))
    expect @terms.best(@graph, "0", "{end}", ids(@avoid)) == found.first()
    compared += found.size
  }

  compared
}

fn Trial.rank_of(self, answer: Answer) -> Int {
  @rows.find_where(row => row.term == answer.term) else panic("each term is from a row")
}

test "those who bear a relation are the model's, each with their best path for it" {
  set_time_limit(120s)
  (is_avoiding, enough_with_several) = each((false, 50), (true, 25))
  var compared = 0, with_several_counts = 0
  for seed in 0..1500 {
    trial = Trial(seed, is_avoiding)
    for (name, counts) in trial.rows.flat_map(row => questions(row, seed)) {
      found = trial.terms.bearers(trial.graph, "0", name, counts, ids(trial.avoid)).map(answer_of)
      ends = List.filled_by(trial.world.ages.size, end => end)
      expect found == ends.filter_map(end => trial.best_for(name, counts, end))
      compared += found.size
      if counts.size > 1 { with_several_counts += found.size }
    }
  }

  expect compared > 1000 and with_several_counts > enough_with_several
}

// Asks for a row's relation with none of its counts, then its first, its first two, and so on.
fn questions(row: Row, seed: Size) -> List<(Text, List<(Text, Size)>)> {
  var rng = random.new(u64(seed))
  names = Set.of(row.form.groups.filter_map(group => group.name)).keys()
  counts = names.map(name => (name, Size([0, 1, 1, 2][rng.below(4)])))
  List.filled_by(counts.size + 1, size => (row.name, copy counts[..size]))
}

// Returns the answer for the first walk that fits the first row of a name that any walk fits.
fn Trial.best_for(self, name: Str, counts: [(Text, Size)], end: Int) -> Answer? {
  walks = @world.walks(0).filter(walk => walk.end() == end)
  for row in @rows.filter(row => row.name == name) {
    fitting = walks.filter(walk => @world.row_readings(row, walk, walks)
      .any(reading => { counts.all(((key, count)) => reading.get(key) == count) }))
    if fitting.first_where(walk => walk.is_clear_of(@avoid)) is some(first) {
      return @answer(first, walks)
    }
  }

  none
}

// The model's answer for each walk to a node, closest first.
fn Trial.closest(self, end: Int) -> List<Answer> {
  walks = @world.walks(0).filter(walk => walk.end() == end)
  answers = walks.filter_map(walk => @answer(walk, walks))
  answers.sorted_by(answer => (answer.walk.ways.size, @rank_of(answer)))
}

// Groups the items that are the same, in the order that they first come.
fn grouped<T: Copy + Owned>(items: [T], is_same: fn(T, T) -> Bool) -> List<List<T>> {
  var groups = List<List<T>>()
  for item in items {
    if groups.find_where(group => is_same(group[0], item)) is some(at) {
      groups[at].push(item)
    } else {
      groups.push([item])
    }
  }

  groups
}

fn is_same_relation(a: Relation, b: Relation) -> Bool {
  a.name == b.name and a.term == b.term and a.counts == b.counts
}

fn relations_of(entry: Entry) -> List<Relation> {
  entry.paths.map(path => Relation {
    name: entry.name,
    term: entry.term,
    counts: entry.counts,
    path,
  })
}

test "a summary is the model's relations, each once, closest first" {
  set_time_limit(120s)
  (is_avoiding, enough) = each((false, 2000), (true, 1000))
  var compared = 0
  for seed in 0..1500 {
    trial = Trial(seed, is_avoiding)
    for end in 0..trial.world.ages.size {
      found = trial.terms.summary(trial.graph, "0", "{end}", paths: 1000, avoid: ids(trial.avoid))
      expected = grouped(trial.closest(end), (a, b) => a.term == b.term and a.counts == b.counts)
      expect found.map(entry => relations_of(entry).map(answer_of)) == expected
      compared += found.size
    }
  }

  expect compared > enough
}

test "among many paths and rules that overlap, a summary is `between` cut down to its limits" {
  set_time_limit(120s)
  is_layered = each(false, true)
  var with_several = 0, cut_short = 0
  for seed in 0..400 {
    var rng = random.new(u64(seed))
    world = draw_busy_world(edit rng, is_layered)
    terms = Table.parse(draw_rival_rows(edit rng).map(row_text).join("\n"))
    graph = graph_of(world)
    related = terms.related(graph, "0")
    for end in world.ages.size - 2..world.ages.size {
      closest = terms.between(graph, "0", "{end}").sorted_by(relation => relation.path.moves.size)
      expect related.first_where(relation => relation.path.end() == "{end}") == closest.first()

      all = grouped(closest, is_same_relation)
      expect terms.summary(graph, "0", "{end}", paths: 1_000_000).map(relations_of) == all

      (paths, limit) = (1 + rng.below(4), rng.below(all.size + 2))
      expect terms.summary(graph, "0", "{end}", paths, limit).map(relations_of)
        == all.first_items(limit).map(group => group.first_items(paths).list())
      with_several += all.count(group => group.size > paths)
      if 0 < limit < all.size { cut_short += 1 }
    }
  }

  expect with_several > 500 and cut_short > 100
}

test "among many paths and rules that overlap, avoiding nodes only takes their paths out" {
  set_time_limit(120s)
  is_layered = each(false, true)
  var rerouted = 0, cut_off = 0
  for seed in 0..300 {
    var rng = random.new(u64(seed))
    world = draw_busy_world(edit rng, is_layered)
    terms = Table.parse(draw_rival_rows(edit rng).map(row_text).join("\n"))
    graph = graph_of(world)
    avoided = draw_avoided(edit rng, world)
    (end, avoid) = ("{world.ages.size - 1}", ids(avoided))
    all = terms.between(graph, "0", end)
    left = all.filter(relation => answer_of(relation).walk.is_clear_of(avoided))
    expect terms.between(graph, "0", end, avoid) == left
    expect terms.best(graph, "0", end, avoid) == left.first()

    closest = left.sorted_by(relation => relation.path.moves.size)
    expect terms.related(graph, "0", avoid).first_where(relation => relation.path.end() == end)
      == closest.first()

    groups = grouped(closest, is_same_relation)
    (paths, limit) = (1 + rng.below(4), 1 + rng.below(groups.size + 1))
    expect terms.summary(graph, "0", end, paths, limit, avoid).map(relations_of)
      == groups.first_items(limit).map(group => group.first_items(paths).list())
    if left.first() != all.first() {
      if left.is_empty() { cut_off += 1 } else { rerouted += 1 }
    }
  }

  expect rerouted > 20 and cut_off > 20
}

test "those who are related are the model's, each by their closest path" {
  set_time_limit(120s)
  (is_avoiding, enough, enough_unlike) = each((false, 2000, 30), (true, 1000, 15))
  var compared = 0, unlike_best = 0
  for seed in 0..1500 {
    trial = Trial(seed, is_avoiding)
    avoid = ids(trial.avoid)
    found = trial.terms.related(trial.graph, "0", avoid)
    ends = List.filled_by(trial.world.ages.size, end => end)
    expect found.map(answer_of) == ends.filter_map(end => trial.closest(end).first())
    compared += found.size
    unlike_best += found.count(
      one => trial.terms.best(trial.graph, "0", one.path.end(), avoid) != one
    )
  }

  expect compared > enough and unlike_best > enough_unlike
}

test "shuffling or repeating the links changes no answer" {
  set_time_limit(120s)
  for seed in 0..500 {
    trial = Trial(seed)
    var rng = random.new(u64(seed)), edges = trial.world.edges + trial.world.edges[..2]
    rng.shuffle(edit edges)
    shuffled = graph_of(World { ..trial.world, edges })
    terms = trial.terms
    expect terms.best(shuffled, "0", "1") == terms.best(trial.graph, "0", "1")
    expect terms.between(shuffled, "0", "1") == terms.between(trial.graph, "0", "1")
    expect terms.summary(shuffled, "0", "1", 2) == terms.summary(trial.graph, "0", "1", 2)
    expect terms.related(shuffled, "0") == terms.related(trial.graph, "0")
    name = trial.rows[0].name
    expect terms.bearers(shuffled, "0", name) == terms.bearers(trial.graph, "0", name)
  }
}

test "writing or leaving out ^ on a mutual kind changes no answer" {
  set_time_limit(120s)
  (tables, extra) = each((500, 0), (20, 1000))
  var compared = 0
  for seed in 0..tables {
    var rng = random.new(u64(seed))

    // These rows are so alike that their ranks decide most answers.
    row = stretched(draw_row(edit rng, "term"), extra)
    var rows = [row, row, tightened(edit rng, row), altered(edit rng, row)]
    rng.shuffle(edit rows)
    for index, edit each_row in rows { each_row.term = "term{index}" }

    text = rows.map(row_text).join("\n")
    plain = Table.parse(text.replace("^m", "m"))
    terms = Table.parse(rows.map(one => row_text(mirrored(edit rng, one))).join("\n"))
    graph = graph_of(draw_world(edit rng))
    found = terms.bearers(graph, "0", row.name)
    expect found == plain.bearers(graph, "0", row.name)
    expect terms.between(graph, "0", "1") == plain.between(graph, "0", "1")
    expect terms.best(graph, "0", "1") == plain.best(graph, "0", "1")
    expect terms.summary(graph, "0", "1", 2) == plain.summary(graph, "0", "1", 2)
    expect terms.related(graph, "0") == plain.related(graph, "0")
    compared += found.size
  }

  expect compared > tables / 4
}

test "a region that's joined on at one node changes no answer, and doesn't make a query hang" {
  terms = Table.parse(
    each(
      `kin = x|y|m|from{1..30} ^x|^y|^from{1..30}`,
      `kin = x|^x|y|^y|m|from|^from{n: 2..40}`,
      `kin = x|m{1..3} unless another x|y|from{0..30} m{0..1} ^x|^from{2..30}`,
    )
  )
  var compared = 0
  for seed in 0..60 {
    var rng = random.new(u64(seed))
    world = draw_world(edit rng)
    links = world.edges.map(edge => Link("{edge.from}", edge.kind, "{edge.to}"))
    nodes = Set.of(links.flat_map(link => [link.from, link.to])).keys()

    // A path that went in could only come out by the same node, so none does.
    joint = Link(nodes[rng.below(nodes.size)], "from", "t0")
    small = Graph(links, mutual: ["m"])
    large = Graph(links + [joint] + pipeline(40), mutual: ["m"])
    for to in nodes {
      found = terms.between(small, nodes[0], to)
      expect terms.between(large, nodes[0], to) == found
      expect terms.best(large, nodes[0], to) == found.first()
      expect terms.summary(large, nodes[0], to, 2) == terms.summary(small, nodes[0], to, 2)
      compared += found.size
    }
  }

  expect compared > 30
}

// A world with a region full of cycles joined on at node 0, and the same with just the links to it.
// No path between the world's nodes can go in, but a search that went as far as a huge bound allows
// would go round it thousands of times.
data Surrounded { small: Graph, large: Graph }

fn Surrounded.new(world: World) -> Surrounded {
  ways_in = ["x", "y", "m"].flat_map(kind => [Link("0", kind, "100"), Link("101", kind, "0")])
  region = ["x", "y", "m"].flat_map(kind => ring(kind, 1000, first: 100))
  Surrounded { small: graph_of(world, ways_in), large: graph_of(world, ways_in + region) }
}

test "a rule that gives the best term doesn't search beyond its path, whatever its bounds" {
  var compared = 0
  for seed in 0..20 {
    var rng = random.new(u64(seed))
    world = draw_world(edit rng)
    graphs = Surrounded(world)
    for _ in 0..50 {
      // An `unless` may still search to its bounds.
      row = draw_row(edit rng, "term")
      bans = row.bans.filter(ban => ban.form.groups.all(group => group.name is none))
      terms = Table.parse(row_text(Row { ..stretched(row, 1_000_000), bans }))
      for end in 0..world.ages.size {
        first = terms.between(graphs.small, "0", "{end}").first() else continue
        expect terms.best(graphs.large, "0", "{end}") == first
        compared += 1
      }
    }
  }

  expect compared > 300
}

test "no rule searches beyond the paths of a summary that's full, whatever its rank or bounds" {
  set_time_limit(120s)
  var compared = 0
  for seed in 0..20 {
    var rng = random.new(u64(seed))
    world = draw_world(edit rng)
    graphs = Surrounded(world)
    for _ in 0..15 {
      // An `unless` may still search to its bounds.
      rows = draw_rival_rows(edit rng).map(row => Row { ..stretched(row, 1_000_000), bans: [] })
      terms = Table.parse(rows.map(row_text).join("\n"))
      end = "{rng.below(world.ages.size)}"
      paths = 1 + rng.below(2)
      var full = terms.summary(graphs.small, "0", end, paths, 2)
      full.truncate(full.find_where(entry => entry.paths.size < paths) else full.size)
      expect terms.summary(graphs.large, "0", end, paths, full.size) == full
      compared += full.size
    }
  }

  expect compared > 100
}

test "avoiding nodes doesn't send a search round a region that leads nowhere, whatever its bounds" {
  set_time_limit(120s)
  var with_path = 0, cut_off = 0
  for seed in 0..20 {
    var rng = random.new(u64(seed))
    world = draw_world(edit rng)
    graphs = Surrounded(world)
    for _ in 0..30 {
      // An `unless` may still search to its bounds.
      row = Row { ..stretched(draw_rival_rows(edit rng)[0], 1_000_000), bans: [] }
      terms = Table.parse(row_text(row))
      end = "{1 + rng.below(world.ages.size - 1)}"
      avoid: List<Text> = ["{1 + rng.below(world.ages.size - 1)}"]
      if terms.best(graphs.small, "0", end) is none { continue }

      first = terms.between(graphs.small, "0", end, avoid).first()
      expect terms.best(graphs.large, "0", end, avoid) == first
      expect terms.summary(graphs.large, "0", end, avoid: avoid)
        == terms.summary(graphs.small, "0", end, avoid: avoid)
      if first is none { cut_off += 1 } else { with_path += 1 }
    }
  }

  expect with_path > 50 and cut_off > 50
}

test "one repeated step takes one pass, and gives the first path that `between` does" {
  var with_path = 0, without = 0
  for seed in 0..20 {
    var rng = random.new(u64(seed))
    world = draw_world(edit rng)
    graphs = Surrounded(world)
    for _ in 0..12 {
      var row = stretched(draw_row(edit rng, "term"), [0, 1_000_000, 1_000_000][rng.below(3)])
      row.bans.clear()
      row.form.groups.truncate(1)
      row.form.groups[0].hops.truncate(1)
      terms = Table.parse(row_text(row))
      bearers = terms.bearers(graphs.large, "0", row.name)
      for end in 0..world.ages.size {
        first = terms.between(graphs.small, "0", "{end}").first()
        expect terms.best(graphs.large, "0", "{end}") == first
        expect bearers.first_where(relation => relation.path.end() == "{end}") == first
        if first is none { without += 1 } else { with_path += 1 }
      }
    }
  }

  expect with_path > 200 and without > 200
}

test "one repeated step takes one pass, however far back two ways to a node divide" {
  var rails: List<Link> = [Link("top", "x", "a0"), Link("top", "x", "b0"), Link("y", "y", "y")]
  for at in 0..40_000 {
    for rail in ["a", "b"] {
      rails += [Link("{rail}{at}", "x", "{rail}{at + 1}"), Link("{rail}{at}", "x", "rung{at}")]
    }
  }

  expect Table.parse(`below = x{1..1000000}`).best(Graph(rails), "top", "y") is none
}

test "a list doesn't trace a path to someone whom a better rule has reached" {
  chain = List.filled_by(20_000, at => Link("{at}", "next", "{at + 1}"))
  graph = Graph(chain + chain.map(link => Link("0", "hub", link.to)))
  found = Table.parse("kin = hub\nkin = next\{1..1000000}").bearers(graph, "0", "kin")
  expect found.size == 20_000 and found.all(relation => relation.path.moves.size == 1)

  least = each(1, 2)
  expect Table.parse("kin = hub\nkin = next\{{least}..1000000}").related(graph, "0") == found
}
