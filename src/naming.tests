import random
import ./model { Counts, Row, Walk, World }
import ./samples { draw_row, draw_world, graph_of, row_text }

// A world and a table, for the model and for the package. The rows are in the package's order of
// rank, which specificity.tests checks.
data Trial { world: World, rows: List<Row>, graph: Graph, terms: Table }

data Answer { term: Text, counts: Counts, walk: Walk }

fn Trial.new(seed: Size) -> Trial {
  var rng = random.new(u64(seed))
  world = draw_world(edit rng)
  written = List.filled_by(4, index => draw_row(edit rng, "term{index}"))
  terms = Table.parse(written.map(row_text).join("\n"))
  by_term = Map.of(written, row => (row.term, row))
  Trial {
    world,
    rows: terms.rules.map(rule => by_term[rule.wording.term(Map())]),
    graph: graph_of(world),
    terms,
  }
}

// The model's term for a walk is from the first row that fits it.
fn Trial.answer(self, walk: Walk, rivals: [Walk]) -> Answer? {
  for row in @rows {
    if @world.row_readings(row, walk, rivals).first() is some(counts) {
      return Answer { term: row.term, counts, walk }
    }
  }

  none
}

fn answer_of(relation: Relation) -> Answer {
  walk = Walk {
    nodes: relation.path.nodes.map(id => id.to_int() else panic("a world's ids are numbers")),
    ways: relation.path.moves.map(move => if move.is_backward {
      "^{move.kind}"
    } else {
      move.kind
    }),
  }

  counts = Map.of(relation.counts.entry_list(), entry => (entry.key, Int(entry.value)))
  Answer { term: relation.term, counts, walk }
}

test "the relations between two nodes are the model's, in order, and the best is the first" {
  set_time_limit(120s)
  var compared = 0
  for seed in 0..1500 {
    trial = Trial(seed)
    for end in 0..trial.world.ages.size {
      walks = trial.world.walks(0).filter(walk => walk.end() == end)
      expected = walks.filter_map(walk => trial.answer(walk, walks))
      found = trial.terms.between(trial.graph, "0", "{end}")
      expect found.map(answer_of) == expected.sorted_by(answer => trial.rank_of(answer))
      expect trial.terms.best(trial.graph, "0", "{end}") == found.first()
      compared += found.size
    }
  }

  expect compared > 3000
}

fn Trial.rank_of(self, answer: Answer) -> Int {
  @rows.find_where(row => row.term == answer.term) else panic("each term is from a row")
}

test "those who bear a relation are the model's, each with their best path for it" {
  set_time_limit(120s)
  var compared = 0, with_several_counts = 0
  for seed in 0..1500 {
    trial = Trial(seed)
    for (name, counts) in trial.rows.flat_map(row => questions(row, seed)) {
      found = trial.terms.bearers(trial.graph, "0", name, counts).map(answer_of)
      ends = List.filled_by(trial.world.ages.size, end => end)
      expect found == ends.filter_map(end => trial.best_for(name, counts, end))
      compared += found.size
      if counts.size > 1 { with_several_counts += found.size }
    }
  }

  expect compared > 1000 and with_several_counts > 50
}

// Asks for a row's relation with none of its counts, then its first, its first two, and so on.
fn questions(row: Row, seed: Size) -> List<(Text, List<(Text, Size)>)> {
  var rng = random.new(u64(seed))
  names = Set.of(row.form.groups.filter_map(group => group.name)).keys()
  counts = names.map(name => (name, Size([0, 1, 1, 2][rng.below(4)])))
  List.filled_by(counts.size + 1, size => (row.name, copy counts[..size]))
}

// Returns the answer for the first walk that fits the first row of a name that any walk fits.
fn Trial.best_for(self, name: Str, counts: [(Text, Size)], end: Int) -> Answer? {
  walks = @world.walks(0).filter(walk => walk.end() == end)
  for row in @rows.filter(row => row.name == name) {
    fitting = walks.filter(walk => @world.row_readings(row, walk, walks)
      .any(reading => { counts.all(((key, count)) => reading.get(key) == count) }))
    if fitting.first() is some(walk) { return @answer(walk, walks) }
  }

  none
}

test "shuffling or repeating the links changes no answer" {
  set_time_limit(120s)
  for seed in 0..500 {
    trial = Trial(seed)
    var rng = random.new(u64(seed)), edges = trial.world.edges + trial.world.edges[..2]
    rng.shuffle(edit edges)
    shuffled = graph_of(World { ..trial.world, edges })
    terms = trial.terms
    expect terms.best(shuffled, "0", "1") == terms.best(trial.graph, "0", "1")
    expect terms.between(shuffled, "0", "1") == terms.between(trial.graph, "0", "1")
    name = trial.rows[0].name
    expect terms.bearers(shuffled, "0", name) == terms.bearers(trial.graph, "0", name)
  }
}
