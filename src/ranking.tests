import random
import ./rule { parse_rules }
import ./samples { altered, draw_row, respelled, row_text, stretched, tightened }
import ./universe { Universe }

// Ranks the rules for every choice of mutual kinds, with and without what a Ranking has saved.
fn expect_same_as_afresh(rules: [Rule]) {
  ranking = Ranking(rules)
  for kinds in ["", "x", "y", "m", "x y", "x m", "y m", "x y m"] {
    mutual = Set<Text>.of(kinds.words().map(kind => "{kind}"))
    plain = rules.map(rule => undirected(rule, mutual))
    afresh = ranked(rules, (later, earlier) => narrows(plain[later], plain[earlier], mutual))
    expect ranking.rules(mutual).value == afresh
  }
}

test "what's saved when a table is read never changes the order of small rules" {
  set_time_limit(120s)
  universe = each(Universe.all)
  var rng = random.new(1)
  for _ in 0..60 {
    rows = List.filled_by(8, index => universe.draw_row(edit rng, "term{index}"))
    expect_same_as_afresh(parse_rules(rows.map(row_text).join("\n")))
  }
}

test "what's saved when a table is read never changes the order of similar rules" {
  set_time_limit(120s)
  (tables, extra) = each((150, 0), (15, 1000))
  for seed in 0..tables {
    var rng = random.new(u64(seed))
    row = stretched(draw_row(edit rng, "term"), extra)
    rows = [row, altered(edit rng, row), respelled(edit rng, tightened(edit rng, row))]
    expect_same_as_afresh(parse_rules(rows.map(row_text).join("\n")))
  }
}

test "a query ranks nothing again if its graph's mutual kinds can't change the order" {
  ranking = Ranking(parse_rules(`
    spouse = spouse
    husband = spouse[sex = "male"]
    cook = knows ^knows[job = "cook"]
    baker = knows ^knows[job = "baker"]
    child = ^parent
    son = ^parent[sex = "male"]
    `))
  expect ranking.deciding_kinds.keys() == ["parent"]
}
