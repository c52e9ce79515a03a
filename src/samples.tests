// Draws small worlds and rows for the model, and writes them as the package takes them.

import random { Rng }
import ./graph { Graph, Link, Node }
import ./model { Age, Ban, Check, Edge, Form, Group, Hop, Row, World }

const kinds: List<Text> = ["x", "x", "y", "m"]
const ways: List<Text> = ["x", "x", "^x", "^x", "y", "^y", "m", "^m"]
pub const symbols: List<Text> = ["=", "!=", "<", "<=", ">", ">="]

pub fn draw_world(edit rng: Rng) -> World {
  size = 2 + rng.below(5)
  World {
    ages: List.filled_by(size, _ => draw_age(edit rng)),
    edges: List.filled_by(3 + rng.below(9), _ => Edge {
      from: rng.below(size),
      kind: kinds[rng.below(kinds.size)],
      to: rng.below(size),
    }),
  }
}

// A world with many paths from its first node to its last two. In a layered one, each link leads
// one or two layers on, and a layer has two nodes.
pub fn draw_busy_world(edit rng: Rng, is_layered: Bool) -> World {
  size = if is_layered { 11 } else { 6 }
  var edges = List<Edge>()
  for from in 0..size {
    for to in 0..size {
      ahead = (to + 1) / 2 - (from + 1) / 2
      odds = if not is_layered { 2 } else if ahead == 1 { 5 } else if ahead == 2 { 1 } else { 0 }
      if rng.below(6) < odds { edges.push(Edge { from, kind: "x", to }) }
      if rng.below(24) < odds {
        edges.push(Edge { from, kind: ["y", "m"][rng.below(2)], to })
      }
    }
  }

  World { ages: List.filled_by(size, _ => draw_age(edit rng)), edges }
}

// Rows that fit many of the same walks, some of which have the same name and term.
pub fn draw_rival_rows(edit rng: Rng) -> List<Row> {
  List.filled_by(4, _ => {
    var row = stretched(draw_row(edit rng, "term{rng.below(2)}"), 2)
    if rng.below(2) == 0 { row.bans.clear() }
    for edit group in row.form.groups {
      for edit hop in group.hops { hop.ways.push("x") }
    }

    row
  })
}

fn draw_age(edit rng: Rng) -> Age? {
  match rng.below(8) {
    0 | 1 => none
    2 => :words(["old", "young"][rng.below(2)])
    else => :years(rng.below(3))
  }
}

pub fn draw_row(edit rng: Rng, term: Str) -> Row {
  var named = Map<Text, Group>()
  form = draw_form(edit rng, edit named)
  bans = List.filled_by(rng.below(3), _ => Ban {
    form: if rng.below(4) == 0 { form } else { draw_form(edit rng, edit named) },
    is_another: rng.below(3) > 0,
  })

  Row { name: "kin{rng.below(2)}", term, form, bans }
}

// A group that has the name of one in `named` gets its bounds too.
fn draw_form(edit rng: Rng, edit named: Map<Text, Group>) -> Form {
  groups = List.filled_by(1 + rng.below(3), _ => {
    least = rng.below(2)
    group = Group {
      hops: List.filled_by(1 + rng.below(5) / 4, _ => draw_hop(edit rng)),
      least,
      most: least + rng.below(4),
      name: if rng.below(2) == 0 { none } else { "n{rng.below(3)}" },
      end_checks: draw_checks(edit rng),
    }

    name = group.name else return group
    first = named.get_or_insert(name, group)
    Group { ..group, least: first.least, most: first.most }
  })

  Form { start_checks: draw_checks(edit rng), groups }
}

fn draw_hop(edit rng: Rng) -> Hop {
  Hop {
    ways: List.filled_by(1 + rng.below(3), _ => ways[rng.below(ways.size)]),
    checks: draw_checks(edit rng),
  }
}

fn draw_checks(edit rng: Rng) -> List<Check> {
  if rng.below(5) == 0 { draw_bracket(edit rng) } else { [] }
}

fn draw_bracket(edit rng: Rng) -> List<Check> {
  List.filled_by([0, 1, 1, 2, 2, 3][rng.below(6)], _ => draw_check(edit rng))
}

fn draw_check(edit rng: Rng) -> Check {
  symbol = symbols[rng.below(symbols.size)]
  way = ways[rng.below(ways.size)]
  match rng.below(8) {
    0 => :aged
    1 => :ageless
    2 => :linked(way)
    3 => :unlinked(way)
    4 => :age_to_start(symbol)
    else => :age(symbol, rng.below(3))
  }
}

// Returns a row that's a little different, and so may be narrower, wider or neither.
pub fn altered(edit rng: Rng, take row: Row) -> Row {
  for _ in 0..=rng.below(3) {
    at = rng.below(row.form.groups.size)
    var group = row.form.groups[at]
    least = rng.below(3)
    match rng.below(8) {
      0 => group.hops[0].checks = draw_bracket(edit rng)
      1 => group.end_checks = draw_bracket(edit rng)
      2 => group.hops[0].ways.truncate(1)
      3 => group = Group { ..group, least, most: least + rng.below(2), name: none }
      4 => group.hops = group.hops + group.hops
      5 => row.form.groups.insert(at, Group { ..group, least: rng.below(2), most: 1, name: none })
      6 => row.bans.truncate(1)
      else => for edit ban in row.bans { ban.is_another = not ban.is_another }
    }

    row.form.groups[at] = group
  }

  row
}

// Returns a row that fits no other walks, because one part of it is stricter.
pub fn tightened(edit rng: Rng, take row: Row) -> Row {
  at = rng.below(row.form.groups.size)
  edit group = row.form.groups[at]
  match rng.below(8) {
    0 => group.hops[0].checks.push(draw_check(edit rng))
    1 => group.end_checks.push(draw_check(edit rng))
    2 => group.hops[0].ways.truncate(1)
    3 => if group.name is none and group.least < group.most { group.least += 1 }
    4 => for edit ban in row.bans { ban.is_another = false }
    5 => for edit ban in row.bans { ban.form.groups[0].hops[0].ways.push("y") }
    6 => for edit ban in row.bans { ban.form.groups[0].hops[0].checks.clear() }
    else => for edit ban in row.bans {
      if ban.form.groups[0].name is none { ban.form.groups[0].most += 1 }
    }
  }

  row
}

// Raises each upper bound that allows a choice of counts.
pub fn stretched(take row: Row, extra: Int) -> Row {
  stretch(edit row.form, extra)
  for edit ban in row.bans { stretch(edit ban.form, extra) }
  row
}

fn stretch(edit form: Form, extra: Int) {
  for edit group in form.groups {
    if group.least < group.most { group.most += extra }
  }
}

// Returns a row that fits the same walks, with some first or last rounds written by themselves.
pub fn respelled(edit rng: Rng, take row: Row) -> Row {
  respell(edit rng, edit row.form)
  for edit ban in row.bans { respell(edit rng, edit ban.form) }
  row
}

fn respell(edit rng: Rng, edit form: Form) {
  form.groups = form.groups.flat_map(group => {
    if group.name is not none or group.least == 0 or rng.below(3) == 0 { return [group] }
    var parts: List<Group> = [
      Group { ..group, least: 1, most: 1 },
      Group { ..group, least: group.least - 1, most: group.most - 1 },
    ]
    if rng.below(2) == 0 { parts.reverse() }
    parts[0].end_checks.clear()
    parts
  })
}

// Returns the row with a ^ put on or taken off its mutual links at random, wherever they are.
pub fn mirrored(edit rng: Rng, take row: Row) -> Row {
  mirror_form(edit rng, edit row.form)
  for edit ban in row.bans { mirror_form(edit rng, edit ban.form) }
  row
}

fn mirror_form(edit rng: Rng, edit form: Form) {
  mirror_checks(edit rng, edit form.start_checks)
  for edit group in form.groups {
    mirror_checks(edit rng, edit group.end_checks)
    for edit hop in group.hops {
      mirror_checks(edit rng, edit hop.checks)
      for edit way in hop.ways { mirror(edit rng, edit way) }
    }
  }
}

fn mirror_checks(edit rng: Rng, edit checks: List<Check>) {
  for edit check in checks {
    if edit check is :linked(way) | :unlinked(way) { mirror(edit rng, edit way) }
  }
}

fn mirror(edit rng: Rng, edit way: Text) {
  if way is "m" | "^m" { way = ["m", "^m"][rng.below(2)] }
}

pub fn graph_of(world: World, more_links: [Link] = []) -> Graph {
  nodes = List.filled_by(world.ages.size, node => match world.ages[node] {
    some(:years(age)) => Node("{node}", [("age", :number(age))])
    some(:words(age)) => Node("{node}", [("age", :text(age))])
    none => Node("{node}")
  })

  links = world.edges.map(edge => Link("{edge.from}", edge.kind, "{edge.to}"))
  Graph(links + more_links, nodes, ["m"])
}

pub fn row_text(row: Row) -> Text {
  outer = Set.of(row.form.groups.filter_map(group => group.name))
  bans = row.bans.map(
    ban => " unless {if ban.is_another { "another" } else { "" }} {form_text(ban.form, outer)}"
  )
  "{row.name} \"{row.term}\" = {form_text(row.form, Set())}{bans.join("")}"
}

fn form_text(form: Form, take bounded: Set<Text>) -> Text {
  var text = checks_text(form.start_checks)
  for group in form.groups {
    var repeat = "{group.least}..{group.most}"
    if group.name is some(name) {
      repeat = if bounded.has(name) { name } else { "{name}: {repeat}" }
      bounded.add(name)
    }

    hops = group.hops.map(hop => hop.ways.join("|") + checks_text(hop.checks))
    text.add(" ({hops.join(" ")})\{{repeat}}{checks_text(group.end_checks)}")
  }

  text
}

fn checks_text(checks: [Check]) -> Text {
  written = checks.map(check => match check {
    :age(symbol, other) => "age {symbol} {other}"
    :age_to_start(symbol) => "age {symbol} start.age"
    :aged => "has age"
    :ageless => "no age"
    :linked(way) => "has link {way}"
    :unlinked(way) => "no link {way}"
  })

  if checks.is_empty() { "" } else { "[{written.join(", ")}]" }
}
