// Lets the model say for itself which of two rows is the more specific.
//
// A universe has a few words to write rows with, and every world that such rows could tell apart.
// So one row narrows another just if it fits fewer of the universe's walks, and no others. As in
// all of the model's worlds, the kind "m" is mutual.

import random { Rng }
import ./model { Age, Ban, Check, Edge, Form, Group, Hop, Row, Walk, World }
import ./samples { symbols }

pub table Universe | most_links: Int {
  repeats          | 4
  ages             | 2
  links            | 2
  mutual_links     | 2
  absences         | 2
  reversals        | 2
  mutual_absences  | 2
}

// A row, and the positions of the cases that it fits.
pub data Measured { row: Row, fits: Set<Int> }

pub fn Measured.narrows(self, other: Measured) -> Bool {
  @fits.size < other.fits.size and other.fits.has_all(@fits)
}

// Each row goes just ahead of the first that it narrows, or else last.
pub fn in_rank(written: [Measured]) -> List<Measured> {
  var ranked = List<Measured>()
  for row in written {
    var at = 0
    while at < ranked.size and not row.narrows(ranked[at]) { at += 1 }
    ranked.insert(at, row)
  }

  ranked
}

// Draws rows, which are each worded with their position.
pub fn Universe.measured_rows(self, count: Size) -> List<Measured> {
  var rng = random.new(1)
  cases = @cases()
  List.filled_by(count, index => {
    row = @draw_row(edit rng, "term{index}")
    var fits = Set<Int>()
    for at, case in cases {
      if not case.world.row_readings(row, case.walk, case.rivals).is_empty() { fits.add(at) }
    }

    Measured { row, fits }
  })
}

// A walk, and all of those between its two ends.
data Case { world: World, walk: Walk, rivals: List<Walk> }

fn Universe.cases(self) -> List<Case> {
  var cases = List<Case>()
  for length in 0..=@most_links {
    for ways in sequences(@ways(), length) {
      for world in @worlds_around(ways) {
        rivals = world.walks(0).filter(walk => walk.end() == length)
        walk = Walk { nodes: List.filled_by(length + 1, node => node), ways }
        cases.push(Case { world, walk, rivals })
      }
    }
  }

  cases
}

// Returns the worlds in which these ways lead from node 0 through nodes 1, 2 and so on.
fn Universe.worlds_around(self, ways: [Text]) -> List<World> {
  size = ways.size + 1
  edges = List.filled_by(ways.size, at => edge(at, ways[at], at + 1))
  match self {
    :repeats => sequences([none, some(Age.years(0))], size).map(ages => World { ages, edges })
    :ages => sequences(distinct_ages(), size).map(ages => World { ages, edges })
    :links | :mutual_links => with_any_of(edges, @dead_ends(size))
    :absences | :reversals | :mutual_absences => with_any_of(edges, @detours(ways.size))
  }
}

// There's room on each side of the numbers 1 and 2 for the start's age, and for ages around that.
fn distinct_ages() -> List<Age?> {
  List.filled_by(8, at => some(Age.years(at - 2)))
    + ["a", "b", "c"].map(words => some(Age.words(words)))
    + [none]
}

fn Universe.dead_ends(self, size: Int) -> List<List<Edge>> {
  List.filled_by(2 * size, at => [edge(at / 2, @ways()[at % 2], size + at)])
}

// Returns a way from node 0 to the end for each walk that a ban could fit.
fn Universe.detours(self, end: Int) -> List<List<Edge>> {
  var found: List<List<Edge>> = @ways().map(way => [edge(0, way, end)])
  for at, ways in sequences(@ways(), 2) {
    middle = end + 1 + at
    found.push([edge(0, ways[0], middle), edge(middle, ways[1], end)])
  }

  found
}

fn with_any_of(edges: [Edge], extras: [List<Edge>]) -> List<World> {
  sequences([false, true], extras.size).map(chosen => {
    var world = World { ages: List.filled(9, none), edges }
    for at, extra in extras {
      if chosen[at] { world.edges += extra }
    }

    world
  })
}

fn edge(from: Int, way: Str, to: Int) -> Edge {
  kind = way.strip_prefix("^") else return Edge { from, kind: way, to }
  Edge { from: to, kind, to: from }
}

fn sequences<T: Owned + Copy>(items: [T], length: Int) -> List<List<T>> {
  var found: List<List<T>> = [[]]
  for _ in 0..length {
    found = found.flat_map(start => items.map(item => start + [item]))
  }

  found
}

fn Universe.ways(self) -> List<Text> {
  match self {
    :repeats | :absences => ["x", "y"]
    :ages => ["x"]
    :links | :reversals => ["x", "^x"]
    :mutual_links | :mutual_absences => ["m", "y"]
  }
}

// A row may also write a mutual link backward.
fn Universe.spellings(self) -> List<Text> {
  if @ways().has("m") { @ways() + ["^m"] } else { @ways() }
}

fn Universe.draw_checks(self, edit rng: Rng) -> List<Check> {
  checks: List<Check> = match self {
    :repeats => [:aged, :ageless]
    :ages => [Check.aged, :ageless]
      + symbols.flat_map(symbol => [Check.age(symbol, 1), :age(symbol, 2), :age_to_start(symbol)])
    :links => @ways().flat_map(way => [Check.linked(way), :unlinked(way)])
    :mutual_links => ["m", "^m"].flat_map(way => [Check.linked(way), :unlinked(way)])
    :absences | :reversals | :mutual_absences => return []
  }

  count = if rng.below(if self == :repeats { 8 } else { 3 }) == 0 {
    1 + rng.below(4) / 3
  } else {
    0
  }

  List.filled_by(count, _ => checks[rng.below(checks.size)])
}

pub fn Universe.draw_row(self, edit rng: Rng, term: Str) -> Row {
  has_bans = self is :absences | :reversals | :mutual_absences
  bans = List.filled_by(if has_bans { rng.below(3) } else { 0 }, _ => Ban {
    form: @draw_form(edit rng),
    is_another: rng.below(2) == 0,
  })

  Row { name: "kin", term, form: @draw_form(edit rng), bans }
}

// Named groups all have one name and the same bounds, so they're tied.
fn Universe.draw_form(self, edit rng: Rng) -> Form {
  ways = @spellings()
  loop {
    groups = List.filled_by(1 + rng.below(3), _ => {
      hops = List.filled_by(1 + rng.below(5) / 4, _ => Hop {
        ways: List.filled_by(1 + rng.below(3), _ => ways[rng.below(ways.size)]),
        checks: @draw_checks(edit rng),
      })

      least = rng.below(3)
      end_checks = @draw_checks(edit rng)
      if rng.below(5) == 0 {
        return Group { hops, least: 0, most: 1, name: "n", end_checks }
      }

      Group { hops, least, most: least + rng.below(3), name: none, end_checks }
    })

    if groups.sum(group => group.most * group.hops.size) <= @most_links {
      return Form { start_checks: @draw_checks(edit rng), groups }
    }
  }
}
