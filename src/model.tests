// A slow, plain model of the spec, which calls nothing of the package's. It lists every path of a
// small world, and tries every count on each.

pub data Edge { from: Int, kind: Text, to: Int }

pub type Age = years(Int) | words(Text)

// The nodes are the positions in `ages`. Links of the kind "m" are mutual.
pub data World { ages: List<Age?>, edges: List<Edge> }

// A way is a kind of link, with a ^ before it if the link is followed backward.
pub data Walk { nodes: List<Int>, ways: List<Text> }

// An age is compared, by a symbol such as "<", with a number or with the age of the walk's start.
pub type Check =
  | age(Text, Int)
  | age_to_start(Text)
  | aged
  | ageless
  | linked(Text)
  | unlinked(Text)

pub data Hop { ways: List<Text>, checks: List<Check> }

pub data Group { hops: List<Hop>, least: Int, most: Int, name: Text?, end_checks: List<Check> }

pub data Form { start_checks: List<Check>, groups: List<Group> }

pub data Ban { form: Form, is_another: Bool }

pub data Row { name: Text, term: Text, form: Form, bans: List<Ban> }

pub type Counts = Map<Text, Int>

// Returns every walk from a node that visits no node twice, in the order that NOTES.md gives.
pub fn World.walks(self, start: Int) -> List<Walk> {
  var walks: List<Walk> = [Walk { nodes: [start], ways: [] }], done = 0
  while done < walks.size {
    walk = copy walks[done]
    for (way, next) in @exits(walk.end()) {
      if not walk.nodes.has(next) {
        walks.push(Walk { nodes: walk.nodes + [next], ways: walk.ways + [way] })
      }
    }

    done += 1
  }

  walks.sorted_by(walk => (walk.ways.size, walk.from_far_end()))
}

// Each link's nearer node, its kind and whether it's followed backward, last link first.
fn Walk.from_far_end(self) -> List<(Int, Text, Bool)> {
  links = List.filled_by(@ways.size, at => {
    (@nodes[at], "{@ways[at].trim_prefix("^")}", @ways[at].starts_with("^"))
  })

  links.reversed()
}

pub fn Walk.end(self) -> Int { @nodes[@ways.size] }

// The walk neither goes through nor ends at any of these nodes. It may start at one.
pub fn Walk.is_clear_of(self, avoid: [Int]) -> Bool { @nodes[1..].all(node => not avoid.has(node)) }

fn World.exits(self, node: Int) -> List<(Text, Int)> {
  var exits = List<(Text, Int)>()
  for edge in @edges {
    back = if edge.kind == "m" { "m" } else { "^{edge.kind}" }
    if edge.from == node { exits.push_unique((edge.kind, edge.to)) }
    if edge.to == node { exits.push_unique((back, edge.from)) }
  }

  exits
}

fn is_way(written: Str, way: Str) -> Bool { written == way or (written == "^m" and way == "m") }

fn Hop.takes(self, way: Str) -> Bool { @ways.any(written => is_way(written, way)) }

fn World.passes(self, checks: [Check], walk: Walk, at: Int) -> Bool {
  node = walk.nodes[at]
  for check in checks {
    is_passed = match check {
      :age(symbol, other) => compares(@ages[node], symbol, :years(other))
      :age_to_start(symbol) => compares(@ages[node], symbol, @ages[walk.nodes[0]])
      :aged => @ages[node] is not none
      :ageless => @ages[node] is none
      :linked(written) => @exits(node).any(((way, _)) => is_way(written, way))
      :unlinked(written) => @exits(node).all(((way, _)) => not is_way(written, way))
    }

    if not is_passed { return false }
  }

  true
}

fn compares(age: Age?, symbol: Str, other: Age?) -> Bool {
  if age is none or other is none { return false }
  if age == other { return symbol is "=" | "<=" | ">=" }
  is_less = match (age, other) {
    (some(:years(left)), some(:years(right))) => left < right
    (some(:words(left)), some(:words(right))) => left < right
    else => return symbol == "!="
  }

  symbol == "!=" or symbol.starts_with(if is_less { "<" } else { ">" })
}

// Returns the counts for each way that the groups fit the rest of a walk, greediest first.
fn World.readings(self, groups: [Group], walk: Walk, at: Int, counts: Counts) -> List<Counts> {
  group = groups.first() else return if at == walk.ways.size { [counts] } else { [] }
  var found = List<Counts>()
  for count in reverse group.least..group.most + 1 {
    end = at + count * group.hops.size
    if end > walk.ways.size { continue }

    var is_fit = @passes(group.end_checks, walk, end), named = copy counts
    for index in at..end {
      hop = group.hops[(index - at) % group.hops.size]
      if not hop.takes(walk.ways[index]) or not @passes(hop.checks, walk, index + 1) {
        is_fit = false
      }
    }

    if group.name is some(name) and named.get_or_insert(name, count) != count { is_fit = false }
    if is_fit { found.append(@readings(groups[1..], walk, end, named)) }
  }

  found
}

fn World.form_readings(self, form: Form, walk: Walk, counts: Counts) -> List<Counts> {
  if @passes(form.start_checks, walk, 0) { @readings(form.groups, walk, 0, counts) } else { [] }
}

// Returns each of the counts with which a row fits a walk. The rivals are all the walks between
// its two ends.
pub fn World.row_readings(self, row: Row, walk: Walk, rivals: [Walk]) -> List<Counts> {
  @form_readings(row.form, walk, Map()).filter(counts => row.bans.all(ban => {
    rivals.all(
      rival => (ban.is_another and rival == walk)
        or @form_readings(ban.form, rival, counts).is_empty()
    )
  }))
}
