// A slow, plain model of the spec, which calls nothing of the package's. It lists every path of a
// small world, and tries every count on each.

pub data Edge { from: Int, kind: Text, to: Int }

// The nodes are the positions in `ages`. Links of the kind "m" are mutual.
pub data World { ages: List<Int?>, edges: List<Edge> }

// A way is a kind of link, with a ^ before it if the link is followed backward.
pub data Walk { nodes: List<Int>, ways: List<Text> }

pub table Check | written: Str {
  anything      | ""
  young         | "[age < 2]"
  not_one       | "[age != 1]"
  older         | "[age > start.age]"
  ageless       | "[no age]"
  followed      | "[has link ^x]"
}

pub data Hop { ways: List<Text>, check: Check }

pub data Group { hops: List<Hop>, least: Int, most: Int, name: Text?, end_check: Check }

pub data Form { start_check: Check, groups: List<Group> }

pub data Ban { form: Form, is_another: Bool }

pub data Row { name: Text, term: Text, form: Form, bans: List<Ban> }

pub type Counts = Map<Text, Int>

// Returns every walk from a node that visits no node twice.
pub fn World.walks(self, start: Int) -> List<Walk> {
  var walks: List<Walk> = [Walk { nodes: [start], ways: [] }], done = 0
  while done < walks.size {
    walk = copy walks[done]
    for (way, next) in @exits(walk.end()) {
      if not walk.nodes.has(next) {
        walks.push(Walk { nodes: walk.nodes + [next], ways: walk.ways + [way] })
      }
    }

    done += 1
  }

  walks
}

pub fn Walk.end(self) -> Int { @nodes[@ways.size] }

fn World.exits(self, node: Int) -> List<(Text, Int)> {
  var exits = List<(Text, Int)>()
  for edge in @edges {
    back = if edge.kind == "m" { "m" } else { "^{edge.kind}" }
    if edge.from == node { exits.push_unique((edge.kind, edge.to)) }
    if edge.to == node { exits.push_unique((back, edge.from)) }
  }

  exits
}

fn Hop.takes(self, way: Str) -> Bool { @ways.has(way) or (way == "m" and @ways.has("^m")) }

fn World.passes(self, check: Check, walk: Walk, at: Int) -> Bool {
  node = walk.nodes[at]
  match check {
    :anything => true
    :young => @ages[node] is some(age) and age < 2
    :not_one => @ages[node] is some(age) and age != 1
    :older => @ages[node] is some(age) and @ages[walk.nodes[0]] is some(first) and age > first
    :ageless => @ages[node] is none
    :followed => @edges.any(edge => edge.kind == "x" and edge.to == node)
  }
}

// Returns the counts for each way that the groups fit the rest of a walk, greediest first.
fn World.readings(self, groups: [Group], walk: Walk, at: Int, counts: Counts) -> List<Counts> {
  group = groups.first() else return if at == walk.ways.size { [counts] } else { [] }
  var found = List<Counts>()
  for count in reverse group.least..group.most + 1 {
    end = at + count * group.hops.size
    if end > walk.ways.size { continue }

    var is_fit = @passes(group.end_check, walk, end), named = copy counts
    for index in at..end {
      hop = group.hops[(index - at) % group.hops.size]
      if not hop.takes(walk.ways[index]) or not @passes(hop.check, walk, index + 1) {
        is_fit = false
      }
    }

    if group.name is some(name) and named.get_or_insert(name, count) != count { is_fit = false }
    if is_fit { found.append(@readings(groups[1..], walk, end, named)) }
  }

  found
}

fn World.form_readings(self, form: Form, walk: Walk, counts: Counts) -> List<Counts> {
  if @passes(form.start_check, walk, 0) { @readings(form.groups, walk, 0, counts) } else { [] }
}

// Returns each of the counts with which a row fits a walk. The rivals are all the walks between
// its two ends.
pub fn World.row_readings(self, row: Row, walk: Walk, rivals: [Walk]) -> List<Counts> {
  @form_readings(row.form, walk, Map()).filter(counts => row.bans.all(ban => {
    rivals.all(
      rival => (ban.is_another and rival == walk)
        or @form_readings(ban.form, rival, counts).is_empty()
    )
  }))
}
