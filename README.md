# relations

A Stet package that picks the term for how two nodes are related, such as "half sibling" or "second-level supplier". You give it typed links and a table of ranked patterns. It returns the term, its counts and the path that supports it.

Add it to your program with `stet add DIR local/relations`, where DIR is this folder.

```stet
import local/relations { Graph, Link, Node, Table }

fn main() {
  terms = Table.parse(`
    overseas supplier = buys_from[country != start.country]
    supplier "{level:ordinal}-level supplier" = buys_from{level: 1..5}
    `)

  graph = Graph(
    [Link("shop", "buys_from", "bakery"), Link("bakery", "buys_from", "mill")],
    [Node("shop", [("country", :text("UK"))]), Node("bakery", [("country", :text("France"))])],
  )

  // second-level supplier: shop -buys_from-> bakery -buys_from-> mill
  if terms.best(graph, "shop", "mill") is some(relation) {
    Console.print("{relation.term}: {relation.path}")
  }

  // second-level supplier, by 2 links
  for entry in terms.summary(graph, "shop", "mill", limit: 3) {
    Console.print("{entry.term}, by {entry.paths[0].moves.size} links")
  }

  // bakery: overseas supplier
  // mill: second-level supplier
  for relation in terms.bearers(graph, "shop", "supplier") {
    Console.print("{relation.path.end()}: {relation.term}")
  }
}
```

demo/ has a family tree, and a table of English terms for relatives to start from. To see it, run `stet build demo/main.stet -o tmp/demo && tmp/demo`.

## Calls

| Call | What it does |
|-|-|
| `Graph(links, nodes, mutual)` | Builds a graph. Only `links` is required. `nodes` gives attributes, which are texts or whole numbers. `mutual` lists the kinds of link that hold both ways, such as "spouse". |
| `Table.parse(text)` | Reads a table, or fails with the line and column of a mistake. |
| `terms.best(graph, from, to)` | Says what `to` is to `from`, or returns none. |
| `terms.between(graph, from, to)` | Returns a relation for each path that has a term, best first: by rank, and then by length. |
| `terms.summary(graph, from, to, paths, limit)` | Returns each distinct relation that `between` gives, once, closest first. `paths` is the most paths that an entry carries, and is 1 by default. `limit` is the most entries, and by default there's none. |
| `terms.related(graph, from)` | Lists everyone who has any term from `from`, once each, in order of their ids. Each has the first entry of their summary, with its first path. `from` is listed only if a rule fits a path of no links. |
| `terms.bearers(graph, from, name)` | Lists everyone who is `from`'s `name`, once each, in order of their ids. Each has the most specific term for their path. To list only those with given counts, add an argument such as `[("level", 2)]`. |

A `Relation` has its rule's `name`, the worded `term`, a map of `counts`, and a `path` with its `nodes` and `moves`. Each of the five queries also takes `avoid`, which is described below. A query fails if it names a node, a relation or a count that doesn't exist.

A summary's `Entry` has a `name`, a `term`, `counts` and `paths`. Relations are the same if those first three are, even when they come from different rules, and an entry has only paths that `between` gives that relation. A path is *closer* than another if it has fewer links, and paths of the same length keep their order in `between`. An entry's paths come closest first, and entries come in the order of their closest paths. Both options keep the closest, as in `terms.summary(graph, "ann", "bob", paths: 3, limit: 5)`. A limit of 0 gives an empty list. 0 paths are refused, since every term comes with a path.

| To answer | Use |
|-|-|
| "How are we related?" | `summary`, with a limit of 1 for just the closest relation |
| "What is everyone here to me?" | `related` |
| "Who are my cousins?" | `bearers`, which also lists a cousin who has some closer relation to you |
| "Which of our terms ranks highest?" | `best`. Rank counts for more than length, so it can say "fifth cousin" of someone who's also a first cousin once removed |
| "What's every path that has a term?" | `between`, where there are few enough to list |

### Avoiding nodes

`avoid` is a list of node ids, and is empty by default. A query leaves out every path that goes through or ends at one of them, and answers from the paths that remain, in its usual order. Filtering the results yourself would lose those who can be reached another way.

```stet
terms = Table.parse(`supplier "tier {n}" = buys{n: 1..5}`)
graph = Graph([
  Link("shop", "buys", "barred"), Link("barred", "buys", "mill"),
  Link("shop", "buys", "agent"), Link("agent", "buys", "bakery"), Link("bakery", "buys", "mill"),
])

// tier 3: shop -buys-> agent -buys-> bakery -buys-> mill
if terms.best(graph, "shop", "mill", avoid: ["barred"]) is some(relation) {
  Console.print("{relation.term}: {relation.path}")
}
```

- An avoided node is never listed, and a query to one finds nothing. A summary's `paths` and `limit` count only what remains.
- `from` is never avoided, so you can pass the same list whoever is asking. The option lasts for one query, so one graph serves every viewer.
- An id that isn't a node is refused as `unknown_node`, since a misspelling would expose someone. That's checked after `from` and `to`, and before anything else, and the first in the list is named. Otherwise the list's order and repeats don't matter.
- The paths that remain keep their terms, since an `unless` and a test on links still see avoided nodes. Avoiding one parent doesn't turn siblings into half siblings. So a term can hint that someone is there, though no path shows them.

## Tables

Each line is `name = pattern` or `name "wording" = pattern`, and several lines may have the same name. `#` starts a comment. A kind of link or an attribute needs quotes if it has anything but ASCII letters, digits, `_` and `-`, or could be taken for a keyword, such as `unless`, `another` or `has`. Inside quotes, write a quote twice. Any other word is taken for a name, so a slip can make a rule fit nothing, with no warning. `x Unless y` has a kind called "Unless", and `born < start.born-20` asks about an attribute called "born-20", since there's no arithmetic.

| Pattern | It fits |
|-|-|
| `parent` | a link of that kind. `Link("ann", "parent", "bob")` leads from Ann to Bob |
| `^parent` | such a link, followed backward |
| `parent ^parent` | one step and then the other |
| `owns\|leases` | either kind of link |
| `boss{2}`, `boss{0..5}` | a step that's repeated |
| `(written_by reads){1..5}` | a group of steps that's repeated |
| `boss{level: 1..5}` | the same, and the count is returned as "level" |
| `boss{n: 1..5} ^boss{n}` | as many steps down as up |
| `parent[sex = "male", born < 1950]` | a step to a node that passes all of the tests |
| `parent[has title]{1..5}` | steps that each reach such a node |
| `parent{1..5}[has title]` | steps that end at one |
| `[has title] parent` | a step that starts at one |
| `parent spouse unless parent` | a path, if no path between the same two nodes fits the second pattern |
| `parent ^parent unless another parent ^parent` | a path, if no other path does |

- **Tests** compare an attribute, by `=`, `!=`, `<`, `<=`, `>` or `>=`, with a number, a text or one of the first node's attributes, as in `born < start.born`. No comparison holds of a missing attribute. `has title` and `no title` ask about an attribute, and `has link ^boss` and `no link boss` about links.
- **`unless`** can be used several times, and may begin a new line. Its pattern can use the rule's counts, as in `unless owns{level}`.
- **A wording** can have a count as `{n}` (2), `{n:ordinal}` (second), `{n:times}` (twice) or `{n:repeat great-}` (great-great-). Write `{{` for a brace.
- **Rank** is the order of the lines, and a path gets the term of the first rule that fits it. But a rule that narrows an earlier one is ranked just ahead of it. It does so if the earlier rule fits every path that it fits, and some others too, in any graph that has the same mutual kinds as the one that you ask about. So "father" hides "parent" in either order, and `age > 60` hides `age > 18`, however they're written. A `^` on a mutual kind makes no difference, and one table can be used with graphs whose mutual kinds differ. Where each of the earlier rule's tests follows from one of the later rule's, it makes no difference how many there are. In three cases a narrower rule may be missed, with no warning, so put it first:
  - The bounds are too large to try every count. `x{1..20} y{1..20}` is small enough, but may not be with tests on its steps or an `unless`. Such rules are only compared part by part, whatever their bounds: each step, bracket, repeat and `unless` has to be as strict as the one in its place. The order of alternatives makes no difference, nor does a name on a count that's used once. Nor does writing a repeat in parts, like `x x{0..998}` or `x (y x){0..998} y`, unless its count is used twice. These aren't seen:
    - One repeat that's in the place of several unlike parts. So `parent[sex = "male"]{1..1000}` isn't seen to narrow `parent[sex = "male"] parent{0..999}`, though it is with bounds of 200.
    - A test that only follows from tests on several nodes. So `[age > 60] x[age > start.age]{1..999}` isn't seen to narrow `x[age > 18]{1..999}`.
    - Several `unless` that are only as wide together, as `y{1..500}` and `y{501..1000}` are for `y{1..1000}`.
    - Parts that can be matched up in too many ways, as with a dozen repeats of one step whose counts are all used twice, or hundreds of repeats that overlap.
  - A test follows from no single one of the later rule's, but only from several together, and they're too much work. That can happen with hundreds of tests, or with many `!=` among the start's attributes.
  - The earlier rule has an `unless`, which the later one avoids only in a roundabout way. Having an `unless` that's as wide is seen, and so is testing the path's first or last node. It isn't seen that `x` avoids `unless [no link x] y`.

  Of two rules that fit just the same paths, the first stays first. In those three cases, a later one that looks stricter may not be seen to be the same, and is then put first. That takes a part that's stricter to no effect, such as `unless` for `unless another` among five or more large repeats.

## Speed

A huge bound, as in `knows{1..1000000}`, says "at any distance". It's cheap in three situations:
- The rule that gives `best` its answer only searches as far as the length of that path, whatever its bounds.
- Once a summary has reached its limit, and each entry has as many paths as were asked for, no rule searches beyond the longest of those paths, whatever its rank or bounds. An `unless` still may.
- A rule that's a single step, repeated from 0 or 1 times up, with any tests and no `unless`, takes about one pass over the links that it can reach, plus the paths returned. That holds in `best`, even if the rule finds nothing, in `related`, and in `bearers` if no count is asked for.

Elsewhere a search may go as far as its bounds: in `between`, in an `unless`, in a summary that has room for more, and by any other rule that makes a list or finds nothing. `best` tries the rules in order of rank, so that includes those ahead of the one that answers. Time and memory then grow with the links that the pattern can reach from `from`, for each choice of counts. So where a node can be reached by many different numbers of links, as in a graph with cycles, keep those bounds near the longest path that you need. Among 4,000 people with six friends each, by `knows{1..1000000}`, `best` takes under a millisecond and `bearers` 30 ms, but `between` takes gigabytes before it lists any path.

`bearers` and a summary give each path its term by trying the rules along it. That takes about one pass over the path for each part of a rule, however many ways its repeats could fit, or one for each value of a count that's used twice. So listing the 2,000 ancestors in a chain takes half a second, even below `parent{1..1000000}[has tag] parent{1..1000000}`.

A lineage costs about the same whether or not its steps share their sources. A summary of the only path through 500,000 steps takes under a second if they all share one. It's slower where hundreds of long chains share them at random: 5 s for 700 chains of 700.

`related` costs about as much as `bearers` for each of the table's names, put together. It can cost more where a rule has shorter paths than a better one of the same name, since `bearers` doesn't try those.

Where paths can't run into themselves, as in a layered lineage, a summary's work doesn't grow with the number of paths that it leaves out, whether they repeat a relation or a better rule hides them. Of 2^60 paths, it takes under a millisecond to find those that aren't hidden, or that there are none. A summary can still be slow:
- **While it has room for more.** With no limit, or one that's never reached, a rule with a huge bound searches to that bound, as in `between`. That's so for two nodes that aren't related, and for an entry that has fewer paths than you asked for, unless its counts rule out longer ones. Among those 4,000 people, asking for 2 paths to someone whose only friend you are takes 6 s and 3 GB. On a graph with cycles, a count such as `knows{n: 1..1000000}` also gives an entry for nearly every length, so set a limit.
- **If most walks of a length repeat a node,** even with a small limit. Let 32 people all know each other, and let Ann know two of them. By `knows{n: 1..1000000}`, her summary for one of those takes a second with a limit of 8, and each further entry takes some 25 times as long.
- **If the rules can fit one length in many ways.** Each choice of repeats is compared with all of the better ones. On 60 layers, `from{0..100} from[has checked] from{0..100}` has 61 choices, and took 0.1 s with 13,000 links. With a second test and a third repeat it has 1,800, and took 10 s with 240 links. Tables with over 10,000 took minutes, and rules that are contrived to hide each other's paths can take exponentially long.

`best`, `bearers` and `related` don't list the paths that they pass over. `between` returns every path, and a dense graph can have exponentially many. Finding even one path that repeats no node is NP-hard, so a pattern that doubles back can be slow in any query, even with small bounds. If 300 people all wrote the same three papers, a summary for two of them by `(wrote ^wrote){n: 1..6}` takes 30 s without a limit. A region that's joined on at a single node doesn't cause that, if both nodes are outside it. There's no limit on a query's work, so set one around it if strangers write the tables.

`avoid` costs a lookup for each id, so about 0.1 ms for 5,000, and the cheap situations above stay cheap with it. A query to an avoided node doesn't search at all. If avoiding nodes cuts `to` off, `best` and `summary` find that out in a few passes for each rule, whatever its bounds. Those are over just the nodes that the rule's kinds of link lead to from `from`, and their links, however dense they are. It takes 2 ms among 4,000 people, and up to 0.3 s with a million links. That check ignores `unless`, tied counts and some walks that repeat a node. So if those are all that stand in the way of a path, or of filling a summary, the search can still go to its bounds, and a query that was cheap can take gigabytes. That happens if you ask for 2 paths, or for at least 3 links, and only one path of 2 links is left.

bench/main.stet times graphs of a million links. On one machine, building one took under a second, the best term for two people by the demo's table took 90 ms, and listing a million reports took 4 s. In a village of 27,000, `related` by that table takes about 30 ms.

`Table.parse` compares each rule with the earlier ones, so read a table once and keep it. The demo's table takes under a millisecond, 1,000 similar rules take about a second, and a pair of rules with huge bounds can take 40 ms. A pair with a thousand tests each on one attribute can take half a second.

A query ranks the rules again only if its graph could change their order. That takes two rules of which one may narrow the other, and a `^` or a test on links, in either, for a kind that's mutual in the graph. It then compares such pairs again, which usually takes microseconds, but can take those 40 ms a pair if their bounds are large and they don't match part by part. That adds up over the pairs, for every query, however small the graph is. With "knows" mutual, 30 rules like `knows{1..1000000} ^knows[job = 7]{0..1000000}` cost each query 3 to 4 s, and 100 cost ten times as much. The demo's table never needs it for "spouse".

## What's proved and what's tested

A rule *applies* to a path if the path follows your links, visits no node twice and fits the rule's pattern, and no path between the same two nodes breaks an `unless`. The claims spell that out, down to what each test on a node means. Start from `Table.best` in src/naming.stet to read them.

The proofs have three limits:
- They take the order of rank as given. That it follows your lines, and puts a specific term ahead of a general one, is only tested. So is reading your table's text.
- They're about calls that return, so they don't rule out a panic or a very slow query.
- They don't say that a summary is complete or in order. That it has every relation, closest first, is only tested, with or without `avoid`.

Proved, for any graph and table:
- A graph has just the links, nodes, attributes and mutual kinds that you gave it, and is only refused for a node that's given twice. The same links, in any order and with any repeats, build an identical graph, so their order can't change an answer.
- No query gives a term when a pattern that must be absent is there, even by way of an avoided node.
- Each relation from `best`, `between`, `bearers` or `related` has the name and counts of the best-ranked rule that applies to its path.
- `between` has one relation for each path that any rule applies to, with the better ranks first.
- `best` returns none only if no rule applies to any path between the nodes. Otherwise no path has a term of a better rank than the one that it returns.
- `bearers` lists just those who are reached by a path that a rule of that name applies to, with the counts that were asked for. It lists each once, in order of their ids.
- `related` lists just those who are reached by a path that has a term, each once, in order of their ids. None of them has a shorter path with a term than the one shown, or one as short with a term of a better rank.
- With `avoid`, those four queries do the same among the paths that stay clear of its nodes. So `between` loses no clear path, and the other three lose nobody who has one.
- A summary invents no relation, and has no two entries for the same one. Each of an entry's paths joins the two nodes, and the entry has the name and counts of the best-ranked rule that applies to that path. Each entry has at least one path, and neither `paths` nor `limit` is exceeded.
- A query is refused if it names a node, a relation or counts that don't exist, or asks for a summary with 0 paths, and never otherwise. That includes an unknown id in `avoid`.
- Ranking loses no rule, and changes none, whichever kinds are mutual.

Checked on every call, with a panic if it were ever false. Each check is proved to mean what's said here, and the proofs above rely on them:
- Each path that supports a term or rules one out joins the two nodes, follows your links, visits no node twice and fits its pattern with its counts.
- No path from any of the five queries goes through or ends at an avoided node, other than `from`.

Only tested, against a brute-force model on thousands of small graphs and tables:
- No query panics.
- The order of paths that have the same rank, which of them `best`, `bearers` and `related` give, and which counts a path gets if it fits in several ways.
- A summary has every relation and each of its paths once, closest first. That `limit` and `paths` only drop them from the end is tested against `between`, on drawn tables whose rules overlap.
- With `avoid`, each query has the model's answer from the paths that remain.
- A rule is only ranked ahead of an earlier one that fits all of its paths.
- A rule that narrows an earlier one is ranked ahead of it. The model works that out by itself for rules of up to four links that have just one of these: tests on one attribute, tests on links, or an `unless`. The last two are tried with and without a mutual kind. Large bounds, different spellings and brackets of up to 400 tests are tested on stricter copies and equal copies of drawn rules, and other mixes by examples. Rank above says what can be missed.

Only tested, on drawn tables with small and large bounds:
- Writing or leaving out `^` on a mutual kind changes no answer.
- What a table saves when it's read gives the same order as ranking its rules afresh for each graph.

Nothing is proved about how long a call takes. Drawn graphs with bottlenecks, drawn rules with large bounds, the three cheap situations under Speed, and summaries of 2^60 paths are tested to finish in time. test/huge_bounds.stet and test/closest.stet time the last two kinds in a built program, with up to a million links. test/avoiding.stet does the same for queries that avoid thousands of nodes, or whose end is cut off. test/long_paths.stet and test/shared_sources.stet time long histories, and lineages whose steps share sources.

Reading tables, wording terms and which mistake a query is refused for are tested by examples. The model's tables are read from text too.
