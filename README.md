# relations

This Stet package picks the term for how two nodes are related, such as "half sibling" or "second-level supplier". It's for family trees, organization charts, data lineage and anything else that has names for indirect relations. You give it typed links and a table of patterns. It returns the most specific term that fits, with its counts and the path that supports it. It can also list everyone who bears a relation to a node.

## Naming a relation

Add the package to your program with `stet add DIR local/relations`, where DIR is this folder. Then read a table, build a graph and ask a question.

```stet
import local/relations { Graph, Link, Node, Table }

fn main() {
  terms = Table.parse(`
    supplier "{level:ordinal}-level supplier" = buys_from{level: 1..5}
    overseas supplier = buys_from[country != start.country]
    `)

  graph = Graph(
    [Link("shop", "buys_from", "bakery"), Link("bakery", "buys_from", "mill")],
    [Node("shop", [("country", :text("UK"))]), Node("bakery", [("country", :text("France"))])],
  )

  if terms.best(graph, "shop", "mill") is some(relation) {
    Console.print("{relation.term}: {relation.path}")
  }

  for relation in terms.bearers(graph, "shop", "supplier") {
    Console.print("{relation.path.end()}: {relation.term}")
  }
}
```

It prints:

```text
second-level supplier: shop -buys_from-> bakery -buys_from-> mill
bakery: overseas supplier
mill: second-level supplier
```

Each line of the table is a rule. The first says that a supplier is one to five `buys_from` links away, and words the term with that count. Both rules fit the bakery, so it gets the more specific term.

demo/ has a family tree, and a table of English terms for relatives that you can start from. To see it, run `stet build demo/main.stet -o tmp/demo && tmp/demo`.

## What's proved and what's tested

A rule *applies* to a path if the path follows your links, visits no node twice and fits the rule's pattern, and no path between the same two nodes breaks an `unless`. The claims spell that out. To read them, start from `Table.best` in src/naming.stet.

**These are proved,** for any graph and table. The proofs take the rules' order of rank as given, and are about calls that return.
- A graph has just the links, nodes, attributes and mutual kinds that you gave it. The order of the links, and any repeats among them, can't change an answer.
- Every relation has the name and counts of the best-ranked rule that applies to its path. So no term is given when a pattern that must be absent is there, even by way of an avoided node.
- `between` has one relation for each path that any rule applies to, with the better ranks first.
- `best` returns none only if no rule applies to any path between the nodes. Otherwise no path has a term of a better rank.
- `bearers` lists just those who are reached by a path that a rule of that name applies to, with the counts that you asked for.
- `related` lists just those who are reached by a path that has a term. None of them has a shorter such path than the one shown, or one as short with a better rank.
- Both lists have each node once, in order of their ids.
- With `avoid`, those four queries do the same among the paths that stay clear of its nodes.
- A summary invents no relation and repeats none. Each entry has at least one path, each path joins the two nodes, and neither `paths` nor `limit` is exceeded.
- A graph is refused just if a node is given twice. A query is refused just if it names a node, a relation or counts that don't exist, or asks for a summary with 0 paths.
- Ranking loses no rule and changes none.

**These are checked on every call,** which would panic if one were false. The proofs above rely on them.
- Each path that supports a term or rules one out joins the two nodes, follows your links, visits no node twice and fits its pattern with its counts.
- No path in an answer goes through or ends at an avoided node, other than the one that you asked from.

**These are only tested.**
- Rank follows your lines, and puts a specific term ahead of a general one. A brute-force model checks that for small rules. Large bounds, other spellings and long lists of tests are tried on drawn rules and by examples.
- A summary has every relation, closest first, and `paths` and `limit` only drop from the end. That's compared with the model, or with `between`, on thousands of small graphs and tables.
- Tied paths come in a fixed order, a path that fits in several ways gets fixed counts, and no query panics. The model checks those too.
- Writing `^` on a mutual kind changes no answer, and one table can serve graphs whose mutual kinds differ. Those are tried on drawn tables.
- Tables are read correctly, terms are worded correctly, and a refusal names the right mistake. Those are tested by examples.
- Queries finish in time. The cheap situations under Speed are timed, with up to a million links.

## Calls

| Call | What it does |
|-|-|
| `Graph(links, nodes, mutual)` | Builds a graph. Only `links` is required. `nodes` gives attributes, which are texts or whole numbers. `mutual` lists the kinds of link that hold both ways, such as "spouse". |
| `Table.parse(text)` | Reads a table, or fails with the line and column of a mistake. |
| `terms.best(graph, from, to)` | Returns the highest-ranked term for what `to` is to `from`, or none. Rank counts for more than length, so it can say "fifth cousin" of someone who's also a first cousin once removed. |
| `terms.summary(graph, from, to, paths, limit)` | Answers "How are we related?" It returns each distinct relation once, closest first. |
| `terms.between(graph, from, to)` | Returns a relation for every path that has a term, by rank and then by length. |
| `terms.related(graph, from)` | Answers "What is everyone here to me?" Each node has the first entry of its summary, with its first path. |
| `terms.bearers(graph, from, name)` | Answers "Who are my cousins?" To list only those with given counts, add an argument such as `[("level", 2)]`. |

A `Relation` has its rule's `name`, the worded `term`, a map of `counts`, and a `path` with its `nodes` and `moves`. A node is related to itself only by a rule that fits a path of no links, such as `parent{0}`.

`bearers` gives each path the term and counts that `between` does. So a list of siblings can have a "brother" in it, and the counts may not be those that you asked for.

A summary's `Entry` has a `name`, a `term`, `counts` and `paths`. Relations are the same if the first three are, even when they come from different rules. A path is *closer* if it has fewer links, and paths of the same length keep their order in `between`. The option `paths` is the most paths in an entry, and is 1 by default. `limit` is the most entries, and by default there's none. Both keep the closest, and a limit of 0 gives an empty list.

### Avoiding nodes

Each query takes a list of ids to avoid, as in `terms.best(graph, "shop", "mill", avoid: ["bakery"])`. It leaves out every path that goes through or ends at one of them, and answers from the paths that remain. Filtering the results yourself would lose those who can be reached another way.
- `from` is never avoided, so you can pass the same list whoever is asking. The list's order and repeats don't matter.
- An id that isn't a node is refused as `unknown_node`, since a misspelling would expose someone. That's checked after `from` and `to` and before anything else, and the first such id is named.
- The paths that remain keep their terms, since an `unless` and a test on links still see avoided nodes. Avoiding one parent doesn't turn siblings into half siblings. So a term can hint that someone is there, though no path shows them.

## Tables

Each line is `name = pattern` or `name "wording" = pattern`, and several lines may have the same name. `#` starts a comment.

| Pattern | It fits |
|-|-|
| `parent` | a link of that kind. `Link("ann", "parent", "bob")` leads from Ann to Bob |
| `^parent` | such a link, followed backward |
| `parent ^parent` | one step and then the other |
| `owns\|leases` | either kind of link |
| `boss{2}`, `boss{0..5}` | a step that's repeated |
| `(written_by reads){1..5}` | a group of steps that's repeated |
| `boss{level: 1..5}` | the same, and the count is returned as "level" |
| `boss{n: 1..5} ^boss{n}` | as many steps down as up |
| `parent[sex = "male", born < 1950]` | a step to a node that passes all of the tests |
| `parent[has title]{1..5}` | steps that each reach such a node |
| `parent{1..5}[has title]` | steps that end at one |
| `[has title] parent` | a step that starts at one |
| `parent spouse unless parent` | a path, if no path between the same two nodes fits the second pattern |
| `parent ^parent unless another parent ^parent` | a path, if no other path does |

- **Tests** compare an attribute, by `=`, `!=`, `<`, `<=`, `>` or `>=`, with a number, a text or one of the first node's attributes, as in `born < start.born`. No comparison holds of a missing attribute. `has title` and `no title` ask about an attribute, and `has link ^boss` and `no link boss` about links.
- **`unless`** can be used several times, and may begin a new line. Its pattern can use the rule's counts, as in `unless owns{level}`.
- **A wording** can have a count as `{n}` (2), `{n:ordinal}` (second), `{n:times}` (twice) or `{n:repeat great-}` (great-great-). Write `{{` for a brace.
- **Quotes** are needed around a kind or an attribute that has anything but ASCII letters, digits, `_` and `-`, or could be taken for a keyword, such as `unless`, `another` or `has`. Inside quotes, write a quote twice.

Any other word is taken for a name, so a slip can make a rule fit nothing, with no warning. `x Unless y` has a kind called "Unless", and `born < start.born-20` asks about an attribute called "born-20", since there's no arithmetic. Try each new rule on a small graph.

## Rank

A path gets the term of the best-ranked rule that fits it. Rank is the order of the lines, except that a rule which *narrows* an earlier one goes just ahead of it. It narrows it if the earlier rule fits every path that it fits, and some others too, in any graph with your mutual kinds. So "father" hides "parent" in either order, and `age > 60` hides `age > 18`. Of two rules that fit just the same paths, the first stays first.

In three cases a narrower rule may be missed, with no warning. **Write the narrower rule first,** and none of them matters.
1. **The bounds are too large to try every count.** `x{1..20} y{1..20}` is small enough, though it may not be with tests or an `unless`. Larger rules are compared part by part, so each step, bracket, repeat and `unless` has to be as strict as the one in its place. The order of alternatives makes no difference. Nor does naming a count, or writing a repeat in parts like `x x{0..998}`, unless the count is used twice. These are missed:
   - One repeat takes the place of several unlike parts, as `x[has a]{1..1000}` does of `x[has a] x{0..999}`.
   - A test only follows from tests on several nodes, as `age > 18` does from `[age > 60] x[age > start.age]{1..999}`.
   - Several `unless` are only as wide together, as `y{1..500}` and `y{501..1000}` are for `y{1..1000}`.
   - The parts can be matched up in too many ways, as with a dozen repeats of one step whose counts are all used twice, or hundreds of repeats that overlap.
2. **A test only follows from many others together.** That can be too much work with hundreds of tests, or with many `!=` among the start's attributes. If each test follows from a single one, their number doesn't matter.
3. **The later rule only avoids the earlier one's `unless` in a roundabout way,** as `x` avoids `unless [no link x] y`. Having an `unless` that's as wide is seen, and so is testing the path's first or last node.

There's also one case in which a rule moves when it needn't. If a later rule is stricter part by part, and it's too much work to tell whether that changes what it fits, it's ranked first. It may then hide a rule that fits just the same paths, as when `unless` takes the place of `unless another` among five or more large repeats. If two rules mean the same, keep just the one that you want.

## Speed

With small bounds, most queries are quick even among a million links, as bench/main.stet shows. But finding a path that repeats no node is NP-hard, and **there's no limit on a query's work.** If strangers write the tables, set a limit around each call.

A huge bound, as in `knows{1..1000000}`, says "at any distance". It's cheap in three situations, with or without `avoid`:
- The rule that gives `best` its answer only searches as far as the length of that path.
- Once a summary has reached its limit, and each entry has as many paths as you asked for, no rule searches beyond the longest of those paths. An `unless` still may.
- A rule that's a single step, repeated from 0 or 1 times up, with any tests and no `unless`, takes about one pass over the links that it can reach, plus the paths returned. That holds in `best`, in `related`, and in `bearers` if no count is asked for.

These can be slow:

| What's slow | What to do |
|-|-|
| **Any other huge bound** is searched to its end, for each choice of counts. That includes `between`, an `unless`, a list, and a rule that `best` tries and that finds nothing. With cycles, a few thousand nodes can take gigabytes. | Keep the bound near the longest path that you need. |
| **A summary that has room for more** also searches to its bounds. It has room if the nodes aren't related, or an entry has fewer paths than you asked for and its counts allow longer ones. With cycles, `knows{n: 1..1000000}` gives an entry for nearly every length. | Set a limit and ask for one path. If the limit may not be reached, lower the bound. |
| **`between`** returns every path, and a dense graph can have exponentially many. | Use another query. They don't list the paths that they leave out. |
| **Walks that repeat a node** slow any query if most walks do, even with small bounds. That happens with a pattern that doubles back, like `(wrote ^wrote){n: 1..6}` among 300 coauthors, and in a group of 30 who all know each other. Each further entry of a summary can take 25 times as long. A region that's joined on at one node is harmless, if both nodes are outside it. | Lower the bound, or the summary's limit. |
| **Rules that fit one length in many ways** slow a summary, which compares each choice of repeats with all of the better ones. Two open repeats are usually fine, three can take seconds or minutes, and rules that are contrived to hide each other's paths can take exponentially long. | Use fewer repeats of the same step, or tighter bounds. |
| **An end that `avoid` has nearly cut off** can make a cheap query search to its bounds. `best` and `summary` soon notice an end that's wholly cut off, but not if all that's in the way is an `unless`, a count that's used twice or a repeated node. That happens if you ask for 2 paths, or at least 3 links, and only one path of 2 links is left. | Lower the bound, or ask for one path. |
| **Long paths** take `bearers` and a summary a pass for each part of a rule, to give each its term, or a pass for each value of a count that's used twice. | With paths of thousands of links, use each count once. |
| **Hundreds of long chains that share sources at random** take seconds. Other lineages cost about the same whether or not their steps share sources. | Give the links to shared sources a kind that the rule doesn't follow, if it doesn't need them. |
| **`related`** costs about as much as `bearers` for each of the table's names, put together. It costs more where a rule has shorter paths than a better one of the same name. | Use `bearers` if you need just one relation. |
| **`Table.parse`** compares each rule with the earlier ones. It takes about a second for 1,000 similar rules, 40 ms for a pair with huge bounds, and half a second for a pair with a thousand tests each on one attribute. | Read a table once, and keep it. |
| **Every query ranks two rules again** if one may narrow the other, and either has a `^` or a test on links for a kind that's mutual in the graph. That usually takes microseconds. But 30 rules with huge bounds that don't match part by part can cost each query seconds, however small the graph is. | Leave `^` off mutual kinds. If you test for their links, keep those rules' bounds small and their tests few. |

## For the next programmer

relations.stet lists what callers can use, and NOTES.md has the rules that must always hold. The code is in src/, where each .stet file opens by saying what it's for.

| Job | Where to start | What it uses |
|-|-|-|
| Reading a table | rule.stet | syntax, wording |
| What a graph and a pattern mean | graph.stet, pattern.stet | condition, link_path |
| Ranking the rules | ranking.stet, specificity.stet | containment, alignment, marks, sketch |
| The five queries and their claims | naming.stet | matcher, closest, summary |
| Finding paths | search.stet, sweep.stet | node_lists, region, approach |

A file that ends in `_proofs.stet` has the lemmas and spec functions for its module. There are three kinds of check:
- src/*.tests test one module each, or help to. src/model.tests is the brute-force model, which must share no code with the package.
- relations.tests and **tests/** ask what a user would, with a file for each topic.
- **test/** has scripts that time the built package. test/support/ has their timer, and the graphs that they share with the tests.

Run `stet test` as you work, and .ci/run before a change lands.
