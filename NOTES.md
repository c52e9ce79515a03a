# Notes

## Open questions about the spec
- Which should give way, where a later rule is stricter part by part, and it's too much work to tell whether that changes what it fits? It has to hide the earlier rule if it does, and mustn't move if it doesn't. It's taken to be narrower, since that nearly always is so, and otherwise both terms fit just the same paths. README.md says under Rank when that can happen.

## What must always hold
1. Every term comes with a path of my own links, which joins the two nodes, fits the term's pattern with the counts that I'm given, and visits no node twice.
2. I'm never given a term when a pattern that it needs to be absent is there, even by way of a node that I avoid.
3. A path gets one term, which is the most specific that fits it in graphs with my mutual kinds. This has three limits, which README.md describes under Rank: with very large bounds, a test that only follows from many together, or a roundabout `unless`, I may get a general term that's earlier in the table. No table is refused for that.
4. No relation is lost: every path that has a term is returned, and the best term is the first of those.
5. A list of those who bear a relation has everyone who does, once, and nobody else.
6. The order of my links never changes an answer.
7. Writing or leaving out `^` on a mutual kind never changes an answer.
8. A cheaper search loses no relation and changes none, even among tied paths. No bound is refused or cut short to save work.
9. A summary loses no relation, invents none and repeats none. A limit only drops entries from its end, and `paths` only drops paths from an entry's end.
10. `related` has everyone who has a term, once, and nobody has a closer path with a term than the one that I'm shown.
11. Where paths can't run into themselves, a summary's work doesn't grow with the number of paths that it leaves out, though it may with the table. Once it has reached its limit and each entry has all the paths that I asked for, no rule searches beyond the longest of those, though an `unless` may.
12. `related` costs about as much as `bearers` for each of my table's names, put together.
13. No path that I'm given goes through or ends at a node that I asked to avoid, other than the one that I asked from.
14. Avoiding nodes loses no relation whose path stays clear of them. Those paths keep their terms, and rules 4, 5, 9 and 10 are about them.
15. A query that's cheap stays cheap when I avoid nodes, even thousands of them. That covers the cheap situations in README.md, a `to` that's avoided, and a `to` that's cut off, whatever else is in the graph. It can't cover every case, since finding a path that repeats no node is NP-hard.
16. A rule never moves ahead of one that it doesn't narrow, except as the open question says.
17. Where each of a general rule's tests follows from one of a narrower rule's, the number of tests makes no difference to their rank.
18. Large rules are compared part by part, whatever their bounds, and in an `unless` too. The order of alternatives, a name on a count that's used once, and a repeat that's written in parts make no difference.
19. Giving a long path its term doesn't cost more for each way that a rule's repeats could divide it, apart from counts that are used twice.
20. A lineage takes about as long when its steps share a source as when each has its own.

## Other rules
- A path is its links, so links of two kinds between the same nodes are two paths. A link that's given twice is one, and so is a mutual link that's given both ways.
- A mutual link is always reported as followed forward.
- A link from a node to itself is accepted, and `has link` sees it, but it's in no path.
- A node exists if a link or the list of nodes names it. One that's in that list twice is refused. If a `Node` is given an attribute twice, the last value counts.
- Ids, kinds and texts are compared by their bytes. A text and a number are unequal, and neither is less.
- A node is related to itself only by a pattern that fits a path of no links, such as `parent{0}`.
- A kind of link that's called `unless` or `another` is refused unless it's in quotes. Any other word is taken for a kind, so a misspelled kind isn't reported.
- A path that rules a term out also has to visit no node twice.
- If a path fits a rule with several counts, the earlier repeats take as many steps as they can without breaking an `unless`.
- Paths of the same rank and length are compared a link at a time from the far end: by the id of the node that the link is followed from, then by its kind, and then forward before backward.
- A brother bears the relation "sibling", though his term hides it. A list of siblings has him in it, as "brother".
- `bearers` gives a node's first path by the best rule of that name that reaches it, with the term and counts that `between` gives that path. So those may not be the counts that were asked for. Rules that lack a count that's asked for are left out. If a count is asked for twice, the last value is used.
- Two relations have the same counts if each name has the same number, in whatever order their rules name them.
- A summary that has both an unknown node and 0 for `paths` is refused for the node. 0 paths are refused even with a limit of 0.
- A summary with 0 paths is refused even if its `to` is avoided.
