# Notes

## Open questions about the spec
There are none.

## What must always hold
1. **Every term has a real path.** The path follows my own links, joins the two nodes, fits the term's pattern with the counts that I'm given, and visits no node twice.
2. **What must be absent is absent.** I'm never given a term when a pattern that it needs to be absent is there, even by way of a node that I avoid.
3. **A path gets one term, the most specific that fits it** in graphs with my mutual kinds, and a rule never moves ahead of one that it doesn't narrow. That holds for any number of tests, if each of the general rule's follows from one of the narrower rule's. It holds for any bounds, in an `unless` too, if the rules match part by part. The only exceptions are the limits on rank in README.md, and no table is refused because of them.
4. **Nothing is lost, invented or repeated,** among the paths that I haven't avoided. No bound is refused or cut short to save work.
   - `between` has every path that has a term, and `best` is the first of those, even among tied paths.
   - A summary has each of those relations once. `limit` only drops entries from its end, and `paths` only drops paths from an entry's end.
   - `bearers` has everyone who bears the relation, once, and nobody else.
   - `related` has everyone who has a term, once, and nobody has a closer path with a term than the one that I'm shown.
5. **An avoided node is never shown.** No path that I'm given goes through or ends at one, other than the node that I asked from. The paths that remain keep their terms.
6. **No answer depends on the order of my links,** or on whether I write `^` on a mutual kind.
7. **A summary doesn't pay for what it leaves out.** Where paths can't run into themselves, its work doesn't grow with the number of paths that it leaves out, though it may with the table. Once it has reached its limit and each entry has all the paths that I asked for, no rule searches beyond the longest of those, though an `unless` may.
8. **`related` costs about as much as `bearers`** for each of my table's names, put together.
9. **A cheap query stays cheap when I avoid nodes,** even thousands of them. That covers the cheap situations in README.md, a `to` that's avoided, and a `to` that's cut off, whatever else is in the graph. It can't cover every case, since finding a path that repeats no node is NP-hard.
10. **Long paths stay cheap.** Giving one its term doesn't cost more for each way that a rule's repeats could divide it, apart from counts that are used twice. A lineage takes about as long when its steps share a source as when each has its own.

## Other rules
- A path is its links, so links of two kinds between the same nodes are two paths. A link that's given twice is one, and so is a mutual link that's given both ways.
- A mutual link is always reported as followed forward.
- A link from a node to itself is accepted, and `has link` sees it, but it's in no path.
- A node exists if a link or the list of nodes names it. If a `Node` is given an attribute twice, the last value counts.
- Ids, kinds and texts are compared by their bytes. A text and a number are unequal, and neither is less.
- A path that rules a term out also has to visit no node twice.
- If a path fits a rule with several counts, the earlier repeats take as many steps as they can without breaking an `unless`.
- Paths of the same rank and length are compared a link at a time from the far end: by the id of the node that the link is followed from, then by its kind, and then forward before backward.
- `bearers` gives a node's first path by the best rule of that name that reaches it. Rules that lack a count that's asked for are left out. If a count is asked for twice, the last value is used.
- Two relations have the same counts if each name has the same number, in whatever order their rules name them.
- A summary with 0 paths is refused even if its limit is 0 or its `to` is avoided. If it also has an unknown node, it's refused for the node.
