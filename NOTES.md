# Notes

## Open questions about the spec
- **What makes one term "more specific" than another?** The spec speaks both of ranks and of specific terms. Here a rule's rank is its place in the table. But a rule that plainly narrows an earlier one, as "father" does "parent", is moved ahead of it, since it could never be given otherwise.
- **Does a brother "bear" the relation "sibling", though his term hides it?** Here he does. A list of siblings has him in it, under the term "brother".
- **May a pattern that must be absent use the supporting path?** "Half sibling" needs a no, and "indirect supplier" a yes. So a table can say either: `unless another` or `unless`.

## What must always hold
1. Every term comes with a path of my own links, which joins the two nodes, fits the term's pattern with the counts that I'm given, and visits no node twice.
2. I'm never given a term when a pattern that it needs to be absent is there.
3. A path gets one term, which is the most specific that fits it.
4. No relation is lost: every path that has a term is returned, and the best term is the first of those.
5. A list of those who bear a relation has everyone who does, once, and nobody else.
6. The order of my links never changes an answer.
