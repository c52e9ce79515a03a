# Reviews

The six bugs in the two reviews of 2027-01-09 have been fixed. Their known gaps stay as limits, which README.md states.

## 2027-01-09, at 254c5cd

I called the built package from a driver that isn't committed, and found three bugs. Times are from one machine.

I tried 2,500 drawn graphs and tables with cycles, ties, huge bounds and non-ASCII ids. With `avoid`, `between`, `best`, `summary` and `related` all agreed with a plain `between` that I filtered by hand, and reversing or repeating links changed nothing. I also tried about 40 odd tables, 22 pairs of a general and a narrower rule, most with bounds from 5 to a million, and timings on chains, rings, dense groups and a drawn social network. Nothing panicked, and no avoided node was shown.

### Bugs, worst first

**1. A general term hides a specific one when their `unless` is the same but is spelled differently.** The link is `ann knows bob`, Bob's age is 70, and the table is:

    adult = knows[age > 18] unless owns|leases{1..1000}
    senior = knows[age > 60] unless leases|owns{1..1000}

- Right: Bob is Ann's "senior". README.md says that `age > 60` hides `age > 18` however they're written. Its exception for large bounds doesn't apply, since each step, bracket, repeat and `unless` is as strict as the one in its place.
- Seen: all five queries say "adult", with no warning. They say "senior" if both rules have `owns|leases`, or if the bounds are 100.
- It also says "adult" when the two are `unless owns{1..1000}` and `unless owns owns{0..999}`, a spelling that README.md says is seen through. So it does with `unless owns{1..30} ^owns{1..30}` and `unless owns{up: 1..30} ^owns{1..30}`, which differ only in naming a count.

**2. `bearers` takes minutes on a plain chain, and `summary` takes gigabytes for one path.** The nodes "0" to "2000" each have the next as their `parent`, as in a history of commits. Only "1000" has the attribute "tag". The table is:

    released = parent{1..1000000}[has tag] parent{1..1000000}
    ancestor = parent{1..1000000}

- Right: `bearers(graph, "0", "ancestor")` lists 2,000 nodes in about a second. README.md says that a single repeated step costs about one pass, plus the paths returned. `related` lists all 2,000 with their terms in 0.9 s, and so does `bearers` without the first rule.
- Seen: it took 141 s. Chains of 500 and 1,000 took 2 s and 16 s.
- With the first rule as `parent{1..1000000}[has bug] parent{1..1000000}[has tag] parent{1..1000000}`, take the chain "0" to "1000", with "bug" on "333" and "tag" on "500". There's one path from "0" to "1000", and the rule fits it in one way. `best` gives it in 2 ms, but I stopped a summary with a limit of 1 when it passed 6 GB. On such a chain of 200, `bearers` took 7 s, and on one of 400 I stopped it after 100 s.

**3. Avoiding one node makes a cheap query take 18 s and 8 GB, when it cuts `to` off from a dense group.** "knows" is mutual. The nodes "0" to "999" all know each other, and there are the links `999 knows gate`, `gate knows t`, and a chain from `t` through "p0" to "p500000". That's a million links. The rule is `contact = knows{n: 1..1000000}`.

- Right: avoiding "gate", the summary from "0" to "t" with a limit of 1 is empty, in well under a second. It takes 0.07 s without `avoid`, and the ticket says that cheap queries stay cheap. README.md says that a `to` that's cut off is noticed in a few passes, or 0.2 s with a million links. No path or walk gets to "t", so its exceptions don't apply.
- Seen: it took 18 s and 8.3 GB. `best` by `knows{n: 2..1000000}` took 19 s, against 0.07 s without `avoid`. With no chain after "p0", each takes 0.03 s, though the query can't reach the chain.
- It needs no clique. With 4,000 people who have 100 friends each, and a million other nodes with no links, that summary went from 2 ms to 5.7 s and 2.4 GB.

### Known gaps, for the owner to decide

README.md or NOTES.md names each of these. The ring is the ticket's, of 4,000 nodes.

- **A summary with a small limit can take minutes among 33 people.** README.md's advice for `knows{n: 1..1000000}` is to set a limit, and it only warns that a long pattern that doubles back can be slow. Let "c0" to "c29", "a" and "bob" all know each other, and let "ann" know just "a" and "bob". From "ann" to "bob", limits of 7, 8 and 9 took 0.09 s, 2.5 s and 59 s. In a drawn network of 4,000, one pair took 76 s with a limit of 11.
- **`avoid` can still make a cheap query cost gigabytes,** as the open question in NOTES.md says. On the ring, avoid each neighbor of 0 and of 2, except 1. By `knows{1..1000000}`, the summary from 0 to 2 with 2 paths and a limit of 1 goes from under a millisecond to 10 s and 2.7 GB. So does `best` by `knows{3..1000000}`.
- **Asking for a second path is as costly if someone has only one friend.** Add `0 knows leaf` to the ring. By `knows{1..1000000}`, with nothing avoided, the summary from 0 to "leaf" with 2 paths and a limit of 1 takes 9 s and 2.7 GB.
- **Large bounds lose an everyday narrower rule.** After `paternal ancestor = parent[sex = "male"] parent{0..999}`, the rule `male-line ancestor = parent[sex = "male"]{1..1000}` isn't given, even for a father. It is with bounds of 200. A roundabout `unless` also gives the general term, as README.md says. Neither has a warning.
- **A term can show that a private person exists.** By the demo's table, with Tom avoided, Ann's summary for Bob says "sibling" and has just the path by Mia. That tells her that they share another parent.
- **A slip in a table can silently make a rule fit nothing,** since any word is a kind of link. `c = x Unless x` and `c = x -- note` are both accepted.

## 2027-01-09, second review, at ff01bcc

The code is the same as in the review above, so its bugs still stand. I looked elsewhere, with a driver that isn't committed, and found three more.

I compared all five queries with a brute-force model of my own, on 10,000 drawn tables with three small graphs each. They mixed groups, tied counts, `unless`, every kind of test, mutual kinds, `avoid` and `bearers` with counts, and every answer agreed. In 7,100 drawn pairs of a rule and a stricter copy with few tests, the copy always won. I also tried README.md's examples, about 40 odd lines of a table, the largest bounds, 200 tasks that share a graph and a table, inbred families, hubs and long lineages. Nothing panicked.

### Bugs, worst first

**1. A general term hides a specific one of a single link, when it has a few tests that use `start`.** The link is `shop buys mill`. The shop's floor is 10 and its budget is 1000, and the mill's price is 500. The table is:

    mid-price = buys[price > 100, price < 900]
    good fit = buys[price > 200, price < 800, price >= start.floor, price <= start.budget]

- Right: the mill is a "good fit", since a price from 200 to 800 is also from 100 to 900. SPEC.md says that the more specific term hides the general one. Neither of README.md's exceptions applies, as there's no repeat and no `unless`.
- Seen: all five queries say "mid-price", with no warning, even `bearers` of "good fit". They say "good fit" if the test on the floor is taken out, or if the lines are swapped.
- So too, `knows[born >= 1800, born < 1900]` hides a later `knows[born < start.died, died > start.born, born >= 1850, born < 1870]`.
- Long lists do it as well. A rule with `country != start.country` and 15 tests like `country != "FR"` hides a later `buys[country != start.country, country = "JP"]`, though none of the 15 is "JP". Without the test on `start`, it takes 90.

**2. A summary takes minutes to find the only path in a lineage, when its steps share a source.** Each of the nodes "0" to "499999" has a link "from" to the next number, and one to "config". That's a million links, with no cycle. The rule is `source = from{n: 1..1000000}`.

- Right: the summary from "0" to "500000" with a limit of 1 takes about a second. README.md says that it stops at that path's length, and that time grows with the links that can be reached. It takes 0.6 s if each step has a config of its own, and `best` takes 0.2 s either way.
- Seen: it took 208 s. Chains of 20,000 and 80,000 took 0.4 s and 6 s, and so did `between`.
- It's worse with two chains. Let "s" lead to "a0" and "b0", and let each "a*i*" and "b*i*" lead to the next of its letter and to "r*i*". The summary from "s" to the last "a" took 3 s with chains of 20,000, and 79 s with 100,000. With 40,000, `between` took 12 s, and so did `best` by `from{n: 2..1000000}`.

**3. `age > 60` doesn't hide `age > 18` when the lower bound is in the hundreds.** Take a chain of 400 links "x", whose nodes all have the age 70. The rules are `adults = x[age > 18]{400..1000}` and then `seniors = x[age > 60]{400..1000}`.

- Right: the last node is "seniors" to the first. README.md says that large rules are compared part by part, and each part is as strict as the one in its place.
- Seen: `best` gives the general term. With 200 in place of 400 it gives the specific one. Few tables will have such a bound.

### Known gaps, for the owner to decide

- **Ranking again can make every query take seconds, on a graph of two links.** README.md says 40 ms a pair, but not how that adds up. With "knows" mutual, take the rules `knows{1..1000000} ^knows[job = K]{0..1000000}`, for 30 values of K. They're read in 1 ms, and then each `best` takes 2.8 s. With 100 it takes 31 s. It doesn't need the huge bounds that README.md blames: 100 rules like `knows[born < start.died, died > start.born, born < start.married, job = K, has link knows]` take 8 s a query.
- **A pattern that doubles back can be slow with small bounds.** Let 300 people each have a link "wrote" to the same three papers. By `(wrote ^wrote){n: 1..6}`, a summary of two of them with the default options takes 31 s. With a limit of 3, it gives the same three entries in under a millisecond.
- **Subtracting in a test is accepted, and fits nothing.** `parent[born < start.born-20]` asks about an attribute called "born-20", since a name may have a `-`. With spaces around the `-`, it's refused.
