# Reviews

## 2027-01-07, at c4deaa6

**No bug found.**

### What was tried
- 56,700 generated trees of up to 60 nodes, with 850,500 summaries, zooms, expansions, folds and reveals in random series. They had shuffled ids, many ties, near ties, zeros, tiny weights beside huge ones, and totals of 2⁶³ − 1. A separate checker, with 70-digit logarithms, tested each result's members, weights, order and entropy, that it was the best, and that a reveal added the fewest boxes given the ties that came out. Nothing missed the best by more than 1 part in 10¹⁶.
- A new program that adds the package by `stet add`: README.md's examples, each kind of `TreeError`, reveals of one summary from several tasks, and a budget of 0. The demo was run too.
- Times and memory for chains, flat trees, ties and bushy trees of up to a million nodes, including clicks on the very large summaries that a reveal can return.

### For the owner to decide
README.md warns of each of these, and no rule forbids them, but they could hurt a user.

1. **"Expand everything" is slow, and can take gigabytes.** `expand(summary, 0, Int.max_value())` has only one possible answer, a box for every node, but costs about nodes². README.md's warning about large budgets names only `summarize` and `best_summary`, and its example is a chain. These start from the best summary at budget 20:

   | Tree | Nodes | Time | Memory |
   |-|-:|-:|-:|
   | Ten children to a node, random weights | 50,000 | 1.7 s | 21 MB |
   | The same | 200,000 | 28 s | 93 MB |
   | The same | 500,000 | 190 s | not measured |
   | A root with 10,000 children of four leaves each, random weights | 50,000 | 3.2 s | 1 GB |
   | A root with 25,000 children of one leaf each, all of weight 1 | 50,000 | 6.2 s | 3 GB |
   | A chain, all of weight 1 | 20,000 | 2.2 s | 2 GB |

2. **Revealing one of many equal lines can show them all.** Give a root 5,000 leaves that all weigh 1, or all 0, and reveal the last in the best summary at budget 20. That returns 5,001 boxes, where 21 would keep every rule. With a million leaves it returns 1,000,001. The ticket lets ties come out, but it also asks for as few boxes as possible, and equal amounts are common in spending.

3. **Revealing a light line shows all of its heavier siblings.** In the ticket's case 6, revealing leaf 1 returns 1,000,001 boxes. SPEC.md's rule that a shown sibling is never lighter than a lumped one forces this, so only a change to that rule would help. A caller can't learn the size without making the summary.

4. **A budget of 0 panics in the caller.** Passing `summarize` an Int that turns out to be 0, as from a chart with no room, builds and then stops the program. README.md says to check it with `Budget.of(n)`. `expand` returns an error for the same mistake.

## 2027-01-07, at 4684b53

**One very small bug, which no chart could show.** The four points above are still for the owner to decide.

### Bug: with a total near 2⁶³, "best" holds to fewer digits than README.md says
README.md says that two summaries can only be mistaken for each other if the splits in which they differ gain the same to about 15 digits. Below, a gain is in nats times weight, worked out to 60 digits or more.

- **Input.** As (parent, own weight), from id 0: (none, 9,000,000,000,000,000,000), (0, 0), (0, 0), (1, 301), (1, 289), (1, 38), (2, 199), (2, 189), (2, 124). Call `best_summary` at budget 6.
- **Right answer.** Node 1 is folded, and node 2 is opened into its three leaves. That gains 552.249447918757, and opening node 1 gains 552.249447918522, so they differ in the 13th digit.
- **What it did.** It opened node 1, and left node 2 folded. If the root weighs 10⁶, 10¹⁷ or 10¹⁸ instead, it rightly opens node 2.
- **The worst case found.** The same root has two chains of seven nodes of weight 0. The first ends in leaves of 32, 18, 6, 4, 4, 3, 2, 1 and 1, and the second in 33, 7, 7, 7, 5, 5, 2, 1 and 1. At budget 18 it opens the first, which gains 113.196987806760, where the second gains 113.196987807959. That's 1 part in 10¹¹. The two whole summaries' entropies differ by 2 parts in 10¹³, where NOTES.md's rule 6 says about 15 digits.

These came from a search of millions of sets of weights for near ties. The entropy that's lost is under 10⁻²⁷ bits, so the owner may prefer to reword the promise.

### What else was tried
- 10,161 generated trees of up to about 600 nodes, most with wide families of ties, and 142,254 zooms, expansions, folds and reveals in random series. Each summary, zoom and expansion was compared with a separate search that uses no floats and may lump any subset of the siblings that tie. The members, order and `entropy()` of each click's result were checked too. All agreed.
- Other languages, through a small wrapper. Those trees went through Python, and 30,000 of the calls gave the same boxes in JavaScript and in WebAssembly. In those two, the tickets' million siblings and chain of 100,000 each took under a second.
- Long use: 400,000 clicks in one series, and 500 trees of 50,000 nodes made and dropped. Memory didn't grow.
- The same clicks with 1,000 nodes and with 2,000,000 took the same time, in a development build too.
- A chain of 2,000,000 nodes listed from the bottom up, a cycle of that size, and the largest and smallest Int as a position, an id or an expansion's budget.
- Seven ways for a caller to change a tree or a summary or reach inside one, none of which compiled. `stet release` passes on the package.

### Noticed
- A wrapper's `export fn` that lets a `TreeError` through isn't accepted for Python (`not-exportable`), though it is for JavaScript, and `ExploreError` and `RevealError` are for both. Catching it in the wrapper works. README.md only promises use from Stet.

## Since then
The owner settled the four points, and nothing above is still open. Showing everything is now cheap, ties stay lumped in a reveal, and the bug is fixed. Points 3 and 4 stay as built, and use from other languages isn't promised.
