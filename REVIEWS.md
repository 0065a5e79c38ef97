# Reviews

## 2027-01-07, at c4deaa6

**No bug found.**

### What was tried
- 56,700 generated trees of up to 60 nodes, with 850,500 summaries, zooms, expansions, folds and reveals in random series. They had shuffled ids, many ties, near ties, zeros, tiny weights beside huge ones, and totals of 2⁶³ − 1. A separate checker, with 70-digit logarithms, tested each result's members, weights, order and entropy, that it was the best, and that a reveal added the fewest boxes given the ties that came out. Nothing missed the best by more than 1 part in 10¹⁶.
- A new program that adds the package by `stet add`: README.md's examples, each kind of `TreeError`, reveals of one summary from several tasks, and a budget of 0. The demo was run too.
- Times and memory for chains, flat trees, ties and bushy trees of up to a million nodes, including clicks on the very large summaries that a reveal can return.

### For the owner to decide
README.md warns of each of these, and no rule forbids them, but they could hurt a user.

1. **"Expand everything" is slow, and can take gigabytes.** `expand(summary, 0, Int.max_value())` has only one possible answer, a box for every node, but costs about nodes². README.md's warning about large budgets names only `summarize` and `best_summary`, and its example is a chain. These start from the best summary at budget 20:

   | Tree | Nodes | Time | Memory |
   |-|-:|-:|-:|
   | Ten children to a node, random weights | 50,000 | 1.7 s | 21 MB |
   | The same | 200,000 | 28 s | 93 MB |
   | The same | 500,000 | 190 s | not measured |
   | A root with 10,000 children of four leaves each, random weights | 50,000 | 3.2 s | 1 GB |
   | A root with 25,000 children of one leaf each, all of weight 1 | 50,000 | 6.2 s | 3 GB |
   | A chain, all of weight 1 | 20,000 | 2.2 s | 2 GB |

2. **Revealing one of many equal lines can show them all.** Give a root 5,000 leaves that all weigh 1, or all 0, and reveal the last in the best summary at budget 20. That returns 5,001 boxes, where 21 would keep every rule. With a million leaves it returns 1,000,001. The ticket lets ties come out, but it also asks for as few boxes as possible, and equal amounts are common in spending.

3. **Revealing a light line shows all of its heavier siblings.** In the ticket's case 6, revealing leaf 1 returns 1,000,001 boxes. SPEC.md's rule that a shown sibling is never lighter than a lumped one forces this, so only a change to that rule would help. A caller can't learn the size without making the summary.

4. **A budget of 0 panics in the caller.** Passing `summarize` an Int that turns out to be 0, as from a chart with no room, builds and then stops the program. README.md says to check it with `Budget.of(n)`. `expand` returns an error for the same mistake.
