# Notes

## Open questions about the spec
- **Does anyone need a box as a key, or a tree as a constant?** Here neither is possible. In Stet, a type with its own `==` can't be a Map's key, and a constant can't hold shared data. To allow constants, each call of `summarize` would have to copy the tree's lists of children.

## Rules that must always hold
1. However I read a summary, every node of the tree that was summarized is listed in exactly one box, and reading never panics. No call that reads one takes a tree, or pairs a summary with a box.
2. A box weighs exactly what the nodes in it weigh, so the boxes add up to my tree's total.
3. I get one summary of each size, up to my budget or the size of my tree, and none is larger.
4. No parent has two others groups.
5. A sibling that's shown separately is never lighter than one that was lumped.
6. No summary of the same size that keeps these rules spreads the weight more evenly, to about 15 digits. The owner has settled that this precision is enough, and that it needs no proof.
7. Input that isn't a weighted tree is refused, with the reason.
8. Others groups that list different siblings are never equal.

## Other rules
- An opened node uses a box, even if its own weight is 0.
- Either of two equally heavy siblings may be lumped, whichever gives more entropy.
- "Lighter" goes by the whole branch: the sibling and all that's below it.
- Memory may grow with nodes × budget.
- The same nodes in the same order always give the same summaries, and a summary of one size doesn't depend on the budget.
- Siblings whose branches weigh the same are shown in order of id.
- A leaf's box is `folded`, never `opened`.
- A tree whose weights are all 0 still has a summary of each size, with an entropy of 0.
- A `cycle` error names a node that's on the cycle, and not one that only hangs from it.
- If the nodes have several faults, the error gives one of them. `too_heavy` leaves negative weights out of the total.
