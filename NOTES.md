# Notes

## Open questions about the spec
- **Does an opened node use up a box?** Here it does, even if its own weight is 0, because every original node has to belong to a summary node. A treemap that draws parents only as frames will show fewer tiles than the budget.
- **Which of two equally heavy siblings is lumped?** Either may be, so the search takes the one that gives more entropy. Breaking the tie by input order would sometimes miss the best summary.
- **Is "lighter" about a sibling's own weight, or its branch's?** Here it's the whole branch: the sibling and all that's below it.
- **Is "best" to about 15 digits enough?** Here it is. With one box to spend, and branches that would divide as 10¹⁵ and 10¹⁵, or as 10¹⁵ + 1 and 10¹⁵ − 1, the search may open the second, and lose 4 × 10⁻³¹ bits. To be exact, it would need logarithms of any precision, which are much slower.

## Rules that must always hold
1. Every node of my tree is in exactly one box of a summary.
2. A box weighs exactly what the nodes in it weigh, so the boxes add up to my tree's total.
3. I get one summary of each size, up to my budget or the size of my tree, and none is larger.
4. No parent has two others groups.
5. A sibling that's shown separately is never lighter than one that was lumped.
6. No summary of the same size that keeps these rules spreads the weight more evenly, to the precision in the question above.
7. Input that isn't a weighted tree is refused, with the reason.

## Other rules
- The same nodes in the same order always give the same summaries, and a summary of one size doesn't depend on the budget.
- Siblings whose branches weigh the same are shown in order of id.
- A leaf's box is `folded`, never `opened`.
- A tree whose weights are all 0 still has a summary of each size, with an entropy of 0.
- A `cycle` error names a node that's on the cycle, and not one that only hangs from it.
- If the nodes have several faults, the error gives one of them. `too_heavy` leaves negative weights out of the total.
