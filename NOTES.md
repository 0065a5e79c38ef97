# Notes

## Open questions about the spec
None.

## Rules that must always hold
A summary is of a *part*: my whole tree, or the branch or the group that I zoomed on. These hold after any series of zooms, expansions, folds and reveals.
1. However I read a summary, every node of its part is listed in exactly one box, no other node is in any, and reading never panics. No call that reads or explores one takes a tree, or pairs a summary with a box.
2. A box weighs exactly what the nodes in it weigh, so the boxes add up to the part's total.
3. Summarizing or zooming gives me one summary of each size, up to my budget or the size of the part, and none is larger.
4. No parent has two others groups. Boxes that have no parent are siblings, under this rule and every other.
5. A sibling that's shown separately is never lighter than one that was lumped.
6. No summary of the same size that keeps these rules spreads the weight more evenly, to about 15 digits, whatever the total is. An expansion is only the best of those that keep rules 9 and 10 too, a fold chooses nothing, and a reveal goes by rule 14 instead. The owner has settled that this precision is enough, and that it needs no proof.
7. Input that isn't a weighted tree is refused, with the reason.
8. Others groups that list different siblings are never equal.
9. Expanding never hides anything: a node that had its own box keeps one, and an opened node stays opened. It uses exactly its budget, or less if the box's part runs out of nodes.
10. Neither expanding nor folding changes what any box outside the chosen box's part holds.
11. Zooming, expanding and folding never copy or go through all that a box hides. Their cost grows only with the budget and what it can reach. A reveal's grows only with the node's depth and the boxes that it returns.
12. After a reveal, the node has its own box, at the position that I'm given, and the same part is on show.
13. Revealing hides nothing: a node that had its own box keeps one, an opened node stays opened, and each box that didn't hold the node holds what it did.
14. A reveal adds the fewest boxes that the other rules allow, so it has just one right answer. A lumped sibling that ties with a node on the way stays lumped, unless it would be left alone in its group.
15. If the budget lets every node of the part have its own box, the best summary, the best zoom and an expansion show them all, in time and memory that grow only in step with the boxes returned.

## Other rules
- An opened node uses a box, even if its own weight is 0.
- Either of two equally heavy siblings may be lumped, whichever gives more entropy.
- "Lighter" goes by the whole branch: the sibling and all that's below it.
- The same nodes in the same order always give the same summaries, and a summary of one size doesn't depend on the budget.
- Siblings whose branches weigh the same are shown in order of id.
- A leaf's box is `folded`, never `opened`.
- A tree whose weights are all 0 still has a summary of each size, with an entropy of 0.
- A `cycle` error names a node that's on the cycle, and not one that only hangs from it.
- If the nodes have several faults, the error gives one of them. `too_heavy` leaves negative weights out of the total.
- An expansion's budget may be any number. One of 0 or less is refused like any other that's too small.
- If both the position and the budget of an expansion are wrong, the error is about the position.
