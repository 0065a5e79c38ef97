# Notes

## Open questions about the spec
None.

## Rules that must always hold
A summary is of a *part*: my whole tree, or the branch or the group that I zoomed on. These hold after any series of zooms, expansions, folds and reveals.
1. Input that isn't a weighted tree is refused, with the reason.
2. However I read a summary, every node of its part is listed in exactly one box, no other node is in any, and reading never panics. No call that reads or explores one takes a tree, or pairs a summary with a box.
3. A box weighs exactly what the nodes in it weigh, so the boxes add up to the part's total.
4. I never get more boxes than my budget. Summarizing or zooming gives me one summary of each size up to it, and an expansion uses all of it, unless the part runs out of nodes first.
5. No parent has two others groups, and a sibling that's shown separately is never lighter than one that was lumped, going by their whole branches. Boxes that have no parent are siblings, under this rule and every other.
6. A summary, a zoom or an expansion is the best: no other of its size that keeps these rules spreads the weight more evenly, to about 15 digits, whatever the total is. The owner has settled that this precision is enough, and that it needs no proof.
7. Expanding and revealing hide nothing: a node that had its own box keeps one, and an opened node stays opened.
8. Expanding, folding and revealing keep the same part on show. They don't change what a box holds if it's outside the chosen box's part, or didn't hold the revealed node.
9. A reveal gives the node its own box, at the position that I'm given. It adds the fewest boxes that the other rules allow, so it has just one right answer, and a sibling that ties with a node on the way stays lumped unless it would be left alone in its group.
10. Others groups that list different siblings are never equal.
11. Exploring never copies or goes through all that a box hides. The cost of a zoom, an expansion or a fold grows only with the budget and what it can reach, and a reveal's only with the node's depth and the boxes that it returns. If the budget lets every node of the part have its own box, the best summary, the best zoom and an expansion take time and memory in step with those boxes.

## Other rules
- Either of two equally heavy siblings may be lumped, whichever gives more entropy.
- A tree whose weights are all 0 still has a summary of each size, with an entropy of 0.
- A `cycle` error names a node that's on the cycle, and not one that only hangs from it.
- If the nodes have several faults, the error gives one of them. `too_heavy` leaves negative weights out of the total.
- An expansion's budget may be any number, so one of 0 or less is refused and doesn't panic. If both the position and the budget are wrong, the error is about the position.
