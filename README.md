# summary_tree

Condenses a huge weighted hierarchy to a chosen number of boxes. Say that a chart has room for twenty, and the spending behind it has fifty thousand lines. This package decides which branches to open, and how many of each node's lightest children to lump together as others, so that the weight is spread as evenly as it can be, as measured by entropy. It returns the best summary of every size up to your budget, and lets a reader zoom on, expand or fold any box, or reveal any node.

## Using it

Add it to a Stet program with `stet add PATH_TO_THIS_FOLDER charts/summary_tree`.

```stet
import charts/summary_tree { Node, Tree }

fn main() {
  // A node's id is its position in this list, so keep your labels in a list beside it.
  tree = Tree.new([
    Node { parent: none, weight: 0 },
    Node { parent: 0, weight: 50 },
    Node { parent: 0, weight: 30 },
    Node { parent: 0, weight: 15 },
    Node { parent: 0, weight: 5 },
  ])

  summaries = summary_tree.summarize(tree, 4)  // These have 1, 2, 3 and 4 boxes.
  for box in summaries[3].boxes {
    match box.contents {
      :opened(id) => Console.print("node {id} alone: {box.weight}")
      :folded(id) => Console.print("node {id} and all below it: {box.weight}")
      :others(others) => Console.print("others {others.siblings()}: {box.weight}")
    }
  }
}
```
```text
node 0 alone: 0
node 1 and all below it: 50
node 2 and all below it: 30
others [3, 4]: 20
```

demo/main.stet charts a town's spending as an outline, and then zooms, expands and folds it, and reveals a line. Build it with `stet build demo/main.stet -o tmp/demo`, and run `tmp/demo`.

| Call | What it does |
|-|-|
| `Tree.new(nodes)` | Makes a tree from nodes in any order. A node's weight is its own, without its children's. It fails with a `TreeError` if there are no nodes, or for a negative weight, a total that's too large for an Int, an unknown parent, a second root or a cycle. |
| `summarize(tree, budget)` | Returns the best summary with 1 box, with 2, and so on up to the budget, or to the number of nodes if that's less. A budget is at least 1, so check one from outside with `Budget.of(n)`. |
| `best_summary(tree, budget)` | Returns just the last of those. |
| `zoom(box, budget)`, `best_zoom(box, budget)` | The same two, for just a box's part of the tree. |
| `expand(summary, position, budget)` | Splits the box at that position, until the whole summary has `budget` boxes. |
| `fold(summary, position)` | Makes one box of an opened node's whole branch. |
| `reveal_node(summary, id)` | Gives a node a box of its own, and returns the new summary and that box's position. |
| `summary.boxes` | The boxes, top first. Each has a `weight`, its `contents`, and a `parent`, which is a position in this list, or none at the top. Siblings are together, heaviest branch first and others last. |
| `summary.entropy()` | How evenly the weight is spread, in bits, to within about 10⁻¹⁴. See where it levels off to choose a size. |
| `box.members()` | The ids of all the nodes in a box. |
| `others.count`, `others.siblings()` | How many siblings were lumped, and their ids, heaviest first and ties in order of id. |

An opened node has a box of its own, even if its own weight is 0. An others group has at least two siblings. Each size is chosen afresh, so a larger summary may fold a branch that a smaller one opened.

A box knows its own nodes, so you can read it after the tree and the summary are gone. It shares the whole tree without copying it, so that stays in memory until the tree and its last box are dropped. Because of that sharing, `tree.nodes`, `tree.children` and `tree.branch_weights` are each a `Frozen`. They read as lists do, but add `.value` to compare all of one with a list, or to copy it for editing. Neither a tree nor a summary can be a `const`, though a list of nodes can. You can't make a box yourself, or change its fields.

`==` works across trees. Two others groups are equal just when they have the same parent node and list the same siblings in the same order. Two boxes are equal just when their `parent`, `weight` and `contents` are, and two summaries just when their boxes are. Nothing else counts, so if two hierarchies differ, equal boxes may hide different `members`. None of these types can be a Map's key or go in a Set, and nor can `contents`. Use a node's id or a group's `siblings()` for that.

## Exploring

Each call returns a new summary, which you can read, compare and explore like any other. None takes a tree, and ids stay those of yours. Positions may shift, to keep the usual order. The same steps always give the same result. To go on from the example above:

```stet
summary = summaries[2]                                 // opened 0, 1, others [2, 3, 4]
zoomed = summary_tree.best_zoom(summary.boxes[2], 2)   // 2, others [3, 4]
expanded = summary_tree.expand(summary, 2, 4)          // opened 0, 1, 2, others [3, 4]
folded = summary_tree.fold(expanded, 0)                // 0
(revealed, at) = summary_tree.reveal_node(summary, 2)  // opened 0, 1, 2, others [3, 4], and at is 2
```

**Zoom** summarizes only a box's *part*, and its entropy goes by that part's own total. For a folded or opened box, the part is that node's whole branch. For an others group, it's the siblings' branches. Their parent node isn't in it and uses no box, so **several boxes may have no parent**. Those come first, and are siblings under every rule. Size 1 is the whole group.

**Expand** spends all the extra boxes within the box's part, and changes nothing outside it. It only splits: a node that had its own box keeps one, and an opened node stays opened. So expanding the root's box adds detail anywhere and hides nothing, though a fresh summary of that size may have more entropy. Siblings that leave a group join those already shown, and may be opened in turn. You get the best such summary with exactly `budget` boxes, or with fewer if the part runs out of nodes. If the budget is the present size, or nothing there can be split, you get an equal summary.

**Fold** turns an opened box into a folded one, and the boxes under it go. Nothing else is regrouped. For any other box, you get an equal summary.

`expand` and `fold` fail with an `ExploreError`. It's `unknown_position` if the summary has no such box, and otherwise `budget_too_small` if the budget is less than its size. `expand` takes any Int as its budget.

**Reveal** shows the node that a reader searched for. The call is `reveal_node`, since `reveal` is a reserved word in Stet. It opens the branches on the way down to the node, takes each node on the way out of its group, and leaves the node's new box folded. Nothing on show is hidden, and entropy plays no part. If the node already has a box, folded or opened, you get an equal summary.

It takes no budget, and adds the fewest boxes that it can. A node's heavier siblings have to come out with it, and so does a sibling that would be left alone in its group. The rest stay lumped, including those that tie with it, and their group is like any other. But **the result can be large**: revealing the lightest of a thousand siblings that all differ shows them all. Check `boxes.size` before you draw it.

`reveal_node` takes any Int as its id, and fails with a `RevealError`. It's `unknown_node` if the tree has no such id, and `outside_part` if the summary is zoomed on a part that doesn't have the node. A zoomed group's parent is outside its part.

## Speed

**Showing everything is cheap.** If the budget lets every node of the part have its own box, `best_summary`, `best_zoom` and `expand` take time and memory in step with the boxes that they return. A million take under 0.2 s.

**Any smaller budget needs a search,** whose time and memory grow at worst with the part's nodes × budget. That goes for expansions too. So a budget just short of a large part's size can take minutes or gigabytes: a chain of 20,000 nodes takes 2 GB at a budget of 19,999. `summarize` and `zoom` search whatever the budget is, and also return about budget² / 2 boxes, so prefer `best_summary` and `best_zoom` for a budget of many thousands.

These are `summarize`'s times for the slowest of the seven shapes of tree in test/large.stet, including `Tree.new`:

| Nodes | Budget | Time |
|-:|-:|-:|
| 50,000 | 20 | 0.04 s |
| 50,000 | 1,000 | 0.3 s |
| 1,000,000 | 100 | 1.3 s |

A click never copies or goes through all that a box hides. A zoom or an expansion costs what summarizing the nodes within its budget's reach does, and a reveal takes a binary search among siblings for each level of the node's depth. Expanding, folding and revealing also lay the summary's own boxes out again. If ties have been revealed from a group, finding one of its siblings takes a binary search too, however many were revealed.

| Click | Time |
|-|-:|
| Zoom at budget 20, or expand from 20 boxes to 40, on the slowest of those trees of 50,000 nodes | 0.02 s |
| That expansion, on a bushy tree of 1,000,000 nodes, most of them within reach | 0.6 s |
| 1,000 zooms at budget 20, each on a group of about a million siblings | 0.02 s in all |
| 1,000 reveals, each of the heaviest in such a group | 0.001 s in all |
| 1,000 reveals, each of the last of a million siblings that tie | 0.002 s in all |
| Revealing 1,000 of those, each in the result of the one before | 0.15 s in all |
| Revealing the last node in a chain of 100,000, which gives as many boxes | 0.02 s |

## What's proved, and what isn't

**Proved,** for every list of nodes:
- `Tree.new` accepts it just if it's a weighted tree: it has a root and no second one, every parent is in the list, there's no cycle, no weight is negative, and the total fits in an Int.
- A refusal's reason is true. For instance, `cycle` names a node that is its own ancestor.
- `Tree.new` always ends, and never panics.

**Proved,** for every tree and position, and every budget that's allowed (see "Where the proofs stop"):
- `summarize`, `best_summary`, `zoom`, `best_zoom`, `expand` and `fold` always end, and never panic. The same goes for `entropy`, `members`, `siblings` and `==`.
- Summarizing shows the whole tree, and zooming shows the box's part. There's one summary of each size, up to the budget or that part's number of nodes, and each has exactly that many boxes.
- Expanding and folding keep the same part on show. Each box outside the chosen box's part is still there, with the same nodes and weight, though its position may change.
- An expansion has exactly its budget of boxes, or fewer only if each node in the chosen part then has its own. A node that had its own box keeps one, and an opened node stays opened. If no box is added, the summary is unchanged.
- Folding an opened box gives a folded box for its node. Folding any other changes nothing.
- `expand` and `fold` are refused just if the position is unknown, or an expansion's budget is less than the summary's size. The reason is true.

**Proved,** for every summary and id:
- `reveal_node` always ends, and never panics. It's refused just if the tree has no such node or the node is outside the part on show, and the reason is true.
- The node has its own box at the position that's returned, and the same part is on show. If it already had one, the summary is unchanged. Otherwise that box is folded.
- A node that had its own box keeps one, and an opened node stays opened. Each box that didn't hold the node is still there, with the same nodes and weight.
- Only the revealed node's ancestors are newly opened. The only nodes that get new boxes are those on the way down to it, and their siblings. Such a sibling is heavier than the node on the way, or else it would have been left alone in its group.

**Proved,** for every summary, after any series of those calls:
- Every node of the part on show is in exactly one box, no other node is in any, and `members` lists just that box's nodes. So a summary's lists have each node of its part once, and nothing else.
- A box weighs exactly what its nodes do, and the boxes add up to the part's total.
- Each box hangs from the one in which its nodes' parent is opened, unless they're at the top of the part. No leaf is opened.
- No parent has two others groups. A group has at least two siblings, and `count` says how many.
- Siblings' boxes are together, with the heaviest branch first and the others group last.
- A sibling that's shown is never lighter than one that was lumped, going by their whole branches' exact weights.
- Groups, boxes and summaries are equal just as "Using it" describes, whichever trees they came from. So groups that list different siblings are never equal.

**Where the proofs stop:**
- Two limits on a budget are checked at run time, and **breaking either one panics**. The budget for summarizing or zooming must be at least 1, so check one from outside with `Budget.of(n)`. And any budget must be less than 2³², if the tree has that many nodes.
- The proofs say nothing about time or memory, and suppose that neither runs out. "Speed" says which budgets can take minutes or gigabytes.
- They rely on the standard library, some of which is assumed to work and isn't proved. In particular, they rely on its sort, and those about revealing need that to be stable.
- They don't show that a summary, a zoom or an expansion is the best, or that a reveal adds the fewest boxes. Single steps of the search are proved to keep the highest score that they're offered, but that those steps lead to the most entropy is only tested.

**Only tested:**
- That each summary is the best. What each split of a box gains is worked out to about 15 digits, whatever the total is, and the gains are added exactly. So two summaries can only be mistaken for each other if the splits in which they differ gain the same to about that many digits. Weights are never rounded.
  - Trees of up to about fifteen nodes are compared with a model that tries every allowed summary (model.tests). For trees that mix tiny weights with huge ones, it uses no floats. That model also checks gains of every size to 15 digits, and the choice between branches that nearly tie, beside totals of up to 2⁶³ − 1.
  - Larger ones are compared with a plain search that takes none of the package's shortcuts (test/reference.stet), and which is itself compared with that model. They have to agree to 10⁻¹² bits. That covers every size of summary for generated trees of up to 150 nodes, including ties and weights that a float can't tell apart, and every summary of the large trees that are timed above.
- That each zoom and expansion is the best, to the same precision. Generated series of clicks on small trees are compared with the model, which tries every allowed result. Expansions of trees of up to 150 nodes, and the clicks on trees of 50,000 that are timed above, are compared with the plain search.
- That every other allowed summary that reveals the node has more boxes. That's compared with the model on small trees, and on series of reveals and zooms among ties.
- That a summary of one size doesn't depend on the budget, so that `best_summary` agrees with `summarize`, and `best_zoom` with `zoom`.
- That zooming on the root gives just what `summarize` does.
- That code which passes a tree to `members`, or mixes two summaries' parts, doesn't compile (test/misuse.sh).
- That summarizing and exploring stay quick when a million siblings are lumped, and revealing when a node is 100,000 deep or a quarter of a million ties have been revealed.
- That showing a whole part takes time in step with its boxes. Its memory was only measured by hand.
- The value of `entropy()`, the order of siblings that tie, the order in which `siblings` lists a group, and the wording of errors.
