# summary_tree

Condenses a huge weighted hierarchy to a chosen number of boxes. Say that a chart has room for twenty, and the spending behind it has fifty thousand lines. This package decides which branches to open, and how many of each node's lightest children to lump together as others, so that the weight is spread as evenly as it can be, as measured by entropy. It returns the best summary of every size up to your budget.

## Using it

Add it to a Stet program with `stet add PATH_TO_THIS_FOLDER charts/summary_tree`.

```stet
import charts/summary_tree { Node, Tree }

fn main() {
  // A node's id is its position in this list, so keep your labels in a list beside it.
  tree = Tree.new([
    Node { parent: none, weight: 0 },
    Node { parent: 0, weight: 50 },
    Node { parent: 0, weight: 30 },
    Node { parent: 0, weight: 15 },
    Node { parent: 0, weight: 5 },
  ])

  summaries = summary_tree.summarize(tree, 4)  // These have 1, 2, 3 and 4 boxes.
  for box in summaries[3].boxes {
    match box.contents {
      :opened(id) => Console.print("node {id} alone: {box.weight}")
      :folded(id) => Console.print("node {id} and all below it: {box.weight}")
      :others(others) => Console.print("others {others.siblings()}: {box.weight}")
    }
  }
}
```
```text
node 0 alone: 0
node 1 and all below it: 50
node 2 and all below it: 30
others [3, 4]: 20
```

demo/main.stet charts a town's spending as an outline. Build it with `stet build demo/main.stet -o tmp/demo`, and run `tmp/demo`.

| Call | What it does |
|-|-|
| `Tree.new(nodes)` | Makes a tree from nodes in any order. A node's weight is its own, without its children's. It fails with a `TreeError` if there are no nodes, or for a negative weight, a total that's too large for an Int, an unknown parent, a second root or a cycle. |
| `summarize(tree, budget)` | Returns the best summary with 1 box, with 2, and so on up to the budget, or to the number of nodes if that's less. A budget is at least 1, so check one from outside with `Budget.of(n)`. |
| `best_summary(tree, budget)` | Returns just the last of those. |
| `summary.boxes` | The boxes, root first. Each has a `weight`, its `contents`, and a `parent`, which is a position in this list. Siblings are together, heaviest branch first and others last. |
| `summary.entropy()` | How evenly the weight is spread, in bits, to within about 10⁻¹⁴. See where it levels off to choose a size. |
| `box.members()` | The ids of all the nodes in a box. |
| `others.count`, `others.siblings()` | How many siblings were lumped, and their ids. |

An opened node has a box of its own, even if its own weight is 0. An others group has at least two siblings. Each size is chosen afresh, so a larger summary may fold a branch that a smaller one opened.

A box knows its own nodes, so you can read it after the tree and the summary are gone. It shares the tree's lists of children without copying them, and those stay in memory until the tree and its last box are dropped. Because of that sharing, `tree.children` is a `Frozen`, and neither a tree nor a summary can be a `const`, though a list of nodes can. You can't make a box yourself, or change its fields.

`==` works across trees. Two others groups are equal just when they have the same parent node and list the same siblings in the same order. Two boxes are equal just when their `parent`, `weight` and `contents` are, and two summaries just when their boxes are. Nothing else counts, so if two hierarchies differ, equal boxes may hide different `members`. None of these types can be a Map's key or go in a Set, and nor can `contents`. Use a node's id or a group's `siblings()` for that.

## Speed

After sorting, the search's time and memory grow at worst with nodes × budget. `summarize` also returns about budget² / 2 boxes, so prefer `best_summary` for a budget of many thousands. Even that isn't cheap if the budget is near the size of the tree: a chain of 20,000 nodes takes 2 GB at a budget of 20,000. These are the times for the slowest of the seven shapes of tree in test/large.stet, including `Tree.new`:

| Nodes | Budget | Time |
|-:|-:|-:|
| 50,000 | 20 | 0.04 s |
| 50,000 | 1,000 | 0.3 s |
| 1,000,000 | 100 | 1.3 s |

## What's proved, and what isn't

**Proved,** for every list of nodes:
- `Tree.new` accepts it just if it's a weighted tree: it has a root and no second one, every parent is in the list, there's no cycle, no weight is negative, and the total fits in an Int.
- A refusal's reason is true. For instance, `cycle` names a node that is its own ancestor.
- `Tree.new` always ends, and never panics.

**Proved,** for every tree and budget:
- `summarize` and `best_summary` always end, and never panic. The same goes for `entropy`, `members`, `siblings` and `==`.
- There's one summary of each size, up to the budget or the number of nodes, and each has exactly that many boxes.
- Every node is in exactly one box, and `members` lists just that box's nodes. So a summary's lists have each node of the tree that was summarized once, and nothing else.
- A box weighs exactly what its nodes do, and the boxes add up to the tree's total.
- Each box but the first hangs from the one in which its nodes' parent is opened. No leaf is opened.
- No parent has two others groups. A group has at least two siblings, and `count` says how many.
- Siblings' boxes are together, with the heaviest branch first and the others group last.
- A sibling that's shown is never lighter than one that was lumped, going by their whole branches' exact weights.
- Groups, boxes and summaries are equal just as described above, whichever trees they came from. So groups that list different siblings are never equal.

**Where the proofs stop:**
- They cover summaries of fewer than 2³² boxes. Asking for more, of a tree that has that many nodes, panics at once. That's the only rule that rests on a check at run time.
- They suppose that memory doesn't run out. They also rely on the standard library's claims, one of which is assumed and not proved: that a sort only asks for the keys of the items that it's sorting.
- They don't show that a summary is the best. Each step of the search is proved to keep the best of the scores that it's given, such as by trying every way to divide boxes between siblings. But the scores themselves, how the steps are combined, and the argument that one choice among tied siblings is enough are only tested.

**Only tested:**
- That each summary is the best. What each split of a box gains is worked out to about 15 digits, and the gains are added exactly. So two summaries can only be mistaken for each other if the splits in which they differ gain the same to about that many digits. Weights are never rounded.
  - Trees of up to about fifteen nodes are compared with a model that tries every allowed summary (model.tests). For trees that mix tiny weights with huge ones, it uses no floats.
  - Larger ones are compared with a plain search that takes none of the package's shortcuts (test/reference.stet), and which is itself compared with that model. They have to agree to 10⁻¹² bits. That covers every size of summary for generated trees of up to 150 nodes, including ties and weights that a float can't tell apart, and every summary of the large trees that are timed above.
- That a summary of one size doesn't depend on the budget, so that `best_summary` agrees with `summarize`.
- That code which passes a tree to `members`, or mixes two summaries' parts, doesn't compile (test/misuse.sh).
- That summarizing stays quick when a million siblings are lumped.
- The value of `entropy()`, the order of siblings that tie, the order in which `siblings` lists a group, and the wording of errors.
