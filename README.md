# summary_tree

This Stet package condenses a huge weighted hierarchy to a chosen number of boxes. Say that a chart has room for twenty, and the spending behind it has fifty thousand lines. The package decides which branches to open, and which light siblings to lump together as others, so that the weight is spread as evenly as it can be, as measured by entropy. A reader can then zoom on a box, expand it, fold it, or reveal a node that's hidden.

## Summarizing a tree

Add the package to your program with `stet add PATH_TO_THIS_FOLDER charts/summary_tree`. Then put this in src/main.stet, and run it with `stet run src/main.stet`.

```stet
import charts/summary_tree { Node, Tree }

fn main() {
  // A node's id is its position in this list, so keep your labels in a list beside it.
  tree = Tree.new([
    Node { parent: none, weight: 0 },
    Node { parent: 0, weight: 50 },
    Node { parent: 0, weight: 30 },
    Node { parent: 0, weight: 15 },
    Node { parent: 0, weight: 5 },
  ])

  Console.print("node {tree.root} is the root, and the total is {tree.total_weight()}")
  for box in summary_tree.best_summary(tree, 4).boxes {
    match box.contents {
      :opened(id) => Console.print("node {id} alone: {box.weight}")
      :folded(id) => Console.print("node {id} and all below it: {box.weight}")
      :others(others) => Console.print("others {others.siblings()}: {box.weight}")
    }
  }
}
```
```text
node 0 is the root, and the total is 100
node 0 alone: 0
node 1 and all below it: 50
node 2 and all below it: 30
others [3, 4]: 20
```

The 4 is the *budget*, which is the most boxes that you have room for. An opened node takes one of them, even if its own weight is 0, and a leaf is always folded.

| Call | What it does |
|-|-|
| `Tree.new(nodes)` | It takes the nodes in any order, each with its own weight and not its children's. It fails with a `TreeError` if they aren't a weighted tree. |
| `tree.root`, `tree.total_weight()` | These give the root's id and the sum of all the weights. |
| `summarize(tree, budget)` | It returns the best summary with 1 box, with 2, and so on up to the budget or the number of nodes. Each is chosen afresh, so a larger one may fold what a smaller one opened. |
| `best_summary(tree, budget)` | It returns just the last of those. |
| `summary.boxes` | The boxes are listed top first. Each has a `weight`, its `contents` and a `parent`, which is a position in this list, or none at the top. Siblings are together, with the heaviest branch first and others last. |
| `summary.entropy()` | It says how evenly the weight is spread, in bits, to within about 10⁻¹⁴. See where it levels off to choose a size. |
| `box.members()` | It lists the ids of all the nodes in a box. |
| `others.count`, `others.siblings()` | A group has two or more siblings. Their ids are listed heaviest first. |

## Exploring a summary

Each of these calls returns a new summary, which you can explore in turn. Ids stay those of your tree, but positions may shift.

```stet
import charts/summary_tree { Node, Summary, Tree }

fn show(title: Str, summary: Summary) {
  Console.print("{title}: {summary.boxes.map(box => box.members())}")
}

fn main() {
  leaves = [50, 30, 15, 5].map(weight => Node { parent: 0, weight })
  tree = Tree.new([Node { parent: none, weight: 0 }] + leaves)
  summary = summary_tree.best_summary(tree, 3)
  show("at first", summary)
  show("zoomed on box 2", summary_tree.best_zoom(summary.boxes[2], 2))
  show("box 2 expanded", summary_tree.expand(summary, 2, 4))
  show("box 0 folded", summary_tree.fold(summary, 0))

  (revealed, position) = summary_tree.reveal_node(summary, 2)
  show("node 2 revealed in box {position}", revealed)
}
```
```text
at first: [[0], [1], [2, 3, 4]]
zoomed on box 2: [[2], [3, 4]]
box 2 expanded: [[0], [1], [2], [3, 4]]
box 0 folded: [[0, 1, 2, 3, 4]]
node 2 revealed in box 2: [[0], [1], [2], [3, 4]]
```

- **`zoom(box, budget)`** and **`best_zoom(box, budget)`** summarize just a box's *part*, as if it were the whole tree. A node's part is its whole branch. A group's part is its siblings' branches without their parent, so several boxes may then have no parent.
- **`expand(summary, position, budget)`** splits the boxes in one box's part, in the best way, until the summary has `budget` boxes or the part runs out of nodes. It hides nothing that was on show, so a fresh summary of that size may have more entropy.
- **`fold(summary, position)`** makes one box of an opened node's whole branch. It leaves any other kind of box as it is.
- **`reveal_node(summary, id)`** gives a hidden node a folded box of its own, and also returns that box's position. It hides nothing, and adds the fewest boxes that it can. If the node already has a box, the summary stays as it is.

`expand` and `fold` fail with an `ExploreError`, which is `unknown_position` if there's no such box, or `budget_too_small` if the budget is less than the summary's size. `reveal_node` fails with a `RevealError`, which is `unknown_node` if the tree has no such id, or `outside_part` if you zoomed on a part that doesn't have it.

For a longer example, run `stet run demo/main.stet` in this folder. It charts a town's spending and explores it.

## Warnings

- **Two kinds of budget panic.** A budget for summarizing or zooming has to be at least 1, so check one from outside with `Budget.of(n)`. And any budget has to be less than 2³², if the tree has that many nodes.
- **A large budget can take minutes or gigabytes.** The search's time and memory grow at worst with the part's nodes × budget, for an expansion too. A chain of 20,000 nodes takes 2 GB at a budget of 19,999. If the budget covers every node, `best_summary`, `best_zoom` and `expand` need no search, and are cheap. `summarize` and `zoom` always search, and return about budget² / 2 boxes, so avoid them for a budget of many thousands.
- **A reveal can return very many boxes.** It takes no budget, and a node's heavier siblings have to come out with it. Revealing the lightest of a thousand different siblings shows them all, so check `boxes.size` before you draw the result.

## Speed

The first four times are for the slowest of the seven patterns of tree in test/large_trees.stet.

| Job | Time |
|-|-:|
| Making and summarizing a tree of 50,000 nodes at a budget of 20 | 0.04 s |
| The same at a budget of 1,000 | 0.3 s |
| The same for 1,000,000 nodes at a budget of 100 | 1.3 s |
| Zooming at a budget of 20, or expanding from 20 boxes to 40, among 50,000 nodes | 0.02 s |
| Showing all of a bushy tree of 1,000,000 nodes | 0.7 s |
| Zooming 1,000 times on a group of a million siblings | 0.02 s |
| Revealing the last node in a chain of 100,000 | 0.02 s |

## What's proved, and what's only tested

`stet prove` proves these for every input, and after any series of calls:
- `Tree.new` accepts a list just if it's a weighted tree. That means one root, no unknown parent, no cycle, no negative weight, and a total that fits in an Int.
- Making a tree, and making, exploring, reading or comparing summaries, always ends. It never panics, except on the two kinds of budget under "Warnings". A call is refused just when this page says, and the reason is true.
- A summary shows the whole tree, or the part that you last zoomed on. Each of those nodes is in exactly one box, no other is in any, and `members` lists them. A box weighs exactly what its nodes do, so the boxes add up to the part's total.
- Each box hangs from the one in which its nodes' parent is opened, and siblings are in the order given above.
- No parent has two others groups, and a sibling that's shown is never lighter than one that was lumped, going by their whole branches.
- Summaries, zooms and expansions have exactly the number of boxes given above.
- Expanding and revealing hide nothing: a node that had its own box keeps one, and an opened node stays opened.
- Expanding and folding leave the boxes outside the chosen part as they were, and revealing leaves those that didn't hold the node.
- Folding an opened box gives a folded one. A revealed node has its own box at the position that's returned, and the only others that gain one are its ancestors and the siblings that have to come out on the way.
- Groups, boxes and summaries are equal just when "Fine points" says.

The proofs suppose that time and memory don't run out. They also rely on the standard library, some of which isn't proved, such as its stable sort.

`stet test --scripts` only tests these:
- Each summary, zoom and expansion is the best, to about 15 digits of what its splits gain. Small trees are compared with a model that tries every allowed summary, and larger ones with a plain search, to 10⁻¹² bits.
- A reveal adds the fewest boxes, which is compared with that model too.
- The same nodes and steps always give the same summary, and one of a given size doesn't depend on the budget. Zooming on the root gives what `summarize` does.
- `entropy()` has the right value, siblings that tie are in order of id, `siblings()` is in order, and errors are worded rightly.
- The calls stay quick on large trees. Memory was only measured by hand.
- Code that mixes two trees' boxes doesn't compile, and this page's examples print what it says.

## Fine points

**Sharing.** A box shares its whole tree without copying it, so you can read the box after the tree and the summary are gone. The tree stays in memory until its last box is dropped. You can't make a box yourself or change one, and neither a tree nor a summary can be a `const`, though a list of nodes can.

**Frozen lists.** `tree.nodes`, `tree.children` and `tree.branch_weights` are each a `Frozen`. They read as lists do, but add `.value` to compare all of one with a list, or to copy it for editing.

**Equality.** `==` works across trees. Two groups are equal just when they have the same parent node and list the same siblings in the same order. Two boxes are equal just when their `parent`, `weight` and `contents` are, and two summaries just when their boxes are. So if two hierarchies differ, equal boxes may hide different `members`.

**Keys.** A summary, a box, its contents and a group can't be a Map's key or go in a Set. Use a node's id or a group's `siblings()` for that.
