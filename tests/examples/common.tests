// The summaries that several examples start from, and how they write a result.

import summary_tree { Summary, SummaryBox, Tree, best_summary }
import /helpers { tree_of }

pub fn spending() -> Tree {
  tree_of([
    (none, 0),
    (0, 4),
    (0, 30),
    (0, 0),
    (0, 8),
    (0, 2),
    (1, 20),
    (1, 12),
    (1, 4),
    (3, 11),
    (3, 9),
  ])
}

pub fn overview() -> Summary { best_summary(spending(), 4) }

// Nodes 1 and 2 tie. The group has node 1, because node 2 is the one worth opening.
pub fn tied() -> Summary {
  best_summary(tree_of([(none, 0), (0, 10), (0, 5), (0, 0), (2, 5)]), 4)
}

// The root is node 5, in the middle of the list.
pub fn scrambled() -> Tree {
  tree_of([(4, 7), (4, 3), (5, 20), (5, 1), (5, 2), (none, 1), (2, 6), (4, 5)])
}

pub fn label(box: SummaryBox) -> Text {
  match box.contents {
    :opened(id) => "opened {id} ({box.weight})"
    :folded(id) => "{id} ({box.weight})"
    :others(others) => "others {others.siblings()} ({box.weight})"
  }
}

// Lists the boxes in order, each with its weight. A bare id is a folded node.
pub fn chart(summary: Summary) -> Text { summary.boxes.map(label).join(", ") }

pub fn parents(summary: Summary) -> List<Int?> { summary.boxes.map(box => box.parent) }

expect chart(overview()) == "opened 0 (0), 1 (40), 2 (30), others [3, 4, 5] (30)"
