// `reveal_node` hides nothing and adds the fewest boxes, on generated trees.

import summary_tree { Budget, Tree, best_summary, best_zoom, expand, reveal_node }
import /helpers { Sprouts, grow_each_way, tied_family }
import /model
import ./common { checked_reveal, parts_of }

test "each node of a part is revealed with the fewest boxes, and any other is refused" (
  sprouts: Sprouts,
  budget: Budget,
) {
  nodes = grow_each_way(sprouts)
  for box in parts_of(nodes) {
    part = model.tops_of(box)
    before = best_zoom(box, 1 + budget % 5)
    for id in 0..nodes.size {
      if model.nodes_in(nodes, part).has(id) {
        model.expect_fewest_boxes(nodes, part, before, id, checked_reveal(nodes, part, before, id))
      } else {
        expect reveal_node(before, id) fails :outside_part(id)
      }
    }
  }
}

test "siblings that tie can be revealed in any order, and the rest expanded in the best way" {
  nodes = tied_family([each(0..3), 1, 2], each(0..5))
  first = checked_reveal(nodes, [0], best_summary(Tree.new(nodes), each(1, 4)), each(0..nodes.size))
  for id in 0..nodes.size {
    second = checked_reveal(nodes, [0], first, id)
    model.expect_fewest_boxes(nodes, [0], first, id, second)
    model.expect_best_expansion(nodes, second, 0, expand(second, 0, second.boxes.size + 1))
  }
}
