// The steps of summary.stet's proofs that its callers don't need to read.

part of summary

spec fn is_folded_box(tree: Tree, box: SummaryBox, id: Int, parent: Int?) -> Bool {
  tree.has(id)
    and identical(box.tree(), tree)
    and box.parent == parent
    and box.weight == tree.branch_weights[id]
    and box.contents is :folded(own)
    and own == id
}

spec fn are_folded_boxes(tree: Tree, boxes: [SummaryBox], ids: [Int], at: Int?) -> Bool {
  boxes.size == ids.size and every i, box in boxes { is_folded_box(tree, box, ids[i], at) }
}

// What the boxes for a part's children have to be like, for the whole summary to keep the rules.
spec fn are_child_boxes(tree: Tree, part: Part, at: Int?, boxes: [SummaryBox]) -> Bool {
  tree.has(part.node)
    and are_read_from(tree, boxes)
    and (every held in 0..tree.nodes.size {
      boxes.sum(box => box.times_holding(tree, held))
        == tree.branches_holding(part.children(tree), held)
    })
    and (every box in boxes { box.parent == at and box.weight == box.weight_held(tree) })
    and boxes.sum(box => box.weight) == part.weight - part.own_weight(tree)
    and (every box in boxes {
      every top in box.tops(tree) { tree.has(top) and tree.nodes[top].parent == part.node }
    })
    and has_one_others_per_parent(boxes)
    and lumps_the_lightest(tree, boxes)
    and is_well_formed(tree, boxes)
}

proof fn folding_each(tree: Tree, ids: [Int], at: Int?, boxes: [SummaryBox]) {
  require are_folded_boxes(tree, boxes, ids, at)
  decreases ids.size
  claim every held in 0..tree.nodes.size {
    boxes.sum(box => box.times_holding(tree, held)) == tree.branches_holding(ids, held)
  }

  claim every box in boxes { box.weight == box.weight_held(tree) }
  claim boxes.sum(box => box.weight) == weight_of(ids, tree.branch_weights)

  if ids.size > 0 {
    last = ids.size - 1
    folding_each(tree, ids[..last], at, boxes[..last])
    tree.branch_weighs(ids[last])
  }
}

proof fn opening_keeps_the_rules(
  tree: Tree,
  part: Part,
  boxes: [SummaryBox],
  at: Int,
  id: Int,
  opened: SummaryBox,
  under: [SummaryBox],
) {
  require keeps_the_rules(tree, part, boxes), tree.has(id)
  require are_child_boxes(tree, Part.branch(tree, id), at, under)
  require 0 <= at < boxes.size, boxes[at].contents is :folded(top) and top == id
  require opened.parent == boxes[at].parent, opened.weight == tree.nodes[id].weight
  require opened.contents is :opened(own) and own == id, tree.children[id].size >= 1
  require identical(opened.tree(), tree)
  claim keeps_the_rules(tree, part, boxes.with_item_at(at, opened) + under)

  after = boxes.with_item_at(at, opened) + under
  tree.branch_weighs(id)
  prove every held in 0..tree.nodes.size {
    after.sum(box => box.times_holding(tree, held)) == Int(part.holds(tree, held))
  } by {
    tree.branch_splits(held, id)
  }

  prove weighs_exactly(tree, part, after)
  prove every box in boxes { box.parent != at }
  prove follows_the_tree(tree, part, after)
  prove has_one_others_per_parent(after)
}

proof fn opening_keeps_the_order(
  tree: Tree,
  boxes: [SummaryBox],
  at: Int,
  id: Int,
  opened: SummaryBox,
  under: [SummaryBox],
) {
  require is_in_order(tree, boxes), every box in boxes { box.above() < at }
  require is_in_order(tree, under), every box in under { box.parent == at }
  require 0 <= at < boxes.size, boxes[at].contents is :folded(top) and top == id
  require opened.parent == boxes[at].parent, opened.contents is :opened(own) and own == id
  claim is_in_order(tree, boxes.with_item_at(at, opened) + under)
}
