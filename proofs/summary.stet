// The steps of summary.stet's proofs that its callers don't need to read.

part of summary

spec fn is_folded_box(tree: Tree, box: SummaryBox, id: Int, parent: Int?) -> Bool {
  tree.has(id)
    and identical(box.tree(), tree)
    and box.parent == parent
    and box.weight == tree.branch_weights[id]
    and box.contents is :folded(own)
    and own == id
}

spec fn are_folded_boxes(tree: Tree, boxes: [SummaryBox], ids: [Int], at: Int) -> Bool {
  boxes.size == ids.size and every i, box in boxes { is_folded_box(tree, box, ids[i], at) }
}

// What the boxes under an opened node have to be like, for the whole summary to keep the rules.
spec fn are_child_boxes(tree: Tree, id: Int, at: Int, boxes: [SummaryBox]) -> Bool {
  tree.has(id)
    and are_read_from(tree, boxes)
    and (every held in 0..tree.nodes.size {
      boxes.sum(box => box.times_holding(tree, held))
        == tree.branches_holding(tree.children[id], held)
    })
    and (every box in boxes { box.parent == at and box.weight == box.weight_held(tree) })
    and boxes.sum(box => box.weight) == tree.branch_weights[id] - tree.nodes[id].weight
    and (every box in boxes {
      every top in box.tops(tree) { tree.has(top) and tree.nodes[top].parent == id }
    })
    and has_one_others_per_parent(boxes)
    and lumps_the_lightest(tree, boxes)
    and is_well_formed(tree, boxes)
}

proof fn one_box_keeps_the_rules(tree: Tree, boxes: [SummaryBox]) {
  require boxes.size == 1, is_folded_box(tree, boxes[0], tree.root, none)
  claim keeps_the_rules(tree, boxes)

  tree.branch_weighs(tree.root)
  prove every id in 0..tree.nodes.size { tree.is_within(id, tree.root) } by { tree.root_holds(id) }
}

proof fn folding_each(tree: Tree, ids: [Int], at: Int, boxes: [SummaryBox]) {
  require are_folded_boxes(tree, boxes, ids, at)
  decreases ids.size
  claim every held in 0..tree.nodes.size {
    boxes.sum(box => box.times_holding(tree, held)) == tree.branches_holding(ids, held)
  }

  claim every box in boxes { box.weight == box.weight_held(tree) }
  claim boxes.sum(box => box.weight) == weight_of(ids, tree.branch_weights)

  if ids.size > 0 {
    last = ids.size - 1
    folding_each(tree, ids[..last], at, boxes[..last])
    tree.branch_weighs(ids[last])
  }
}

proof fn showing_all(tree: Tree, id: Int, at: Int, boxes: [SummaryBox]) {
  require tree.has(id), are_folded_boxes(tree, boxes, tree.children[id], at)
  claim are_child_boxes(tree, id, at, boxes)

  folding_each(tree, tree.children[id], at, boxes)
}

proof fn cut_divides(children: [Int], cut: Cut, shown: [Int], lumped: [Int]) {
  require cut.rest <= children.size
  require shown == children[..cut.heaviest] + children[cut.heaviest + 1..cut.rest]
  require lumped == [children[cut.heaviest]] + children[cut.rest..]
  claim is_permutation(children, shown + lumped)
}

proof fn lumping_some(
  tree: Tree,
  id: Int,
  at: Int,
  others: Others,
  shown: [Int],
  boxes: [SummaryBox],
  group: SummaryBox,
) {
  require tree.has(id), others.parent == id, is_fair(tree, id, others.cut)
  require shown
    == tree.children[id][..others.cut.heaviest]
      + tree.children[id][others.cut.heaviest + 1..others.cut.rest]
  require are_folded_boxes(tree, boxes, shown, at)
  require others.count == tree.children[id].size - shown.size
  require group.parent == at, identical(group.contents, :others(others))
  require identical(group.tree(), tree)
  require group.weight
    == tree.branch_weights[id] - tree.nodes[id].weight - boxes.sum(box => box.weight)
  claim are_child_boxes(tree, id, at, boxes + [group])

  children = tree.children[id]
  lumped = others.lumped(tree)
  folding_each(tree, shown, at, boxes)
  prove every child in children { tree.branch_weights[child] == tree.weight_within(child) } by {
    tree.branch_weighs(child)
  }

  prove every child in shown + lumped { children.has(child) }
  cut_divides(children, others.cut, shown, lumped)
  prove every held in 0..tree.nodes.size {
    tree.branches_holding(children, held) == tree.branches_holding(shown + lumped, held)
  }

  prove weight_of(children, tree.branch_weights) == weight_of(shown + lumped, tree.branch_weights)
  prove weight_of(lumped, tree.branch_weights) == lumped.sum(top => tree.weight_within(top))
  prove every a in shown {
    tree.weight_within(a) >= tree.weight_within(children[others.cut.heaviest])
  }

  prove every b in lumped {
    tree.weight_within(b) <= tree.weight_within(children[others.cut.heaviest])
  }
}

proof fn opening_keeps_the_rules(
  tree: Tree,
  boxes: [SummaryBox],
  at: Int,
  id: Int,
  opened: SummaryBox,
  under: [SummaryBox],
) {
  require keeps_the_rules(tree, boxes), are_child_boxes(tree, id, at, under)
  require 0 <= at < boxes.size, boxes[at].contents is :folded(top) and top == id
  require opened.parent == boxes[at].parent, opened.weight == tree.nodes[id].weight
  require opened.contents is :opened(own) and own == id, tree.children[id].size >= 1
  require identical(opened.tree(), tree)
  claim keeps_the_rules(tree, boxes.with_item_at(at, opened) + under)

  after = boxes.with_item_at(at, opened) + under
  tree.branch_weighs(id)
  prove every held in 0..tree.nodes.size {
    after.sum(box => box.times_holding(tree, held)) == 1
  } by {
    tree.branch_splits(held, id)
  }

  prove weighs_exactly(tree, after)
  prove every box in boxes { box.parent != at }
  prove follows_the_tree(tree, after)
  prove has_one_others_per_parent(after)
}

// The boxes under an opened node are its shown children's, and then any others group.
spec fn follows_the_cut(tree: Tree, id: Int, lumping: Cut?, at: Int, boxes: [SummaryBox]) -> Bool {
  if not tree.has(id) { return false }
  shown = shown_children(tree.children[id], lumping)
  boxes.size == shown.size + Int(lumping is not none)
    and are_folded_boxes(tree, boxes[..shown.size], shown, at)
    and (lumping is none or boxes[shown.size].is_others())
}

proof fn cut_is_in_order(tree: Tree, id: Int, lumping: Cut?, at: Int, boxes: [SummaryBox]) {
  require follows_the_cut(tree, id, lumping, at, boxes), every box in boxes { box.parent == at }
  claim is_in_order(tree, boxes)

  shown = shown_children(tree.children[id], lumping)
  prove every child in shown { tree.branch_weights[child] == tree.weight_within(child) } by {
    tree.branch_weighs(child)
  }
}

proof fn opening_keeps_the_order(
  tree: Tree,
  boxes: [SummaryBox],
  at: Int,
  id: Int,
  opened: SummaryBox,
  under: [SummaryBox],
) {
  require is_in_order(tree, boxes), every box in boxes { box.above() < at }
  require is_in_order(tree, under), every box in under { box.parent == at }
  require 0 <= at < boxes.size, boxes[at].contents is :folded(top) and top == id
  require opened.parent == boxes[at].parent, opened.contents is :opened(own) and own == id
  claim is_in_order(tree, boxes.with_item_at(at, opened) + under)
}

// How many more boxes are planned below these.
spec fn boxes_to_come(boxes: [SummaryBox], spares: [Int]) -> Int {
  boxes.sum(box => if box.contents is :folded(id) { spares.get(id) else 0 } else { 0 })
}

proof fn to_come_below_each(tree: Tree, ids: [Int], at: Int, boxes: [SummaryBox], spares: [Int]) {
  require are_folded_boxes(tree, boxes, ids, at)
  decreases ids.size
  claim boxes_to_come(boxes, spares) == weight_of(ids, spares)

  last = ids.size - 1
  if last >= 0 {
    to_come_below_each(tree, ids[..last], at, boxes[..last], spares)
  }
}

proof fn opening_costs(
  tree: Tree,
  id: Int,
  lumping: Cut?,
  spares: [Int],
  boxes: [SummaryBox],
  at: Int,
  opened: SummaryBox,
  under: [SummaryBox],
) {
  require 0 <= at < boxes.size, follows_the_cut(tree, id, lumping, at, under)
  claim under.size + boxes_to_come((boxes.with_item_at(at, opened) + under)[at + 1..], spares)
    == cost_of_opening(tree.children[id], lumping, spares) + boxes_to_come(boxes[at + 1..], spares)

  shown = shown_children(tree.children[id], lumping)
  to_come_below_each(tree, shown, at, under[..shown.size], spares)
}

proof fn shown_weigh_no_more(tree: Tree, id: Int, cut: Cut, at: Int, boxes: [SummaryBox]) {
  require tree.has(id), cut.rest <= tree.children[id].size
  require are_folded_boxes(tree, boxes, shown_children(tree.children[id], cut), at)
  claim tree.nodes[id].weight >= 0 and every box in boxes { box.weight >= 0 }
  claim boxes.sum(box => box.weight) <= tree.branch_weights[id] - tree.nodes[id].weight

  children = tree.children[id]
  shown = shown_children(children, cut)
  lumped = [children[cut.heaviest]] + children[cut.rest..]
  tree.none_is_negative(id)
  cut_divides(children, cut, shown, lumped)
  prove weight_of(lumped, tree.branch_weights) >= 0
}

// The most boxes that these could become, if every node in them were opened.
spec fn most_boxes(tree: Tree, boxes: [SummaryBox]) -> Int {
  boxes.sum(box => if box.contents is :folded(id) { max(tree.size_within(id), 1) } else { 1 })
}

proof fn most_boxes_of_each(tree: Tree, ids: [Int], at: Int, boxes: [SummaryBox]) {
  require are_folded_boxes(tree, boxes, ids, at)
  decreases ids.size
  claim most_boxes(tree, boxes) == ids.sum(id => tree.size_within(id))

  last = ids.size - 1
  if last >= 0 {
    most_boxes_of_each(tree, ids[..last], at, boxes[..last])
    tree.branch_counts(ids[last])
  }
}

proof fn opening_leaves_less(
  tree: Tree,
  id: Int,
  lumping: Cut?,
  boxes: [SummaryBox],
  at: Int,
  opened: SummaryBox,
  under: [SummaryBox],
) {
  require 0 <= at < boxes.size, boxes[at].contents is :folded(top) and top == id
  require follows_the_cut(tree, id, lumping, at, under)
  require lumping is not some(cut) or is_fair(tree, id, cut)
  claim most_boxes(tree, (boxes.with_item_at(at, opened) + under)[at + 1..])
    < most_boxes(tree, boxes[at..])

  children = tree.children[id]
  shown = shown_children(children, lumping)
  tree.branch_counts(id)
  most_boxes_of_each(tree, shown, at, under[..shown.size])
  if lumping is some(cut) {
    lumped = [children[cut.heaviest]] + children[cut.rest..]
    cut_divides(children, cut, shown, lumped)
    tree.branch_counts(children[cut.heaviest])
    prove tree.size_within(children[cut.heaviest]) >= 1
    prove children[cut.rest..].sum(child => tree.size_within(child)) >= 0
  }

  prove most_boxes(tree, under) < tree.size_within(id)
  prove identical((boxes.with_item_at(at, opened) + under)[at + 1..], boxes[at + 1..] + under)
}
