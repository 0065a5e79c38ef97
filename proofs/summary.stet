// The steps that show that a summary is laid out by the rules, and as its plan says.

part of summary

spec fn is_folded_box(tree: Tree, box: SummaryBox, id: Int, parent: Int?) -> Bool {
  tree.has(id)
    and identical(box.tree(), tree)
    and box.parent == parent
    and box.weight == tree.branch_weights[id]
    and box.contents is :folded(own)
    and own == id
}

spec fn are_folded_boxes(tree: Tree, boxes: [SummaryBox], ids: [Int], at: Int?) -> Bool {
  boxes.size == ids.size and every i, box in boxes { is_folded_box(tree, box, ids[i], at) }
}

// What the boxes for a part's children have to be like, for the whole summary to keep the rules.
spec fn are_child_boxes(tree: Tree, part: Part, at: Int?, boxes: [SummaryBox]) -> Bool {
  tree.has(part.node)
    and are_read_from(tree, boxes)
    and (every held in 0..tree.nodes.size {
      boxes.sum(box => box.times_holding(tree, held))
        == tree.branches_holding(part.children(tree), held)
    })
    and (every box in boxes { box.parent == at and box.weight == box.weight_held(tree) })
    and boxes.sum(box => box.weight) == part.weight - part.own_weight(tree)
    and (every box in boxes {
      every top in box.tops(tree) { tree.has(top) and tree.nodes[top].parent == part.node }
    })
    and has_one_others_per_parent(boxes)
    and lumps_the_lightest(tree, boxes)
    and is_well_formed(tree, boxes)
}

proof fn folding_each(tree: Tree, ids: [Int], at: Int?, boxes: [SummaryBox]) {
  require are_folded_boxes(tree, boxes, ids, at)
  decreases ids.size
  claim every held in 0..tree.nodes.size {
    boxes.sum(box => box.times_holding(tree, held)) == tree.branches_holding(ids, held)
  }

  claim every box in boxes { box.weight == box.weight_held(tree) }
  claim boxes.sum(box => box.weight) == weight_of(ids, tree.branch_weights)

  if ids.size > 0 {
    last = ids.size - 1
    folding_each(tree, ids[..last], at, boxes[..last])
    tree.branch_weighs(ids[last])
  }
}

// The boxes for a part's children are the shown ones', and any others group.
spec fn follows_the_opening(tree: Tree, part: Part, opening: Opening, boxes: [SummaryBox]) -> Bool {
  boxes.size == width_of(tree, part.node, opening) - part.skipped()
    and (every box in boxes {
      match box.contents {
        :opened(_) => false
        :folded(id) => part.shows_child(tree, opening, id)
        :others(others) => others.parent == part.node and opening == :lumping(others.cut.value)
      }
    })
    and (every id in 0..tree.nodes.size {
      not part.shows_child(tree, opening, id) or has_own_box(boxes, id)
    })
    and (opening is :all_shown or has_group(boxes, part.node))
}

proof fn showing_some(tree: Tree, part: Part, opening: Opening, at: Int?, boxes: [SummaryBox]) {
  require part.is_of(tree), part.allows(tree, opening)
  require are_folded_boxes(tree, boxes, part.shown(tree, opening), at)
  claim is_in_order(tree, boxes)
  claim every box in boxes { part.shows_child(tree, opening, box.node()) }
  claim every id in 0..tree.nodes.size {
    not part.shows_child(tree, opening, id) or has_own_box(boxes, id)
  }

  claim if opening is :all_shown {
    are_child_boxes(tree, part, at, boxes) and follows_the_opening(tree, part, :all_shown, boxes)
  }

  shown = part.shown(tree, opening)
  part.showing(tree, opening)
  folding_each(tree, shown, at, boxes)
  prove every i, id in shown { boxes[i].node() == id and has_own_box(boxes, id) }
}

proof fn shown_weigh_no_more(tree: Tree, part: Part, cut: Cut, at: Int?, boxes: [SummaryBox]) {
  require part.is_of(tree), part.allows(tree, :lumping(cut))
  require are_folded_boxes(tree, boxes, part.shown(tree, :lumping(cut)), at)

  spec lumped_weight = weight_of(lumped_by(tree, part.node, cut), tree.branch_weights)

  claim part.own_weight(tree) >= 0 and lumped_weight >= 0 and every box in boxes { box.weight >= 0 }
  claim part.weight == part.own_weight(tree) + boxes.sum(box => box.weight) + lumped_weight

  tree.none_is_negative(part.node)
  part.weighs(tree)
  part.dividing(tree, cut)
  folding_each(tree, part.shown(tree, :lumping(cut)), at, boxes)
}

proof fn lumping_the_lightest(tree: Tree, part: Part, cut: Cut, shown: Int) {
  require part.allows(tree, :lumping(cut)), part.shows_child(tree, :lumping(cut), shown)
  claim is_never_lighter(tree, [shown], lumped_by(tree, part.node, cut))

  children = tree.children[part.node]
  tree.branches_weigh(children)
}

proof fn lumping_some(
  tree: Tree,
  part: Part,
  cut: Cut,
  at: Int?,
  boxes: [SummaryBox],
  group: SummaryBox,
) {
  require part.is_of(tree), part.allows(tree, :lumping(cut))
  require are_folded_boxes(tree, boxes, part.shown(tree, :lumping(cut)), at)
  require group.parent == at, identical(group.tree(), tree)
  require group.contents is :others(others)
    and others.parent == part.node
    and others.cut.value == cut
    and others.count == part.child_count(tree) - boxes.size
  claim are_child_boxes(tree, part, at, boxes + [group])
  claim is_in_order(tree, boxes + [group])
    and follows_the_opening(tree, part, :lumping(cut), boxes + [group])

  shown = part.shown(tree, :lumping(cut))
  lumped = lumped_by(tree, part.node, cut)
  all = boxes + [group]
  showing_some(tree, part, :lumping(cut), at, boxes)
  part.showing(tree, :lumping(cut))
  cut.placing(tree, part.node)
  prove is_in_order(tree, all)
  prove every i, box in boxes { all[i].node() == box.node() and has_own_box(all, box.node()) }
  prove all[boxes.size].is_others()
  prove follows_the_opening(tree, part, :lumping(cut), all)
  prove every box in boxes { is_never_lighter(tree, [box.node()], lumped) } by {
    lumping_the_lightest(tree, part, cut, box.node())
  }

  prove lumps_the_lightest(tree, all)
  folding_each(tree, shown, at, boxes)
  shown_weigh_no_more(tree, part, cut, at, boxes)
  tree.branches_weigh(lumped)
  prove every held in 0..tree.nodes.size {
    tree.branches_holding(part.children(tree), held) == tree.branches_holding(shown + lumped, held)
  } by {
    part.dividing(tree, cut)
  }
}

proof fn opening_keeps_the_rules(
  tree: Tree,
  part: Part,
  boxes: [SummaryBox],
  at: Int,
  id: Int,
  opened: SummaryBox,
  under: [SummaryBox],
) {
  require keeps_the_rules(tree, part, boxes), tree.has(id)
  require are_child_boxes(tree, Part.branch(tree, id), at, under)
  require 0 <= at < boxes.size, boxes[at].contents is :folded(top) and top == id
  require opened.parent == boxes[at].parent, opened.weight == tree.nodes[id].weight
  require opened.contents is :opened(own) and own == id, tree.children[id].size >= 1
  require identical(opened.tree(), tree)
  claim keeps_the_rules(tree, part, boxes.with_item_at(at, opened) + under)

  after = boxes.with_item_at(at, opened) + under
  tree.branch_weighs(id)
  prove every held in 0..tree.nodes.size {
    after.sum(box => box.times_holding(tree, held)) == Int(part.holds(tree, held))
  } by {
    tree.branch_splits(held, id)
  }

  prove weighs_exactly(tree, part, after)
  prove every box in boxes { box.parent != at }
  prove follows_the_tree(tree, part, after)
  prove has_one_others_per_parent(after)
}

proof fn opening_keeps_the_order(
  tree: Tree,
  boxes: [SummaryBox],
  at: Int,
  id: Int,
  opened: SummaryBox,
  under: [SummaryBox],
) {
  require is_in_order(tree, boxes), every box in boxes { box.above() < at }
  require is_in_order(tree, under), every box in under { box.parent == at }
  require 0 <= at < boxes.size, boxes[at].contents is :folded(top) and top == id
  require opened.parent == boxes[at].parent, opened.contents is :opened(own) and own == id
  claim is_in_order(tree, boxes.with_item_at(at, opened) + under)
}

spec fn are_top_boxes(tree: Tree, plan: Plan, boxes: [SummaryBox]) -> Bool {
  part = plan.part
  if part.scope is :branch {
    return boxes.size == 1 and is_folded_box(tree, boxes[0], part.node, none)
  }

  plan.opened.has(part.node)
    and are_child_boxes(tree, part, none, boxes)
    and follows_the_opening(tree, part, plan.opened[part.node], boxes)
}

// `follows_the_plan`, for just the opened nodes that are done.
spec fn is_under_way(tree: Tree, plan: Plan, boxes: [SummaryBox], is_done: [Bool]) -> Bool {
  is_done.size == tree.nodes.size
    and boxes.size
      == plan.part.own_boxes()
        - plan.part.skipped()
        + range_list(0, tree.nodes.size).sum(id => width_done(tree, plan, is_done, id))
    and (every box in boxes {
      box.is_planned(tree, plan)
        and is_reached(tree, plan, is_done, box.node())
        and (box.contents is :folded(_)) != is_done[box.node()]
    })
    and (plan.part.scope is :branch or is_done.get(plan.part.node) == true)
    and every id in 0..tree.nodes.size { is_in_hand(tree, plan, boxes, is_done, id) }
}

spec fn is_reached(tree: Tree, plan: Plan, is_done: [Bool], id: Int) -> Bool {
  id == plan.part.node
    or (tree.nodes.get(id)?.parent is some(parent) and is_done.get(parent) == true)
}

spec fn is_in_hand(tree: Tree, plan: Plan, boxes: [SummaryBox], is_done: [Bool], id: Int) -> Bool {
  if not is_reached(tree, plan, is_done, id) { return is_done.get(id) == false }
  (not plan.shows(tree, id) or has_own_box(boxes, id))
    and if is_done.get(id) == true {
      plan.opened.has(id) and (plan.opened[id] is :all_shown or has_group(boxes, id))
    }
}

spec fn width_done(tree: Tree, plan: Plan, is_done: [Bool], id: Int) -> Int {
  if is_done.get(id) == true { plan.width(tree, id) } else { 0 }
}

proof fn starting_the_plan(tree: Tree, plan: Plan, boxes: [SummaryBox], is_done: [Bool]) {
  require plan.is_of(tree), are_top_boxes(tree, plan, boxes), is_done.size == tree.nodes.size
  require every id, done in is_done {
    done == (id == plan.part.node and plan.part.scope is :group(_))
  }

  claim boxes.size >= 1 and keeps_the_rules(tree, plan.part, boxes)
  claim is_under_way(tree, plan, boxes, is_done)

  part = plan.part
  part.weighs(tree)
  prove every id in 0..tree.nodes.size {
    boxes.sum(box => box.times_holding(tree, id)) == Int(part.holds(tree, id))
  } by {
    part.holds_once(tree, id)
  }

  sum_differs_at(
    range_list(0, tree.nodes.size),
    part.node,
    id => width_done(tree, plan, is_done, id),
    _ => 0,
  )
}

// No node has two boxes of its own.
proof fn own_boxes_differ(tree: Tree, part: Part, boxes: [SummaryBox], a: Int, b: Int) {
  require places_each_node_once(tree, part, boxes), 0 <= a < boxes.size, 0 <= b < boxes.size
  require tree.has(boxes[a].node()), not boxes[a].is_others(), not boxes[b].is_others()
  claim a == b or boxes[a].node() != boxes[b].node()

  one_box_holds(tree, part, boxes, a, b, boxes[a].node())
}

proof fn one_box_holds(tree: Tree, part: Part, boxes: [SummaryBox], a: Int, b: Int, id: Int) {
  require places_each_node_once(tree, part, boxes), 0 <= a < boxes.size, 0 <= b < boxes.size
  require tree.has(id)
  claim a == b or boxes[a].times_holding(tree, id) == 0 or boxes[b].times_holding(tree, id) == 0

  if a != b {
    sum_without(boxes, max(a, b), box => box.times_holding(tree, id))
  }
}

proof fn opening_follows_the_plan(
  tree: Tree,
  plan: Plan,
  boxes: [SummaryBox],
  is_done: [Bool],
  at: Int,
  id: Int,
  opened: SummaryBox,
  under: [SummaryBox],
) {
  require plan.is_of(tree), places_each_node_once(tree, plan.part, boxes)
  require is_under_way(tree, plan, boxes, is_done), tree.has(id), plan.opened.has(id)
  require 0 <= at < boxes.size, boxes[at].contents is :folded(top) and top == id
  require opened.contents is :opened(own) and own == id
  require follows_the_opening(tree, Part.branch(tree, id), plan.opened[id], under)

  spec after = boxes.with_item_at(at, opened) + under
  spec now_done = is_done.with_item_at(id, true)

  claim not is_done[id] and is_under_way(tree, plan, after, now_done)

  plan.stays_within(tree, id)

  // So none of the new boxes is for the part's own node, which is shown by a rule of its own.
  prove tree.nodes[plan.part.node].parent != id
  prove every i, box in boxes {
    if i != at and not box.is_others() { box.node() != id }
  } by {
    own_boxes_differ(tree, plan.part, boxes, at, i)
  }

  prove every other in 0..tree.nodes.size { is_in_hand(tree, plan, after, now_done, other) } by {
    opening_loses_no_box(boxes, at, opened, under, other)
  }

  sum_differs_at(
    range_list(0, tree.nodes.size),
    id,
    other => width_done(tree, plan, now_done, other),
    other => width_done(tree, plan, is_done, other),
  )
}

proof fn opening_loses_no_box(
  boxes: [SummaryBox],
  at: Int,
  opened: SummaryBox,
  under: [SummaryBox],
  id: Int,
) {
  require 0 <= at < boxes.size, opened.node() == boxes[at].node()
  require opened.is_others() == boxes[at].is_others()

  spec after = boxes.with_item_at(at, opened) + under

  claim if has_own_box(boxes, id) or has_own_box(under, id) { has_own_box(after, id) }
  claim if has_group(boxes, id) or has_group(under, id) { has_group(after, id) }
}

proof fn finishing_the_plan(tree: Tree, plan: Plan, boxes: [SummaryBox], is_done: [Bool]) {
  require plan.is_of(tree), is_under_way(tree, plan, boxes, is_done)
  require every box in boxes { box.contents is not :folded(id) or not plan.opened.has(id) }
  claim follows_the_plan(tree, plan, boxes)

  prove every id in 0..tree.nodes.size { is_done[id] == plan.opened.has(id) } by {
    cut_is_done(tree, plan, boxes, is_done, id)
  }
}

proof fn cut_is_done(tree: Tree, plan: Plan, boxes: [SummaryBox], is_done: [Bool], id: Int) {
  require plan.is_of(tree), is_under_way(tree, plan, boxes, is_done), tree.has(id)
  require every box in boxes { box.contents is not :folded(own) or not plan.opened.has(own) }
  decreases tree.nodes.size - tree.rank_of(id)
  claim is_done[id] == plan.opened.has(id)

  if tree.nodes[id].parent is some(parent) { cut_is_done(tree, plan, boxes, is_done, parent) }
}

internal proof fn Summary.weights_fit(self) {
  claim every box in @boxes { box.weight >= 0 }
  claim @boxes.sum(box => box.weight) <= Int.max_value()

  @part.weighs(@tree())
  prove every box in @boxes { box.weight >= 0 } by { box.is_not_negative(@tree()) }
}

proof fn SummaryBox.is_not_negative(self, tree: Tree) { claim @weight_held(tree) >= 0 }
