// How a summary is laid out from a plan, and how the plan is read back. Nothing here depends on the
// plan being a good one, so a mistake in the search can't lose a node or any weight.

part of summary

internal fn lay_out(tree: Tree, plan: Plan) -> Summary {
  proved require plan.is_of(tree)
  claim result.is_of(tree, plan.part) and follows_the_plan(tree, plan, result.boxes)

  source = Frozen.of(tree)
  var boxes = top_boxes(source, plan), at = 0

  // For the proof: the nodes whose children have their boxes.
  spec var is_done =
    tree.nodes.map(_ => false).with_item_at(plan.part.node, plan.part.scope is :group(_))
  proof starting_the_plan(tree, plan, boxes, is_done)
  while at < boxes.size {
    // The boxes are a whole summary all along, and each pass only opens one of them.
    invariant keeps_the_rules(tree, plan.part, boxes)
    invariant is_in_order(tree, boxes) and every box in boxes { box.above() < at }
    invariant is_under_way(tree, plan, boxes, is_done)
    invariant every box in boxes[..at] {
      box.contents is not :folded(id) or not plan.opened.has(id)
    }

    decreases (is_done.count(done => not done), boxes.size - at)

    if boxes[at].contents is :folded(id) and plan.opened.get(id) is some(opening) {
      under = child_boxes(source, Part.branch(tree, id), opening, at)
      opened = SummaryBox {
        parent: boxes[at].parent,
        weight: tree.nodes[id].weight,
        contents: :opened(id),
        source,
      }

      proof opening_keeps_the_rules(tree, plan.part, boxes, at, id, opened, under)
      proof opening_keeps_the_order(tree, boxes, at, id, opened, under)
      proof opening_follows_the_plan(tree, plan, boxes, is_done, at, id, opened, under)
      spec is_done = is_done.with_item_at(id, true)
      boxes[at] = opened
      boxes.append(under)
    }

    at += 1
  }

  proof finishing_the_plan(tree, plan, boxes, is_done)
  Summary { boxes, part: plan.part, drawn: proof_only(plan) }
}

// Returns the boxes that have no parent, before any is opened.
fn top_boxes(tree: Frozen<Tree>, plan: Plan) -> List<SummaryBox> {
  proved require plan.is_of(tree)
  claim are_top_boxes(tree, plan, result) and is_in_order(tree, result)

  part = plan.part
  if part.scope is :branch { return [folded_box(tree, part.node, none)] }
  child_boxes(tree, part, plan.opened[part.node], none)
}

fn folded_box(tree: Frozen<Tree>, id: Int, parent: Int?) -> SummaryBox {
  SummaryBox { parent, weight: tree.branch_weights[id], contents: :folded(id), source: tree }
}

// Returns the boxes for a part's children, to go under the box at the position `parent`.
fn child_boxes(tree: Frozen<Tree>, part: Part, opening: Opening, parent: Int?) -> List<SummaryBox> {
  proved require part.is_of(tree) and part.allows(tree, opening)
  claim are_child_boxes(tree, part, parent, result) and is_in_order(tree, result)
  claim follows_the_opening(tree, part, opening, result)

  shown = part.shown_children(tree, opening)
  var boxes = List<SummaryBox>()
  boxes.reserve(shown.size + 1)  // Adding the group would else copy them all.
  for child in shown { boxes.push(folded_box(tree, child, parent)) }
  proof showing_some(tree, part, opening, parent, boxes)
  :lumping(cut) = opening else return boxes

  proof shown_weigh_no_more(tree, part, cut, parent, boxes)

  // Subtracting takes no longer when a million siblings are lumped.
  weight = part.weight - part.own_weight(tree) - boxes.sum(box => box.weight)
  others = Others {
    parent: part.node,
    count: part.child_count(tree) - shown.size,
    cut: Frozen.of(cut),
    source: tree,
  }

  group = SummaryBox { parent, weight, contents: :others(others), source: tree }
  proof lumping_some(tree, part, cut, parent, boxes, group)
  boxes.push(group)
  boxes
}

// Reads back the plan that a summary was laid out from. Keeping it would take too much memory.
internal fn Summary.plan(self) -> Plan {
  claim result.part == @part and follows_the_plan(@tree(), result, @boxes)
  claim result.is_same_as(@tree(), @drawn_plan())

  var opened = Map<Int, Opening>()
  if @part.scope is :group(_) { opened[@part.node] = :all_shown }
  for at, box in @boxes {
    invariant every id, opening in opened {
      @tree().has(id) and @drawn.opened.has(id) and opening is :all_shown
    }

    invariant @part.scope is :branch or opened.has(@part.node)
    invariant every done in @boxes[..at] { done.contents is not :opened(id) or opened.has(id) }

    if box.contents is :opened(id) { opened[id] = :all_shown }
  }

  for at, box in @boxes {
    invariant every id in 0..@tree().nodes.size {
      opened.has(id) == @drawn.opened.has(id)
        and if opened.has(id) { opened[id] is :all_shown or opened[id] == @drawn.opened[id] }
    }

    invariant every done in @boxes[..at] {
      not done.is_others() or opened.get(done.node()) == @drawn.opened.get(done.node())
    }

    if box.contents is :others(others) { opened[others.parent] = :lumping(others.cut.value) }
  }

  plan = Plan { part: @part, opened }
  proof plan.matching(@tree(), @drawn)
  plan
}

// The claims are written in terms of these definitions.

// Whether these are just the boxes that a plan calls for.
pub spec fn follows_the_plan(tree: Tree, plan: Plan, boxes: [SummaryBox]) -> Bool {
  plan.is_of(tree)
    and boxes.size == plan.size(tree)
    and (every box in boxes {
      box.is_planned(tree, plan) and (box.contents is :folded(_)) != plan.opened.has(box.node())
    })
    and every id in 0..tree.nodes.size {
      (not plan.shows(tree, id) or has_own_box(boxes, id))
        and (not plan.opened.has(id) or plan.opened[id] is :all_shown or has_group(boxes, id))
    }
}

spec fn SummaryBox.is_planned(self, tree: Tree, plan: Plan) -> Bool {
  match @contents {
    :opened(id) | :folded(id) => plan.shows(tree, id)
    :others(others) => tree.has(others.parent)
      and plan.opened.has(others.parent)
      and plan.opened[others.parent] == :lumping(others.cut.value)
  }
}

spec fn has_group(boxes: [SummaryBox], parent: Int) -> Bool {
  any box in boxes { box.is_others() and box.node() == parent }
}
