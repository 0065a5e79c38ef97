// Summaries, and how one is laid out from a plan. Nothing here depends on the plan being a good
// one, so a mistake in the search can't lose a node or any weight.

part proofs/summary, proofs/exploring

import ./cut { Cut, Opening, is_fair, lumped_by, width_of }
import ./part { Part, room_in, weight_in }
import ./plan { Plan }
import ./tree { Tree, weight_of }

// The numbers are the ids of the tree's nodes.
pub type Contents =
  | opened(Int)     // Just this node. Its children are in the boxes under this one.
  | folded(Int)     // This node and all that's below it. A leaf is always folded.
  | others(Others)  // Two or more siblings, and all that's below them.

// The parent is a position in the summary's boxes. The boxes at the top have none. A box shares its
// own tree, and no other module can make or change one, so it can't be read with another.
pub type SummaryBox {
  pub readonly parent: Int?,
  pub readonly weight: Int,
  pub readonly contents: Contents,
  internal readonly source: Frozen<Tree>,
}
  claim @contents.is_of(@source)
  claim if @contents is :others(others) {
    @weight == weight_of(others.lumped(@source), @source.branch_weights)
  }

SummaryBox is Equal {
  fn equals(self, other: Self) -> Bool {
    @parent == other.parent and @weight == other.weight and @contents == other.contents
  }
}

// A box comes after its parent. Siblings are next to each other, with the heaviest branch first and
// the others group last.
pub type Summary { pub readonly boxes: List<SummaryBox>, part: Part, drawn: ProofOnly<Plan> }
  claim @boxes.size >= 1 and keeps_the_rules(@boxes[0].tree(), @part, @boxes)
  claim is_in_order(@boxes[0].tree(), @boxes)
  claim @drawn.part == @part and follows_the_plan(@boxes[0].tree(), @drawn, @boxes)

Summary is Equal {
  fn equals(self, other: Self) -> Bool { @boxes == other.boxes }
}

// `count` of the children of the node `parent`. There may be very many, so they aren't listed.
pub type Others {
  pub readonly parent: Int,
  pub readonly count: Int,
  cut: Frozen<Cut>,  // Every box is as large as a group's, so this is kept apart.
  source: Frozen<Tree>,
}
  claim @source.has(@parent) and is_fair(@source, @parent, @cut)
  claim @count == lumped_by(@source, @parent, @cut).size

// A cut only means something in its own tree, so this compares the siblings, without copying them.
Others is Equal {
  fn equals(self, other: Self) -> Bool {
    claim result == (@parent == other.parent and @lumped(@tree()) == other.lumped(other.tree()))

    if @parent != other.parent or @count != other.count { return false }
    var at = 0
    while at < @count {
      // The two groups' runs may end in different places, but they agree as far as `at`.
      invariant 0 <= at <= @count and @lumped(@tree())[..at] == other.lumped(other.tree())[..at]
      decreases @count - at

      ours = @cut.run_from(@source, @parent, at)
      theirs = other.cut.run_from(other.source, other.parent, at)
      size = min(ours.size, theirs.size)
      if ours[..size] != theirs[..size] { return false }
      at += size
    }

    true
  }
}

internal fn lay_out(tree: Tree, plan: Plan) -> Summary {
  proved require plan.is_of(tree)
  claim result.is_of(tree, plan.part) and follows_the_plan(tree, plan, result.boxes)

  source = Frozen.of(tree)
  var boxes = top_boxes(source, plan), at = 0

  // For the proof: the nodes whose children have their boxes.
  spec var is_done =
    tree.nodes.map(_ => false).with_item_at(plan.part.node, plan.part.scope is :group(_))
  proof starting_the_plan(tree, plan, boxes, is_done)
  while at < boxes.size {
    // The boxes are a whole summary all along, and each pass only opens one of them.
    invariant keeps_the_rules(tree, plan.part, boxes)
    invariant is_in_order(tree, boxes) and every box in boxes { box.above() < at }
    invariant is_under_way(tree, plan, boxes, is_done)
    invariant every box in boxes[..at] {
      box.contents is not :folded(id) or not plan.opened.has(id)
    }

    decreases (is_done.count(done => not done), boxes.size - at)

    if boxes[at].contents is :folded(id) and plan.opened.get(id) is some(opening) {
      under = child_boxes(source, Part.branch(tree, id), opening, at)
      opened = SummaryBox {
        parent: boxes[at].parent,
        weight: tree.nodes[id].weight,
        contents: :opened(id),
        source,
      }

      proof opening_keeps_the_rules(tree, plan.part, boxes, at, id, opened, under)
      proof opening_keeps_the_order(tree, boxes, at, id, opened, under)
      proof opening_follows_the_plan(tree, plan, boxes, is_done, at, id, opened, under)
      spec is_done = is_done.with_item_at(id, true)
      boxes[at] = opened
      boxes.append(under)
    }

    at += 1
  }

  proof finishing_the_plan(tree, plan, boxes, is_done)
  Summary { boxes, part: plan.part, drawn: proof_only(plan) }
}

// Returns the boxes that have no parent, before any is opened.
fn top_boxes(tree: Frozen<Tree>, plan: Plan) -> List<SummaryBox> {
  proved require plan.is_of(tree)
  claim are_top_boxes(tree, plan, result) and is_in_order(tree, result)

  part = plan.part
  if part.scope is :branch { return [folded_box(tree, part.node, none)] }
  child_boxes(tree, part, plan.opened[part.node], none)
}

fn folded_box(tree: Frozen<Tree>, id: Int, parent: Int?) -> SummaryBox {
  SummaryBox { parent, weight: tree.branch_weights[id], contents: :folded(id), source: tree }
}

// Returns the boxes for a part's children, to go under the box at the position `parent`.
fn child_boxes(tree: Frozen<Tree>, part: Part, opening: Opening, parent: Int?) -> List<SummaryBox> {
  proved require part.is_of(tree) and part.allows(tree, opening)
  claim are_child_boxes(tree, part, parent, result) and is_in_order(tree, result)
  claim follows_the_opening(tree, part, opening, result)

  shown = part.shown_children(tree, opening)
  var boxes = List<SummaryBox>()
  boxes.reserve(shown.size + 1)  // Adding the group would else copy them all.
  for child in shown { boxes.push(folded_box(tree, child, parent)) }
  proof showing_some(tree, part, opening, parent, boxes)
  :lumping(cut) = opening else return boxes

  proof shown_weigh_no_more(tree, part, cut, parent, boxes)

  // Subtracting takes no longer when a million siblings are lumped.
  weight = part.weight - part.own_weight(tree) - boxes.sum(box => box.weight)
  others = Others {
    parent: part.node,
    count: part.child_count(tree) - shown.size,
    cut: Frozen.of(cut),
    source: tree,
  }

  group = SummaryBox { parent, weight, contents: :others(others), source: tree }
  proof lumping_some(tree, part, cut, parent, boxes, group)
  boxes.push(group)
  boxes
}

// How evenly the weight is spread, in bits. That's 0 if it's all in one box or there is none, and
// log2(n) if n boxes have equal shares.
pub fn Summary.entropy(self) -> F64 {
  total = @boxes.sum(box => box.weight)

  // This is Kahan's sum. Each step makes up for the last one's rounding, which would else pile up.
  var bits = 0.0, excess = 0.0
  for box in @boxes {
    term = entropy_term(box.weight, total) - excess
    sum = bits + term
    excess = (sum - bits) - term
    bits = sum
  }

  bits
}

// What one box adds to a summary's entropy.
fn entropy_term(weight: Int, total: Int) -> F64 {
  if weight == 0 { return 0.0 }
  F64(weight) / F64(total) * (F64(total) / F64(weight)).log2()
}

// Returns the ids of the siblings that were lumped, heaviest first.
pub fn Others.siblings(self) -> List<Int> {
  claim never panics
  claim result == @lumped(@tree())

  var siblings = List<Int>()
  while siblings.size < @count {
    decreases @count - siblings.size

    siblings.extend(@cut.run_from(@source, @parent, siblings.size))
  }

  siblings
}

// Returns the ids of all the nodes in this box.
pub fn SummaryBox.members(self) -> List<Int> {
  claim never panics
  claim every id in 0..@tree().nodes.size { result.count_of(id) == @times_holding(@tree(), id) }
  claim every id in result { @tree().has(id) }

  match @contents {
    :opened(id) => [id]
    :folded(id) => @source.branch_members([id])
    :others(others) => @source.branch_members(others.siblings())
  }
}

// The part of the tree that a box stands for. For an opened node, that's its whole branch.
internal fn SummaryBox.part(self) -> Part {
  claim result.is_of(@tree()) and result.tops(@tree()) == @tops(@tree())

  match @contents {
    :opened(id) | :folded(id) => Part.branch(@source, id)
    :others(others) => Part {
      node: others.parent,
      scope: :group(others.cut.value),
      weight: @weight,
    }
  }
}

// Reads back the plan that a summary was laid out from. Keeping it would take too much memory.
internal fn Summary.plan(self) -> Plan {
  claim result.part == @part and follows_the_plan(@tree(), result, @boxes)
  claim result.is_same_as(@tree(), @drawn_plan())

  var opened = Map<Int, Opening>()
  if @part.scope is :group(_) { opened[@part.node] = :all_shown }
  for at, box in @boxes {
    invariant every id, opening in opened {
      @tree().has(id) and @drawn.opened.has(id) and opening is :all_shown
    }

    invariant @part.scope is :branch or opened.has(@part.node)
    invariant every done in @boxes[..at] { done.contents is not :opened(id) or opened.has(id) }

    if box.contents is :opened(id) { opened[id] = :all_shown }
  }

  for at, box in @boxes {
    invariant every id in 0..@tree().nodes.size {
      opened.has(id) == @drawn.opened.has(id)
        and if opened.has(id) { opened[id] is :all_shown or opened[id] == @drawn.opened[id] }
    }

    invariant every done in @boxes[..at] {
      not done.is_others() or opened.get(done.node()) == @drawn.opened.get(done.node())
    }

    if box.contents is :others(others) { opened[others.parent] = :lumping(others.cut.value) }
  }

  plan = Plan { part: @part, opened }
  proof plan.matching(@tree(), @drawn)
  plan
}

// Returns the position of a node's own box, if it has one.
internal fn Summary.find_node(self, id: Int) -> Int? {
  claim (result is not none) == @shows(id)
  claim if result is some(position) { @shows_at(id, position) }

  @boxes.find_where(box => box.contents is :opened(own) | :folded(own) and own == id)
}

// Returns the box at a position, and all those that are under it.
internal fn Summary.boxes_within(self, position: Int) -> List<SummaryBox> {
  proved require 0 <= position < @boxes.size
  claim identical(result, @within(position))

  var is_within = List<Bool>(), found = List<SummaryBox>()
  for at, box in @boxes {
    invariant is_within.size == at and every earlier in 0..at {
      is_within[earlier] == @boxes[earlier].lies_within(@boxes[position])
    }

    proof @hanging_within(position, at)
    is_within.push(at == position or (box.parent is some(above) and is_within[above]))
    if is_within[at] { found.push(box) }
  }

  found
}

// Returns the parts that an expansion can split: those of the boxes there that hide any nodes.
internal fn Summary.closed_parts_within(self, position: Int) -> List<Part> {
  proved require 0 <= position < @boxes.size
  claim @drawn_plan().has_boxes_for(@tree(), result) and @are_closed_within(position, result)
  claim result.size <= room_in(@tree(), result) == @room_within(position)
  claim weight_in(result) <= Int.max_value()

  within = @boxes_within(position)
  proof @weights_fit()
  proof filter_sum(@boxes, box => box.lies_within(@boxes[position]), box => box.weight)
  prove within.sum(box => box.weight) <= Int.max_value()
  proof @within_differ(position)
  var parts = List<Part>()
  for at, box in within {
    invariant @drawn.has_boxes_for(@tree(), parts) and @are_closed_within(position, parts)
    invariant every part in parts {
      every later in at..within.size {
        within[later].is_opened() or within[later].node() != part.node
      }
    }

    invariant parts.size <= room_in(@tree(), parts) == within[..at].sum(done => done.room(@tree()))
    invariant weight_in(parts) <= within[..at].sum(done => done.weight)

    proof @box_has_part(box)
    prove box.is_opened() or box.part().weight == box.weight
    part = box.part()
    if box.contents is not :opened(_) and part.child_count(box.source) > 0 { parts.push(part) }
  }

  parts
}

// The tree that was summarized.
pub spec fn Summary.tree(self) -> Tree { @boxes[0].tree() }
pub spec fn SummaryBox.tree(self) -> Tree { @source.value }
pub spec fn Others.tree(self) -> Tree { @source.value }

// The part of that tree that's on show.
internal spec fn Summary.on_show(self) -> Part { @part }

internal spec fn Summary.is_of(self, tree: Tree, part: Part) -> Bool {
  identical(@tree(), tree) and @part == part
}

spec fn Contents.is_of(self, tree: Tree) -> Bool {
  match self {
    :opened(id) | :folded(id) => tree.has(id)
    :others(others) => identical(others.tree(), tree)
  }
}

// What the claims about expanding, folding and revealing are written in terms of.

// Whether this is the chosen box, or is in the branch that it opens.
pub spec fn SummaryBox.lies_within(self, chosen: SummaryBox) -> Bool {
  if chosen.contents is :opened(top) { return chosen.tree().is_within(@node(), top) }
  @node() == chosen.node() and @is_others() == chosen.is_others()
}

pub spec fn Summary.within(self, position: Int) -> [SummaryBox] {
  if not 0 <= position < @boxes.size { return [] }
  @boxes.filter(box => box.lies_within(@boxes[position]))
}

// How many more boxes there would be if each of this one's nodes had its own.
pub spec fn SummaryBox.room(self, tree: Tree) -> Int {
  if @contents is :opened(_) { 0 } else { @tops(tree).sum(top => tree.size_within(top)) - 1 }
}

pub spec fn Summary.room_within(self, position: Int) -> Int {
  @within(position).sum(box => box.room(@tree()))
}

// Each node that had a box of its own still has one, and each that was opened still is.
pub spec fn Summary.hides_nothing_of(self, before: Summary) -> Bool {
  every was in before.boxes {
    was.is_others() or any box in @boxes {
      not box.is_others() and box.node() == was.node() and (box.is_opened() or not was.is_opened())
    }
  }
}

// Each box that was outside the chosen one's part is still there.
pub spec fn Summary.keeps_all_outside(self, before: Summary, position: Int) -> Bool {
  0 <= position < before.boxes.size and every was in before.boxes {
    was.lies_within(before.boxes[position]) or @has_box_like(was)
  }
}

pub spec fn Summary.has_box_like(self, was: SummaryBox) -> Bool {
  any box in @boxes {
    box.is_opened() == was.is_opened()
      and box.is_others() == was.is_others()
      and box.tops(@tree()) == was.tops(@tree())
      and box.weight == was.weight
  }
}

pub spec fn Summary.has_folded(self, id: Int) -> Bool {
  any box in @boxes { box.contents is :folded(own) and own == id }
}

// Whether a node has a box of its own.
pub spec fn Summary.shows(self, id: Int) -> Bool { has_own_box(@boxes, id) }

pub spec fn Summary.shows_at(self, id: Int, position: Int) -> Bool {
  0 <= position < @boxes.size and not @boxes[position].is_others() and @boxes[position].node() == id
}

// Each box that didn't hold this node is still there.
pub spec fn Summary.keeps_all_without(self, before: Summary, id: Int) -> Bool {
  every was in before.boxes {
    was.times_holding(before.tree(), id) > 0 or @has_box_like(was)
  }
}

// Each node that's newly opened is above this one, and each that's newly shown had to be.
pub spec fn Summary.adds_only_for(self, before: Summary, id: Int) -> Bool {
  every box in @boxes {
    (box.is_others()
        or before.shows(box.node())
        or @tree().comes_out_with(box.node(), id, other => before.hides(other)))
      and (not box.is_opened()
        or opens(before.boxes, box.node())
        or @tree().is_below(id, box.node()))
  }
}

// Whether a node is in the part on show, and has no box of its own.
pub spec fn Summary.hides(self, id: Int) -> Bool { @part.holds(@tree(), id) and not @shows(id) }

// Whether these are just the boxes that a plan calls for.
pub spec fn follows_the_plan(tree: Tree, plan: Plan, boxes: [SummaryBox]) -> Bool {
  plan.is_of(tree)
    and boxes.size == plan.size(tree)
    and (every box in boxes {
      box.is_planned(tree, plan) and (box.contents is :folded(_)) != plan.opened.has(box.node())
    })
    and every id in 0..tree.nodes.size {
      (not plan.shows(tree, id) or has_own_box(boxes, id))
        and (not plan.opened.has(id) or plan.opened[id] is :all_shown or has_group(boxes, id))
    }
}

spec fn SummaryBox.is_planned(self, tree: Tree, plan: Plan) -> Bool {
  match @contents {
    :opened(id) | :folded(id) => plan.shows(tree, id)
    :others(others) => tree.has(others.parent)
      and plan.opened.has(others.parent)
      and plan.opened[others.parent] == :lumping(others.cut.value)
  }
}

spec fn has_own_box(boxes: [SummaryBox], id: Int) -> Bool {
  any box in boxes { not box.is_others() and box.node() == id }
}

spec fn has_group(boxes: [SummaryBox], parent: Int) -> Bool {
  any box in boxes { box.is_others() and box.node() == parent }
}

// The spec's rules. They go by the parents and weights that the caller gave.

pub spec fn keeps_the_rules(tree: Tree, part: Part, boxes: [SummaryBox]) -> Bool {
  are_read_from(tree, boxes)
    and places_each_node_once(tree, part, boxes)
    and weighs_exactly(tree, part, boxes)
    and follows_the_tree(tree, part, boxes)
    and has_one_others_per_parent(boxes)
    and lumps_the_lightest(tree, boxes)
    and is_well_formed(tree, boxes)
}

// What those rules come to when the part is the whole tree.
pub spec fn covers_the_tree(tree: Tree, boxes: [SummaryBox]) -> Bool {
  (every id in 0..tree.nodes.size { boxes.sum(box => box.times_holding(tree, id)) == 1 })
    and boxes.sum(box => box.weight) == tree.nodes.sum(node => node.weight)
}

// It's this tree's nodes that `members` and `siblings` list.
pub spec fn are_read_from(tree: Tree, boxes: [SummaryBox]) -> Bool {
  every box in boxes { identical(box.tree(), tree) }
}

pub spec fn places_each_node_once(tree: Tree, part: Part, boxes: [SummaryBox]) -> Bool {
  every id in 0..tree.nodes.size {
    boxes.sum(box => box.times_holding(tree, id)) == Int(part.holds(tree, id))
  }
}

pub spec fn weighs_exactly(tree: Tree, part: Part, boxes: [SummaryBox]) -> Bool {
  (every box in boxes { box.weight == box.weight_held(tree) })
    and boxes.sum(box => box.weight) == part.tops(tree).sum(top => tree.weight_within(top))
}

// Each box is at the top of the part, or hangs from an earlier one in which its nodes' parent is
// opened.
pub spec fn follows_the_tree(tree: Tree, part: Part, boxes: [SummaryBox]) -> Bool {
  every at, box in boxes {
    if box.parent is some(above) {
      0 <= above < at
        and boxes[above].contents is :opened(parent)
        and every top in box.tops(tree) { tree.has(top) and tree.nodes[top].parent == parent }
    } else if part.scope is :branch {
      at == 0 and box.tops(tree) == [part.node]
    } else {
      every top in box.tops(tree) { tree.has(top) and tree.nodes[top].parent == part.node }
    }
  }
}

pub spec fn has_one_others_per_parent(boxes: [SummaryBox]) -> Bool {
  every later in 0..boxes.size {
    every earlier in 0..later {
      if boxes[earlier].is_others() and boxes[later].is_others() {
        boxes[earlier].parent != boxes[later].parent
      }
    }
  }
}

pub spec fn lumps_the_lightest(tree: Tree, boxes: [SummaryBox]) -> Bool {
  every shown in boxes {
    every group in boxes {
      if group.is_others() and not shown.is_others() and shown.parent == group.parent {
        is_never_lighter(tree, shown.tops(tree), group.tops(tree))
      }
    }
  }
}

// No leaf is opened, and an others group has two or more siblings, as many as it says.
pub spec fn is_well_formed(tree: Tree, boxes: [SummaryBox]) -> Bool {
  every box in boxes {
    match box.contents {
      :opened(id) => tree.has(id) and tree.children[id].size >= 1
      :folded(id) => tree.has(id)
      :others(others) => others.count >= 2 and others.count == others.lumped(tree).size
    }
  }
}

// Siblings are together, in the order of their parents' boxes. Among them, the heaviest branch is
// first and the others group is last.
pub spec fn is_in_order(tree: Tree, boxes: [SummaryBox]) -> Bool {
  every at in 1..boxes.size { may_follow(tree, boxes[at - 1], boxes[at]) }
}

spec fn may_follow(tree: Tree, earlier: SummaryBox, later: SummaryBox) -> Bool {
  if earlier.parent != later.parent { return earlier.above() < later.above() }
  not earlier.is_others()
    and (later.is_others() or is_never_lighter(tree, earlier.tops(tree), later.tops(tree)))
}

spec fn SummaryBox.above(self) -> Int { @parent else -1 }

spec fn is_never_lighter(tree: Tree, shown: [Int], lumped: [Int]) -> Bool {
  every a in shown {
    every b in lumped { tree.weight_within(a) >= tree.weight_within(b) }
  }
}

spec fn SummaryBox.is_opened(self) -> Bool { @contents is :opened(_) }
spec fn SummaryBox.is_others(self) -> Bool { @contents is :others(_) }

// A box's own node, or its group's parent.
spec fn SummaryBox.node(self) -> Int {
  match @contents {
    :opened(id) | :folded(id) => id
    :others(others) => others.parent
  }
}

// The nodes that a box stands for, not counting those that are hidden below them.
pub spec fn SummaryBox.tops(self, tree: Tree) -> [Int] {
  match @contents {
    :opened(id) | :folded(id) => [id]
    :others(others) => others.lumped(tree)
  }
}

pub spec fn Others.lumped(self, tree: Tree) -> [Int] { lumped_by(tree, @parent, @cut) }

pub spec fn SummaryBox.times_holding(self, tree: Tree, id: Int) -> Int {
  if @contents is :opened(own) { Int(id == own) } else { tree.branches_holding(@tops(tree), id) }
}

pub spec fn SummaryBox.weight_held(self, tree: Tree) -> Int {
  if @contents is :opened(own) {
    tree.nodes.get(own)?.weight else 0
  } else {
    @tops(tree).sum(top => tree.weight_within(top))
  }
}
