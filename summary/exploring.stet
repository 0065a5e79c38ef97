// Finds what a click is on. Expanding, folding and revealing each read the summary's plan back, ask
// it to change there, and lay it out again.

part of summary

// The part of the tree that a box stands for. For an opened node, that's its whole branch.
internal fn SummaryBox.part(self) -> Part {
  claim result.is_of(@tree()) and result.tops(@tree()) == @tops(@tree())

  match @contents {
    :opened(id) | :folded(id) => Part.branch(@source, id)
    :others(others) => Part {
      node: others.parent,
      scope: :group(others.cut.value),
      weight: @weight,
    }
  }
}

// Returns the position of a node's own box, if it has one.
internal fn Summary.find_node(self, id: Int) -> Int? {
  claim (result is not none) == @shows(id)
  claim if result is some(position) { @shows_at(id, position) }

  @boxes.find_where(box => box.contents is :opened(own) | :folded(own) and own == id)
}

// Returns a box's position, and those of all the boxes that are under it.
fn Summary.positions_within(self, position: Int) -> List<Int> {
  proved require 0 <= position < @boxes.size
  claim @are_at(result, @within(position))

  var is_within = List<Bool>(), found = List<Int>()
  for at, box in @boxes {
    invariant is_within.size == at and every earlier in 0..at {
      is_within[earlier] == @boxes[earlier].lies_within(@boxes[position])
    }

    invariant @are_at(found, @boxes[..at].filter(done => done.lies_within(@boxes[position])))

    proof @hanging_within(position, at)
    is_within.push(at == position or (box.parent is some(above) and is_within[above]))
    if is_within[at] { found.push(at) }
  }

  found
}

// Returns the nodes that a fold closes: those whose boxes are opened there.
internal fn Summary.opened_within(self, position: Int) -> List<Int> {
  proved require 0 <= position < @boxes.size
  claim every id in 0..@tree().nodes.size { result.has(id) == opens(@within(position), id) }

  @positions_within(position)
    .filter_map(at => if @boxes[at].contents is :opened(id) { id } else { none })
}

// Returns the parts that an expansion can split: those of the boxes there that hide any nodes.
internal fn Summary.closed_parts_within(self, position: Int) -> List<Part> {
  proved require 0 <= position < @boxes.size
  claim @drawn_plan().has_boxes_for(@tree(), result) and @are_closed_within(position, result)
  claim result.size <= room_in(@tree(), result) == @room_within(position)
  claim weight_in(result) <= Int.max_value()

  spec within = @within(position)
  positions = @positions_within(position)
  proof @weights_fit()
  proof filter_sum(@boxes, box => box.lies_within(@boxes[position]), box => box.weight)
  prove within.sum(box => box.weight) <= Int.max_value()
  proof @within_differ(position)
  var parts = List<Part>()
  for at, found in positions {
    invariant @drawn.has_boxes_for(@tree(), parts) and @are_closed_within(position, parts)
    invariant every part in parts {
      every later in at..within.size {
        within[later].is_opened() or within[later].node() != part.node
      }
    }

    invariant parts.size <= room_in(@tree(), parts) == within[..at].sum(done => done.room(@tree()))
    invariant weight_in(parts) <= within[..at].sum(done => done.weight)

    box = @boxes[found]
    proof @box_has_part(box)
    prove box.is_opened() or box.part().weight == box.weight
    part = box.part()
    if box.contents is not :opened(_) and part.child_count(box.source) > 0 { parts.push(part) }
  }

  parts
}
