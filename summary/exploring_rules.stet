// The rules that expanding, folding and revealing keep, as the claims in summary_tree.stet state
// them. Each compares a summary with the one that it was made from.

part of summary

// Each node that had a box of its own still has one, and each that was opened still is.
pub spec fn Summary.hides_nothing_of(self, before: Summary) -> Bool {
  every was in before.boxes {
    was.is_others() or any box in @boxes {
      not box.is_others() and box.node() == was.node() and (box.is_opened() or not was.is_opened())
    }
  }
}

// Each box that was outside the chosen one's part is still there.
pub spec fn Summary.keeps_all_outside(self, before: Summary, position: Int) -> Bool {
  0 <= position < before.boxes.size and every was in before.boxes {
    was.lies_within(before.boxes[position]) or @has_box_like(was)
  }
}

// Each box that didn't hold this node is still there.
pub spec fn Summary.keeps_all_without(self, before: Summary, id: Int) -> Bool {
  every was in before.boxes {
    was.times_holding(before.tree(), id) > 0 or @has_box_like(was)
  }
}

// Each node that's newly opened is above this one, and each that's newly shown had to be.
pub spec fn Summary.adds_only_for(self, before: Summary, id: Int) -> Bool {
  every box in @boxes {
    (box.is_others()
        or before.shows(box.node())
        or @tree().comes_out_with(box.node(), id, other => before.hides(other)))
      and (not box.is_opened()
        or opens(before.boxes, box.node())
        or @tree().is_below(id, box.node()))
  }
}

// Those claims and rules are written in terms of these definitions.

pub spec fn Summary.has_box_like(self, was: SummaryBox) -> Bool {
  any box in @boxes {
    box.is_opened() == was.is_opened()
      and box.is_others() == was.is_others()
      and box.tops(@tree()) == was.tops(@tree())
      and box.weight == was.weight
  }
}

pub spec fn Summary.has_folded(self, id: Int) -> Bool {
  any box in @boxes { box.contents is :folded(own) and own == id }
}

// Whether a node has a box of its own.
pub spec fn Summary.shows(self, id: Int) -> Bool { has_own_box(@boxes, id) }

pub spec fn Summary.shows_at(self, id: Int, position: Int) -> Bool {
  0 <= position < @boxes.size and not @boxes[position].is_others() and @boxes[position].node() == id
}

// Whether a node is in the part on show, and has no box of its own.
pub spec fn Summary.hides(self, id: Int) -> Bool { @part.holds(@tree(), id) and not @shows(id) }

spec fn has_own_box(boxes: [SummaryBox], id: Int) -> Bool {
  any box in boxes { not box.is_others() and box.node() == id }
}

pub spec fn opens(boxes: [SummaryBox], id: Int) -> Bool {
  any box in boxes { box.is_opened() and box.node() == id }
}

// Whether this is the chosen box, or is in the branch that it opens.
pub spec fn SummaryBox.lies_within(self, chosen: SummaryBox) -> Bool {
  if chosen.contents is :opened(top) { return chosen.tree().is_within(@node(), top) }
  @node() == chosen.node() and @is_others() == chosen.is_others()
}

pub spec fn Summary.within(self, position: Int) -> [SummaryBox] {
  if not 0 <= position < @boxes.size { return [] }
  @boxes.filter(box => box.lies_within(@boxes[position]))
}

// How many more boxes there would be if each of this one's nodes had its own.
pub spec fn SummaryBox.room(self, tree: Tree) -> Int {
  if @contents is :opened(_) { 0 } else { @tops(tree).sum(top => tree.size_within(top)) - 1 }
}

pub spec fn Summary.room_within(self, position: Int) -> Int {
  @within(position).sum(box => box.room(@tree()))
}
