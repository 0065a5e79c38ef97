// The public types of a summary, and how they're read. The parts in summary/ have the rules that
// they keep, the layout, and the helpers for exploring.

part summary/rules, summary/exploring_rules, summary/layout, summary/exploring
part proofs/summary, proofs/exploring

import ./cut { Cut, Opening, is_fair, lumped_by, width_of }
import ./part { Part, room_in, weight_in }
import ./plan { Plan }
import ./tree { Tree, weight_of }

// The numbers are the ids of the tree's nodes.
pub type Contents =
  | opened(Int)     // Just this node. Its children are in the boxes under this one.
  | folded(Int)     // This node and all that's below it. A leaf is always folded.
  | others(Others)  // Two or more siblings, and all that's below them.

// The parent is a position in the summary's boxes. The boxes at the top have none. A box shares its
// own tree, and no other module can make or change one, so it can't be read with another.
pub type SummaryBox {
  pub readonly parent: Int?,
  pub readonly weight: Int,
  pub readonly contents: Contents,
  internal readonly source: Frozen<Tree>,
}
  claim @contents.is_of(@source)
  claim if @contents is :others(others) {
    @weight == weight_of(others.lumped(@source), @source.branch_weights)
  }

SummaryBox is Equal {
  fn equals(self, other: Self) -> Bool {
    @parent == other.parent and @weight == other.weight and @contents == other.contents
  }
}

// A box comes after its parent. Siblings are next to each other, with the heaviest branch first and
// the others group last.
pub type Summary { pub readonly boxes: List<SummaryBox>, part: Part, drawn: ProofOnly<Plan> }
  claim @boxes.size >= 1 and keeps_the_rules(@boxes[0].tree(), @part, @boxes)
  claim is_in_order(@boxes[0].tree(), @boxes)
  claim @drawn.part == @part and follows_the_plan(@boxes[0].tree(), @drawn, @boxes)

Summary is Equal {
  fn equals(self, other: Self) -> Bool { @boxes == other.boxes }
}

// `count` of the children of the node `parent`. There may be very many, so they aren't listed.
pub type Others {
  pub readonly parent: Int,
  pub readonly count: Int,
  cut: Frozen<Cut>,  // Every box is as large as a group's, so this is kept apart.
  source: Frozen<Tree>,
}
  claim @source.has(@parent) and is_fair(@source, @parent, @cut)
  claim @count == lumped_by(@source, @parent, @cut).size

// A cut only means something in its own tree, so this compares the siblings, without copying them.
Others is Equal {
  fn equals(self, other: Self) -> Bool {
    claim result == (@parent == other.parent and @lumped(@tree()) == other.lumped(other.tree()))

    if @parent != other.parent or @count != other.count { return false }
    var at = 0
    while at < @count {
      // The two groups' runs may end in different places, but they agree as far as `at`.
      invariant 0 <= at <= @count and @lumped(@tree())[..at] == other.lumped(other.tree())[..at]
      decreases @count - at

      ours = @cut.run_from(@source, @parent, at)
      theirs = other.cut.run_from(other.source, other.parent, at)
      size = min(ours.size, theirs.size)
      if ours[..size] != theirs[..size] { return false }
      at += size
    }

    true
  }
}

// How evenly the weight is spread, in bits. That's 0 if it's all in one box or there is none, and
// log2(n) if n boxes have equal shares.
pub fn Summary.entropy(self) -> F64 {
  total = @boxes.sum(box => box.weight)

  // This is Kahan's sum. Each step makes up for the last one's rounding, which would else pile up.
  var bits = 0.0, excess = 0.0
  for box in @boxes {
    term = entropy_term(box.weight, total) - excess
    sum = bits + term
    excess = (sum - bits) - term
    bits = sum
  }

  bits
}

// What one box adds to a summary's entropy.
fn entropy_term(weight: Int, total: Int) -> F64 {
  if weight == 0 { return 0.0 }
  F64(weight) / F64(total) * (F64(total) / F64(weight)).log2()
}

// Returns the ids of the siblings that were lumped, heaviest first.
pub fn Others.siblings(self) -> List<Int> {
  claim never panics
  claim result == @lumped(@tree())

  var siblings = List<Int>()
  while siblings.size < @count {
    decreases @count - siblings.size

    siblings.extend(@cut.run_from(@source, @parent, siblings.size))
  }

  siblings
}

// Returns the ids of all the nodes in this box.
pub fn SummaryBox.members(self) -> List<Int> {
  claim never panics
  claim every id in 0..@tree().nodes.size { result.count_of(id) == @times_holding(@tree(), id) }
  claim every id in result { @tree().has(id) }

  match @contents {
    :opened(id) => [id]
    :folded(id) => @source.branch_members([id])
    :others(others) => @source.branch_members(others.siblings())
  }
}

// The claims are written in terms of these definitions.

// The tree that was summarized.
pub spec fn Summary.tree(self) -> Tree { @boxes[0].tree() }
pub spec fn SummaryBox.tree(self) -> Tree { @source.value }
pub spec fn Others.tree(self) -> Tree { @source.value }

// The part of that tree that's on show.
internal spec fn Summary.on_show(self) -> Part { @part }

internal spec fn Summary.is_of(self, tree: Tree, part: Part) -> Bool {
  identical(@tree(), tree) and @part == part
}

spec fn Contents.is_of(self, tree: Tree) -> Bool {
  match self {
    :opened(id) | :folded(id) => tree.has(id)
    :others(others) => identical(others.tree(), tree)
  }
}
