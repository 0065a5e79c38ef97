// The steps of search.stet's proofs. They show that its choices can always be followed, whatever
// the scores are.

part of search

// How many numbers of spare boxes, from 0 up, a branch has a use for.
spec fn spare_counts(tree: Tree, id: Int, max_spare: Int) -> Int {
  min(max_spare + 1, tree.size_within(id))
}

// How many the first `count` children have a use for, if all of them are shown.
spec fn all_shown_counts(shares: [List<u32>], count: Int) -> Int {
  if 1 <= count <= shares.size { shares[count - 1].size } else { 1 }
}

// The same, if one of those children is lumped.
spec fn one_lumped_counts(shares: [List<u32>], tied_shares: [List<u32>], count: Int) -> Int {
  if not 1 <= count <= tied_shares.size { return 0 }
  last = tied_shares[count - 1]
  if last.size == 0 { all_shown_counts(shares, count - 1) } else { last.size }
}

spec fn nodes_in(tree: Tree, tops: [Int]) -> Int { tops.sum(top => tree.size_within(top)) }

// Each share leaves both a child and the siblings before it with a number that they can use.
spec fn are_divisions(shares: [u32], child_counts: Int, siblings_counts: Int) -> Bool {
  every spare, share in shares {
    share < child_counts and 0 <= spare - share < siblings_counts
  }
}

spec fn keeps_or_lumps(before: [u32], after: [u32], lumped_counts: Int) -> Bool {
  every spare, share in after {
    (share == is_lumped and spare < lumped_counts)
      or (spare < before.size and share == before[spare])
  }
}

spec fn keeps_or_sets(before: [u32], after: [u32], width: Int, counts: Int) -> Bool {
  every spare, choice in after {
    (choice == width and 0 <= spare - width < counts)
      or (spare < before.size and choice == before[spare])
  }
}

spec fn are_shares(
  tree: Tree,
  id: Int,
  max_spare: Int,
  shares: [List<u32>],
  tied_shares: [List<u32>],
) -> Bool {
  if not tree.has(id) { return false }
  children = tree.children[id]
  shares.size == tied_shares.size <= children.size and every at in 0..shares.size {
    child_counts = spare_counts(tree, children[at], max_spare - at - 1)
    are_divisions(shares[at], child_counts, all_shown_counts(shares, at))
      and (tied_shares[at].size == 0
        or (at > 0 and tree.branch_weights[children[at]] == tree.branch_weights[children[at - 1]]))
      and every spare, share in tied_shares[at] {
        if share == is_lumped {
          spare < all_shown_counts(shares, at)
        } else {
          share < child_counts and 0 <= spare - share < one_lumped_counts(shares, tied_shares, at)
        }
      }
  }
}

spec fn are_widths(
  child_count: Int,
  widths: [u32],
  shares: [List<u32>],
  tied_shares: [List<u32>],
) -> Bool {
  every spare in 1..widths.size {
    width = Int(widths[spare])
    1 <= width <= shares.size
      and 0
        <= spare - width
        < if width == child_count {
          all_shown_counts(shares, width)
        } else {
          one_lumped_counts(shares, tied_shares, width)
        }
  }
}

spec fn Choices.can_be_followed(self, tree: Tree, id: Int, max_spare: Int) -> Bool {
  tree.has(id)
    and @widths.size == spare_counts(tree, id, max_spare)
    and @shares.size == min(tree.children[id].size, max_spare)
    and are_shares(tree, id, max_spare, @shares, @tied_shares)
    and are_widths(tree.children[id].size, @widths, @shares, @tied_shares)
}

// Whether the branch at `at` points to each of its children that could get a box.
spec fn lists_children_at(tree: Tree, branches: [Branch], at: Int) -> Bool {
  if not 0 <= at < branches.size or not tree.has(branches[at].id) { return false }
  branch = branches[at]
  children = tree.children[branch.id]
  at < branch.children_from <= branch.children_to <= branches.size
    and branch.children_to - branch.children_from == min(children.size, branch.max_spare)
    and every child in branch.children_from..branch.children_to {
      position = child - branch.children_from
      branches[child].id == children[position]
        and branches[child].max_spare == branch.max_spare - position - 1
    }
}

// The first `done` branches have had their children listed, one run after another.
spec fn are_in_reach(tree: Tree, budget: Int, branches: [Branch], done: Int) -> Bool {
  0 <= done <= branches.size
    and branches.size >= 1
    and branches[0].id == tree.root
    and branches[0].max_spare == budget - 1
    and (every branch in branches { tree.has(branch.id) and 0 <= branch.max_spare < budget })
    and (every at in 0..done { lists_children_at(tree, branches, at) })
    and (every at in 1..done { branches[at].children_from == branches[at - 1].children_to })
    and (done == 0 or branches[done - 1].children_to == branches.size)
}

// The branches from `from` on are solved, and their scores are kept until their parents are too.
spec fn is_solved_from(
  tree: Tree,
  reached: [Branch],
  branches: [Branch],
  scores: [List<F64>],
  from: Int,
) -> Bool {
  0 <= from <= branches.size
    and branches.size == reached.size == scores.size
    and (every at, branch in branches {
      branch.id == reached[at].id
        and branch.max_spare == reached[at].max_spare
        and branch.children_from == reached[at].children_from
        and branch.children_to == reached[at].children_to
    })
    and (every at in from..branches.size {
      branches[at].choices.can_be_followed(tree, reached[at].id, reached[at].max_spare)
    })
    and every at in from..branches.size {
      if at < reached[from].children_from {
        scores[at].size == spare_counts(tree, reached[at].id, reached[at].max_spare)
      }
    }
}

internal spec fn Search.is_of(self, tree: Tree, budget: Int) -> Bool {
  are_in_reach(tree, budget, @branches, @branches.size) and every branch in @branches {
    branch.choices.can_be_followed(tree, branch.id, branch.max_spare)
  }
}
