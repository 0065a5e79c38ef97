// The steps of search.stet's proofs. Most show that its choices can always be followed, whatever
// the scores are.

part of search

// How many numbers of spare boxes, from 0 up, a part has a use for.
spec fn spare_counts(tree: Tree, part: Part, max_spare: Int) -> Int {
  min(max_spare + 1, part.size(tree))
}

// The same, for the part's child at `at`.
spec fn child_counts(tree: Tree, part: Part, max_spare: Int, at: Int) -> Int {
  child = part.children(tree).get(at) else return 0
  min(max_spare - at - part.own_boxes() + 1, tree.size_within(child))
}

// How many the first `count` children have a use for, if all of them are shown.
spec fn all_shown_counts(shares: [List<u32>], count: Int) -> Int {
  if 1 <= count <= shares.size { shares[count - 1].size } else { 1 }
}

// The same, if one of those children is lumped.
spec fn one_lumped_counts(shares: [List<u32>], ties: [Tie], count: Int) -> Int {
  if not 1 <= count <= ties.size { return 0 }
  match ties[count - 1] {
    :lighter => all_shown_counts(shares, count - 1)
    :tied(tied_shares) => tied_shares.size
  }
}

spec fn nodes_in(tree: Tree, tops: [Int]) -> Int { tops.sum(top => tree.size_within(top)) }

spec fn nodes_in_branches(tree: Tree, branches: [Branch]) -> Int {
  claim result >= 0

  branches.sum(branch => branch.part.size(tree))
}

// Each share leaves both a child and the siblings before it with a number that they can use.
spec fn are_divisions(shares: [u32], counts: Int, siblings_counts: Int) -> Bool {
  every spare, share in shares { share < counts and 0 <= spare - share < siblings_counts }
}

spec fn keeps_or_lumps(before: [u32], after: [u32], lumped_counts: Int) -> Bool {
  every spare, share in after {
    (share == no_share and spare < lumped_counts)
      or (spare < before.size and share == before[spare])
  }
}

spec fn keeps_or_sets(before: [u32], after: [u32], cost: Int, counts: Int) -> Bool {
  every spare, choice in after {
    (choice == cost and 0 <= spare - cost < counts)
      or (spare < before.size and choice == before[spare])
  }
}

spec fn are_shares(
  tree: Tree,
  part: Part,
  max_spare: Int,
  shares: [List<u32>],
  ties: [Tie],
) -> Bool {
  if not tree.has(part.node) { return false }
  children = part.children(tree)
  shares.size == ties.size <= children.size and every at in 0..shares.size {
    counts = child_counts(tree, part, max_spare, at)
    are_divisions(shares[at], counts, all_shown_counts(shares, at))
      and if ties[at] is :tied(tied_shares) {
        at > 0
          and tree.branch_weights[children[at]] == tree.branch_weights[children[at - 1]]
          and every spare, share in tied_shares {
            if share == no_share {
              spare < all_shown_counts(shares, at)
            } else {
              share < counts and 0 <= spare - share < one_lumped_counts(shares, ties, at)
            }
          }
      }
  }
}

spec fn are_costs(tree: Tree, part: Part, costs: [u32], shares: [List<u32>], ties: [Tie]) -> Bool {
  every spare in 1..costs.size {
    cost = Int(costs[spare])
    width = cost + 1 - part.own_boxes()
    1 <= width <= shares.size
      and 0
        <= spare - cost
        < if width == part.children(tree).size {
          all_shown_counts(shares, width)
        } else {
          one_lumped_counts(shares, ties, width)
        }
  }
}

spec fn Choices.can_be_followed(self, tree: Tree, part: Part, max_spare: Int) -> Bool {
  part.is_of(tree)
    and @costs.size == spare_counts(tree, part, max_spare)
    and @shares.size == min(part.children(tree).size, max_spare + 1 - part.own_boxes())
    and are_shares(tree, part, max_spare, @shares, @ties)
    and are_costs(tree, part, @costs, @shares, @ties)
}

// Whether the branch at `index` points to each of its children that could get a box.
spec fn lists_children_at(tree: Tree, branches: [Branch], index: Int) -> Bool {
  if not 0 <= index < branches.size or not tree.has(branches[index].part.node) { return false }
  branch = branches[index]
  children = branch.part.children(tree)
  index < branch.children_from <= branch.children_to <= branches.size
    and branch.children_to - branch.children_from
      == min(children.size, branch.max_spare + 1 - branch.part.own_boxes())
    and every child in branch.children_from..branch.children_to {
      at = child - branch.children_from
      is_branch_of(tree, branches[child].part, children[at])
        and branches[child].max_spare == branch.max_spare - at - branch.part.own_boxes()
    }
}

// The first `done` branches have had their children listed, one run after another.
spec fn are_in_reach(tree: Tree, part: Part, budget: Int, branches: [Branch], done: Int) -> Bool {
  0 <= done <= branches.size
    and branches.size >= 1
    and branches[0].part == part
    and (every index in 1..branches.size {
      branches[index].part.scope is :branch and branches[index].part.node == branches[index].id
    })
    and branches[0].max_spare == budget - 1
    and (every branch in branches { branch.part.is_of(tree) and 0 <= branch.max_spare < budget })
    and (every index in 0..done { lists_children_at(tree, branches, index) })
    and (every index in 1..done {
      branches[index].children_from == branches[index - 1].children_to
    })
    and (done == 0 or branches[done - 1].children_to == branches.size)
}

// The first `count` children of the branch at `index` have been added to the list.
spec fn adds_branches(
  tree: Tree,
  before: [Branch],
  index: Int,
  count: Int,
  branches: [Branch],
) -> Bool {
  parent = before.get(index) else return false
  children = parent.part.children(tree)
  branches.size == before.size + count
    and 0 <= count <= children.size
    and (every other, branch in before { identical(branches[other], branch) })
    and every child in before.size..branches.size {
      at = child - before.size
      branches[child].id == children[at]
        and is_branch_of(tree, branches[child].part, children[at])
        and branches[child].max_spare == parent.max_spare - at - parent.part.own_boxes()
    }
}

spec fn is_branch_of(tree: Tree, part: Part, id: Int) -> Bool {
  tree.has(id)
    and part.node == id
    and part.scope is :branch
    and part.weight == tree.branch_weights[id]
}

proof fn reaching_children(
  tree: Tree,
  part: Part,
  budget: Int,
  before: [Branch],
  index: Int,
  added: [Branch],
  branches: [Branch],
) {
  require are_in_reach(tree, part, budget, before, index), 0 <= index < before.size

  spec parent = before[index]
  spec count = min(parent.part.children(tree).size, parent.max_spare + 1 - parent.part.own_boxes())

  require adds_branches(tree, before, index, count, added), branches.size == added.size
  require every other, branch in added { other == index or identical(branches[other], branch) }
  require branches[index].id == parent.id,
    branches[index].part == parent.part,
    branches[index].max_spare == parent.max_spare
  require branches[index].children_from == before.size, branches[index].children_to == branches.size

  claim are_in_reach(tree, part, budget, branches, index + 1)

  prove lists_children_at(tree, branches, index)
}

// The branches from `from` on are solved, and their scores are kept until their parents are too.
spec fn is_solved_from(
  tree: Tree,
  reached: [Branch],
  branches: [Branch],
  scores: [List<Score>],
  from: Int,
) -> Bool {
  0 <= from <= branches.size
    and branches.size == reached.size == scores.size
    and (every index, branch in branches {
      branch.part == reached[index].part
        and branch.max_spare == reached[index].max_spare
        and branch.children_from == reached[index].children_from
        and branch.children_to == reached[index].children_to
    })
    and (every index in from..branches.size {
      branches[index].choices.can_be_followed(tree, reached[index].part, reached[index].max_spare)
    })
    and every index in from..branches.size {
      if index < reached[from].children_from {
        scores[index].size == spare_counts(tree, reached[index].part, reached[index].max_spare)
      }
    }
}

internal spec fn Search.budget(self) -> Int { (@branches.first()?.max_spare else 0) + 1 }

internal spec fn Search.is_of(self, tree: Tree) -> Bool {
  @budget() <= max_boxes
    and are_in_reach(tree, @part, @budget(), @branches, @branches.size)
    and @scores.size == @branches[0].choices.costs.size
    and are_bounded(@scores, max_score(@part.weight))
    and every branch in @branches {
      branch.choices.can_be_followed(tree, branch.part, branch.max_spare)
    }
}

// Each child has a use for its share.
spec fn fit_children(tree: Tree, part: Part, max_spare: Int, shares: [Int]) -> Bool {
  shares.size <= part.children(tree).size and every at, share in shares {
    share == 0 or 0 < share < child_counts(tree, part, max_spare, at)
  }
}

// The children's own boxes and their shares use up all the spare ones, and a lumped child has none.
spec fn is_division(tree: Tree, part: Part, spare: Int, opening: Opening, shares: [Int]) -> Bool {
  part.allows(tree, opening)
    and shares.size >= 1
    and shares.size == width_of(tree, part.node, opening) - part.skipped()
    and shares.size - 1 + part.own_boxes() + shares.sum() == spare
    and shares.size <= part.children(tree).size
    and if opening is :lumping(_) {
      every at, share in shares {
        share == 0 or part.shows_child(tree, opening, part.children(tree)[at])
      }
    }
}

// Each box is taken from `pending` at most once.
spec fn steps_left(pending: [(Int, Int)]) -> Int { pending.sum(entry => 1 + entry.1) }

// `pending` has branches' indexes and their spare boxes. Each one that has any is a different box
// of the plan, and is the searched part or was hidden in the plan at the start.
spec fn Search.are_pending(
  self,
  tree: Tree,
  start: Plan,
  plan: Plan,
  pending: [(Int, Int)],
) -> Bool {
  (every entry in pending { @is_pending(tree, start, plan, entry.0, entry.1) })
    and every later in 0..pending.size {
      every earlier in 0..later { @are_apart(pending[earlier], pending[later]) }
    }
}

spec fn Search.is_pending(
  self,
  tree: Tree,
  start: Plan,
  plan: Plan,
  index: Int,
  spare: Int,
) -> Bool {
  branch = @branches.get(index) else return false
  id = branch.part.node
  spare == 0
    or (0 < spare < branch.choices.costs.size
      and plan.has_box_for(tree, branch.part)
      and (id == @part.node or not (start.shows(tree, id) or start.opened.has(id))))
}

spec fn Search.are_apart(self, a: (Int, Int), b: (Int, Int)) -> Bool {
  a.1 == 0 or b.1 == 0 or @node_at(a.0) != @node_at(b.0)
}

spec fn Search.node_at(self, index: Int) -> Int {
  if 0 <= index < @branches.size { @branches[index].part.node } else { 0 }
}

spec fn adds_children(
  others: [(Int, Int)],
  from: Int,
  shares: [Int],
  pending: [(Int, Int)],
) -> Bool {
  pending.size == others.size + shares.size and every at, entry in pending {
    if at < others.size {
      entry == others[at]
    } else {
      entry.0 == from + at - others.size and entry.1 == shares[at - others.size]
    }
  }
}

// A child that has a share is one that the opening shows.
proof fn Search.sharing_with(
  self,
  tree: Tree,
  index: Int,
  spare: Int,
  opening: Opening,
  shares: [Int],
  at: Int,
) {
  require @is_of(tree), 0 <= index < @branches.size

  spec parent = @branches[index]
  spec child = parent.children_from + at

  require is_division(tree, parent.part, spare, opening, shares), 0 <= at < shares.size
  require shares.size <= parent.choices.shares.size,
    fit_children(tree, parent.part, parent.max_spare, shares)

  claim 0 <= child < @branches.size
    and @branches[child].part.is_of(tree)
    and @branches[child].part.scope is :branch
    and parent.part.before(tree.position_of(@node_at(child))) == at
  claim shares[at] == 0
    or (0 < shares[at] < @branches[child].choices.costs.size
      and parent.part.shows_child(tree, opening, @node_at(child)))

  prove lists_children_at(tree, @branches, index)
  parent.part.listing_children(tree)
  parent.part.placing_children(tree)
  prove @node_at(child) == parent.part.children(tree)[at]
}

proof fn Search.handing_down(
  self,
  tree: Tree,
  start: Plan,
  before: Plan,
  plan: Plan,
  others: [(Int, Int)],
  index: Int,
  spare: Int,
  opening: Opening,
  shares: [Int],
  pending: [(Int, Int)],
) {
  require @is_of(tree), 0 <= index < @branches.size, spare > 0

  spec branch = @branches[index]

  require before.only_splits(tree, start, [@part.node])
  require @are_pending(tree, start, before, others), @is_pending(tree, start, before, index, spare)
  require every entry in others { @are_apart(entry, (index, spare)) }
  require is_division(tree, branch.part, spare, opening, shares)
  require shares.size <= branch.choices.shares.size,
    fit_children(tree, branch.part, branch.max_spare, shares)
  require plan.part == before.part,
    plan.opened.has(branch.part.node),
    plan.shows_more(tree, before, branch.part, opening)
  require every id in 0..tree.nodes.size {
    id == branch.part.node or plan.opened.get(id) == before.opened.get(id)
  }

  require adds_children(others, branch.children_from, shares, pending)

  claim plan.only_splits(tree, start, [@part.node]) and @are_pending(tree, start, plan, pending)

  prove every entry in others { @is_pending(tree, start, plan, entry.0, entry.1) }
  prove every at in others.size..pending.size {
    @is_pending(tree, start, plan, pending[at].0, pending[at].1)
      and branch.part.before(tree.position_of(@node_at(pending[at].0))) == at - others.size
      and every entry in others { @are_apart(entry, pending[at]) }
  } by {
    @sharing_with(tree, index, spare, opening, shares, at - others.size)
  }
}

// There's a search for each of the first parts, and each has a use for its shares.
spec fn are_searches_of(
  tree: Tree,
  parts: [Part],
  searches: [Search],
  shares: [List<u32>],
) -> Bool {
  shares.size == searches.size <= parts.size and every at, search in searches {
    search.is_of(tree)
      and search.part == parts[at]
      and are_divisions(shares[at], search.scores.size, all_shown_counts(shares, at))
  }
}

proof fn splitting_the_last(
  tree: Tree,
  start: Plan,
  before: Plan,
  plan: Plan,
  parts: [Part],
  at: Int,
) {
  spec nodes = parts.map(part => part.node)

  require 0 <= at < parts.size, before.has_boxes_for(tree, parts[..at + 1])
  require before.only_splits(tree, start, nodes), plan.only_splits(tree, before, [parts[at].node])

  claim plan.has_boxes_for(tree, parts[..at]) and plan.only_splits(tree, start, nodes)
}

spec fn are_bounded(scores: [Score], limit: Int) -> Bool {
  every score in scores { 0 <= score <= limit }
}

spec fn can_be_added(first: [Score], second: [Score]) -> Bool {
  every a in first {
    every b in second { 0 <= a + b <= i128.max_value() }
  }
}

// What each step of the search does with its scores. These don't add up to a proof that a summary
// is the best, which also rests on how `solve` combines them, and on the argument about ties.

spec fn no_division_beats(scores: [Score], child: [Score], siblings: [Score]) -> Bool {
  every share, child_score in child {
    every rest, siblings_score in siblings {
      share + rest >= scores.size or child_score + siblings_score <= scores[share + rest]
    }
  }
}

// Each score is the one that its choice gives.
spec fn are_scores_of(scores: [Score], shares: [u32], child: [Score], siblings: [Score]) -> Bool {
  scores.size == shares.size
    and are_divisions(shares, child.size, siblings.size)
    and every spare, share in shares { scores[spare] == child[share] + siblings[spare - share] }
}

spec fn Best.holds(self, spare: Int, score: Int, choice: Int) -> Bool {
  0 <= spare < min(@scores.size, @choices.size)
    and @scores[spare] == score
    and @choices[spare] == choice
}

// An offer is taken wherever it's the first or it scores more, and nothing else changes.
spec fn keeps_the_better(
  before: Best,
  after: Best,
  cost: Int,
  opening_gain: Score,
  inner_scores: [Score],
) -> Bool {
  before.scores.size == before.choices.size and every spare in 0..after.scores.size {
    is_new = spare >= before.scores.size
    if 0 <= spare - cost < inner_scores.size
        and (is_new or opening_gain + inner_scores[spare - cost] > before.scores[spare]) {
      after.holds(spare, opening_gain + inner_scores[spare - cost], cost)
    } else {
      not is_new and after.holds(spare, before.scores[spare], before.choices[spare])
    }
  }
}

spec fn lumps_if_no_worse(if_lumped: [Score], if_shown: Best, best: Best) -> Bool {
  every spare in 0..best.scores.size {
    shown_score = if_shown.scores.get(spare) else 0
    if spare < if_lumped.size and if_lumped[spare] >= shown_score {
      best.holds(spare, if_lumped[spare], no_share)
    } else {
      best.holds(spare, shown_score, if_shown.choices.get(spare) else no_share)
    }
  }
}
