// Decides how to split a plan's boxes, so that its summary has the most entropy.
//
// A `Search` is of one part, which is a node's branch or a group of siblings, and it can give a
// plan of each size. `spend_boxes` is for a single size. It takes several parts, since an expansion
// may split several boxes, and shares the budget among a search of each. If the budget lets every
// node have its own box, there's nothing to choose, so it makes no search.
//
// A score is a sum with one term for each split, so the best way to spend some boxes on a branch
// doesn't depend on the rest of the tree. A search works up from the leaves. For each branch, it
// finds the best score for each number of spare boxes, which are those beyond the one that the
// branch needs anyway. It records its choices, and a plan follows those back down from the top.
//
// Children are taken heaviest first, and an others group has all from some point on. Where siblings
// tie, though, it matters which are lumped, since one may be worth opening and another not. So the
// group's heaviest member can be any of those that tie. One such choice is enough: if a group has
// two that tie at weight w, taking one out gains at least 2w, counting in bits times weight, and a
// box that's spent inside a third gains at most w. So none of them is opened, and any order will
// do.
//
// A group that reveals have left has gaps among its node's children, but the search never sees
// them: a `Part` counts just its own children, and makes the cuts. So here `at` is a place among a
// part's children, or among the parts that share a budget. `index` is a place in `Search.branches`.

part proofs/search

import ./cut { Opening, width_of }
import ./part { Part, can_show_all, room_in, weight_in }
import ./plan { Plan }
import ./score { Score, max_score, scores_fit, split_gain }
import ./tree { Tree, weight_of }

// The part that's searched is first. Branches that are too deep or too far down their parent's list
// to get a box are left out. The scores are the whole part's, for each number of spare boxes.
internal type Search { internal readonly part: Part, branches: List<Branch>, scores: List<Score> }

type Branch {
  // There may be a branch for every node, so `part_at` works its part out from this, to save
  // memory.
  id: Int,
  part: ProofOnly<Part>,
  max_spare: Int,
  // The indexes in `Search.branches` of the children that could get a box.
  children_from: Int = 0,
  children_to: Int = 0,
  choices: Choices = Choices {},
}

type Choices {
  // How many of the spare boxes go on the children themselves, for each number of them. A group's
  // children also get the box that it had. If that's too few, the last box is an others group.
  costs: List<u32> = [],
  // `shares[at][spare]` is what the child at `at` gets, if it and those before it share `spare`.
  shares: List<List<u32>> = [],
  // The same, if one of those children is lumped.
  ties: List<Tie> = [],
}

// Whether a child ties with the one before it. Only then is there a choice of which one to lump.
type Tie =
  | lighter          // The first child counts as lighter too.
  | tied(List<u32>)  // Its share of each number of spare boxes. Read it with `Tie.share`.

// How `tied` stores a share of none. These lists are much of a search's memory, so they're packed.
const no_share = u32.max_value()

// Choices are kept in 32 bits, and no share may be mistaken for `no_share`.
const max_boxes = Int(u32.max_value())

// For each number of spare boxes from 0 up, the best score so far and the choice that gave it.
type Best { scores: List<Score>, choices: List<u32> }

internal fn Search.new(tree: Tree, part: Part, budget: Int) -> Search {
  proved require part.is_of(tree) and 1 <= budget <= max_boxes
  claim result.is_of(tree)
    and result.part == part
    and result.largest() == min(budget, part.size(tree))

  var branches = branches_in_reach(tree, part, budget)
  spec reached = branches
  var scores = List.filled(branches.size, List<Score>())
  for index in reverse 0..branches.size {
    invariant is_solved_from(tree, reached, branches, scores, index)
    invariant every i, solved in scores { are_bounded(solved, max_score(reached[i].part.weight)) }

    edit branch = branches[index]
    child_scores = scores[branch.children_from..branch.children_to]
    own_part = part_at(tree, part, index, branch.id)
    (own_scores, choices) = solve(tree, own_part, branch.max_spare, child_scores)
    branch.choices = choices
    scores[index] = own_scores
    for child in branch.children_from..branch.children_to { scores[child] = [] }
  }

  Search { part, branches, scores: scores[0] }
}

fn branches_in_reach(tree: Tree, part: Part, budget: Int) -> List<Branch> {
  proved require part.is_of(tree) and budget >= 1
  claim are_in_reach(tree, part, budget, result, result.size)

  var branches: List<Branch> = [
    Branch { id: part.node, part: proof_only(part), max_spare: budget - 1 },
  ]
  var index = 0
  while index < branches.size {
    invariant are_in_reach(tree, part, budget, branches, index)
    decreases nodes_in_branches(tree, branches[index..]) + Int(index == 0)

    parent = part_at(tree, part, index, branches[index].id)
    proof parent.listing_children(tree)
    proof parent.counts(tree)
    spec later_nodes = nodes_in_branches(tree, branches[index + 1..])
    max_spare = branches[index].max_spare
    children_from = branches.size
    spec before = branches
    for at in 0..children_in_reach(tree, parent, max_spare) {
      invariant adds_branches(tree, before, index, at, branches)
      invariant branches.size > index
        and nodes_in_branches(tree, branches[index + 1..])
          == later_nodes + nodes_in(tree, parent.children(tree)[..at])

      id = parent.child(tree, at)
      branches.push(Branch {
        id,
        part: proof_only(Part.branch(tree, id)),
        max_spare: max_spare - cost_to_show(parent, at),
      })
    }

    spec added = branches
    branches[index].children_from = children_from
    branches[index].children_to = branches.size
    proof reaching_children(tree, part, budget, before, index, added, branches)
    prove nodes_in_branches(tree, branches[index + 1..])
      <= later_nodes + parent.size(tree) - parent.own_boxes()
    prove nodes_in_branches(tree, before[index..]) == later_nodes + parent.size(tree)
    index += 1
  }

  branches
}

// The part of the branch at `index`, in a search of the part `searched`.
fn part_at(tree: Tree, searched: Part, index: Int, id: Int) -> Part {
  if index == 0 { searched } else { Part.branch(tree, id) }
}

// To show a child takes a box for each sibling before it, and one for a parent that's in the part.
fn cost_to_show(part: Part, at: Int) -> Int { at + part.own_boxes() }

fn children_in_reach(tree: Tree, part: Part, max_spare: Int) -> Int {
  proved require part.is_of(tree)

  min(part.child_count(tree), max_spare + 1 - part.own_boxes())
}

// Returns a part's best score for each number of spare boxes, and the choices that give them.
fn solve(
  tree: Tree,
  part: Part,
  max_spare: Int,
  child_scores: [List<Score>],
) -> (List<Score>, Choices) {
  proved require part.is_of(tree) and 0 <= max_spare < max_boxes
  proved require child_scores.size == children_in_reach(tree, part, max_spare)
  proved require every at, scores in child_scores {
    scores.size == child_counts(tree, part, max_spare, at)
  }

  proved require every at, scores in child_scores {
    are_bounded(scores, max_score(tree.branch_weights[part.children(tree)[at]]))
  }

  claim result.0.size == spare_counts(tree, part, max_spare)
  claim are_bounded(result.0, max_score(part.weight))
  claim result.1.can_be_followed(tree, part, max_spare)

  spec children = part.children(tree)
  proof part.listing_children(tree)
  proof part.counts(tree)
  child_count = part.child_count(tree)
  var best = Best { scores: [0], choices: [0] }
  var shares = List<List<u32>>(), ties = List<Tie>()

  // The scores of the children so far if all are shown, and if one of the lightest is lumped.
  var all_shown: List<Score> = [0], one_lumped = List<Score>()
  var remaining_weight = part.weight - part.own_weight(tree)

  // The gain from opening the node, and splitting each child so far from the remaining ones. It's
  // the same whichever of those that tie is lumped.
  var opening_gain = split_gain(part.own_weight(tree), remaining_weight)
  spec var max_shown = 0
  proof scores_fit(part.own_weight(tree), remaining_weight)
  for at, scores in child_scores {
    invariant shares.size == at and are_shares(tree, part, max_spare, shares, ties)
    invariant are_costs(tree, part, best.choices, shares, ties)
    invariant all_shown.size == all_shown_counts(shares, at)
    invariant min(at, 1) <= one_lumped.size <= one_lumped_counts(shares, ties, at)
    invariant one_lumped.size <= all_shown.size
    invariant at + all_shown.size
      == 1 + min(nodes_in(tree, children[..at]), max_spare + 1 - part.own_boxes())
    invariant max(cost_to_show(part, at), 1) <= best.scores.size == best.choices.size
    invariant best.scores.size <= max(cost_to_show(part, at) - 1, 0) + all_shown.size
    invariant if at == children.size {
      best.scores.size == cost_to_show(part, at) - 1 + all_shown.size
    }

    invariant are_bounded(best.scores, max_score(part.weight))
    invariant are_bounded(all_shown, max_shown) and are_bounded(one_lumped, max_shown)
    invariant opening_gain >= 0 and max_shown >= 0
    invariant opening_gain + max_shown + max_score(remaining_weight) <= max_score(part.weight)
    invariant remaining_weight == weight_of(children[at..], tree.branch_weights)

    proof tree.branch_counts(children[at])
    cost = cost_to_show(part, at)
    limit = max_spare - cost
    weight = tree.branch_weights[part.child(tree, at)]
    proof scores_fit(weight, remaining_weight - weight)
    spec max_shown += max_score(weight)
    with_child = share_out(all_shown, scores, limit)

    var with_lumped: List<Score> = all_shown.first_items(limit + 1), tie = Tie.lighter
    if at > 0 and weight == tree.branch_weights[part.child(tree, at - 1)] {
      better = better_of(with_lumped, share_out(one_lumped, scores, limit))
      with_lumped = better.scores
      tie = :tied(better.choices)
    }

    // After the last child there's none left to lump with, so all of them are shown.
    inner_scores = if at + 1 == child_count { with_child.scores } else { with_lumped }
    best.offer(cost, opening_gain, inner_scores)

    all_shown = with_child.scores
    shares.push(with_child.choices)
    one_lumped = with_lumped
    ties.push(tie)
    remaining_weight -= weight
    opening_gain += split_gain(weight, remaining_weight)
  }

  (best.scores, Choices { costs: best.choices, shares, ties })
}

// Tries spending `cost` boxes on the children. `opening_gain` comes from making those boxes, and
// `inner_scores` from each number of spare boxes that's spent inside them.
fn Best.offer(edit self, cost: Int, opening_gain: Score, inner_scores: [Score]) {
  proved require 0 <= cost <= @scores.size == @choices.size
    and cost + inner_scores.size <= max_boxes
  proved require opening_gain >= 0 and are_bounded(inner_scores, i128.max_value() - opening_gain)
  claim @scores.size == @choices.size == max(old @scores.size, cost + inner_scores.size)
  claim keeps_or_sets(old @choices, @choices, cost, inner_scores.size)
  claim keeps_the_better(old self, self, cost, opening_gain, inner_scores)

  for inner_spare, inner_score in inner_scores {
    spare = cost + inner_spare
    score = opening_gain + inner_score
    if spare == @scores.size {
      @scores.push(score)
      @choices.push(u32(cost))
    } else if score > @scores[spare] {
      @scores[spare] = score
      @choices[spare] = u32(cost)
    }
  }
}

// Finds the best way to divide up to `limit` spare boxes between a child and the siblings before
// it. Each choice is the child's share. Scores needn't rise by less with each box, since one box
// may only open the way to a rich branch, so every division has to be tried.
fn share_out(siblings: [Score], child: [Score], limit: Int) -> Best {
  proved require siblings.size >= 1 and child.size >= 1 and 0 <= limit < max_boxes
  proved require can_be_added(siblings, child)
  claim result.scores.size == result.choices.size == min(siblings.size + child.size - 1, limit + 1)
  claim are_divisions(result.choices, child.size, siblings.size)
  claim are_scores_of(result.scores, result.choices, child, siblings)
  claim no_division_beats(result.scores, child, siblings)

  size = min(siblings.size + child.size - 1, limit + 1)

  // Each choice starts as the smallest share that the child can have.
  var choices = List.filled_by(size, spare => u32(max(spare - siblings.size + 1, 0)))
  var scores =
    List.filled_by(size, spare => child[choices[spare]] + siblings[spare - choices[spare]])
  for share, child_score in child.first_items(size) {
    // The scores are the best of those that give the child a smaller share.
    invariant no_division_beats(scores, child[..share], siblings)

    for siblings_share, siblings_score in siblings.first_items(size - share) {
      spare = share + siblings_share
      if child_score + siblings_score > scores[spare] {
        scores[spare] = child_score + siblings_score
        choices[spare] = u32(share)
      }
    }
  }

  Best { scores, choices }
}

// Chooses between lumping a child, and showing it while an earlier one that ties with it is lumped.
fn better_of(if_lumped: [Score], take if_shown: Best) -> Best {
  proved require if_shown.scores.size == if_shown.choices.size
  proved require every score in if_lumped { score >= 0 }
  claim result.scores.size == result.choices.size == max(if_lumped.size, if_shown.scores.size)
  claim keeps_or_lumps(if_shown.choices, result.choices, if_lumped.size)
  claim lumps_if_no_worse(if_lumped, if_shown, result)

  var best = if_shown
  best.scores.grow_to(if_lumped.size, 0)
  best.choices.grow_to(if_lumped.size, no_share)
  for spare, score in if_lumped {
    if score >= best.scores[spare] {
      best.scores[spare] = score
      best.choices[spare] = no_share
    }
  }

  best
}

// What a child gets of `spare` boxes, if it or a sibling before it is lumped. That's none if it's
// the lumped one itself.
fn Tie.share(self, spare: Int) -> u32? {
  proved require if self is :tied(shares) { 0 <= spare < shares.size }

  :tied(shares) = self else return none
  if shares[spare] == no_share { none } else { shares[spare] }
}

// The most boxes that there's a plan for: the budget, or the part's number of nodes if that's less.
internal fn Search.largest(self) -> Int { @scores.size }

// Returns the best plan for exactly `size` boxes.
internal fn Search.plan(self, tree: Tree, size: Int) -> Plan {
  proved require @is_of(tree) and 1 <= size <= @largest()
  claim result.is_of(tree) and result.part == @part
  claim result.size(tree) == size

  var plan = Plan.new(@part)
  proof plan.starting(tree)
  @split(tree, edit plan, size - 1)
  plan
}

// Shares `max_spare` more boxes among these parts, which have one each in the plan, in the way that
// scores best. It spends fewer if the parts run out of nodes.
internal fn spend_boxes(tree: Tree, edit plan: Plan, parts: [Part], max_spare: Int) {
  proved require plan.is_of(tree) and 0 <= max_spare < max_boxes
  proved require plan.has_boxes_for(tree, parts) and weight_in(parts) <= Int.max_value()
  claim plan.is_of(tree) and plan.only_splits(tree, old plan, parts.map(part => part.node))
  claim plan.size(tree) == (old plan).size(tree) + min(max_spare, room_in(tree, parts))

  // There's nothing to choose then, and a search would take nodes × budget.
  if can_show_all(tree, parts, max_spare) { return plan.show_all(tree, parts) }

  prove every part in parts { part.weight >= 0 } by { part.weighs(tree) }

  // The parts share the spare boxes just as siblings do.
  var searches = List<Search>(), shares = List<List<u32>>(), scores: List<Score> = [0]
  for at, part in parts {
    invariant searches.size == at and are_searches_of(tree, parts, searches, shares)
    invariant scores.size == all_shown_counts(shares, at)
    invariant are_bounded(scores, max_score(weight_in(parts[..at])))
    invariant 1 <= scores.size == 1 + min(max_spare, room_in(tree, parts[..at]))

    proof part.counts(tree)
    proof scores_fit(weight_in(parts[..at]), part.weight)
    search = Search.new(tree, part, max_spare + 1)
    best = share_out(scores, search.scores, max_spare)
    searches.push(search)
    shares.push(best.choices)
    scores = best.scores
  }

  var left = scores.size - 1
  for at, search in reverse searches {
    invariant 0 <= left < all_shown_counts(shares, at)
    invariant plan.is_of(tree) and plan.has_boxes_for(tree, parts[..at])
    invariant plan.size(tree) + left == (old plan).size(tree) + scores.size - 1

    spec before = plan
    share = Int(shares[at][left])
    search.split(tree, edit plan, share)
    proof splitting_the_last(tree, old plan, before, plan, parts, at)
    left -= share
  }
}

// Splits the box that a plan has for this search's part, in the best way that adds `extra` more.
fn Search.split(self, tree: Tree, edit plan: Plan, extra: Int) {
  proved require @is_of(tree) and 0 <= extra < @largest()
  proved require plan.is_of(tree) and plan.has_box_for(tree, @part)
  claim plan.is_of(tree) and plan.only_splits(tree, old plan, [@part.node])
  claim plan.size(tree) == (old plan).size(tree) + extra

  var pending: List<(Int, Int)> = [(0, extra)], shares = List<Int>()
  while pending.pop() is some((index, spare)) {
    invariant plan.is_of(tree) and plan.only_splits(tree, old plan, [@part.node])
    invariant @are_pending(tree, old plan, plan, pending)
    invariant plan.size(tree) + steps_left(pending) - pending.size == (old plan).size(tree) + extra
    decreases steps_left(pending) + pending.count(entry => entry.0 == 0)

    if spare == 0 { continue }
    branch = @branches[index]
    part = part_at(tree, @part, index, branch.id)
    spec before = plan
    spec others = pending
    prove lists_children_at(tree, @branches, index)
    opening = branch.divide(tree, part, spare, edit shares)
    spec made = opening
    plan.opened[part.node] = opening
    for at, share in shares {
      invariant steps_left(pending) == steps_left(others) + at + shares[..at].sum()
      invariant pending.count(entry => entry.0 == 0) == others.count(entry => entry.0 == 0)
      invariant adds_children(others, branch.children_from, shares[..at], pending)

      pending.push((branch.children_from + at, share))
    }

    prove steps_left(others) >= 0
    proof plan.splitting_one(tree, before, part, made)
    proof @handing_down(tree, old plan, before, plan, others, index, spare, made, shares, pending)
  }
}

// Follows a branch's choices for `spare` boxes, and returns which children are lumped. It fills
// `shares` with the spare boxes that each of the first children gets, which is 0 if it's lumped.
fn Branch.divide(self, tree: Tree, part: Part, spare: Int, edit shares: List<Int>) -> Opening {
  proved require @choices.can_be_followed(tree, part, @max_spare) and @max_spare < max_boxes
  proved require 1 <= spare < @choices.costs.size
  claim is_division(tree, part, spare, result, shares)
  claim shares.size <= @choices.shares.size and fit_children(tree, part, @max_spare, shares)

  proof part.listing_children(tree)
  cost = Int(@choices.costs[spare])
  width = cost + 1 - part.own_boxes()
  has_others = width < part.child_count(tree)
  shares.clear()
  shares.grow_to(width, 0)

  var left = spare - cost, opening = Opening.all_shown
  for at in reverse 0..width {
    invariant shares.size == width and shares.sum() + left == spare - cost
    invariant if has_others and opening is :all_shown {
      0 <= left < one_lumped_counts(@choices.shares, @choices.ties, at)
        and tree.branch_weights[part.children(tree)[at - 1]]
          == tree.branch_weights[part.children(tree)[width - 1]]
    } else {
      0 <= left < all_shown_counts(@choices.shares, at)
    }

    invariant if opening is :lumping(_) {
      part.allows(tree, opening)
        and width_of(tree, part.node, opening) - part.skipped() == width
        and every other in 0..width {
          (other >= at and shares[other] == 0)
            or part.shows_child(tree, opening, part.children(tree)[other])
        }
    }

    // Until the group's heaviest member is found, any of these children may be that one.
    chosen = if has_others and opening is :all_shown {
      @choices.ties[at].share(left)
    } else {
      some(@choices.shares[at][left])
    }

    if chosen is some(share) {
      shares[at] = share
      left -= share
    } else {
      opening = :lumping(part.cut(tree, at, width))
    }
  }

  opening
}
