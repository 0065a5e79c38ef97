// The spec's rules, written the slow and obvious way. They read only the caller's own list of nodes
// and the summaries, and share no code with the package.

import ./summary_tree { Contents, Node, Summary, SummaryBox }
import ./test/reference

fn children_of(nodes: [Node], id: Int) -> List<Int> {
  List.filled_by(nodes.size, child => child).filter(child => nodes[child].parent == id)
}

fn branch_of(nodes: [Node], id: Int) -> List<Int> {
  [id] + children_of(nodes, id).flat_map(child => branch_of(nodes, child))
}

fn weight_of(nodes: [Node], ids: [Int]) -> Int { ids.sum(id => nodes[id].weight) }

fn branch_weight(nodes: [Node], id: Int) -> Int { weight_of(nodes, branch_of(nodes, id)) }

fn is_never_lighter(nodes: [Node], shown: [Int], lumped: [Int]) -> Bool {
  shown.all(a => lumped.all(b => branch_weight(nodes, a) >= branch_weight(nodes, b)))
}

fn is_in_order(nodes: [Node], ids: [Int]) -> Bool {
  ids.map(id => (-branch_weight(nodes, id), id)).is_sorted()
}

fn root_of(nodes: [Node]) -> Int {
  nodes.find_where(node => node.parent is none) else panic("a tree has a root")
}

// The nodes that a box stands for, not counting those that are hidden below them.
pub fn tops_of(box: SummaryBox) -> List<Int> {
  match box.contents {
    :opened(id) | :folded(id) => [id]
    :others(others) => others.siblings()
  }
}

// A part of the tree is given by the nodes at its top.
pub fn nodes_in(nodes: [Node], part: [Int]) -> List<Int> {
  part.flat_map(id => branch_of(nodes, id))
}

pub fn expect_rules_hold(nodes: [Node], summary: Summary) {
  expect_rules_hold_in(nodes, [root_of(nodes)], summary)
}

pub fn expect_rules_hold_in(nodes: [Node], part: [Int], summary: Summary) {
  tops = summary.boxes.map(tops_of)
  var placed = List<Int>()
  for at, box in summary.boxes {
    is_open = box.contents is :opened(_)
    members = if is_open { tops[at] } else { nodes_in(nodes, tops[at]) }
    expect box.members().sorted() == members.sorted()
    expect box.weight == weight_of(nodes, members)
    placed.extend(members)

    // A box hangs from the one that has its nodes' parent.
    if box.parent is some(above) {
      expect above < at
      expect summary.boxes[above].contents is :opened(parent)
        and tops[at].all(id => nodes[id].parent == parent)
    } else {
      expect at == 0 or summary.boxes[at - 1].parent is none
      expect tops[at].all(id => part.has(id))
    }

    // Siblings are together, with the heaviest branch first and those that tie in order of id.
    if summary.boxes[..at].any(earlier => earlier.parent == box.parent) {
      expect summary.boxes[at - 1].parent == box.parent
      if box.contents is not :others(_) { expect is_in_order(nodes, tops[at - 1] + tops[at]) }
    }

    if box.contents is :opened(id) { expect not children_of(nodes, id).is_empty() }
    if box.contents is :others(others) {
      expect is_in_order(nodes, tops[at])
      expect tops[at].all(id => nodes[id].parent == others.parent)
      expect others.count == tops[at].size and others.count >= 2
      for other_at, other in summary.boxes {
        if other_at == at or other.parent != box.parent { continue }
        expect other.contents is not :others(_) and other_at < at
        expect is_never_lighter(nodes, tops[other_at], tops[at])
      }
    }
  }

  expect placed.sorted() == nodes_in(nodes, part).sorted()
  expect summary.boxes.sum(box => box.weight) == weight_of(nodes, nodes_in(nodes, part))
}

// All that counts when two boxes' contents are compared: their kind, a node, and any siblings.
fn shown_by(contents: Contents) -> (Text, Int, List<Int>) {
  match contents {
    :opened(id) => ("opened", id, [])
    :folded(id) => ("folded", id, [])
    :others(others) => ("others", others.parent, others.siblings())
  }
}

fn look_of(box: SummaryBox) -> (Int?, Int, (Text, Int, List<Int>)) {
  (box.parent, box.weight, shown_by(box.contents))
}

pub fn expect_equal_just_if_alike(first: Summary, second: Summary) {
  expect (first == second) == (first.boxes.map(look_of) == second.boxes.map(look_of))
  for a in first.boxes {
    for b in second.boxes {
      expect (a == b) == (look_of(a) == look_of(b))
      expect (a.contents == b.contents) == (shown_by(a.contents) == shown_by(b.contents))
    }
  }
}

// The nodes that a summary has to give boxes of their own, and those that it has to open.
data Kept { shown: List<Int> = [], opened: List<Int> = [] }

// Returns the box weights of every summary of a branch that the spec allows.
fn all_summaries(nodes: [Node], id: Int, kept: Kept) -> List<List<Int>> {
  folded: List<List<Int>> = [[branch_weight(nodes, id)]]
  children = children_of(nodes, id)
  if children.is_empty() { return folded }
  opened = all_divisions(nodes, children, kept).map(way => [nodes[id].weight] + way)
  if kept.opened.has(id) { opened } else { folded + opened }
}

// The same for some siblings' branches. It tries each subset of them as the others group.
fn all_divisions(nodes: [Node], siblings: [Int], kept: Kept = Kept {}) -> List<List<Int>> {
  var found = List<List<Int>>()
  for subset in 0..1 << siblings.size {
    var shown = List<Int>(), lumped = List<Int>()
    for at, id in siblings {
      if ((subset >> at) & 1) == 1 { lumped.push(id) } else { shown.push(id) }
    }

    if lumped.size == 1 or not is_never_lighter(nodes, shown, lumped) { continue }
    if lumped.any(id => kept.shown.has(id)) { continue }
    var ways: List<List<Int>> = [[]]
    if not lumped.is_empty() { ways[0].push(lumped.sum(id => branch_weight(nodes, id))) }
    for id in shown {
      branch_ways = all_summaries(nodes, id, kept)
      ways = ways.flat_map(way => branch_ways.map(branch_way => way + branch_way))
    }

    found.append(ways)
  }

  found
}

fn entropy_of(weights: [Int]) -> F64 {
  var bits = 0.0
  for weight in weights {
    share = F64(weight) / F64(weights.sum())
    if weight > 0 { bits -= share * share.ln() / F64(2).ln() }
  }

  bits
}

// The two sides add their terms in different orders, so their last digits can differ.
const rounding = 1e-12

// Returns the entropy of the best summary with one box, with two, and so on.
fn best_of_all(nodes: [Node], part: [Int]) -> List<F64> {
  var best = List.filled(nodes.size, -1.0)
  for weights in all_divisions(nodes, part) {
    best[weights.size - 1] = max(best[weights.size - 1], entropy_of(weights))
  }

  best
}

pub fn expect_entropies(summaries: [Summary], best: [F64]) {
  for summary in summaries {
    bits = entropy_of(summary.boxes.map(box => box.weight))
    expect (bits - best[summary.boxes.size - 1]).abs() < rounding
    expect (bits - summary.entropy()).abs() < rounding
  }
}

// This also checks the reference, which larger trees are compared with.
pub fn expect_best(nodes: [Node], summaries: [Summary]) {
  best = best_of_all(nodes, [root_of(nodes)])
  expect_entropies(summaries, best)

  referenced = reference.best_entropies(nodes, summaries.size)
  expect referenced.size == summaries.size
  for at, bits in referenced { expect (bits - best[at]).abs() < rounding }
}

pub fn expect_zoomed(nodes: [Node], box: SummaryBox, budget: Int, found: [Summary]) {
  part = tops_of(box)
  expect found.size == min(budget, nodes_in(nodes, part).size)
  for at, summary in found {
    expect summary.boxes.size == at + 1
    expect_rules_hold_in(nodes, part, summary)
  }

  expect_entropies(found, best_of_all(nodes, part))
}

// What each box outside a part holds and weighs, in their order.
fn outside(nodes: [Node], part: [Int], summary: Summary) -> List<(Int, (Text, Int, List<Int>))> {
  inside = nodes_in(nodes, part)
  summary.boxes
    .filter(box => tops_of(box).any(id => not inside.has(id)))
    .map(box => (box.weight, shown_by(box.contents)))
}

pub fn expect_folded(nodes: [Node], before: Summary, position: Int, after: Summary) {
  if before.boxes[position].contents is :opened(id) {
    expect after.boxes[position].contents == :folded(id)
    expect outside(nodes, [id], after) == outside(nodes, [id], before)
  } else {
    expect after == before
  }
}

fn kept_by(summary: Summary) -> Kept {
  var kept = Kept {}
  for box in summary.boxes {
    if box.contents is :opened(id) | :folded(id) { kept.shown.push(id) }
    if box.contents is :opened(id) { kept.opened.push(id) }
  }

  kept
}

pub fn expect_only_split(
  nodes: [Node],
  before: Summary,
  position: Int,
  budget: Int,
  after: Summary,
) {
  part = tops_of(before.boxes[position])
  untouched = outside(nodes, part, before)
  expect outside(nodes, part, after) == untouched
  expect after.boxes.size == min(budget, untouched.size + nodes_in(nodes, part).size)
  if after.boxes.size == before.boxes.size { expect after == before }

  (was, now) = (kept_by(before), kept_by(after))
  expect was.shown.all(id => now.shown.has(id)) and was.opened.all(id => now.opened.has(id))
}

// Returns the box weights of every allowed expansion that has `size` boxes.
fn all_expansions(nodes: [Node], before: Summary, position: Int, size: Int) -> List<List<Int>> {
  part = tops_of(before.boxes[position])
  untouched = outside(nodes, part, before).map(((weight, _)) => weight)
  all_divisions(nodes, part, kept_by(before))
    .map(way => untouched + way)
    .filter(weights => weights.size == size)
}

pub fn expect_best_expansion(nodes: [Node], before: Summary, position: Int, after: Summary) {
  best = all_expansions(nodes, before, position, after.boxes.size)
    .map(weights => entropy_of(weights))
    .max_by(bits => bits)
  expect best is some(bits) and (after.entropy() - bits).abs() < rounding
}

// A node and all that are above it.
fn way_to(nodes: [Node], id: Int) -> List<Int> {
  List.filled_by(nodes.size, top => top).filter(top => branch_of(nodes, top).has(id))
}

pub fn expect_revealed(nodes: [Node], before: Summary, id: Int, after: Summary, position: Int) {
  (was, now) = (kept_by(before), kept_by(after))
  if was.shown.has(id) {
    expect after == before
    expect after.boxes[position].contents is :opened(own) | :folded(own) and own == id
  } else {
    expect after.boxes[position].contents == :folded(id)
  }

  expect was.shown.all(shown => now.shown.has(shown))
  expect now.opened.sorted()
    == now.shown.filter(top => was.opened.has(top) or is_above(nodes, top, id)).sorted()
  for old_box in before.boxes {
    if old_box.members().has(id) { continue }
    expect after.boxes.any(box => box.contents == old_box.contents and box.weight == old_box.weight)
  }
}

fn is_above(nodes: [Node], top: Int, id: Int) -> Bool {
  top != id and branch_of(nodes, top).has(id)
}

// Every other allowed summary that shows the node has more boxes.
pub fn expect_fewest_boxes(nodes: [Node], part: [Int], before: Summary, id: Int, after: Summary) {
  was = kept_by(before)
  kept = Kept {
    shown: was.shown + way_to(nodes, id),
    opened: was.opened + way_to(nodes, id).filter(top => top != id),
  }

  smallest = all_divisions(nodes, part, kept).filter(weights => weights.size <= after.boxes.size)
  expect smallest.map(weights => weights.sorted()) == [after.boxes.map(box => box.weight).sorted()]
}

// Returns weight × log2(weight), in units of 2^-50. It uses no floats: each squaring of a number
// from 1 to 2 gives the next binary digit of its logarithm.
fn weight_bits(weight: Int) -> i128 {
  if weight == 0 { return 0 }
  one = i128(1) << 120
  whole = weight.to_radix(2, 1).size - 1
  var log = i128(whole), rest = i128(weight) << (120 - whole)
  for _ in 0..112 {
    rest = rest.mul_div(rest, one, :floor) else panic("it's less than 4")
    log *= 2
    if rest >= 2 * one {
      rest /= 2
      log += 1
    }
  }

  log.mul_div(weight, i128(1) << 62, :floor) else panic("it's less than 2^119")
}

expect weight_bits(8) == i128(24) << 50
expect weight_bits(1_000_000_000_000_000_000) >> 50 == 59_794_705_707_972_522_261

// How unevenly these boxes divide their weight. The total weight times the entropy is
// `weight_bits` of the total, less this.
fn unevenness(weights: [Int], edit known: Map<Int, i128>) -> i128 {
  var sum = i128(0)
  for weight in weights {
    sum += known.get_or_insert_by(weight, () => weight_bits(weight))
  }

  sum
}

// `expect_best` overlooks a mistake that's small beside the tree's total. This doesn't: halving a
// box that weighs 2 gains two million times what it allows, however heavy the rest is.
pub fn expect_exactly_best(nodes: [Node], summaries: [Summary]) {
  expect_exactly_best_in(nodes, [root_of(nodes)], summaries)
}

pub fn expect_exactly_best_in(nodes: [Node], part: [Int], summaries: [Summary]) {
  var known = Map<Int, i128>()
  for weights in all_divisions(nodes, part) {
    found = summaries[weights.size - 1].boxes.map(box => box.weight)
    expect unevenness(found, edit known) - unevenness(weights, edit known) < 1 << 30
  }
}

pub fn expect_exactly_best_expansion(
  nodes: [Node],
  before: Summary,
  position: Int,
  after: Summary,
) {
  var known = Map<Int, i128>()
  found = unevenness(after.boxes.map(box => box.weight), edit known)
  for weights in all_expansions(nodes, before, position, after.boxes.size) {
    expect found - unevenness(weights, edit known) < 1 << 30
  }
}

// What splitting one box into these adds to the entropy, in bits times weight.
pub fn exact_gain(weights: [Int]) -> F64 {
  var known = Map<Int, i128>()
  F64(weight_bits(weights.sum()) - unevenness(weights, edit known)).ldexp(-50)
}

// This only rounds at the end, so it's as accurate for many boxes as for few.
pub fn exact_entropy(weights: [Int]) -> F64 {
  total = weights.sum()
  if total == 0 { return 0.0 }
  exact_gain(weights) / F64(total)
}
