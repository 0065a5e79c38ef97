// Runs the package on large trees, checks the results, and prints how long the calls took. `main`
// lists what's checked.

import summary_tree {
  Budget, ExploreError, RevealError, Summary, SummaryBox, Tree, best_summary, best_zoom, expand,
  fold, reveal_node, summarize, zoom,
}
import ./large_trees { Pattern, million_siblings, nodes_of, unit_tree }
import ./reference

fn main() {
  // The answers are right, for each pattern of tree.
  for pattern in Pattern.all {
    check_summaries(pattern, 50_000, 20)
    check_summaries(pattern, 50_000, 1000)
    check_summaries(pattern, 1_000_000, 100)
    check_zooms_and_expansion(pattern, 50_000)
    check_reveals(pattern, 50_000)
  }

  // No call goes through all that a box hides.
  time_summarizing_siblings()
  time_clicking_siblings()
  time_revealing_siblings()
  time_revealing_ties()
  time_clicking_after_many_reveals()
  time_revealing_a_chain()

  // Showing a whole part takes time in step with its boxes.
  for pattern in Pattern.all { time_showing_each_part(pattern, 50_000) }
  time_showing_a_tree("a chain", unit_tree(20_000, id => id - 1))
  time_showing_a_tree("children of one leaf each", unit_tree(50_001, id => max(id - 25_000, 0)))
  time_showing_large_parts()
}

// Compares the summary of each size with the reference.
fn check_summaries(pattern: Pattern, size: Int, budget: Budget) {
  nodes = nodes_of(pattern, size)
  (tree, tree_time) = timed(() => Tree.new(nodes))
  (summaries, took) = timed(() => summarize(tree, budget))
  times = "tree {tree_time}, summaries {took}"
  Console.print("{pattern.name}, {size.with_commas()} nodes, budget {budget}: {times}")

  check(summaries.size == budget, "there's a summary of each size")
  total = nodes.sum(node => node.weight)
  best = reference.best_entropies(nodes, budget)
  var previous_bits = 0.0
  for at, summary in summaries {
    check(summary.boxes.size == at + 1, "each summary has its size")
    check(summary.boxes.sum(box => box.weight) == total, "the weights add up")
    check((summary.entropy() - best[at]).abs() < 1e-12, "each summary is the best of its size")
    check(summary.entropy() >= previous_bits - 1e-12, "another box never loses entropy")
    previous_bits = summary.entropy()
  }

  check_members(tree, summaries[budget - 1])
}

// Zooms on each box of a twenty-box summary, and expands its root to forty.
fn check_zooms_and_expansion(pattern: Pattern, size: Int) {
  nodes = nodes_of(pattern, size)
  tree = Tree.new(nodes)
  summary = best_summary(tree, 20)
  var slowest = 0s
  for box in summary.boxes {
    (zoomed, took) = timed(() => zoom(box, 20))
    slowest = max(slowest, took)

    best = reference.best_entropies_of(nodes, zoomed[0].boxes[0].members(), 20)
    check(zoomed.size == best.size, "there's a zoom of each size")
    for at, bits in best {
      check((zoomed[at].entropy() - bits).abs() < 1e-12, "each zoom is the best of its size")
    }
  }

  (expanded, expansion_time) = timed(() => expand(summary, 0, 40))
  times = "slowest zoom {slowest}, expansion {expansion_time}"
  Console.print("{pattern.name}, {size.with_commas()} nodes: {times}")

  bits = reference.best_after_splitting(nodes, summary.boxes.map(box => box.members()), 40)
  check((expanded.entropy() - bits).abs() < 1e-12, "an expansion is the best of its size")
  check_members(tree, expanded)
}

// Reveals a hundred nodes from all over a tree, each in its twenty-box summary.
fn check_reveals(pattern: Pattern, size: Int) {
  tree = Tree.new(nodes_of(pattern, size))
  summary = best_summary(tree, 20)
  var slowest = 0s, largest = summary
  for id in 0..size by size / 100 {
    ((revealed, position), took) = timed(() => reveal_node(summary, id))
    slowest = max(slowest, took)

    check(
      revealed.boxes[position].contents is :opened(own) | :folded(own) and own == id,
      "the node is at its position",
    )
    if revealed.boxes.size > largest.boxes.size { largest = revealed }
  }

  results = "slowest reveal {slowest}, most boxes {largest.boxes.size.with_commas()}"
  Console.print("{pattern.name}, {size.with_commas()} nodes: {results}")
  check_members(tree, largest)
}

// Nearly every summary here lumps about a million siblings, and none may copy them.
fn time_summarizing_siblings() {
  nodes = million_siblings()
  (tree, tree_time) = timed(() => Tree.new(nodes))
  Console.print("a million siblings, tree: {tree_time}")

  // It takes under a hundredth of the tree's time.
  summaries = quickly("a million siblings, budget 100", tree_time, () => summarize(tree, 100))
  check(summaries.size == 100, "there's a summary of each size")
  check(summaries == summarize(Tree.new(nodes), 100), "like trees give equal summaries")

  // The root and the group take two of the hundred boxes.
  check_lumps_the_lightest(summaries[99].boxes[99], 1_000_000 - 98)
}

// A twenty-box summary of the million siblings shows the heaviest eighteen, and lumps these.
const lumped_at_first = 1_000_000 - 18

fn million_siblings_summary() -> Summary { best_summary(Tree.new(million_siblings()), 20) }

fn time_clicking_siblings() {
  first = million_siblings_summary()
  zoomed = click_quickly("zooms", first, (summary, _) => zoom(summary.boxes[19], 20)[19])
  check(zoomed.boxes.size == 20, "a zoom has its size")

  // Each zoom takes nineteen more out of the group.
  lumped = lumped_at_first - 1000 * 19
  check_lumps_the_lightest(zoomed.boxes[19], lumped)
  for at, box in zoomed.boxes[..19] {
    check(box.contents == :folded(lumped + 19 - at), "the heaviest leaves that are left are shown")
  }

  reopened = click_quickly("folds, each expanded twice", first, (summary, _) => {
    expand(expand(fold(summary, 0), 0, 10), 9, 20)
  })

  check(reopened == million_siblings_summary(), "expanding brings back what was folded")
}

fn time_revealing_siblings() {
  summary = million_siblings_summary()
  check(summary.boxes[18].contents == :folded(lumped_at_first + 1), "the heaviest leaves are shown")
  (revealed, position) = reveal_quickly("a million siblings", 1000, summary, lumped_at_first)
  check(revealed.boxes.size == 21 and position == 19, "a reveal adds one box")
  check_lumps_the_lightest(revealed.boxes[20], lumped_at_first - 1)

  // Nor may a reveal go through the siblings that are outside the part, to find a node or refuse
  // it.
  (opened, _) = reveal_node(summary, 500_001)
  lighter_half = best_zoom(opened.boxes[500_001], 1)
  _ = reveal_quickly("the lighter half of those", 1000, lighter_half, 500_000)
  (refusals, took) = timed(() => count_refusals(lighter_half, 500_001, 501_000))
  check(refusals == 1000, "a node outside the part is refused")
  check(took < click_limit, "a thousand refusals take well under a second")
}

// How many of the ids from `first` to `last` are refused as outside the part.
fn count_refusals(summary: Summary, first: Int, last: Int) -> Int {
  var refusals = 0
  for id in first..=last {
    _ = reveal_node(summary, id) catch RevealError.outside_part(_) { refusals += 1 }
  }

  refusals
}

fn million_ties_summary(budget: Budget) -> Summary {
  best_summary(unit_tree(1_000_001, _ => 0), budget)
}

fn time_revealing_ties() {
  (revealed, _) = reveal_quickly("a million siblings that tie", 1000, million_ties_summary(1), 2)
  check(revealed.boxes.size == 3, "the later siblings stay lumped")

  first = million_ties_summary(20)
  (last, _) = reveal_quickly("the last of those", 1000, first, 1_000_000)
  check(last.boxes.size == 21, "the earlier siblings stay lumped")

  // These return half a million boxes in all, and take about 0.15 s.
  scattered = click_quickly(
    "reveals among ties",
    first,
    (summary, step) => reveal_node(summary, 1000 * (step + 1)).0,
    limit: 700ms,
  )

  check(scattered.boxes.size == 20 + 1000, "each reveal adds one box")
  _ = click_quickly("zooms on the ties that are left", scattered, (summary, _) => {
    best_zoom(last_box(summary), 20)
  })
}

// The siblings that were revealed before a zoom are outside its part, so no click may go through
// those either. There are a quarter of a million here.
fn time_clicking_after_many_reveals() {
  whole = million_ties_summary(2)
  (first, took) = timed(() => {
    var summary = whole
    for id in 4..=1_000_000 by 4 { summary = reveal_and_zoom(last_box(summary), id) }
    summary
  })

  Console.print("a million siblings, 250,000 reveals and zooms: {took}")
  last = click_quickly("more of those", first, (summary, step) => {
    reveal_and_zoom(last_box(expand(summary, 0, 10)), 999_998 - 4 * step)
  })

  // In each step, the expansion takes nine out of the group and the reveal takes one.
  lumped = 1_000_000 - 250_000 - 1000 * (9 + 1)
  check(last_box(last).weight == lumped, "a box weighs what it holds")
  check(last_box(last).members().size == lumped, "a box lists its nodes")
}

// Returns a zoom on the group that's left.
fn reveal_and_zoom(group: SummaryBox, id: Int) -> Summary {
  (revealed, _) = reveal_node(best_zoom(group, 1), id)
  best_zoom(last_box(revealed), 1)
}

fn last_box(summary: Summary) -> SummaryBox { summary.boxes[summary.boxes.size - 1] }

fn time_revealing_a_chain() {
  summary = best_summary(unit_tree(100_000, id => id - 1), 1)
  (revealed, position) = reveal_quickly("a chain of 100,000", 1, summary, 99_999)
  check(revealed.boxes.size == 100_000 and position == 99_999, "each node has a box")
  check(revealed.boxes[..position].all(box => box.contents is :opened(_)), "the rest are opened")
}

// Shows all of each box's part in every way, with a budget that just covers it and with the
// largest. Some of the parts are tiny, so this also catches a cost that grows with the rest of the
// tree.
fn time_showing_each_part(pattern: Pattern, size: Int) {
  tree = Tree.new(nodes_of(pattern, size))
  for budget in [size, Int.max_value()] {
    _ = show_quickly(pattern.name, size, () => best_summary(tree, budget))
  }

  (summary, _) = reveal_node(best_summary(tree, 12), 30)
  for position, box in summary.boxes {
    part_size = best_zoom(box, 1).boxes[0].members().size
    for budget in [part_size, Int.max_value()] {
      _ = show_quickly(pattern.name, part_size, () => best_zoom(box, budget))
    }

    expanded_size = fold(summary, position).boxes.size - 1 + part_size
    for budget in [expanded_size, Int.max_value()] {
      _ = show_quickly(pattern.name, expanded_size, () => expand(summary, position, budget))
    }
  }
}

fn time_showing_a_tree(title: Str, tree: Tree) {
  size = tree.nodes.size
  summary = best_summary(tree, 20)
  expanded = show_quickly(title, size, () => expand(summary, 0, Int.max_value()))
  best = show_quickly(title, size, () => best_summary(tree, size))
  check(expanded == best, "there's only one way to show everything")
  check_members(tree, best)
}

fn time_showing_large_parts() {
  size = 500_000
  tree = unit_tree(size, id => (id - 1) / 10)

  // Node 1 has five full levels below it, and the group has all the rest but the root.
  in_node = 1 + 10 + 100 + 1000 + 10_000 + 100_000
  in_group = size - 1 - in_node
  (summary, _) = reveal_node(best_summary(tree, 1), 1)
  check(summary.boxes.map(box => box.weight) == [1, in_node, in_group], "a reveal adds two boxes")

  // Expanding one of the three boxes leaves the other two.
  _ = show_quickly("expanding the root", size, () => expand(summary, 0, size))
  _ = show_quickly("expanding a group", in_group + 2, () => expand(summary, 2, size))
  _ = show_quickly("expanding a node", in_node + 2, () => expand(summary, 1, in_node + 2))
  _ = show_quickly("a zoom", in_node, () => best_zoom(summary.boxes[1], in_node))
}

fn check(holds: Bool, rule: Str) {
  if not holds { panic("broken: {rule}") }
}

fn check_members(tree: Tree, summary: Summary) {
  var times_placed = List.filled(tree.nodes.size, 0)
  for box in summary.boxes {
    members = box.members()
    check(box.weight == members.sum(id => tree.nodes[id].weight), "a box weighs what it holds")
    for id in members { times_placed[id] += 1 }
  }

  check(times_placed.all(times => times == 1), "each node is in one box")
}

// The lightest `count` of the million siblings have the ids and the weights 1, 2, … `count`.
fn check_lumps_the_lightest(group: SummaryBox, count: Int) {
  lumped = List.filled_by(count, at => count - at)
  check(group.weight == count * (count + 1) / 2, "a box weighs what it holds")
  check(group.members() == lumped, "a box lists its nodes")
  check(
    group.contents is :others(others) and others.count == count and others.siblings() == lumped,
    "a group lists its siblings",
  )
}

// A thousand clicks that go through none of the hidden siblings take a few hundredths of a second.
const click_limit = 300ms

// Makes a thousand clicks, each on the last one's result.
fn click_quickly(
  title: Str,
  first: Summary,
  click: fn(Summary, Int) -> Summary fails ExploreError | RevealError,
  limit: Duration = click_limit,
) -> Summary {
  quickly("a million siblings, 1,000 {title}", limit, () => {
    var summary = first
    for step in 0..1000 { summary = click(summary, step) }
    summary
  })
}

// Reveals a node many times from the same summary.
fn reveal_quickly(title: Str, times: Int, summary: Summary, id: Int) -> (Summary, Int) {
  count = times.with_noun("reveal", "reveals")
  (revealed, position) = quickly("{title}, {count}", click_limit, () => {
    var last = (summary, 0)
    for _ in 0..times { last = reveal_node(summary, id) }
    last
  })

  check(revealed.boxes[position].contents == :folded(id), "the node is at its position")
  (revealed, position)
}

// Times a call whose budget lets every node of its part have a box. It takes well under a
// microsecond for each. There are hundreds of these calls, so their times aren't printed.
fn show_quickly(title: Str, size: Int, call: fn() -> Summary fails ExploreError) -> Summary {
  (summary, _) = within_limit("{title}, {size.with_commas()} boxes", 1ms + 4us * size, call)
  check(summary.boxes.size == size, "{title} gives {size} boxes")
  summary
}

fn quickly<T: Owned, E>(title: Str, limit: Duration, work: fn() -> T fails E) -> T fails E {
  (outcome, took) = within_limit(title, limit, work)
  Console.print("{title}: {took}")
  outcome
}

// Checks that some work takes less than the limit. It gets five tries, to allow for a busy machine.
fn within_limit<T: Owned, E>(title: Str, limit: Duration, work: fn() -> T fails E) -> (T, Duration)
    fails E {
  for _ in 0..5 {
    (outcome, took) = timed(work)
    if took < limit { return (outcome, took) }
    Console.print("{title}: {took}, which is too slow")
  }

  panic("broken: {title} takes less than {limit}")
}

fn timed<T: Owned, E>(work: fn() -> T fails E) -> (T, Duration) fails E {
  start = Clock.monotonic()
  outcome = work()
  (outcome, Clock.monotonic() - start)
}
