// Summarizes large trees of awkward shapes, checks the results, and prints how long each took.

import summary_tree { Budget, ExploreError, RevealError, Summary, SummaryBox, Tree }
import ./large_trees { Pattern, million_siblings, nodes_of, unit_tree }
import ./reference

fn check(holds: Bool, rule: Str) {
  if not holds { panic("broken: {rule}") }
}

fn check_members(tree: Tree, summary: Summary) {
  var times_placed = List.filled(tree.nodes.size, 0)
  for box in summary.boxes {
    members = box.members()
    check(box.weight == members.sum(id => tree.nodes[id].weight), "a box weighs what it holds")
    for id in members { times_placed[id] += 1 }
  }

  check(times_placed.all(times => times == 1), "each node is in one box")
}

fn run(pattern: Pattern, size: Int, budget: Budget) {
  nodes = nodes_of(pattern, size)
  start = Clock.monotonic()
  tree = Tree.new(nodes)
  built = Clock.monotonic()
  summaries = summary_tree.summarize(tree, budget)
  times = "tree {built - start}, summaries {Clock.monotonic() - built}"
  Console.print("{pattern.name}, {size.with_commas()} nodes, budget {budget}: {times}")

  check(summaries.size == budget, "there's a summary of each size")
  total = nodes.sum(node => node.weight)
  best = reference.best_entropies(nodes, budget)
  var previous_bits = 0.0
  for at, summary in summaries {
    check(summary.boxes.size == at + 1, "each summary has its size")
    check(summary.boxes.sum(box => box.weight) == total, "the weights add up")
    check((summary.entropy() - best[at]).abs() < 1e-12, "each summary is the best of its size")
    check(summary.entropy() >= previous_bits - 1e-12, "another box never loses entropy")
    previous_bits = summary.entropy()
  }

  check_members(tree, summaries[budget - 1])
}

// Zooms on each box of a twenty-box summary, and expands its root to forty.
fn run_clicks(pattern: Pattern, size: Int) {
  nodes = nodes_of(pattern, size)
  tree = Tree.new(nodes)
  summary = summary_tree.best_summary(tree, 20)
  var slowest = 0s
  for box in summary.boxes {
    start = Clock.monotonic()
    zoomed = summary_tree.zoom(box, 20)
    slowest = max(slowest, Clock.monotonic() - start)

    best = reference.best_entropies_of(nodes, zoomed[0].boxes[0].members(), 20)
    check(zoomed.size == best.size, "there's a zoom of each size")
    for at, bits in best {
      check((zoomed[at].entropy() - bits).abs() < 1e-12, "each zoom is the best of its size")
    }
  }

  start = Clock.monotonic()
  expanded = summary_tree.expand(summary, 0, 40)
  times = "slowest zoom {slowest}, expansion {Clock.monotonic() - start}"
  Console.print("{pattern.name}, {size.with_commas()} nodes: {times}")

  bits = reference.best_after_splitting(nodes, summary.boxes.map(box => box.members()), 40)
  check((expanded.entropy() - bits).abs() < 1e-12, "an expansion is the best of its size")
  check_members(tree, expanded)
}

// Nearly every summary here lumps about a million siblings, and none may copy them.
fn run_million_siblings() {
  nodes = million_siblings()
  start = Clock.monotonic()
  tree = Tree.new(nodes)
  tree_time = Clock.monotonic() - start

  // It takes under a hundredth of the tree's time. The best of five allows for a busy machine.
  var summaries = List<Summary>(), fastest = tree_time
  for _ in 0..5 {
    began = Clock.monotonic()
    summaries = summary_tree.summarize(tree, 100)
    fastest = min(fastest, Clock.monotonic() - began)
  }

  Console.print("a million siblings, budget 100: tree {tree_time}, summaries {fastest}")
  check(fastest < tree_time, "summarizing is quicker than making the tree")
  check(summaries.size == 100, "there's a summary of each size")
  box = summaries[99].boxes[99]
  lumped = List.filled_by(999_902, at => 999_902 - at)
  check(box.weight == 499_902_504_753, "a box weighs what it holds")
  check(box.members() == lumped, "a box lists its nodes")
  check(
    box.contents is :others(others) and others.siblings() == lumped,
    "a group lists its siblings",
  )
  check(
    summaries == summary_tree.summarize(Tree.new(nodes), 100),
    "like trees give equal summaries",
  )
}

fn million_siblings_summary() -> Summary {
  summary_tree.best_summary(Tree.new(million_siblings()), 20)
}

// Each step starts from the last one's result, and none may go through the siblings that are
// hidden. Most take a few hundredths of a second in all. The best of five allows for a busy
// machine.
fn repeat_quickly(
  title: Str,
  first: Summary,
  click: fn(Summary, Int) -> Summary fails ExploreError | RevealError,
  limit: Duration = 300ms,
) -> Summary {
  var summary = first, fastest = 1h
  for _ in 0..5 {
    start = Clock.monotonic()
    summary = first
    for step in 0..1000 { summary = click(summary, step) }
    fastest = min(fastest, Clock.monotonic() - start)
  }

  Console.print("a million siblings, 1,000 {title}: {fastest}")
  check(fastest < limit, "a thousand clicks take well under a second")
  summary
}

fn run_million_siblings_clicks() {
  first = million_siblings_summary()
  zoomed =
    repeat_quickly("zooms", first, (summary, _) => summary_tree.zoom(summary.boxes[19], 20)[19])
  check(zoomed.boxes.size == 20, "a zoom has its size")
  for at, box in zoomed.boxes[..19] {
    check(box.contents == :folded(981_001 - at), "the heaviest leaves that are left are shown")
  }

  group = zoomed.boxes[19]
  check(group.weight == 481_163_332_653, "a box weighs what it holds")
  check(group.contents is :others(others) and others.count == 980_982, "the rest are lumped")

  reopened = repeat_quickly("folds, each expanded twice", first, (summary, _) => {
    opened = summary_tree.expand(summary_tree.fold(summary, 0), 0, 10)
    summary_tree.expand(opened, 9, 20)
  })

  check(reopened == million_siblings_summary(), "expanding brings back what was folded")
}

// Reveals a node many times from the same summary. The best of five allows for a busy machine.
fn reveal_quickly(title: Str, times: Int, summary: Summary, id: Int) -> (Summary, Int) {
  var revealed = (summary, 0), fastest = 1h
  for _ in 0..5 {
    start = Clock.monotonic()
    for _ in 0..times { revealed = summary_tree.reveal_node(summary, id) }
    fastest = min(fastest, Clock.monotonic() - start)
  }

  Console.print("{title}, {times.with_noun("reveal", "reveals")}: {fastest}")
  check(fastest < 300ms, "the reveals take well under a second")
  check(revealed.0.boxes[revealed.1].contents == :folded(id), "the node is at its position")
  revealed
}

fn run_million_siblings_reveals() {
  summary = million_siblings_summary()
  check(summary.boxes[18].contents == :folded(999_983), "the heaviest leaves are shown")
  (revealed, position) = reveal_quickly("a million siblings", 1000, summary, 999_982)
  check(revealed.boxes.size == 21 and position == 19, "a reveal adds one box")
  group = revealed.boxes[20]
  check(group.weight == 499_981_500_171, "a box weighs what it holds")
  check(group.contents is :others(others) and others.count == 999_981, "the rest are lumped")

  // Nor may a reveal go through the siblings that are outside the part, to find a node or refuse
  // it.
  (opened, _) = summary_tree.reveal_node(summary, 500_001)
  lighter_half = summary_tree.best_zoom(opened.boxes[500_001], 1)
  _ = reveal_quickly("the lighter half of those", 1000, lighter_half, 500_000)
  start = Clock.monotonic()
  for id in 500_001..=501_000 {
    _ = summary_tree.reveal_node(lighter_half, id) catch RevealError.outside_part(_) { continue }
    panic("broken: a node outside the part is refused")
  }

  check(Clock.monotonic() - start < 300ms, "a thousand refusals take well under a second")
}

fn million_ties_summary(budget: Budget) -> Summary {
  summary_tree.best_summary(unit_tree(1_000_001, _ => 0), budget)
}

fn run_million_ties_reveals() {
  (revealed, _) = reveal_quickly("a million siblings that tie", 1000, million_ties_summary(1), 2)
  check(revealed.boxes.size == 3, "the later siblings stay lumped")

  first = million_ties_summary(20)
  (last, _) = reveal_quickly("the last of those", 1000, first, 1_000_000)
  check(last.boxes.size == 21, "the earlier siblings stay lumped")

  // These return half a million boxes in all, and take about 0.15 s.
  scattered = repeat_quickly(
    "reveals among ties",
    first,
    (summary, step) => summary_tree.reveal_node(summary, 1000 * (step + 1)).0,
    limit: 700ms,
  )

  check(scattered.boxes.size == 1020, "each reveal adds one box")
  _ = repeat_quickly("zooms on the ties that are left", scattered, (summary, _) => {
    summary_tree.best_zoom(last_box(summary), 20)
  })
}

// The siblings that were revealed before a zoom are outside its part, so no click may go through
// those either. There are a quarter of a million here.
fn run_clicks_after_many_reveals() {
  var first = million_ties_summary(2)
  start = Clock.monotonic()
  for id in 4..=1_000_000 by 4 { first = reveal_and_zoom(last_box(first), id) }
  Console.print("a million siblings, 250,000 reveals and zooms: {Clock.monotonic() - start}")

  last = repeat_quickly("more of those", first, (summary, step) => {
    reveal_and_zoom(last_box(summary_tree.expand(summary, 0, 10)), 999_998 - 4 * step)
  })

  check(last_box(last).weight == 740_000, "a box weighs what it holds")
  check(last_box(last).members().size == 740_000, "a box lists its nodes")
}

// Returns a zoom on the group that's left.
fn reveal_and_zoom(group: SummaryBox, id: Int) -> Summary {
  (revealed, _) = summary_tree.reveal_node(summary_tree.best_zoom(group, 1), id)
  summary_tree.best_zoom(last_box(revealed), 1)
}

fn last_box(summary: Summary) -> SummaryBox { summary.boxes[summary.boxes.size - 1] }

fn run_chain_reveal() {
  summary = summary_tree.best_summary(unit_tree(100_000, id => id - 1), 1)
  (revealed, position) = reveal_quickly("a chain of 100,000", 1, summary, 99_999)
  check(revealed.boxes.size == 100_000 and position == 99_999, "each node has a box")
  check(revealed.boxes[..position].all(box => box.contents is :opened(_)), "the rest are opened")
}

// Reveals a hundred nodes from all over a tree, each in its twenty-box summary.
fn run_reveals(pattern: Pattern, size: Int) {
  tree = Tree.new(nodes_of(pattern, size))
  summary = summary_tree.best_summary(tree, 20)
  var slowest = 0s, largest = summary
  for id in 0..size by size / 100 {
    start = Clock.monotonic()
    (revealed, position) = summary_tree.reveal_node(summary, id)
    slowest = max(slowest, Clock.monotonic() - start)

    check(
      revealed.boxes[position].contents is :opened(own) | :folded(own) and own == id,
      "the node is at its position",
    )
    if revealed.boxes.size > largest.boxes.size { largest = revealed }
  }

  results = "slowest reveal {slowest}, most boxes {largest.boxes.size.with_commas()}"
  Console.print("{pattern.name}, {size.with_commas()} nodes: {results}")
  check_members(tree, largest)
}

// Times a call whose budget lets every node of its part have a box. It takes well under a
// microsecond for each. The best of five allows for a busy machine.
fn show_quickly(title: Str, size: Int, call: fn() -> Summary fails ExploreError) -> Summary {
  limit = 1ms + 4us * size
  for _ in 0..5 {
    start = Clock.monotonic()
    summary = call()
    took = Clock.monotonic() - start
    check(summary.boxes.size == size, "{title} gives {size} boxes")
    if took < limit { return summary }
    Console.print("{title}, {size.with_commas()} boxes: {took}")
  }

  panic("broken: showing everything takes time in step with the boxes")
}

fn run_expand_all(title: Str, tree: Tree) {
  size = tree.nodes.size
  summary = summary_tree.best_summary(tree, 20)
  expanded = show_quickly(title, size, () => summary_tree.expand(summary, 0, Int.max_value()))
  best = show_quickly(title, size, () => summary_tree.best_summary(tree, size))
  check(expanded == best, "there's only one way to show everything")
  check_members(tree, best)
}

fn run_showing_everything() {
  run_expand_all("a chain", unit_tree(20_000, id => id - 1))
  run_expand_all("children of one leaf each", unit_tree(50_001, id => max(id - 25_000, 0)))

  tree = unit_tree(500_000, id => (id - 1) / 10)
  (summary, _) = summary_tree.reveal_node(summary_tree.best_summary(tree, 1), 1)
  check(summary.boxes.map(box => box.weight) == [1, 111_111, 388_888], "a reveal adds two boxes")
  _ = show_quickly("expanding the root", 500_000, () => summary_tree.expand(summary, 0, 500_000))
  _ = show_quickly("expanding a group", 388_890, () => summary_tree.expand(summary, 2, 500_000))
  _ = show_quickly("expanding a node", 111_113, () => summary_tree.expand(summary, 1, 111_113))
  _ = show_quickly("a zoom", 111_111, () => summary_tree.best_zoom(summary.boxes[1], 111_111))
}

// Shows all of each box's part in every way, with a budget that just covers it and with the
// largest. Some of the parts are tiny, so this also catches a cost that grows with the rest of the
// tree.
fn run_whole_parts(pattern: Pattern, size: Int) {
  tree = Tree.new(nodes_of(pattern, size))
  for budget in [size, Int.max_value()] {
    _ = show_quickly(pattern.name, size, () => summary_tree.best_summary(tree, budget))
  }

  (summary, _) = summary_tree.reveal_node(summary_tree.best_summary(tree, 12), 30)
  for position, box in summary.boxes {
    part_size = summary_tree.best_zoom(box, 1).boxes[0].members().size
    for budget in [part_size, Int.max_value()] {
      _ = show_quickly(pattern.name, part_size, () => summary_tree.best_zoom(box, budget))
    }

    expanded_size = summary_tree.fold(summary, position).boxes.size - 1 + part_size
    for budget in [expanded_size, Int.max_value()] {
      _ = show_quickly(
        pattern.name,
        expanded_size,
        () => summary_tree.expand(summary, position, budget),
      )
    }
  }
}

fn main() {
  for pattern in Pattern.all { run_whole_parts(pattern, 50_000) }
  run_showing_everything()
  run_million_siblings()
  run_million_siblings_clicks()
  run_million_siblings_reveals()
  run_million_ties_reveals()
  run_clicks_after_many_reveals()
  run_chain_reveal()
  for pattern in Pattern.all {
    run(pattern, 50_000, 20)
    run(pattern, 50_000, 1000)
    run(pattern, 1_000_000, 100)
    run_clicks(pattern, 50_000)
    run_reveals(pattern, 50_000)
  }
}
