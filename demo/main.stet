// A program that uses the package. It condenses a town's spending to a few sizes of chart.

import summary_tree { Node, Summary, SummaryBox, Tree }

// Each path comes after its parent's here, though the package takes nodes in any order.
const spending: List<(Text, Int)> = [
  ("Town", 40),
  ("Town/Schools", 150),
  ("Town/Schools/Primary", 1900),
  ("Town/Schools/Secondary", 1700),
  ("Town/Schools/Meals", 300),
  ("Town/Schools/Buses", 250),
  ("Town/Safety", 60),
  ("Town/Safety/Police", 1300),
  ("Town/Safety/Fire", 900),
  ("Town/Pensions", 0),
  ("Town/Pensions/Payments", 2400),
  ("Town/Pensions/Fees", 20),
  ("Town/Roads", 30),
  ("Town/Roads/Repairs", 600),
  ("Town/Roads/Lighting", 120),
  ("Town/Parks", 110),
  ("Town/Library", 90),
  ("Town/Elections", 30),
]

fn spending_tree() -> Tree {
  var ids = Map<Text, Int>(), nodes = List<Node>()
  for (path, weight) in spending {
    (folder, name) = path.cut_last('/')
    ids[path] = nodes.size
    nodes.push(Node { parent: if name is none { none } else { ids[folder] }, weight })
  }

  Tree.new(nodes)
}

fn name_of(id: Int) -> Text {
  (folder, name) = spending[id].0.cut_last('/')
  name else folder
}

fn label(box: SummaryBox) -> Text {
  match box.contents {
    :opened(id) => "{name_of(id)} itself"
    :folded(id) => name_of(id)
    :others(others) => "{others.count} others"
  }
}

// Names the siblings in an others box.
fn caption(box: SummaryBox) -> Text {
  :others(others) = box.contents else return ""
  others.siblings().map(name_of).join(", ")
}

fn print_outline(summary: Summary, at: Int, depth: Int, highlighted: Int?) {
  decreases summary.boxes.size - at

  box = summary.boxes[at]
  marker = if highlighted == at { "> " } else { "  " }
  title = "  ".repeat(depth) + marker + label(box)
  bar = "#".repeat(box.weight * 50 / summary.boxes.sum(part => part.weight))
  amount = box.weight.with_commas()
  Console.print("{title.pad_end(20)} {amount.pad_start(6)} {bar} {caption(box)}".trim_end())
  for child in at + 1..summary.boxes.size {
    // allow(deep-input): a summary is no deeper than its tree, and the town's has three levels.
    if summary.boxes[child].parent == at { print_outline(summary, child, depth + 1, highlighted) }
  }
}

fn print_chart(title: Str, summary: Summary, highlighted: Int? = none) {
  Console.print("{title}{summary.boxes.size} boxes, {summary.entropy().to_fixed(2)} bits")
  for at, box in summary.boxes {
    // After a zoom on a group, several boxes may have no parent.
    if box.parent is none { print_outline(summary, at, 0, highlighted) }
  }
}

fn print_search(summary: Summary, name: Str) {
  id = spending.find_where(((path, _)) => path.ends_with("/{name}")) else panic("it's in the list")
  (revealed, position) = summary_tree.reveal_node(summary, id) catch reason {
    Console.print("Can't show {name}: {reason}")
    return
  }

  print_chart("Revealed {name}: ", revealed, position)
}

fn main() {
  summaries = summary_tree.summarize(spending_tree(), 10)
  for size in [4, 7, 10] { print_chart("", summaries[size - 1]) }

  // A reader clicks the others box of the first chart, and then Schools in the last.
  (first, last) = (summaries[3], summaries[9])
  zoomed = summary_tree.best_zoom(first.boxes[3], 5)
  print_chart("Zoomed on the 5 others: ", zoomed)
  print_chart("Expanded the 5 others: ", summary_tree.expand(first, 3, 6))
  print_chart("Folded Schools: ", summary_tree.fold(last, 1))

  // The reader searches for a line that's hidden, and then for one that the zoom left out.
  print_search(first, "Lighting")
  print_search(zoomed, "Meals")
}
