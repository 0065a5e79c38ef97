// Claims about several calls, each on a function that makes them.

import ./summary as summaries { places_each_node_once }
import ./summary_tree { Others, Summary, SummaryBox, is_of_all }

// Reads a summary in every way, and returns all the ids that its boxes list. Those are the nodes of
// the part that's on show, once each.
pub fn read_all_of(summary: Summary) -> List<Int> {
  spec summarized = summary.tree()

  claim never panics
  claim terminates
  claim every id in 0..summarized.nodes.size {
    result.count_of(id) == Int(summary.on_show().holds(summarized, id))
  }

  claim if is_of_all(summary, summarized) {
    every id in 0..summarized.nodes.size { result.count_of(id) == 1 }
  }

  claim every id in result { summarized.has(id) }

  proof summary.weights_fit()
  _ = summary.entropy()
  var listed = List<Int>()
  for at, box in summary.boxes {
    // Each node is listed once for each box so far that holds it.
    invariant every id in 0..summarized.nodes.size {
      listed.count_of(id) == summary.boxes[..at].sum(done => done.times_holding(summarized, id))
    }

    listed.append(box.members())
    if box.contents is :others(others) { _ = others.siblings() }
  }

  prove every id in 0..summarized.nodes.size {
    listed.count_of(id) == summary.boxes.sum(box => box.times_holding(summarized, id))
  }

  // Saying this first keeps the search short.
  prove places_each_node_once(summarized, summary.on_show(), summary.boxes)
  listed
}

// The next three say what `==` means, whichever trees its two sides came from.

pub fn compare_groups(a: Others, b: Others) -> Bool {
  claim never panics
  claim terminates
  claim result == (a.parent == b.parent and a.siblings() == b.siblings())

  a == b
}

pub fn compare_boxes(a: SummaryBox, b: SummaryBox) -> Bool {
  claim never panics
  claim terminates
  claim result == (a.parent == b.parent and a.weight == b.weight and a.contents == b.contents)

  a == b
}

pub fn compare_summaries(a: Summary, b: Summary) -> Bool {
  claim never panics
  claim terminates
  claim result == (a.boxes == b.boxes)

  a == b
}
