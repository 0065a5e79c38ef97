#!/bin/sh
# Checks that a program can't mix up two trees' summaries, because the code wouldn't compile.

set -eu
mkdir -p tmp
folder=$(mktemp -d tmp/misuse_XXXXXX)
trap 'rm -r "$folder"' EXIT

# Checks a program that has this line in it.
check() {
  cat > "$folder/main.stet" <<END
import summary_tree { Node, Tree }

fn main() {
  tree = Tree.new([Node { parent: none, weight: 1 }])
  var summary = summary_tree.best_summary(tree, 1)
  other = summary_tree.best_summary(Tree.new([Node { parent: none, weight: 2 }]), 1).boxes[0]
  var box = copy summary.boxes[0]
  $1
  Console.print("{box == other} {summary.entropy()}")
}
END
  stet check "$folder/main.stet" > "$folder/report" 2>&1
}

fail() {
  echo "$1"
  cat "$folder/report"
  exit 1
}

refuse() {
  if check "$2" || ! grep -q "error: $1:" "$folder/report"; then fail "not refused as $1: $2"; fi
}

check '_ = box.members()' || fail "the right call was refused"
refuse arg-count '_ = box.members(tree)'
refuse arg-count 'if box.contents is :others(group) { _ = group.siblings(tree) }'
refuse private-field 'box.contents = other.contents'
refuse private-field 'box = summary_tree.SummaryBox { ..box, contents: other.contents }'
refuse private-field 'summary.boxes[0] = other'
refuse private-field 'summary = summary_tree.Summary { boxes: [other] }'
