import ./helpers { root_with_leaves }

test "a cut is unfair if it lumps a heavier child than it shows, or only one" {
  tree = root_with_leaves([9, 4, 4, 1])
  third = PositionSet.new().adding(2, 4)
  claim not is_fair(tree, 0, Cut { heaviest: 0, rest: 2 })
  claim not is_fair(tree, 0, Cut { heaviest: 0, rest: 1, revealed: third })
  claim not is_fair(tree, 0, Cut { heaviest: 3, rest: 4 })
  claim is_fair(tree, 0, Cut { heaviest: 1, rest: 2, revealed: third })
}
