// Condenses a large weighted tree to a chosen number of boxes.

pub module

import ./tree

pub type Node = tree.Node
pub type Tree = tree.Tree
pub type TreeError = tree.TreeError
