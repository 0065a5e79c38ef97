// Condenses a large weighted tree to a chosen number of boxes.

pub module

import ./summary
import ./tree

pub type Node = tree.Node
pub type Tree = tree.Tree
pub type TreeError = tree.TreeError
pub type Summary = summary.Summary
pub type SummaryBox = summary.SummaryBox
pub type Contents = summary.Contents
pub type Others = summary.Others
