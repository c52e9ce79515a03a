// Picks the term for how two nodes are related, from ranked patterns over the links between them.

pub module

import ./src/graph

pub type Link = graph.Link
pub type Node = graph.Node
pub type Value = graph.Value
pub type Graph = graph.Graph
pub type DuplicateNode = graph.DuplicateNode
