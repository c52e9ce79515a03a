// Picks the term for how two nodes are related, from ranked patterns over the links between them.

pub module

import ./src/graph
import ./src/link_path
import ./src/matcher
import ./src/naming
import ./src/rule
import ./src/summary

pub type Link = graph.Link
pub type Node = graph.Node
pub type Value = graph.Value
pub type Graph = graph.Graph
pub type Table = naming.Table

pub type Relation = matcher.Relation
pub type Entry = summary.Entry
pub type LinkPath = link_path.LinkPath
pub type Move = graph.Move

pub type DuplicateNode = graph.DuplicateNode
pub type TableError = rule.TableError
pub type QueryError = naming.QueryError
