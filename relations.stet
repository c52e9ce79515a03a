// Picks the term for how two nodes are related, from ranked patterns over the links between them.

pub module
