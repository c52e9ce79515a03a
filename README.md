# relations

A Stet package that picks the term for how two nodes are related, from a table of ranked patterns over the links between them.
