# English terms for relatives. A link "ann parent bob" says that Ann's parent is Bob, and "spouse"
# is mutual. A person may have the attributes sex and born.

husband = spouse[sex = "male"]
wife = spouse[sex = "female"]
spouse = spouse

father = parent[sex = "male"]
mother = parent[sex = "female"]
parent = parent
son = ^parent[sex = "male"]
daughter = ^parent[sex = "female"]
child = ^parent

# These go by the links that are given, so siblings with only one known parent count as half.
half sibling = parent ^parent unless another parent ^parent
elder brother = parent ^parent[sex = "male", born < start.born]
brother = parent ^parent[sex = "male"]
sister = parent ^parent[sex = "female"]
sibling = parent ^parent

grandparent "{greats:repeat great-}grandparent" = parent parent parent{greats: 0..8}
grandchild "{greats:repeat great-}grandchild" = ^parent ^parent ^parent{greats: 0..8}
uncle "{greats:repeat great-}uncle" = parent parent parent{greats: 0..4} ^parent[sex = "male"]
aunt "{greats:repeat great-}aunt" = parent parent parent{greats: 0..4} ^parent[sex = "female"]
nephew "{greats:repeat great-}nephew" = parent ^parent ^parent{greats: 0..4} ^parent[sex = "male"]
niece "{greats:repeat great-}niece" = parent ^parent ^parent{greats: 0..4} ^parent[sex = "female"]

step-parent = parent spouse unless parent
stepchild = spouse ^parent unless ^parent
step-sibling = parent spouse ^parent unless parent ^parent
parent-in-law = spouse parent
child-in-law = ^parent spouse
sibling-in-law = spouse parent ^parent
sibling-in-law = parent ^parent spouse

cousin "{degree:ordinal} cousin" = parent parent{degree: 1..6} ^parent{degree} ^parent
cousin "{degree:ordinal} cousin {removed:times} removed" = parent parent{degree: 1..6} ^parent{degree} ^parent ^parent{removed: 1..3}
cousin "{degree:ordinal} cousin {removed:times} removed" = parent{removed: 1..3} parent parent{degree: 1..6} ^parent{degree} ^parent
