import ./graph { Link, Node }

const parent = Move { kind: "parent" }
const is_retired = Condition.has(:attribute("retired"))

// Of Ann, her parent Bob and his parent Cat, only Cat is retired.
fn fits_line(pattern: Pattern, repeats: [Size]) -> Bool {
  links = [Link("ann", "parent", "bob"), Link("bob", "parent", "cat")]
  graph = Graph(links, [Node("cat", [("retired", :number(2020))])])
  pattern.fits(graph, LinkPath { nodes: ["ann", "bob", "cat"], moves: [parent, parent] }, repeats)
}

fn parents(least: Size, most: Size) -> Segment {
  Segment { steps: [Step { moves: [parent] }], least, most }
}

test "the repeats have to be in bounds, and account for the whole path" {
  expect fits_line(Pattern { segments: [parents(1, 3)] }, [2])
  expect not fits_line(Pattern { segments: [parents(1, 3)] }, [each(1, 3)])
  expect not fits_line(Pattern { segments: [each(parents(0, 1), parents(3, 4))] }, [2])
}

test "segments with one name are repeated equally often" {
  named = Segment { ..parents(0, 2), name: "n" }
  expect fits_line(Pattern { segments: [named, named] }, [1, 1])
  expect not fits_line(Pattern { segments: [named, named] }, [2, 0])
  expect fits_line(Pattern { segments: [named, parents(0, 2)] }, [2, 0])
}

test "a step's move has to have the path's kind and direction" {
  wrong = each(Move { kind: "boss" }, Move { kind: "parent", is_backward: true })
  segment = Segment { steps: [Step { moves: [wrong] }], most: 2 }
  expect not fits_line(Pattern { segments: [segment] }, [2])
}

test "a step tests each node that it reaches, and a segment only its last" {
  each_retired = Segment { steps: [Step { moves: [parent], conditions: [is_retired] }], most: 2 }
  last_retired = Segment { ..parents(1, 2), end_conditions: [is_retired] }
  expect not fits_line(Pattern { segments: [each_retired] }, [2])
  expect fits_line(Pattern { segments: [last_retired] }, [2])
  expect not fits_line(Pattern { segments: [last_retired, parents(1, 1)] }, [1, 1])
  expect not fits_line(Pattern { start_conditions: [is_retired], segments: [last_retired] }, [2])
}
