import ./tangles { tangle }

test "one sweep in this order leaves nothing more to pass on" (seed: Int) {
  matrix = tangle(seed).matrix()
  order = sweep_order(matrix.links, matrix.bus_count)

  // Each bus is a group here, and starts with a source of its own, so that every missed wire shows.
  var carried = List.filled_by(matrix.bus_count, bus => Set.of([bus]))
  for link in order {
    carried[link.to] = carried[link.to].union(carried[link.from])
  }

  expect order.all(link => matrix.links.has(link))
  for link in matrix.links {
    expect carried[link.to].has_all(carried[link.from])
    copies = matrix.links.count(other => other == link)
    expect copies <= order.count(listed => listed == link) <= 2 * copies
  }
}

test "a chain is swept once, from its upstream end" {
  expect sweep_order([Wire(1, 0), Wire(2, 1), Wire(3, 2)], 4)
    == [Wire(3, 2), Wire(2, 1), Wire(1, 0)]
}

test "links run downstream if none adds to what an earlier one has passed on" {
  expect runs_downstream([Wire(0, 1), Wire(3, 1), Wire(1, 2), Wire(0, 2)], 4)
  expect not runs_downstream([Wire(0, 1), Wire(1, 2), Wire(3, 1)], 4)
  expect not runs_downstream([Wire(0, 1), Wire(1, 0)], 2)
}
