import ./tangles { tangle }

test "one sweep in this order leaves nothing more to pass on" (seed: Int) {
  matrix = tangle(seed).matrix()
  order = sweep_order(matrix)

  // Each bus starts with a source of its own, so that every missed wire shows.
  var carried = List.filled_by(matrix.bus_inputs.size, bus => Set.of([bus]))
  for bus in order {
    for input in matrix.bus_inputs[bus].buses { carried[bus] = carried[bus].union(carried[input]) }
  }

  for bus, inputs in matrix.bus_inputs {
    expect inputs.buses.all(input => carried[bus].has_all(carried[input]))
    expect 1 <= order.count(listed => listed == bus) <= 2
  }
}

test "a chain is swept once, from its upstream end" {
  var matrix = Matrix.new()
  for _ in 0..4 { _ = matrix.add_bus() }
  for bus in 0..3 { matrix.connect(:bus(bus + 1), :bus(bus)) }
  expect sweep_order(matrix) == [3, 2, 1, 0]
}
