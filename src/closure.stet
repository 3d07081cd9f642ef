// The fast method: give each bus a packed row of the sources that it carries, and pass whole rows
// along the wires, a word at a time.
import ./bit_rows { BitRows }
import ./matrix { Inputs, Matrix }
import ./schedule

// Row n of the result is the set of sources that port n hears.
pub simd fn audible_sets(matrix: Matrix) -> BitRows {
  carried = carried_sets(matrix)
  var sets = BitRows.new(matrix.ports.size, matrix.ports.size)
  for listener, inputs in matrix.port_inputs {
    for bus in inputs.buses { sets.add_row(listener, carried, bus) }
    add_talkers(edit sets, listener, matrix, inputs)
    sets.set(listener, listener, matrix.ports[listener].has_loopback)
  }

  sets
}

// Row n of the result is the set of sources that bus n carries.
fn carried_sets(matrix: Matrix) -> BitRows {
  var carried = BitRows.new(matrix.bus_inputs.size, matrix.ports.size)
  for bus, inputs in matrix.bus_inputs { add_talkers(edit carried, bus, matrix, inputs) }

  // The first sweep does the work. The next finds nothing to add, which shows that it's all done.
  _ = sweep(edit carried, matrix, schedule.sweep_order(matrix))
  every_bus = List.filled_by(matrix.bus_inputs.size, bus => Size(bus))
  while sweep(edit carried, matrix, every_bus) {}
  carried
}

fn add_talkers(edit sets: BitRows, row: Size, matrix: Matrix, inputs: Inputs) {
  for source in inputs.ports {
    if not matrix.ports[source].is_listen_only { sets.set(row, source, true) }
  }
}

// Has each bus in `order` take in what its input buses carry. Returns whether any gained a source.
simd fn sweep(edit carried: BitRows, matrix: Matrix, order: [Size]) -> Bool {
  var has_gained = false
  for bus in order {
    for input in matrix.bus_inputs[bus].buses {
      if carried.merge(bus, input) { has_gained = true }
    }
  }

  has_gained
}
