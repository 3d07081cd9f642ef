// Chooses an order of the buses in which a single sweep of the closure settles them all.
//
// Buses that all reach each other form a group, and end up with the same sources. The order gathers
// a group's sources in one bus, its root, and then spreads them to the rest, before it goes on
// downstream. The groups are found by Kosaraju's algorithm.
//
// A poor order would only make the closure slower, since that sweeps on until nothing changes.
import ./matrix { Matrix }

// Each bus appears once or twice.
pub fn sweep_order(matrix: Matrix) -> List<Size> {
  claim every bus in result { bus < matrix.bus_inputs.size }

  outputs = Outputs.of(matrix)
  var order = List<Size>(), group = List<Size>()
  var is_grouped = List.filled(matrix.bus_inputs.size, false)

  // The order is built from its end. So when a root is met, the groups downstream of it have been
  // found, and all else that it reaches is its own group.
  for bus in reverse inputs_first(matrix) {
    if not is_grouped[bus] {
      find_group(edit group, edit is_grouped, outputs, bus)
      for member in reverse group[1..] { order.push(member) }
    }

    order.push(bus)
  }

  order.reverse()
  order
}

// A bus whose inputs are being searched, and the position of the next one.
data Visit { bus: Size, next_input: Size = 0 }

// Lists each bus after its inputs, except where a loop prevents it. A group's root is its last bus.
// The search keeps its own stack, because lines can nest to any depth.
fn inputs_first(matrix: Matrix) -> List<Size> {
  var finished = List<Size>(), stack = List<Visit>()
  var is_seen = List.filled(matrix.bus_inputs.size, false)
  for start in 0..is_seen.size {
    if is_seen[start] { continue }

    is_seen[start] = true
    stack.push(Visit { bus: start })
    while stack.pop() is some(visit) {
      inputs = matrix.bus_inputs[visit.bus].buses
      if inputs[visit.next_input..].find_where(input => not is_seen[input]) is some(skipped) {
        at = visit.next_input + skipped
        is_seen[inputs[at]] = true
        stack.push(Visit { bus: visit.bus, next_input: at + 1 })
        stack.push(Visit { bus: inputs[at] })
      } else {
        finished.push(visit.bus)
      }
    }
  }

  finished
}

// Fills `group` with a root and the ungrouped buses that it reaches, each after one of its inputs.
fn find_group(edit group: List<Size>, edit is_grouped: [Bool], outputs: Outputs, root: Size) {
  claim every bus in group { bus < is_grouped.size }

  group.clear()
  group.push(root)
  is_grouped[root] = true
  var next = 0
  while next < group.size {
    for bus in outputs.of_bus(group[next]) {
      if not is_grouped[bus] {
        is_grouped[bus] = true
        group.push(bus)
      }
    }

    next += 1
  }
}

// The buses that each bus is wired into, in one list.
type Outputs { starts: List<Size>, buses: List<Size> }

fn Outputs.of(matrix: Matrix) -> Outputs {
  var starts = List.filled(matrix.bus_inputs.size + 1, Size(0))
  for inputs in matrix.bus_inputs {
    for input in inputs.buses { starts[input] += 1 }
  }

  for bus in 1..starts.size { starts[bus] += starts[bus - 1] }

  // Each start is now at the end of its run, and moves back as the run is filled.
  var buses = List.filled(starts[starts.size - 1], Size(0))
  for bus, inputs in matrix.bus_inputs {
    for input in inputs.buses {
      starts[input] -= 1
      buses[starts[input]] = bus
    }
  }

  Outputs { starts, buses }
}

fn Outputs.of_bus(self, bus: Size) -> [Size] { @buses[@starts[bus]..@starts[bus + 1]] }
