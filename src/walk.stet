// The plain method: from each port, walk the routing graph back against the flow of sound.
import ./bit_rows { BitRows }
import ./hearing { are_audible_sets, carries, flows, hears, talks_among }
import ./matrix { Matrix }
import ./talkers { add_talkers }

// Row n of the result is the set of sources that port n hears.
pub fn audible_sets(matrix: Matrix) -> BitRows {
  claim are_audible_sets(result, matrix)

  var sets = BitRows.new(matrix.ports.size, matrix.ports.size)
  for listener in 0..matrix.ports.size {
    invariant every row: Int {
      every source: Int {
        sets.is_on(row, source) == (row < listener and hears(matrix, row, source))
      }
    }

    fill_row(edit sets, matrix, listener)
  }

  sets
}

fn fill_row(edit sets: BitRows, matrix: Matrix, listener: Size) {
  proved require listener < matrix.ports.size
  proved require every source: Int { not sets.is_on(listener, source) }
  claim sets.matches_outside(old sets, listener)
  claim every source: Int {
    sets.is_on(listener, source) == hears(matrix, listener, source)
  }

  add_talkers(edit sets, listener, matrix, matrix.port_inputs[listener])
  buses = buses_heard(matrix, listener)
  for at, bus in buses {
    invariant every source: Int {
      sets.is_on(listener, source)
        == (talks_among(matrix, source, matrix.port_inputs[listener].ports) or any i in 0..at {
          talks_among(matrix, source, matrix.bus_inputs[buses[i]].ports)
        })
    }

    add_talkers(edit sets, listener, matrix, matrix.bus_inputs[bus])
  }

  sets.set(listener, listener, matrix.ports[listener].has_loopback)
}

// Whether a bus flows to one that's wired into a port.
pub spec fn is_heard(matrix: Matrix, bus: Int, listener: Size) -> Bool {
  listener < matrix.ports.size
    and any last in matrix.port_inputs[listener].buses { flows(matrix, bus, last) }
}

// The buses whose sound reaches a port, nearest first.
pub fn buses_heard(matrix: Matrix, listener: Size) -> List<Size> {
  require listener < matrix.ports.size
  claim every bus in result {
    bus < matrix.bus_inputs.size and is_heard(matrix, bus, listener)
  }

  claim every bus in 0..matrix.bus_inputs.size {
    if is_heard(matrix, bus, listener) { result.has(bus) }
  }

  nearest = matrix.port_inputs[listener].buses
  var found = List<Size>(), is_found = List.filled(matrix.bus_inputs.size, false), next = 0
  add_new(edit found, edit is_found, nearest)
  prove every bus in nearest { flows(matrix, bus, bus) } by { hearing.flows_to_itself(matrix, bus) }
  while next < found.size {
    invariant 0 <= next <= found.size
      and is_found.size == matrix.bus_inputs.size
      and marks(is_found, found)
    invariant every bus in found { is_heard(matrix, bus, listener) }
    invariant every bus in nearest { is_found[bus] }
    invariant every at in 0..next {
      every input in matrix.bus_inputs[found[at]].buses { is_found[input] }
    }

    inputs = matrix.bus_inputs[found[next]].buses
    prove every input in inputs { is_heard(matrix, input, listener) } by {
      prove every last in nearest {
        if flows(matrix, found[next], last) { flows(matrix, input, last) }
      } by {
        hearing.flows_from_input(matrix, input, found[next], last)
      }
    }

    add_new(edit found, edit is_found, inputs)
    next += 1
  }

  prove every bus in 0..matrix.bus_inputs.size {
    every last in nearest {
      if flows(matrix, bus, last) { found.has(bus) }
    }
  } by {
    hearing.upstream_is_within(matrix, found, bus, last)
  }

  found
}

// Whether the buses that are marked are just those in the list.
spec fn marks(is_found: [Bool], found: [Size]) -> Bool {
  (every bus in found { bus < is_found.size and is_found[bus] }) and every bus in 0..is_found.size {
    if is_found[bus] { found.has(bus) }
  }
}

fn add_new(edit found: List<Size>, edit is_found: [Bool], buses: [Size]) {
  proved require marks(is_found, found)
  claim marks(is_found, found) and (old found).is_prefix_of(found)
  claim every bus in 0..is_found.size { is_found[bus] == ((old is_found)[bus] or buses.has(bus)) }

  for bus in buses {
    invariant marks(is_found, found) and (old found).is_prefix_of(found)

    if not is_found[bus] {
      is_found[bus] = true
      found.push(bus)
    }
  }
}
