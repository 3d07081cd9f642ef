// The plain method: from each port, walk the routing graph back against the flow of sound.
import ./bit_rows { BitRows }
import ./matrix { Inputs, Matrix }

// Row n of the result is the set of sources that port n hears.
pub fn audible_sets(matrix: Matrix) -> BitRows {
  var sets = BitRows.new(matrix.ports.size, matrix.ports.size)
  for listener, port in matrix.ports {
    add_talkers(edit sets, listener, matrix, matrix.port_inputs[listener])
    for bus in buses_heard(matrix, listener) {
      add_talkers(edit sets, listener, matrix, matrix.bus_inputs[bus])
    }

    sets.set(listener, listener, port.has_loopback)
  }

  sets
}

fn add_talkers(edit sets: BitRows, listener: Size, matrix: Matrix, inputs: Inputs) {
  for source in inputs.ports {
    if not matrix.ports[source].is_listen_only { sets.set(listener, source, true) }
  }
}

// The buses whose sound reaches a port, nearest first.
pub fn buses_heard(matrix: Matrix, listener: Size) -> List<Size> {
  require listener < matrix.ports.size

  var found = List<Size>(), is_found = List.filled(matrix.bus_inputs.size, false), next = 0
  add_new(edit found, edit is_found, matrix.port_inputs[listener].buses)
  while next < found.size {
    add_new(edit found, edit is_found, matrix.bus_inputs[found[next]].buses)
    next += 1
  }

  found
}

fn add_new(edit found: List<Size>, edit is_found: [Bool], buses: [Size]) {
  for bus in buses {
    if not is_found[bus] {
      is_found[bus] = true
      found.push(bus)
    }
  }
}
