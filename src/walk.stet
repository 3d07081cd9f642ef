// The plain method: from each port, walk the routing graph back against the flow of sound.
import ./bit_rows { BitRows }
import ./graph { Graph }
import ./hearing { are_audible_sets, flows, hears, talks_to }
import ./matrix { Matrix }

// Row n of the result is the set of sources that port n hears.
pub fn audible_sets(matrix: Matrix) -> BitRows {
  claim are_audible_sets(result, matrix)

  graph = Graph.of(matrix)
  var sets = BitRows.new(matrix.ports.size, matrix.ports.size)
  for listener in 0..matrix.ports.size {
    invariant every row: Int {
      every source: Int {
        sets.is_on(row, source) == (row < listener and hears(matrix, row, source))
      }
    }

    fill_row(edit sets, matrix, graph, listener)
  }

  sets
}

fn fill_row(edit sets: BitRows, matrix: Matrix, graph: Graph, listener: Size) {
  proved require listener < matrix.ports.size, graph.is_of(matrix)
  proved require every source: Int { not sets.is_on(listener, source) }
  claim sets.matches_outside(old sets, listener)
  claim every source: Int {
    sets.is_on(listener, source) == hears(matrix, listener, source)
  }

  add_sources(edit sets, listener, graph.keys[listener])
  buses = buses_heard(matrix, graph, listener)
  for at, bus in buses {
    invariant every source: Int {
      sets.is_on(listener, source)
        == (talks_to(matrix, matrix.keys, source, listener)
          or any i in 0..at { talks_to(matrix, matrix.talks, source, buses[i]) })
    }

    add_sources(edit sets, listener, graph.talks[bus])
  }

  sets.set(listener, listener, matrix.ports[listener].has_loopback)
}

fn add_sources(edit sets: BitRows, row: Size, sources: [Size]) {
  claim sets.matches_outside(old sets, row)
  claim every source: Int {
    sets.is_on(row, source)
      == ((old sets).is_on(row, source) or any added in sources { added == source })
  }

  for source in sources { sets.set(row, source, true) }
}

// Whether a bus flows to one that's wired into a port.
pub spec fn is_heard(matrix: Matrix, bus: Int, listener: Size) -> Bool {
  any wire in matrix.listens { wire.to == listener and flows(matrix.links, bus, wire.from) }
}

// The buses whose sound reaches a port, nearest first.
pub fn buses_heard(matrix: Matrix, graph: Graph, listener: Size) -> List<Size> {
  require listener < matrix.ports.size
  proved require graph.is_of(matrix)
  claim every bus in result { bus < matrix.bus_count and is_heard(matrix, bus, listener) }

  claim every bus in 0..matrix.bus_count {
    if is_heard(matrix, bus, listener) { result.has(bus) }
  }

  nearest = graph.listens[listener]
  var found = List<Size>(), is_found = List.filled(matrix.bus_count, false), next = 0
  add_new(edit found, edit is_found, nearest)
  prove every bus in nearest { flows(matrix.links, bus, bus) } by {
    hearing.flows_to_itself(matrix.links, bus)
  }

  while next < found.size {
    invariant 0 <= next <= found.size
      and is_found.size == matrix.bus_count
      and marks(is_found, found)
    invariant every bus in found { is_heard(matrix, bus, listener) }
    invariant every at in 0..next {
      every input in graph.links[found[at]] { is_found[input] }
    }

    inputs = graph.links[found[next]]
    prove every input in inputs { is_heard(matrix, input, listener) } by {
      prove every last in nearest {
        if flows(matrix.links, found[next], last) { flows(matrix.links, input, last) }
      } by {
        hearing.flows_on(matrix.links, input, found[next], last)
      }
    }

    add_new(edit found, edit is_found, inputs)
    next += 1
  }

  prove every bus in 0..matrix.bus_count {
    every last in nearest {
      if flows(matrix.links, bus, last) { found.has(bus) }
    }
  } by {
    hearing.upstream_is_within(matrix.links, found, bus, last)
  }

  found
}

// Whether the buses that are marked are just those in the list.
spec fn marks(is_found: [Bool], found: [Size]) -> Bool {
  (every bus in found { bus < is_found.size and is_found[bus] }) and every bus in 0..is_found.size {
    if is_found[bus] { found.has(bus) }
  }
}

fn add_new(edit found: List<Size>, edit is_found: [Bool], buses: [Size]) {
  proved require marks(is_found, found)
  claim marks(is_found, found) and (old found).is_prefix_of(found)
  claim every bus in 0..is_found.size { is_found[bus] == ((old is_found)[bus] or buses.has(bus)) }

  for bus in buses {
    if not is_found[bus] {
      is_found[bus] = true
      found.push(bus)
    }
  }
}
