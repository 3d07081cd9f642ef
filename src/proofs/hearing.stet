// Lemmas about chains of wires.
part of hearing

pub proof fn flows_to_itself(matrix: Matrix, bus: Int) {
  claim flows(matrix, bus, bus)

  prove is_route(matrix, Route { buses: [bus] }, bus, bus)
}

pub proof fn flows_from_input(matrix: Matrix, input: Int, from: Int, to: Int) {
  require is_linked(matrix, input, from), flows(matrix, from, to)
  claim flows(matrix, input, to)

  prove every route: Route {
    if is_route(matrix, route, from, to) { flows(matrix, input, to) }
  } by {
    prove is_route(matrix, Route { buses: [input] + route.buses }, input, to)
  }
}

// A set of buses that has the inputs of all its members has all that flows to them.
pub proof fn upstream_is_within(matrix: Matrix, buses: [Size], from: Int, to: Int) {
  require every link in matrix.links {
    if buses.has(link.to) { buses.has(link.from) }
  }

  require flows(matrix, from, to), any bus in buses { bus == to }
  claim any bus in buses { bus == from }

  prove every route: Route {
    if is_route(matrix, route, from, to) {
      any bus in buses { bus == from }
    }
  } by {
    prove every back in 0..route.buses.size {
      any bus in buses { bus == route.buses[route.buses.size - 1 - back] }
    }
  }
}

pub proof fn carries_its_talkers(matrix: Matrix, bus: Int, source: Int) {
  require talks_to(matrix, matrix.talks, source, bus)
  claim carries(matrix, bus, source)

  flows_to_itself(matrix, bus)
}

pub proof fn carries_along(matrix: Matrix, from: Int, to: Int, source: Int) {
  require is_linked(matrix, from, to), carries(matrix, from, source)
  claim carries(matrix, to, source)

  prove every first in 0..matrix.bus_count {
    every route: Route {
      if is_route(matrix, route, first, from) { flows(matrix, first, to) }
    }
  } by {
    prove is_route(matrix, Route { buses: route.buses + [to] }, first, to)
  }
}

// Rows that have their buses' own talkers, and all that's in their inputs' rows, miss nothing.
pub proof fn settled_rows_are_full(matrix: Matrix, rows: BitRows, bus: Int, source: Int) {
  require every first in 0..matrix.bus_count {
    if talks_to(matrix, matrix.talks, source, first) { rows.is_on(first, source) }
  }

  require every link in matrix.links {
    if rows.is_on(link.from, source) { rows.is_on(link.to, source) }
  }

  require carries(matrix, bus, source)
  claim rows.is_on(bus, source)

  prove every first in 0..matrix.bus_count {
    every route: Route {
      if is_route(matrix, route, first, bus) and rows.is_on(first, source) {
        rows.is_on(bus, source)
      }
    }
  } by {
    prove every at in 0..route.buses.size { rows.is_on(route.buses[at], source) }
  }
}

pub proof fn growing_loses_no_source(before: Matrix, after: Matrix) {
  require after.has_all_of(before)
  claim loses_no_source(before, after)
}
