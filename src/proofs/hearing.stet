// Lemmas about chains of wires.
part of hearing

pub proof fn flows_to_itself(matrix: Matrix, bus: Int) {
  claim flows(matrix, bus, bus)

  prove is_route(matrix, Route { buses: [bus] }, bus, bus)
}

pub proof fn flows_from_input(matrix: Matrix, input: Int, from: Int, to: Int) {
  require is_linked(matrix, input, from), flows(matrix, from, to)
  claim flows(matrix, input, to)

  prove every route: Route {
    if is_route(matrix, route, from, to) { flows(matrix, input, to) }
  } by {
    prove is_route(matrix, Route { buses: [input] + route.buses }, input, to)
  }
}

// A set of buses that has the inputs of all its members has all that flows to them.
pub proof fn upstream_is_within(matrix: Matrix, buses: [Size], from: Int, to: Int) {
  require every bus in buses {
    bus < matrix.bus_inputs.size
      and every input in matrix.bus_inputs[bus].buses { buses.has(input) }
  }

  require flows(matrix, from, to), any bus in buses { bus == to }
  claim any bus in buses { bus == from }

  prove every route: Route {
    if is_route(matrix, route, from, to) {
      any bus in buses { bus == from }
    }
  } by {
    prove every back in 0..route.buses.size {
      any bus in buses { bus == route.buses[route.buses.size - 1 - back] }
    }

    prove any bus in buses {
      bus == route.buses[route.buses.size - 1 - (route.buses.size - 1)]
    }
  }
}
