// Lemmas about chains of wires.
part of hearing

pub proof fn flows_to_itself(links: [Wire], bus: Int) {
  claim flows(links, bus, bus)

  prove is_route(links, Route { buses: [bus] }, bus, bus)
}

pub proof fn flows_along(links: [Wire], first: Int, from: Int, to: Int) {
  require flows(links, first, from), is_wired(links, from, to)
  claim flows(links, first, to)

  prove every route: Route {
    if is_route(links, route, first, from) { flows(links, first, to) }
  } by {
    prove is_route(links, Route { buses: route.buses + [to] }, first, to)
  }
}

// What every link passes on, a chain of them passes on too.
pub proof fn holds_downstream(links: [Wire], from: Int, to: Int, holds: fn(Int) -> Bool) {
  require every link in links {
    if holds(link.from) { holds(link.to) }
  }

  require flows(links, from, to), holds(from)
  claim holds(to)

  prove every route: Route {
    if is_route(links, route, from, to) { holds(to) }
  } by {
    prove every at in 0..route.buses.size { holds(route.buses[at]) }
  }
}

// Two chains, or a link and a chain, make one.
pub proof fn flows_on(links: [Wire], from: Int, middle: Int, to: Int) {
  require flows(links, from, middle) or is_wired(links, from, middle)
  require flows(links, middle, to)
  claim flows(links, from, to)

  flows_to_itself(links, from)
  if is_wired(links, from, middle) { flows_along(links, from, from, middle) }

  // Being reached from `from` is something that every link passes on.
  prove every link in links {
    if flows(links, from, link.from) { flows(links, from, link.to) }
  }

  holds_downstream(links, middle, to, bus => flows(links, from, bus))
}

// A set of buses that has the inputs of all its members has all that flows to them.
pub proof fn upstream_is_within(links: [Wire], buses: [Size], from: Int, to: Int) {
  require every link in links {
    if buses.has(link.to) { buses.has(link.from) }
  }

  require flows(links, from, to), any bus in buses { bus == to }
  claim any bus in buses { bus == from }

  if every bus in buses { bus != from } {
    holds_downstream(links, from, to, outside => every bus in buses { bus != outside })
  }
}

pub proof fn carries_its_talkers(matrix: Matrix, bus: Int, source: Int) {
  require talks_to(matrix, matrix.talks, source, bus)
  claim carries(matrix, bus, source)

  flows_to_itself(matrix.links, bus)
}

pub proof fn carries_along(matrix: Matrix, from: Int, to: Int, source: Int) {
  require carries(matrix, from, source)
  require is_wired(matrix.links, from, to) or flows(matrix.links, from, to)
  claim carries(matrix, to, source)

  flows_to_itself(matrix.links, to)
  if is_wired(matrix.links, from, to) { flows_on(matrix.links, from, to, to) }

  // The chain from wherever the source talks goes on to `to`.
  prove every first in 0..matrix.bus_count {
    if flows(matrix.links, first, from) { flows(matrix.links, first, to) }
  }
}

// What's true of the buses that a source talks into, and passes along each link, is true of every
// bus that carries it.
pub proof fn holds_where_carried(matrix: Matrix, bus: Int, source: Int, holds: fn(Int) -> Bool) {
  require every wire in matrix.talks {
    if wire.from == source { holds(wire.to) }
  }

  require every link in matrix.links {
    if holds(link.from) { holds(link.to) }
  }

  require carries(matrix, bus, source)
  claim holds(bus)

  prove every first in 0..matrix.bus_count {
    if talks_to(matrix, matrix.talks, source, first) and flows(matrix.links, first, bus) {
      holds(bus)
    }
  } by {
    holds_downstream(matrix.links, first, bus, holds)
  }
}

// If all the new wires lead out of a bus, what it carries now it carried before.
pub proof fn outputs_bring_nothing_in(before: Matrix, after: Matrix, bus: Size, source: Int) {
  require after.ports == before.ports, carries(after, bus, source)
  require every from: Node {
    every to: Node {
      if after.has_wire(from, to) { before.has_wire(from, to) or from == :bus(bus) }
    }
  }

  claim carries(before, bus, source)

  // Otherwise the source never meets a new wire, and so goes only where it went before.
  if not carries(before, bus, source) {
    prove every wire in after.talks {
      if wire.from == source { carries(before, wire.to, source) }
    } by {
      prove after.has_wire(:port(wire.from), :bus(wire.to))
      if wire.from == source { carries_its_talkers(before, wire.to, source) }
    }

    prove every link in after.links {
      if carries(before, link.from, source) { carries(before, link.to, source) }
    } by {
      prove after.has_wire(:bus(link.from), :bus(link.to))
      if carries(before, link.from, source) { carries_along(before, link.from, link.to, source) }
    }

    holds_where_carried(after, bus, source, other => carries(before, other, source))
  }
}

pub proof fn hears_by_a_path(matrix: Matrix, listener: Size, source: Size) {
  require source != listener
  claim hears(matrix, listener, source)
    == any route: Route { is_path(matrix, source, route, listener) }
}

pub proof fn growing_loses_no_source(before: Matrix, after: Matrix) {
  require after.keeps_in_any_order(before)
  claim loses_no_source(before, after)

  prove every wire in before.keys { after.has_wire(:port(wire.from), :port(wire.to)) } by {
    prove before.has_wire(:port(wire.from), :port(wire.to))
  }

  prove every wire in before.talks { after.has_wire(:port(wire.from), :bus(wire.to)) }

  prove every wire in before.links { after.has_wire(:bus(wire.from), :bus(wire.to)) }

  prove every wire in before.listens { after.has_wire(:bus(wire.from), :port(wire.to)) }
}
