// Why leaving out the dimmed wires gives just the sources that are at full level.
part of levels

spec fn has_bus_wires_of(kept: Matrix, wiring: Wiring, may_be_dimmed: Bool) -> Bool {
  kept.ports == wiring.matrix.ports
    and kept.bus_count == wiring.matrix.bus_count
    and kept.keys.is_empty()
    and kept.listens == wiring.matrix.listens
    and every from: Node {
      every bus: Size {
        kept.has_wire(from, :bus(bus))
          == (bus < kept.bus_count
            and wiring.matrix.has_wire(from, :bus(bus))
            and (may_be_dimmed or not wiring.is_dimmed(from, bus)))
      }
    }
}

proof fn path_is_kept(
  wiring: Wiring,
  kept: Matrix,
  may_be_dimmed: Bool,
  source: Size,
  route: Route,
  listener: Size,
) {
  require has_bus_wires_of(kept, wiring, may_be_dimmed)
  claim is_path(kept, source, route, listener)
    == (route.buses.size > 0
      and is_path(wiring.matrix, source, route, listener)
      and (may_be_dimmed or not is_dimmed_route(wiring, source, route)))

  buses = route.buses
  if buses.size > 0 and every bus in buses { 0 <= bus < kept.bus_count } {
    prove kept.has_wire(:port(source), :bus(Size(buses[0])))
      == (is_wired(wiring.matrix.talks, source, buses[0])
        and (may_be_dimmed or not wiring.is_dimmed(:port(source), Size(buses[0]))))
    prove every at in 1..buses.size {
      is_wired(kept.links, buses[at - 1], buses[at])
        == (is_wired(wiring.matrix.links, buses[at - 1], buses[at])
          and (may_be_dimmed or not wiring.is_dimmed(:bus(Size(buses[at - 1])), Size(buses[at]))))
    }
  }
}

proof fn hearing_is_arriving(wiring: Wiring, kept: Matrix, may_be_dimmed: Bool) {
  require has_bus_wires_of(kept, wiring, may_be_dimmed)
  claim every listener: Size {
    every source: Size {
      hears(kept, listener, source) == arrives(wiring, listener, source, may_be_dimmed)
    }
  } by {
    if source != listener {
      hearing.hears_by_a_path(kept, listener, source)
      prove every route: Route {
        is_path(kept, source, route, listener)
          == (route.buses.size > 0
            and is_path(wiring.matrix, source, route, listener)
            and (may_be_dimmed or not is_dimmed_route(wiring, source, route)))
      } by {
        path_is_kept(wiring, kept, may_be_dimmed, source, route, listener)
      }
    }
  }
}

pub proof fn level_is_by_key_or_bus(wiring: Wiring, listener: Size, source: Size) {
  claim level_of(wiring, listener, source)
    == if source != listener and is_wired(wiring.matrix.keys, source, listener) {
      Level.full
    } else {
      bus_level(wiring, listener, source)
    }

  if source != listener {
    prove not is_dimmed_route(wiring, source, Route { buses: [] })
  }
}

pub proof fn same_buses_give_same_levels(
  before: Wiring,
  after: Wiring,
  listener: Size,
  source: Size,
) {
  require before.matrix.ports == after.matrix.ports,
    before.matrix.bus_count == after.matrix.bus_count
  require every from: Node {
    every to: Node {
      if from is :bus(_) or to is :bus(_) {
        before.matrix.has_wire(from, to) == after.matrix.has_wire(from, to)
      }
    }
  }

  require every from: Node {
    every bus in 0..before.matrix.bus_count {
      before.is_dimmed(from, bus) == after.is_dimmed(from, bus)
    }
  }

  claim bus_level(before, listener, source) == bus_level(after, listener, source)

  prove every wire in before.matrix.links { after.matrix.has_wire(:bus(wire.from), :bus(wire.to)) }
  prove every wire in after.matrix.links { before.matrix.has_wire(:bus(wire.from), :bus(wire.to)) }
  prove every wire in before.matrix.talks { after.matrix.has_wire(:port(wire.from), :bus(wire.to)) }
  prove every wire in after.matrix.talks { before.matrix.has_wire(:port(wire.from), :bus(wire.to)) }
  prove every wire in before.matrix.listens {
    after.matrix.has_wire(:bus(wire.from), :port(wire.to))
  }

  prove every wire in after.matrix.listens {
    before.matrix.has_wire(:bus(wire.from), :port(wire.to))
  }

  prove every route: Route {
    if route.buses.size > 0 {
      is_path(before.matrix, source, route, listener)
          == is_path(after.matrix, source, route, listener)
        and is_dimmed_route(before, source, route) == is_dimmed_route(after, source, route)
    }
  }
}
