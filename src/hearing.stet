// What it means for a port to hear a source, and by which path. None of this runs: the walk, the
// closure and the search that `show` uses are each proved against it.
part proofs/hearing

import ./bit_rows { BitRows, is_rising }
import ./levels { Change, Level }
import ./matrix { Matrix, Node, Wire, is_wired }
import ./wiring { Wiring }

pub spec data Route { buses: List<Int> }

pub spec fn is_route(links: [Wire], route: Route, from: Int, to: Int) -> Bool {
  route.buses.size > 0
    and route.buses[0] == from
    and route.buses[route.buses.size - 1] == to
    and every at in 1..route.buses.size { is_wired(links, route.buses[at - 1], route.buses[at]) }
}

// Whether a chain of links, which may be empty, leads from one bus to another.
pub spec fn flows(links: [Wire], from: Int, to: Int) -> Bool {
  opaque
  any route: Route { is_route(links, route, from, to) }
}

// Whether one of these wires goes from a source to `to`, and the source isn't listen-only.
pub spec fn talks_to(matrix: Matrix, wires: [Wire], source: Int, to: Int) -> Bool {
  0 <= source < matrix.ports.size
    and not matrix.ports[source].is_listen_only
    and is_wired(wires, source, to)
}

// Whether a source talks into this bus, or into one that flows to it.
pub spec fn carries(matrix: Matrix, bus: Int, source: Int) -> Bool {
  opaque
  any first in 0..matrix.bus_count {
    talks_to(matrix, matrix.talks, source, first) and flows(matrix.links, first, bus)
  }
}

pub spec fn hears(matrix: Matrix, listener: Int, source: Int) -> Bool {
  if not (0 <= listener < matrix.ports.size) { return false }
  if source == listener { return matrix.ports[listener].has_loopback }

  talks_to(matrix, matrix.keys, source, listener)
    or any wire in matrix.listens { wire.to == listener and carries(matrix, wire.from, source) }
}

// The right answer for a matrix: each port's row has the sources that it hears, and no others.
pub spec fn are_audible_sets(sets: BitRows, matrix: Matrix) -> Bool {
  sets.rows == matrix.ports.size
    and sets.row_words == matrix.ports.size.ceil_div(64)
    and every listener: Int {
      every source: Int {
        sets.is_on(listener, source) == hears(matrix, listener, source)
      }
    }
}

// Whether these buses, in this order, take a source's sound to a listener. With none, it's a key.
pub spec fn is_path(matrix: Matrix, source: Int, route: Route, listener: Int) -> Bool {
  if route.buses.size == 0 { return talks_to(matrix, matrix.keys, source, listener) }

  (first, last) = (route.buses[0], route.buses[route.buses.size - 1])
  talks_to(matrix, matrix.talks, source, first)
    and is_route(matrix.links, route, first, last)
    and is_wired(matrix.listens, last, listener)
}

// Whether any bus of a source's route earns the mark "(dimmed)". If none does, it's at full level.
pub spec fn is_dimmed_route(wiring: Wiring, source: Size, route: Route) -> Bool {
  opaque
  (every bus in route.buses { 0 <= bus < wiring.matrix.bus_count }) and any at, bus in route.buses {
    wiring.is_dimmed(
      if at == 0 { :port(source) } else { :bus(Size(route.buses[at - 1])) },
      Size(bus),
    )
  }
}

// A path at full level beats any that's dimmed. At the same level, the shorter one wins.
pub spec fn is_best_path(wiring: Wiring, source: Size, route: Route, listener: Int) -> Bool {
  opaque
  is_path(wiring.matrix, source, route, listener) and every other: Route {
    if is_path(wiring.matrix, source, other, listener) {
      if is_dimmed_route(wiring, source, other) == is_dimmed_route(wiring, source, route) {
        route.buses.size <= other.buses.size
      } else {
        is_dimmed_route(wiring, source, other)
      }
    }
  }
}

// Whether these are the sources that a port hears, each once, in the order they were declared.
pub spec fn is_audible_set(sources: [Size], matrix: Matrix, listener: Int) -> Bool {
  is_rising(sources)
    and every source: Size { sources.has(source) == hears(matrix, listener, source) }
}

// What `show` says of one port: its sources, and the route of each.
pub spec data Entry { listener: Size, sources: List<Size>, routes: List<Route> }

pub spec fn Entry.has_right_set(self, matrix: Matrix) -> Bool {
  is_audible_set(@sources, matrix, @listener)
}

pub spec fn Entry.is_right(self, wiring: Wiring) -> Bool {
  @has_right_set(wiring.matrix) and @routes.size == @sources.size and every at, source in @sources {
    if source == @listener {
      @routes[at].buses.size == 0
    } else {
      is_best_path(wiring, source, @routes[at], @listener)
    }
  }
}

// A source is dimmed if it's heard, but only by dimmed paths.
pub spec fn level_of(wiring: Wiring, listener: Size, source: Size) -> Level {
  opaque
  if not hears(wiring.matrix, listener, source) { return :silent }

  is_full = source == listener or any route: Route {
    is_path(wiring.matrix, source, route, listener) and not is_dimmed_route(wiring, source, route)
  }

  if is_full { :full } else { :dimmed }
}

// Whether these are just the differences in what some ports hear, by listener and then by source.
pub spec fn are_differences(
  changes: [Change],
  before: Wiring,
  after: Wiring,
  listeners: [u32],
) -> Bool {
  (every change in changes {
    listeners.has(change.listener)
      and change.was == level_of(before, change.listener, change.source)
      and change.now == level_of(after, change.listener, change.source)
      and change.was != change.now
  })
    and (every listener in listeners {
      every source: Size {
        if level_of(before, listener, source) != level_of(after, listener, source) {
          any change in changes { change.listener == listener and change.source == source }
        }
      }
    })
    and every j in 0..changes.size {
      every i in 0..j { comes_before(changes[i], changes[j], listeners) }
    }
}

pub spec fn comes_before(first: Change, second: Change, listeners: [u32]) -> Bool {
  if first.listener == second.listener { return first.source < second.source }

  any j in 0..listeners.size {
    listeners[j] == second.listener and any i in 0..j { listeners[i] == first.listener }
  }
}

// Whether every port still hears all that it did.
pub spec fn loses_no_source(before: Matrix, after: Matrix) -> Bool {
  every listener: Int {
    every source: Int {
      if hears(before, listener, source) { hears(after, listener, source) }
    }
  }
}
