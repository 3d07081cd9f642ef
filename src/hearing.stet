// What it means for a port to hear a source. None of this runs: both methods are proved against it.
part proofs/hearing

import ./bit_rows { BitRows }
import ./matrix { Matrix, Wire, is_wired }

spec data Route { buses: List<Int> }

spec fn is_route(links: [Wire], route: Route, from: Int, to: Int) -> Bool {
  route.buses.size > 0
    and route.buses[0] == from
    and route.buses[route.buses.size - 1] == to
    and every at in 1..route.buses.size { is_wired(links, route.buses[at - 1], route.buses[at]) }
}

// Whether a chain of links, which may be empty, leads from one bus to another.
pub spec fn flows(links: [Wire], from: Int, to: Int) -> Bool {
  opaque
  any route: Route { is_route(links, route, from, to) }
}

// Whether one of these wires goes from a source to `to`, and the source isn't listen-only.
pub spec fn talks_to(matrix: Matrix, wires: [Wire], source: Int, to: Int) -> Bool {
  0 <= source < matrix.ports.size
    and not matrix.ports[source].is_listen_only
    and is_wired(wires, source, to)
}

// Whether a source talks into this bus, or into one that flows to it.
pub spec fn carries(matrix: Matrix, bus: Int, source: Int) -> Bool {
  opaque
  any first in 0..matrix.bus_count {
    talks_to(matrix, matrix.talks, source, first) and flows(matrix.links, first, bus)
  }
}

pub spec fn hears(matrix: Matrix, listener: Int, source: Int) -> Bool {
  if not (0 <= listener < matrix.ports.size) { return false }
  if source == listener { return matrix.ports[listener].has_loopback }

  talks_to(matrix, matrix.keys, source, listener)
    or any wire in matrix.listens { wire.to == listener and carries(matrix, wire.from, source) }
}

// The right answer for a matrix: each port's row has the sources that it hears, and no others.
pub spec fn are_audible_sets(sets: BitRows, matrix: Matrix) -> Bool {
  sets.rows == matrix.ports.size
    and sets.row_words == matrix.ports.size.ceil_div(64)
    and every listener: Int {
      every source: Int {
        sets.is_on(listener, source) == hears(matrix, listener, source)
      }
    }
}

// Whether every port still hears all that it did.
pub spec fn loses_no_source(before: Matrix, after: Matrix) -> Bool {
  every listener: Int {
    every source: Int {
      if hears(before, listener, source) { hears(after, listener, source) }
    }
  }
}
