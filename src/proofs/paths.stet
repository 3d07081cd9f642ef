// Why a breadth-first search finds every source, and a shortest path for each.
part of paths

spec fn has_wires_to(fans: Fans, wires: [Wire], to: Int) -> Bool {
  every from: Int { fans.has(from, to) == is_wired(wires, from, to) }
}

spec fn is_marked(heard: [u64], source: Int) -> Bool {
  opaque
  0 <= source < 64 * heard.size and has_bit(heard[source / 64], source % 64)
}

// Whether the buses that are marked are just those of the hops.
spec fn marks(is_met: [Bool], hops: [Hop]) -> Bool {
  every bus in 0..is_met.size {
    is_met[bus] == any at in 1..hops.size { hops[at].bus == bus }
  }
}

// Whether a bus is wired straight into a hop.
spec fn leads_to(matrix: Matrix, hops: [Hop], listener: Size, bus: Int, hop: Int) -> Bool {
  if hop == last_hop { return is_wired(matrix.listens, bus, listener) }
  0 < hop < hops.size and is_wired(matrix.links, bus, hops[hop].bus)
}

// Whether a source is wired straight into a hop.
spec fn enters(matrix: Matrix, hops: [Hop], listener: Size, source: Int, hop: Int) -> Bool {
  if hop == last_hop { return is_wired(matrix.keys, source, listener) }
  0 < hop < hops.size and is_wired(matrix.talks, source, hops[hop].bus)
}

// Whether a hop is the first, from `first` on, that a source enters.
spec fn is_nearest(
  matrix: Matrix,
  hops: [Hop],
  listener: Size,
  source: Int,
  first: Int,
  hop: Int,
) -> Bool {
  first <= hop
    and enters(matrix, hops, listener, source, hop)
    and every nearer in first..hop { not enters(matrix, hops, listener, source, nearer) }
}

// Whether the hops are the inputs of the first `done` hops, each met as early as it could be.
spec fn is_search(matrix: Matrix, hops: [Hop], listener: Size, done: Int) -> Bool {
  is_tree(hops)
    and (every at in 1..hops.size {
      hops[at].next < done and leads_to(matrix, hops, listener, hops[at].bus, hops[at].next)
    })
    and (every j in 1..hops.size {
      every i in 1..j { hops[i].next <= hops[j].next }
    })
    and every hop in 0..done {
      every bus in 0..matrix.bus_count {
        if leads_to(matrix, hops, listener, bus, hop) {
          any at in 1..hops.size { hops[at].bus == bus and hops[at].next <= hop }
        }
      }
    }
}

proof fn later_hops_are_no_nearer(matrix: Matrix, hops: [Hop], listener: Size, i: Int, j: Int) {
  require is_search(matrix, hops, listener, hops.size), 0 <= i <= j < hops.size
  decreases j
  claim buses_from(hops, i).size <= buses_from(hops, j).size

  if i > 0 {
    later_hops_are_no_nearer(matrix, hops, listener, hops[i].next, hops[j].next)
  }
}

proof fn hops_are_wired(matrix: Matrix, hops: [Hop], listener: Size, at: Int) {
  require is_search(matrix, hops, listener, hops.size), 0 < at < hops.size
  decreases at

  spec buses = buses_from(hops, at)
  claim buses.size > 0
    and is_route(matrix.links, Route { buses }, hops[at].bus, buses[buses.size - 1])
    and is_wired(matrix.listens, buses[buses.size - 1], listener)

  if hops[at].next > 0 { hops_are_wired(matrix, hops, listener, hops[at].next) }
}

// The search meets each bus of any route to the listener, and no farther away than it is there.
proof fn route_is_met(
  matrix: Matrix,
  hops: [Hop],
  listener: Size,
  route: Route,
  last: Int,
  from: Int,
) {
  require is_search(matrix, hops, listener, hops.size), 0 <= from < route.buses.size
  require is_route(matrix.links, route, route.buses[0], last),
    is_wired(matrix.listens, last, listener)
  decreases route.buses.size - from
  claim any at in 1..hops.size {
    hops[at].bus == route.buses[from] and buses_from(hops, at).size <= route.buses.size - from
  }

  bus = route.buses[from]
  if from + 1 < route.buses.size { route_is_met(matrix, hops, listener, route, last, from + 1) }
  prove any hop in 0..hops.size {
    leads_to(matrix, hops, listener, bus, hop)
      and buses_from(hops, hop).size < route.buses.size - from
  } by {
    prove buses_from(hops, last_hop).size == 0
  }

  prove every hop in 0..hops.size {
    every at in 1..hops.size {
      if hops[at].next <= hop { buses_from(hops, at).size <= buses_from(hops, hop).size + 1 }
    }
  } by {
    later_hops_are_no_nearer(matrix, hops, listener, hops[at].next, hop)
  }
}

proof fn path_is_met(matrix: Matrix, hops: [Hop], listener: Size, source: Int, route: Route) {
  require is_search(matrix, hops, listener, hops.size), is_path(matrix, source, route, listener)
  claim any hop in 0..hops.size {
    enters(matrix, hops, listener, source, hop) and buses_from(hops, hop).size <= route.buses.size
  }

  if route.buses.size > 0 {
    route_is_met(matrix, hops, listener, route, route.buses[route.buses.size - 1], 0)
  }
}

proof fn nearest_is_best(wiring: Wiring, hops: [Hop], listener: Size, source: Size, hop: Int) {
  require is_search(wiring.matrix, hops, listener, hops.size),
    is_nearest(wiring.matrix, hops, listener, source, 0, hop)
  claim is_best_path(wiring, source, Route { buses: buses_from(hops, hop) }, listener)

  matrix = wiring.matrix
  if hop > 0 { hops_are_wired(matrix, hops, listener, hop) }
  prove every farther in hop..hops.size {
    buses_from(hops, hop).size <= buses_from(hops, farther).size
  } by {
    later_hops_are_no_nearer(matrix, hops, listener, hop, farther)
  }

  prove every other: Route {
    if is_path(matrix, source, other, listener) { buses_from(hops, hop).size <= other.buses.size }
  } by {
    path_is_met(matrix, hops, listener, source, other)
  }
}

proof fn entering_is_hearing(matrix: Matrix, hops: [Hop], listener: Size, source: Size) {
  require is_search(matrix, hops, listener, hops.size), source != listener
  claim hears(matrix, listener, source)
    == any hop in 0..hops.size { enters(matrix, hops, listener, source, hop) }

  // A source is heard just if it has a path, so paths and hops have to match both ways.
  hearing.hears_by_a_path(matrix, listener, source)
  prove every route: Route {
    if is_path(matrix, source, route, listener) {
      any hop in 0..hops.size { enters(matrix, hops, listener, source, hop) }
    }
  } by {
    path_is_met(matrix, hops, listener, source, route)
  }

  prove every hop in 0..hops.size {
    if enters(matrix, hops, listener, source, hop) {
      is_path(matrix, source, Route { buses: buses_from(hops, hop) }, listener)
    }
  } by {
    if hop > 0 { hops_are_wired(matrix, hops, listener, hop) }
  }
}
