// Why a breadth-first search finds every source, and the best path for each.
part of paths

spec fn has_wires_to(fans: Fans, wires: [Wire], to: Int) -> Bool {
  every from: Int { fans.has(from, to) == is_wired(wires, from, to) }
}

spec fn is_marked(heard: [u64], source: Int) -> Bool {
  opaque
  0 <= source < 64 * heard.size and has_bit(heard[source / 64], source % 64)
}

// Whether some sources have been marked and given a first hop, and the others left as they were.
spec fn are_noted(
  heard: [u64],
  first_hops: [u32],
  was_heard: [u64],
  old_hops: [u32],
  sources: [u32],
  hop: u32,
) -> Bool {
  first_hops.size == old_hops.size
    and (every source: Size {
      is_marked(heard, source)
        == (is_marked(was_heard, source) or any noted in sources { noted == source })
    })
    and (every source in sources { source < first_hops.size and first_hops[source] == hop })
    and every source in 0..first_hops.size {
      first_hops[source] == old_hops[source] or any noted in sources { noted == source }
    }
}

// Whether the buses that are marked are just those of the hops.
spec fn marks(is_met: [Bool], hops: [Hop]) -> Bool {
  every bus in 0..is_met.size {
    is_met[bus] == any at in 1..hops.size { hops[at].bus == bus }
  }
}

// One listener's hops. Those before `first_dimmed` are at full level.
spec data Search { hops: List<Hop>, first_dimmed: Int, listener: Size }

// Whether a bus is wired straight into a hop, at the hop's level.
spec fn Search.leads_to(self, wiring: Wiring, bus: Int, hop: Int) -> Bool {
  if hop == last_hop { return is_wired(wiring.matrix.listens, bus, @listener) }
  0 < hop < @hops.size
    and is_wired(wiring.matrix.links, bus, @hops[hop].bus)
    and (hop >= @first_dimmed or not wiring.is_interrupted(@hops[hop].bus))
}

// The same for a source.
spec fn Search.enters(self, wiring: Wiring, source: Size, hop: Int) -> Bool {
  opaque
  if hop == last_hop { return is_wired(wiring.matrix.keys, source, @listener) }
  0 < hop < @hops.size
    and is_wired(wiring.matrix.talks, source, @hops[hop].bus)
    and (hop >= @first_dimmed or not wiring.is_dimmed(:port(source), @hops[hop].bus))
}

// Whether a hop is the first, from `first` on, that a source enters.
spec fn Search.is_first_entered(self, wiring: Wiring, source: Size, first: Int, hop: Int) -> Bool {
  first <= hop
    and @enters(wiring, source, hop)
    and every better in first..hop { not @enters(wiring, source, better) }
}

// Whether the hops are the inputs of the first `done` hops, each met as early as it could be.
spec fn Search.has_followed(self, wiring: Wiring, done: Int) -> Bool {
  is_tree(@hops)
    and 0 < @first_dimmed <= @hops.size
    and (every at in 1..@hops.size {
      @hops[at].next < done and @leads_to(wiring, @hops[at].bus, @hops[at].next)
    })
    and (every at in @first_dimmed..@hops.size {
      @hops[at].next == last_hop or @hops[at].next >= @first_dimmed
    })
    and (every j in 1..@hops.size {
      every i in 1..j { i < @first_dimmed <= j or @hops[i].next <= @hops[j].next }
    })
    and every hop in 0..done {
      every bus in 0..wiring.matrix.bus_count {
        if @leads_to(wiring, bus, hop) {
          any at in 1..@hops.size {
            @hops[at].bus == bus
              and @hops[at].next <= hop
              and (at < @first_dimmed or hop >= @first_dimmed)
          }
        }
      }
    }
}

// Whether each interrupted feed among the first `done` hops also has a hop for its programme.
spec fn Search.has_programmes(self, wiring: Wiring, done: Int) -> Bool {
  0 < done <= @first_dimmed <= @hops.size and every full in 1..done {
    if @hops[full].bus < wiring.matrix.bus_count and wiring.is_interrupted(@hops[full].bus) {
      any at in @first_dimmed..@hops.size {
        @hops[at].bus == @hops[full].bus and @hops[at].next == last_hop
      }
    }
  }
}

spec fn Search.is_finished(self, wiring: Wiring) -> Bool {
  @has_followed(wiring, @hops.size) and @has_programmes(wiring, @first_dimmed)
}

spec fn Search.distance(self, hop: Int) -> Int { buses_from(@hops, hop).size }

spec fn are_inputs(inputs: [u32], wires: [Wire], to: Int) -> Bool {
  (every from in inputs { is_wired(wires, from, to) }) and every wire in wires {
    if wire.to == to { inputs.has(wire.from) }
  }
}

proof fn dimmed_hop_is_followed(
  wiring: Wiring,
  search: Search,
  hops: List<Hop>,
  inputs: [u32],
  hop: Int,
) {
  require search.has_followed(wiring, hop), search.first_dimmed <= hop < search.hops.size
  require are_inputs(inputs, wiring.matrix.links, search.hops[hop].bus)
  require search.hops.is_prefix_of(hops)
  require every at in search.hops.size..hops.size {
    hops[at].next == hop and inputs.has(hops[at].bus)
  }

  require every bus in inputs {
    any at in 1..hops.size { hops[at].bus == bus }
  }

  claim Search { ..search, hops }.has_followed(wiring, hop + 1)
}

proof fn talkers_enter(wiring: Wiring, search: Search, talkers: [u32], hop: Int) {
  require search.is_finished(wiring), 0 < hop < search.hops.size

  spec bus = search.hops[hop].bus

  require every source: Size {
    (any talker in talkers { talker == source }) == is_wired(wiring.matrix.talks, source, bus)
  }

  claim every source: Size {
    search.enters(wiring, source, hop)
      == ((any talker in talkers { talker == source })
        and not (search.hops[hop].next == last_hop
          and hop < search.first_dimmed
          and wiring.is_dimmed(:port(source), bus)))
  }
}

proof fn later_hops_are_no_nearer(wiring: Wiring, search: Search, i: Int, j: Int) {
  require search.is_finished(wiring), 0 <= i <= j < search.hops.size
  require not (0 < i < search.first_dimmed <= j)
  decreases j
  claim search.distance(i) <= search.distance(j)

  if i > 0 {
    later_hops_are_no_nearer(wiring, search, search.hops[i].next, search.hops[j].next)
  }
}

proof fn hops_are_wired(wiring: Wiring, search: Search, at: Int) {
  require search.is_finished(wiring), 0 < at < search.hops.size
  decreases at

  spec buses = buses_from(search.hops, at)
  claim buses.size > 0
    and is_route(wiring.matrix.links, Route { buses }, search.hops[at].bus, buses[buses.size - 1])
    and is_wired(wiring.matrix.listens, buses[buses.size - 1], search.listener)

  if search.hops[at].next > 0 { hops_are_wired(wiring, search, search.hops[at].next) }
}

// Whether a route goes from a line into an interrupted feed, which can only be its last bus.
spec fn ends_dimmed(wiring: Wiring, buses: [Int]) -> Bool {
  buses.size > 1
    and 0 <= buses[buses.size - 1] < wiring.matrix.bus_count
    and wiring.is_interrupted(Size(buses[buses.size - 1]))
}

proof fn early_hops_are_at_full_level(wiring: Wiring, search: Search, at: Int) {
  require search.is_finished(wiring), 0 < at < search.first_dimmed
  decreases at
  claim not ends_dimmed(wiring, buses_from(search.hops, at))

  if search.hops[at].next > 0 {
    early_hops_are_at_full_level(wiring, search, search.hops[at].next)
  }
}

// What leads to a hop is met one step beyond it, unless it was met at a better level.
proof fn input_is_met(wiring: Wiring, search: Search, bus: Int, hop: Int) {
  require search.is_finished(wiring), search.leads_to(wiring, bus, hop)
  claim any at in 1..search.hops.size {
    search.hops[at].bus == bus
      and (at < search.first_dimmed <= hop
        or ((at < search.first_dimmed) == (hop < search.first_dimmed)
          and search.distance(at) <= search.distance(hop) + 1))
  }

  prove every at in 1..search.hops.size {
    if search.hops[at].next <= hop and (at < search.first_dimmed) == (hop < search.first_dimmed) {
      search.distance(at) <= search.distance(hop) + 1
    }
  } by {
    later_hops_are_no_nearer(wiring, search, search.hops[at].next, hop)
  }
}

// The search meets each bus of a route that's at full level, and no farther away than it is there.
proof fn full_route_is_met(wiring: Wiring, search: Search, route: Route, last: Int, from: Int) {
  require search.is_finished(wiring), 0 <= from < route.buses.size
  require is_route(wiring.matrix.links, route, route.buses[0], last),
    is_wired(wiring.matrix.listens, last, search.listener)
  require not ends_dimmed(wiring, route.buses)
  decreases route.buses.size - from
  claim any at in 1..search.first_dimmed {
    search.hops[at].bus == route.buses[from] and search.distance(at) <= route.buses.size - from
  }

  bus = route.buses[from]
  if from + 1 < route.buses.size { full_route_is_met(wiring, search, route, last, from + 1) }

  prove any hop in 0..search.first_dimmed {
    search.leads_to(wiring, bus, hop) and search.distance(hop) < route.buses.size - from
  } by {
    prove search.distance(last_hop) == 0
  }

  prove every hop in 0..search.first_dimmed {
    if search.leads_to(wiring, bus, hop) {
      any at in 1..search.first_dimmed {
        search.hops[at].bus == bus and search.distance(at) <= search.distance(hop) + 1
      }
    }
  } by {
    input_is_met(wiring, search, bus, hop)
  }
}

// So it does on a route to an interrupted feed, but for the lines that it met at full level.
proof fn dimmed_route_is_met(wiring: Wiring, search: Search, route: Route, last: Size, from: Int) {
  require search.is_finished(wiring), 0 <= from < route.buses.size
  require is_route(wiring.matrix.links, route, route.buses[0], last),
    is_wired(wiring.matrix.listens, last, search.listener)
  require wiring.is_interrupted(last)
  decreases route.buses.size - from
  claim any at in 1..search.hops.size {
    search.hops[at].bus == route.buses[from]
      and if at < search.first_dimmed {
        not wiring.is_interrupted(search.hops[at].bus)
      } else {
        search.distance(at) <= route.buses.size - from
      }
  }

  bus = route.buses[from]
  if from + 1 == route.buses.size {
    input_is_met(wiring, search, bus, last_hop)

    // The route ends at the feed's second hop, which is its programme's.
    prove any at in search.first_dimmed..search.hops.size {
      search.hops[at].bus == bus and search.hops[at].next == last_hop
    }
  } else {
    dimmed_route_is_met(wiring, search, route, last, from + 1)

    prove every hop in 1..search.hops.size {
      if search.leads_to(wiring, bus, hop) {
        any at in 1..search.hops.size {
          search.hops[at].bus == bus
            and (at < search.first_dimmed
              or (hop >= search.first_dimmed and search.distance(at) <= search.distance(hop) + 1))
        }
      }
    } by {
      input_is_met(wiring, search, bus, hop)
    }
  }
}

// A source enters a hop that's at least as good as any of its paths.
proof fn path_is_met(wiring: Wiring, search: Search, source: Size, route: Route) {
  require search.is_finished(wiring), is_path(wiring.matrix, source, route, search.listener)
  claim any hop in 0..search.hops.size {
    search.enters(wiring, source, hop)
      and if is_dimmed_route(wiring, source, route) {
        hop < search.first_dimmed or search.distance(hop) <= route.buses.size
      } else {
        hop < search.first_dimmed and search.distance(hop) <= route.buses.size
      }
  }

  if route.buses.size == 0 {
    prove search.enters(wiring, source, last_hop) and search.distance(last_hop) == 0
  } else {
    last = Size(route.buses[route.buses.size - 1])
    if is_dimmed_route(wiring, source, route) {
      dimmed_route_is_met(wiring, search, route, last, 0)
    } else {
      full_route_is_met(wiring, search, route, last, 0)
    }
  }
}

proof fn entered_hop_is_a_path(wiring: Wiring, search: Search, source: Size, hop: Int) {
  require search.is_finished(wiring), search.enters(wiring, source, hop)

  spec route = Route { buses: buses_from(search.hops, hop) }
  claim is_path(wiring.matrix, source, route, search.listener)
  claim if hop < search.first_dimmed { not is_dimmed_route(wiring, source, route) }

  if hop > 0 { hops_are_wired(wiring, search, hop) }
  if 0 < hop < search.first_dimmed { early_hops_are_at_full_level(wiring, search, hop) }
}

proof fn first_entered_is_best(wiring: Wiring, search: Search, source: Size, hop: Int) {
  require search.is_finished(wiring), search.is_first_entered(wiring, source, 0, hop)

  spec route = Route { buses: buses_from(search.hops, hop) }
  claim is_best_path(wiring, source, route, search.listener)

  entered_hop_is_a_path(wiring, search, source, hop)
  prove every later in hop..search.hops.size {
    if not (0 < hop < search.first_dimmed <= later) {
      search.distance(hop) <= search.distance(later)
    }
  } by {
    later_hops_are_no_nearer(wiring, search, hop, later)
  }

  prove every other: Route {
    if is_path(wiring.matrix, source, other, search.listener) {
      if is_dimmed_route(wiring, source, other) {
        hop < search.first_dimmed or search.distance(hop) <= other.buses.size
      } else {
        hop < search.first_dimmed and search.distance(hop) <= other.buses.size
      }
    }
  } by {
    path_is_met(wiring, search, source, other)
  }
}

proof fn entering_is_hearing(wiring: Wiring, search: Search, source: Size) {
  require search.is_finished(wiring), source != search.listener
  claim hears(wiring.matrix, search.listener, source)
    == any hop in 0..search.hops.size { search.enters(wiring, source, hop) }

  // A source is heard just if it has a path, so paths and hops have to match both ways.
  hearing.hears_by_a_path(wiring.matrix, search.listener, source)
  prove every route: Route {
    if is_path(wiring.matrix, source, route, search.listener) {
      any hop in 0..search.hops.size { search.enters(wiring, source, hop) }
    }
  } by {
    path_is_met(wiring, search, source, route)
  }

  prove every hop in 0..search.hops.size {
    if search.enters(wiring, source, hop) {
      is_path(wiring.matrix, source, Route { buses: buses_from(search.hops, hop) }, search.listener)
    }
  } by {
    entered_hop_is_a_path(wiring, search, source, hop)
  }
}
