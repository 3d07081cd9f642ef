// Finds a listener's sources, and the best path by which each arrives: a shortest one at full
// level, or else a shortest one that's dimmed.
part proofs/paths

import masks
import ./bit_rows { is_rising }
import ./fans { Fans }
import ./hearing { Entry, Route, flows, hears, is_best_path, is_dimmed_route, is_path, is_route }
import ./matrix { Matrix, Wire, is_wired }
import ./wiring { Wiring }

// A bus that the listener hears, and the hop that its sound takes next.
pub data Hop { bus: u32, next: u32 }

// The hop that ends every path. It stands for the listener, and its fields mean nothing.
pub const last_hop = 0

// The paths to one listener at a time. The lists are used again for each.
pub type Paths {
  keys: Fans,
  talks: Fans,
  links: Fans,
  listens: Fans,

  // In the order that the ports were declared.
  pub readonly sources: List<u32> = [],

  // Those at full level, nearest first, and then the dimmed ones in the same way. A feed that's cut
  // into has one of each: the first for those who cut in, and the second for its programme.
  pub readonly hops: List<Hop> = [],

  // For each port that's among the sources, the hop that its sound takes first.
  pub readonly first_hops: List<u32>,

  // These are all off between listeners. `heard` has a bit for each port.
  is_met: List<Bool>,
  heard: List<u64>,
}

// Whether each hop leads to an earlier one, so that every path ends.
spec fn is_tree(hops: [Hop]) -> Bool {
  hops.size > 0 and every at in 1..hops.size { hops[at].next < at }
}

// Whether each hop is a bus that's wired into the next one's.
pub spec fn are_linked(hops: [Hop], matrix: Matrix) -> Bool {
  is_tree(hops) and every at in 1..hops.size {
    hops[at].bus < matrix.bus_count
      and (hops[at].next == last_hop
        or is_wired(matrix.links, hops[at].bus, hops[hops[at].next].bus))
  }
}

// The buses that sound crosses from a hop on.
pub spec fn buses_from(hops: [Hop], at: Int) -> List<Int> {
  decreases at

  if not (last_hop < at < hops.size and hops[at].next < at) { return [] }
  [Int(hops[at].bus)] + buses_from(hops, hops[at].next)
}

// What the last trace found.
pub spec fn Paths.entry(self, listener: Size) -> Entry {
  Entry {
    listener,
    sources: @sources.map(source => Size(source)),
    routes: @sources.map(source => Route {
      buses: buses_from(@hops, @first_hops.get(source) else 0),
    }),
  }
}

// Whether this has the matrix's wires for a listener, and no marks are left from another.
pub spec fn Paths.can_trace(self, matrix: Matrix, listener: Int) -> Bool {
  has_wires_to(@keys, matrix.keys, listener)
    and has_wires_to(@listens, matrix.listens, listener)
    and @talks.are_of(matrix.talks, 0, matrix.bus_count)
    and @links.are_of(matrix.links, 0, matrix.bus_count)
    and (every is_met in @is_met { not is_met })
    and every word in @heard { word == 0 }
}

// Gets ready to trace the paths to any of the ports in `first..end`.
pub fn Paths.new(matrix: Matrix, first: Size, end: Size) -> Paths {
  claim every listener in first..end { result.can_trace(matrix, listener) }

  Paths {
    keys: Fans.of(matrix.keys, first, end),
    talks: Fans.of(matrix.talks, 0, matrix.bus_count),
    links: Fans.of(matrix.links, 0, matrix.bus_count),
    listens: Fans.of(matrix.listens, first, end),
    first_hops: List.filled(matrix.ports.size, u32(0)),
    is_met: List.filled(matrix.bus_count, false),
    heard: List.filled(matrix.ports.size.ceil_div(64), u64(0)),
  }
}

pub simd fn Paths.trace(edit self, wiring: Wiring, listener: Size) {
  proved require @can_trace(wiring.matrix, listener)
  claim @entry(listener).is_right(wiring) and are_linked(@hops, wiring.matrix)
  claim every next: Size {
    if (old self).can_trace(wiring.matrix, next) { @can_trace(wiring.matrix, next) }
  }

  matrix = wiring.matrix
  first_dimmed = @find_hops(wiring, listener)
  spec search = Search { hops: @hops, first_dimmed, listener }

  // The worst hops go first, so that a source with several ends up with its best.
  for at in reverse 1..@hops.size {
    invariant every bus in 0..@is_met.size {
      if @is_met[bus] {
        any hop in 1..at { @hops[hop].bus == bus }
      }
    }

    invariant every source: Size {
      if is_marked(@heard, source) {
        source < @first_hops.size
          and search.is_first_entered(wiring, source, at, @first_hops[source])
      } else {
        every hop in at..@hops.size { not search.enters(wiring, source, hop) }
      }
    }

    bus = @hops[at].bus
    @is_met[bus] = false
    talkers = @talks.into(bus)
    spec was_heard = @heard
    spec old_hops = @first_hops
    proof talkers_enter(wiring, search, talkers, at)
    if @hops[at].is_interrupted(wiring) and at < first_dimmed {
      note_cutting_in(edit @heard, edit @first_hops, talkers, u32(at), wiring, bus)
    } else {
      note_sources(edit @heard, edit @first_hops, talkers, u32(at))
    }

    prove every source: Size {
      if search.enters(wiring, source, at) {
        is_marked(@heard, source) and source < @first_hops.size and @first_hops[source] == at
      } else {
        is_marked(@heard, source) == is_marked(was_heard, source)
          and @first_hops.get(source) == old_hops.get(source)
      }
    }
  }

  prove every source: Size {
    search.enters(wiring, source, last_hop) == is_wired(matrix.keys, source, listener)
  }

  note_sources(edit @heard, edit @first_hops, @keys.into(listener), last_hop)

  @first_hops[listener] = last_hop
  mark(edit @heard, listener, matrix.ports[listener].has_loopback)
  spec heard = @heard
  take_sources(edit @sources, edit @heard)

  prove every source: Size {
    if source != listener { is_marked(heard, source) == hears(matrix, listener, source) }
  } by {
    entering_is_hearing(wiring, search, source)
  }

  prove every source in @sources {
    if source != listener {
      is_best_path(
        wiring,
        source,
        Route { buses: buses_from(@hops, @first_hops[source]) },
        listener,
      )
    }
  } by {
    first_entered_is_best(wiring, search, source, @first_hops[source])
  }
}

inline fn mark(edit heard: [u64], source: Size, is_heard: Bool) {
  claim every other: Size {
    is_marked(heard, other) == if other == source { is_heard } else { is_marked(old heard, other) }
  }

  bit = u64(1) << (source % 64)
  edit word = heard[source / 64]
  word = if is_heard { word | bit } else { word & ~bit }
}

// Lists the sources that are marked, and clears the marks.
inline fn take_sources(edit sources: List<u32>, edit heard: [u64]) {
  claim is_rising(sources.map(source => Size(source)))
  claim every source: Size {
    (any listed in sources { listed == source }) == is_marked(old heard, source)
  }

  claim every word in heard { word == 0 }

  sources.clear()
  for at in 0..heard.size {
    var word = replace(edit heard[at], 0)
    spec var from = 0
    while word != 0 {
      invariant 0 <= from <= 64
      invariant every k in 0..64 {
        has_bit(word, k) == (k >= from and is_marked(old heard, 64 * at + k))
      }

      invariant every source: Size {
        (any listed in sources { listed == source })
          == (source < 64 * at + from and is_marked(old heard, source))
      }

      invariant every j in 0..sources.size {
        every i in 0..j { sources[i] < sources[j] }
      }

      spec from = masks.first_set_bit(word) + 1
      sources.push(u32(64 * at + masks.first_set_bit(word)))
      word = masks.clear_first_set_bit(word)
    }
  }
}

// A breadth-first search against the flow of sound, which leaves the dimmed programmes until it has
// met all that's at full level. Returns where the dimmed hops begin.
//
// It needn't meet a line twice. Only ports listen to feeds, so whatever reaches a line that's heard
// at full level is heard at full level too.
inline fn Paths.find_hops(edit self, wiring: Wiring, listener: Size) -> Size {
  proved require @can_trace(wiring.matrix, listener)
  claim Search { hops: @hops, first_dimmed: result, listener }.is_finished(wiring)
  claim marks(@is_met, @hops)

  proof wiring.only_a_last_bus_is_interrupted()
  @hops.clear()
  @hops.push(Hop { bus: 0, next: last_hop })
  add_hops(edit @hops, edit @is_met, @listens.into(listener), last_hop)
  var at = 1
  while at < @hops.size {
    invariant 1 <= at <= @hops.size and marks(@is_met, @hops)
    invariant Search { hops: @hops, first_dimmed: @hops.size, listener }.has_followed(wiring, at)

    hop = @hops[at]
    if not hop.is_interrupted(wiring) {
      add_hops(edit @hops, edit @is_met, @links.into(hop.bus), u32(at))
    }

    at += 1
  }

  first_dimmed = @hops.size
  for full in 1..first_dimmed {
    invariant marks(@is_met, @hops)
      and every dimmed in first_dimmed..@hops.size { @hops[dimmed].next == last_hop }

    invariant Search { hops: @hops, first_dimmed, listener }.has_followed(wiring, first_dimmed)
    invariant Search { hops: @hops, first_dimmed, listener }.has_programmes(wiring, full)

    hop = @hops[full]
    if hop.next != last_hop { break }  // No feed is any farther away.
    if hop.is_interrupted(wiring) { @hops.push(hop) }
  }

  while at < @hops.size {
    invariant first_dimmed <= at <= @hops.size and marks(@is_met, @hops)
    invariant Search { hops: @hops, first_dimmed, listener }.has_followed(wiring, at)
    invariant Search { hops: @hops, first_dimmed, listener }.has_programmes(wiring, first_dimmed)

    spec before = Search { hops: @hops, first_dimmed, listener }
    inputs = @links.into(@hops[at].bus)
    prove are_inputs(inputs, wiring.matrix.links, @hops[at].bus)
    add_hops(edit @hops, edit @is_met, inputs, u32(at))
    proof dimmed_hop_is_followed(wiring, before, @hops, inputs, at)
    at += 1
  }

  first_dimmed
}

// A feed always leads straight to the listener, and that's the quicker test.
inline fn Hop.is_interrupted(self, wiring: Wiring) -> Bool {
  @next == last_hop and wiring.is_interrupted(@bus)
}

inline fn add_hops(edit hops: List<Hop>, edit is_met: [Bool], buses: [u32], next: u32) {
  proved require hops.size > 0, marks(is_met, hops)
  claim (old hops).is_prefix_of(hops) and marks(is_met, hops)
  claim every at in (old hops).size..hops.size { hops[at].next == next and buses.has(hops[at].bus) }
  claim every bus in buses {
    any at in 1..hops.size { hops[at].bus == bus }
  }

  for bus in buses {
    if not replace(edit is_met[bus], true) { hops.push(Hop { bus, next }) }
  }
}

inline fn note_sources(edit heard: [u64], edit first_hops: [u32], sources: [u32], hop: u32) {
  claim are_noted(heard, first_hops, old heard, old first_hops, sources, hop)

  for source in sources {
    first_hops[source] = hop
    mark(edit heard, source, true)
  }
}

// The same for those who talk into a feed, leaving out its programme if that's dimmed.
inline fn note_cutting_in(
  edit heard: [u64],
  edit first_hops: [u32],
  sources: [u32],
  hop: u32,
  wiring: Wiring,
  feed: Size,
) {
  proved require feed < wiring.matrix.bus_count
  spec noted = sources.filter(source => not wiring.is_dimmed(:port(source), feed))
  claim are_noted(heard, first_hops, old heard, old first_hops, noted, hop)

  for source in sources {
    if wiring.is_dimmed(:port(source), feed) { continue }
    first_hops[source] = hop
    mark(edit heard, source, true)
  }
}
