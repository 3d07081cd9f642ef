// Finds a listener's sources, and the shortest path by which each arrives.
part proofs/paths

import masks
import ./bit_rows { is_rising }
import ./fans { Fans }
import ./hearing { Entry, Route, flows, hears, is_best_path, is_path, is_route }
import ./matrix { Matrix, Wire, is_wired }
import ./wiring { Wiring }

// A bus that the listener hears, and the hop that its sound takes next.
pub data Hop { bus: u32, next: u32 }

// The hop that ends every path. It stands for the listener, and its fields mean nothing.
pub const last_hop = 0

// The paths to one listener at a time. The lists are used again for each.
pub type Paths {
  keys: Fans,
  talks: Fans,
  links: Fans,
  listens: Fans,

  // In the order that the ports were declared.
  pub readonly sources: List<u32> = [],

  // Nearest first.
  pub readonly hops: List<Hop> = [],

  // For each port that's among the sources, the hop that its sound takes first.
  pub readonly first_hops: List<u32>,

  // These are all off between listeners. `heard` has a bit for each port.
  is_met: List<Bool>,
  heard: List<u64>,
}

// Whether each hop leads to an earlier one, so that every path ends.
spec fn is_tree(hops: [Hop]) -> Bool {
  hops.size > 0 and every at in 1..hops.size { hops[at].next < at }
}

// Whether each hop is a bus that's wired into the next one's.
pub spec fn are_linked(hops: [Hop], matrix: Matrix) -> Bool {
  is_tree(hops) and every at in 1..hops.size {
    hops[at].bus < matrix.bus_count
      and (hops[at].next == last_hop
        or is_wired(matrix.links, hops[at].bus, hops[hops[at].next].bus))
  }
}

// The buses that sound crosses from a hop on.
pub spec fn buses_from(hops: [Hop], at: Int) -> List<Int> {
  decreases at

  if not (last_hop < at < hops.size and hops[at].next < at) { return [] }
  [Int(hops[at].bus)] + buses_from(hops, hops[at].next)
}

// What the last trace found.
pub spec fn Paths.entry(self, listener: Size) -> Entry {
  Entry {
    listener,
    sources: @sources.map(source => Size(source)),
    routes: @sources.map(source => Route {
      buses: buses_from(@hops, @first_hops.get(source) else 0),
    }),
  }
}

// Whether this has the matrix's wires for a listener, and no marks are left from another.
pub spec fn Paths.can_trace(self, matrix: Matrix, listener: Int) -> Bool {
  has_wires_to(@keys, matrix.keys, listener)
    and has_wires_to(@listens, matrix.listens, listener)
    and @talks.are_of(matrix.talks, 0, matrix.bus_count)
    and @links.are_of(matrix.links, 0, matrix.bus_count)
    and (every is_met in @is_met { not is_met })
    and every word in @heard { word == 0 }
}

// Gets ready to trace the paths to any of the ports in `first..end`.
pub fn Paths.new(matrix: Matrix, first: Size, end: Size) -> Paths {
  claim every listener in first..end { result.can_trace(matrix, listener) }

  Paths {
    keys: Fans.of(matrix.keys, first, end),
    talks: Fans.of(matrix.talks, 0, matrix.bus_count),
    links: Fans.of(matrix.links, 0, matrix.bus_count),
    listens: Fans.of(matrix.listens, first, end),
    first_hops: List.filled(matrix.ports.size, u32(0)),
    is_met: List.filled(matrix.bus_count, false),
    heard: List.filled(matrix.ports.size.ceil_div(64), u64(0)),
  }
}

pub simd fn Paths.trace(edit self, wiring: Wiring, listener: Size) {
  proved require @can_trace(wiring.matrix, listener)
  claim @entry(listener).is_right(wiring) and are_linked(@hops, wiring.matrix)
  claim every next: Size {
    if (old self).can_trace(wiring.matrix, next) { @can_trace(wiring.matrix, next) }
  }

  matrix = wiring.matrix
  @find_hops(matrix, listener)

  // The farthest hops go first, so that a source with several ends up with its nearest.
  for at in reverse 1..@hops.size {
    invariant every bus in 0..@is_met.size {
      if @is_met[bus] {
        any hop in 1..at { @hops[hop].bus == bus }
      }
    }

    invariant every source: Size {
      if is_marked(@heard, source) {
        source < @first_hops.size
          and is_nearest(matrix, @hops, listener, source, at, @first_hops[source])
      } else {
        every hop in at..@hops.size { not enters(matrix, @hops, listener, source, hop) }
      }
    }

    bus = @hops[at].bus
    @is_met[bus] = false
    note_sources(edit @heard, edit @first_hops, @talks.into(bus), u32(at))
  }

  note_sources(edit @heard, edit @first_hops, @keys.into(listener), last_hop)

  @first_hops[listener] = last_hop
  mark(edit @heard, listener, matrix.ports[listener].has_loopback)
  spec heard = @heard
  take_sources(edit @sources, edit @heard)

  prove every source: Size {
    if source != listener { is_marked(heard, source) == hears(matrix, listener, source) }
  } by {
    entering_is_hearing(matrix, @hops, listener, source)
  }

  prove every source in @sources {
    if source != listener {
      is_best_path(
        wiring,
        source,
        Route { buses: buses_from(@hops, @first_hops[source]) },
        listener,
      )
    }
  } by {
    nearest_is_best(wiring, @hops, listener, source, @first_hops[source])
  }
}

inline fn mark(edit heard: [u64], source: Size, is_heard: Bool) {
  claim every other: Size {
    is_marked(heard, other) == if other == source { is_heard } else { is_marked(old heard, other) }
  }

  bit = u64(1) << (source % 64)
  edit word = heard[source / 64]
  word = if is_heard { word | bit } else { word & ~bit }
}

// Lists the sources that are marked, and clears the marks.
inline fn take_sources(edit sources: List<u32>, edit heard: [u64]) {
  claim is_rising(sources.map(source => Size(source)))
  claim every source: Size {
    (any listed in sources { listed == source }) == is_marked(old heard, source)
  }

  claim every word in heard { word == 0 }

  sources.clear()
  for at in 0..heard.size {
    var word = replace(edit heard[at], 0)
    spec var from = 0
    while word != 0 {
      invariant 0 <= from <= 64
      invariant every k in 0..64 {
        has_bit(word, k) == (k >= from and is_marked(old heard, 64 * at + k))
      }

      invariant every source: Size {
        (any listed in sources { listed == source })
          == (source < 64 * at + from and is_marked(old heard, source))
      }

      invariant every j in 0..sources.size {
        every i in 0..j { sources[i] < sources[j] }
      }

      spec from = masks.first_set_bit(word) + 1
      sources.push(u32(64 * at + masks.first_set_bit(word)))
      word = masks.clear_first_set_bit(word)
    }
  }
}

// A breadth-first search against the flow of sound.
inline fn Paths.find_hops(edit self, matrix: Matrix, listener: Size) {
  proved require @can_trace(matrix, listener)
  claim is_search(matrix, @hops, listener, @hops.size) and marks(@is_met, @hops)

  @hops.clear()
  @hops.push(Hop { bus: 0, next: last_hop })
  add_hops(edit @hops, edit @is_met, @listens.into(listener), last_hop)
  var at = 1
  while at < @hops.size {
    invariant 1 <= at <= @hops.size and marks(@is_met, @hops)
    invariant is_search(matrix, @hops, listener, at)

    add_hops(edit @hops, edit @is_met, @links.into(@hops[at].bus), u32(at))
    at += 1
  }
}

inline fn add_hops(edit hops: List<Hop>, edit is_met: [Bool], buses: [u32], next: u32) {
  proved require hops.size > 0, marks(is_met, hops)
  claim (old hops).is_prefix_of(hops) and marks(is_met, hops)
  claim every at in (old hops).size..hops.size { hops[at].next == next and buses.has(hops[at].bus) }
  claim every bus in buses {
    any at in 1..hops.size { hops[at].bus == bus }
  }

  for bus in buses {
    if not replace(edit is_met[bus], true) { hops.push(Hop { bus, next }) }
  }
}

inline fn note_sources(edit heard: [u64], edit first_hops: [u32], sources: [u32], hop: u32) {
  claim every source: Size {
    is_marked(heard, source)
      == (is_marked(old heard, source) or any noted in sources { noted == source })
  }

  claim every source in sources { source < first_hops.size and first_hops[source] == hop }
  claim every source in 0..first_hops.size {
    first_hops[source] == (old first_hops)[source] or any noted in sources { noted == source }
  }

  for source in sources {
    first_hops[source] = hop
    mark(edit heard, source, true)
  }
}
