// Finds a listener's sources, and the shortest path by which each arrives.
import ./fans { Fans }
import ./matrix { Matrix }

// A bus that the listener hears, and the hop that its sound takes next.
pub data Hop { bus: u32, next: u32 }

// The hop that ends every path. It stands for the listener, and its fields mean nothing.
pub const last_hop = 0

// The paths to one listener at a time. The lists are used again for each.
pub type Paths {
  keys: Fans,
  talks: Fans,
  links: Fans,
  listens: Fans,

  // In the order that the ports were declared.
  pub readonly sources: List<u32> = [],

  // Nearest first.
  pub readonly hops: List<Hop> = [],

  // For each port that's among the sources, the hop that its sound takes first.
  pub readonly first_hops: List<u32>,

  // These are all off between listeners. `heard` has a bit for each port.
  is_met: List<Bool>,
  heard: List<u64>,
}

// Gets ready to trace the paths to any of the ports in `first..end`.
pub fn Paths.new(matrix: Matrix, first: Size, end: Size) -> Paths {
  Paths {
    keys: Fans.of(matrix.keys, first, end),
    talks: Fans.of(matrix.talks, 0, matrix.bus_count),
    links: Fans.of(matrix.links, 0, matrix.bus_count),
    listens: Fans.of(matrix.listens, first, end),
    first_hops: List.filled(matrix.ports.size, u32(0)),
    is_met: List.filled(matrix.bus_count, false),
    heard: List.filled(matrix.ports.size.ceil_div(64), u64(0)),
  }
}

pub simd fn Paths.trace(edit self, matrix: Matrix, listener: Size) {
  @find_hops(listener)

  // The farthest hops go first, so that a source with several ends up with its nearest.
  for at in reverse 1..@hops.size {
    bus = @hops[at].bus
    @is_met[bus] = false
    note_sources(edit @heard, edit @first_hops, @talks.into(bus), u32(at))
  }

  note_sources(edit @heard, edit @first_hops, @keys.into(listener), last_hop)

  @first_hops[listener] = last_hop
  own_bit = u64(1) << (listener % 64)
  edit own_word = @heard[listener / 64]
  own_word = if matrix.ports[listener].has_loopback {
    own_word | own_bit
  } else {
    own_word & ~own_bit
  }

  @sources.clear()
  for at in 0..@heard.size {
    var word = replace(edit @heard[at], 0)
    while word != 0 {
      @sources.push(u32(64 * at + word.trailing_zeros()))
      word &= word - 1
    }
  }
}

// A breadth-first search against the flow of sound.
inline fn Paths.find_hops(edit self, listener: Size) {
  @hops.clear()
  @hops.push(Hop { bus: 0, next: last_hop })
  add_hops(edit @hops, edit @is_met, @listens.into(listener), last_hop)
  var at = 1
  while at < @hops.size {
    add_hops(edit @hops, edit @is_met, @links.into(@hops[at].bus), u32(at))
    at += 1
  }
}

inline fn add_hops(edit hops: List<Hop>, edit is_met: [Bool], buses: [u32], next: u32) {
  for bus in buses {
    if not replace(edit is_met[bus], true) { hops.push(Hop { bus, next }) }
  }
}

inline fn note_sources(edit heard: [u64], edit first_hops: [u32], sources: [u32], hop: u32) {
  for source in sources {
    first_hops[source] = hop
    heard[source / 64] |= u64(1) << Int(source % 64)
  }
}
