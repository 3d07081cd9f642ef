// What the buffers hold, in terms of a report's words.
part of listing

// All that has been worded, whether or not it has been written yet.
spec fn Listing.text(self) -> [u8] { @sent + @buffer[..@used] }

spec fn with_commas(wiring: Wiring, sources: [u32]) -> [u8] {
  sources.flat_map(source => wiring.name_of(:port(source)) + ", ")
}

proof fn commas_join_names(wiring: Wiring, sources: [u32]) {
  require sources.size > 0
  decreases sources.size
  claim sources.map(source => wiring.name_of(:port(source))).join(", ")
    == with_commas(wiring, sources[..sources.size - 1])
      + wiring.name_of(:port(sources[sources.size - 1]))

  if sources.size > 1 { commas_join_names(wiring, sources[..sources.size - 1]) }
}

spec fn tail_text(wiring: Wiring, hops: [Hop], listener: Size, at: Int) -> [u8] {
  decreases at

  if not (last_hop < at < hops.size
      and hops[at].next < at
      and hops[at].bus < wiring.matrix.bus_count) {
    return " -> ".bytes + wiring.name_of(:port(listener)) + "\n"
  }

  mark = if wiring.is_interrupted(hops[at].bus) { " (dimmed)" } else { "" }
  " -> ".bytes
    + wiring.name_of(:bus(hops[at].bus))
    + mark
    + tail_text(wiring, hops, listener, hops[at].next)
}

// Whether each tail that's kept has its hop's text, within the first `used` bytes.
spec fn are_tails(
  tails: [Tail],
  bytes: [u8],
  used: Int,
  wiring: Wiring,
  hops: [Hop],
  listener: Size,
) -> Bool {
  tails.size <= hops.size and used <= bytes.size and every at, tail in tails {
    if tail.size != 0 {
      tail.start + tail.size <= used
        and bytes[tail.start..tail.start + tail.size] == tail_text(wiring, hops, listener, at)
        and (at == last_hop or tail.is_dimmed == wiring.is_interrupted(hops[at].bus))
    }
  }
}

spec fn Listing.has_tails(self, wiring: Wiring, listener: Size) -> Bool {
  @tails.size == @paths.hops.size
    and are_linked(@paths.hops, wiring.matrix)
    and are_tails(@tails, @tail_bytes, @tail_bytes.size, wiring, @paths.hops, listener)
}

// A tail is right for sound that's dimmed at its first hop just when a programme would be.
proof fn tail_is_onward(wiring: Wiring, hops: [Hop], listener: Size, from: Node, at: Int) {
  require are_linked(hops, wiring.matrix), 0 <= at < hops.size
  require if at == last_hop {
    from != :port(listener)
  } else {
    wiring.is_dimmed(from, hops[at].bus) == wiring.is_interrupted(hops[at].bus)
  }

  decreases at
  claim tail_text(wiring, hops, listener, at)
    == onward(wiring, from, buses_from(hops, at), listener)

  if at != last_hop {
    tail_is_onward(wiring, hops, listener, :bus(hops[at].bus), hops[at].next)
  }
}
