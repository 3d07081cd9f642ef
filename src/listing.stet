// Words what ports hear: a line with a port's set, and then a line with the path of each source.
//
// Hundreds of paths share each ending, so that's worded once for a listener, as a hop's tail.
// Names and tails are copied in blocks of a fixed size, which needs no branch on their lengths.
// What a block writes past the end of its text is overwritten by the next.
part proofs/listing

import ./hearing { Entry }
import ./matrix { Node }
import ./names
import ./paths { Hop, Paths, are_linked, buses_from, last_hop }
import ./wiring { Wiring }
import ./wording { Report, hears_count, is_report, onward, path_lines, set_line }

const arrow = " -> "
const dimmed_mark = " (dimmed)"

const name_block = names.block_size
const tail_block = 256

// Longer tails aren't kept, or deeply nested lines would take memory for the square of their depth.
const max_tail = 2 * tail_block

// More than the blocks of any one line can reach.
const margin = 1024

// Output goes out in whole pages. A long report soon moves on to larger writes, which cost less for
// each byte, and a short one never pays for the memory.
const small_write = 16 * 1024
const large_write = 128 * 1024

type TailSize = Int where 0 <= it <= max_tail

// Where a hop's tail is in `tail_bytes`. It's the rest of the line, as " -> cameras -> anna\n".
// A size of 0 means that it's too long to keep. `is_dimmed` is about the hop's own bus.
data Tail { start: Size = 0, size: TailSize = 0, is_dimmed: Bool = false }

type Listing {
  paths: Paths,
  tails: List<Tail> = [],
  tail_bytes: List<u8> = [],

  // The first `used` bytes are waiting to be written.
  buffer: List<u8> = List.filled(small_write + 2 * margin, u8(0)),
  used: Size = 0,
  write_size: Size = small_write,
  written: Size = 0,
  sent: ProofOnly<List<u8>> = proof_only([]),
}
  claim @used <= @buffer.size

// For proofs, it returns all that it passed to `write`.
pub fn describe<E>(
  wiring: Wiring,
  listeners: [u32],
  write: fn([u8]) fails E,
) -> ProofOnly<List<u8>> {
  claim if succeeds { is_report(result, wiring, listeners) }

  spec var report = Report { entries: [] }
  prove report.text(wiring) == []
  first = listeners.min() else return proof_only([])
  last = listeners.max() else return proof_only([])
  var listing = Listing { paths: Paths.new(wiring.matrix, first, Size(last) + 1) }
  for at, listener in listeners {
    invariant every port in listeners { listing.paths.can_trace(wiring.matrix, port) }
    invariant report.is_right(wiring, listeners[..at]) and listing.text() == report.text(wiring)

    listing.paths.trace(wiring, listener)
    spec report = Report { entries: report.entries + [listing.paths.entry(listener)] }
    listing.add_set(wiring, listener, write)
    listing.word_tails(wiring, listener)
    listing.add_paths(wiring, listener, write)
  }

  send(edit listing.sent, listing.buffer[..listing.used], write)
  listing.sent
}

// All output has to go through here, since the proof doesn't see `write` itself.
inline fn send<E>(edit sent: ProofOnly<List<u8>>, bytes: [u8], write: fn([u8]) fails E) {
  write(bytes)
  sent = proof_only(sent + bytes)
}

fn Listing.add_set<E>(edit self, wiring: Wiring, listener: Size, write: fn([u8]) fails E) {
  claim if succeeds {
    @text() == (old self).text() + set_line(wiring, @paths.entry(listener))
  }

  count = @paths.sources.size
  @add(wiring.port_names.get(listener))
  @add(
    if count == 0 { " hears no sources" } else { " hears {count.with_noun("source", "sources")}: " }
  )

  spec head = @text()
  prove head == (old self).text() + wiring.name_of(:port(listener)) + hears_count(count)
  spec names = @paths.sources.map(source => wiring.name_of(:port(source)))
  prove names == @paths.entry(listener).sources.map(source => wiring.name_of(:port(source)))
  var next = 0
  while next < count {
    invariant 0 <= next <= count
    invariant @text()
      == head
        + if next < count { with_commas(wiring, @paths.sources[..next]) } else { names.join(", ") }

    proof commas_join_names(wiring, @paths.sources)
    @write_if_full(write)
    next = @put_names(wiring, next)
    prove @text() == head + with_commas(wiring, @paths.sources[..next])
    @add(wiring.port_names.get(@paths.sources[next]))
    next += 1
    if next < count { @add(", ") }
  }

  @add("\n")
  @write_if_full(write)
}

fn Listing.add_paths<E>(edit self, wiring: Wiring, listener: Size, write: fn([u8]) fails E) {
  proved require @has_tails(wiring, listener), @paths.entry(listener).is_right(wiring)
  spec entry = (old @paths).entry(listener)
  claim if succeeds {
    @text() == (old self).text() + path_lines(wiring, entry, entry.sources.size)
  }

  var next = 0
  while next < @paths.sources.size {
    invariant @text() == (old self).text() + path_lines(wiring, entry, next)

    next = @put_paths(wiring, listener, next, proof_only((old self).text()))
    if next < @paths.sources.size {
      @add_path(wiring, listener, @paths.sources[next])
      next += 1
    }

    @write_if_full(write)
  }
}

// Adds the names of sources from `first` on, each with a comma, for as long as they fit in blocks.
// Returns the position of the first that it left out, which is at most that of the last source.
simd fn Listing.put_names(edit self, wiring: Wiring, first: Size) -> Size {
  proved require first < @paths.sources.size
  claim first <= result < @paths.sources.size
  claim @text() == (old self).text() + with_commas(wiring, @paths.sources[first..result])

  sources = @paths.sources[..@paths.sources.size - 1]
  edit buffer = @buffer[..@write_size + margin]
  var at = @used, next = first
  while next < sources.size and at <= buffer.size - margin {
    (block, size) = wiring.port_names.in_block(sources[next]) else break
    edit line = buffer[at..][..margin]
    line[..name_block].copy_from(block)
    line[size..][..2].copy_from(", ")
    at += size + 2
    next += 1
  }

  @used = at
  next
}

// Adds the paths of sources from `first` on, for as long as they're a name and a tail that fit in
// blocks. Returns the position of the first that it left out.
simd fn Listing.put_paths(
  edit self,
  wiring: Wiring,
  listener: Size,
  first: Size,
  start: ProofOnly<List<u8>>,
) -> Size {
  spec entry = (old @paths).entry(listener)
  proved require @has_tails(wiring, listener), first <= @paths.sources.size
  proved require @text() == start + path_lines(wiring, entry, first)
  claim result <= @paths.sources.size and @text() == start + path_lines(wiring, entry, result)

  sources = @paths.sources[..]
  edit buffer = @buffer[..@write_size + margin]
  var at = @used, next = first
  while next < sources.size and at <= buffer.size - margin {
    // Once a path has been put, the text so far has the lines of just the sources before `next`.
    invariant if next == first {
      at == old @used and buffer == (old @buffer)[..buffer.size]
    } else {
      @sent + buffer[..at] == start + path_lines(wiring, entry, next)
    }

    source = sources[next]
    tail = @tails[@paths.first_hops[source]]
    if source == listener or tail.is_dimmed or tail.size == 0 { break }

    proof tail_is_onward(wiring, @paths.hops, listener, :port(source), @paths.first_hops[source])
    (block, size) = wiring.port_names.in_block(source) else break
    edit line = buffer[at..][..margin]

    // The buffer outgrows the nearest cache, so fetch the part that's a few paths ahead before it's
    // written. A path on a large centre has about 150 bytes, which is three cache lines of 64.
    for ahead in 0..3 { line.prefetch(768 + 64 * ahead) }
    line[..2].copy_from("  ")
    line[2..][..name_block].copy_from(block)
    edit rest = line[2 + size..][..max_tail]
    text = @tail_bytes[tail.start..][..max_tail]
    copy_block(edit rest[..tail_block], text[..tail_block])
    if tail.size > tail_block { copy_block(edit rest[tail_block..], text[tail_block..]) }
    at += 2 + size + tail.size
    next += 1
  }

  @used = at
  next
}

// A row of 64 bytes is what makes this use AVX-512, where the processor has it.
inline fn copy_block(edit to: [u8], from: [u8]) {
  require to.size == tail_block, from.size == tail_block
  claim to == from

  for part in 0..tail_block / 64 {
    var row = [u8(0); 64]
    for k in 0..64 { row[k] = from[64 * part + k] }
    for k in 0..64 { to[64 * part + k] = row[k] }
  }
}

// Adds any path, a hop at a time until it comes to a tail that was kept.
fn Listing.add_path(edit self, wiring: Wiring, listener: Size, source: Size) {
  proved require @has_tails(wiring, listener)
  spec buses = buses_from((old @paths).hops, (old @paths).first_hops.get(source) else 0)
  proved require source != listener or buses.size == 0
  claim @text()
    == (old self).text()
      + "  "
      + wiring.name_of(:port(source))
      + onward(wiring, :port(source), buses, listener)

  @add("  ")
  @add(wiring.port_names.get(source))
  spec head = @text()
  var from = Node.port(source)
  var at = @paths.first_hops[source]
  while at != last_hop and (from is :port(_) or @tails[at].size == 0) {
    invariant @text() + onward(wiring, from, buses_from(@paths.hops, at), listener)
      == head + onward(wiring, :port(source), buses, listener)
    invariant match from {
      :port(port) => port == source and at == @paths.first_hops[source]
      :bus(_) => source != listener
        and at < @paths.hops.size
        and (at == last_hop or wiring.matrix.has_wire(from, :bus(@paths.hops[at].bus)))
    }

    hop = @paths.hops[at]
    @add(arrow)
    @add(wiring.bus_names.get(hop.bus))
    if wiring.is_dimmed(from, hop.bus) { @add(dimmed_mark) }
    (from, at) = (:bus(hop.bus), hop.next)
  }

  if at == last_hop {
    @add(arrow)
    @add(wiring.port_names.get(listener))
    @add(if source == listener { " (loopback)\n" } else { "\n" })
  } else {
    proof if from is :bus(bus) { wiring.links_bring_the_programme(bus, @paths.hops[at].bus) }
    proof tail_is_onward(wiring, @paths.hops, listener, from, at)
    put(edit @buffer, edit @used, @tail_bytes[@tails[at].start..][..@tails[at].size])
  }
}

// Each tail is its own hop and then the next hop's tail. It's worded for sound that comes from a
// bus, which in a feed is always the programme.
simd fn Listing.word_tails(edit self, wiring: Wiring, listener: Size) {
  proved require are_linked(@paths.hops, wiring.matrix)
  claim @has_tails(wiring, listener)

  @tails.clear()
  var used: Size = 0
  put(edit @tail_bytes, edit used, arrow)
  put(edit @tail_bytes, edit used, wiring.port_names.get(listener))
  put(edit @tail_bytes, edit used, "\n")
  @tails.push(if used <= max_tail { Tail { size: used } } else { Tail {} })
  for done, hop in @paths.hops[1..] {
    invariant @tails.size == done + 1
      and are_tails(@tails, @tail_bytes, used, wiring, @paths.hops, listener)

    name = wiring.bus_names.get(hop.bus)
    is_dimmed = wiring.is_interrupted(hop.bus)
    rest = @tails[hop.next]
    size = arrow.size + name.size + dimmed_mark.size * Int(is_dimmed) + rest.size
    if rest.size == 0 or size > max_tail {
      @tails.push(Tail {})
      continue
    }

    @tails.push(Tail { start: used, size, is_dimmed })
    put(edit @tail_bytes, edit used, arrow)
    put(edit @tail_bytes, edit used, name)
    if is_dimmed { put(edit @tail_bytes, edit used, dimmed_mark) }
    put_again(edit @tail_bytes, edit used, rest)
  }
}

// Copies an earlier tail to the end, and keeps a margin after it.
inline fn put_again(edit bytes: List<u8>, edit used: Size, tail: Tail) {
  proved require tail.start + tail.size <= used <= bytes.size
  claim used <= bytes.size
  claim bytes[..used] == (old bytes)[..old used] + (old bytes)[tail.start..tail.start + tail.size]

  var at = 0
  while at < tail.size {
    bytes.copy32(tail.start + at, used + at)
    at += 32
  }

  used += tail.size
  bytes.grow_to(used + margin, 0)
}

inline fn Listing.add(edit self, bytes: [u8]) {
  claim @text() == (old self).text() + bytes

  put(edit @buffer, edit @used, bytes)
}

// Copies any number of bytes, and keeps a margin after them.
inline fn put(edit buffer: List<u8>, edit used: Size, bytes: [u8]) {
  proved require used <= buffer.size
  claim used <= buffer.size and buffer[..used] == (old buffer)[..old used] + bytes

  end = used + bytes.size
  if end + margin > buffer.size { buffer.grow_to(end + margin, 0) }
  buffer[used..end].copy_from(bytes)
  used = end
}

fn Listing.write_if_full<E>(edit self, write: fn([u8]) fails E) {
  claim if succeeds { @text() == (old self).text() }

  if @used < @write_size { return }

  size = @used - @used % @write_size
  send(edit @sent, @buffer[..size], write)
  @buffer.copy_items(size, 0, @used - size)
  @used -= size
  @written += size
  if @written >= 4 * large_write {
    @write_size = large_write
    @buffer.grow_to(large_write + 2 * margin, 0)
  }
}
