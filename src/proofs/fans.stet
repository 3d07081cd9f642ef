// Where a counting sort puts each wire.
part of fans

spec fn count_to(wires: [Wire], to: Int) -> Int { wires.count(wire => wire.to == to) }

spec fn run_start(wires: [Wire], first: Int, to: Int) -> Int {
  decreases to - first
  claim result >= 0

  if to <= first { 0 } else { run_start(wires, first, to - 1) + count_to(wires, to - 1) }
}

spec fn place(wires: [Wire], first: Int, at: Int) -> Int {
  require 0 <= at < wires.size

  run_start(wires, first, wires[at].to) + count_to(wires[..at], wires[at].to)
}

proof fn place_is_in_run(wires: [Wire], first: Int, at: Int) {
  require 0 <= at < wires.size, first <= wires[at].to
  claim run_start(wires, first, wires[at].to)
    <= place(wires, first, at)
    < run_start(wires, first, wires[at].to + 1)
}

proof fn places_differ(wires: [Wire], first: Int, i: Int, j: Int) {
  require 0 <= i < j < wires.size, first <= wires[i].to, first <= wires[j].to
  claim place(wires, first, i) != place(wires, first, j)

  // Each is in its own run, and runs don't overlap.
  place_is_in_run(wires, first, i)
  place_is_in_run(wires, first, j)
}

proof fn run_is_filled(wires: [Wire], to: Int, rank: Int) {
  require 0 <= rank < count_to(wires, to)
  claim any at in 0..wires.size { wires[at].to == to and count_to(wires[..at], to) == rank }
}

proof fn placed_wires_are_fans(fans: Fans, wires: [Wire], end: Int) {
  require fans.starts.size == end - fans.first + 1
  require every k in 0..fans.starts.size {
    fans.starts[k] == run_start(wires, fans.first, fans.first + k)
  }

  require every i in 0..wires.size {
    if fans.first <= wires[i].to < end {
      fans.inputs.get(place(wires, fans.first, i)) == wires[i].from
    }
  }

  claim fans.are_of(wires, fans.first, end)

  first = fans.first

  // Each wire is in its run,
  prove every i in 0..wires.size {
    if first <= wires[i].to < end { fans.has(wires[i].from, wires[i].to) }
  }

  // and each place in a run has a wire.
  prove every to in first..end {
    every at in fans.starts[to - first]..fans.starts[to - first + 1] {
      at < fans.inputs.size and is_wired(wires, fans.inputs[at], to)
    }
  } by {
    run_is_filled(wires, to, at - fans.starts[to - first])
  }
}
