// Wires sorted by where they go, in one list.
part proofs/fans

import ./matrix { Wire, is_wired }

pub type Fans { first: Size, starts: List<Size>, inputs: List<u32> }

// Whether this is among the inputs that `into` gives.
pub spec fn Fans.has(self, from: Int, to: Int) -> Bool {
  opaque
  @first <= to < @first + @starts.size - 1
    and any at in @starts[to - @first]..@starts[to - @first + 1] {
      at < @inputs.size and @inputs[at] == from
    }
}

// Whether these are just the wires that go to `first..end`.
pub spec fn Fans.are_of(self, wires: [Wire], first: Int, end: Int) -> Bool {
  every from: Int {
    every to: Int {
      @has(from, to) == (first <= to < end and is_wired(wires, from, to))
    }
  }
}

// Keeps only the wires that go to `first..end`.
pub fn Fans.of(wires: [Wire], first: Size, end: Size) -> Fans {
  require first <= end
  claim result.are_of(wires, first, end)

  var starts = List.filled(end - first + 1, Size(0))
  for at, wire in wires {
    invariant every k in 0..starts.size {
      starts[k] == if k < end - first { count_to(wires[..at], first + k) } else { 0 }
    }

    if first <= wire.to < end { starts[wire.to - first] += 1 }
  }

  for at in 1..starts.size {
    invariant every k in 0..starts.size {
      starts[k]
        == if k < at {
          run_start(wires, first, min(first + k + 1, end))
        } else if k < end - first {
          count_to(wires, first + k)
        } else {
          0
        }
    }

    starts[at] += starts[at - 1]
  }

  // Each start is now at the end of its run, and moves back as the run is filled.
  var inputs = List.filled(starts[end - first], u32(0))
  for at, wire in reverse wires {
    invariant starts[end - first] == run_start(wires, first, end)
    invariant every k in 0..end - first {
      starts[k] == run_start(wires, first, first + k) + count_to(wires[..at], first + k)
    }

    invariant every i in at..wires.size {
      if first <= wires[i].to < end { inputs.get(place(wires, first, i)) == wires[i].from }
    }

    prove every i in at + 1..wires.size {
      if first <= wire.to and first <= wires[i].to {
        place(wires, first, at) != place(wires, first, i)
      }
    } by {
      places_differ(wires, first, at, i)
    }

    if first <= wire.to < end {
      edit start = starts[wire.to - first]
      start -= 1
      inputs[start] = wire.from
    }
  }

  fans = Fans { first, starts, inputs }
  proof placed_wires_are_fans(fans, wires, end)
  fans
}

// What is wired into a port or a bus, in the order of the wires.
pub inline fn Fans.into(self, to: Size) -> [u32] {
  claim every from in result { @has(from, to) }
  claim every from: u32 {
    if @has(from, to) { result.has(from) }
  }

  @inputs[@starts[to - @first]..@starts[to - @first + 1]]
}
