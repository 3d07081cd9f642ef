// Wires sorted by where they go, in one list.
import ./matrix { Wire }

pub type Fans { first: Size, starts: List<Size>, inputs: List<u32> }

// Keeps only the wires that go to `first..end`.
pub fn Fans.of(wires: [Wire], first: Size, end: Size) -> Fans {
  require first <= end

  var starts = List.filled(end - first + 1, Size(0))
  for wire in wires {
    if first <= wire.to < end { starts[wire.to - first] += 1 }
  }

  for at in 1..starts.size { starts[at] += starts[at - 1] }

  // Each start is now at the end of its run, and moves back as the run is filled.
  var inputs = List.filled(starts[end - first], u32(0))
  for wire in reverse wires {
    if first <= wire.to < end {
      edit start = starts[wire.to - first]
      start -= 1
      inputs[start] = wire.from
    }
  }

  Fans { first, starts, inputs }
}

// What is wired into a port or a bus, in the order of the wires.
pub inline fn Fans.into(self, to: Size) -> [u32] {
  @inputs[@starts[to - @first]..@starts[to - @first + 1]]
}
