type End = Int where 0 <= it < 6

test "a fan has the wires that go to it, in order" (ends: List<(End, End)>, a: End, b: End) {
  wires = ends.map(((from, to)) => Wire(from, to))
  fans = Fans.of(wires, min(a, b), max(a, b))
  for to in min(a, b)..max(a, b) {
    expect fans.into(to) == wires.filter(wire => wire.to == to).map(wire => wire.from)
  }
}
